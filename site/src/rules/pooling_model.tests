// Three devices note, correct and pool at random, and are compared with a plain model. Each entry's
// note is its number in the model, which has no names, stamps or lines.
import ./corrections
import ./entries { Entry, Eruption, Minute, Seconds }
import ./helpers { picked, seen, watched }
import ./live_watch
import ./notebook { Notebook }
import ./pool { Plan }

type Device = Int where 0 <= it <= 2

// Everything happens in so short a stretch that accounts often overlap.
data Times { start: Int where 100 <= it <= 140, minutes: Int where 0 <= it <= 12, is_vague: Bool }

type Act =
  | eruption(Times)
  | hours(Times)
  | correct(pick: u8, times: Times)
  | retime(pick: u8, times: Times)  // It keeps its start.
  | cross_out(pick: u8)
  | restore(pick: u8)
  | arrive
  | still_here
  | leave
  | open_latest(Device)
  | open_older(pick: u8)

type Acts = List<(Device, Act)> where it.size <= 40

// What a device last heard of an entry, and when that change was made.
data Heard { at: Int, entry: Entry, is_crossed_out: Bool = false }

data Phone { notebook: Notebook = Notebook(), heard: Map<Text, Heard> = Map() }

fn drawn(times: Times, is_eruption: Bool, note: Str) -> Entry {
  give_or_take = if times.is_vague { 5 } else { 0 }
  entry = if is_eruption {
    seen(times.start, length: Seconds.of(60 * times.minutes), give_or_take: give_or_take)
  } else {
    watched(times.start, times.start + 3 * times.minutes)
  }

  Entry { ..entry, note }
}

// Live watches have no note, and aren't in the model.
fn Phone.hear(edit self, now: Minute, entry: Entry, is_crossed_out: Bool = false) {
  if entry.note != "" {
    @heard[entry.note] = Heard { at: now, entry, is_crossed_out }
  }
}

fn Phone.revise(edit self, now: Minute, id: Int, before: Entry, after: Entry?) {
  (standing, others) = (@notebook.entries(), @notebook.other_accounts())
  corrections.revise(edit @notebook, now, id, standing.get(id), after) catch _ { return }
  @hear(now, after else before, is_crossed_out: after is none)
  for other_id, other in others {
    if not @notebook.crossed_out().has(other_id) { continue }
    expect may_cross_out(other, before, after)
    @hear(now, other, is_crossed_out: true)
  }

  // Only a correction that keeps the start, or shortens the eruption, lets another stand.
  if (before.eruption(), after?.eruption()) is (some(was), some(corrected))
      and (corrected.start == was.start or corrected.whole_minutes() < was.whole_minutes()) {
    return
  }

  expect @notebook.entries().all((each, _) => each == id or standing.has(each))
}

// An account goes with a correction only if it could still be that eruption, or if it took moving
// the eruption to part them.
fn may_cross_out(other: Entry, before: Entry, after: Entry?) -> Bool {
  (some(account), some(was), some(corrected)) =
    (other.eruption(), before.eruption(), after?.eruption()) else return true
  if corrected.may_be(account) { return true }
  corrected.start != was.start
    and (not was.may_be(account) or Eruption { ..was, length: corrected.length }.may_be(account))
}

fn Phone.open(edit self, backup: Phone, now: Minute) {
  before = copy @notebook
  pool.pool(edit @notebook, backup.notebook, now)
  for note, theirs in backup.heard {
    if theirs.at > (@heard.get(note)?.at else 0) { @heard[note] = theirs }
  }

  expect @notebook.lines[..before.lines.size] == before.lines
  expect @notebook.lines[before.lines.size..].all(line => {
    line.board == before.board() or (line.board?.posted_at else now) == now
  })

  expect live_watch.current(@notebook)?.watch.to == live_watch.current(before)?.watch.to
  noted = minutes_watched(before) + minutes_watched(backup.notebook)
  expect minutes_watched(@notebook).all(minute => noted.has(minute))
  expect Plan.of(@notebook, backup.notebook).changes.is_empty()
}

fn Phone.act(edit self, act: Act, now: Minute, note: Str) {
  match act {
    :eruption(times) | :hours(times) => {
      entry = drawn(times, act is :eruption(_), note)
      _ = live_watch.note(edit @notebook, now, entry) catch _ { return }
      @hear(now, entry)
    }
    :correct(pick, times) => if picked(@notebook.entries(), pick) is some((id, was)) {
      entry = drawn(times, was.fact is :eruption(_), was.note)
      if entry != was { @revise(now, id, was, entry) }
    }
    :retime(pick, times) => if picked(@notebook.entries(), pick) is some((id, was))
        and was.eruption() is some(eruption) {
      entry = drawn(Times { ..times, start: eruption.start }, true, was.note)
      if entry != was { @revise(now, id, was, entry) }
    }
    :cross_out(pick) => if picked(@notebook.entries(), pick) is some((id, was)) {
      @revise(now, id, was, none)
    }
    :restore(pick) => if picked(@notebook.crossed_out(), pick) is some((id, was)) {
      @revise(now, id, was, was)
    }
    :arrive => live_watch.begin(edit @notebook, now, "Ada")
    :still_here => live_watch.vouch(edit @notebook, now)
    :leave => live_watch.end(edit @notebook, now)
    :open_latest(_) | :open_older(_) => panic("that takes a backup")
  }
}

fn minutes_watched(notebook: Notebook) -> List<Int> {
  watches = notebook.evidence().watches
  List
    .filled_by(250, minute => 100 + minute)
    .filter(minute => watches.any(span => span.has(minute)))
}

fn by_note(entries: [Entry]) -> List<Entry> {
  entries.filter(entry => entry.note != "").sorted_by(entry => entry.note[..])
}

fn Phone.check_against_model(self) {
  (standing, others) = (@notebook.entries().values(), @notebook.other_accounts().values())
  heard = @heard.values()
  expect by_note(standing + others)
    == by_note(heard.filter(each => not each.is_crossed_out).map(each => each.entry))
  expect by_note(@notebook.crossed_out().values())
    == by_note(heard.filter(each => each.is_crossed_out).map(each => each.entry))
}

// Each other account is of an eruption that stands, and no two that stand could be the same one.
fn Phone.check_accounts(self) {
  eruptions = @notebook.evidence().eruptions
  expect eruptions.all(one => eruptions.count(other => one.may_be(other)) == 1)
  expect @notebook.other_accounts().all((_, entry) => {
    entry.eruption() is some(account) and eruptions.any(one => one.may_be(account))
  })

  expect Plan.of(@notebook, Notebook()).changes.is_empty()
}

// With `pause` at 0, every change is made in one minute, and the model can't say which wins.
fn play(acts: Acts, pause: Int, are_copies: Bool) {
  var phones = List.filled(3, Phone {}), backups = List<Phone>(), now = Minute(200)
  if are_copies {
    phones[0].act(:eruption(Times { start: 120, minutes: 2, is_vague: false }), now, "first")
    phones[0].act(:arrive, now, "")
    phones = List.filled(3, phones[0])
  }

  for number, (who, act) in acts {
    now += pause
    backups.push(phones[who])
    match act {
      :open_latest(whose) => phones[who].open(copy phones[whose], now)
      :open_older(pick) => phones[who].open(backups[Int(pick) % backups.size], now)
      else => phones[who].act(act, now, "{number}")
    }

    phones[who].check_accounts()
    if pause > 0 { phones[who].check_against_model() }
  }

  for (one, other) in [(0, 1), (1, 2), (0, 2)] {
    (hers, his) = (copy phones[one], copy phones[other])
    phones[one].open(his, now)
    phones[other].open(hers, now)
    (a, b) = (phones[one].notebook, phones[other].notebook)
    expect a.evidence().eruptions == b.evidence().eruptions
    expect by_note(a.entries().values()) == by_note(b.entries().values())
    expect minutes_watched(a) == minutes_watched(b)
    expect Plan.of(a, b).changes.is_empty() and Plan.of(b, a).changes.is_empty()
  }
}

test "devices agree with the model after every step, and with each other after a swap" (
  acts: Acts,
  are_copies: Bool,
) {
  play(acts, 2, are_copies)
}

test "devices agree after a swap, even if every change was made in the same minute" (
  acts: Acts,
  are_copies: Bool,
) {
  play(acts, 0, are_copies)
}

type Accounts = List<Times> where it.size <= 12

test "correcting one of many accounts loses none that's another eruption, and devices still agree" (
  accounts: Accounts,
  corrections: List<(u8, Times, Bool)>,
) {
  var acts = List<(Device, Act)>()
  for number, times in accounts { acts.push((Device(number % 3), :eruption(times))) }
  acts += [(0, :open_latest(1)), (0, :open_latest(2)), (1, :open_latest(0))]
  for (pick, times, moves) in corrections[..min(corrections.size, 8)] {
    acts.push((0, if moves { :correct(pick, times) } else { :retime(pick, times) }))
  }

  play(acts, 2, false)
}
