// One geyser's notebook. As on paper, nothing is ever rubbed out: a correction is a new line, and
// each line records the window that was on the board once it had been written. That's what keeps
// hindsight out of the score.
import json { Json }
import ./entries { Entry, Eruption, Evidence, Minute, is_live }
import ./forecast { Forecast }
import ./spans
import ./versions { Stamp, Version }

pub data Post { posted_at: Minute, forecast: Forecast }

// Only an entry that stands counts. An other account is one that pooling has set aside, because a
// better account of the same eruption stands.
pub type Status = stands | other_account | crossed_out

// A line says what the entry with this id now is, or with none, that it doesn't stand.
pub data Line { written_at: Minute, id: Int, entry: Entry?, board: Post?, pooled: Pooled? = none }

fn Line.as_hours(self) -> Line {
  claim Line { ..result, entry: @entry } == self and result.entry == @entry?.as_hours()

  Line { ..self, entry: @entry.map(entry => entry.as_hours()) }
}

// What pooling adds to the lines that it writes, in the form that's saved. An entry that doesn't
// stand is kept here, and its line has none. The three methods below read it back.
pub type Pooled =
  | stands(Stamp)
  | other_account(Stamp, Entry)
  | crossed_out(Stamp, Entry)
  | carried_on  // Our live watch goes on as a new entry, since its hours were changed elsewhere.

pub fn Line.status(self) -> Status {
  if @entry is not none { return :stands }
  if @pooled is some(:other_account(_, _)) { :other_account } else { :crossed_out }
}

// The entry as this line has it, whatever its status. A volunteer's crossing out doesn't repeat it.
pub fn Line.wording(self) -> Entry? {
  if @entry is none and @pooled is some(:other_account(_, entry) | :crossed_out(_, entry)) {
    return entry
  }

  @entry
}

// The stamp that the entry came with, if pooling wrote this line.
pub fn Line.stamp(self) -> Stamp? {
  match @pooled {
    some(:stands(stamp) | :other_account(stamp, _) | :crossed_out(stamp, _)) => stamp
    else => none
  }
}

// A line that pooling will write. It has no id if its entry needs a new one.
pub data Draft { id: Int?, entry: Entry?, pooled: Pooled }

pub fn Draft.of(id: Int?, version: Version) -> Draft {
  Version { stamp, entry, status } = version
  match status {
    :stands => Draft { id, entry, pooled: :stands(stamp) }
    :other_account => Draft { id, entry: none, pooled: :other_account(stamp, entry) }
    :crossed_out => Draft { id, entry: none, pooled: :crossed_out(stamp, entry) }
  }
}

pub type Refusal =
  | not_yet
  | still_playing
  | already_noted(start: Int)
  | watch_too_long
  | changed_since

// A longer watch is almost surely a mistyped date, and would pass off whole nights as watched.
pub const longest_watch = 24 * 60

pub type Notebook { pub readonly lines: List<Line> }
  // Lines are only ever added, so no later entry can change a window that was posted.
  claim every method { begins_with(@lines, old @lines) }

pub Notebook is Json

pub spec fn begins_with(lines: [Line], earlier: [Line]) -> Bool {
  lines.size >= earlier.size and every index, line in earlier { lines[index] == line }
}

// It's the same as `begins_with`, except that a watch may be live in one and not in the other.
pub spec fn begins_with_copy(lines: [Line], earlier: [Line]) -> Bool {
  lines.size >= earlier.size
    and every index, line in earlier { lines[index].as_hours() == line.as_hours() }
}

pub fn Notebook.new() -> Notebook { Notebook { lines: [] } }

// An entry is what the last line about it says.
pub spec fn Notebook.entry(self, id: Int) -> Entry? { entry_in(@lines, id) }

pub spec fn entry_in(lines: [Line], id: Int) -> Entry? {
  last = lines.last() else return none
  if last.id == id { last.entry } else { entry_in(lines[..lines.size - 1], id) }
}

// The entries that stand, each as it was last corrected.
pub fn Notebook.entries(self) -> Map<Int, Entry> {
  claim identical(result, standing(@lines))
  claim every id: Int { result.get(id) == @entry(id) }

  var entries = Map<Int, Entry>()
  for index, line in @lines {
    invariant identical(entries, standing(@lines[..index]))

    // So far, each entry is what the last line about it says.
    invariant every id: Int { entries.get(id) == entry_in(@lines[..index], id) }

    entries = revised(entries, line.id, line.entry)
  }

  entries
}

pub fn Notebook.other_accounts(self) -> Map<Int, Entry> {
  var others = Map<Int, Entry>()
  for line in @lines {
    if line.status() == :other_account and line.wording() is some(entry) {
      others[line.id] = entry
    } else {
      _ = others.swap_remove(line.id)
    }
  }

  others
}

// The rest of the entries, each as it was before it was crossed out.
pub fn Notebook.crossed_out(self) -> Map<Int, Entry> {
  (kept, others) = (@entries(), @other_accounts())
  var gone = Map<Int, Entry>()
  for line in @lines {
    if kept.has(line.id) or others.has(line.id) { continue }
    if line.wording() is some(entry) { gone[line.id] = entry }
  }

  gone
}

// Whether a watch that isn't crossed out takes in this minute.
pub spec fn Notebook.is_watched(self, minute: Int) -> Bool {
  any id: Int {
    @entry(id)?.fact is some(:watch(watch)) and watch.from <= minute < watch.to
  }
}

pub fn Notebook.evidence(self) -> Evidence {
  claim every minute: Int { spans.covers(result.watches, minute) == @is_watched(minute) }

  claim is_permutation(result.eruptions, @entries().values().filter_map(entry => entry.eruption()))

  entries = @entries()
  evidence = Evidence.of(entries.values())
  prove every _, entry in entries {
    if entry.fact is :watch(watch) { evidence.watches.has(watch.span()) }
  }

  evidence
}

pub fn Notebook.board(self) -> Post? { (try @lines.last()).board }

// Whether this is a copy of the other notebook, perhaps with more lines added.
pub fn Notebook.continues(self, other: Notebook) -> Bool {
  claim result == begins_with_copy(@lines, other.lines)

  @lines.size >= other.lines.size
    and every index, line in other.lines { @lines[index].as_hours() == line.as_hours() }
}

// Only pooling can take a change to our live watch and still leave it on the desk.
pub fn Notebook.can_catch_up_with(self, theirs: Notebook) -> Bool {
  claim result == adds_nothing_on_our_watch(theirs, self)

  if not theirs.continues(self) { return false }
  entries = @entries()
  theirs.lines[@lines.size..].all(line => not is_live(entries.get(line.id)))
}

// Takes the lines that their copy has added, with their windows. A watch is live on none of them,
// so restoring it here can't make it live either.
pub fn Notebook.catch_up_with(edit self, theirs: Notebook) {
  proved require adds_nothing_on_our_watch(theirs, self)
  claim @lines.size == theirs.lines.size and begins_with_copy(@lines, theirs.lines)
  claim every line in @lines[old @lines.size..] { not is_live(line.entry) }
  claim every id: Int {
    @entry(id)?.last_press() == (old self).entry(id)?.last_press()
  }

  for line in theirs.lines[@lines.size..] { @lines.push(line.as_hours()) }
}

// Their notebook continues ours, and none of its new lines is about a watch that's live here.
spec fn adds_nothing_on_our_watch(theirs: Notebook, ours: Notebook) -> Bool {
  begins_with_copy(theirs.lines, ours.lines)
    and every line in theirs.lines[ours.lines.size..] { not is_live(ours.entry(line.id)) }
}

// An entry's id is the number of the line on which it was first written.
pub fn Notebook.next_id(self) -> Int { @lines.size }

// Adds an entry, corrects one, or with none crosses one out, and then brings the board up to date.
pub fn Notebook.write(edit self, now: Minute, id: Int, entry: Entry?) {
  claim if fails { identical(self, old self) } else { @lines.size == old @lines.size + 1 }
  claim if succeeds { identical(@entries(), revised(old @entries(), id, entry)) }
  claim if succeeds {
    @entry(id) == entry
      and every other: Int { other == id or @entry(other) == (old self).entry(other) }
  }

  // A new window is dated now, and is worked out from just the entries that are there now.
  claim if @board() is some(post) and @board() != old @board() {
    post.posted_at == now and post.forecast == Forecast.of(@evidence())
  }

  claim if succeeds {
    is_up_to_date(@board(), old @board(), Forecast.of(@evidence()), now)
  }

  // Nobody can vouch for time that hasn't come yet.
  claim every minute: Int {
    if minute >= now and @is_watched(minute) { (old self).is_watched(minute) }
  }

  // Whatever is allowed is accepted, and anything can be crossed out.
  claim succeeds
    == if entry is some(written) {
      is_allowed(written, revised(old @entries(), id, none).values(), now)
        or (written.fact, (old self).entry(id)?.fact) is (:watch(watch), some(:watch(was)))
          and (watch.from, watch.to) == (was.from, was.to)
    }

  // A watch's hours aren't checked again, so it can still be ended once the clock has been set
  // back.
  if entry is some(written) and not has_same_hours(written, @entries().get(id)) {
    check(written, revised(@entries(), id, none).values(), now)
  }

  fresh = Forecast.of(Evidence.of(revised(@entries(), id, entry).values()))
  @lines.push(Line { written_at: now, id, entry, board: next_board(@board(), fresh, now) })
}

// Writes the lines that pool another notebook's entries. The board is brought up to date once, on
// the last of them.
pub fn Notebook.write_pooled(edit self, now: Minute, drafts: [Draft]) {
  claim @lines.size == old @lines.size + drafts.size
  claim posts_only_now(self, old self, now)
  claim if @board() is some(post) and @board() != old @board() {
    post.forecast == Forecast.of(@evidence())
  }

  claim drafts.is_empty() or is_up_to_date(@board(), old @board(), Forecast.of(@evidence()), now)

  claim every id: Int { is_as_drafted(id, self, old self, drafts) }

  last = drafts.last() else return
  board = @board()
  for draft in drafts[..drafts.size - 1] {
    @lines.push(draft.line(now, draft.id else @next_id(), board))
  }

  last_id = last.id else @next_id()
  fresh = Forecast.of(Evidence.of(revised(@entries(), last_id, last.entry).values()))
  @lines.push(last.line(now, last_id, next_board(board, fresh, now)))
}

fn Draft.line(self, now: Minute, id: Int, board: Post?) -> Line {
  Line { written_at: now, id, entry: @entry, board, pooled: @pooled }
}

// The entry is as it was, or as one of the drafts has it.
pub spec fn is_as_drafted(id: Int, after: Notebook, before: Notebook, drafts: [Draft]) -> Bool {
  after.entry(id) == before.entry(id) or any draft in drafts {
    draft.entry == after.entry(id)
      and (draft.id == id or draft.id is none and id >= before.lines.size)
  }
}

// The earlier lines are as they were, and the new ones are dated now. At most one window went up,
// on the last of them, and that's dated now too.
pub spec fn posts_only_now(after: Notebook, before: Notebook, now: Minute) -> Bool {
  begins_with(after.lines, before.lines)
    and (every number in before.lines.size..after.lines.size {
      after.lines[number].written_at == now
        and (number == after.lines.size - 1 or after.lines[number].board == before.board())
    })
    and if after.board() is some(post) and after.board() != before.board() { post.posted_at == now }
}

pub spec fn differs_only_in(id: Int, after: Notebook, before: Notebook) -> Bool {
  every other: Int { other == id or after.entry(other) == before.entry(other) }
}

// Our watch is still live, with its last press where it was, and no other has become live.
pub spec fn has_same_desk(after: Notebook, before: Notebook) -> Bool {
  (every id in 0..before.lines.size {
    after.entry(id)?.last_press() == before.entry(id)?.last_press()
  })
    and every id: Int {
      if after.entry(id)?.last_press() is some(press) { before.entry(id)?.last_press() == press }
    }
}

// The board has the window that the entries now give, unless the one before had opened and counts
// from the same eruption. That one stays.
spec fn is_up_to_date(board: Post?, before: Post?, fresh: Forecast?, now: Minute) -> Bool {
  forecast = fresh else return board is none
  post = board else return false
  if before is some(was) and was.forecast.after == forecast.after {
    if was.posted_at < was.forecast.window.opens <= now { return post == was }
  }

  post.forecast.after == forecast.after and post.forecast.window == forecast.window
}

// A watch has to be past, and no longer than a day. An eruption has to be over, and well apart from
// every other.
spec fn is_allowed(entry: Entry, others: [Entry], now: Minute) -> Bool {
  match entry.fact {
    :watch(watch) => watch.to <= now and watch.to - watch.from <= 24 * 60
    :eruption(eruption) => eruption.start <= now
      and eruption.start - eruption.give_or_take + (eruption.length else 0) / 60 <= now
      and every other in others {
        if other.fact is :eruption(noted) {
          is_well_before(eruption, noted) or is_well_before(noted, eruption)
        }
      }
  }
}

pub spec fn is_well_before(first: Eruption, second: Eruption) -> Bool {
  apart = (second.start - second.give_or_take) - (first.start + first.give_or_take)
  apart > 2 and apart > (first.length else 0) / 60
}

spec fn standing(lines: [Line]) -> Map<Int, Entry> {
  last = lines.last() else return Map<Int, Entry>()
  revised(standing(lines[..lines.size - 1]), last.id, last.entry)
}

fn revised(take entries: Map<Int, Entry>, id: Int, entry: Entry?) -> Map<Int, Entry> {
  claim result.get(id) == entry
  claim every other: Int { other == id or result.get(other) == (old entries).get(other) }

  if entry is some(written) { entries[id] = written } else { _ = entries.swap_remove(id) }
  entries
}

// Visitors are relying on a window that has opened, so it stays until there's news of the eruption
// that it counts from or of a later one.
fn next_board(board: Post?, fresh: Forecast?, now: Minute) -> Post? {
  forecast = try fresh
  if board is some(post) and post.forecast.after == forecast.after {
    window = post.forecast.window
    if window == forecast.window or post.posted_at < window.opens <= now { return post }
  }

  Post { posted_at: now, forecast }
}

fn has_same_hours(entry: Entry, before: Entry?) -> Bool {
  (some(watch), some(was)) = (entry.watch(), before?.watch()) else return false
  watch.from == was.from and watch.to == was.to
}

fn check(entry: Entry, others: [Entry], now: Minute) {
  claim succeeds == is_allowed(entry, others, now)

  match entry.fact {
    :watch(watch) => {
      if watch.to > now { fail Refusal.not_yet }
      if watch.to - watch.from > longest_watch { fail Refusal.watch_too_long }
    }
    :eruption(eruption) => {
      if eruption.start > now { fail Refusal.not_yet }
      if eruption.earliest() + eruption.whole_minutes() > now { fail Refusal.still_playing }
      for other in others.filter_map(other => other.eruption()) {
        if eruption.may_be(other) { fail Refusal.already_noted(other.start) }
      }
    }
  }
}
