import ./entries { Seconds }
import ./helpers { begun_at, hours, seen, starts }
import ./live_watch

data Played { start: Int where 100 <= it <= 125, minutes: Int where 0 <= it <= 20 }

type Accounts = List<Played> where 1 <= it.size <= 6

fn Played.entry(self) -> Entry { seen(@start, length: Seconds.of(60 * @minutes)) }

// Each account comes from a device of its own.
fn pooled(accounts: [Entry]) -> Notebook {
  var ours = Notebook()
  for account in accounts {
    var theirs = Notebook()
    theirs.write(200, 0, account)
    pool.pool(edit ours, theirs, 200)
  }

  ours
}

test "a closer give or take lets another eruption stand, on either side" {
  other: Minute = each(80, 120)
  was = seen(100, give_or_take: 10)
  var notebook = pooled([was, seen(other, give_or_take: 15)])
  revise(edit notebook, 210, 0, was, seen(100))
  expect starts(notebook) == [Int(other), 100].sorted() and notebook.crossed_out().is_empty()
}

test "an account that would stand in its place is crossed out, and so is one that it's moved from" {
  was = seen(100, length: 120)
  var notebook = pooled([was, seen(101, length: 120)])
  corrected: Entry? = each(some(seen(100)), some(seen(110, length: 110)), none)
  revise(edit notebook, 210, 0, was, corrected)
  expect notebook.crossed_out().values().has(seen(101, length: 120))
}

test "an account that's freed can take the place of the next eruption's, until the Undo" {
  (was, corrected) = (seen(100, length: 180), seen(each(100, 99)))
  var notebook = pooled([was, seen(103), seen(104)])
  revise(edit notebook, 210, 0, was, corrected)
  expect starts(notebook)[1..] == [103] and notebook.other_accounts().values() == [seen(104)]
  undo(edit notebook, 210, 0, corrected, was)
  expect starts(notebook) == [100, 104] and notebook.other_accounts().values() == [seen(103)]
}

test "an Undo is still refused if another eruption has been noted in its way" {
  (was, corrected) = (seen(100, length: 600), seen(100, length: 60))
  var notebook = pooled([was])
  revise(edit notebook, 210, 0, was, corrected)
  notebook.write(210, notebook.next_id(), seen(105))
  expect undo(edit notebook, 210, 0, corrected, was) fails Refusal.already_noted(105)
}

test "undoing a correction that crossed nothing out leaves the accounts as they were" (
  accounts: Accounts,
  pick: u8,
  played: Played,
  moves: Bool,
) {
  before = pooled(accounts.map(account => account.entry()))
  id = before.entries().keys()[Int(pick) % before.entries().size]
  was = before.entries().get(id)
  start = if moves { played.start } else { was?.eruption()?.start else panic("it's an eruption") }
  corrected = Played { ..played, start }.entry()
  var notebook = copy before
  revise(edit notebook, 210, id, was, corrected) catch _ { return }
  if not notebook.crossed_out().is_empty() { return }
  undo(edit notebook, 210, id, corrected, was)
  expect notebook.evidence().eruptions == before.evidence().eruptions
  expect notebook.other_accounts().size == before.other_accounts().size
}

// `rewritten` is a Restore, or an Undo, that writes an entry as some earlier line had it.
type Edit = arrive | still_here | leave | crossed_out(line: u8) | rewritten(line: u8)

test "whatever is crossed out, restored or undone, only the last watch to begin can be live" (
  edits: List<Edit>,
) {
  var notebook = begun_at(100), now = Minute(100), last_begun = 0
  for change in edits {
    now += 5
    match change {
      :arrive => {
        if live_watch.current(notebook) is none { last_begun = notebook.next_id() }
        live_watch.begin(edit notebook, now, "Bo")
      }
      :still_here => live_watch.vouch(edit notebook, now)
      :leave => live_watch.end(edit notebook, now)
      :crossed_out(number) | :rewritten(number) => {
        line = copy notebook.lines[Int(number) % notebook.lines.size]
        wanted = if change is :rewritten(_) { line.entry } else { none }
        revise(edit notebook, now, line.id, notebook.entries().get(line.id), wanted)
      }
    }

    expect notebook.entries().all((id, entry) => id == last_begun or not is_live(entry))
  }
}

test "a correction can move a live watch's start, but not bring back one that was crossed out" {
  var notebook = begun_at(100)
  shown = notebook.entries().get(0)
  corrected = Entry { fact: :watch(Watch { from: 90, to: 100, is_live: true }) }
  live_watch.vouch(edit notebook, 130)
  revise(edit notebook, 131, 0, shown, corrected)
  expect hours(notebook) == [(90, 130)] and live_watch.current(notebook) is not none
  notebook.write(132, 0, none)
  expect revise(edit notebook, 133, 0, corrected, corrected) fails Refusal.changed_since
  expect hours(notebook).is_empty()
}
