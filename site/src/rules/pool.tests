import json
import ./helpers { hours, noted, seen, starts, steady_notebook, watched }
import ./live_watch
import ./score

fn swap(edit one: Notebook, edit other: Notebook, now: Minute) {
  backup = copy one
  pool(edit one, other, now)
  pool(edit other, backup, now)
}

fn id_at(notebook: Notebook, start: Minute) -> Int {
  entries = notebook.entries()
  entries.keys().first_where(id => entries.get(id)?.eruption()?.start == start)
    else panic("no eruption began then")
}

fn verdicts(notebook: Notebook) -> List<score.Verdict> {
  score.all(notebook.lines, notebook.evidence()).map(each => each.verdict)
}

test "their entries come in whole, and the board is brought up to date once" {
  theirs = Entry { ..seen(1690, length: 120), observer: "Bo", note: "Rainbow" }
  var ours = steady_notebook()
  pool(edit ours, noted(1760, [watched(1600, 1760), seen(1750, length: 250), theirs]), 1770)
  expect ours.entries().values().has(theirs)
  expect ours.lines[..10] == steady_notebook().lines
  expect ours.lines[10..].map(line => (line.written_at, line.board?.posted_at))
    == [(1770, some(1604)), (1770, some(1604)), (1770, some(1770))]
  expect ours.board()?.forecast.after.start == 1750 and verdicts(ours) == [:hit, :waiting]
  expect json.try_decode<Notebook>(json.encode(ours)) == ours
}

test "two copies of one notebook pool only what they've gained since they parted" {
  var one = steady_notebook(), other = steady_notebook()
  one.write(1700, 10, seen(1690))
  other.write(1700, 1, seen(990))
  swap(edit one, edit other, 1710)
  expect (one.lines.size, other.lines.size) == (12, 12)
  expect starts(one) == starts(other) and (starts(one)[0], starts(one)[9]) == (990, 1690)
}

test "crossing out and restoring travel by way of a third device" {
  var ada = noted(100, [seen(50)]), bo = noted(100, [seen(60)]), cy = noted(100, [seen(70)])
  first_backup = copy ada
  ada.write(110, 0, none)
  pool(edit bo, ada, 120)
  pool(edit cy, bo, 130)
  pool(edit cy, first_backup, 130)
  expect starts(cy) == [60, 70] and cy.crossed_out().values() == [seen(50)]
  cy.write(140, cy.crossed_out().keys()[0], seen(50))
  pool(edit ada, cy, 150)
  expect ada.entries().get(0) == seen(50) and starts(ada) == [50, 60, 70]
}

test "a change counts from when it was made, and not from when it was pooled" {
  var ada = noted(100, [seen(50)]), bo = noted(100, [seen(60)]), cy = noted(100, [seen(70)])
  pool(edit bo, ada, 105)
  bo.write(110, id_at(bo, 50), seen(40))
  ada.write(120, 0, seen(45))
  pool(edit cy, bo, 130)
  swap(edit ada, edit cy, 140)
  expect starts(ada) == [45, 60, 70] and starts(cy) == [45, 60, 70]
}

test "taking their account is a correction of ours, so its window is still scored" {
  var ours = steady_notebook()
  ours.write(1605, 9, seen(1600, length: 255, give_or_take: 2))
  theirs = noted(1700, [seen(1601, length: 250), watched(1590, 1700), seen(1690, length: 120)])
  pool(edit ours, theirs, 1700)
  expect ours.entries().get(9) == seen(1601, length: 250)
  expect ours.other_accounts().values() == [seen(1600, length: 255, give_or_take: 2)]
  expect ours.crossed_out().is_empty() and verdicts(ours) == [:replaced, :hit, :waiting]
}

test "our account stands again if they cross out theirs without having seen it" {
  var ada = noted(100, [seen(51)]), bo = noted(100, [seen(50)])
  pool(edit ada, bo, 100)
  expect starts(ada) == [50]
  bo.write(110, 0, none)
  swap(edit ada, edit bo, 120)
  expect starts(ada) == [51] and starts(bo) == [51] and ada.other_accounts().is_empty()
}

test "nothing is pooled while any of their notes runs past our clock" {
  var theirs = noted(100, [seen(50)]), ours = noted(100, [seen(60)])
  theirs.write(200, 1, each(seen(70), watched(10, 20)))
  expect pool(edit ours, theirs, 199) fails NotYet { until: 200 }
  expect ours == noted(100, [seen(60)])
  pool(edit ours, theirs, 200)
}

test "a note from a clock that was far ahead stops holding the rest up once it's crossed out" {
  var theirs = noted(9000, [watched(8000, 9000)]), ours = noted(100, [seen(60)])
  theirs.write(100, 0, Entry { ..watched(8000, 9000), note: "Wrong date" })
  expect pool(edit ours, theirs, 110) fails NotYet { until: 9000 }
  theirs.write(105, 0, none)
  pool(edit ours, theirs, 110)
  expect ours.evidence().watches.is_empty()
}

// Ada has been on watch from 100 to 130, and Bo has pooled that.
fn on_watch() -> (Notebook, Notebook) {
  var ada = Notebook(), bo = noted(100, [seen(50)])
  live_watch.begin(edit ada, 100, "Ada")
  live_watch.vouch(edit ada, 130)
  pool(edit bo, ada, 135)
  (ada, bo)
}

test "their live watch comes in as hours, and grows as one entry" {
  var (ada, bo) = on_watch()
  expect hours(bo) == [(100, 130)] and live_watch.current(bo) is none
  live_watch.vouch(edit ada, 150)
  swap(edit ada, edit bo, 160)
  expect hours(bo) == [(100, 150)] and live_watch.current(bo) is none
  expect live_watch.current(ada)?.watch == Watch { from: 100, to: 150, is_live: true }
}

test "a correction of our live watch that leaves its end alone leaves it live" {
  var (ada, bo) = on_watch()
  bo.write(140, 1, Entry { ..watched(90, 130), observer: "Ada" })
  swap(edit ada, edit bo, 145)
  expect hours(ada) == [(90, 130)]
  expect live_watch.current(ada)?.watch == Watch { from: 90, to: 130, is_live: true }
}

test "if they cross out our live watch or give it another end, it goes on from its last press" {
  var (ada, bo) = on_watch()
  changed: Entry? = each(none, some(watched(100, 120)), some(watched(100, 138)))
  bo.write(140, 1, changed)
  theirs = hours(bo)
  swap(edit ada, edit bo, 145)
  expect hours(bo) == theirs and hours(ada) == theirs + [(130, 130)]
  expect live_watch.current(ada)?.watch == Watch { from: 130, to: 130, is_live: true }
  expect live_watch.current(ada)?.entry.observer == "Ada"
  expect Plan.of(ada, bo).changes.is_empty() and Plan.of(bo, ada).changes.is_empty()
  live_watch.vouch(edit ada, 150)
  swap(edit ada, edit bo, 155)
  expect hours(bo) == theirs + [(130, 150)] and hours(ada) == hours(bo)
}

test "ending a copy of their live watch at its last press doesn't take back its later hours" {
  var (ada, _) = on_watch()
  var tablet = copy ada
  live_watch.end(edit ada, 200)
  live_watch.end(edit tablet, 400)
  swap(edit ada, edit tablet, 400)
  expect hours(ada) == [(100, 200)] and hours(tablet) == [(100, 200)]
}

// The window from 1686 to 1694 is on the board, and Ada's last press was before it opened.
fn silent_since_1604() -> Notebook {
  var notebook = steady_notebook()
  live_watch.begin(edit notebook, 1604, "Ada")
  notebook
}

fn has_lapsed(notebook: Notebook, now: Minute) -> Bool {
  live_watch.current(notebook)?.has_lapsed(notebook, now) else panic("the watch is live")
}

test "a window that their eruption brings down still makes our silent watch lapse" {
  var ours = silent_since_1604()
  pool(edit ours, noted(1692, [seen(1688, length: 250), seen(1599, length: 250)]), 1692)
  expect not has_lapsed(ours, 1694) and has_lapsed(ours, 1695)
}

test "a window that their account corrects doesn't, and the corrected one counts in its place" {
  var ours = silent_since_1604()
  ours.write(1604, 9, seen(1600, length: 255, give_or_take: 2))
  start: Minute = each(1597, 1604)
  pool(edit ours, noted(1690, [seen(start, length: 250, give_or_take: 1), seen(500)]), 1690)
  closes = ours.board()?.forecast.window.closes else panic("there's a window")
  expect closes == start + 96
  expect not has_lapsed(ours, closes) and has_lapsed(ours, closes + 1)
}

test "two copies that carry one watch on in the same minute don't mix up its entries" {
  var (ada, bo) = on_watch()
  var tablet = copy ada
  bo.write(140, 1, watched(100, 120))
  pool(edit ada, bo, 145)
  ada.write(145, 0, none)
  pool(edit tablet, ada, 145)
  names = versions.all(tablet).values().map(version => version.stamp.name)
  expect names.size == 4 and Set.of(names).size == 4
}
