import ./helpers { seen, steady_notebook, watched }
import ./live_watch

fn version(notebook: Notebook, id: Int) -> Version {
  all(notebook).get(id) else panic("it's there")
}

// The steady notebook's first eruption, after these changes to it.
fn after(changes: [(Minute, Entry?)]) -> Version {
  var notebook = steady_notebook()
  for (now, entry) in changes { notebook.write(now, 1, entry) }
  version(notebook, 1)
}

fn wins(winner: Version, loser: Version) -> Bool {
  winner != loser and later(winner, loser) == winner and later(loser, winner) == winner
}

test "copies of a notebook name their shared entries alike, and the rest differently" {
  var one = steady_notebook(), other = steady_notebook()
  one.write(1700, 10, seen(1690))
  other.write(1700, 10, seen(1691))
  one.write(1701, 11, watched(1600, 1700))
  other.write(1701, 11, watched(1600, 1700))
  other.write(1702, 1, seen(990))
  for id in 0..12 {
    expect (version(one, id).stamp.name == version(other, id).stamp.name) == (id < 10)
  }
}

test "the later change wins, whatever it was" {
  expect wins(after([(1701, seen(990))]), after([(1700, seen(995)), (1700, none)]))
  expect wins(after([(1701, none)]), after([(1700, seen(995))]))
  expect wins(after([(1604, seen(990))]), after([]))
}

test "within a minute, more changes win, and then crossing out" {
  expect wins(after([(1700, none), (1700, seen(990))]), after([(1700, none)]))
  expect wins(after([(1700, none)]), after([(1700, seen(990))]))
  expect wins(after([(1700, seen(995))]), after([(1700, seen(990))]))
}

test "a change wins over the one that it was made to, on a clock that has been set back" {
  expect wins(after([(1700, seen(990)), (1650, seen(995))]), after([(1700, seen(990))]))
}

test "a press changes a live watch, and ending it at its last press doesn't" {
  var notebook = Notebook()
  live_watch.begin(edit notebook, 100, "Ada")
  begun = version(notebook, 0)
  live_watch.vouch(edit notebook, 130)
  pressed = version(notebook, 0)
  expect wins(pressed, begun) and pressed.entry.fact == watched(100, 130).fact
  live_watch.end(edit notebook, 500)
  expect version(notebook, 0) == pressed
}

// These were worked out apart from the code. If they changed, saved entries would be pooled twice.
expect all(steady_notebook()).values()[..2].map(each => each.stamp.name)
  == ["gRaPMER/M05e", "F6hh5NBaOBGw"]
