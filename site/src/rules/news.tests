import ./helpers { seen, steady_day, steady_notebook, watched }
import ./notebook { Notebook }

fn news(ours: Notebook, theirs: Notebook) -> News { News.of(Plan.of(ours, theirs)) }

test "each kind of change is told apart" {
  var ours = steady_notebook(), theirs = steady_notebook()
  ours.write(1610, 1, none)
  theirs.write(1610, 1, none)
  theirs.write(1700, 1, seen(1000))
  theirs.write(1700, 2, seen(1059))
  theirs.write(1700, 3, none)
  theirs.write(1700, 14, watched(1600, 1700))
  theirs.write(1700, 15, seen(1690))
  theirs.write(1700, 16, seen(500))
  theirs.write(1700, 16, none)
  expect news(ours, theirs) == News {
    added: [watched(1600, 1700), seen(1690)],
    corrected: [Correction { before: steady_day()[2], after: seen(1059) }],
    crossed_out: [steady_day()[3]],
    restored: [seen(1000)],
    already_crossed_out: [seen(500)],
  }

  expect news(theirs, ours).is_empty()
}

test "another account of an eruption that we have is a pair, and adds none, whichever stands" {
  var timed = Notebook(), untimed = Notebook()
  timed.write(100, 0, seen(50, length: 60))
  untimed.write(100, 0, seen(51))
  expected = News { pairs: [Pair { standing: seen(50, length: 60), other: seen(51) }] }
  expect news(timed, untimed) == expected and news(untimed, timed) == expected
}

test "a correction that both sides have made is no news" {
  var ours = steady_notebook(), theirs = steady_notebook()
  ours.write(1700, 1, seen(990))
  theirs.write(1710, 1, seen(990))
  expect Plan.of(ours, theirs).changes.size == 1 and news(ours, theirs).is_empty()
}
