import ./helpers { seen, steady_notebook, watched }

const last_eruption = 9

fn Notebook.add(edit self, now: Minute, entry: Entry) { @write(now, @next_id(), entry) }

fn Notebook.posted(self) -> (Int, Int, Int)? {
  post = try @board()
  (post.posted_at, post.forecast.window.opens, post.forecast.window.closes)
}

test "each eruption posts the next window" {
  var notebook = steady_notebook()
  expect notebook.posted() == (1604, 1686, 1694)
  notebook.add(1692, seen(1690, length: 120))
  expect notebook.posted() == (1692, 1746, 1754)
}

test "a correction replaces an entry, and leaves the earlier lines as they were" {
  var notebook = steady_notebook()
  notebook.write(1610, last_eruption, seen(1600, length: 125))
  expect notebook.entries().size == 10
  expect notebook.posted() == (1610, 1656, 1664)
  expect notebook.lines[..10] == steady_notebook().lines
}

test "an entry can be crossed out and written again" {
  var notebook = steady_notebook()
  notebook.write(1610, 0, none)
  expect notebook.evidence().watches.is_empty() and notebook.board() is none
  notebook.write(1611, 0, watched(1000, 1600))
  expect notebook.posted() == (1611, 1686, 1694)
}

test "an entry that doesn't move the window doesn't post it again" {
  var notebook = steady_notebook()
  notebook.add(1650, watched(1600, 1650))
  expect notebook.posted() == (1604, 1686, 1694)
}

test "old entries can move a window until it opens, but not afterward" {
  var notebook = steady_notebook()
  notebook.add(1650, seen(900, length: 250))
  var later = copy notebook
  notebook.add(1685, watched(900, 1000))
  expect notebook.posted() == (1685, 1683, 1705)
  later.add(1686, watched(900, 1000))
  expect later.posted() == (1604, 1686, 1694)
}

test "nothing can be written about the future" {
  var notebook = Notebook()
  expect notebook.add(100, seen(101)) fails Refusal.not_yet
  expect notebook.add(100, watched(50, 101)) fails Refusal.not_yet
  expect notebook.add(100, seen(97, length: 240)) fails Refusal.still_playing
  notebook.add(100, seen(96, length: 240))
  notebook.add(100, watched(50, 100))
}

test "on a clock that's set back, a watch can keep its hours, but not gain any that are to come" {
  var notebook = Notebook()
  notebook.add(200, watched(150, 200))
  notebook.write(100, 0, Entry { ..watched(150, 200), note: "Windy" })
  expect notebook.write(100, 0, each(watched(149, 200), watched(150, 201))) fails Refusal.not_yet
}

test "a watch lasts a day at most" {
  var notebook = Notebook()
  expect notebook.add(2000, watched(0, 1441)) fails Refusal.watch_too_long
  notebook.add(2000, watched(0, 1440))
}

test "an eruption that's already there isn't noted twice" {
  var notebook = steady_notebook()
  expect notebook.add(1700, seen(1598)) fails Refusal.already_noted(1600)
  expect notebook.add(1700, seen(1604)) fails Refusal.already_noted(1600)
  expect notebook.add(1700, seen(1614, give_or_take: 10)) fails Refusal.already_noted(1600)
  notebook.add(1700, seen(1597))
  notebook.add(1700, seen(1605))
}

test "a notebook reads back from its JSON" {
  expect json.try_decode<Notebook>(json.encode(steady_notebook())) == steady_notebook()
}
