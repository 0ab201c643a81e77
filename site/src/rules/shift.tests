import ./helpers { seen }

fn begun_at(now: Minute) -> Notebook {
  var notebook = Notebook()
  begin(edit notebook, now, "Ada")
  notebook
}

fn watches(notebook: Notebook) -> List<(Int, Int)> {
  notebook.evidence().watches.map(span => (span.from, span.to))
}

test "a shift grows as its volunteer notes eruptions, and is one watch when it ends" {
  var notebook = begun_at(100)
  expect watches(notebook) == [(100, 100)]
  _ = note(edit notebook, 164, seen(160))
  expect watches(notebook) == [(100, 164)]
  end(edit notebook, 200)
  expect watches(notebook) == [(100, 200)] and current(notebook) is none
}

test "a shift that was forgotten doesn't cover the night" {
  var notebook = begun_at(100)
  vouch(edit notebook, 150)
  _ = note(edit notebook, 900, seen(900))
  expect watches(notebook) == [(100, 150)]
  end(edit notebook, 905)
  expect watches(notebook) == [(100, 150)]
}

test "a shift lapses after two hours, but its volunteer can say that they stayed" {
  var notebook = begun_at(100)
  expect current(notebook)?.has_lapsed(220) == false and current(notebook)?.has_lapsed(221) == true
  vouch(edit notebook, 400)
  expect watches(notebook) == [(100, 400)]
  vouch(edit notebook, 1541)
  expect watches(notebook) == [(100, 400)]
}

test "typing in an old eruption says nothing about being at the geyser now" {
  var notebook = begun_at(100)
  _ = note(edit notebook, 150, seen(20))
  expect watches(notebook) == [(100, 100)]
}

test "beginning or ending twice does no more than once" {
  var notebook = begun_at(100)
  begin(edit notebook, 110, "Bo")
  end(edit notebook, 120)
  end(edit notebook, 130)
  expect watches(notebook) == [(100, 120)]
}
