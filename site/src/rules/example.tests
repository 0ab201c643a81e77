import ./missed
import ./pattern { Pattern }
import ./score

const midnight = 29_000_160

test "at any hour, the example has a watcher, a window to come and a record to show" {
  now = Minute(midnight + each(0, 200, 500, 790, 1100, 1439))
  for geyser in example_park(now, midnight).geysers {
    notebook = geyser.notebook
    expect notebook.lines.all(line => line.written_at <= now)
    expect live_watch.current(notebook)?.has_lapsed(notebook, now) == false
    expect (notebook.board()?.forecast.window.opens else 0) > now
    expect score.tally(score.all(notebook.lines, notebook.evidence())).hits >= 5
  }
}

// The example is made on every visit, so a time at which it panicked would lock everyone out.
test "the example can be made at any time of day" {
  for minute in 0..1500 by 7 {
    expect example_park(Minute(midnight + minute), midnight).geysers.size == 2
  }
}

test "the notebook learns the habits that the example was given" {
  park = example_park(Minute(midnight + 800), midnight)
  kettle = Pattern.learn(park.geysers[0].notebook.evidence())
  expect 54 <= (kettle.rhythm(:short)?.usual else 0) <= 60
  expect 83 <= (kettle.rhythm(:long)?.usual else 0) <= 89
  expect Pattern.learn(park.geysers[1].notebook.evidence()).cut is none
}

test "the eruptions that it infers are close in number to those that really went unseen" {
  now = Minute(midnight + 800)
  truth = simulate_geyser(
    now - 47,
    Mood { length: 255.0, wait: 86.0 },
    Mood { length: 120.0, wait: 57.0 },
  )
  evidence = keep_notebook(truth, rota(now, midnight, 1)).evidence()
  for read in missed.read_all(evidence, Pattern.learn(evidence)) {
    unseen = truth.count(eruption => read.gap.before.start < eruption.start < read.gap.after.start)
    allowed_error = if unseen <= 1 { 0 } else { 1 }
    expect (read.missed().size - unseen).abs() <= allowed_error
  }
}
