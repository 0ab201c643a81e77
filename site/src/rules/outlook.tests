import ./entries { Seconds }
import ./helpers { seen, steady_notebook }

// Whether the board says that it's erupting, this long after the stopwatch was started.
fn is_believed(minutes: Int, lengths: [Seconds]) -> Bool {
  var notebook = steady_notebook()
  for day, length in lengths {
    notebook.write(9000, notebook.next_id(), seen(Minute(2000 + 1500 * day), length: length))
  }

  Outlook.at(Minute(9000 + minutes), notebook, 9000) is :playing(_)
}

test "an odd length or two don't change how long a stopwatch is believed" (
  odd: (Seconds, Seconds),
  minutes: u8,
) {
  expect is_believed(minutes, [odd.0, odd.1]) == (minutes <= 60)
}

test "a geyser that really plays for hours is believed for twice as long" {
  expect [240, 241].map(minutes => is_believed(minutes, [7200, 7200, 7200])) == [true, false]
}
