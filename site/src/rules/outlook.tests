import ./entries { Seconds }
import ./helpers { seen, steady_notebook, watched }

// Whether the board says that it's erupting, this long after the stopwatch was started.
fn is_believed(minutes: Int, lengths: [Seconds]) -> Bool {
  var notebook = steady_notebook()
  for day, length in lengths {
    notebook.write(9000, notebook.next_id(), seen(Minute(2000 + 1500 * day), length: length))
  }

  Outlook.at(Minute(9000 + minutes), notebook, 9000) is :playing(_)
}

test "an odd length or two don't change how long a stopwatch is believed" (
  odd: (Seconds, Seconds),
  minutes: u8,
) {
  expect is_believed(minutes, [odd.0, odd.1]) == (minutes <= 60)
}

test "a geyser that really plays for hours is believed for twice as long" {
  expect [240, 241].map(minutes => is_believed(minutes, [7200, 7200, 7200])) == [true, false]
}

test "it's overdue only if it was watched from the earliest that the last eruption could have begun" {
  (arrived, is_overdue) = each((1995, true), (1996, false))
  var notebook = steady_notebook()
  for entry in [seen(2000, length: 250, give_or_take: 5), watched(Minute(arrived), 2110)] {
    notebook.write(2110, notebook.next_id(), entry)
  }

  expect (Outlook.at(2110, notebook, none) is :overdue(_)) == is_overdue
}

fn rough_time(now: Minute, notebook: Notebook, playing_since: Int? = none) -> Int? {
  :lost(_, rough) = Outlook.at(now, notebook, playing_since) else panic("the window has gone by")
  rough?.around
}

test "the usual wait is the longer of the two in the middle" {
  // They're 62 and 88 minutes, and the best guess was minute 1690.
  expect rough_time(1695, steady_notebook()) == 1778
}

test "the usual wait goes by the last 60 waits" {
  // With the first wait too, the middle one would be 50 minutes.
  var notebook = Notebook(), start = 0
  for wait in List.filled(31, 50) + List.filled(30, 80) {
    notebook.write(4000, notebook.next_id(), seen(Minute(start)))
    notebook.write(4000, notebook.next_id(), watched(Minute(start), Minute(start + wait)))
    start += wait
  }

  notebook.write(4000, notebook.next_id(), seen(3950))
  expect rough_time(4040, notebook) == 3950 + 80 + 80
}

test "a forgotten stopwatch holds back a rough time, whichever eruption it was started for" {
  expect rough_time(1780, steady_notebook(), playing_since: each(1500, 1600, 1700)) is none
}
