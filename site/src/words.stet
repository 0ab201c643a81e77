// How lengths of time are written.

pub fn minutes_text(minutes: Int) -> Text {
  if minutes < 120 { return "{minutes} min" }
  if minutes >= 72 * 60 { return "{minutes / (24 * 60)} days" }
  if minutes % 60 == 0 { "{minutes / 60} h" } else { "{minutes / 60} h {minutes % 60} min" }
}

// A length as a stopwatch shows it.
pub fn length_text(seconds: Int) -> Text { "{seconds / 60}:{(seconds % 60).zero_pad(2)}" }

expect [0, 119, 120, 135, 4400].map(minutes_text)
  == ["0 min", "119 min", "2 h", "2 h 15 min", "3 days"]

expect [5, 60, 255].map(length_text) == ["0:05", "1:00", "4:15"]
