// How lengths of time, eruptions and windows are written.
import ./clock
import ./rules/entries { Eruption }
import ./rules/kinds { Kind }
import ./rules/notebook { Post }

pub fn minutes_text(minutes: Int) -> Text {
  if minutes < 120 { return "{minutes} min" }
  if minutes >= 72 * 60 { return "{minutes / (24 * 60)} days" }
  if minutes % 60 == 0 { "{minutes / 60} h" } else { "{minutes / 60} h {minutes % 60} min" }
}

// A length as a stopwatch shows it.
pub fn length_text(seconds: Int) -> Text { "{seconds / 60}:{(seconds % 60).zero_pad(2)}" }

// A time, with its give or take if it has one.
pub fn with_leeway(time: Str, give_or_take: Int) -> Text {
  if give_or_take > 0 { "{time} ± {give_or_take} min" } else { time }
}

pub fn eruption_text(eruption: Eruption, kind: Kind) -> Text {
  about = if eruption.give_or_take > 0 { "about " } else { "" }
  began = "{about}{clock.when_text(eruption.start)}"
  length = eruption.length else return "{began}, not timed"
  sort = if kind == :unsorted { "" } else { ", a {kind.name} one" }
  "{began}{sort}, lasting {length_text(length)}"
}

// Some geysers rest for a day or more, and then the times alone would mislead.
pub fn window_text(post: Post) -> Text {
  window = post.forecast.window
  if window.closes - post.posted_at > 18 * 60 {
    return "{clock.date_and_time_text(window.opens)} – {clock.date_and_time_text(window.closes)}"
  }

  "{clock.time_text(window.opens)} – {clock.time_text(window.closes)}"
}

expect [0, 119, 120, 135, 4400].map(minutes_text)
  == ["0 min", "119 min", "2 h", "2 h 15 min", "3 days"]

expect [5, 60, 255].map(length_text) == ["0:05", "1:00", "4:15"]

expect [0, 5].map(minutes => with_leeway("8:02", minutes)) == ["8:02", "8:02 ± 5 min"]
