// The present minute, and how minutes look on the device's clock and calendar.
import locale
import ./rules/entries { Minute }
import ./rules/spans { Span }

const ms_a_minute = 60_000
const minutes_a_day = 24 * 60

pub var now = minute_of(Clock.now())

task keep_time {
  loop {
    await sleep(Duration.from_ms(ms_a_minute - Clock.now().ms() % ms_a_minute))
    _ = read()
  }
}

// A device that has been asleep has missed its timers.
task catch_up {
  loop {
    await Window.wait_for(["visibilitychange", "focus"])
    _ = read()
  }
}

// A handler calls this in place of reading `now`, which may be a moment behind.
pub fn read() -> Minute {
  @now = minute_of(Clock.now())
  @now
}

pub fn minute_of(moment: Moment) -> Minute { Minute(moment.ms() / ms_a_minute) }

pub fn moment_of(minute: Int) -> Moment {
  Moment.checked_from_ms(minute * ms_a_minute) else panic("the minute is out of range")
}

// A day on the device's calendar, as a count of days since 1970 began.
pub fn day_of(minute: Int) -> Int { on_wall(minute).floor_div(minutes_a_day) }

pub fn minute_of_day(minute: Int) -> Int { on_wall(minute).floor_mod(minutes_a_day) }

// A day has 23 or 25 hours when the clocks change.
pub fn span_of_day(day: Int) -> Span { Span { from: start_of_day(day), to: start_of_day(day + 1) } }

fn start_of_day(day: Int) -> Int {
  midnight = day * minutes_a_day

  // Each guess goes by the offset that was in force at the one before. They differ only where the
  // clocks change around midnight.
  first_guess = midnight - offset_at(midnight)
  second_guess = midnight - offset_at(first_guess)
  if day_of(second_guess) == day { second_guess } else { max(first_guess, second_guess) }
}

fn on_wall(minute: Int) -> Int { minute + offset_at(minute) }

fn offset_at(minute: Int) -> Int {
  (locale.utc_offset(moment_of(minute)) else 0s).ms() / ms_a_minute
}

pub fn time_text(minute: Int) -> Text { locale.moment_time(moment_of(minute)) }

pub fn date_text(minute: Int) -> Text {
  moment = moment_of(minute)
  is_this_year = locale.local_date(moment)?.year == locale.local_date(moment_of(@now))?.year
  locale.moment_date(moment, if is_this_year { :month_and_day } else { :medium })
}

pub fn weekday_text(minute: Int) -> Text { locale.moment_date(moment_of(minute), :short_weekday) }

pub fn date_and_time_text(minute: Int) -> Text { "{date_text(minute)}, {time_text(minute)}" }

// This leaves out the date if it's today's.
pub fn when_text(minute: Int) -> Text {
  if day_of(minute) == day_of(@now) { time_text(minute) } else { date_and_time_text(minute) }
}
