// The present minute, and how minutes look on the device's clock and calendar.
import locale
import ./rules/entries { Minute }

const ms_a_minute = 60_000

pub var now = minute_of(Clock.now())

task keep_time {
  loop {
    await sleep(Duration.from_ms(ms_a_minute - Clock.now().ms() % ms_a_minute))
    _ = read()
  }
}

// A device that has been asleep has missed its timers.
task catch_up {
  loop {
    await Window.wait_for(["visibilitychange", "focus"])
    _ = read()
  }
}

// A handler calls this in place of reading `now`, which may be a moment behind.
pub fn read() -> Minute {
  @now = minute_of(Clock.now())
  @now
}

pub fn minute_of(moment: Moment) -> Minute { Minute(moment.ms() / ms_a_minute) }

pub fn moment_of(minute: Int) -> Moment {
  Moment.checked_from_ms(minute * ms_a_minute) else panic("the minute is out of range")
}

// The minutes since 1970 as the wall clock counts them, so that each day begins at a multiple of
// 1440.
pub fn on_wall(minute: Int) -> Int {
  minute + (locale.utc_offset(moment_of(minute)) else 0s).ms() / ms_a_minute
}

pub fn time_text(minute: Int) -> Text { locale.moment_time(moment_of(minute)) }

pub fn date_text(minute: Int) -> Text {
  moment = moment_of(minute)
  is_this_year = locale.local_date(moment)?.year == locale.local_date(moment_of(@now))?.year
  locale.moment_date(moment, if is_this_year { :month_and_day } else { :medium })
}

pub fn date_and_time_text(minute: Int) -> Text { "{date_text(minute)}, {time_text(minute)}" }

// This leaves out the date if it's today's.
pub fn when_text(minute: Int) -> Text {
  is_today = on_wall(minute) / 1440 == on_wall(@now) / 1440
  if is_today { time_text(minute) } else { date_and_time_text(minute) }
}
