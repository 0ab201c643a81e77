// A line for each day, showing what was seen, when someone was watching, and what was probably
// missed.
import icons { Icon }
import locale
import time
import ./clock
import ./rules/entries { Eruption }
import ./rules/kinds { Kind }
import ./rules/missed { ReadGap }
import ./rules/spans { Span }
import ./rules/study { Study }
import ./scale { Scale }
import ./words { eruption_text, minutes_text }

const days_a_page = 7
const room_for_a_number = 35  // Eruptions that are fewer minutes apart have no label between them.
const whole_day = Scale { low: 0, high: 24 * 60 }

pub view Days(study: Study) {
  var wanted_page = 0
  live today = clock.day_of(clock.now)
  live days = days_with_entries(study, @today)
  live last_page = (@days.size - 1) / days_a_page
  live page = min(@wanted_page, @last_page)
  live shown = @days[@page * days_a_page..min((@page + 1) * days_a_page, @days.size)].list()
  live missed = study.missed()

  <header class="intro">
    <div>
      <h2>"What was seen, and what probably wasn’t"</h2>
      <p>{summary(study, @missed.size)}</p>
    </div>
    if @last_page > 0 {
      <div class="row">
        <button class="small" disabled={@page == 0} on.click={@wanted_page = @page - 1}>
          <Icon name={icons.chevron_up}/>"Later"
        </button>
        <button class="small" disabled={@page == @last_page} on.click={@wanted_page = @page + 1}>
          <Icon name={icons.chevron_down}/>"Earlier"
        </button>
      </div>
    }
  </header>
  <div class="days">
    <Hours/>
    for day in @shown {
      <Day span={clock.span_of_day(day)} study={study} missed={@missed}/>
    }
  </div>
  <Legend is_sorted={study.pattern.cut is not none}/>
}

// The newest is first. Today is always there, and days when nobody came are left out.
fn days_with_entries(study: Study, today: Int) -> List<Int> {
  var days = Set.of([today])
  for eruption in study.evidence.eruptions { _ = days.add(clock.day_of(eruption.start)) }
  for watch in study.evidence.watches.filter(watch => not watch.is_empty()) {
    _ = days.add(clock.day_of(watch.from))
    _ = days.add(clock.day_of(watch.to - 1))
  }

  days.keys().sorted().reversed()
}

fn summary(study: Study, missed: Int) -> Text {
  seen = study.evidence.eruptions.size
  if seen == 0 {
    return "Eruptions and watches will appear here as they’re noted."
  }

  counts = "{seen.with_noun("eruption", "eruptions")} seen, with {study.pattern.waits.size.with_noun("certain wait", "certain waits")} between them."
  if missed == 0 {
    counts
  } else {
    "{counts} About {missed.with_commas()} more probably went unseen."
  }
}

view Hours() {
  <div class="hours" aria-hidden="true">
    for hour in 0..24 by 3 {
      if time.TimeOfDay.of(hour, 0, 0) is some(mark) {
        <span style.left="{whole_day.at(hour * 60)}%">{locale.time(mark)}</span>
      }
    }
  </div>
}

view Day(span: Span, study: Study, missed: List<Int>) {
  live seen = study.evidence.eruptions.filter(eruption => span.has(eruption.start))
  live unseen = missed.filter(minute => span.has(minute))
  live watched = spans.shared(span, study.evidence.watches, [span])

  <div class="day">
    <div class="date">
      <strong>"{clock.weekday_text(span.from)}, {clock.date_text(span.from)}"</strong>
      <small>
        "{@seen.size} seen"
        if not @unseen.is_empty() {
          // One stop for the keyboard gives the whole day's times.
          ", " <span tabindex="0" data-tip={missed_text(@unseen)}>"{@unseen.size} missed"</span>
        }
      </small>
    </div>
    <div class="track">
      for index, watch in @watched key index {
        <div
          class="watched"
          style.left="{left(watch.from)}%"
          style.width="{width(watch)}%"
          data-tip="Watched from {clock.time_text(watch.from)} to {clock.time_text(watch.to)}"
        ></div>
      }
      if span.has(clock.now) {
        <div class="to-come" style.left="{left(clock.now)}%"></div>
      }
      for index, read in study.gaps.filter(read => span.has(middle(read))) key index {
        <Wait read={read}/>
      }
      for index, eruption in @seen key index {
        <Seen eruption={eruption} kind={study.pattern.kind_of(eruption)}/>
      }
      for minute in @unseen {
        tip = missed_text([minute])
        <div
          class="mark missed"
          role="img"
          aria-label={tip}
          data-tip={tip}
          style.left="{left(minute)}%"
        ></div>
      }
    </div>
  </div>
}

fn missed_text(minutes: [Int]) -> Text {
  "Probably missed at about {locale.list(minutes.map(clock.time_text))}"
}

fn left(minute: Int) -> F64 { whole_day.at(clock.minute_of_day(minute)) }

// This goes by the wall clock, so that it lines up with the hours on a day when the clocks change.
fn width(span: Span) -> F64 {
  whole_day.at(max(clock.minute_of_day(span.to - 1) + 1 - clock.minute_of_day(span.from), 1))
}

fn middle(read: ReadGap) -> Int { read.gap.before.start + read.gap.minutes() / 2 }

view Wait(read: ReadGap) {
  minutes = read.gap.minutes()

  if minutes < room_for_a_number { return }

  match read.reading {
    :certain => <span
      class="wait"
      style.left="{left(middle(read))}%"
      data-tip="A certain wait of {minutes_text(minutes)}"
    >
      "{minutes}"
    </span>
    :probably_single => <span
      class="wait doubtful"
      style.left="{left(middle(read))}%"
      data-tip="Probably one wait, but {minutes_text(read.unwatched_minutes)} of it went unwatched"
    >
      "{minutes}?"
    </span>
    else => {}
  }
}

view Seen(eruption: Eruption, kind: Kind) {
  tip = eruption_text(eruption, kind)

  if eruption.give_or_take > 0 {
    <div
      class="leeway kind-{kind.name}"
      style.left="{left(eruption.start)}%"
      style.width="{whole_day.at(2 * eruption.give_or_take)}%"
    ></div>
  }
  <div
    class="mark seen kind-{kind.name}"
    role="img"
    aria-label={tip}
    data-tip={tip}
    style.left="{left(eruption.start)}%"
  ></div>
}

view Legend(is_sorted: Bool) {
  <ul class="legend">
    if is_sorted {
      <li><i class="mark seen kind-long"></i>"Long"</li>
      <li><i class="mark seen kind-short"></i>"Short"</li>
    }
    <li>
      <i class="mark seen kind-unsorted"></i>if is_sorted { "Not timed" } else { "Seen" }
    </li>
    <li><i class="mark missed"></i>"Probably missed"</li>
    <li><i class="swatch watched"></i>"Watched"</li>
    <li><i class="swatch track"></i>"Unwatched"</li>
    <li class="numbers">"Numbers are waits in minutes. Those with a ? aren’t learned from."</li>
  </ul>
}
