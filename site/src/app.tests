// Tests of the whole page.
import json { Json }
import test_tabs { css, open_blank_tab, open_tab, wait }
import ./fixtures { beehive, open_with, park_of, today, wait_until }
import ./rules/entries { Eruption, Minute }
import ./rules/forecast { Forecast, Window }
import ./rules/helpers { seen, watched }
import ./rules/notebook { Line, Notebook, Post }
import ./screen { board, headline }
import ./steps { add_eruption, add_watch, give_name, open_file }

with test_tabs

test "pressing and typing at random breaks nothing" {
  set_time_limit(120s)  // Its 80 steps are taken in Chromium.
  tab = open_with(beehive(), each("/", "/?section=logbook"))
  tab.run_random_steps(80)
}

test "every section fits a phone" {
  tab = open_tab("/")
  tab.resize(360, 740)
  for section in ["Days", "Waits", "Score", "Logbook", "Visitor sign"] {
    tab.click(section)
    expect not tab.overflows_horizontally(css("html"))
  }
}

test "every time that a chart gives under the pointer can be had from the keyboard too" {
  set_time_limit(120s)  // It asks the page about each minute of a day.
  tab = open_with(beehive(), "/?section=logbook")
  var tables = tab.screen()
  tab.click("Next page")
  tables += tab.screen()
  tab.click("Score")
  tables += tab.screen()
  tab.click(each("Days", "Waits", "Score"))
  var times_given = 0
  for minute in 0..24 * 60 {
    time = "{(minute / 60 + 11) % 12 + 1}:{(minute % 60).zero_pad(2)} {if minute < 720 { "AM" } else { "PM" }}"
    tip = "[data-tip*='{time}']"
    if tab.count(css(tip)) == 0 { continue }
    times_given += 1
    expect tables.contains(time) or tab.count(css("[tabindex='0']{tip}")) > 0
  }

  expect times_given > 0
}

data Pages { lines: List<Line> }
Pages is Json

// Half a year of twelve eruptions a day, an hour apart, each noted on a watch and each with its
// window. The lines are put together directly, since writing them one by one would take too long.
fn whole_season(days: Int = 180, first_hour: Int = 8, minute: Int = 0) -> Notebook {
  var lines = List<Line>(), board: Post? = none
  for days_ago in reverse 1..=days {
    (arrived, watch_id) = (today(first_hour - 24 * days_ago, minute), lines.size)
    for hour in 0..12 {
      start = Minute(arrived + 60 * hour)
      lines.push(Line {
        written_at: start + 4,
        id: watch_id,
        entry: watched(arrived, start + 4),
        board,
      })

      window = Window { opens: start + 58, likely: start + 60, closes: start + 62 }
      forecast = Forecast {
        window,
        after: Eruption { start, length: 240 },
        kind: :unsorted,
        waits: 60,
      }

      board = Post { posted_at: start + 4, forecast }
      lines.push(Line {
        written_at: start + 4,
        id: lines.size,
        entry: seen(start, length: 240),
        board,
      })
    }
  }

  json.decode<Notebook>(json.encode(Pages { lines }))
}

test "a whole season's notebook can still be read and added to" {
  set_time_limit(180s)  // The page reads 2,160 eruptions for each press.
  tab = open_with(whole_season())
  expect tab.has_text(
    css(".intro"),
    "2,160 eruptions seen, with 1,980 certain waits between them. About 2,148 more",
  )
  tab.click("It’s erupting!")
  wait(4s)
  tab.click("It has stopped")
  tab.click("Score")
  expect tab.is_visible("1,980 of 1,980 windows caught the eruption")
  tab.click("Waits")
  tab.click("Logbook")
  expect headline(tab) == "9:58 AM – 10:02 AM"
}

test "a thousand eruptions can be pooled into a thousand, as others or as the same ones" {
  set_time_limit(180s)  // The page compares two notebooks of 2,016 lines.
  (first_hour, shown, seen_then) = each(
    (20, "Adds 1,008 eruptions and 84 watches", "2,016 eruptions seen"),
    (8, "Takes 1,008 pairs of accounts for one eruption each", "1,008 eruptions seen"),
  )
  tab = open_with(whole_season(days: 84, minute: 1))
  open_file(tab, json.encode(park_of(whole_season(days: 84, first_hour: first_hour))))
  expect tab.is_visible(shown)
  tab.click("Pool the notes")
  expect tab.has_text(css(".intro"), seen_then)
}

// A test's clock starts on March 1, which is yesterday here.
test "README.md's example gets its first window at any time of day" {
  (hour, minute, window) = each(
    (0, 0, "12:58 AM – 1:02 AM"),
    (8, 30, "9:28 AM – 9:32 AM"),
    (14, 0, "2:58 PM – 3:02 PM"),
    (23, 59, "12:57 AM – 1:01 AM"),
  )
  tab = open_blank_tab()
  wait_until(24 + hour, minute)
  tab.visit("/")
  tab.click("Start your own")
  give_name(tab, "Beehive")
  add_watch(tab, "2027-03-01T09:00", "2027-03-01T12:00")
  for time in ["09:00", "10:00", "11:00", "12:00"] { add_eruption(tab, "2027-03-01T{time}") }
  expect headline(tab) == "No window just now"
  tab.click("It’s erupting!")
  wait(5s)
  tab.click("It has stopped")
  expect board(tab) == "{window}. Learned from 3 watched waits"
}
