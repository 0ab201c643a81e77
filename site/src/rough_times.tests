// What the board and the sign say once a window has gone by unseen.
import test_tabs { css, open_tab }
import ./fixtures { open_hourly, open_with, today, wait_until }
import ./rules/helpers { add, seen, watched }
import ./rules/notebook { Notebook }
import ./screen { headline, notice, results }
import ./steps { add_eruption, add_watch, correct, start_watching, time_eruption }

with test_tabs

fn perhaps(around: Str, unseen: Str) -> List<Text> {
  [
    "Perhaps around {around}",
    "It probably played unseen at about {unseen}. This is only a rough time, until an eruption is seen.",
  ]
}

const no_window: List<Text> = [
  "No window just now",
  "The last window closed at 10:04 AM, and it may have played unseen. The next eruption that’s noted will post a new one.",
]

test "the board and the sign give a rough time once the window closes, and write nothing" {
  tab = open_hourly()
  sign = open_tab("/?as_sign=true")
  saved = tab.stored(:unsent, "park") else panic("the park was stored")
  wait_until(10, 4)
  expect headline(tab) == "9:56 AM – 10:04 AM"
  for (hour, minute) in [(10, 5), (11, 15)] {
    wait_until(hour, minute)
    expect notice(tab) == perhaps("11:00 AM", "10:00 AM") and notice(sign) == notice(tab)
  }

  tab.click("Logbook")
  expect tab.count(css("tbody tr")) == 6 and tab.stored(:unsent, "park") == saved
}

test "it adds up to three waits, and lists each eruption that it supposes" {
  tab = open_hourly()
  wait_until(11, 16)
  expect notice(tab) == perhaps("12:00 PM", "10:00 AM and 11:00 AM")
  for (hour, minute) in [(12, 16), (13, 15)] {
    wait_until(hour, minute)
    expect notice(tab) == perhaps("1:00 PM", "10:00 AM, 11:00 AM and 12:00 PM")
  }

  wait_until(13, 16)
  expect notice(tab) == no_window
}

test "an eruption that's seen posts a window, and the rough time isn't scored or learned from" {
  tab = open_hourly()
  wait_until(10, 30)
  start_watching(tab, "Ada")
  expect notice(tab) == perhaps("11:00 AM", "10:00 AM")
  time_eruption(tab, 10, 58)
  expect headline(tab) == "11:54 AM – 12:02 PM" and tab.is_visible("Learned from 4 watched waits")
  expect results(tab) == ["Unwatched", "Waiting"]
  expect tab.has_text(css("tbody"), "9:56 AM – 10:04 AM")
    and tab.has_text(css("tbody"), "11:54 AM – 12:02 PM")
}

test "it counts from the window of an eruption that a visitor told of" {
  tab = open_hourly()
  wait_until(10, 30)
  add_eruption(tab, "2027-03-01T10:10")
  expect headline(tab) == "11:06 AM – 11:14 AM"
  wait_until(11, 15)
  expect notice(tab) == perhaps("12:10 PM", "11:10 AM")
}

test "the usual wait is of both kinds together" {
  var notebook = Notebook()
  add(edit notebook, today(9, 2), [watched(today(1, 40), today(9, 2))])
  for hour in [1, 3, 5, 7] {
    add(edit notebook, today(9, 2), [
      seen(today(hour, 40), length: 240),
      seen(today(hour + 2, 0), length: 120),
    ])
  }

  tab = open_with(notebook)
  wait_until(9, 2)
  expect headline(tab) == "9:38 AM – 9:42 AM"
  for (hour, minute) in [(9, 43), (11, 20)] {
    wait_until(hour, minute)
    expect notice(tab) == perhaps("11:00 AM", "9:40 AM")
  }

  wait_until(11, 21)
  expect notice(tab) == perhaps("12:20 PM", "9:40 AM and 11:00 AM")
}

test "there's no rough time while the stopwatch is running" {
  set_time_limit(120s)  // The stopwatch is redrawn four times a second for an hour.
  tab = open_hourly()
  wait_until(9, 58)
  tab.click("It’s erupting!")
  wait_until(11, 0)
  expect notice(tab) == no_window
  tab.click("False alarm")
  expect notice(tab) == perhaps("11:00 AM", "10:00 AM")
}

test "it doesn't say that it played unseen while somebody is on watch" {
  tab = open_hourly()
  wait_until(10, 30)
  start_watching(tab, "Ada")
  wait_until(11, 15)
  expect notice(tab) == perhaps("11:00 AM", "10:00 AM")
  wait_until(11, 16)
  expect notice(tab) == no_window and tab.is_visible("Ada is on watch")

  // The rough time that went by in silence didn't make her watch lapse, so it ends unasked.
  tab.click("End watch")
  expect tab.is_visible("Nobody is on watch") and notice(tab) == no_window
  wait_until(12, 16)
  expect notice(tab) == no_window
}

test "a watch that has lapsed doesn't hold back a rough time, unless its volunteer never left" {
  tab = open_hourly()
  wait_until(10, 30)
  start_watching(tab, "Ada")
  wait_until(12, 30)
  expect notice(tab) == no_window and tab.is_visible("Ada is on watch")
  wait_until(12, 31)
  expect notice(tab) == perhaps("1:00 PM", "10:00 AM, 11:00 AM and 12:00 PM")
  tab.click("I never left")
  expect notice(tab) == no_window
}

test "it follows the entries, though the window that closed stays as it was" {
  tab = open_hourly()
  sign = open_tab("/?as_sign=true")
  wait_until(10, 30)

  // The waits become 58, 62, 65 and 55 minutes, and the longer of the middle two is 62.
  correct(tab, "Mar 1, 8:00 AM", [("Began at", "2027-03-01T08:05")])
  expect notice(sign) == perhaps("11:02 AM", "10:00 AM")
  add_watch(tab, "2027-03-01T09:50", "2027-03-01T10:10")
  expect notice(sign) == no_window
}

test "a time on another day has its date" {
  // Eleven hours on from UTC, the best guess is 9:00 PM.
  tab = open_hourly(zone: "Pacific/Noumea")
  wait_until(12, 16)
  expect notice(tab) == perhaps("Mar 2, 12:00 AM", "9:00 PM, 10:00 PM and 11:00 PM")
  wait_until(13, 0)
  expect notice(tab) == perhaps("12:00 AM", "Mar 1, 9:00 PM, Mar 1, 10:00 PM and Mar 1, 11:00 PM")
}

test "on a phone, each time is on one line, and the words are clear of the steam" {
  tab = open_hourly(zone: "Pacific/Noumea")
  tab.resize(each(320, 390), 740)
  wait_until(13, 0)
  (words, steam) = (tab.bounding_box(css(".detail")), tab.bounding_box(css(".plume")))
  expect words.y + words.height <= steam.y
  expect not tab.overflows_horizontally(css(".notice"))
  for place in 1..=3 {
    expect tab.bounding_box(css(".detail .when:nth-of-type({place})")).height < 24.0
  }
}
