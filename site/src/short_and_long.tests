// Where the page puts the line between short and long, when lengths are odd or rounded.
import test_tabs { BrowserTab, css, wait }
import ./fixtures { open_with, today, wait_until, yesterday }
import ./rules/entries { Entry, Minute, Seconds }
import ./rules/helpers { noted, seen, watched }
import ./rules/notebook { Notebook }
import ./screen { basis, board, column, headline, notice }
import ./steps { add_eruption, add_watch, correct, press }

with test_tabs

// The minute at which an eruption began, and the length that it was noted with.
type Slip = (Minute, Seconds)

fn stopped_late() -> List<Slip> {
  [(today(9, 20), 600), (today(12, 20), 660), (today(15, 20), 720)]
}

// From 8 AM to 7 PM it plays for 2:00 on the hour, and for 4:00 at twenty past.
fn day_with(slips: [Slip]) -> Notebook {
  var entries: List<Entry> = [watched(today(8, 0), today(19, 25))]
  for hour in 8..=19 {
    for (start, length) in [(today(hour, 0), Seconds(120)), (today(hour, 20), Seconds(240))] {
      entries.push(seen(start, length: slips.first_where(slip => slip.0 == start)?.1 else length))
    }
  }

  noted(today(19, 25), entries)
}

// A test starts at 9:00 AM, and this waits until 7:25 PM.
fn open_that_evening(notebook: Notebook) -> BrowserTab {
  tab = open_with(notebook)
  wait(10h + 25m)
  tab
}

test "odd lengths leave the line between the ordinary short and long eruptions" {
  others: List<Slip> =
    each([], [(today(9, 0), 3), (today(12, 0), 4), (today(15, 0), 5)], [(today(17, 20), 780)])
  tab = open_that_evening(day_with(stopped_late() + others))
  expect notice(tab) + basis(tab) == [
    "7:58 PM – 8:02 PM",
    "The next window opens in 33 min. The best guess is 8:00 PM.",
    "Last seen at 7:20 PM, a long one, lasting 4:00",
    "Learned from 11 watched waits",
  ]

  tab.click("Waits")
  expect tab.texts(css(".lesson > *"))[..6] == [
    "After a short one, under 3:00", "20 min", "18 min to 22 min, from 12 waits",
    "After a long one, 3:00 or more", "40 min", "38 min to 42 min, from 11 waits",
  ]

  tab.click("Logbook")
  var kinds = List<Text>()
  for page in 1..=3 {
    if page > 1 { tab.click("Next page") }
    kinds += column(tab, 2)
  }

  an_hour: List<Text> = ["Long eruption", "Short eruption"]
  expect kinds.filter(kind => kind != "Watch") == an_hour.repeat(12)
}

test "the window after a day with odd lengths is a hit, and the next one follows from it" {
  tab = open_that_evening(day_with(stopped_late()))
  wait(37m)
  add_watch(tab, "2027-03-01T19:25", "2027-03-01T20:02")
  add_eruption(tab, "2027-03-01T20:00", [("Minutes it played", "2")])
  expect board(tab) == "8:18 PM – 8:22 PM. Learned from 12 watched waits"
  tab.click("Score")
  expect column(tab, 2) == ["8:18 PM – 8:22 PM", "7:58 PM – 8:02 PM"]
  expect tab.texts(css("tbody .badge")) == ["Waiting", "Hit"]
}

// The same day, as it was saved by a page that put the line at 7:00.
const saved_with_another_line: Str = embed "golden/stopped_late.json"

test "a window that was posted from another line stays on the scorecard as it was" {
  tab = open_that_evening(Notebook())
  tab.store(:unsent, "park", saved_with_another_line)
  tab.reload()
  tab.click("Waits")
  expect tab.is_visible("After a short one, under 3:00")
  tab.click("Score")
  expect column(tab, 2) == ["7:38 PM – 8:02 PM"]

  // It hasn't opened, so the next entry takes it off the board, but not off the scorecard.
  press(tab, "Start watching")
  expect column(tab, 2) == ["7:58 PM – 8:02 PM", "7:38 PM – 8:02 PM"]
  expect tab.texts(css("tbody .badge")) == ["Waiting", "Replaced"]
}

test "brief eruptions that were noted to five seconds are all one kind" {
  brief: List<Seconds> =
    List.filled(4, Seconds(10)) + List.filled(12, Seconds(15)) + List.filled(8, Seconds(20))
  var entries: List<Entry> = [watched(yesterday(12, 0), today(9, 0))]
  for number, length in brief {
    entries.push(seen(yesterday(12, 30 * number), length: length))
  }

  for number in 0..6 {
    entries.push(seen(today(0, 90 * number), length: Seconds(230 + 5 * number)))
  }

  tab = open_with(noted(today(9, 0), entries), "/?section=waits")
  wait(5m)
  add_eruption(tab, "2027-03-01T09:00", [("Minutes it played", "4")])
  expect tab.is_visible("After a short one, under 2:05") and headline(tab) == "10:28 AM – 10:32 AM"
  correct(tab, "Mar 1, 9:00 AM", [("Minutes it played", "0"), ("And seconds", "20")])
  expect headline(tab) == "9:28 AM – 9:32 AM"
  expect basis(tab)[0] == "Last seen at 9:00 AM, a short one, lasting 0:20"
}

test "a kind with too few waits has no window, though the other has enough" {
  short = [3, 4, 5].map(hour => seen(today(hour, 0), length: 120))
  long = [today(6, 0), today(7, 25), today(8, 55)].map(start => seen(start, length: 240))
  tab = open_with(noted(today(9, 2), [watched(today(3, 0), today(9, 2))] + short + long))
  wait_until(9, 2)
  expect notice(tab) == [
    "Still learning",
    "It needs 1 more wait after a long eruption, watched from start to finish, before it can post a window.",
  ]

  tab.click("Waits")
  expect tab.texts(css(".lesson.kind-long > *"))
    == ["After a long one, 3:00 or more", "Needs 1 more watched wait"]
}
