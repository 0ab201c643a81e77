import test_tabs { BrowserTab, css }
import ./fixtures { beehive, open_hourly, open_with, today, wait_until, yesterday }
import ./rules/helpers { add, seen, watched }
import ./rules/notebook { Notebook }
import ./screen { board, column, results }
import ./steps {
  add_eruption, add_watch, correct_last_eruption, press, start_watching, time_eruption,
}

with test_tabs

fn open_score(notebook: Notebook) -> BrowserTab { open_with(notebook, "/?section=score") }

// The window from 9:56 to 10:04 is missed by an eruption at 8:55.
fn with_a_miss() -> Notebook {
  var notebook = beehive()
  add(edit notebook, today(9, 0), [
    seen(today(8, 55), length: 120),
    watched(today(8, 35), today(9, 0)),
  ])
  notebook
}

test "each window is listed with what was known then, and what came of it" {
  tab = open_score(beehive())
  expect tab.texts(css("tbody td")) == [
    "Mar 1, 8:35 AM", "9:56 AM – 10:04 AM", "5", "Nothing noted yet", "Waiting",
    "Mar 1, 7:05 AM", "8:26 AM – 8:34 AM", "4", "8:30 AM", "Hit",
    "Feb 28, 6:05 PM", "7:26 PM – 7:34 PM", "4", "Part of the wait was unwatched", "Unwatched",
  ]
  expect tab.is_visible("1 of 1 window caught the eruption")
}

test "the tally and the chart count hits and misses, and nothing else" {
  tab = open_score(with_a_miss())
  expect tab.is_visible("1 of 2 windows caught the eruption")
  expect tab.texts(css(".tally dd")) == ["1", "1", "0", "2"]

  // The chart reaches 14 minutes each way, and the miss is at its edge.
  expect tab.attribute(css(".outcome.hit"), "style") == "bottom: 50%;"
  expect tab.attribute(css(".outcome.early"), "style") == "bottom: 0%;"
  expect tab.attribute(css(".bar:has(+ .hit)"), "style") == "bottom: 35.71%; height: 28.57%;"
}

test "notes that turn up later change the next window, but not the earlier ones" {
  var notebook = beehive()
  add(edit notebook, today(9, 0), [
    seen(yesterday(6, 10), length: 250),
    watched(yesterday(6, 0), yesterday(8, 0)),
  ])
  tab = open_score(notebook)
  expect column(tab, 2)
    == ["9:50 AM – 10:28 AM", "9:56 AM – 10:04 AM", "8:26 AM – 8:34 AM", "7:26 PM – 7:34 PM"]
  expect tab.texts(css("tbody .badge")) == ["Waiting", "Replaced", "Hit", "Unwatched"]
}

test "a window that went up after an eruption that's noted later is listed, but not scored" {
  var notebook = beehive()
  add(edit notebook, today(10, 5), [
    watched(today(8, 35), today(10, 5)),
    seen(today(10, 0), length: 250),
    seen(today(8, 35), length: 20),
  ])
  tab = open_score(notebook)
  expect tab.texts(css("tbody tr:nth-last-child(3) td"))[1..]
    == ["9:56 AM – 10:04 AM", "5", "It didn’t count from the latest eruption", "Out of date"]
  expect tab.is_visible("1 of 1 window caught the eruption")
}

test "of two windows for one wait, only the first is scored, and the board shows the second" {
  (minute, verdict, hits) = each((0, "Hit", 1), (6, "Late", 0))
  tab = open_hourly()
  start_watching(tab, "Ada")
  wait_until(9, 57)
  press(tab, "Still here")
  correct_last_eruption(tab)
  expect screen.headline(tab) == "9:58 AM – 10:06 AM"
  time_eruption(tab, 10, minute)
  expect results(tab) == [verdict, "Second window", "Waiting"]
  expect tab.is_visible("{hits} of 1 window caught the eruption")
  expect tab.texts(css(".tally dd")) == ["{hits}", "0", "{1 - hits}", "2"]
  expect tab.count(css(".chart .column")) == 1
  tab.click("Visitor sign")
  expect tab.has_text(css(".record"), "Right {hits} of 1 time")
}

test "a saved wait that outlasted two windows is one miss" {
  var notebook = beehive()
  notebook.write(today(9, 57), notebook.next_id() - 1, seen(today(8, 32), length: 245))
  add(edit notebook, today(10, 10), [watched(today(8, 35), today(10, 10))])
  tab = open_score(notebook)
  expect tab.texts(css("tbody td"))[..10] == [
    "Mar 1, 9:57 AM", "9:58 AM – 10:06 AM", "5", "Not while it was watched", "Second window",
    "Mar 1, 8:35 AM", "9:56 AM – 10:04 AM", "5", "Not while it was watched", "Late",
  ]
  expect tab.is_visible("1 of 2 windows caught the eruption")
}

test "a notebook with no windows says so" {
  tab = open_score(Notebook())
  expect tab.is_visible("No window has been scored yet") and tab.count(css(".chart")) == 0
}

test "an approximate time at a window's edge is too close to call, and is still learned from" {
  tab = open_hourly()
  wait_until(10, 10)
  add_watch(tab, "2027-03-01T09:02", "2027-03-01T10:10")
  add_eruption(tab, "2027-03-01T10:03", [("Give or take", "2 minutes"), ("Minutes it played", "2")])
  tab.click("Score")
  expect tab.texts(css("tbody tr:last-child td"))[1..]
    == ["9:56 AM – 10:04 AM", "4", "10:03 AM ± 2 min", "Too close to call"]
  expect tab.is_visible("No window has been scored yet")
  expect board(tab) == "10:57 AM – 11:10 AM. Learned from 5 watched waits"
}
