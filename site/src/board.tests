import test_tabs { css, open_tab, wait }
import ./fixtures { beehive, open_hourly, open_with, today, wait_until }
import ./rules/helpers { add, seen, watched }
import ./rules/notebook { Notebook }
import ./screen { basis, headline, notice }
import ./steps { start_watching }

with test_tabs

test "the board gives the window, and what it's based on" {
  tab = open_with(beehive())
  expect notice(tab)
    == ["9:56 AM – 10:04 AM", "The next window opens in 56 min. The best guess is 10:00 AM."]
  expect basis(tab)
    == ["Last seen at 8:30 AM, a long one, lasting 4:05", "Learned from 5 watched waits"]
}

test "the strip runs from the last eruption to past the window" {
  // It's 102 minutes long, with now at 30 and the window from 86 to 95.
  tab = open_with(beehive())
  expect tab.attribute(css(".now"), "style") == "left: 29.41%;"
  expect tab.attribute(css(".window"), "style") == "left: 84.31%; width: 8.82%;"
}

test "the window opens and closes by the clock, and isn't called overdue if nobody was there" {
  tab = open_with(beehive())
  wait(55m)
  expect notice(tab)[1].starts_with("The next window opens in 1 min.")
  wait(1m)
  expect notice(tab)[1].starts_with("The window is open")
  wait(8m)
  expect notice(tab)[1].starts_with("The window is open")
  wait(1m)
  expect headline(tab) == "Perhaps around 11:28 AM"
    and notice(tab)[1].contains("unseen at about 10:00 AM")
}

test "a watcher who came as the window opened can't say that it hasn't played" {
  tab = open_hourly()
  wait_until(9, 56)
  start_watching(tab, "Bo")
  wait_until(10, 5)
  expect headline(tab) == "No window just now" and tab.is_visible("Bo is on watch")
}

test "a watcher who has been there since the last eruption can" {
  tab = open_hourly()
  start_watching(tab, "Bo")
  wait_until(9, 56)
  tab.click("Still here")
  wait_until(10, 5)
  expect notice(tab) == ["Overdue", "The window closed at 10:04 AM, and it hasn’t played yet."]
}

test "times are shown on the device's clock" {
  tab = open_with(beehive(), zone: "America/Denver")
  expect headline(tab) == "2:56 AM – 3:04 AM"
}

test "a new notebook says what it still needs" {
  expect headline(open_with(Notebook())) == "Nothing noted yet"
  var notebook = Notebook()
  add(edit notebook, today(9, 0), [watched(today(7, 0), today(9, 0))])
  add(edit notebook, today(9, 0), [seen(today(5, 0)), seen(today(7, 0)), seen(today(8, 0))])
  expect notice(open_with(notebook)) == [
    "Still learning",
    "It needs 2 more waits, watched from start to finish, before it can post a window.",
  ]
}

test "a first visit has two examples, each with a window to come" {
  tab = open_tab("/")
  expect tab.texts(css(".notice h2")) == ["Old Kettle"]
    and notice(tab)[1].starts_with("The next window")
  tab.click("Piper")
  tab.reload()
  expect tab.texts(css(".notice h2")) == ["Piper"] and notice(tab)[1].starts_with("The next window")
}

test "a window that's more than a day away has its dates" {
  var notebook = Notebook()
  for day in 1..=4 {
    add(edit notebook, today(9, 0), [watched(today(9 - 24 * day, 0), today(33 - 24 * day, 0))])
  }

  add(edit notebook, today(9, 0), List.filled_by(4, index => seen(today(8 - 30 * index, 0))))
  expect headline(open_with(notebook)) == "Mar 2, 1:58 PM – Mar 2, 2:02 PM"
}
