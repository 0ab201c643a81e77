// What the page makes of a watch that's silent while a window comes and goes.
import test_tabs { BrowserTab, open_tab }
import ./fixtures { open_hourly, wait_until }
import ./screen { basis, board, column, column_in, desk, headline, results }
import ./steps { add_eruption, correct_last_eruption, press, start_watching, time_eruption }

with test_tabs

const lapsed: List<Text> = ["Ada left a watch open", "Nothing after 9:02 AM counts as watched yet."]

// Ada starts watching at 9:02, and the window is from 9:56 to 10:04.
fn on_watch() -> BrowserTab {
  tab = open_hourly()
  start_watching(tab, "Ada")
  tab
}

// How long Ada's watch lasted, as the logbook has it.
fn her_hours(tab: BrowserTab) -> Text {
  row = column_in(tab, "Logbook", 1).find("Mar 1, 9:02 AM") else panic("it's listed")
  column(tab, 3)[row]
}

test "a watch that's silent through a window lapses, and stays so when the next goes up" {
  tab = on_watch()
  wait_until(10, 4)
  expect desk(tab)[0] == "Ada is on watch"
  wait_until(10, 5)
  expect desk(tab) == lapsed and board(tab) == "Perhaps around 11:00 AM"
  time_eruption(tab, 10, 58)
  tab.reload()
  expect desk(tab) == lapsed
  expect board(tab) == "11:54 AM – 12:02 PM. Learned from 4 watched waits"
  expect results(tab) == ["Unwatched", "Waiting"]
}

test "a volunteer who never left makes the long wait certain" {
  tab = on_watch()
  wait_until(10, 5)
  tab.click("I never left")
  expect desk(tab)[0] == "Ada is on watch" and headline(tab) == "Overdue"
  time_eruption(tab, 10, 10)
  expect board(tab) == "11:03 AM – 11:25 AM. Learned from 5 watched waits"
  expect results(tab) == ["Late", "Waiting"]
}

test "an eruption in the window's last minute is press enough" {
  tab = on_watch()
  wait_until(10, 4)
  tab.click("It’s erupting!")
  wait_until(10, 5)
  expect desk(tab)[0] == "Ada is on watch"
  wait_until(10, 6)
  press(tab, "It has stopped")
  expect desk(tab) == ["Ada is on watch", "Watched from 9:02 AM to 10:06 AM so far."]
  expect board(tab) == "10:59 AM – 11:11 AM. Learned from 5 watched waits"
  expect results(tab) == ["Hit", "Waiting"]
}

test "a press counts from the window's first minute" {
  (minute, heading) = each((55, "Ada left a watch open"), (56, "Ada is on watch"))
  tab = on_watch()
  wait_until(9, minute)
  tab.click("Still here")
  wait_until(10, 5)
  expect desk(tab)[0] == heading
}

test "whoever ends a silent watch during the window can end it at its last press" {
  tab = on_watch()
  wait_until(10, 2)
  press(tab, "End watch")
  expect desk(tab)
    == ["Ada may have left", lapsed[1], "Did they stay? Either answer ends the watch."]
  expect her_hours(tab) == "0 min so far"
  press(tab, "End it there")
  expect her_hours(tab) == "0 min, to 9:02 AM"
  start_watching(tab, "Bo")
  time_eruption(tab, 10, 58)
  expect board(tab) == "11:54 AM – 12:02 PM. Learned from 4 watched waits"
}

test "a volunteer who ends a silent watch during the window can say that they stayed" {
  (minute, kept) =
    each((2, "60 min, to 10:02 AM"), (4, "62 min, to 10:04 AM"), (5, "63 min, to 10:05 AM"))
  tab = on_watch()
  wait_until(10, 2)
  press(tab, "End watch")
  wait_until(10, minute)
  press(tab, "I never left")
  expect desk(tab)[0] == "Nobody is on watch" and her_hours(tab) == kept
}

test "ending a watch asks nothing before the window opens, or after a press in it" {
  (minute, kept) = each((55, "53 min, to 9:55 AM"), (59, "57 min, to 9:59 AM"))
  tab = on_watch()
  if minute > 56 {
    wait_until(9, 56)
    press(tab, "Still here")
  }

  wait_until(9, minute)
  press(tab, "End watch")
  expect desk(tab)[0] == "Nobody is on watch" and her_hours(tab) == kept
}

test "the question is dropped once another tab shows that the volunteer is there" {
  first = on_watch()
  second = open_tab("/")
  wait_until(9, 56)
  first.click("End watch")
  expect first.is_visible("I never left")
  second.click("Still here")
  expect desk(first) == ["Ada is on watch", "Watched from 9:02 AM to 9:56 AM so far."]
}

test "a corrected window takes the place of the one that had opened" {
  tab = on_watch()
  wait_until(9, 57)
  correct_last_eruption(tab)
  wait_until(10, 6)
  expect desk(tab)[0] == "Ada is on watch"
  wait_until(10, 7)
  expect desk(tab) == lapsed
}

test "a watch is still asked about a window that somebody else's eruption brought down" {
  tab = on_watch()
  wait_until(10, 2)
  add_eruption(tab, "2027-03-01T10:00", [("Who was there", "Bo")])
  time_eruption(tab, 10, 58)
  expect desk(tab) == lapsed and basis(tab)[1] == "Learned from 4 watched waits"
}

test "a stopwatch that's stopped after the next window would have closed doesn't carry a watch on" {
  first = on_watch()
  wait_until(10, 0)
  first.click("It’s erupting!")
  first.close()
  wait_until(11, 55)
  tab = open_tab("/")
  tab.click("It has stopped")
  time_eruption(tab, 12, 0)
  expect desk(tab) == ["Ada left a watch open", "Nothing after 10:00 AM counts as watched yet."]
  expect board(tab) == "12:56 PM – 1:04 PM. Learned from 5 watched waits"
}
