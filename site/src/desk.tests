// The field desk on one device: its watch, its stopwatch and its buttons.
import test_tabs { BrowserTab, css, open_tab, role, wait }
import ./fixtures { beehive, open_with, today }
import ./rules/helpers { add, watched }
import ./rules/notebook { Notebook }
import ./screen { column, desk, headline }
import ./steps { add_eruption, begin_correcting, correct, press, press_in_logbook, start_watching }

with test_tabs

fn on_watch_with(notebook: Notebook) -> BrowserTab {
  tab = open_with(notebook)
  start_watching(tab, "Ada")
  tab
}

fn on_watch() -> BrowserTab { on_watch_with(beehive()) }

// Somebody has been there ever since the last eruption.
fn on_unbroken_watch() -> BrowserTab {
  var notebook = beehive()
  add(edit notebook, today(9, 0), [watched(today(8, 35), today(9, 0))])
  on_watch_with(notebook)
}

// With no window on the board, only two hours of silence make a watch lapse.
fn on_watch_without_window() -> BrowserTab { on_watch_with(Notebook()) }

test "timing a short eruption posts the short wait, and extends the watch" {
  tab = on_watch()
  wait(1h)
  tab.click("It’s erupting!")
  wait(125s)
  expect headline(tab) == "Erupting now" and tab.texts(role(:timer)) == ["2:05"]
  tab.click("It has stopped")
  expect headline(tab) == "10:56 AM – 11:04 AM"
  expect tab.is_visible("Last seen at 10:00 AM, a short one, lasting 2:05")
  expect desk(tab) == ["Ada is on watch", "Watched from 9:00 AM to 10:02 AM so far."]
}

test "the stopwatch keeps running through a reload" {
  tab = open_with(beehive())
  tab.click("It’s erupting!")
  wait(2m)
  tab.reload()
  wait(2m)
  tab.click("It has stopped")
  expect tab.is_visible("Last seen at 9:00 AM, a long one, lasting 4:00")
}

test "an eruption whose end was missed gets the window for either kind" {
  tab = open_with(beehive())
  tab.click("It’s erupting!")
  wait(10m)
  tab.click("Missed the end")
  expect headline(tab) == "9:50 AM – 10:40 AM" and tab.is_visible("Last seen at 9:00 AM, not timed")
}

test "a false alarm and an undone eruption both leave the window as it was" {
  tab = open_with(beehive())
  tab.click("It’s erupting!")
  tab.click("False alarm")
  expect headline(tab) == "9:56 AM – 10:04 AM"
  tab.click("It’s erupting!")
  wait(2m)
  tab.click("It has stopped")
  expect headline(tab) == "9:56 AM – 10:04 AM" and tab.is_visible("Learned from 4 watched waits")
  tab.click("Undo")
  expect tab.is_visible("Last seen at 8:30 AM, a long one, lasting 4:05")
}

test "timing one eruption twice is refused, and the stopwatch is left to cancel" {
  tab = open_with(beehive())
  for _ in 0..2 {
    tab.click("It’s erupting!")
    wait(30s)
    tab.click("It has stopped")
  }

  expect tab.has_text(css(".toasts"), "already noted at 9:00 AM") and tab.is_visible("False alarm")
}

test "the board says overdue while someone is there to know it" {
  tab = on_unbroken_watch()
  wait(56m)
  tab.click("Still here")
  wait(9m)
  expect headline(tab) == "Overdue"
  tab.click("End watch")
  wait(1m)
  expect headline(tab) == "No window just now" and tab.is_visible("Nobody is on watch")
}

test "a silent watch asks whether its volunteer stayed" {
  tab = on_unbroken_watch()
  wait(10m)
  tab.click("Still here")
  wait(121m)
  expect desk(tab) == ["Ada left a watch open", "Nothing after 9:10 AM counts as watched yet."]
  expect headline(tab) == "Perhaps around 11:28 AM"
  tab.click("I never left")
  expect desk(tab)[1] == "Watched from 9:00 AM to 11:11 AM so far."
  wait(24h)
  expect not tab.is_visible("I never left")
  tab.click("End it there")
  expect tab.is_visible("Nobody is on watch")
}

test "two tabs share one stopwatch, and note its eruption once" {
  first = on_watch()
  second = open_tab("/")
  first.click("It’s erupting!")
  wait(4m)
  second.click("It has stopped")
  expect headline(first) == "10:26 AM – 10:34 AM" and first.is_visible("It’s erupting!")
}

test "a forgotten stopwatch doesn't tell visitors all day that it's erupting" {
  desk = open_with(beehive())
  desk.click("It’s erupting!")
  desk.close()
  sign = open_tab("/?as_sign=true")
  wait(60m)
  expect headline(sign) == "Erupting now"
  wait(10m)
  expect headline(sign) == "No window just now"
}

test "a stopwatch that once ran all night doesn't keep the next forgotten one on the sign" {
  evening = open_with(beehive())
  evening.click("It’s erupting!")
  evening.close()
  wait(22h)
  morning = open_tab("/")
  morning.click("It has stopped")
  wait(5m)
  morning.click("It’s erupting!")
  morning.close()
  wait(40h)
  expect headline(open_tab("/?as_sign=true")) == "No window just now"
}

test "the board doesn't say that it hasn't played, while the stopwatch says that it has" {
  set_time_limit(120s)  // The stopwatch is redrawn four times a second for an hour.
  tab = on_unbroken_watch()
  wait(58m)
  tab.click("It’s erupting!")
  wait(61m)
  expect headline(tab) == "No window just now"
  tab.click("False alarm")
  expect headline(tab) == "Overdue"
}

test "time passing, a reload and a correction don't make a watch grow" {
  tab = on_watch()
  wait(30m)
  tab.reload()
  correct(tab, "Mar 1, 8:30 AM", [("Note", "Windy")])
  wait(30m)
  expect desk(tab) == ["Ada is on watch", "Watched from 9:00 AM to 9:00 AM so far."]
}

test "starting the stopwatch is a sign of the volunteer, but not once their watch has lapsed" {
  (silence, shown) = each(
    (120m, "Watched from 9:00 AM to 11:00 AM so far."),
    (121m, "Nothing after 9:00 AM counts as watched yet."),
  )
  tab = on_watch_without_window()
  wait(silence)
  tab.click("It’s erupting!")
  expect desk(tab)[1] == shown
}

test "a stopwatch that's stopped the next morning doesn't make the night watched" {
  evening = on_watch()
  evening.click("It’s erupting!")
  evening.close()
  wait(22h)
  tab = open_tab("/")
  tab.click(each("It has stopped", "Missed the end"))
  expect desk(tab)[1] == "Nothing after Mar 1, 9:00 AM counts as watched yet."
}

test "somebody else's eruption doesn't carry on the watch of a volunteer who may have left" {
  tab = on_watch_without_window()
  wait(115m)
  add_eruption(tab, "2027-03-01T09:10", [("Who was there", "Bo")])
  expect desk(tab)[1] == "Watched from 9:00 AM to 9:00 AM so far."
}

test "missing the end of an eruption doesn't make the time since it began watched" {
  set_time_limit(120s)  // The stopwatch is redrawn four times a second for two hours.
  tab = on_watch_without_window()
  wait(5m)
  tab.click("It’s erupting!")
  wait(115m)
  tab.click("Missed the end")
  expect desk(tab)[1] == "Watched from 9:00 AM to 9:05 AM so far."
}

test "an eruption that's refused leaves the watch as it was" {
  tab = on_watch()
  wait(30m)
  add_eruption(tab, "2027-03-01T09:45")
  expect tab.is_visible("That time hasn’t come yet.")
  tab.click("Cancel")
  expect desk(tab)[1] == "Watched from 9:00 AM to 9:00 AM so far."
}

test "two tabs keep up one watch, and neither carries it on once the other has ended it" {
  first = on_watch()
  second = open_tab("/?section=logbook")
  wait(10m)
  first.click("Still here")
  wait(10m)
  second.click("Still here")
  first.click("End watch")
  wait(10m)
  second.click("It’s erupting!")
  expect second.texts(css("tbody tr:first-child td"))[..3]
    == ["Mar 1, 9:00 AM", "Watch", "20 min, to 9:20 AM"]
}

// The live watch is the logbook's newest entry.
fn watch_row(tab: BrowserTab) -> List<Text> { tab.texts(css("tbody tr:first-child td"))[2..6] }

test "an Undo that's pressed after a watch has ended doesn't make it live again" {
  tab = on_watch()
  wait(10m)
  correct(tab, "0 min so far", [("Note", "Windy")])
  press(tab, "End watch")
  tab.click("Undo")
  expect tab.is_visible("Nobody is on watch")
  expect watch_row(tab) == ["10 min, to 9:10 AM", "", "Ada", ""]
}

test "a correction keeps what another tab has done to the watch in the meantime" {
  (button, length) = each(("End watch", "10 min, to 9:10 AM"), ("Still here", "10 min so far"))
  first = on_watch()
  second = open_tab("/")
  begin_correcting(second, "0 min so far", [("Note", "Windy")])
  wait(10m)
  first.click(button)
  second.click("Save")
  expect watch_row(second) == [length, "", "Ada", "Windy"]
}

test "undoing the correction that ended a watch makes it live again" {
  tab = on_watch()
  wait(10m)
  correct(tab, "0 min so far", [("Note", "Windy"), ("Left at", "2027-03-01T09:05")])
  expect tab.is_visible("Nobody is on watch")
  tab.click("Undo")
  expect desk(tab) == ["Ada is on watch", "Watched from 9:00 AM to 9:00 AM so far."]
}

test "a watch that's restored during the next one doesn't take over when that ends" {
  tab = on_watch()
  press_in_logbook(tab, "0 min so far", "Cross out")
  wait(50m)
  start_watching(tab, "Bo")
  tab.click("Restore")
  wait(10m)
  press(tab, "End watch")
  press(tab, "I never left")
  wait(55m)
  tab.click("It’s erupting!")
  expect desk(tab)[0] == "Nobody is on watch"
  expect column(tab, 3)[..2] == ["10 min, to 10:00 AM", "0 min, to 9:00 AM"]
}
