// A finger comes down twice on one spot of a phone's screen, half a second apart.
import test_tabs { BrowserTab, css, wait }
import ./fixtures { column, open_hourly, wait_until }

with test_tabs

fn open_phone() -> BrowserTab {
  tab = open_hourly()
  tab.resize(390, 844)
  tab
}

// A point of the window. `down` is how far down the button it is, from 0 to 1.
fn spot_on(tab: BrowserTab, button: Str, down: F64 = 0.5) -> (F64, F64) {
  box = tab.bounding_box(button)
  (box.x + box.width / 2.0, box.y + box.height * down)
}

// It lands on whatever is there now.
fn tap_at(tab: BrowserTab, spot: (F64, F64)) {
  page = tab.bounding_box(css("html"))
  tab.finger_down(css("html"), spot.0 - page.x, spot.1 - page.y)
  tab.finger_up()
}

fn tap_twice(tab: BrowserTab, button: Str, down: F64 = 0.5) {
  spot = spot_on(tab, button, down: down)
  tap_at(tab, spot)
  wait(500ms)
  tap_at(tab, spot)
}

test "a second tap doesn't end a watch, start one, or stop the stopwatch" {
  set_time_limit(120s)
  tab = open_phone()
  tab.type("Your name", "Ada")
  tap_twice(tab, "Start watching")
  expect tab.is_visible("Ada is on watch")
  wait_until(9, 12)
  tap_twice(tab, "End watch")
  expect tab.is_visible("Nobody is on watch")
  wait_until(10, 58)
  tab.tap("Start watching")
  wait_until(10, 59)
  expect tab.is_visible("Perhaps around 11:00 AM")
  tap_twice(tab, "It’s erupting!", down: 0.95)
  expect tab.is_visible("Erupting now")
  wait(2s)
  tab.tap("It has stopped")
  expect tab.is_visible("Eruption noted.")
  expect column(tab, "Logbook", 2).count(what => what == "Watch") == 3
}
