// A finger comes down twice on one spot of a phone's screen, half a second apart.
import json
import test_tabs { BoundingBox, BrowserTab, css, wait }
import ./fixtures { open_hourly, today, wait_until }
import ./rules/helpers { add, seen }
import ./rules/notebook { Notebook }
import ./rules/park { Park }
import ./screen { column_in }
import ./steps { open_file, start_watching }

with test_tabs

fn open_phone() -> BrowserTab {
  tab = open_hourly()
  tab.resize(390, 844)
  tab.set_frame_rate(4)
  tab
}

// A point of the window. `down` is how far down the button it is, from 0 to 1.
fn spot_on(tab: BrowserTab, button: Str, down: F64 = 0.5) -> (F64, F64) {
  box = tab.bounding_box(button)
  (box.x + box.width / 2.0, box.y + box.height * down)
}

// It lands on whatever is there now.
fn tap_at(tab: BrowserTab, spot: (F64, F64)) {
  front = css(if tab.count(css("dialog")) > 0 { "dialog" } else { "html" })
  box = tab.bounding_box(front)
  tab.finger_down(front, spot.0 - box.x, spot.1 - box.y)
  tab.finger_up()
}

fn tap_twice(tab: BrowserTab, button: Str, down: F64 = 0.5) {
  tab.hover(button)
  spot = spot_on(tab, button, down: down)
  tap_at(tab, spot)
  wait(500ms)
  tap_at(tab, spot)
}

test "a second tap doesn't end a watch, start one, or stop the stopwatch" {
  tab = open_phone()
  tab.type("Your name", "Ada")
  tap_twice(tab, "Start watching")
  expect tab.is_visible("Ada is on watch")
  wait_until(9, 12)
  tap_twice(tab, "End watch")
  expect tab.is_visible("Nobody is on watch")
  wait_until(10, 58)
  tab.tap("Start watching")
  wait_until(10, 59)
  expect tab.is_visible("Perhaps around 11:00 AM")
  tap_twice(tab, "It’s erupting!", down: 0.95)
  expect tab.is_visible("Erupting now")
  wait(2s)
  tab.tap("It has stopped")
  expect tab.is_visible("Eruption noted.")
  expect column_in(tab, "Logbook", 2).count(what => what == "Watch") == 3
}

test "a press counts after a second, on another spot, by a key, or after a tap that missed" {
  tab = open_phone()
  tab.tap("Start watching")
  wait(1100ms)
  tab.click("End watch")
  expect tab.is_visible("Nobody is on watch")
  tab.press_in("Start watching", "enter")
  expect tab.is_visible("Someone is on watch")
  tab.tap("It’s erupting!")
  tab.tap("False alarm")
  expect tab.is_visible("It’s erupting!")
  wait(2s)
  tap_at(tab, spot_on(tab, "It’s erupting!", down: -0.3))
  tap_at(tab, spot_on(tab, "It’s erupting!", down: 0.1))
  expect tab.is_visible("Erupting now")
}

test "a mouse's second click is dropped too" {
  tab = open_hourly()
  tab.click("Start watching")
  wait(600ms)
  tab.click("End watch")
  expect tab.is_visible("Someone is on watch")
}

// Every way that the desk can look, and the pooling question with another behind it.
type Scene =
  | nobody_on_watch
  | on_watch
  | in_doubt
  | lapsed
  | rough_time
  | erupting
  | questions_alike
  | longer_question_first

// A backup's notes on each geyser have this many eruptions that aren't in ours.
fn park_with(counts: [Int]) -> Text {
  var park = Park()
  for number, count in counts {
    var notebook = Notebook()
    add(edit notebook, today(9, 0), List.filled_by(count, hour => seen(today(hour, 10 * count))))
    _ = park.add("Geyser {number}", notebook)
  }

  json.encode(park)
}

// Returns what the browser has saved by then.
fn set_up(tab: BrowserTab, scene: Scene) -> Text {
  if scene is :questions_alike | :longer_question_first { return park_with([1, 1]) }
  if scene != :nobody_on_watch { start_watching(tab, "Ada") }
  if scene == :in_doubt { wait_until(10, 0) }
  if scene is :lapsed | :rough_time { wait_until(10, 5) }
  if scene == :rough_time { tab.click("End it there") }
  if scene == :erupting {
    wait_until(9, 10)
    tab.click("It’s erupting!")
  }

  tab.stored(:unsent, "park") else panic("it's saved")
}

// Shows the scene afresh, and returns where its buttons are. A list of five starts folded.
fn show(tab: BrowserTab, scene: Scene, saved: Str) -> List<BoundingBox> {
  tab.store(:unsent, "park", saved)
  tab.reload()
  if scene is :questions_alike | :longer_question_first {
    open_file(tab, park_with(if scene == :questions_alike { [3, 3] } else { [4, 5] }))
    wait(500ms)
    return tab.bounding_boxes(css("dialog button"))
  }

  tab.hover(css(".paper"))
  tab.bounding_boxes(css(".desk button"))
}

// What's saved, and whatever the page is asking.
fn state(tab: BrowserTab) -> (Text?, List<Text>) {
  (tab.stored(:unsent, "park"), tab.texts(css("h2")))
}

test "whichever button is tapped, a second tap within a second does nothing more" {
  set_time_limit(180s)  // Chromium reloads the page twice for each button.
  (tab, scene) = (open_phone(), each(Scene.all))
  saved = set_up(tab, scene)
  for number in 0..show(tab, scene, saved).size {
    for down in [0.1, 0.9] {
      box = show(tab, scene, saved)[number]
      (x, y) = (box.x + box.width / 2.0, box.y + box.height * down)
      tap_at(tab, (x, y))
      wait(900ms)
      after_one = state(tab)
      tap_at(tab, (x + 4.0, y - 3.0))
      expect state(tab) == after_one
    }
  }
}
