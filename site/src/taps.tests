// A finger comes down twice on one spot of a phone's screen, half a second apart.
import json
import test_tabs { BrowserTab, css, wait }
import ./fixtures { add, column, open_file, open_hourly, start_watching, today, wait_until }
import ./rules/helpers { seen }
import ./rules/notebook { Notebook }
import ./rules/park { Park }

with test_tabs

fn open_phone() -> BrowserTab {
  tab = open_hourly()
  tab.resize(390, 844)
  tab
}

// A point of the window. `down` is how far down the button it is, from 0 to 1.
fn spot_on(tab: BrowserTab, button: Str, down: F64 = 0.5) -> (F64, F64) {
  box = tab.bounding_box(button)
  (box.x + box.width / 2.0, box.y + box.height * down)
}

// It lands on whatever is there now.
fn tap_at(tab: BrowserTab, spot: (F64, F64)) {
  page = tab.bounding_box(css("html"))
  tab.finger_down(css("html"), spot.0 - page.x, spot.1 - page.y)
  tab.finger_up()
}

fn tap_twice(tab: BrowserTab, button: Str, down: F64 = 0.5) {
  spot = spot_on(tab, button, down: down)
  tap_at(tab, spot)
  wait(500ms)
  tap_at(tab, spot)
}

test "a second tap doesn't end a watch, start one, or stop the stopwatch" {
  set_time_limit(120s)
  tab = open_phone()
  tab.type("Your name", "Ada")
  tap_twice(tab, "Start watching")
  expect tab.is_visible("Ada is on watch")
  wait_until(9, 12)
  tap_twice(tab, "End watch")
  expect tab.is_visible("Nobody is on watch")
  wait_until(10, 58)
  tab.tap("Start watching")
  wait_until(10, 59)
  expect tab.is_visible("Perhaps around 11:00 AM")
  tap_twice(tab, "It’s erupting!", down: 0.95)
  expect tab.is_visible("Erupting now")
  wait(2s)
  tab.tap("It has stopped")
  expect tab.is_visible("Eruption noted.")
  expect column(tab, "Logbook", 2).count(what => what == "Watch") == 3
}

// Every way that the desk can look, and the pooling question with another behind it.
type Scene =
  | nobody_on_watch
  | on_watch
  | in_doubt
  | lapsed
  | rough_time
  | erupting
  | questions_alike
  | longer_question_first

// A backup's notes on each geyser have this many eruptions that aren't in ours.
fn park_with(counts: [Int]) -> Text {
  var park = Park()
  for number, count in counts {
    var notebook = Notebook()
    add(edit notebook, today(9, 0), List.filled_by(count, hour => seen(today(hour, 10 * count))))
    _ = park.add("Geyser {number}", notebook)
  }

  json.encode(park)
}

fn set_up(scene: Scene) -> BrowserTab {
  tab = open_phone()
  if scene != :nobody_on_watch { start_watching(tab, "Ada") }
  match scene {
    :nobody_on_watch | :on_watch => {}
    :in_doubt => wait_until(10, 0)
    :lapsed | :rough_time => wait_until(10, 58)
    :erupting => wait_until(9, 50)
    :questions_alike | :longer_question_first => {
      tab.store(:unsent, "park", park_with([1, 1]))
      open_file(tab, park_with(if scene == :longer_question_first { [4, 2] } else { [3, 3] }))
    }
  }

  if scene == :rough_time { tab.click("End it there") }
  if scene == :erupting { tab.click("It’s erupting!") }
  wait(2s)
  tab
}

// What's saved, and whatever the page is asking.
fn state(tab: BrowserTab) -> (Text?, List<Text>) {
  (tab.stored(:unsent, "park"), tab.texts(css("h2")))
}

test "whichever button is tapped, a second tap within a second does nothing more" {
  set_time_limit(120s)
  scene = each(Scene.all)
  tab = set_up(scene)
  is_asking = tab.count(css("dialog")) > 0
  buttons = css(if is_asking { "dialog button" } else { ".shift button, .stopwatch button" })
  box = tab.bounding_boxes(buttons).get(each(0..5)) else return
  down = each(0.1, 0.9)
  (x, y) = (box.x + box.width / 2.0, box.y + box.height * down)
  tap_at(tab, (x, y))
  wait(900ms)
  after_one = state(tab)
  tap_at(tab, (x + 4.0, y - 3.0))
  expect state(tab) == after_one
}
