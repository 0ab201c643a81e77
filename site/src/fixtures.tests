// Notebooks for the page tests, with figures that are easy to work out by hand. A test's clock
// starts at 9:00 AM on March 1, 2027, in UTC.
import json
import test_tabs { BrowserTab, open_blank_tab, wait }
import ./rules/entries { Entry, Minute }
import ./rules/helpers { add, seen, watched }
import ./rules/notebook { Notebook }
import ./rules/park { Park }

const midnight = 30_064_320

pub fn today(hour: Int, minute: Int) -> Minute { Minute(midnight + hour * 60 + minute) }

pub fn yesterday(hour: Int, minute: Int) -> Minute { today(hour - 24, minute) }

// The waits after short eruptions are 58, 62, 60 and 60 minutes, and those after long ones are 88,
// 90, 92, 90 and 90. Nobody watched the night. The board says 9:56 to 10:04.
pub fn beehive() -> Notebook {
  var notebook = Notebook()
  add(edit notebook, yesterday(18, 5), [
    watched(yesterday(8, 0), yesterday(18, 0)),
    seen(yesterday(8, 0), length: 120),
    seen(yesterday(8, 58), length: 250),
    seen(yesterday(10, 26), length: 110),
    seen(yesterday(11, 26), length: 260),
    seen(yesterday(12, 56), length: 130),
    seen(yesterday(13, 58), length: 240),
    seen(yesterday(15, 30), length: 120),
    seen(yesterday(16, 30), length: 250),
    seen(yesterday(18, 0), length: 255),
  ])
  add(edit notebook, today(7, 5), [seen(today(7, 0), length: 250)])
  add(edit notebook, today(8, 35), [
    watched(today(7, 0), today(8, 35)),
    seen(today(8, 30), length: 245),
  ])
  notebook
}

pub fn park_of(notebook: Notebook) -> Park {
  var park = Park()
  _ = park.add("Beehive", notebook)
  park
}

pub fn open_with(notebook: Notebook, address: Str = "/", zone: Str = "UTC") -> BrowserTab {
  tab = open_blank_tab()
  tab.set_time_zone(zone)
  tab.visit(address)
  tab.store(:unsent, "park", json.encode(park_of(notebook)))
  tab
}

// Opens a notebook at 9:02 AM whose geyser was watched from 5:00 until then, and last played at
// 9:00. Its waits are 58, 62, 60 and 60 minutes, so the board says 9:56 to 10:04.
pub fn open_hourly(zone: Str = "UTC") -> BrowserTab {
  var notebook = Notebook()
  starts = [today(5, 0), today(5, 58), today(7, 0), today(8, 0), today(9, 0)]
  add(edit notebook, today(9, 2), [watched(today(5, 0), today(9, 2))])
  add(edit notebook, today(9, 2), starts.map(start => seen(start, length: 120)))
  tab = open_with(notebook, zone: zone)
  wait_until(9, 2)
  tab
}

pub fn wait_until(hour: Int, minute: Int) {
  wait(1m * (today(hour, minute) - Clock.now().ms() / 60_000))
}
