import test_tabs { css }
import ./fixtures { beehive, open_with, today, yesterday }
import ./rules/helpers { add, seen }
import ./rules/notebook { Notebook }

with test_tabs

test "each kind of eruption has its wait" {
  tab = open_with(beehive())
  tab.click("Waits")
  expect tab.texts(css(".lesson > *")) == [
    "After a short one, under 3:05", "60 min", "56 min to 64 min, from 4 waits",
    "After a long one, 3:05 or more", "90 min", "86 min to 94 min, from 5 waits",
    "After one that wasn’t timed", "88 min", "50 min to 100 min, from 9 waits",
  ]
}

test "dots and bands are where the axes say" {
  // Lengths run from 98 to 272 seconds, and waits from 53 to 97 minutes.
  tab = open_with(beehive(), "/?section=waits")
  expect tab.texts(css(".level")) == ["60", "70", "80", "90"]
  expect tab.texts(css(".length")) == ["2:00", "2:30", "3:00", "3:30", "4:00", "4:30"]
  dot = css(".kind-short[data-tip='Feb 28, 12:56 PM: played 2:10, then 62 min']")
  expect tab.attribute(css(".cut"), "style") == "left: 50%;"
  expect tab.attribute(dot, "style") == "left: 18.39%; bottom: 20.45%;"
  expect tab.attribute(css(".plot .band.kind-long"), "style")
    == "left: 50%; width: 50%; bottom: 75%; height: 18.18%;"
}

test "an unwatched gap is drawn hollow, and changes no wait" {
  var notebook = beehive()
  add(edit notebook, today(9, 0), [seen(yesterday(6, 50), length: 120)])
  tab = open_with(notebook, "/?section=waits")
  expect (tab.count(css(".plot .dot")), tab.count(css(".plot .ignored"))) == (10, 1)
  expect tab.is_visible("56 min to 64 min, from 4 waits")
}

test "an empty notebook says how to begin" {
  tab = open_with(Notebook(), "/?section=waits")
  expect tab.texts(css(".lesson > *")) == ["After any eruption", "Needs 3 more watched waits"]
  expect tab.has_text(css(".empty"), "Time an eruption")
}
