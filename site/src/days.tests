import test_tabs { BrowserTab, css, role }
import ./fixtures { beehive, open_with, today, yesterday }
import ./rules/helpers { add, seen, watched }
import ./rules/notebook { Notebook }

with test_tabs

fn style_of(tab: BrowserTab, tip: Str) -> Text? {
  tab.attribute(css("[data-tip='{tip}']"), "style")
}

test "each day counts what was seen, and the night's missed eruptions" {
  // The night's 780 minutes are one wait of 90 and then nine of about 77.
  tab = open_with(beehive())
  expect tab.texts(css(".date strong")) == ["Mon, Mar 1", "Sun, Feb 28"]
  expect tab.texts(css(".date small")) == ["2 seen, 5 missed", "9 seen, 4 missed"]
  expect tab.texts(css(".wait")) == ["90", "58", "88", "60", "90", "62", "92", "60", "90"]
  expect tab.is_visible(
    "11 eruptions seen, with 9 certain waits between them. About 9 more probably went unseen."
  )
  expect (tab.count(css(".day .seen.kind-short")), tab.count(css(".day .seen.kind-long"))) == (4, 7)
}

test "marks and watches are drawn at their time of day" {
  tab = open_with(beehive())
  expect style_of(tab, "Feb 28, 6:00 PM, a long one, lasting 4:15") == "left: 75%;"
  expect style_of(tab, "Probably missed at about 7:30 PM") == "left: 81.25%;"
  expect style_of(tab, "Watched from 8:00 AM to 6:00 PM") == "left: 33.33%; width: 41.66%;"
  expect style_of(tab, "A certain wait of 58 min") == "left: 35.34%;"
  expect tab.attribute(css(".to-come"), "style") == "left: 37.5%;"
}

test "the keyboard can find out when a day's eruptions were missed" {
  tab = open_with(beehive())
  tab.focus(role(:tab, "Days"))
  for _ in 0..3 { tab.press("tab") }
  expect tab.texts(role(:tooltip))
    == ["Probably missed at about 7:30 PM, 8:46 PM, 10:02 PM, and 11:18 PM"]
}

test "an approximate time is drawn as wide as it could be" {
  var notebook = Notebook()
  add(edit notebook, today(9, 0), [seen(today(6, 0), give_or_take: 30)])
  expect open_with(notebook).attribute(css(".leeway"), "style") == "left: 25%; width: 4.16%;"
}

test "adding a night watch takes away the eruptions that were inferred in it" {
  var notebook = beehive()
  add(edit notebook, today(9, 0), [watched(yesterday(18, 0), today(7, 0))])
  tab = open_with(notebook)
  expect tab.texts(css(".date small")) == ["2 seen", "9 seen"]
  expect style_of(tab, "Watched from 12:00 AM to 8:35 AM") == "left: 0%; width: 35.76%;"
}

test "a wait that was partly unwatched is marked as doubtful" {
  var notebook = beehive()
  add(edit notebook, today(9, 0), [seen(yesterday(7, 0), length: 120)])
  tab = open_with(notebook)
  expect tab.texts(css(".doubtful")) == ["60?"]
}

test "days are the device's own, even when its clocks change" {
  // Denver's clocks went back at 2:00 AM on November 1, 2026, which was 08:00 UTC.
  var notebook = Notebook()
  add(edit notebook, today(9, 0), [seen(today(-120 * 24 + 6, 0)), seen(today(-119 * 24 + 6, 59))])
  tab = open_with(notebook, zone: "America/Denver")
  expect tab.texts(css(".date strong")) == ["Mon, Mar 1", "Sun, Nov 1, 2026"]
  expect tab.texts(css(".date small")) == ["0 seen", "2 seen"]
  expect style_of(tab, "Nov 1, 2026, 11:59 PM, not timed") == "left: 99.93%;"
}

test "older days are a page away" {
  var notebook = Notebook()
  add(edit notebook, today(9, 0), List.filled_by(8, index => seen(today(-48 * index, 0))))
  tab = open_with(notebook)
  expect tab.count(css(".day")) == 7 and tab.is_disabled("Later")
  tab.click("Earlier")
  expect tab.texts(css(".date strong")) == ["Mon, Feb 15"] and tab.is_disabled("Earlier")
}
