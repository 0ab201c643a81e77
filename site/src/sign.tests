import test_tabs { css, open_tab, wait }
import ./fixtures { beehive, open_with, today }
import ./rules/helpers { add, seen, watched }
import ./steps { give_name }

with test_tabs

test "the sign shows the window and its record, and follows the volunteer's tab" {
  desk = open_with(beehive())
  sign = open_tab("/")
  sign.click("Visitor sign")
  expect sign.texts(css(".headline, .record")) == [
    "9:56 AM – 10:04 AM",
    "Right 1 of 1 time so far. Geysers keep their own time, so come early.",
  ]
  expect sign.count(css("button")) == 0
  desk.click("It’s erupting!")
  expect sign.is_visible("Erupting now")
  wait(4m)
  desk.click("It has stopped")
  expect sign.texts(css(".time, .headline")) == ["9:04 AM", "10:26 AM – 10:34 AM"]
  sign.click("Back to the notebook")
  expect sign.is_visible("It’s erupting!")
}

test "the sign owns up to a miss" {
  var notebook = beehive()
  add(edit notebook, today(9, 0), [watched(today(8, 35), today(9, 0)), seen(today(8, 55))])
  expect open_with(notebook, "/?as_sign=true").has_text(css(".record"), "Right 1 of 2 times")
}

test "the examples leave the sign once there's a real geyser" {
  tab = open_tab("/?as_sign=true")
  expect tab.texts(css("h1, h2")) == ["An example sign", "Old Kettle", "Piper"]
  tab.click("Back to the notebook")
  tab.click("Start your own")
  give_name(tab, "Daisy")
  tab.click("Visitor sign")
  expect tab.texts(css("h1, h2")) == ["Next eruptions", "Daisy"]
}
