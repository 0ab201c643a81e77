import test_tabs { BrowserTab, css, role }
import ./fixtures { beehive, open_with }
import ./rules/notebook { Notebook }
import ./screen { headline }
import ./steps { add_eruption, add_watch }

with test_tabs

fn problem(tab: BrowserTab) -> Text { tab.texts(css("dialog .alert")).join("") }

test "eruptions give no window until the hours when someone was there are added" {
  tab = open_with(Notebook())
  for hour in 5..=8 { add_eruption(tab, "2027-03-01T0{hour}:30") }
  expect headline(tab) == "Still learning"
  add_watch(tab, "2027-03-01T05:31", "2027-03-01T08:30")
  expect headline(tab) == "Still learning"
  add_watch(tab, "2027-03-01T05:00", "2027-03-01T05:31")
  expect headline(tab) == "9:28 AM – 9:32 AM"
}

test "an approximate time is read on the device's clock, and widens the window" {
  tab = open_with(beehive(), zone: "Asia/Tokyo")
  tab.click("Add an eruption")
  expect tab.value("Began at") == "2027-03-01T18:00"
  tab.type("Began at", "2027-03-01T17:50")
  tab.type("Give or take", "5 minutes")
  tab.type("Minutes it played", "1")
  tab.type("And seconds", "55")
  tab.click("Save")
  expect headline(tab) == "6:41 PM – 6:59 PM"
  expect tab.is_visible("Last seen at about 5:50 PM, a short one, lasting 1:55")
}

test "a mistaken eruption is explained, and the form stays open" {
  (began, minutes, reason) = each(
    ("2027-03-01T09:01", "", "That time hasn’t come yet."),
    ("2027-03-01T09:00", "4", "It would still be playing."),
    ("2027-03-01T08:31", "", "That may be the eruption that’s already noted at 8:30 AM."),
    ("2027-03-01T08:50", "0", "Its length has to be"),
    ("2027-03-01T08:50", "-2", "Its length has to be"),
    ("2027-03-01T08:50", "999999999999999", "Its length has to be"),
    ("1927-03-01T08:50", "", "Give the date and time"),
    ("", "", "Give the date and time"),
  )
  tab = open_with(beehive())
  add_eruption(tab, began, [("Minutes it played", minutes)])
  expect problem(tab).starts_with(reason)
  tab.click("Cancel")
  expect headline(tab) == "9:56 AM – 10:04 AM"
}

test "a year of two digits is stopped by the field itself" {
  tab = open_with(beehive())
  add_eruption(tab, "0027-03-01T08:50")
  expect tab.count(css("dialog input:invalid")) == 1
}

test "a mistaken watch is explained" {
  (arrived, left, reason) = each(
    ("2027-03-01T08:00", "2027-03-01T07:00", "The watch has to end after it begins."),
    ("2027-03-01T08:00", "2027-03-01T17:00", "That time hasn’t come yet."),
    ("2027-02-01T08:00", "2027-03-01T09:00", "A watch can’t be longer than 24 hours."),
  )
  tab = open_with(beehive())
  add_watch(tab, arrived, left)
  expect problem(tab).starts_with(reason)
}

test "the watch form adds up its hours, and starts afresh after Escape" {
  tab = open_with(beehive())
  tab.click("Add watch hours")
  tab.type("Arrived at", "2027-02-28T22:15")
  expect tab.has_text(role(:dialog), "That’s 10 h 45 min.")
  tab.press("escape")
  tab.click("Add watch hours")
  expect tab.value("Arrived at") == "2027-03-01T09:00"
}
