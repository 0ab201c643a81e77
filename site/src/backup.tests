import json
import test_tabs { css, open_tab }
import ./fixtures { beehive, open_with, park_of, today }
import ./rules/helpers { add, seen }
import ./rules/notebook { Notebook }
import ./screen { headline, names }
import ./steps { add_geyser, open_file, start_watching }

with test_tabs

fn beehive_and_one_at(minute: Int) -> Notebook {
  var notebook = beehive()
  add(edit notebook, today(9, 0), [seen(today(8, minute), length: 120)])
  notebook
}

test "a backup carries a notebook and its score to another browser" {
  first = open_with(beehive())
  first.click("Download a backup")
  file = first.downloads()[0]
  expect file.name == "geyser-notebook-2027-03-01.json"
  second = open_tab("/", browser: "phone")
  open_file(second, file.text())
  second.click("Beehive")
  second.click("Score")
  expect second.is_visible("1 of 1 window caught the eruption")
}

test "a newer backup brings a notebook up to date, and an older one takes nothing away" {
  tab = open_with(beehive())
  open_file(tab, json.encode(park_of(beehive_and_one_at(50))))
  expect tab.is_visible("Brought in Beehive.")
  open_file(tab, json.encode(park_of(beehive())))
  expect tab.is_visible("Everything in that backup is here already.")
  expect names(tab) == ["Beehive"] and headline(tab) == "9:46 AM – 9:54 AM"
}

test "copies that have gone different ways can both be kept, once" {
  tab = open_with(beehive_and_one_at(50))
  open_file(tab, json.encode(park_of(beehive_and_one_at(55))))
  tab.click("Keep both")
  open_file(tab, json.encode(park_of(beehive_and_one_at(55))))
  expect tab.is_visible("Everything in that backup is here already.")
  expect names(tab) == ["Beehive", "Beehive (2)"]
  expect headline(tab) == "9:46 AM – 9:54 AM"
}

test "a copy that was kept is brought up to date by its device's next backup" {
  tab = open_with(beehive_and_one_at(50))
  var theirs = beehive_and_one_at(45)
  open_file(tab, json.encode(park_of(theirs)))
  tab.click("Keep both")
  add(edit theirs, today(9, 0), [seen(today(8, 55), length: 120)])
  open_file(tab, json.encode(park_of(theirs)))
  expect names(tab) == ["Beehive", "Beehive (2)"]
  tab.click("Beehive (2)")
  expect headline(tab) == "9:51 AM – 9:59 AM"
}

test "a backup brings both of two geysers whose watches were started together" {
  first = open_with(Notebook())
  first.click("Start watching")
  add_geyser(first, "Daisy")
  first.click("Start watching")
  first.click("Download a backup")
  second = open_tab("/", browser: "phone")
  open_file(second, first.downloads()[0].text())
  expect names(second) == ["Old Kettle", "Piper", "Beehive", "Daisy"]
}

test "a file that isn't a sound backup changes nothing" {
  sound = json.encode(park_of(beehive_and_one_at(50)))
  tab = open_with(beehive())
  open_file(
    tab,
    each("", "[1, 2]", sound[..500].utf8_lossy(), sound.replace(`"closes":`, `"closes":999`)),
  )
  expect tab.has_text(css(".toasts"), "That isn’t a backup")
  expect headline(tab) == "9:56 AM – 10:04 AM"
}

test "saved notes that can't be read aren't passed over in silence" {
  tab = open_tab("/")
  tab.store(:unsent, "park", "damaged")
  tab.reload()
  expect tab.has_text(css("main .alert"), "couldn’t be read")
}

test "if the browser is full, the page says so, and a backup has what couldn't be saved" {
  tab = open_with(beehive())
  tab.set_storage_full(true)
  start_watching(tab, "Ada")
  expect tab.has_text(css("main .alert"), "couldn’t save")
  tab.click("Download a backup")
  expect tab.downloads()[0].text().contains("Ada")
}
