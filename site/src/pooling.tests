// Ada and Bo each added Beehive on their own phone. Her watch is from 5:00 to 7:30 AM, and his from
// then to 9:02, which is when each test begins.
import json
import test_tabs { BrowserTab, css, open_tab }
import ./fixtures { add, names, open_file, today, wait_until }
import ./rules/entries { Minute }
import ./rules/example
import ./rules/helpers { seen, watched }
import ./rules/notebook { Notebook }

with test_tabs

const nothing_new = "Everything in that backup is here already."

fn played(hour: Int, minute: Int) -> Entry { seen(today(hour, minute), length: 120) }

fn adas_notes(until: Minute = today(7, 30)) -> List<Entry> {
  [watched(today(5, 0), until), played(5, 0), played(5, 58), played(7, 0)]
}

fn bos_notes(from: Minute = today(7, 30)) -> List<Entry> {
  [watched(from, today(9, 2)), played(8, 0), played(9, 0)]
}

// Each phone has examples of its own, as if it was first opened at another time.
fn phone(owner: Str, entries: [Entry]) -> BrowserTab {
  var park = example.example_park(today(8, Int(owner[0]) % 60), today(0, 0)), notebook = Notebook()
  add(edit notebook, today(9, 2), entries.map(entry => Entry { ..entry, observer: owner }))
  _ = park.add("Beehive", notebook)
  tab = open_tab("/?geyser=3", browser: owner)
  tab.store(:unsent, "park", json.encode(park))
  tab
}

fn phones(adas: [Entry], bos: [Entry]) -> (BrowserTab, BrowserTab) {
  tabs = (phone("Ada", adas), phone("Bo", bos))
  wait_until(9, 2)
  tabs
}

fn backup_of(tab: BrowserTab) -> Text {
  tab.click("Download a backup")
  tab.downloads().last()?.text() else panic("it was downloaded")
}

fn pool_into(tab: BrowserTab, backup: Str) {
  open_file(tab, backup)
  tab.click("Pool the notes")
}

fn swap(ada: BrowserTab, bo: BrowserTab) {
  (hers, his) = (backup_of(ada), backup_of(bo))
  pool_into(ada, his)
  pool_into(bo, hers)
}

fn changes_nothing(tab: BrowserTab, backup: Str) -> Bool {
  before = tab.stored(:unsent, "park")
  open_file(tab, backup)
  tab.is_visible(nothing_new)
    and tab.count(css("dialog")) == 0
    and tab.stored(:unsent, "park") == before
}

fn board(tab: BrowserTab) -> Text {
  (tab.texts(css(".headline")) + tab.texts(css(".basis span:last-child"))).join(". ")
}

fn column(tab: BrowserTab, section: Str, number: Int) -> List<Text> {
  tab.click(section)
  tab.texts(css("tbody td:nth-child({number})"))
}

// The times of the logbook's entries of one sort, from the earliest.
fn listed(tab: BrowserTab, sort: Str) -> List<Text> {
  (times, sorts) = (column(tab, "Logbook", 1), column(tab, "Logbook", 2))
  var found = List<Text>()
  for row, time in reverse times {
    if sorts[row] == sort { found.push(time.replace("Mar 1, ", "").replace(" AM", "")) }
  }

  found
}

test "two shifts that meet are learned from as one, and swapping again changes nothing" {
  (ada, bo) = phones(adas_notes(), bos_notes())
  expect board(ada) == "Still learning" and board(bo) == "Still learning"
  swap(ada, bo)
  (hers, his) = (backup_of(ada), backup_of(bo))
  for (tab, other) in [(ada, his), (bo, hers)] {
    expect names(tab) == ["Old Kettle", "Piper", "Beehive"]
    expect board(tab) == "9:56 AM – 10:04 AM. Learned from 4 watched waits"
    expect column(tab, "Score", 1) == ["Mar 1, 9:02 AM"]
    expect changes_nothing(tab, other)
  }
}

test "a single minute between two watches stays unwatched" {
  (ada, bo) = phones(adas_notes(), bos_notes(from: today(7, 31)))
  swap(ada, bo)
  for tab in [ada, bo] {
    expect board(tab) == "9:55 AM – 10:05 AM. Learned from 3 watched waits"
  }
}

test "the question shows what would be added, and which accounts are taken for one" {
  hers = Entry { ..seen(today(8, 2), give_or_take: 5), note: "From the car" }
  (ada, bo) = phones(adas_notes(until: today(8, 10)) + [hers], bos_notes())
  open_file(ada, backup_of(bo))
  expect ada.texts(css("dialog summary"))
    == ["Adds 1 eruption and 1 watch", "Takes 1 pair of accounts for one eruption"]
  expect ada.texts(css("dialog .told")) == [
    "Watch from 7:30 AM to 9:02 AM Bo",
    "Eruption at 9:00 AM, lasting 2:00 Bo",
    "Stands Eruption at 8:00 AM, lasting 2:00 Bo",
    "Other Eruption at 8:02 AM ± 5 min, not timed Ada: From the car",
  ]
}

test "keeping both adds a second geyser, and leaves ours as it was" {
  (ada, bo) = phones(adas_notes(), bos_notes())
  open_file(ada, backup_of(bo))
  ada.click("Keep both")
  expect names(ada) == ["Old Kettle", "Piper", "Beehive", "Beehive (2)"]
  expect listed(ada, "Eruption") == ["5:00", "5:58", "7:00"]
  ada.click("Beehive (2)")
  expect listed(ada, "Eruption") == ["8:00", "9:00"]
}

test "closing the question changes nothing" {
  (ada, bo) = phones(adas_notes(), bos_notes())
  before = backup_of(ada)
  open_file(ada, backup_of(bo))
  if each(true, false) { ada.click("Close") } else { ada.press("escape") }
  expect ada.count(css("dialog")) == 0 and backup_of(ada) == before
}

test "notes that run past this device's clock can't be pooled until it gets there" {
  (ada, bo) = (phone("Ada", adas_notes()), phone("Bo", bos_notes()))
  wait_until(9, 1)
  open_file(ada, backup_of(bo))
  expect ada.is_disabled("Pool the notes")
  expect ada.has_text(
    css("dialog .alert"),
    "They run to 9:02 AM, and this device’s clock says 9:01",
  )
  wait_until(9, 2)
  ada.click("Pool the notes")
  expect board(ada) == "9:56 AM – 10:04 AM. Learned from 4 watched waits"
}
