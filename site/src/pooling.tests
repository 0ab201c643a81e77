// Ada and Bo each added Beehive on their own phone. Her watch is from 5:00 to 7:30 AM, and his from
// then to 9:02, which is when each test begins.
import json
import test_tabs { BrowserTab, css, open_tab }
import ./fixtures { today, wait_until }
import ./rules/entries { Minute }
import ./rules/example
import ./rules/helpers { add, seen, watched }
import ./rules/notebook { Notebook }
import ./screen { board, column_in, headline, listed, names, question }
import ./steps {
  add_eruption, add_geyser, backup_of, correct, open_file, pool_into, press, press_in_logbook,
  start_watching, time_eruption,
}

with test_tabs

const nothing_new = "Everything in that backup is here already."

fn played(hour: Int, minute: Int) -> Entry { seen(today(hour, minute), length: 120) }

fn adas_notes(until: Minute = today(7, 30)) -> List<Entry> {
  [watched(today(5, 0), until), played(5, 0), played(5, 58), played(7, 0)]
}

fn bos_notes(from: Minute = today(7, 30)) -> List<Entry> {
  [watched(from, today(9, 2)), played(8, 0), played(9, 0)]
}

// Each phone has examples of its own, as if it was first opened at another time.
fn phone(owner: Str, entries: [Entry]) -> BrowserTab {
  var park = example.example_park(today(8, Int(owner[0]) % 60), today(0, 0)), notebook = Notebook()
  add(edit notebook, today(9, 2), entries.map(entry => Entry { ..entry, observer: owner }))
  _ = park.add("Beehive", notebook)
  tab = open_tab("/?geyser=3", browser: owner)
  tab.store(:unsent, "park", json.encode(park))
  tab
}

fn phones(adas: [Entry], bos: [Entry]) -> (BrowserTab, BrowserTab) {
  tabs = (phone("Ada", adas), phone("Bo", bos))
  wait_until(9, 2)
  tabs
}

fn swap(ada: BrowserTab, bo: BrowserTab) {
  (hers, his) = (backup_of(ada), backup_of(bo))
  pool_into(ada, his)
  pool_into(bo, hers)
}

fn changes_nothing(tab: BrowserTab, backup: Str) -> Bool {
  before = tab.stored(:unsent, "park")
  open_file(tab, backup)
  tab.is_visible(nothing_new)
    and tab.count(css("dialog")) == 0
    and tab.stored(:unsent, "park") == before
}

test "two watches that meet are learned from as one, and swapping again changes nothing" {
  (ada, bo) = phones(adas_notes(), bos_notes())
  expect board(ada) == "Still learning" and board(bo) == "Still learning"
  swap(ada, bo)
  (hers, his) = (backup_of(ada), backup_of(bo))
  for (tab, other) in [(ada, his), (bo, hers)] {
    expect names(tab) == ["Old Kettle", "Piper", "Beehive"]
    expect board(tab) == "9:56 AM – 10:04 AM. Learned from 4 watched waits"
    expect column_in(tab, "Score", 1) == ["Mar 1, 9:02 AM"]
    expect changes_nothing(tab, other)
  }
}

test "a single minute between two watches stays unwatched" {
  (ada, bo) = phones(adas_notes(), bos_notes(from: today(7, 31)))
  swap(ada, bo)
  for tab in [ada, bo] {
    expect board(tab) == "9:55 AM – 10:05 AM. Learned from 3 watched waits"
  }
}

test "the question shows what would be added, and which accounts are taken for one" {
  hers = Entry { ..seen(today(8, 2), give_or_take: 5), note: "From the car" }
  (ada, bo) = phones(adas_notes(until: today(8, 10)) + [hers], bos_notes())
  open_file(ada, backup_of(bo))
  expect question(ada)
    == ["Adds 1 eruption and 1 watch", "Takes 1 pair of accounts for one eruption"]
  expect ada.texts(css("dialog .told")) == [
    "Watch from 7:30 AM to 9:02 AM Bo",
    "Eruption at 9:00 AM, lasting 2:00 Bo",
    "Stands Eruption at 8:00 AM, lasting 2:00 Bo",
    "Other Eruption at 8:02 AM ± 5 min, not timed Ada: From the car",
  ]
}

test "two accounts of one eruption count as one, and the other can be read on both phones" {
  (hers, his, standing, other) = each(
    (seen(today(8, 2), give_or_take: 5), played(8, 0), "8:00", "8:02 ± 5 min"),
    (played(8, 1), played(8, 0), "8:00", "8:01"),
    (played(8, 1), seen(today(8, 0)), "8:01", "8:00"),
  )
  (ada, bo) = phones(adas_notes(until: today(8, 10)) + [hers], [
    watched(today(7, 30), today(9, 2)),
    his,
    played(9, 0),
  ])
  swap(ada, bo)
  for tab in [ada, bo] {
    expect listed(tab, "Eruption") == ["5:00", "5:58", "7:00", standing, "9:00"]
    expect listed(tab, "Other account") == [other]
    expect board(tab) == "9:56 AM – 10:04 AM. Learned from 4 watched waits"
  }
}

fn pooled_phones() -> (BrowserTab, BrowserTab, Text) {
  (ada, bo) = phones(adas_notes(), bos_notes())
  his_first_backup = backup_of(bo)
  swap(ada, bo)
  (ada, bo, his_first_backup)
}

test "corrections travel, the later one wins, and an older backup undoes nothing" {
  (ada, bo, his_first_backup) = pooled_phones()
  wait_until(9, 10)
  correct(bo, "Mar 1, 5:58 AM", [("Began at", "2027-03-01T05:50")])
  bo.click(css("tbody tr:last-child button[aria-label='Cross out']"))
  expect listed(bo, "Eruption") == ["5:50", "7:00", "8:00", "9:00"]
  wait_until(9, 12)
  correct(ada, "Mar 1, 5:58 AM", [("Began at", "2027-03-01T05:59")])
  wait_until(9, 20)
  (hers, his) = (backup_of(ada), backup_of(bo))
  open_file(ada, his)
  expect question(ada) == ["Crosses out 1 eruption"]
  open_file(bo, hers)
  expect bo.texts(css("dialog summary, dialog .told")) == [
    "Corrects 1 eruption",
    "Now Eruption at 5:50 AM, lasting 2:00 Ada",
    "Becomes Eruption at 5:59 AM, lasting 2:00 Ada",
  ]

  for tab in [ada, bo] {
    press(tab, "Pool the notes")
    expect listed(tab, "Eruption") == ["5:59", "7:00", "8:00", "9:00"]
    expect board(tab) == "9:58 AM – 10:03 AM. Learned from 3 watched waits"
  }

  expect changes_nothing(ada, his_first_backup)
}

// Her stopwatch ran on from 7:00, so pooling takes his 8:00 for the same eruption.
fn ran_on() -> (BrowserTab, BrowserTab) {
  hers = [played(4, 0), played(5, 0), played(6, 0), seen(today(7, 0), length: 65 * 60)]
  (ada, bo) = phones([watched(today(4, 0), today(7, 30))] + hers, bos_notes())
  swap(ada, bo)
  wait_until(9, 5)
  (ada, bo)
}

fn shorten(tab: BrowserTab, began_at: Str) {
  correct(tab, "Mar 1, 7:00 AM", [
    ("Began at", "2027-03-01T{began_at}"),
    ("Minutes it played", "2"),
  ])
}

test "correcting a stopwatch that ran on lets the eruption that it swallowed stand" {
  (ada, bo) = ran_on()
  shorten(ada, "07:00")
  pool_into(bo, backup_of(ada))
  for tab in [ada, bo] {
    expect listed(tab, "Eruption") == ["4:00", "5:00", "6:00", "7:00", "8:00", "9:00"]
    expect listed(tab, "Crossed out").is_empty()
    expect board(tab) == "9:58 AM – 10:02 AM. Learned from 5 watched waits"
  }

  expect changes_nothing(ada, backup_of(bo))
}

test "it stands too if the same correction moves the start" {
  (ada, _) = ran_on()
  shorten(ada, "07:01")
  expect listed(ada, "Eruption") == ["4:00", "5:00", "6:00", "7:01", "8:00", "9:00"]
}

test "undoing that correction makes his eruption the other account again" {
  (ada, bo) = ran_on()
  shorten(ada, each("07:00", "07:01"))
  ada.click("Undo")
  expect listed(ada, "Other account") == ["8:00"] and listed(ada, "Crossed out").is_empty()
  expect board(ada) == "9:30 AM – 11:30 AM. Learned from 4 watched waits"
  expect ada.is_visible("65:00")
  open_file(bo, backup_of(ada))
  expect bo.is_visible(nothing_new)
}

// She has the whole morning, and has pooled his 8:01 as another account of her 8:00.
fn with_his_account() -> BrowserTab {
  hers = adas_notes(until: today(9, 2)) + [played(8, 0), played(9, 0)]
  (ada, bo) = phones(hers, [played(8, 1)])
  pool_into(ada, backup_of(bo))
  wait_until(9, 5)
  ada
}

test "undoing a crossing out brings back the eruption, and not its other account" {
  ada = with_his_account()
  press_in_logbook(ada, "Mar 1, 8:00 AM", "Cross out")
  expect headline(ada) == "9:16 AM – 11:42 AM"
  ada.click("Undo")
  expect listed(ada, "Eruption") == ["5:00", "5:58", "7:00", "8:00", "9:00"]
  expect listed(ada, "Crossed out") == ["8:01"] and headline(ada) == "9:56 AM – 10:04 AM"
}

test "moving an eruption away from its other account crosses that out" {
  ada = with_his_account()
  correct(ada, "Mar 1, 8:00 AM", [("Began at", "2027-03-01T08:10")])
  expect listed(ada, "Eruption") == ["5:00", "5:58", "7:00", "8:10", "9:00"]
  expect listed(ada, "Crossed out") == ["8:01"]
}

test "their windows don't come in, and ours is judged by their entries" {
  (ada, bo, _) = pooled_phones()
  start_watching(bo, "Bo")
  time_eruption(bo, 10, 0)
  time_eruption(bo, 11, 0)
  pool_into(ada, backup_of(bo))
  expect board(ada) == "11:56 AM – 12:04 PM. Learned from 6 watched waits"
  expect column_in(ada, "Score", 2) == ["11:56 AM – 12:04 PM", "9:56 AM – 10:04 AM"]
  expect ada.is_visible("1 of 1 window caught the eruption")
}

test "their live watch comes in as hours that grow, and each desk stays its own" {
  (ada, bo, _) = pooled_phones()
  start_watching(ada, "Ada")
  start_watching(bo, "Bo")
  wait_until(9, 30)
  press(bo, "Still here")
  wait_until(9, 45)
  pool_into(ada, backup_of(bo))
  expect ada.is_visible("Ada is on watch")
    and ada.is_visible("Watched from 9:02 AM to 9:02 AM so far.")
  expect column_in(ada, "Logbook", 3)[..2] == ["0 min so far", "28 min, to 9:30 AM"]
  wait_until(9, 46)
  pool_into(bo, backup_of(ada))
  expect bo.is_visible("Bo is on watch")
  wait_until(9, 50)
  press(bo, "End watch")
  pool_into(ada, backup_of(bo))
  expect column_in(ada, "Logbook", 3)[..3] == ["0 min so far", "48 min, to 9:50 AM", "2:00"]
}

test "pooling leaves our stopwatch running, and doesn't start it for theirs" {
  (ada, bo) = phones(adas_notes(), bos_notes())
  ada.click("It’s erupting!")

  // An earlier version would make a backup while its stopwatch ran.
  hers = ada.stored(:unsent, "park") else panic("it's saved")
  pool_into(ada, backup_of(bo))
  pool_into(bo, hers)
  expect ada.is_visible("It has stopped") and bo.is_visible("It’s erupting!")
}

test "a third phone gets both watches from either, and has no more to get from the other" {
  (ada, _, bos_first_backup) = pooled_phones()
  cy = phone("Cy", [watched(today(4, 0), today(5, 0)), played(4, 0)])
  pool_into(cy, backup_of(ada))
  expect board(cy) == "9:56 AM – 10:04 AM. Learned from 5 watched waits"
  expect changes_nothing(cy, bos_first_backup)
}

test "each geyser gets a question of its own" {
  (ada, bo) = phones(adas_notes(), bos_notes())
  for (tab, owner, name) in [(ada, "Ada", "Daisy"), (bo, "Bo", "DAISY")] {
    add_geyser(tab, name)
    start_watching(tab, owner)
  }

  open_file(ada, backup_of(bo))
  expect ada.is_visible("Pool the notes on Beehive?")
  press(ada, "Close")
  expect ada.is_visible("Pool the notes on Daisy?")
  press(ada, "Pool the notes")
  expect column_in(ada, "Logbook", 5) == ["Ada", "Bo"]
  ada.click("Beehive")
  expect listed(ada, "Eruption") == ["5:00", "5:58", "7:00"]
}

test "what another tab notes while the question is open is kept, and shown in it" {
  (ada, bo) = phones(adas_notes(), bos_notes())
  open_file(ada, backup_of(bo))
  second = open_tab("/?geyser=3&section=logbook", browser: "Ada")
  add_eruption(second, "2027-03-01T08:01")
  expect ada.is_visible("Takes 1 pair of accounts for one eruption")
  ada.click("Pool the notes")
  expect listed(second, "Other account") == ["8:01"]
}

test "a long question fits a phone, with its answers in reach" {
  earlier = List.filled_by(30, hours => Entry { ..played(-hours, 0), note: "x".repeat(80) })
  (ada, bo) = phones(adas_notes(), bos_notes() + earlier)
  ada.resize(360, 640)
  open_file(ada, backup_of(bo))
  ada.click(css("summary", text: "Adds 32 eruptions and 1 watch"))
  expect not ada.overflows_horizontally(css("dialog .news"))
  button = ada.bounding_box("Pool the notes")
  expect button.x + button.width <= 360.0 and button.y + button.height <= 640.0
}

test "keeping both adds a second geyser, and leaves ours as it was" {
  (ada, bo) = phones(adas_notes(), bos_notes())
  open_file(ada, backup_of(bo))
  press(ada, "Keep both")
  expect names(ada) == ["Old Kettle", "Piper", "Beehive", "Beehive (2)"]
  expect listed(ada, "Eruption") == ["5:00", "5:58", "7:00"]
  ada.click("Beehive (2)")
  expect listed(ada, "Eruption") == ["8:00", "9:00"]
}

test "closing the question changes nothing" {
  (ada, bo) = phones(adas_notes(), bos_notes())
  before = backup_of(ada)
  open_file(ada, backup_of(bo))
  if each(true, false) { ada.click("Close") } else { ada.press("escape") }
  expect ada.count(css("dialog")) == 0 and backup_of(ada) == before
}

test "notes that run past this device's clock can't be pooled until it gets there" {
  (ada, bo) = (phone("Ada", adas_notes()), phone("Bo", bos_notes()))
  wait_until(9, 1)
  open_file(ada, backup_of(bo))
  expect ada.is_disabled("Pool the notes")
  expect ada.has_text(
    css("dialog .alert"),
    "They run to 9:02 AM, and this device’s clock says 9:01",
  )
  wait_until(9, 2)
  ada.click("Pool the notes")
  expect board(ada) == "9:56 AM – 10:04 AM. Learned from 4 watched waits"
}
