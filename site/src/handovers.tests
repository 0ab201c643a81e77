// Ada has the hourly notebook, and hands over to Bo, whose phone has no Beehive to begin with.
import test_tabs { BrowserTab, css, open_tab }
import ./fixtures { open_hourly, wait_until }
import ./screen { board, column_in, desk, headline, question }
import ./steps {
  add_eruption, add_geyser, backup_of, correct, hand_over, open_file, press, press_in_logbook,
  start_watching, time_eruption,
}

with test_tabs

// How long each watch in the logbook lasted, from the latest.
fn watches(tab: BrowserTab) -> List<Text> {
  column_in(tab, "Logbook", 3).filter(length => length.contains("min"))
}

// She has been on watch since 9:02, and he opens her backup at 9:05.
fn handed_over() -> (BrowserTab, BrowserTab) {
  (ada, bo) = (open_hourly(), open_tab("/", browser: "Bo"))
  start_watching(ada, "Ada")
  wait_until(9, 5)
  hand_over(ada, bo)
  bo.click("Beehive")
  (ada, bo)
}

test "a new geyser comes with its score, and its live watch comes as hours" {
  (ada, bo) = handed_over()
  expect desk(bo)[0] == "Nobody is on watch"
  expect board(bo) == "9:56 AM – 10:04 AM. Learned from 4 watched waits"
  expect column_in(bo, "Score", 2).has("9:56 AM – 10:04 AM")
  wait_until(9, 10)
  ada.click("End watch")
  wait_until(9, 50)
  start_watching(bo, "Bo")
  time_eruption(bo, 10, 0)
  expect column_in(bo, "Logbook", 4)[0] == "60 min, probably one wait, with 48 min unwatched"
  hand_over(ada, bo)
  expect column_in(bo, "Logbook", 4)[0] == "60 min, probably one wait, with 40 min unwatched"
  hand_over(bo, ada)
  expect watches(ada) == ["12 min, to 10:02 AM", "8 min, to 9:10 AM", "4 h 2 min, to 9:02 AM"]
}

test "her watch stays on her desk, and her later backups bring the rest of its hours" {
  (ada, bo) = handed_over()
  wait_until(9, 6)
  hand_over(bo, ada)
  expect desk(ada)[0] == "Ada is on watch"
  wait_until(9, 20)
  press(ada, "Still here")
  hand_over(ada, bo)
  expect watches(bo) == ["18 min, to 9:20 AM", "4 h 2 min, to 9:02 AM"]
  expect desk(bo)[0] == "Nobody is on watch"
}

test "a backup that continues her notebook doesn't put his watch in the place of hers" {
  (ada, bo) = handed_over()
  wait_until(9, 6)
  start_watching(bo, "Bo")
  wait_until(9, 20)
  press(bo, "Still here")
  hand_over(bo, ada)
  expect desk(ada)[0] == "Ada is on watch"
  expect watches(ada) == ["14 min, to 9:20 AM", "0 min so far", "4 h 2 min, to 9:02 AM"]
}

test "if he crosses out her watch, it goes on at her desk from its last press" {
  (ada, bo) = handed_over()
  wait_until(9, 20)
  press(ada, "Still here")
  hand_over(ada, bo)
  press_in_logbook(bo, "Mar 1, 9:02 AM", "Cross out")
  hand_over(bo, ada)
  expect ada.is_visible("Watched from 9:20 AM to 9:20 AM so far.")
  expect column_in(ada, "Logbook", 2)[..2] == ["Watch", "Crossed out"]
}

test "if he moves the start of her watch, she's asked, and it stays live on her desk alone" {
  (ada, bo) = (open_hourly(), open_tab("/", browser: "Bo"))
  start_watching(ada, "Ada")
  wait_until(9, 20)
  press(ada, "Still here")
  hand_over(ada, bo)
  bo.click("Beehive")
  wait_until(9, 25)
  correct(bo, "Mar 1, 9:02 AM", [("Arrived at", "2027-03-01T09:05")])
  open_file(ada, backup_of(bo))
  expect question(ada) == ["Corrects 1 watch"]
  press(ada, "Pool the notes")
  expect desk(ada) == ["Ada is on watch", "Watched from 9:05 AM to 9:20 AM so far."]
  expect desk(bo)[0] == "Nobody is on watch"
}

test "the question tells an entry that he restored from one that he crossed out" {
  (ada, bo) = (open_hourly(), open_tab("/", browser: "Bo"))
  press_in_logbook(ada, "Mar 1, 7:00 AM", "Cross out")
  hand_over(ada, bo)
  bo.click("Beehive")
  wait_until(9, 5)
  press_in_logbook(bo, "Mar 1, 7:00 AM", "Restore")
  add_eruption(bo, "2027-03-01T04:00")
  press_in_logbook(bo, "Mar 1, 4:00 AM", "Cross out")
  start_watching(ada, "Ada")
  wait_until(9, 6)
  open_file(ada, backup_of(bo))
  expect question(ada) == ["Restores 1 eruption", "Lists as crossed out 1 eruption"]
  press(ada, "Pool the notes")
  expect headline(ada) == "9:56 AM – 10:04 AM" and desk(ada)[0] == "Ada is on watch"
}

test "her crossed-out watch isn't live when he restores it" {
  (ada, bo) = handed_over()
  press_in_logbook(ada, "0 min so far", "Cross out")
  hand_over(ada, bo)
  bo.click("Logbook")
  bo.click("Restore")
  expect desk(bo)[0] == "Nobody is on watch"
}

test "a copy that's kept has her watch as hours, and her later backups add to them" {
  (ada, bo) = (open_hourly(), open_tab("/", browser: "Bo"))
  add_geyser(bo, "Beehive")
  start_watching(bo, "Bo")
  start_watching(ada, "Ada")
  open_file(bo, backup_of(ada))
  press(bo, "Keep both")
  wait_until(9, 20)
  press(ada, "Still here")
  open_file(bo, backup_of(ada))
  expect desk(bo)[0] == "Bo is on watch" and bo.count(css("dialog")) == 0
  bo.click("Beehive (2)")
  expect desk(bo)[0] == "Nobody is on watch" and watches(bo)[0] == "18 min, to 9:20 AM"
}

test "no backup is made during an eruption, and the one that's made after it has it" {
  (ada, bo) = (open_hourly(), open_tab("/", browser: "Bo"))
  start_watching(ada, "Ada")
  wait_until(10, 0)
  ada.click("It’s erupting!")
  wait_until(10, 1)
  press(ada, "End watch")
  add_geyser(bo, "Beehive")
  start_watching(bo, "Bo")
  ada.click("Download a backup")
  expect ada.downloads().is_empty()
  expect ada.has_text(css(".toasts"), "Stop the stopwatch for Beehive first.")
  wait_until(10, 2)
  press(ada, "It has stopped")
  hand_over(ada, bo)
  expect board(bo) == "10:56 AM – 11:04 AM. Learned from 5 watched waits"
}

test "every real geyser's stopwatch holds a backup up, from any tab, and a made-up one's doesn't" {
  tab = open_tab("/")
  tab.click("It’s erupting!")
  for name in ["Daisy", "Lion", "Grand"] {
    add_geyser(tab, name)
    if name != "Lion" { tab.click("It’s erupting!") }
  }

  second = open_tab("/")
  second.click("Download a backup")
  expect second.downloads().is_empty()
  expect second.has_text(css(".toasts"), "Stop the stopwatches for Daisy and Grand first.")
  for name in ["Daisy", "Grand"] {
    tab.click(name)
    tab.click("False alarm")
  }

  second.click("Download a backup")
  expect second.downloads().size == 1 and second.is_visible("It has stopped")
}
