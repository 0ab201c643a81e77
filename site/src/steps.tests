// What a volunteer does on the page, for the page tests to share. Times are as a field takes them,
// such as "2027-03-01T09:02".
import test_tabs { BrowserTab, css, in_row, wait }
import ./fixtures { wait_until }

// The tap guard asks where a press landed if it's within a second of another, and either is on the
// desk or the pooling question. That moves a test to Chromium, where it's many times slower.
pub fn pause() { wait(1100ms) }

// Presses a button that the tap guard watches, well apart from any other press.
pub fn press(tab: BrowserTab, button: Str) {
  pause()
  tab.click(button)
  pause()
}

pub fn add_geyser(tab: BrowserTab, name: Str) {
  tab.click("Add a geyser")
  give_name(tab, name)
}

pub fn give_name(tab: BrowserTab, name: Str) {
  tab.type("Name", name)
  tab.click("Save")
}

pub fn start_watching(tab: BrowserTab, name: Str) {
  tab.type("Your name", name)
  press(tab, "Start watching")
}

// The eruption begins at this time, and plays for two minutes.
pub fn time_eruption(tab: BrowserTab, hour: Int, minute: Int) {
  wait_until(hour, minute)
  tab.click("It’s erupting!")
  wait(2m)
  tab.click("It has stopped")
  pause()
}

// A form's field, by its label, and what's typed in it.
pub type Typed = (Str, Str)

pub fn add_eruption(tab: BrowserTab, began: Str, others: [Typed] = []) {
  press(tab, "Add an eruption")
  tab.type("Began at", began)
  fill_in(tab, others)
  press(tab, "Save")
}

pub fn add_watch(tab: BrowserTab, arrived: Str, left: Str) {
  press(tab, "Add watch hours")
  fill_in(tab, [("Arrived at", arrived), ("Left at", left)])
  press(tab, "Save")
}

// `row` is the whole text of any cell in the entry's row of the logbook.
pub fn press_in_logbook(tab: BrowserTab, row: Str, button: Str) {
  tab.click("Logbook")
  tab.click(in_row(row, button))
}

// It leaves the form open.
pub fn begin_correcting(tab: BrowserTab, row: Str, changes: [Typed]) {
  press_in_logbook(tab, row, "Correct")
  fill_in(tab, changes)
}

pub fn correct(tab: BrowserTab, row: Str, changes: [Typed]) {
  begin_correcting(tab, row, changes)
  tab.click("Save")
}

// Moves the hourly geyser's last eruption from 9:00 to 9:02, which posts 9:58 to 10:06.
pub fn correct_last_eruption(tab: BrowserTab) {
  correct(tab, "Mar 1, 9:00 AM", [("Began at", "2027-03-01T09:02")])
}

fn fill_in(tab: BrowserTab, fields: [Typed]) {
  for (label, text) in fields { tab.type(label, text) }
}

pub fn backup_of(tab: BrowserTab) -> Text {
  tab.click("Download a backup")
  tab.downloads().last()?.text() else panic("it was downloaded")
}

pub fn open_file(tab: BrowserTab, text: Str) {
  tab.add_file("backup.json", "application/json", text.bytes)
  tab.type(css("input[type=file]"), "backup.json")
}

pub fn pool_into(tab: BrowserTab, backup: Str) {
  open_file(tab, backup)
  press(tab, "Pool the notes")
}

// `to` opens a new backup from `from`, and pools it if it's asked.
pub fn hand_over(from: BrowserTab, to: BrowserTab) {
  open_file(to, backup_of(from))
  if to.is_visible("Pool the notes") { press(to, "Pool the notes") }
}
