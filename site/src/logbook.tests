import test_tabs { BrowserTab, css, in_row, open_tab, wait }
import ./fixtures { beehive, open_hourly, open_with, today, wait_until, yesterday }
import ./rules/entries { Entry }
import ./rules/helpers { add, seen, watched }
import ./rules/notebook { Notebook }
import ./rules/pool
import ./screen { board, column, column_in, headline }
import ./steps { add_eruption, add_watch, begin_correcting, correct, start_watching }

with test_tabs

fn open_logbook() -> BrowserTab { open_with(beehive(), "/?section=logbook") }

test "entries are listed from the newest, each with the gap before it" {
  tab = open_logbook()
  expect column(tab, 1)[..4]
    == ["Mar 1, 8:30 AM", "Mar 1, 7:00 AM", "Mar 1, 7:00 AM", "Feb 28, 6:00 PM"]
  expect column(tab, 2)[..4] == ["Long eruption", "Long eruption", "Watch", "Long eruption"]
  expect column(tab, 3)[..4] == ["4:05", "4:10", "95 min, to 8:35 AM", "4:15"]
  expect column(tab, 4)[..3] == ["90 min, a certain wait", "13 h, probably hiding 9 eruptions", ""]
}

test "a gap that no missed eruption can explain says so" {
  var notebook = beehive()
  add(edit notebook, today(9, 0), [
    seen(yesterday(5, 0), length: 250),
    watched(yesterday(5, 10), yesterday(8, 0)),
  ])
  tab = open_with(notebook, "/?section=logbook")
  tab.type("Search", "too long")
  expect column(tab, 4) == ["3 h, too long for one wait, but none fits the 10 min unwatched"]
}

test "correcting a length moves the window, and can be undone" {
  tab = open_logbook()
  tab.click(in_row("Mar 1, 8:30 AM", "Correct"))
  expect (tab.value("Minutes it played"), tab.value("And seconds")) == ("4", "5")
  tab.type("Minutes it played", "2")
  tab.type("Note", "Misread my watch")
  tab.click("Save")
  expect headline(tab) == "9:26 AM – 9:34 AM" and column(tab, 6)[0] == "Misread my watch"
  tab.click("Undo")
  expect headline(tab) == "9:56 AM – 10:04 AM" and column(tab, 3)[0] == "4:05"
}

test "shortening a watch makes its wait uncertain" {
  tab = open_logbook()
  correct(tab, "95 min, to 8:35 AM", [("Arrived at", "2027-03-01T07:20")])
  expect column(tab, 4)[0] == "90 min, probably one wait, with 20 min unwatched"
}

test "a form that was left open doesn't take back another tab's correction" {
  first = open_logbook()
  second = open_tab("/?section=logbook")
  begin_correcting(second, "95 min, to 8:35 AM", [("Note", "Windy")])
  correct(first, "95 min, to 8:35 AM", [("Arrived at", "2027-03-01T07:20")])
  second.click("Save")
  expect column(first, 4)[0] == "90 min, probably one wait, with 20 min unwatched"
  expect second.has_text(css("dialog .alert"), "has been changed")
    and second.value("Note") == "Windy"
}

test "undoing a correction doesn't wipe out a later one" {
  first = open_logbook()
  second = open_tab("/?section=logbook")
  correct(first, "Mar 1, 8:30 AM", [("Minutes it played", "2")])
  correct(second, "Mar 1, 8:30 AM", [("Note", "Rainbow")])
  first.click("Undo")
  expect (column(first, 3)[0], column(first, 6)[0]) == ("2:05", "Rainbow")
  expect first.has_text(css(".toasts"), "has been changed")
}

test "a crossed-out entry stays in the logbook, and can be restored" {
  tab = open_logbook()
  tab.click(in_row("Mar 1, 8:30 AM", "Cross out"))
  expect tab.texts(css("del")) == ["Mar 1, 8:30 AM"] and headline(tab) == "No window just now"
  tab.reload()
  tab.click("Restore")
  expect tab.count(css("del")) == 0 and headline(tab) == "9:56 AM – 10:04 AM"
}

test "an eruption can't be restored on top of the one that replaced it" {
  tab = open_logbook()
  tab.click(in_row("Mar 1, 8:30 AM", "Cross out"))
  add_eruption(tab, "2027-03-01T08:31")
  tab.click("Restore")
  expect tab.has_text(css(".toasts"), "already noted at 8:31 AM") and tab.count(css("del")) == 1
}

test "the watch that's going on can be given an earlier start, and goes on" {
  tab = open_logbook()
  tab.click("Start watching")
  wait(5m)
  correct(tab, "0 min so far", [("Arrived at", "2027-03-01T08:40")])
  tab.click("Still here")
  expect tab.is_visible("Watched from 8:40 AM to 9:05 AM so far.")
}

test "giving the watch that's going on an earlier end closes it" {
  tab = open_logbook()
  tab.click("Start watching")
  wait(30m)
  tab.click("Still here")
  correct(tab, "30 min so far", [("Left at", "2027-03-01T09:20")])
  expect tab.is_visible("Nobody is on watch") and column(tab, 3)[0] == "20 min, to 9:20 AM"
}

test "adding a note to an approximate eruption leaves it approximate" {
  var notebook = beehive()
  add(edit notebook, today(9, 0), [seen(today(8, 50), give_or_take: 5)])
  tab = open_with(notebook, "/?section=logbook")
  correct(tab, "Mar 1, 8:50 AM ± 5 min", [("Note", "Seen from the road")])
  expect (column(tab, 1)[0], column(tab, 3)[0]) == ("Mar 1, 8:50 AM ± 5 min", "Not timed")
}

test "a timed eruption is credited to whoever is on watch" {
  tab = open_logbook()
  start_watching(tab, "Ada")
  wait(1m)
  tab.click("It’s erupting!")
  tab.click("Missed the end")
  expect column(tab, 5)[..2] == ["Ada", "Ada"]
}

// Bo's account of the last eruption, at 8:31, has been pooled, and ours at 8:30 stands.
fn open_with_two_accounts() -> BrowserTab {
  var ours = beehive(), theirs = Notebook()
  account = Entry { ..seen(today(8, 31), length: 250), observer: "Bo", note: "Windy" }
  add(edit theirs, today(8, 40), [account])
  pool.pool(edit ours, theirs, today(8, 40))
  open_with(ours, "/?section=logbook")
}

fn latest_two(tab: BrowserTab) -> List<Text> {
  List.filled_by(2, row => "{column(tab, 1)[row]}: {column(tab, 2)[row]}")
}

test "an eruption's other account can be read, and only the one that stands can be changed" {
  tab = open_with_two_accounts()
  expect tab.texts(css("tbody tr:first-child td"))
    == ["Mar 1, 8:31 AM", "Other account", "4:10", "", "Bo", "Windy", ""]
  expect tab.count(css("tbody tr:first-child button")) == 0
  expect tab.count(css("tbody tr:nth-child(2) button")) == 2
}

test "a correction isn't refused for the other account, which stays while it would still give way" {
  tab = open_with_two_accounts()
  correct(tab, "Mar 1, 8:30 AM", [("Began at", "2027-03-01T08:29")])
  expect latest_two(tab) == ["Mar 1, 8:31 AM: Other account", "Mar 1, 8:29 AM: Long eruption"]
}

test "a correction crosses out an account that would then stand beside it, or in its place" {
  tab = open_with_two_accounts()
  minute = each(32, 45)
  correct(tab, "Mar 1, 8:30 AM", [("Began at", "2027-03-01T08:{minute}")])
  expect latest_two(tab) == ["Mar 1, 8:{minute} AM: Long eruption", "Mar 1, 8:31 AM: Crossed out"]
}

test "crossing out an eruption crosses out both accounts, and either can be restored" {
  tab = open_with_two_accounts()
  tab.click(in_row("Mar 1, 8:30 AM", "Cross out"))
  expect tab.texts(css("del")) == ["Mar 1, 8:31 AM", "Mar 1, 8:30 AM"]
  tab.click(in_row("Mar 1, 8:31 AM", "Restore"))
  expect latest_two(tab) == ["Mar 1, 8:31 AM: Long eruption", "Mar 1, 8:30 AM: Crossed out"]
}

test "a wait whose time is too rough says so, and isn't learned from" {
  tab = open_hourly()
  wait_until(10, 40)
  add_watch(tab, "2027-03-01T09:02", "2027-03-01T10:40")
  add_eruption(tab, "2027-03-01T10:00", [
    ("Give or take", "30 minutes"), ("Minutes it played", "2"),
  ])
  expect column_in(tab, "Logbook", 4)[0] == "60 min, too rough to learn from"
  expect board(tab) == "10:26 AM – 11:34 AM. Learned from 4 watched waits"
}
