// What the page shows, for the page tests to read back.
import test_tabs { BrowserTab, css }

pub fn names(tab: BrowserTab) -> List<Text> { tab.texts(css("nav[aria-label=Geysers] a")) }

// The board's large words, which are most often its window.
pub fn headline(tab: BrowserTab) -> Text { tab.texts(css(".headline")).join(". ") }

// The headline, and the sentences under it.
pub fn notice(tab: BrowserTab) -> List<Text> { tab.texts(css(".notice p")) }

// The eruption that the window counts from, and how many waits it was learned from.
pub fn basis(tab: BrowserTab) -> List<Text> { tab.texts(css(".basis span")) }

// The headline, with how many waits it was learned from if it has a window.
pub fn board(tab: BrowserTab) -> Text {
  tab.texts(css(".headline, .basis span:last-child")).join(". ")
}

// Who is on watch, and the sentences under that.
pub fn desk(tab: BrowserTab) -> List<Text> { tab.texts(css(".shift h2, .shift p")) }

// The heading of each list in the pooling question.
pub fn question(tab: BrowserTab) -> List<Text> { tab.texts(css("dialog summary")) }

// A column of the table that's showing, counting from 1.
pub fn column(tab: BrowserTab, number: Int) -> List<Text> {
  tab.texts(css("tbody td:nth-child({number})"))
}

pub fn column_in(tab: BrowserTab, section: Str, number: Int) -> List<Text> {
  tab.click(section)
  column(tab, number)
}

// The times of the logbook's entries of one sort, from the earliest.
pub fn listed(tab: BrowserTab, sort: Str) -> List<Text> {
  (times, sorts) = (column_in(tab, "Logbook", 1), column(tab, 2))
  var found = List<Text>()
  for row, time in reverse times {
    if sorts[row] == sort { found.push(time.replace("Mar 1, ", "").replace(" AM", "")) }
  }

  found
}

// Each window's result, from the oldest to the newest.
pub fn results(tab: BrowserTab) -> List<Text> {
  tab.click("Score")
  tab.texts(css("tbody .badge")).reversed()
}
