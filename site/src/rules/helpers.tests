// Short ways for tests to write a notebook's entries, and to read them back.
import ./entries { Entry, Eruption, Leeway, Minute, Seconds, Watch }
import ./live_watch
import ./notebook { Notebook }

pub fn seen(start: Minute, length: Seconds? = none, give_or_take: Leeway = 0) -> Entry {
  Entry { fact: :eruption(Eruption { start, give_or_take, length }) }
}

pub fn watched(from: Minute, to: Minute) -> Entry { Entry { fact: :watch(Watch { from, to }) } }

pub fn add(edit notebook: Notebook, now: Minute, entries: [Entry]) {
  for entry in entries { notebook.write(now, notebook.next_id(), entry) }
}

// A new notebook in which these were all entered at `now`.
pub fn noted(now: Minute, entries: [Entry]) -> Notebook {
  var notebook = Notebook()
  add(edit notebook, now, entries)
  notebook
}

// Ada has just started watching.
pub fn begun_at(now: Minute) -> Notebook {
  var notebook = Notebook()
  live_watch.begin(edit notebook, now, "Ada")
  notebook
}

// Nine watched eruptions. The waits after the short ones are 58, 60, 62 and 60 minutes, and those
// after the long ones are 88, 90, 92 and 90. The last is a long one, at minute 1600.
pub fn steady_day() -> List<Entry> {
  [
    watched(1000, 1600),
    seen(1000, length: 120),
    seen(1058, length: 250),
    seen(1146, length: 110),
    seen(1206, length: 260),
    seen(1296, length: 130),
    seen(1358, length: 240),
    seen(1450, length: 120),
    seen(1510, length: 250),
    seen(1600, length: 255),
  ]
}

// The steady day, all entered at minute 1604, which posts the window from 1686 to 1694.
pub fn steady_notebook() -> Notebook { noted(1604, steady_day()) }

pub fn starts(notebook: Notebook) -> List<Int> {
  notebook.evidence().eruptions.map(each => each.start)
}

// The start and end of each watch, from the earliest.
pub fn hours(notebook: Notebook) -> List<(Int, Int)> {
  notebook.evidence().watches.map(span => (span.from, span.to)).sorted()
}

// The entry that a generated number stands for, with its id.
pub fn picked(entries: Map<Int, Entry>, pick: u8) -> (Int, Entry)? {
  id = try entries.keys().get(Int(pick) % max(entries.size, 1))
  (id, try entries.get(id))
}
