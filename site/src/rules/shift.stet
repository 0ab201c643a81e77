// A shift is the watch that's going on now. It grows each time that its volunteer shows they're
// still there, and never by the clock alone, so one that's forgotten doesn't cover the night.
import ./entries { Entry, Eruption, Minute, Watch }
import ./notebook { Notebook, longest_watch }

// After this many minutes with no sign of the volunteer, they're asked whether they stayed.
const longest_silence = 120

pub data Shift { id: Int, entry: Entry, watch: Watch }

pub fn current(notebook: Notebook) -> Shift? {
  var shifts = List<Shift>()
  for id, entry in notebook.entries() {
    if entry.watch() is some(watch) and watch.is_open { shifts.push(Shift { id, entry, watch }) }
  }

  shifts.max_by(shift => shift.watch.to)
}

pub fn Shift.can_reach(self, now: Minute) -> Bool { now - @watch.from <= longest_watch }

pub fn Shift.has_lapsed(self, now: Minute) -> Bool {
  now - @watch.to > longest_silence or not @can_reach(now)
}

pub fn begin(edit notebook: Notebook, now: Minute, observer: Str) {
  if current(notebook) is not none { return }
  watch = Watch { from: now, to: now, is_open: true }
  notebook.write(now, notebook.next_id(), Entry { fact: :watch(watch), observer })
}

// The volunteer says that they've been there all along.
pub fn vouch(edit notebook: Notebook, now: Minute) {
  shift = current(notebook) else return
  if shift.watch.to < now and shift.can_reach(now) {
    rewrite(edit notebook, now, shift, Watch { ..shift.watch, to: now })
  }
}

// A shift that has lapsed ends at the last sign of its volunteer.
pub fn end(edit notebook: Notebook, now: Minute) {
  shift = current(notebook) else return
  to = if shift.has_lapsed(now) { shift.watch.to } else { max(now, shift.watch.to) }
  rewrite(edit notebook, now, shift, Watch { from: shift.watch.from, to })
}

// Seeing an eruption shows that the volunteer is still there, unless their shift has lapsed.
pub fn saw_eruption(edit notebook: Notebook, now: Minute, start: Minute) {
  shift = current(notebook) else return
  if start >= shift.watch.to and not shift.has_lapsed(now) { vouch(edit notebook, now) }
}

// Writes a new entry, and returns its id.
pub fn note(edit notebook: Notebook, now: Minute, entry: Entry) -> Int {
  // The watch comes first, so that the eruption's window has learned from the wait that just ended.
  if entry.eruption() is some(eruption) { saw_eruption(edit notebook, now, eruption.start) }
  id = notebook.next_id()
  notebook.write(now, id, entry)
  id
}

fn rewrite(edit notebook: Notebook, now: Minute, shift: Shift, watch: Watch) {
  notebook.write(now, shift.id, Entry { ..shift.entry, fact: :watch(watch) })
}
