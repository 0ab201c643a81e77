// A shift is the watch that's going on now. It grows each time that its volunteer shows they're
// still there, and never by the clock alone, so one that's forgotten doesn't cover the night.
import ./entries { Entry, Eruption, Minute, Watch }
import ./forecast { Window }
import ./notebook { Line, Notebook, differs_only_in, longest_watch }

// After this many minutes with no sign of the volunteer, they're asked whether they stayed.
const longest_silence = 120

pub data Shift { id: Int, entry: Entry, watch: Watch }

// A notebook that was saved by an earlier version may have two open, and then the later goes on.
pub fn current(notebook: Notebook) -> Shift? {
  claim if result is some(shift) {
    notebook.entry(shift.id) == shift.entry
      and shift.entry.fact == :watch(shift.watch)
      and shift.watch.is_open
  }

  claim every id: Int {
    if notebook.entry(id)?.fact is some(:watch(watch)) and watch.is_open {
      result is some(shift) and watch.to <= shift.watch.to
    }
  }

  var shifts = List<Shift>()
  entries = notebook.entries()
  for id, entry in entries {
    invariant every done, seen in entries {
      if not _rest.has(done) and seen.fact is :watch(watch) and watch.is_open {
        shifts.has(Shift { id: done, entry: seen, watch })
      }
    }

    if entry.watch() is some(watch) and watch.is_open { shifts.push(Shift { id, entry, watch }) }
  }

  shifts.max_by(shift => shift.watch.to)
}

pub fn Shift.can_reach(self, now: Minute) -> Bool {
  claim result == (now <= @watch.from + 24 * 60)

  now - @watch.from <= longest_watch
}

pub fn Shift.has_lapsed(self, notebook: Notebook, now: Minute) -> Bool {
  claim result == not is_live(@watch, notebook, now)

  now - @watch.to > longest_silence
    or not @can_reach(now)
    or @silent_windows(notebook).any(window => window.closes < now)
}

// Whether it takes somebody's word to end the shift now, and not at its last press. Once a window
// has opened in silence, the geyser may have played before whoever is ending it came.
pub fn Shift.is_in_doubt(self, notebook: Notebook, now: Minute) -> Bool {
  claim result == not is_beyond_doubt(@watch, notebook, now)

  @has_lapsed(notebook, now) or @silent_windows(notebook).any(window => window.opens <= now)
}

fn Shift.silent_windows(self, notebook: Notebook) -> List<Window> {
  lines = notebook.lines
  windows = List.filled_by(lines.size, number => window_after(@watch.to, number, lines))
  windows.filter_map(window => window)
}

// The window on the line `number`, if it opens after the minute `press` and the next line didn't
// take it back. It's read from the lines, so a later window can't undo a lapse.
fn window_after(press: Minute, number: Int, lines: [Line]) -> Window? {
  forecast = (try lines[number].board).forecast
  window = forecast.window
  if window.opens <= press { return none }
  next = lines.get(number + 1) else return window
  if window.closes < next.written_at { return window }

  // One that has opened is still its wait's window when somebody else's entry brings it down,
  // though not when the wait is given another, or its own eruption is corrected.
  is_taken_back = next.written_at < window.opens
    or next.board?.forecast.after == forecast.after
    or lines[..=number].any(line => line.id == next.id and line.entry?.eruption() == forecast.after)
  if is_taken_back { none } else { window }
}

pub fn begin(edit notebook: Notebook, now: Minute, observer: Str) {
  claim succeeds
  claim if current(old notebook) is none {
    notebook.entry(old notebook.lines.size) is some(entry)
      and entry.fact == :watch(Watch { from: now, to: now, is_open: true })
      and entry.observer == observer
      and differs_only_in(old notebook.lines.size, notebook, old notebook)
  } else {
    identical(notebook, old notebook)
  }

  // Arriving says nothing about any minute, past or to come.
  claim gains_only(notebook, old notebook, now, now)

  if current(notebook) is not none { return }
  watch = Watch { from: now, to: now, is_open: true }
  notebook.write(now, notebook.next_id(), Entry { fact: :watch(watch), observer })
}

// The volunteer says that they've been there all along.
pub fn vouch(edit notebook: Notebook, now: Minute) {
  claim succeeds
  claim if current(old notebook) is some(shift)
      and shift.watch.to < now <= shift.watch.from + 24 * 60 {
    becomes(shift, Watch { ..shift.watch, to: now }, notebook, old notebook)
      and gains_only(notebook, old notebook, shift.watch.to, now)
  } else {
    identical(notebook, old notebook)
  }

  shift = current(notebook) else return
  if shift.watch.to < now and shift.can_reach(now) {
    rewrite(edit notebook, now, shift, Watch { ..shift.watch, to: now })
  }
}

// A shift that's in doubt ends at the last sign of its volunteer.
pub fn end(edit notebook: Notebook, now: Minute) {
  claim if current(old notebook) is some(shift) {
    is_sure = is_beyond_doubt(shift.watch, old notebook, now)
    to = if is_sure and shift.watch.to < now { now } else { shift.watch.to }
    becomes(shift, Watch { from: shift.watch.from, to, is_open: false }, notebook, old notebook)
  } else {
    identical(notebook, old notebook)
  }

  // A volunteer can always leave, whatever the clock says.
  claim succeeds

  claim covers_no_silence(notebook, old notebook, now)

  // Whoever ends a watch that has been silent since the window opened may have only just come.
  claim if current(old notebook) is some(shift)
      and (old notebook).board() is some(post)
      and shift.watch.to < post.forecast.window.opens <= now {
    gains_only(notebook, old notebook, now, now)
  }

  shift = current(notebook) else return
  to = if shift.is_in_doubt(notebook, now) { shift.watch.to } else { max(now, shift.watch.to) }
  rewrite(edit notebook, now, shift, Watch { from: shift.watch.from, to })
}

// Seeing an eruption shows that the volunteer is still there, unless their shift has lapsed.
pub fn saw_eruption(edit notebook: Notebook, now: Minute, start: Minute) {
  claim succeeds
  claim if current(old notebook) is some(shift)
      and is_sign_of(shift.watch, start, old notebook, now) {
    becomes(shift, Watch { ..shift.watch, to: now }, notebook, old notebook)
  } else {
    identical(notebook, old notebook)
  }

  claim covers_no_silence(notebook, old notebook, now)

  shift = current(notebook) else return
  if start >= shift.watch.to and not shift.has_lapsed(notebook, now) { vouch(edit notebook, now) }
}

// Writes a new entry, and returns its id.
pub fn note(edit notebook: Notebook, now: Minute, entry: Entry) -> Int {
  claim if succeeds {
    result == notebook.lines.size - 1 and notebook.entry(result) == entry
  }

  claim if entry.fact is :eruption(_) { covers_no_silence(notebook, old notebook, now) }

  // Nobody's entry is changed by what somebody else notes.
  claim every id in 0..old notebook.lines.size {
    if (old notebook).entry(id) is some(theirs) and theirs.observer != entry.observer {
      notebook.entry(id) == theirs
    }
  }

  claim if succeeds {
    every other: Int {
      other == result
        or other == current(old notebook)?.id
        or notebook.entry(other) == (old notebook).entry(other)
    }
  }

  // Only an eruption in the volunteer's name, since their last press, makes their watch grow.
  // It may lapse instead, by the window that the eruption posts.
  claim if succeeds {
    if entry.fact is :eruption(eruption)
        and current(old notebook) is some(shift)
        and shift.entry.observer == entry.observer
        and is_sign_of(shift.watch, eruption.start, old notebook, now) {
      shift.id == result
        or notebook.entry(shift.id)?.fact == :watch(Watch { ..shift.watch, to: now })
        or differs_only_in(result, notebook, old notebook)
          and not is_live(shift.watch, notebook, now)
    } else {
      differs_only_in(result, notebook, old notebook)
    }
  }

  // The watch comes first, so that the eruption's window has learned from the wait that just ended.
  if entry.eruption() is some(eruption)
      and current(notebook) is some(shift)
      and shift.entry.observer == entry.observer
      and shift.watch.to < now
      and not shift.would_lapse_by(entry, notebook, now) {
    saw_eruption(edit notebook, now, eruption.start)
  }

  append(edit notebook, now, entry)
}

// Notes the eruption that the stopwatch was started for. It's credited to whoever is on watch, or
// else to `name`, and has no length if its end was missed.
pub fn note_timed(edit notebook: Notebook, now: Minute, eruption: Eruption, name: Str) -> Int {
  claim if succeeds { notebook.entry(result)?.fact == :eruption(eruption) }
  claim covers_no_silence(notebook, old notebook, now)

  // Whoever missed the end wasn't looking, so no minute becomes watched.
  claim if eruption.length is none { gains_only(notebook, old notebook, now, now) }

  entry = Entry { fact: :eruption(eruption), observer: current(notebook)?.entry.observer else name }
  if eruption.length is none {
    append(edit notebook, now, entry)
  } else {
    note(edit notebook, now, entry)
  }
}

// An eruption can be noted so late that its own window has already passed in silence, as when the
// next volunteer finds the stopwatch running.
fn Shift.would_lapse_by(self, entry: Entry, notebook: Notebook, now: Minute) -> Bool {
  var trial = copy notebook
  _ = append(edit trial, now, entry)
  @has_lapsed(trial, now)
}

fn append(edit notebook: Notebook, now: Minute, entry: Entry) -> Int {
  id = notebook.next_id()
  notebook.write(now, id, entry)
  id
}

fn rewrite(edit notebook: Notebook, now: Minute, shift: Shift, watch: Watch) {
  notebook.write(now, shift.id, Entry { ..shift.entry, fact: :watch(watch) })
}

// Its volunteer has shown that they're there in the last two hours, and arrived within a day. No
// window has opened and closed since.
pub spec fn is_live(watch: Watch, notebook: Notebook, now: Minute) -> Bool {
  now <= watch.to + 2 * 60
    and now <= watch.from + 24 * 60
    and every number in 0..notebook.lines.size {
      if window_after(watch.to, number, notebook.lines) is some(window) { now <= window.closes }
    }
}

// Nor has one opened.
spec fn is_beyond_doubt(watch: Watch, notebook: Notebook, now: Minute) -> Bool {
  is_live(watch, notebook, now) and every number in 0..notebook.lines.size {
    if window_after(watch.to, number, notebook.lines) is some(window) { now < window.opens }
  }
}

// Whatever is written later, a watch stays lapsed until its end is moved.
pub proof fn stays_lapsed(
  watch: Watch,
  before: Notebook,
  now: Minute,
  after: Notebook,
  later: Minute,
) {
  require notebook.begins_with(after.lines, before.lines) and now <= later
  require every number in before.lines.size..after.lines.size {
    now <= after.lines[number].written_at
  }

  claim is_live(watch, before, now) or not is_live(watch, after, later)
}

// An eruption at `start` shows that the volunteer has been there until now.
spec fn is_sign_of(watch: Watch, start: Minute, notebook: Notebook, now: Minute) -> Bool {
  is_live(watch, notebook, now) and watch.to <= start and watch.to < now
}

// The shift's entry now has this watch, and nothing else is different.
spec fn becomes(shift: Shift, watch: Watch, after: Notebook, before: Notebook) -> Bool {
  after.entry(shift.id) == Entry { ..shift.entry, fact: :watch(watch) }
    and differs_only_in(shift.id, after, before)
}

// No minute has become watched, apart from those from `from` up to `to`.
spec fn gains_only(after: Notebook, before: Notebook, from: Int, to: Int) -> Bool {
  every minute: Int {
    if after.is_watched(minute) { before.is_watched(minute) or from <= minute < to }
  }
}

// A minute becomes watched only if it lies between a press on an open watch and this one, the two
// are within two hours, and no window came and went between them. So a watch that was forgotten
// never covers the night, or an eruption that was due.
spec fn covers_no_silence(after: Notebook, before: Notebook, now: Minute) -> Bool {
  if current(before) is some(shift)
      and now - shift.watch.to <= 120
      and not has_window_passed(before, shift.watch.to, now) {
    gains_only(after, before, shift.watch.to, now)
  } else {
    gains_only(after, before, now, now)
  }
}

// A window that opened after `since` was on the board when it closed.
spec fn has_window_passed(notebook: Notebook, since: Int, now: Minute) -> Bool {
  any number, line in notebook.lines {
    line.board?.forecast.window is some(window)
      and since < window.opens
      and window.closes < now
      and window.closes < (notebook.lines.get(number + 1)?.written_at else now)
  }
}
