// The live watch is the one that's going on now. It grows each time that its volunteer shows
// they're still there, and never by the clock alone, so one that's forgotten doesn't cover the
// night.
import ./entries { Entry, Eruption, Minute, Watch }
import ./forecast { Window }
import ./notebook { Line, Notebook, differs_only_in, longest_watch }

// After this many minutes with no sign of the volunteer, they're asked whether they stayed.
const longest_silence = 120

pub data LiveWatch { id: Int, entry: Entry, watch: Watch }

// A notebook that was saved by an earlier version may have two that are live, and then the later
// goes on.
pub fn current(notebook: Notebook) -> LiveWatch? {
  claim if result is some(live) {
    notebook.entry(live.id) == live.entry
      and live.entry.fact == :watch(live.watch)
      and live.watch.is_live
  }

  claim every id: Int {
    if notebook.entry(id)?.fact is some(:watch(watch)) and watch.is_live {
      result is some(live) and watch.to <= live.watch.to
    }
  }

  var found = List<LiveWatch>()
  entries = notebook.entries()
  for id, entry in entries {
    invariant every done, seen in entries {
      if not _rest.has(done) and seen.fact is :watch(watch) and watch.is_live {
        found.has(LiveWatch { id: done, entry: seen, watch })
      }
    }

    if entry.watch() is some(watch) and watch.is_live { found.push(LiveWatch { id, entry, watch }) }
  }

  found.max_by(live => live.watch.to)
}

pub fn LiveWatch.can_reach(self, now: Minute) -> Bool {
  claim result == (now <= @watch.from + 24 * 60)

  now - @watch.from <= longest_watch
}

pub fn LiveWatch.has_lapsed(self, notebook: Notebook, now: Minute) -> Bool {
  claim result == is_lapsed(@watch, notebook, now)

  now - @watch.to > longest_silence
    or not @can_reach(now)
    or @silent_windows(notebook).any(window => window.closes < now)
}

// Whether it takes somebody's word to end the watch now, and not at its last press. Once a window
// has opened in silence, the geyser may have played before whoever is ending it came.
pub fn LiveWatch.is_in_doubt(self, notebook: Notebook, now: Minute) -> Bool {
  claim result == not is_beyond_doubt(@watch, notebook, now)

  @has_lapsed(notebook, now) or @silent_windows(notebook).any(window => window.opens <= now)
}

fn LiveWatch.silent_windows(self, notebook: Notebook) -> List<Window> {
  lines = notebook.lines
  windows = List.filled_by(lines.size, number => window_after(@watch.to, number, lines))
  windows.filter_map(window => window)
}

// The window on the line `number`, if it opens after the minute `press` and the next line didn't
// take it back. It's read from the lines, so a later window can't undo a lapse.
fn window_after(press: Minute, number: Int, lines: [Line]) -> Window? {
  forecast = (try lines[number].board).forecast
  window = forecast.window
  if window.opens <= press { return none }
  next = lines.get(number + 1) else return window
  if window.closes < next.written_at { return window }

  // One that has opened is still its wait's window when somebody else's entry brings it down,
  // though not when the wait is given another, or its own eruption is corrected.
  is_taken_back = next.written_at < window.opens
    or next.board?.forecast.after == forecast.after
    or lines[..=number].any(line => line.id == next.id and line.entry?.eruption() == forecast.after)
  if is_taken_back { none } else { window }
}

pub fn begin(edit notebook: Notebook, now: Minute, observer: Str) {
  claim succeeds
  claim if current(old notebook) is none {
    notebook.entry(old notebook.lines.size) is some(entry)
      and entry.fact == :watch(Watch { from: now, to: now, is_live: true })
      and entry.observer == observer
      and differs_only_in(old notebook.lines.size, notebook, old notebook)
  } else {
    identical(notebook, old notebook)
  }

  // Arriving says nothing about any minute, past or to come.
  claim gains_only(notebook, old notebook, now, now)

  if current(notebook) is not none { return }
  watch = Watch { from: now, to: now, is_live: true }
  notebook.write(now, notebook.next_id(), Entry { fact: :watch(watch), observer })
}

// The volunteer says that they've been there all along.
pub fn vouch(edit notebook: Notebook, now: Minute) {
  claim succeeds
  claim if current(old notebook) is some(live)
      and live.watch.to < now <= live.watch.from + 24 * 60 {
    becomes(live, Watch { ..live.watch, to: now }, notebook, old notebook)
      and gains_only(notebook, old notebook, live.watch.to, now)
  } else {
    identical(notebook, old notebook)
  }

  live = current(notebook) else return
  if live.watch.to < now and live.can_reach(now) {
    rewrite(edit notebook, now, live, Watch { ..live.watch, to: now })
  }
}

// A watch that's in doubt ends at the last sign of its volunteer.
pub fn end(edit notebook: Notebook, now: Minute) {
  claim if current(old notebook) is some(live) {
    is_sure = is_beyond_doubt(live.watch, old notebook, now)
    to = if is_sure and live.watch.to < now { now } else { live.watch.to }
    becomes(live, Watch { from: live.watch.from, to, is_live: false }, notebook, old notebook)
  } else {
    identical(notebook, old notebook)
  }

  // A volunteer can always leave, whatever the clock says.
  claim succeeds

  claim covers_no_silence(notebook, old notebook, now)

  // Whoever ends a watch that has been silent since the window opened may have only just come.
  claim if current(old notebook) is some(live)
      and (old notebook).board() is some(post)
      and live.watch.to < post.forecast.window.opens <= now {
    gains_only(notebook, old notebook, now, now)
  }

  live = current(notebook) else return
  to = if live.is_in_doubt(notebook, now) { live.watch.to } else { max(now, live.watch.to) }
  rewrite(edit notebook, now, live, Watch { from: live.watch.from, to })
}

// Seeing an eruption shows that the volunteer is still there, unless their watch has lapsed.
pub fn saw_eruption(edit notebook: Notebook, now: Minute, start: Minute) {
  claim succeeds
  claim if current(old notebook) is some(live)
      and is_sign_of(live.watch, start, old notebook, now) {
    becomes(live, Watch { ..live.watch, to: now }, notebook, old notebook)
  } else {
    identical(notebook, old notebook)
  }

  claim covers_no_silence(notebook, old notebook, now)

  live = current(notebook) else return
  if start >= live.watch.to and not live.has_lapsed(notebook, now) { vouch(edit notebook, now) }
}

// Writes a new entry, and returns its id.
pub fn note(edit notebook: Notebook, now: Minute, entry: Entry) -> Int {
  claim if succeeds {
    result == notebook.lines.size - 1 and notebook.entry(result) == entry
  }

  claim if entry.fact is :eruption(_) { covers_no_silence(notebook, old notebook, now) }

  // Nobody's entry is changed by what somebody else notes.
  claim every id in 0..old notebook.lines.size {
    if (old notebook).entry(id) is some(theirs) and theirs.observer != entry.observer {
      notebook.entry(id) == theirs
    }
  }

  claim if succeeds {
    every other: Int {
      other == result
        or other == current(old notebook)?.id
        or notebook.entry(other) == (old notebook).entry(other)
    }
  }

  // Only an eruption in the volunteer's name, since their last press, makes their watch grow.
  // It may lapse instead, by the window that the eruption posts.
  claim if succeeds {
    if entry.fact is :eruption(eruption)
        and current(old notebook) is some(live)
        and live.entry.observer == entry.observer
        and is_sign_of(live.watch, eruption.start, old notebook, now) {
      live.id == result
        or notebook.entry(live.id)?.fact == :watch(Watch { ..live.watch, to: now })
        or differs_only_in(result, notebook, old notebook) and is_lapsed(live.watch, notebook, now)
    } else {
      differs_only_in(result, notebook, old notebook)
    }
  }

  // The watch comes first, so that the eruption's window has learned from the wait that just ended.
  if entry.eruption() is some(eruption)
      and current(notebook) is some(live)
      and live.entry.observer == entry.observer
      and live.watch.to < now
      and not live.would_lapse_by(entry, notebook, now) {
    saw_eruption(edit notebook, now, eruption.start)
  }

  append(edit notebook, now, entry)
}

// Notes the eruption that the stopwatch was started for. It's credited to whoever is on watch, or
// else to `name`, and has no length if its end was missed.
pub fn note_timed(edit notebook: Notebook, now: Minute, eruption: Eruption, name: Str) -> Int {
  claim if succeeds { notebook.entry(result)?.fact == :eruption(eruption) }
  claim covers_no_silence(notebook, old notebook, now)

  // Whoever missed the end wasn't looking, so no minute becomes watched.
  claim if eruption.length is none { gains_only(notebook, old notebook, now, now) }

  entry = Entry { fact: :eruption(eruption), observer: current(notebook)?.entry.observer else name }
  if eruption.length is none {
    append(edit notebook, now, entry)
  } else {
    note(edit notebook, now, entry)
  }
}

// An eruption can be noted so late that its own window has already passed in silence, as when the
// next volunteer finds the stopwatch running.
fn LiveWatch.would_lapse_by(self, entry: Entry, notebook: Notebook, now: Minute) -> Bool {
  var trial = copy notebook
  _ = append(edit trial, now, entry)
  @has_lapsed(trial, now)
}

fn append(edit notebook: Notebook, now: Minute, entry: Entry) -> Int {
  id = notebook.next_id()
  notebook.write(now, id, entry)
  id
}

fn rewrite(edit notebook: Notebook, now: Minute, live: LiveWatch, watch: Watch) {
  notebook.write(now, live.id, Entry { ..live.entry, fact: :watch(watch) })
}

// Its last press was over two hours ago, or it began over a day ago, or a window has opened and
// closed since that press.
pub spec fn is_lapsed(watch: Watch, notebook: Notebook, now: Minute) -> Bool {
  now > watch.to + 2 * 60 or now > watch.from + 24 * 60 or any number in 0..notebook.lines.size {
    window_after(watch.to, number, notebook.lines) is some(window) and window.closes < now
  }
}

// It hasn't lapsed, and no window has even opened since its last press.
spec fn is_beyond_doubt(watch: Watch, notebook: Notebook, now: Minute) -> Bool {
  not is_lapsed(watch, notebook, now) and every number in 0..notebook.lines.size {
    if window_after(watch.to, number, notebook.lines) is some(window) { now < window.opens }
  }
}

// Whatever is written later, a watch stays lapsed until its end is moved.
pub proof fn stays_lapsed(
  watch: Watch,
  before: Notebook,
  now: Minute,
  after: Notebook,
  later: Minute,
) {
  require notebook.begins_with(after.lines, before.lines) and now <= later
  require every number in before.lines.size..after.lines.size {
    now <= after.lines[number].written_at
  }

  claim if is_lapsed(watch, before, now) { is_lapsed(watch, after, later) }
}

// An eruption at `start` shows that the volunteer has been there until now.
spec fn is_sign_of(watch: Watch, start: Minute, notebook: Notebook, now: Minute) -> Bool {
  not is_lapsed(watch, notebook, now) and watch.to <= start and watch.to < now
}

// The live watch's entry now has these hours, and nothing else is different.
spec fn becomes(live: LiveWatch, watch: Watch, after: Notebook, before: Notebook) -> Bool {
  after.entry(live.id) == Entry { ..live.entry, fact: :watch(watch) }
    and differs_only_in(live.id, after, before)
}

// No minute has become watched, apart from those from `from` up to `to`.
spec fn gains_only(after: Notebook, before: Notebook, from: Int, to: Int) -> Bool {
  every minute: Int {
    if after.is_watched(minute) { before.is_watched(minute) or from <= minute < to }
  }
}

// A minute becomes watched only if it lies between a press on a live watch and this one, the two
// are within two hours, and no window came and went between them. So a watch that was forgotten
// never covers the night, or an eruption that was due.
spec fn covers_no_silence(after: Notebook, before: Notebook, now: Minute) -> Bool {
  if current(before) is some(live)
      and now - live.watch.to <= 120
      and not has_window_passed(before, live.watch.to, now) {
    gains_only(after, before, live.watch.to, now)
  } else {
    gains_only(after, before, now, now)
  }
}

// A window that opened after `since` was on the board when it closed.
spec fn has_window_passed(notebook: Notebook, since: Int, now: Minute) -> Bool {
  any number, line in notebook.lines {
    line.board?.forecast.window is some(window)
      and since < window.opens
      and window.closes < now
      and window.closes < (notebook.lines.get(number + 1)?.written_at else now)
  }
}
