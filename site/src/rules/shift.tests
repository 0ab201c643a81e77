import ./helpers { seen }

fn seen_by(observer: Str, start: Minute) -> Entry { Entry { ..seen(start), observer } }

fn begun_at(now: Minute) -> Notebook {
  var notebook = Notebook()
  begin(edit notebook, now, "Ada")
  notebook
}

fn watches(notebook: Notebook) -> List<(Int, Int)> {
  notebook.evidence().watches.map(span => (span.from, span.to))
}

test "a shift grows as its volunteer notes eruptions, and is one watch when it ends" {
  var notebook = begun_at(100)
  expect watches(notebook) == [(100, 100)]
  _ = note(edit notebook, 164, seen_by("Ada", 160))
  expect watches(notebook) == [(100, 164)]
  end(edit notebook, 200)
  expect watches(notebook) == [(100, 200)] and current(notebook) is none
}

test "a shift that was forgotten doesn't cover the night" {
  var notebook = begun_at(100)
  vouch(edit notebook, 150)
  _ = note(edit notebook, 900, seen_by("Ada", 900))
  expect watches(notebook) == [(100, 150)]
  end(edit notebook, 905)
  expect watches(notebook) == [(100, 150)]
}

test "a shift lapses after two hours, but its volunteer can say that they stayed" {
  var notebook = begun_at(100)
  expect current(notebook)?.has_lapsed(220) == false and current(notebook)?.has_lapsed(221) == true
  vouch(edit notebook, 400)
  expect watches(notebook) == [(100, 400)]
  vouch(edit notebook, 1541)
  expect watches(notebook) == [(100, 400)]
}

test "typing in an old eruption says nothing about being at the geyser now" {
  var notebook = begun_at(100)
  _ = note(edit notebook, 150, seen_by("Ada", 20))
  expect watches(notebook) == [(100, 100)]
}

test "beginning or ending twice does no more than once" {
  var notebook = begun_at(100)
  begin(edit notebook, 110, "Bo")
  end(edit notebook, 120)
  end(edit notebook, 130)
  expect watches(notebook) == [(100, 120)]
}

test "an eruption or an end counts the silence before it, up to two hours exactly" {
  (now, to) = each((220, 220), (221, 100))
  var notebook = begun_at(100)
  if each(true, false) {
    _ = note(edit notebook, Minute(now), seen_by("Ada", Minute(now)))
  } else {
    end(edit notebook, Minute(now))
  }

  expect watches(notebook) == [(100, to)]
}

test "a shift that's kept up stops growing after a day, and can still be ended" {
  var notebook = begun_at(100)
  for hour in 1..=25 { vouch(edit notebook, Minute(100 + 60 * hour)) }
  _ = note(edit notebook, 1601, seen_by("Ada", 1601))
  end(edit notebook, 1602)
  expect watches(notebook) == [(100, 1540)] and current(notebook) is none
}

test "a clock that's set back takes nothing from a shift, and doesn't keep it from ending" {
  var notebook = begun_at(100)
  vouch(edit notebook, 200)
  vouch(edit notebook, 150)
  saw_eruption(edit notebook, 150, 150)
  end(edit notebook, 150)
  _ = note(edit notebook, 310, seen_by("Ada", 310))
  expect watches(notebook) == [(100, 200)] and current(notebook) is none
}

test "of two open watches, only the later grows" {
  var notebook = begun_at(100)
  first = notebook.entries().get(0)
  notebook.write(110, 0, none)
  begin(edit notebook, 120, "Bo")
  notebook.write(130, 0, first)
  vouch(edit notebook, 140)
  expect watches(notebook).sorted() == [(100, 100), (120, 140)]
}

table Pause  | minutes: Int {
  no_time    | 0
  a_moment   | 5
  two_hours  | 120
  just_over  | 121
  half_a_day | 720
}

type Press =
  | arrive
  | still_here
  | leave
  | erupting
  | noted(minutes_ago: Pause, is_own: Bool)
  | stopped(saw_the_end: Bool)

test "any day of presses leaves the watches that a plain list would have" (
  presses: List<(Pause, Press)>,
) {
  var notebook = Notebook(), now = Minute(1000), model = List<(Int, Int)>(), is_open = false
  for (pause, press) in presses {
    now += pause.minutes
    (arrived, last_sign) = model.last() else (0, 0)
    may_grow = is_open and now - arrived <= 1440
    is_there = may_grow and now - last_sign <= 120
    grows = match press {
      :arrive => {
        begin(edit notebook, now, "Ada")
        if not is_open { model.push((now, now)) }
        is_open = true
        false
      }
      :still_here => {
        vouch(edit notebook, now)
        may_grow
      }
      :leave => {
        end(edit notebook, now)
        is_open = false
        is_there
      }
      :erupting => {
        saw_eruption(edit notebook, now, now)
        is_there
      }
      :noted(ago, is_own) => {
        // As on the page, a change that's refused isn't kept.
        var changed = copy notebook
        entry = seen_by(if is_own { "Ada" } else { "Bo" }, now - ago.minutes)
        _ = note(edit changed, now, entry) catch _ { continue }
        notebook = changed
        is_there and is_own and now - ago.minutes >= last_sign
      }
      :stopped(saw_the_end) => {
        var changed = copy notebook
        eruption = Eruption { start: now, length: if saw_the_end { 30 } else { none } }
        _ = note_timed(edit changed, now, eruption, "Bo") catch _ { continue }
        notebook = changed
        is_there and saw_the_end
      }
    }

    if grows { model[model.size - 1] = (arrived, now) }
    expect watches(notebook) == model and (current(notebook) is not none) == is_open
  }
}

// `rewritten` is a Restore, or an Undo, that writes an entry as some earlier line had it.
type Edit = arrive | still_here | leave | crossed_out(line: u8) | rewritten(line: u8)

test "whatever is crossed out, restored or undone, only the last watch to begin can be open" (
  edits: List<Edit>,
) {
  var notebook = begun_at(100), now = Minute(100), last_begun = 0
  for change in edits {
    now += 5
    match change {
      :arrive => {
        if current(notebook) is none { last_begun = notebook.next_id() }
        begin(edit notebook, now, "Bo")
      }
      :still_here => vouch(edit notebook, now)
      :leave => end(edit notebook, now)
      :crossed_out(number) | :rewritten(number) => {
        line = copy notebook.lines[Int(number) % notebook.lines.size]
        wanted = if change is :rewritten(_) { line.entry } else { none }
        revise(edit notebook, now, line.id, notebook.entries().get(line.id), wanted)
      }
    }

    expect notebook.entries().all((id, entry) => id == last_begun or entry.watch()?.is_open != true)
  }
}

test "a correction can move an open watch's start, but not bring back one that was crossed out" {
  var notebook = begun_at(100)
  shown = notebook.entries().get(0)
  corrected = Entry { fact: :watch(Watch { from: 90, to: 100, is_open: true }) }
  vouch(edit notebook, 130)
  revise(edit notebook, 131, 0, shown, corrected)
  expect watches(notebook) == [(90, 130)] and current(notebook) is not none
  notebook.write(132, 0, none)
  expect revise(edit notebook, 133, 0, corrected, corrected) fails Refusal.changed_since
  expect watches(notebook).is_empty()
}
