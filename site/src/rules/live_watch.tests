import ./forecast { Window }
import ./helpers { begun_at, hours, seen, steady_notebook }

fn seen_by(observer: Str, start: Minute) -> Entry { Entry { ..seen(start), observer } }

test "a live watch grows as its volunteer notes eruptions, and is one watch when it ends" {
  var notebook = begun_at(100)
  expect hours(notebook) == [(100, 100)]
  _ = note(edit notebook, 164, seen_by("Ada", 160))
  expect hours(notebook) == [(100, 164)]
  end(edit notebook, 200)
  expect hours(notebook) == [(100, 200)] and current(notebook) is none
}

test "a live watch that was forgotten doesn't cover the night" {
  var notebook = begun_at(100)
  vouch(edit notebook, 150)
  _ = note(edit notebook, 900, seen_by("Ada", 900))
  expect hours(notebook) == [(100, 150)]
  end(edit notebook, 905)
  expect hours(notebook) == [(100, 150)]
}

test "a live watch lapses after two hours, but its volunteer can say that they stayed" {
  var notebook = begun_at(100)
  expect current(notebook)?.has_lapsed(notebook, 220) == false
    and current(notebook)?.has_lapsed(notebook, 221) == true
  vouch(edit notebook, 400)
  expect hours(notebook) == [(100, 400)]
  vouch(edit notebook, 1541)
  expect hours(notebook) == [(100, 400)]
}

test "typing in an old eruption says nothing about being at the geyser now" {
  var notebook = begun_at(100)
  _ = note(edit notebook, 150, seen_by("Ada", 20))
  expect hours(notebook) == [(100, 100)]
}

test "beginning or ending twice does no more than once" {
  var notebook = begun_at(100)
  begin(edit notebook, 110, "Bo")
  end(edit notebook, 120)
  end(edit notebook, 130)
  expect hours(notebook) == [(100, 120)]
}

test "an eruption or an end counts the silence before it, up to two hours exactly" {
  (now, to) = each((220, 220), (221, 100))
  var notebook = begun_at(100)
  if each(true, false) {
    _ = note(edit notebook, Minute(now), seen_by("Ada", Minute(now)))
  } else {
    end(edit notebook, Minute(now))
  }

  expect hours(notebook) == [(100, to)]
}

test "a live watch that's kept up stops growing after a day, and can still be ended" {
  var notebook = begun_at(100)
  for hour in 1..=25 { vouch(edit notebook, Minute(100 + 60 * hour)) }
  _ = note(edit notebook, 1601, seen_by("Ada", 1601))
  end(edit notebook, 1602)
  expect hours(notebook) == [(100, 1540)] and current(notebook) is none
}

test "a clock that's set back takes nothing from a live watch, and doesn't keep it from ending" {
  var notebook = begun_at(100)
  vouch(edit notebook, 200)
  vouch(edit notebook, 150)
  saw_eruption(edit notebook, 150, 150)
  end(edit notebook, 150)
  _ = note(edit notebook, 310, seen_by("Ada", 310))
  expect hours(notebook) == [(100, 200)] and current(notebook) is none
}

test "of two live watches, only the later grows" {
  var notebook = begun_at(100)
  first = notebook.entries().get(0)
  notebook.write(110, 0, none)
  begin(edit notebook, 120, "Bo")
  notebook.write(130, 0, first)
  vouch(edit notebook, 140)
  expect hours(notebook) == [(100, 100), (120, 140)]
}

// After an eruption of the steady geyser, the middle three end in or beside its windows.
table Pause  | minutes: Int {
  no_time    | 0
  a_moment   | 5
  an_hour    | 56
  a_wait     | 82
  a_bit_more | 91
  two_hours  | 120
  just_over  | 121
  half_a_day | 720
}

type Press =
  | arrive
  | still_here
  | leave
  | erupting
  | noted(minutes_ago: Pause, is_own: Bool)
  | stopped(minutes_ago: Pause, saw_the_end: Bool)

fn on_board(notebook: Notebook) -> List<Window> {
  if notebook.board() is some(post) { [post.forecast.window] } else { [] }
}

fn is_silent_through(windows: [Window], last_sign: Int, now: Int) -> Bool {
  windows.any(window => last_sign < window.opens and window.closes < now)
}

// The window that this eruption posts by itself, if it's accepted.
fn posted_by(entry: Entry, notebook: Notebook, now: Minute) -> List<Window>? {
  var changed = copy notebook
  changed.write(now, changed.next_id(), entry) catch _ { return none }
  on_board(changed)
}

test "any day of presses leaves the watches that a plain list would have" (
  has_window: Bool,
  presses: List<(Pause, Press)>,
) {
  var notebook = if has_window { steady_notebook() } else { Notebook() }
  var now = Minute(1604), model = hours(notebook), is_live = false

  // These windows have left the board, either once they had closed or for a later eruption.
  var gone = List<Window>()
  for (pause, press) in [(Pause.no_time, Press.arrive)] + presses {
    now += pause.minutes
    (arrived, last_sign) = model.last() else (0, 0)
    (board, windows) = (notebook.board(), gone + on_board(notebook))
    may_grow = is_live and now - arrived <= 1440
    is_there =
      may_grow and now - last_sign <= 120 and not is_silent_through(windows, last_sign, now)
    grows = match press {
      :arrive => {
        begin(edit notebook, now, "Ada")
        if not is_live { model.push((now, now)) }
        is_live = true
        false
      }
      :still_here => {
        vouch(edit notebook, now)
        may_grow
      }
      :leave => {
        end(edit notebook, now)
        is_live = false
        is_there and not windows.any(window => last_sign < window.opens <= now)
      }
      :erupting => {
        saw_eruption(edit notebook, now, now)
        is_there
      }
      :noted(ago, is_sign) | :stopped(ago, is_sign) => {
        start = now - ago.minutes
        is_timed = press is :stopped(_, true)
        eruption = Eruption { start, length: if is_timed { 30 } else { none } }
        entry = Entry { fact: :eruption(eruption), observer: if is_sign { "Ada" } else { "Bo" } }
        next = posted_by(entry, notebook, now) else continue
        _ = if press is :noted(_, _) {
          note(edit notebook, now, entry)
        } else {
          note_timed(edit notebook, now, eruption, "Bo")
        }

        is_there and is_sign and start >= last_sign and not is_silent_through(next, last_sign, now)
      }
    }

    if board is some(post) {
      window = post.forecast.window
      is_over = notebook.board()?.forecast.after != post.forecast.after
      if window.closes < now or (window.opens <= now and is_over) { gone.push(window) }
    }

    if grows { model[model.size - 1] = (arrived, now) }
    expect hours(notebook) == model and (current(notebook) is not none) == is_live
  }
}
