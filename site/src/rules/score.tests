import ./entries { Entry, Minute }
import ./helpers { seen, steady_day, steady_notebook, watched }
import ./notebook { Notebook }

fn scores_of(notebook: Notebook) -> List<Score> { all(notebook.lines, notebook.evidence()) }

// The verdict on the window from 1686 to 1694, once these entries have been added at `now`.
fn verdict_after(now: Minute, entries: [Entry]) -> Verdict? {
  var notebook = steady_notebook()
  for entry in entries { notebook.write(now, notebook.next_id(), entry) }
  scores_of(notebook).first()?.verdict
}

fn verdict_watching(eruption: Entry) -> Verdict? {
  verdict_after(1720, [eruption, watched(1600, 1720)])
}

test "both ends of a window are inside it" {
  verdicts = [1685, 1686, 1694, 1695].map(start => verdict_watching(seen(Minute(start))))
  expect verdicts == [:early, :hit, :hit, :late]
}

test "an approximate time that straddles an edge is too close to call" {
  starts = [1683, 1684, 1687, 1688, 1692, 1693, 1696, 1697]
  verdicts = starts.map(start => verdict_watching(seen(Minute(start), give_or_take: 2)))
  expect verdicts == [:early, :too_close, :too_close, :hit, :hit, :too_close, :too_close, :late]
}

test "a window waits until it has been watched to its end" {
  expect verdict_after(1700, []) == :waiting
  expect verdict_after(1700, [watched(1600, 1694)]) == :waiting
  expect verdict_after(1700, [watched(1600, 1695)]) == :late
}

test "neither a hit nor a miss counts if some of the wait was unwatched" {
  start = each(1670, 1690, 1710)
  expect verdict_after(1720, [seen(Minute(start)), watched(1601, 1720)]) == :unwatched
}

test "a watcher who saw the window out may leave before the eruption" {
  expect verdict_after(2500, [watched(1600, 1695), seen(2400)]) == :late
}

test "an early eruption is a miss, though it takes the window down before it opens" {
  expect verdict_after(1660, [seen(1660), watched(1600, 1660)]) == :early
}

test "a correction replaces a window that hasn't opened, but can't take back one that has" {
  (now, verdict) = each((1685, Verdict.replaced), (1686, Verdict.late))
  var notebook = steady_notebook()
  notebook.write(Minute(now), 9, seen(1600, length: 255, give_or_take: 10))
  notebook.write(1705, notebook.next_id(), seen(1700))
  notebook.write(1705, notebook.next_id(), watched(1600, 1705))
  expect scores_of(notebook).first()?.verdict == verdict
}

test "notes that are typed in afterward score nothing" {
  var notebook = Notebook()
  for entry in steady_day() + [watched(1600, 1700), seen(1690, length: 250)] {
    notebook.write(2000, notebook.next_id(), entry)
  }

  expect scores_of(notebook).is_empty()
}

test "old notes that turn up later can't turn a miss into a hit" {
  var notebook = steady_notebook()
  notebook.write(1705, notebook.next_id(), seen(1700, length: 250))
  notebook.write(1705, notebook.next_id(), watched(1600, 1705))
  for entry in [seen(895, length: 250), watched(895, 1000)] {
    notebook.write(1710, notebook.next_id(), entry)
  }

  score = scores_of(notebook)[0]
  expect (score.post.forecast.window.closes, score.verdict) == (1694, :late)
}

// The steady day is typed in an hour after its last eruption, which is entry 9.
fn posted_at_1660() -> Notebook {
  var notebook = Notebook()
  for entry in steady_day() { notebook.write(1660, notebook.next_id(), entry) }
  notebook
}

test "a window isn't scored if the geyser had already played again when it went up" {
  later: List<Entry> = each([], [seen(1670)], [seen(1690)], [seen(1699)])
  var notebook = posted_at_1660()
  for entry in [watched(1600, 1700), seen(each(1605, 1650, 1660))] + later {
    notebook.write(1700, notebook.next_id(), entry)
  }

  score = scores_of(notebook)[0]
  expect score.verdict == :out_of_date and score.next is none
}

test "a window that was out of date is just replaced if that's noted before it opens" {
  var notebook = posted_at_1660()
  notebook.write(1661, notebook.next_id(), seen(1650))
  expect scores_of(notebook)[0].verdict == :replaced
}

test "correcting the time of its own eruption neither takes back a window nor hides another" {
  (start, verdict) = each((1690, Verdict.hit), (1699, Verdict.late))
  var notebook = posted_at_1660()
  notebook.write(1700, notebook.next_id(), watched(1600, 1700))
  notebook.write(1700, notebook.next_id(), seen(Minute(start)))
  notebook.write(1700, 9, seen(each(1590, 1601, 1630), length: 255))
  expect scores_of(notebook)[0].verdict == verdict
  notebook.write(1700, notebook.next_id(), seen(1650))
  expect scores_of(notebook)[0].verdict == :out_of_date
}

test "a window that went up on a clock that was set back isn't missed by its own eruption" {
  var notebook = steady_notebook()
  for entry in [seen(900, length: 250), watched(900, 1000)] {
    notebook.write(1590, notebook.next_id(), entry)
  }

  expect scores_of(notebook).map(score => score.verdict) == [:replaced, :out_of_date]
}

type Step = eruption(after: u8, length: u8) | watch(back: u8) | cross_out(line: u8)

test "whatever is written later, each window that was posted stays on the scorecard" (
  steps: List<Step>,
) {
  var notebook = steady_notebook(), now = Minute(1604)
  for step in steps {
    posted = scores_of(notebook).map(score => score.post)
    (id, entry): (Int, Entry?) = match step {
      :eruption(after, length) => {
        now += after
        (notebook.next_id(), some(seen(now - 5, length: 1 + Int(length))))
      }
      :watch(back) => (notebook.next_id(), some(watched(now - back, now)))
      :cross_out(line) => (Int(line) % notebook.lines.size, none)
    }

    notebook.write(now, id, entry) catch _ { continue }
    expect scores_of(notebook).map(score => score.post)[..posted.size] == posted
  }
}

type Delay = Int where 0 <= it <= 12

// `corrected` and `crossed_out` are done to the latest eruption.
type Event = erupts | corrected(minutes: Delay, is_later: Bool) | crossed_out

test "whatever is corrected as the windows open, no eruption settles more than one" (
  events: List<(Delay, Event)>,
) {
  var notebook = steady_notebook(), now = Minute(1604)
  for (delay, event) in events {
    since = now
    now = max(now, notebook.board()?.forecast.window.opens else now) + delay
    notebook.write(now, notebook.next_id(), watched(since - 10, now))
    (id, last) = notebook.entries()
        .map((id, entry) => (id, entry.eruption()?.start else 0))
        .max_by(each => each.1)
      else return
    _ = match event {
      :erupts => notebook.write(now, notebook.next_id(), seen(now, length: 30))
      :corrected(minutes, is_later) =>
        notebook.write(now, id, seen(if is_later { last + minutes } else { last - minutes }))
      :crossed_out => if last > 1600 { notebook.write(now, id, none) }
    } catch _ {
      continue
    }

    // A window that's late with no eruption yet is counted for the wait that's still going on.
    counted = scores_of(notebook).filter(score => score.verdict is :hit | :early | :late)
    expect Set.of(counted.map(score => score.next?.start else 0)).size == counted.size
  }
}

test "a second window is scored if the first wasn't, and otherwise only keeps a reason not to be" {
  (next, verdicts): (Entry, List<Verdict>) = each(
    (seen(1690), [:hit, :second_window]),
    (seen(1694, give_or_take: 1), [:too_close, :hit]),
    (seen(1687, give_or_take: 1), [:hit, :too_close]),
  )

  // The first window is from 1686 to 1694, and the second from 1687 to 1697.
  var notebook = steady_notebook()
  notebook.write(1686, 9, seen(1602, length: 255))
  for entry in [next, watched(1600, 1700)] { notebook.write(1700, notebook.next_id(), entry) }
  expect scores_of(notebook)[..2].map(score => score.verdict) == verdicts
}
