import ./entries { Entry, Minute }
import ./helpers { seen, steady_day, watched }

// Reads the gap that follows the steady day's last eruption, which is a long one at minute 1600.
// One wait is believable from 77 to 103 minutes after it, and later ones from 44 to 111.
fn next_gap(entries: [Entry]) -> ReadGap {
  evidence = Evidence.of(steady_day() + entries)
  read_all(evidence, Pattern.learn(evidence)).last() else panic("the steady day has gaps")
}

test "a watched gap is certain, however long it is" {
  expect next_gap([seen(1780), watched(1600, 1780)]).reading == :certain
}

test "a watched gap with very approximate times is rough" {
  expect next_gap([seen(1690, give_or_take: 30), watched(1600, 1720)]).reading == :rough
}

test "an unwatched gap of the usual length is only probably one wait" {
  read = next_gap([seen(1690), watched(1650, 1690)])
  expect (read.reading, read.unwatched_minutes) == (:probably_single, 50)
  expect next_gap([seen(1703)]).reading == :probably_single
}

test "a gap of two waits hides an eruption at the usual time" {
  expect next_gap([seen(1765)]).missed() == [1690]
}

test "the missed eruption is moved into the time when nobody was there" {
  expect next_gap([seen(1765), watched(1600, 1697), watched(1720, 1765)]).missed() == [1697]
  expect next_gap([seen(1765), watched(1600, 1670), watched(1685, 1765)]).missed() == [1684]
}

test "nothing is inferred if the watcher was only away when no eruption was due" {
  expect next_gap([seen(1765), watched(1600, 1610), watched(1630, 1765)]).reading == :unexplained
  expect next_gap([seen(1765), watched(1600, 1740), watched(1750, 1765)]).reading == :unexplained
}

test "a night is filled with evenly spaced eruptions" {
  expect next_gap([seen(2065)]).missed() == [1690, 1765, 1840, 1915, 1990]
}

test "a visit in the night that saw nothing pushes the eruptions around it" {
  expect next_gap([seen(2065), watched(1825, 1860)]).missed() == [1690, 1757, 1824, 1915, 1990]
}

test "an eruption that was overdue when the watcher left is put just afterward" {
  expect next_gap([seen(1800), watched(1600, 1720)]).missed() == [1720]
}

test "a long wait that was watched doesn't empty the night beside it" {
  evening = [watched(1600, 1610), watched(1615, 1720)]
  expect next_gap(evening + [seen(2065)]).missed() == [1720, 1795, 1870, 1945, 2020]
  expect next_gap([watched(1945, 2065), seen(2065)]).missed() == [1690, 1765, 1840, 1915]
  expect next_gap([watched(1790, 1910), seen(2100)]).missed() == [1690, 1765, 1910, 1985]
}

test "a five-minute break hides one eruption at most, though few waits are known" {
  evidence = Evidence.of(
    [watched(1000, 1260), watched(1265, 1400)]
      + [1000, 1030, 1120, 1150, 1400].map(start => seen(Minute(start)))
  )
  expect read_all(evidence, Pattern.learn(evidence)).last()?.missed() == [1260]
}

test "no count is given for a break of days, or before the waits are known" {
  expect next_gap([seen(9000)]).reading == :unknown
  evidence = Evidence.of([seen(100), seen(300)])
  expect read_all(evidence, Pattern.learn(evidence)).map(read => read.reading) == [:unknown]
}

type Offset = Int where 0 <= it <= 700

// Whether unseen eruptions could lead from minute 1600 to `end` by believable waits. One that's
// overdue when the first watcher leaves may come in the next 27 minutes.
fn can_be_filled(end: Int, watches: [Span]) -> Bool {
  var chances = List<Int>(), first_unwatched: Int? = none
  for minute in 1601..end {
    if covers(watches, minute) { continue }
    left_at = first_unwatched else minute
    first_unwatched = left_at
    could_be_first = 1677 <= minute < max(1704, left_at + 27)
    if could_be_first or chances.any(before => 44 <= minute - before <= 111) {
      chances.push(minute)
    }
  }

  chances.any(last => 44 <= end - last <= 111)
}

test "missed eruptions are in order, and a believable wait apart wherever they can be" (
  length: Offset,
  visits: List<(Offset, u8)>,
) {
  end = Minute(1800 + length)
  watches =
    visits.map(((at, minutes)) => watched(Minute(1600 + at), Minute(1600 + at + minutes / 4)))
  times = next_gap(watches + [seen(end)]).missed() + [end]
  waits = List.filled_by(times.size - 1, index => times[index + 1] - times[index])
  expect waits.all(wait => wait >= 44)
  if can_be_filled(end, Evidence.of(watches).watches) {
    expect not waits.is_empty() and waits.all(wait => wait <= 111)
  }
}

test "whatever else was watched, twice the longest wait never goes unwatched and hides nothing" (
  length: Offset,
  visits: List<(Offset, u8)>,
) {
  end = Minute(1800 + length)
  watches = visits.map(((at, minutes)) => Span { from: 1600 + at, to: 1600 + at + minutes })
  missed = next_gap(watches.map(span => watched(Minute(span.from), Minute(span.to))) + [seen(end)])
    .missed()
  var empty_minutes = 0
  for minute in 1601..end {
    is_empty = not covers(watches, minute) and not missed.has(minute)
    empty_minutes = if is_empty { empty_minutes + 1 } else { 0 }
    expect empty_minutes < 2 * 92
  }
}
