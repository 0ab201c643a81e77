// Says what probably happened in each gap, and when any eruptions that nobody saw took place.
import ./entries { Evidence }
import ./gaps { Gap }
import ./pattern { Pattern, Rhythm }
import ./spans { Span, covers }

// Beyond this many waits, the errors add up to more than a whole wait, and a count means nothing.
const most_missed = 24

pub type Reading =
  | certain  // It was watched throughout.
  | rough  // It was watched, but its times are too approximate to learn from.
  | probably_single  // It wasn't all watched, but is no longer than one wait.
  | hides(minutes: List<Int>)  // It probably hides an eruption at about each of these times.
  | unexplained  // It's too long for one wait, and no unseen eruption fits the unwatched time.
  | unknown  // The gap is very long, or the geyser's waits haven't been learned yet.

pub data ReadGap { gap: Gap, unwatched_minutes: Int, reading: Reading }

pub fn ReadGap.missed(self) -> List<Int> {
  if @reading is :hides(minutes) { minutes } else { [] }
}

pub fn read_all(evidence: Evidence, pattern: Pattern) -> List<ReadGap> {
  claim result.size == gaps.all(evidence).size
  claim every read in result {
    if read.reading == :certain { gaps.is_single_wait(read.gap, evidence) }
  }

  claim every read in result {
    every minute in read.missed() {
      not covers(evidence.watches, minute) and read.gap.before.start < minute < read.gap.after.start
    }
  }

  // Two unseen eruptions are never put much closer together than any that were watched.
  claim every read in result { is_spaced_like(read.missed(), pattern.waits) }

  gaps.all(evidence).map(gap => ReadGap {
    gap,
    unwatched_minutes: spans.unwatched(gap.widest(), evidence.watches).sum(part => part.minutes()),
    reading: read_gap(gap, evidence.watches, pattern),
  })
}

fn read_gap(gap: Gap, watches: [Span], pattern: Pattern) -> Reading {
  claim (result == :certain) == (gap.is_watched(watches) and not gap.is_rough())
  claim if result is :hides(minutes) {
    not minutes.is_empty() and every minute in minutes { is_hidden(minute, gap, watches) }
  }

  claim if result is :hides(minutes) { is_spaced_like(minutes, pattern.waits) }

  if gap.is_watched(watches) {
    return if gap.is_rough() { :rough } else { :certain }
  }

  later = pattern.rhythm(:unsorted) else return :unknown
  first = pattern.rhythm(pattern.kind_of(gap.before)) else later
  quickest = pattern.waits.map(wait => wait.minutes()).min() else panic("a rhythm has waits")
  (first_wait, later_wait) = (believable(first, quickest), believable(later, quickest))
  if gap.after.earliest() - gap.before.latest() < first_wait.to { return :probably_single }

  (rest, average) = (gap.minutes() - first.usual, pattern.average_wait())
  if rest > most_missed * average { return :unknown }

  // The count that best suits the gap's length is tried first.
  chances = find_chances(gap, watches, first_wait, later_wait)
  counts = List.filled_by(chances.size, index => index + 1)
  for count in counts.sorted_by(count => (rest - count * average).abs()) {
    if trace_back(chances[..count], gap, first.usual, later_wait) is some(minutes) {
      return :hides(minutes)
    }
  }

  // No run of believable waits fits, as when a watcher sat through an unusually long one.
  minutes = fill_long_holes(gap, watches, first.usual, average, later_wait.from)
  if minutes.is_empty() { :unexplained } else { :hides(minutes) }
}

// Unwatched time that's two waits long hides eruptions, whatever happened on either side of it.
// They're put an average wait apart, and one that's overdue comes as soon as nobody is looking.
fn fill_long_holes(
  gap: Gap,
  watches: [Span],
  usual_first_wait: Int,
  average: Int,
  shortest: Int,
) -> List<Int> {
  require shortest >= 1
  claim every minute in result { is_hidden(minute, gap, watches) }
  claim every index in 1..result.size { result[index] - result[index - 1] >= shortest }

  var minutes = List<Int>(), due = gap.before.start + usual_first_wait
  holes = spans.unwatched(inside_of(gap), watches)
  for hole in holes {
    invariant every at in 1..minutes.size { minutes[at] - minutes[at - 1] >= shortest }
    invariant if minutes.last() is some(last) { last + shortest <= due }

    if hole.minutes() < 2 * max(usual_first_wait, average) { continue }
    due = max(due, hole.from)
    while due < hole.to and due + shortest <= gap.after.start {
      invariant hole.from <= due
      invariant if minutes.last() is some(last) { last + shortest <= due }

      prove covers(holes, due)
      minutes.push(due)
      due += max(average, shortest)
    }
  }

  minutes
}

// The minutes that are certainly between the gap's two eruptions.
fn inside_of(gap: Gap) -> Span {
  Span { from: gap.before.latest() + 1, to: gap.after.earliest() }
}

spec fn is_hidden(minute: Int, gap: Gap, watches: [Span]) -> Bool {
  not covers(watches, minute) and gap.before.latest() < minute < gap.after.earliest()
}

spec fn is_spaced_like(minutes: [Int], waits: [Gap]) -> Bool {
  every index in 1..minutes.size {
    apart = minutes[index] - minutes[index - 1]
    any wait in waits { 4 * apart >= 3 * (wait.after.start - wait.before.start) }
  }
}

// The waits that wouldn't be a surprise, which is a little more than a posted window allows. While
// few are known, a window's margin can reach down to nothing, so the quickest sets a floor.
fn believable(rhythm: Rhythm, quickest: Int) -> Span {
  Span {
    from: max(rhythm.shortest * 9 / 10, (3 * quickest).ceil_div(4)),
    to: rhythm.longest * 11 / 10 + 1,
  }
}

// The minutes at which the first unseen eruption could have come, then the second, and so on. Each
// has to be unwatched, and a believable wait after the one before.
fn find_chances(gap: Gap, watches: [Span], first_wait: Span, later_wait: Span) -> List<List<Span>> {
  claim every chance in result {
    every minute: Int {
      if covers(chance, minute) { is_hidden(minute, gap, watches) }
    }
  }

  inside = inside_of(gap)
  holes = spans.unwatched(inside, watches)

  // If it was overdue when the last watcher left, it most likely played soon afterward.
  var first = Span { from: gap.before.earliest(), to: inside.from }.delayed_by(first_wait)
  if holes.first() is some(hole) { first.to = max(first.to, hole.from + first_wait.minutes()) }

  var chances = List<List<Span>>(), due: List<Span> = [first]
  for _ in 0..most_missed {
    chance = spans.shared(inside, holes, due)
    if chance.is_empty() { break }
    due = chance.map(span => span.delayed_by(later_wait))
    chances.push(chance)
  }

  chances
}

// Picks a minute from each chance, working back from the eruption that ended the gap, and keeping
// the waits as even as it can. It's none if that eruption is no believable wait after the last.
fn trace_back(chances: [List<Span>], gap: Gap, usual_first_wait: Int, wait: Span) -> List<Int>? {
  claim if result is some(minutes) {
    minutes.size == chances.size and every minute in minutes {
      any chance in chances { covers(chance, minute) }
    }
  }

  claim if result is some(minutes) {
    every index in 1..minutes.size { minutes[index] - minutes[index - 1] >= wait.from }
  }

  first_due = gap.before.start + usual_first_wait
  var minutes = List<Int>(), next = gap.after.start, leeway: Int = gap.after.give_or_take
  for index, chance in reverse chances {
    invariant if minutes.first() is some(minute) { next == minute and leeway == 0 }

    allowed = Span { from: next - leeway - wait.to + 1, to: next + leeway - wait.from + 1 }
    ideal = first_due + (next - first_due) * index / (index + 1)
    (next, leeway) = (try spans.nearest(ideal, chance, allowed), 0)
    minutes.insert(0, next)
  }

  minutes
}
