// What the notebook has learned about a geyser: where short ends and long begins, and the wait that
// follows each.
import ./entries { Eruption, Evidence }
import ./gaps { Gap }
import ./kinds { Kind }

pub const waits_needed = 3

// A geyser's habits drift, so only this many of the latest waits of each kind are used.
pub const waits_remembered = 60

// The wait that follows one kind of eruption, in minutes, and how many waits it was learned from.
pub data Rhythm { shortest: Int, usual: Int, longest: Int, waits: Int }
  where 1 <= shortest <= usual <= longest

// The range takes in the middle nine tenths of the waits, and a margin on each side. A few waits
// say little about the extremes, so the margin starts wide and narrows as more are seen.
pub fn Rhythm.of(waits: [Int]) -> Rhythm? {
  proved require every wait in waits { wait >= 1 }
  claim (result is none) == (waits.size < 3)
  claim if result is some(rhythm) { waits.has(rhythm.usual) and rhythm.waits == waits.size }
  claim if result is some(rhythm) {
    10 * waits.count(wait => rhythm.shortest <= wait <= rhythm.longest) >= 9 * waits.size
  }

  claim if result is some(rhythm) { is_range_of(rhythm, waits) }

  if waits.size < waits_needed { return none }
  sorted = waits.sorted()
  outliers = sorted.size / 20
  (low, high) = (sorted[outliers], sorted[sorted.size - 1 - outliers])
  proof rank_is_place(waits, outliers)
  proof rank_is_place(waits, sorted.size / 2)
  proof rank_is_place(waits, sorted.size - 1 - outliers)
  margin = max((2 * (high - low)).ceil_div(sorted.size), 2)
  Rhythm {
    shortest: max(low - margin, 1),
    usual: sorted[sorted.size / 2],
    longest: high + margin,
    waits: sorted.size,
  }
}

// Each end is one of the waits, with a twentieth of them beyond it, and then the margin. The usual
// wait has half of them on each side.
pub spec fn is_range_of(rhythm: Rhythm, waits: [Int]) -> Bool {
  twentieth = waits.size / 20
  rhythm.waits == waits.size
    and has_rank(rhythm.usual, waits.size / 2, waits)
    and any low in waits {
      has_rank(low, twentieth, waits) and any high in waits {
        margin = max((2 * (high - low)).ceil_div(waits.size), 2)
        has_rank(high, waits.size - 1 - twentieth, waits)
          and rhythm.shortest == max(low - margin, 1)
          and rhythm.longest == high + margin
      }
    }
}

// With the waits lined up from the shortest, this one could have `rank` of them ahead of it.
pub spec fn has_rank(wait: Int, rank: Int, waits: [Int]) -> Bool {
  waits.count(other => other < wait) <= rank < waits.count(other => other <= wait)
}

proof fn rank_is_place(waits: [Int], place: Int) {
  require 0 <= place < waits.size
  claim waits.has(waits.sorted()[place]) and has_rank(waits.sorted()[place], place, waits)
}

// The minutes in the last 60 of these waits that followed this kind of eruption.
pub spec fn latest_after(kind: Kind, waits: [Gap], cut: Int?) -> [Int] {
  minutes = waits
    .filter(gap => kind == :unsorted or kinds.kind_of(gap.before, cut) == kind)
    .map(gap => gap.after.start - gap.before.start)
  minutes[max(minutes.size - 60, 0)..]
}

pub type Pattern {
  pub readonly cut: Int?,
  pub readonly waits: List<Gap>,
  after_short: Rhythm?,
  after_long: Rhythm?,
  after_any: Rhythm?,
}

pub fn Pattern.learn(evidence: Evidence) -> Pattern {
  claim result.waits == gaps.certain_waits(evidence)
  claim result.cut == kinds.find_cut(evidence.eruptions)

  // Each rhythm is a function of those waits, and of nothing else but the cut.
  claim every kind: Kind {
    result.rhythm(kind) == rhythm_after(kind, result.waits, result.cut)
  }

  cut = kinds.find_cut(evidence.eruptions)
  waits = gaps.certain_waits(evidence)
  Pattern {
    cut,
    after_short: rhythm_after(:short, waits, cut),
    after_long: rhythm_after(:long, waits, cut),
    after_any: rhythm_after(:unsorted, waits, cut),
    waits,
  }
}

pub fn Pattern.kind_of(self, eruption: Eruption) -> Kind { kinds.kind_of(eruption, @cut) }

pub fn Pattern.rhythm(self, kind: Kind) -> Rhythm? {
  match kind {
    :short => @after_short
    :long => @after_long
    :unsorted => @after_any
  }
}

// The mean of the latest waits, whatever they followed. It's 0 if there are none.
pub fn Pattern.average_wait(self) -> Int {
  latest = @waits[max(@waits.size - waits_remembered, 0)..]
  latest.sum(gap => gap.minutes()) / max(latest.size, 1)
}

// How many more certain waits it will take to predict after this kind of eruption.
pub fn Pattern.waits_missing(self, kind: Kind) -> Int {
  max(waits_needed - @waits.count(gap => follows(gap, kind, @cut)), 0)
}

// An unsorted eruption could have been of either kind, so every wait says something about it.
fn follows(gap: Gap, kind: Kind, cut: Int?) -> Bool {
  kind == :unsorted or kinds.kind_of(gap.before, cut) == kind
}

fn rhythm_after(kind: Kind, waits: [Gap], cut: Int?) -> Rhythm? {
  proved require every gap in waits { gap.minutes() >= 1 }
  claim if result is some(rhythm) {
    any gap in waits { follows(gap, kind, cut) and rhythm.usual == gap.minutes() }
  }

  claim (result is none) == (latest_after(kind, waits, cut).size < 3)
  claim if result is some(rhythm) { is_range_of(rhythm, latest_after(kind, waits, cut)) }

  minutes = waits.filter(gap => follows(gap, kind, cut)).map(gap => gap.minutes())
  Rhythm.of(minutes[max(minutes.size - waits_remembered, 0)..])
}
