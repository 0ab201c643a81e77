// Sorts eruptions into short and long ones. Nothing is assumed about a geyser: the line between the
// two comes from its own lengths, and there's no line unless two clear groups stand out among them.
import ./bunches { are_clear_groups, fringe, longest, middle, smallest_group }
import ./entries { Eruption }
import ./peaks
import ./rounding { Rounding }

// An eruption is unsorted if nobody timed it, or if its geyser has only one kind.
pub type Kind = short | long | unsorted

// `cut` is the length in seconds from which an eruption is long.
pub fn kind_of(eruption: Eruption, cut: Int?) -> Kind {
  claim if (eruption.length, cut) is (some(length), some(line)) {
    result == if length >= line { :long } else { :short }
  } else {
    result == :unsorted
  }

  length = eruption.length else return :unsorted
  if length < (cut else return :unsorted) { :short } else { :long }
}

// The length in seconds from which an eruption is long, if the geyser has two kinds.
pub fn find_cut(eruptions: [Eruption]) -> Int? {
  // An odd length or two are never a kind of their own.
  claim if result is some(cut) {
    lengths_of(eruptions).count(length => length < cut) >= 3
      and lengths_of(eruptions).count(length => length >= cut) >= 3
  }

  claim if result is some(cut) { is_halfway(cut, lengths_of(eruptions)) }

  noted = eruptions.filter_map(eruption => eruption.length).map(length => Int(length)).sorted()
  rough = try rough_cut(noted)

  // It has to fall between two lengths as they were noted.
  prove every at in 1..noted.size {
    if noted[at - 1] < noted[at] {
      is_split_at(noted[at] - jump_at(at, noted) / 2, at, lengths_of(eruptions))
    }
  } by {
    splits_at_jump(lengths_of(eruptions), noted, at, noted[at] - jump_at(at, noted) / 2)
  }

  cut_at_biggest_jump(noted, (short, long) => longest(short) < rough <= long[0])
}

spec fn lengths_of(eruptions: [Eruption]) -> [Int] {
  eruptions.filter_map(eruption => eruption.length).map(length => Int(length))
}

// The cut is halfway from the longest short length to the shortest long one, rounded up.
spec fn is_halfway(cut: Int, lengths: [Int]) -> Bool {
  any short in lengths {
    any long in lengths {
      short < cut <= long
        and cut == (short + long).ceil_div(2)
        and every length in lengths { length <= short or long <= length }
    }
  }
}

spec fn is_split_at(cut: Int, at: Int, lengths: [Int]) -> Bool {
  lengths.count(length => length < cut) == at
    and lengths.count(length => length >= cut) == lengths.size - at
    and is_halfway(cut, lengths)
}

proof fn splits_at_jump(lengths: [Int], sorted: [Int], at: Int, cut: Int) {
  require sorted == lengths.sorted() and 1 <= at < sorted.size and sorted[at - 1] < sorted[at]
  require cut == sorted[at] - jump_at(at, sorted) / 2
  claim is_split_at(cut, at, lengths)

  prove sorted[..at].count(length => length < cut) == at
  prove sorted[at..].count(length => length < cut) == 0
}

// The cut depends on the lengths alone, and not on their order, their times or untimed eruptions.
pub proof fn only_lengths_count(these: [Eruption], those: [Eruption]) {
  require is_permutation(lengths_of(these), lengths_of(those))
  claim if find_cut(these) returns one {
    if find_cut(those) returns other { one == other }
  }

  prove lengths_of(these).sorted() == lengths_of(those).sorted()
}

// A length that parts the two kinds, allowing for the way that the lengths were rounded.
fn rough_cut(noted: [Int]) -> Int? {
  rounding = Rounding.shown_by(noted) else return cut_among(noted)
  cut = cut_among(rounding.undo(noted))
  if not rounding.step.blurs_peaks { return cut }
  peaks.better_cut(noted, rounding.step.seconds, cut) else cut
}

// The cut goes between the two bunches that hold the most eruptions, and a tie goes to the shorter.
fn cut_among(lengths: [Int]) -> Int? {
  found = bunches.find(lengths)
  var fullest = List<Int>()
  for bunch in found.sorted_by(bunch => -bunch.size) {
    if not fullest.is_empty() and cut_between(fullest, bunch, lengths, found) is some(cut) {
      return cut
    }

    // Bunches that can't be told apart are one kind.
    fullest = (fullest + bunch).sorted()
  }

  // A few lengths can be too loose to make a bunch, and still be clearly apart from the rest.
  cut_between_clear_groups(lengths, found, _ => true)
}

// The lengths beyond the two bunches are left out, so they have no say in the cut.
fn cut_between(one: [Int], other: [Int], lengths: [Int], bunches: [List<Int>]) -> Int? {
  (short, long) = if middle(one) < middle(other) { (one, other) } else { (other, one) }
  kept = lengths.filter(length => short[0] <= length <= longest(long))

  // With nothing between two bunches, a length at the edge of one may belong to the other.
  is_empty_between = kept.size == short.size + long.size
  (low, high) = if is_empty_between {
    (middle(short), middle(long))
  } else {
    (longest(short), long[0])
  }

  cut = cut_between_clear_groups(kept, bunches, first_long => low < first_long <= high)
  if cut is not none or not are_clear_groups(short, long) { return cut }

  // The two are clear, and it's only what lies between them, such as a third bunch, that isn't.
  cut_at_biggest_jump(kept, (_, above) => low < above[0] <= high)
}

// The biggest jump that leaves two clear groups, of those up to a length that `may_begin_long`
// allows.
fn cut_between_clear_groups(
  lengths: [Int],
  bunches: [List<Int>],
  may_begin_long: fn(Int) -> Bool,
) -> Int? {
  cut = try cut_at_biggest_jump(
    lengths,
    (below, above) => may_begin_long(above[0]) and are_clear_groups(below, above),
  )

  // A group's width leaves out a quarter at each end, so it can look narrower for taking in the
  // edge of a bunch. That bunch is then kept whole, unless its own biggest jump beats the gaps
  // beside it.
  bunch = bunches.first_where(each => each[0] < cut <= longest(each)) else return cut
  (short, short_in_bunch) = (lengths.count(each => each < cut), bunch.count(each => each < cut))
  if short_in_bunch > fringe(short) and bunch.size - short_in_bunch > fringe(lengths.size - short) {
    return cut
  }

  cut_at_biggest_jump(lengths, (below, above) => {
    may_begin_long(above[0]) and bunch[0] <= above[0] and longest(below) <= longest(bunch)
  })
}

// Of the places that `may_cut` allows, this picks the one with the biggest jump in length. Of
// jumps that tie, it takes the first.
fn cut_at_biggest_jump(lengths: [Int], may_cut: fn([Int], [Int]) -> Bool) -> Int? {
  claim if result is some(cut) {
    any at in 3..=lengths.size - 3 {
      jump_at(at, lengths) > 0
        and may_cut(lengths[..at], lengths[at..])
        and cut == lengths[at] - jump_at(at, lengths) / 2
        and every other in 3..=lengths.size - 3 {
          (jump_at(other, lengths), at) <= (jump_at(at, lengths), other)
            or not may_cut(lengths[..other], lengths[other..])
        }
    }
  } else {
    every at in 3..=lengths.size - 3 {
      jump_at(at, lengths) <= 0 or not may_cut(lengths[..at], lengths[at..])
    }
  }

  var cut: Int? = none, biggest_jump = 0
  spec var best = 0
  for first_long in smallest_group..lengths.size - smallest_group + 1 {
    invariant if cut is none { biggest_jump == 0 and best == 0 } else { biggest_jump > 0 }
    invariant if cut is some(found) {
      3 <= best < first_long
        and biggest_jump == jump_at(best, lengths)
        and may_cut(lengths[..best], lengths[best..])
        and found == lengths[best] - biggest_jump / 2
    }

    invariant every at in 3..first_long {
      (jump_at(at, lengths), best) <= (biggest_jump, at)
        or not may_cut(lengths[..at], lengths[at..])
    }

    jump = lengths[first_long] - lengths[first_long - 1]
    if jump > biggest_jump and may_cut(lengths[..first_long], lengths[first_long..]) {
      biggest_jump = jump
      spec best = first_long
      cut = lengths[first_long] - jump / 2
    }
  }

  cut
}

spec fn jump_at(at: Int, lengths: [Int]) -> Int { lengths[at] - lengths[at - 1] }
