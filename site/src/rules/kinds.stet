// Sorts eruptions into short and long ones. Nothing is assumed about a geyser: the line between the
// two comes from its own lengths, and there's no line unless two clear groups stand out among them.
// The code calls that line the cut, since a notebook has lines too. `estimate_cut` gives the steps.
import ./bunches { longest }
import ./cuts { jump_at }
import ./entries { Eruption }
import ./peaks
import ./rounding { Rounding }

// An eruption is unsorted if nobody timed it, or if its geyser has only one kind.
pub type Kind = short | long | unsorted

// `cut` is the length in seconds from which an eruption is long.
pub fn kind_of(eruption: Eruption, cut: Int?) -> Kind {
  claim if (eruption.length, cut) is (some(length), some(line)) {
    result == if length >= line { :long } else { :short }
  } else {
    result == :unsorted
  }

  length = eruption.length else return :unsorted
  if length < (cut else return :unsorted) { :short } else { :long }
}

// The length in seconds from which an eruption is long, if the geyser has two kinds.
pub fn find_cut(eruptions: [Eruption]) -> Int? {
  // An odd length or two are never a kind of their own.
  claim if result is some(cut) {
    lengths_of(eruptions).count(length => length < cut) >= 3
      and lengths_of(eruptions).count(length => length >= cut) >= 3
  }

  claim if result is some(cut) { is_halfway(cut, lengths_of(eruptions)) }

  noted = eruptions.filter_map(eruption => eruption.length).map(length => Int(length)).sorted()
  estimate = try estimate_cut(noted)

  // The cut is halfway between the two noted lengths on either side of the estimate.
  prove every at in 1..noted.size {
    if noted[at - 1] < noted[at] {
      is_split_at(noted[at] - jump_at(at, noted) / 2, at, lengths_of(eruptions))
    }
  } by {
    splits_at_jump(lengths_of(eruptions), noted, at, noted[at] - jump_at(at, noted) / 2)
  }

  cuts.at_biggest_jump(noted, (short, long) => longest(short) < estimate <= long[0])
}

// A length that parts the two kinds, found in four steps.
fn estimate_cut(noted: [Int]) -> Int? {
  // 1. Lengths that were rounded are spread out again.
  rounded = Rounding.shown_by(noted)
  lengths: [Int] = rounded?.undo(noted) else noted

  // 2. They're gathered into bunches.
  found = bunches.find(lengths)

  // 3. The cut goes between the two fullest.
  cut = cuts.between_fullest(lengths, found)

  // 4. If spreading them out ran two close kinds together, it goes between their peaks.
  if rounded?.step is some(step) and step.blurs_peaks {
    return peaks.better_cut(noted, step.seconds, cut) else cut
  }

  cut
}

spec fn lengths_of(eruptions: [Eruption]) -> [Int] {
  eruptions.filter_map(eruption => eruption.length).map(length => Int(length))
}

// The cut is halfway from the longest short length to the shortest long one, rounded up.
spec fn is_halfway(cut: Int, lengths: [Int]) -> Bool {
  any short in lengths {
    any long in lengths {
      short < cut <= long
        and cut == (short + long).ceil_div(2)
        and every length in lengths { length <= short or long <= length }
    }
  }
}

spec fn is_split_at(cut: Int, at: Int, lengths: [Int]) -> Bool {
  lengths.count(length => length < cut) == at
    and lengths.count(length => length >= cut) == lengths.size - at
    and is_halfway(cut, lengths)
}

proof fn splits_at_jump(lengths: [Int], sorted: [Int], at: Int, cut: Int) {
  require sorted == lengths.sorted() and 1 <= at < sorted.size and sorted[at - 1] < sorted[at]
  require cut == sorted[at] - jump_at(at, sorted) / 2
  claim is_split_at(cut, at, lengths)

  prove sorted[..at].count(length => length < cut) == at
  prove sorted[at..].count(length => length < cut) == 0
}

// The cut depends on the lengths alone, and not on their order, their times or untimed eruptions.
pub proof fn only_lengths_count(these: [Eruption], those: [Eruption]) {
  require is_permutation(lengths_of(these), lengths_of(those))
  claim if find_cut(these) returns one {
    if find_cut(those) returns other { one == other }
  }

  prove lengths_of(these).sorted() == lengths_of(those).sorted()
}
