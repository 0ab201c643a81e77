// Sorts eruptions into short and long ones. Nothing is assumed about a geyser: the line between the
// two comes from its own lengths, and there's no line unless they fall into two clear groups.
import ./entries { Eruption }

// An eruption is unsorted if nobody timed it, or if its geyser has only one kind.
pub type Kind = short | long | unsorted

const smallest_group = 3

// `cut` is the length in seconds from which an eruption is long.
pub fn kind_of(eruption: Eruption, cut: Int?) -> Kind {
  length = eruption.length else return :unsorted
  if length < (cut else return :unsorted) { :short } else { :long }
}

// Of the places that leave two clear groups, this picks the one with the biggest jump in length.
pub fn find_cut(eruptions: [Eruption]) -> Int? {
  lengths = eruptions.filter_map(eruption => eruption.length).map(length => Int(length)).sorted()
  var cut: Int? = none, biggest_jump = 0
  for first_long in smallest_group..=lengths.size - smallest_group {
    jump = lengths[first_long] - lengths[first_long - 1]
    if jump > biggest_jump and are_clear_groups(lengths[..first_long], lengths[first_long..]) {
      biggest_jump = jump
      cut = lengths[first_long] - jump / 2
    }
  }

  cut
}

// The groups have to be much further apart than either is wide, and by enough for a watcher to
// notice. Going by the middle of each means that a mistyped length hardly counts.
fn are_clear_groups(short: [Int], long: [Int]) -> Bool {
  distance = middle(long) - middle(short)
  distance >= 3 * max(width(short), width(long)) and 4 * distance >= middle(long)
}

fn middle(sorted: [Int]) -> Int { sorted[sorted.size / 2] }

// The distance across the middle half of a group.
fn width(sorted: [Int]) -> Int {
  quarter = sorted.size / 4
  sorted[sorted.size - 1 - quarter] - sorted[quarter]
}
