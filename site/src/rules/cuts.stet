// Places the cut between short and long, once the bunches are known. It narrows down the zone in
// which the kinds part, and then cuts at the biggest jump there. Every list of lengths here is
// sorted.
import ./bunches { are_clear_groups, count_under, fringe, longest, middle, smallest_group }

// The cut may go in any jump between these lengths that takes in a second from `first` to `last`.
data Zone { lengths: [Int], first: Int, last: Int }

// The cut goes between the two bunches that hold the most eruptions, and a tie goes to the shorter.
pub fn between_fullest(lengths: [Int], bunches: [List<Int>]) -> Int? {
  var fullest = List<Int>()
  for bunch in bunches.sorted_by(bunch => -bunch.size) {
    if not fullest.is_empty()
        and where_bunches_part(fullest, bunch, lengths, bunches)?.biggest_jump() is some(cut) {
      return cut
    }

    // Bunches that can't be told apart are one kind.
    fullest = (fullest + bunch).sorted()
  }

  // A few lengths can be too loose to make a bunch, and still be clearly apart from the rest.
  anywhere = Zone { lengths, first: 0, last: Int.max_value() }
  anywhere.where_groups_part(bunches)?.biggest_jump()
}

// It's none if the two can't be told apart.
fn where_bunches_part(one: [Int], other: [Int], lengths: [Int], bunches: [List<Int>]) -> Zone? {
  (short, long) = if middle(one) < middle(other) { (one, other) } else { (other, one) }
  between = Zone.between(short, long, lengths)
  if between.where_groups_part(bunches) is some(narrower) { return narrower }

  // The two may be clear, though what lies between them, such as a third bunch, isn't.
  if are_clear_groups(short, long) { between } else { none }
}

// The lengths beyond the two bunches are left out, so they have no say in the cut.
fn Zone.between(short: [Int], long: [Int], all: [Int]) -> Zone {
  lengths = all[count_under(short[0], all)..count_under(longest(long) + 1, all)]

  // With nothing between two bunches, a length at the edge of one may belong to the other.
  if lengths.size == short.size + long.size {
    Zone { lengths, first: middle(short) + 1, last: middle(long) }
  } else {
    Zone { lengths, first: longest(short) + 1, last: long[0] }
  }
}

// The part of the zone where its lengths fall into two clear groups. That's the biggest jump that
// leaves two. If the jump only takes the fringe off a bunch, it's that bunch and the gaps beside
// it.
fn Zone.where_groups_part(self, bunches: [List<Int>]) -> Zone? {
  seam = try at_biggest_jump(@lengths, (below, above) => {
    @allows(below, above) and are_clear_groups(below, above)
  })

  match bunches.first_where(bunch => takes_fringe_off(bunch, seam, @lengths)) {
    some(bunch) => @narrowed_to(bunch[0], longest(bunch) + 1)
    none => @narrowed_to(seam, seam)
  }
}

// A group's width leaves out its fringes, so it can look clear while it holds a little of the next
// group's bunch.
fn takes_fringe_off(bunch: [Int], seam: Int, lengths: [Int]) -> Bool {
  (below, bunch_below) = (count_under(seam, lengths), count_under(seam, bunch))
  (above, bunch_above) = (lengths.size - below, bunch.size - bunch_below)
  min(bunch_below, bunch_above) > 0
    and (bunch_below <= fringe(below) or bunch_above <= fringe(above))
}

fn Zone.narrowed_to(self, first: Int, last: Int) -> Zone {
  Zone { lengths: @lengths, first: max(@first, first), last: min(@last, last) }
}

fn Zone.allows(self, below: [Int], above: [Int]) -> Bool {
  longest(below) < @last and @first <= above[0]
}

fn Zone.biggest_jump(self) -> Int? {
  at_biggest_jump(@lengths, (below, above) => @allows(below, above))
}

// Of the places that `may_cut` allows, this picks the one with the biggest jump in length. Of
// jumps that tie, it takes the first.
pub fn at_biggest_jump(lengths: [Int], may_cut: fn([Int], [Int]) -> Bool) -> Int? {
  claim if result is some(cut) {
    any at in 3..=lengths.size - 3 {
      jump_at(at, lengths) > 0
        and may_cut(lengths[..at], lengths[at..])
        and cut == lengths[at] - jump_at(at, lengths) / 2
        and every other in 3..=lengths.size - 3 {
          (jump_at(other, lengths), at) <= (jump_at(at, lengths), other)
            or not may_cut(lengths[..other], lengths[other..])
        }
    }
  } else {
    every at in 3..=lengths.size - 3 {
      jump_at(at, lengths) <= 0 or not may_cut(lengths[..at], lengths[at..])
    }
  }

  var cut: Int? = none, biggest_jump = 0
  spec var best = 0
  for first_long in smallest_group..lengths.size - smallest_group + 1 {
    invariant if cut is none { biggest_jump == 0 and best == 0 } else { biggest_jump > 0 }
    invariant if cut is some(found) {
      3 <= best < first_long
        and biggest_jump == jump_at(best, lengths)
        and may_cut(lengths[..best], lengths[best..])
        and found == lengths[best] - biggest_jump / 2
    }

    invariant every at in 3..first_long {
      (jump_at(at, lengths), best) <= (biggest_jump, at)
        or not may_cut(lengths[..at], lengths[at..])
    }

    jump = lengths[first_long] - lengths[first_long - 1]
    if jump > biggest_jump and may_cut(lengths[..first_long], lengths[first_long..]) {
      biggest_jump = jump
      spec best = first_long
      cut = lengths[first_long] - jump / 2
    }
  }

  cut
}

pub spec fn jump_at(at: Int, lengths: [Int]) -> Int { lengths[at] - lengths[at - 1] }
