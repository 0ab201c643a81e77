// Finds the bunches among a geyser's lengths, and says when two groups are clearly apart. Every
// list of lengths here is sorted. The ratios are rules of thumb, which kinds.tests tries on drawn
// notebooks.

// Fewer lengths than this are strays.
pub const smallest_group = 3

// It takes about this many lengths to show how wide a bunch really is.
const sure_of_width = 30

// Groups are clearly apart when their middles are this many widths from each other.
const widths_apart = 3

// Each of these is a share of a length, as one part in so many.
const noticeable_difference = 4  // A watcher can tell two lengths that differ by this much.
const ordinary_variation = 7     // One kind varies by this much, however narrow it looks so far.
const real_gap = 12              // A smaller gap between a few lengths is there by chance.

// Gathers lengths into bunches, from the shortest to the longest, and leaves out strays. Each pass
// joins neighbors from twice as far apart, so that a bunch is whole before it's compared with the
// next.
pub fn find(lengths: [Int]) -> List<List<Int>> {
  if lengths.is_empty() { return [] }
  typical = middle(lengths)
  var groups = lengths.chunks_by(length => length).map(same => same.list()), reach = 1
  while reach <= longest(lengths) {
    var joined = List<List<Int>>()
    for next in take groups {
      var group = next
      while joined.last() is some(before)
          and middle(group) - middle(before) <= reach
          and belong_together(before, group, typical) {
        group = joined.remove(joined.size - 1) + group
      }

      joined.push(group)
    }

    groups = joined
    reach *= 2
  }

  groups.filter(group => group.size >= smallest_group and not is_scattered(group, typical))
}

// Whether two neighboring groups are parts of one bunch.
fn belong_together(short: [Int], long: [Int], typical: Int) -> Bool {
  (distance, gap) = (middle(long) - middle(short), long[0] - longest(short))
  (bigger, smaller) = if short.size >= long.size { (short, long) } else { (long, short) }

  // Twice as long is another bunch, or else a wide spread of strays would swallow a real one.
  if distance >= middle(short) { return false }
  if distance <= widths_apart * width(bigger) { return true }
  if is_under(distance, ordinary_variation, middle(long)) { return true }

  // Small groups can look narrow by chance, so they also need a gap between them.
  if bigger.size < sure_of_width and is_under(gap, real_gap, long[0]) { return true }

  // A length or two show no width at all. They join if they're too near for a watcher to notice
  // in a typical eruption, and less than halfway to twice as long.
  smaller.size < smallest_group
    and distance < min(typical / noticeable_difference, middle(short) / 2)
}

// Late presses can trail out beyond the typical length, in a group that's wide for its own length
// and isn't clear of the typical one. That's no bunch, however many it holds.
fn is_scattered(group: [Int], typical: Int) -> Bool {
  group[0] > typical
    and is_noticeable(width(group), middle(group))
    and not is_clear(middle(group) - typical, width(group))
}

// The groups have to be much further apart than either is wide, and by enough for a watcher to
// notice. Going by the middle of each means that a mistyped length hardly counts.
pub fn are_clear_groups(short: [Int], long: [Int]) -> Bool {
  distance = middle(long) - middle(short)
  is_clear(distance, max(width(short), width(long))) and is_noticeable(distance, middle(long))
}

fn is_clear(distance: Int, breadth: Int) -> Bool { distance >= widths_apart * breadth }

pub fn is_noticeable(difference: Int, length: Int) -> Bool {
  not is_under(difference, noticeable_difference, length)
}

// Whether `part` is less than this share of `length`.
fn is_under(part: Int, one_in: Int, length: Int) -> Bool { one_in * part < length }

pub fn middle(group: [Int]) -> Int { group[group.size / 2] }

pub fn longest(group: [Int]) -> Int { group[group.size - 1] }

pub fn count_under(limit: Int, lengths: [Int]) -> Int {
  lengths.partition_point(length => length < limit)
}

// How many of a group's lengths its width leaves out at each end, which is a quarter of them.
pub fn fringe(size: Int) -> Int { size / 4 }

// The distance across the middle half of a group.
fn width(group: [Int]) -> Int {
  group[group.size - 1 - fringe(group.size)] - group[fringe(group.size)]
}
