// Two close kinds run together once widely rounded lengths are spread out. They can still show as
// two peaks among the lengths as they were noted. Every list of lengths here is sorted.
import ./bunches { count_under, is_noticeable, longest }

// Fewer eruptions than this can stand above their neighbors by chance.
const smallest_peak = 5

// A second peak is at least this percent of the tallest, since a bump in one kind's tail is no
// peak.
const lowest_peak = 25

// The dip between them is at most this percent of the second.
const highest_dip = 75

// The cut between two peaks, if there's one that should take the place of `cut`. Where the kinds
// ran together, that sets only strays apart, so a second peak wins if it has more eruptions than
// those.
pub fn better_cut(lengths: [Int], step: Int, cut: Int?) -> Int? {
  below = count_under(cut else 0, lengths)
  set_apart = min(below, lengths.size - below)
  cut_at_dip(lengths, step, max(set_apart + 1, smallest_peak))
}

// Piles the lengths up by `step` seconds, and cuts at the dip between the tallest pile and a second
// peak of at least `fewest`. The dip's own eruptions go with the tallest.
fn cut_at_dip(lengths: [Int], step: Int, fewest: Int) -> Int? {
  var piles = List.filled(pile_of(longest(lengths), step) + 1, 0)
  for length in lengths { piles[pile_of(length, step)] += 1 }
  by_height = List.filled_by(piles.size, at => at).sorted_by(at => -piles[at])
  tallest = by_height[0]
  for peak in by_height[1..] {
    if piles[peak] < fewest or 100 * piles[peak] < lowest_peak * piles[tallest] { break }
    (short, long) = (min(tallest, peak), max(tallest, peak))
    dip = List.filled_by(long - short - 1, at => short + 1 + at).min_by(at => piles[at])
      else continue
    if 100 * piles[dip] <= highest_dip * piles[peak] and is_noticeable(long - short, long) {
      return step * dip + if peak < tallest { -step / 2 } else { step / 2 }
    }
  }

  none
}

fn pile_of(length: Int, step: Int) -> Int { (length + step / 2) / step }
