// Volunteers often round their lengths, which piles them up a step apart. Each pile would pass for
// a tight bunch, and every jump would be the same. This finds the piles, and spreads them out
// again. Every list of lengths here is sorted.
import ./bunches { count_under, smallest_group }

// How a pile is spread over its step. A heaped one keeps a double share at its own length.
pub type Spread = even | heaped

// The steps that lengths are rounded to. Whole minutes aren't here, since spreading those out again
// runs real kinds together.
//
// A length is a pile if it has `shares` times its share of those that would round to it. Five
// seconds have only five shares to give, and a heap within them would still pass for a tight bunch.
// A step that `blurs_peaks` is so wide that spreading it out can run two close kinds together.
pub table Step    | seconds: Int | shares: Int | spread: Spread | blurs_peaks: Bool {
  five_seconds    | 5            | 3           | :even          | false
  ten_seconds     | 10           | 6           | :heaped        | false
  fifteen_seconds | 15           | 6           | :heaped        | false
  half_minute     | 30           | 6           | :heaped        | true
}

// `piles` has how many eruptions there are of each length that was rounded to.
pub type Rounding { pub readonly step: Step, piles: Map<Int, Int> }

// The rounding that the lengths show most signs of, if any. A tie goes to the step that asks more
// of a pile, and then to the finer.
pub fn Rounding.shown_by(lengths: [Int]) -> Rounding? {
  runs = lengths.chunks_by(length => length)
  Step.all
    .map(step => Rounding { step, piles: find_piles(runs, step, lengths) })
    .filter(rounding => rounding.signs() > 0)
    .max_by(rounding => (rounding.signs(), rounding.step.shares, -rounding.step.seconds))
}

// The lengths with each pile spread out, so that the biggest jump is where the fewest are.
pub fn Rounding.undo(self, lengths: [Int]) -> List<Int> {
  var spread = List<Int>()
  for run in lengths.chunks_by(length => length) {
    is_pile = @piles.has(run[0])
    for index, length in run {
      spread.push(if is_pile { length + @step.offset(index, run.size) } else { length })
    }
  }

  spread.sort()
  spread
}

// How far from its pile's length to put this one of `count` eruptions.
fn Step.offset(self, index: Int, count: Int) -> Int {
  match @spread {
    :even => (2 * index + 1) * @seconds / (2 * count) - @seconds / 2
    :heaped => (index - count / 2) * @seconds / count
  }
}

// How many eruptions have a match in the pile that's one step longer. It takes two such pairs of
// piles to show rounding, since one may well be two kinds. A pair of lone strays shows nothing.
fn Rounding.signs(self) -> Int {
  var matches = List<Int>()
  for length, count in @piles {
    next = @piles.get(length + @step.seconds) else continue
    if count + next >= smallest_group { matches.push(min(count, next)) }
  }

  if matches.size < 2 { 0 } else { matches.sum() }
}

// Each run holds all the lengths that are the same.
fn find_piles(runs: [[Int]], step: Step, lengths: [Int]) -> Map<Int, Int> {
  var piles = Map<Int, Int>()
  for run in runs {
    (length, count) = (run[0], run.size)
    if length % step.seconds != 0 { continue }

    // A tight bunch that was timed to the second has plenty of lengths just beside this one too.
    beside = count_from(length - 1, 3, lengths) - count
    if beside >= max(count, smallest_group) { continue }
    nearby = count_from(length - step.seconds / 2, step.seconds, lengths)
    if step.seconds * count >= step.shares * nearby { piles[length] = count }
  }

  piles
}

fn count_from(lowest: Int, seconds: Int, lengths: [Int]) -> Int {
  count_under(lowest + seconds, lengths) - count_under(lowest, lengths)
}
