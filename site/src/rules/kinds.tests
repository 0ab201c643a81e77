import random
import ./entries { Seconds }

fn cut_for(lengths: [Seconds]) -> Int? {
  find_cut(lengths.map(length => Eruption { start: 0, length }))
}

fn times(count: Int, length: Seconds) -> List<Seconds> { List.filled(count, length) }

test "the cut is halfway between the longest short eruption and the shortest long one" {
  expect cut_for([250, 110, 270, 120, 240, 130]) == 185
}

test "each group needs three eruptions" {
  expect cut_for([]) is none
  expect cut_for([110, 120, 240, 250, 260, 270]) is none
}

test "lengths that are evenly spread, or all much the same, make one kind" {
  expect cut_for([100, 120, 140, 160, 180, 200, 220, 240, 260, 280]) is none
  expect cut_for([240, 240, 240, 240, 240, 240]) is none
  expect cut_for([240, 240, 240, 250, 250, 250]) is none
}

test "a length that was typed ten times too long doesn't move the cut" {
  expect cut_for([110, 120, 130, 240, 250, 260, 270, 2600]) == 185
}

test "a few short eruptions are found among many long ones" {
  long = List.filled_by(60, index => Seconds(220 + index))
  expect cut_for(long + [110, 115, 120]) == 170
}

test "three late presses don't take the cut from as many short eruptions, or more" {
  expect cut_for(times(each(3, 5), 120) + times(40, 240) + [600, 660, 720]) == 180
}

test "beside a single bunch, three late presses pass for a rare long kind" {
  expect cut_for(times(40, 240) + [600, 660, 720]) == 420
}

test "a wide bunch that's lumpy by chance is still one, beside a rare kind" {
  short: List<Seconds> = [
    20, 20, 23, 25, 25, 28, 28, 29, 30, 32, 33, 34, 34, 35, 35, 35, 36, 36, 36, 36,
    36, 37, 37, 38, 39, 39, 40, 41, 42, 42, 43, 43, 45, 46, 48, 48, 49, 49, 52, 54,
  ]
  expect cut_for(short + [222, 239, 248, 252, 257]) == 138
}

test "two bunches that almost run together are cut at the biggest jump between them" {
  var rng = random.new(each(0..20))
  lengths = List.filled_by(700, index => {
    played = if index < 300 { 122.0 + 16.0 * rng.normal() } else { 257.0 + 25.0 * rng.normal() }
    Seconds(played.to_int_clamped(1, 900))
  })

  between = lengths.filter(length => 122 <= length <= 257).sorted()
  var widest = 1
  for at in 1..between.size {
    if between[at] - between[at - 1] > between[widest] - between[widest - 1] { widest = at }
  }

  expect cut_for(lengths) == halfway(between[..widest], between[widest..])
}

test "the cut goes in the gap beyond a bunch, and not between two of its lengths" {
  long = List.filled_by(10, index => Seconds(250 + index))
  expect cut_for(times(4, 4) + [117, 120, 121, 125] + long + [627]) == 188
}

test "three scattered lengths don't take the longest of a bunch with them" {
  expect cut_for([116, 117, 118, 119, 120, 121, 122, 125, 600, 700, 1300]) == 363
}

test "a bell curve of lengths isn't split" {
  var rng = random.new(each(0..50))
  lengths = List.filled_by(80, _ => Seconds((240.0 + 30.0 * rng.normal()).to_int_clamped(1, 900)))
  expect cut_for(lengths) is none
}

test "an eruption is long from the cut on, and unsorted without a length or a cut" {
  expect kind_of(Eruption { start: 0, length: 184 }, 185) == :short
  expect kind_of(Eruption { start: 0, length: 185 }, 185) == :long
  expect kind_of(Eruption { start: 0 }, 185) == :unsorted
  expect kind_of(Eruption { start: 0, length: 184 }, none) == :unsorted
}

// The tests below build their lengths from bunches, so they know where the cut belongs.

type Count = Int where 3 <= it <= 40
type FewOrNone = Int where 0 <= it <= 8
type Usual = Int where 20 <= it <= 600
type Percent = Int where 170 <= it <= 300

// Lengths that are within a twentieth of the usual one.
fn bunch(count: Int, usual: Int, edit rng: random.Rng) -> List<Seconds> {
  List.filled_by(count, _ => Seconds(usual - usual / 20 + rng.below(usual / 10 + 1)))
}

fn halfway(short: [Seconds], long: [Seconds]) -> Int {
  (Int(short.sorted()[short.size - 1]) + long.sorted()[0]).ceil_div(2)
}

test "a few odd lengths, of any size and at either end, leave the cut where it was" (
  counts: (Count, Count),
  usual: Usual,
  ratio: Percent,
  seed: u16,
) {
  var rng = random.new(seed)
  usual_long = usual * ratio / 100
  (short, long) = (bunch(counts.0, usual, edit rng), bunch(counts.1, usual_long, edit rng))
  var lengths = short + long
  for _ in 0..min(counts.0, counts.1) {
    expect cut_for(lengths) == halfway(short, long)
    lengths.push(match rng.below(4) {
      0 => Seconds(1 + rng.below(usual * 2 / 5))
      1 => Seconds(usual_long * 3 / 2 + rng.below(86_400 - 2 * usual_long))
      else => Seconds(usual_long * 3 / 2 + rng.below(usual_long))
    })
  }
}

test "the cut parts the two fullest bunches, and of those that tie, the shorter" (
  counts: (FewOrNone, FewOrNone, FewOrNone, FewOrNone, FewOrNone),
  usual: Usual,
  ratio: Percent,
  seed: u16,
) {
  var rng = random.new(seed), bunches = List<List<Seconds>>(), length: Int = usual
  for count in [counts.0, counts.1, counts.2, counts.3, counts.4] {
    bunches.push(bunch(count, length, edit rng))
    length = length * ratio / 100
  }

  fullest = bunches.sorted_by(each => -each.size)[..2].sorted()
  (short, long) = (fullest[0], fullest[1])
  if min(short.size, long.size) < 3 { return }
  cut = cut_for(bunches.flatten()) else 0
  expect short.all(each => each < cut) and long.all(each => each >= cut)
}

test "the cut never parts the lengths of one bunch, whatever lies on either side of it" (
  counts: (FewOrNone, FewOrNone, Count, FewOrNone),
  usual: Usual,
  ratio: Percent,
  seed: u16,
) {
  var rng = random.new(seed)
  usual_long = usual * ratio / 100
  bunches = [
    bunch(counts.0, 4, edit rng),
    bunch(counts.1, usual, edit rng),
    bunch(counts.2, usual_long, edit rng),
  ]

  late = List.filled_by(counts.3, _ => Seconds(2 * usual_long + rng.below(4 * usual_long)))
  cut = cut_for(bunches.flatten() + late) else return
  for lengths in bunches {
    expect lengths.size < 3 or lengths.all(each => each < cut) or lengths.all(each => each >= cut)
  }
}

test "scattered lengths aren't a bunch, even if they outnumber one" {
  (short, long) = each((3, 40), (40, 3), (3, 3))
  minutes: List<Int> = each(
    [6, 8, 10, 12, 14],
    [8, 10, 12, 14, 16],
    [10, 15, 20, 25, 30],
    [7, 14, 28, 56, 112, 224, 448],
  )
  strays = minutes.map(minute => Seconds(60 * minute))
  expect cut_for(times(short, 120) + times(long, 240) + strays) == 180
}

test "strays that are only a minute or two late don't take the cut away" {
  expect cut_for(times(12, 120) + times(8, 240) + times(4, each(270, 300, 330, 360))) == 180
}

test "a season in which one press in fifty is late has the cut of one in which none is" {
  var rng = random.new(each(0..20)), lengths = List<Seconds>(), noted = List<Seconds>()
  for _ in 0..700 {
    played = if rng.chance(0.6) { 255.0 + 22.0 * rng.normal() } else { 120.0 + 16.0 * rng.normal() }
    length = Seconds(played.to_int_clamped(1, 900))
    is_late = rng.chance(0.02)
    noted.push(if is_late { Seconds(length + 240 + rng.below(361)) } else { length })
    if not is_late { lengths.push(length) }
  }

  expect 150 <= (cut_for(noted) else 0) <= 210
  expect cut_for(noted) == cut_for(lengths)
}

test "one bunch has no cut, even with an odd length or two" (
  count: Count,
  usual: Usual,
  seed: u16,
) {
  var rng = random.new(seed)
  lengths = bunch(count, usual, edit rng)
  expect cut_for(lengths) is none
  expect cut_for(lengths + bunch(1 + rng.below(2), 3 * usual, edit rng)) is none
}

// The tests below round their lengths, most often to the half minute, so that the jumps between
// them tie.

data Habit { usual: F64, spread: F64 }

fn play(habit: Habit, edit rng: random.Rng) -> Seconds {
  Seconds((habit.usual + habit.spread * rng.normal()).to_int_clamped(1, 900))
}

// A volunteer rounds this share of the lengths to the nearest `step` seconds.
data Rounder { step: Int, share: F64 = 1.0 }

const rounders: List<Rounder> = [
  Rounder { step: 30 },
  Rounder { step: 30, share: 0.6 },
  Rounder { step: 15 },
  Rounder { step: 10 },
  Rounder { step: 5 },
]

fn as_noted(length: Seconds, rounder: Rounder, edit rng: random.Rng) -> Seconds {
  step = if rng.chance(rounder.share) { rounder.step } else { 1 }
  Seconds(max((length + step / 2) / step * step, step))
}

test "where every jump is half a minute, the cut goes where the fewest eruptions are" {
  short = times(20, 90) + times(150, 120) + times(40, 150)
  long = times(15, 210) + times(160, 240) + times(150, 270) + times(15, 300)
  expect cut_for(short + times(1, 180) + long) is some(165 | 195)
  expect cut_for(short + long) == 180
}

test "short eruptions that were rounded both ways aren't two kinds, though they outnumber the long" {
  short = times(5, 60) + times(60, 90) + times(60, 120)
  expect cut_for(short + times(10, 240) + times(10, 270)) == 180
  expect cut_for(short + times(5, 150)) is none
}

test "a tight bunch around a round length isn't taken for rounding" {
  short = times(4, 29) + times(6, 30) + times(5, 31) + times(4, 32)
  expect cut_for(short + [55, 59, 60, 60] + [90, 120, 38_536]) == 44
}

test "two lengths half a minute apart are two kinds, when nothing shows that they were rounded" {
  short = each(30, 60, 90)
  strays: List<Seconds> = each([], [600, 660, 720], [600, 630, 660])
  expect cut_for(times(40, Seconds(short)) + times(40, Seconds(short + 30)) + strays) == short + 15
}

// This many lengths at each half minute, from `first` on.
fn piles_from(first: Int, counts: [Int]) -> List<Seconds> {
  List.filled_by(counts.size, at => times(counts[at], Seconds(first + 30 * at))).flatten()
}

test "close kinds that are timed to the half minute have a line if they show two peaks" {
  expect cut_for(piles_from(60, [18, 7, 15, 6])) is some(75 | 105)
  expect cut_for(piles_from(30, [4, 12, 8, 18, 4])) is some(75 | 105)
  expect cut_for(piles_from(60, [7, 18, 15, 6])) is none
}

test "with just one pair of neighboring piles, peaks at 2:30 and 3:30 have no line" {
  expect cut_for(piles_from(60, [14, 0, 14, 5])) == 90
  expect cut_for(piles_from(150, [14, 0, 14, 5])) is none
}

// The test of two peaks, below, draws such a notebook about twice in a million.
test "with just one pair of neighboring piles, late presses can take the line from two peaks" {
  peaks = piles_from(120, [10, 0, 0, 10, 4])
  expect cut_for(peaks) == 165 and cut_for(peaks + [600, 660, 720]) == 420
}

test "two kinds that are noted to fifteen seconds have their line in the gap between them" {
  short = times(8, 15) + times(14, 30) + times(6, 45)
  expect cut_for(short + times(3, 225) + times(5, 240) + times(3, 255)) == 135
}

type Height = Int where 5 <= it <= 20
type Scale = Int where 1 <= it <= 10
type HalfMinutes = Int where 2 <= it <= 5

test "two peaks have a line between them, whatever lies beside them or far beyond" (
  heights: (Height, Height),
  scale: Scale,
  shorter: HalfMinutes,
  seed: u16,
) {
  var rng = random.new(seed)
  (short, long) = (heights.0 * scale, heights.1 * scale)
  lower = min(short, long)
  dip = List.filled_by(1 + rng.below(2), _ => rng.below(3 * lower / 4 + 1))
  piles = [rng.below(lower / 2), short] + dip + [long, rng.below(lower / 2)]

  // One pair of neighboring piles doesn't show rounding. From 2:30 on, the peaks are too close to
  // be sure of a line without that, which is a limit in README.md.
  pairs = List.filled_by(piles.size - 1, at => (piles[at], piles[at + 1]))
  has_one_pair = pairs.count(((one, next)) => min(one, next) > 0 and one + next >= 3) == 1
  if has_one_pair and 30 * shorter >= 150 { return }
  strays = List.filled_by(rng.below(5), _ => Seconds(600 + rng.below(120)))
  cut = cut_for(piles_from(30 * shorter - 30, piles) + strays) else 0
  expect 30 * shorter < cut <= 30 * (shorter + dip.size + 1)
}

test "a second peak needs five eruptions, a quarter of the first, and a dip to three quarters" {
  (with_line, without): (List<Int>, List<Int>) = each(
    ([18, 9, 12, 6], [18, 10, 12, 6]),
    ([3, 6, 3, 5, 3], [3, 6, 3, 4, 3]),
    ([30, 40, 25, 7, 10], [30, 41, 25, 7, 10]),
  )
  expect cut_for(piles_from(60, with_line)) is not none
  expect cut_for(piles_from(60, without)) is none
}

test "peaks that are a minute apart are two kinds only up to four minutes" {
  expect cut_for(piles_from(180, [18, 7, 15, 6])) == 225
  expect cut_for(piles_from(210, [18, 7, 15, 6])) is none
}

test "two peaks keep their line beside odd lengths, but don't take it from a fuller kind" {
  close = piles_from(60, [18, 7, 15, 6])
  expect cut_for(close + [5, 118, 123, 600, 660, 720]) == 104
  expect cut_for(close + times(15, 300)) == 225
}

test "a broad shoulder beside one peak can be a rarer kind" {
  expect cut_for(piles_from(30, [12, 84, 24, 22, 8])) == 105
}

test "a season that's rounded, in whole or in part, is sorted as it was played" {
  (short, long, share_long) = each(
    (Habit { usual: 120.0, spread: 16.0 }, Habit { usual: 255.0, spread: 22.0 }, 0.6),
    (Habit { usual: 120.0, spread: 16.0 }, Habit { usual: 255.0, spread: 22.0 }, 0.9),
    (Habit { usual: 105.0, spread: 16.0 }, Habit { usual: 255.0, spread: 22.0 }, 0.2),
    (Habit { usual: 100.0, spread: 12.0 }, Habit { usual: 200.0, spread: 15.0 }, 0.5),
    (Habit { usual: 45.0, spread: 10.0 }, Habit { usual: 180.0, spread: 20.0 }, 0.3),
  )
  rounder = each(rounders + [Rounder { step: 30, share: 0.25 }])
  share_late = each(0.0, 0.02)
  var rng = random.new(each(0..5))
  var shorts = List<Seconds>(), longs = List<Seconds>(), strays = List<Seconds>()
  for _ in 0..700 {
    is_long = rng.chance(share_long)
    length = play(if is_long { long } else { short }, edit rng)
    if rng.chance(share_late) {
      strays.push(as_noted(Seconds(length + 240 + rng.below(361)), rounder, edit rng))
    } else {
      edit lengths = if is_long { longs } else { shorts }
      lengths.push(as_noted(length, rounder, edit rng))
    }
  }

  // A short one and a long one can be rounded to the same length, so no cut is right for them all.
  cut = cut_for(shorts + longs + strays) else 0
  expect 50 * shorts.count(length => length >= cut) <= shorts.size
  expect 50 * longs.count(length => length < cut) <= longs.size
}

test "where most eruptions are brief, the line is hardly ever misplaced, at five seconds or one" {
  brief = each(
    Habit { usual: 11.0, spread: 3.0 },
    Habit { usual: 15.0, spread: 3.0 },
    Habit { usual: 20.0, spread: 4.0 },
    Habit { usual: 30.0, spread: 5.0 },
  )
  rounder = Rounder { step: each(1, 5) }
  var rng = random.new(0), misplaced = 0
  for _ in 0..200 {
    lengths = List.filled_by(50, index => {
      habit = if index < 42 { brief } else { Habit { usual: 240.0, spread: 15.0 } }
      as_noted(play(habit, edit rng), rounder, edit rng)
    })

    if cut_for(lengths) != halfway(lengths[..42], lengths[42..]) { misplaced += 1 }
  }

  expect misplaced <= 4
}

test "a season of one kind has no cut, though it's rounded" {
  habit = each(
    Habit { usual: 75.0, spread: 15.0 },
    Habit { usual: 105.0, spread: 16.0 },
    Habit { usual: 135.0, spread: 20.0 },
    Habit { usual: 240.0, spread: 30.0 },
  )
  rounder = each(rounders)
  var rng = random.new(each(0..5))
  expect cut_for(List.filled_by(700, _ => as_noted(play(habit, edit rng), rounder, edit rng)))
    is none
}

test "lengths in whole minutes are taken as they're noted" {
  expect cut_for(times(20, 60) + times(20, 120) + times(3, 180)) == 90
  expect cut_for(times(30, 120) + times(1, 180) + times(30, 240) + times(10, 300)) == 150
}

type Quarters = Int where 1 <= it <= 24

test "any lengths can be sorted, and the order they came in doesn't matter" (
  piles: List<(Quarters, FewOrNone)>,
  others: List<Seconds>,
) {
  lengths = piles.flat_map(((quarters, count)) => times(count, Seconds(15 * quarters))) + others
  expect cut_for(lengths) == cut_for(lengths.reversed())
}
