import random
import ./entries { Seconds }

fn cut_for(lengths: [Seconds]) -> Int? {
  find_cut(lengths.map(length => Eruption { start: 0, length }))
}

fn times(count: Int, length: Seconds) -> List<Seconds> { List.filled(count, length) }

test "the cut is halfway between the longest short eruption and the shortest long one" {
  expect cut_for([250, 110, 270, 120, 240, 130]) == 185
}

test "each group needs three eruptions" {
  expect cut_for([]) is none
  expect cut_for([110, 120, 240, 250, 260, 270]) is none
}

test "lengths that are evenly spread, or all much the same, make one kind" {
  expect cut_for([100, 120, 140, 160, 180, 200, 220, 240, 260, 280]) is none
  expect cut_for([240, 240, 240, 240, 240, 240]) is none
  expect cut_for([240, 240, 240, 250, 250, 250]) is none
}

test "a length that was typed ten times too long doesn't move the cut" {
  expect cut_for([110, 120, 130, 240, 250, 260, 270, 2600]) == 185
}

test "a few short eruptions are found among many long ones" {
  long = List.filled_by(60, index => Seconds(220 + index))
  expect cut_for(long + [110, 115, 120]) == 170
}

test "three late presses don't take the cut from as many short eruptions, or more" {
  expect cut_for(times(each(3, 5), 120) + times(40, 240) + [600, 660, 720]) == 180
}

test "beside a single bunch, three late presses pass for a rare long kind" {
  expect cut_for(times(40, 240) + [600, 660, 720]) == 420
}

test "a bell curve of lengths isn't split" {
  var rng = random.new(each(0..50))
  lengths = List.filled_by(80, _ => Seconds((240.0 + 30.0 * rng.normal()).to_int_clamped(1, 900)))
  expect cut_for(lengths) is none
}

test "an eruption is long from the cut on, and unsorted without a length or a cut" {
  expect kind_of(Eruption { start: 0, length: 184 }, 185) == :short
  expect kind_of(Eruption { start: 0, length: 185 }, 185) == :long
  expect kind_of(Eruption { start: 0 }, 185) == :unsorted
  expect kind_of(Eruption { start: 0, length: 184 }, none) == :unsorted
}
