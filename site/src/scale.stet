// Places numbers along one side of a chart.

pub data Scale { low: Int, high: Int } where low < high

pub fn Scale.between(low: Int, high: Int) -> Scale { Scale { low, high: max(high, low + 1) } }

// How far along the scale a value is, as a percentage to two places.
pub fn Scale.at(self, value: Int) -> F64 { F64((value - @low) * 10_000 / (@high - @low)) / 100.0 }

pub fn Scale.distance(self, from: Int, to: Int) -> F64 { @at(@low + to - from) }

// The multiples of the smallest of `steps` that puts no more than seven marks on the scale.
pub fn Scale.ticks(self, steps: [Int]) -> List<Int> {
  step = steps.first_where(step => (@high - @low) / step < 7) else (@high - @low) / 6
  var ticks = List<Int>()
  for count in @low.ceil_div(step)..=@high.floor_div(step) { ticks.push(count * step) }
  ticks
}

// A scale that takes in all the values, with a little room at each end.
pub fn Scale.around(values: [Int]) -> Scale {
  (low, high) = (values.min() else 0, values.max() else 0)
  room = max((high - low) / 12, 2)
  Scale.between(max(low - room, 0), high + room)
}

expect Scale.between(45, 130).ticks([5, 10, 20]) == [60, 80, 100, 120]
expect Scale.around([100, 220]) == Scale { low: 90, high: 230 }
expect Scale.between(100, 300).at(150) == 25.0
expect Scale.between(100, 300).distance(150, 250) == 50.0
expect Scale.between(5, 5).at(5) == 0.0
