// Places numbers along one side of a chart.

pub data Scale { low: Int, high: Int } where low < high

pub fn Scale.between(low: Int, high: Int) -> Scale { Scale { low, high: max(high, low + 1) } }

// How far along the scale a value is, as a percentage to two places.
pub fn Scale.at(self, value: Int) -> F64 { F64((value - @low) * 10_000 / (@high - @low)) / 100.0 }

pub fn Scale.distance(self, from: Int, to: Int) -> F64 { @at(@low + to - from) }

expect Scale.between(100, 300).at(150) == 25.0
expect Scale.between(100, 300).distance(150, 250) == 50.0
expect Scale.between(5, 5).at(5) == 0.0
