fn span(from: Int, to: Int) -> Span { Span { from, to } }

test "with no watches, all of a span is unwatched" {
  expect unwatched(span(10, 20), []) == [span(10, 20)]
}

test "one watch that takes over as another ends leaves no hole" {
  expect is_watched(span(0, 100), [span(50, 100), span(0, 50)])
}

test "a single minute between two watches is unwatched" {
  expect unwatched(span(0, 100), [span(0, 50), span(51, 100)]) == [span(50, 51)]
}

test "watches may overlap, nest and come in any order" {
  watches = [span(70, 80), span(10, 40), span(20, 30), span(35, 45), span(60, 60)]
  expect unwatched(span(0, 100), watches) == [span(0, 10), span(45, 70), span(80, 100)]
}

test "the unwatched parts are in order, and count no minute twice" (ends: List<(u8, u8)>) {
  watches = ends.map(((from, to)) => span(from, to))
  parts = unwatched(span(0, 255), watches)
  minutes = List.filled_by(255, minute => minute)
  expect parts.sum(part => part.minutes()) == minutes.count(minute => not covers(watches, minute))
  for index in 1..parts.size { expect parts[index - 1].to < parts[index].from }
}
