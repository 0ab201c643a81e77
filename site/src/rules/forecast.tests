import ./entries { Entry }
import ./helpers { seen, steady_day, watched }

fn window_after(entries: [Entry]) -> Window? {
  Forecast.of(Evidence.of(steady_day() + entries))?.window
}

test "an empty notebook has no forecast" { expect Forecast.of(Evidence.of([])) is none }

test "the window depends on how long the last eruption played" {
  expect window_after([seen(3000, length: 100)])
    == Window { opens: 3056, likely: 3060, closes: 3064 }
  expect window_after([seen(3000, length: 300)])
    == Window { opens: 3086, likely: 3090, closes: 3094 }
  expect window_after([seen(3000)]) == Window { opens: 3049, likely: 3088, closes: 3101 }
}

test "an approximate time widens the window on both sides" {
  window = window_after([seen(3000, length: 100, give_or_take: 5)])
  expect window == Window { opens: 3051, likely: 3060, closes: 3069 }
}

test "a window never opens before the eruption that it counts from" {
  expect window_after([seen(3000, length: 100, give_or_take: 60)])?.opens == 3001
}

test "eruptions alone, with no watches, give no forecast" {
  expect Forecast.of(Evidence.of(steady_day()[1..])) is none
}

test "there's no window after a kind whose wait has been seen fewer than three times" {
  expect Forecast.of(Evidence.of(steady_day()[1..] + [watched(1000, 1450)]))?.waits == 3
  expect Forecast.of(Evidence.of(steady_day()[1..] + [watched(1000, 1358)])) is none
}

type Earlier = Int where 0 <= it < 1000

test "however many unwatched gaps came before, the window is the same" (starts: List<Earlier>) {
  unwatched = starts.map(start => seen(Minute(start)))
  last = seen(3000, length: each(100, 300))
  expect window_after(unwatched + [last]) == window_after([last])
}
