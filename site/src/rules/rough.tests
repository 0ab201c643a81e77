// The best guess was minute 600.
fn at(now: Int, usual_wait: Int = 60, watches: [Span] = []) -> RoughTime? {
  RoughTime.at(now, 600, usual_wait, watches)
}

test "a wait is added each time that a quarter of one has passed, up to three" {
  expect at(each(605, 675)) == RoughTime { around: 660, unseen: [600] }
  expect at(each(676, 735)) == RoughTime { around: 720, unseen: [600, 660] }
  expect at(each(736, 795)) == RoughTime { around: 780, unseen: [600, 660, 720] }
  expect at(each(796, 1_000_000)) is none
}

test "the quarter is rounded down to whole minutes" {
  expect [678, 679].map(now => at(now, usual_wait: 63)?.around) == [663, 726]
  expect [603, 604].map(now => at(now, usual_wait: 3)?.around) == [603, 606]
}

test "no eruption is supposed at a minute that was watched, and no later time is built on it" {
  expect at(each(605, 676, 736), watches: [Span { from: 600, to: 601 }]) is none
  second_is_watched = [Span { from: 630, to: 661 }]
  expect [675, 676, 736].map(now => at(now, watches: second_is_watched)?.around)
    == [660, none, none]
}

test "watches on both sides of a supposed eruption leave room for it" {
  watches = [Span { from: 601, to: 660 }, Span { from: 500, to: 600 }]
  expect at(676, watches: watches)?.around == 720
}
