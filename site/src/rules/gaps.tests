import ./entries { Entry }
import ./helpers { seen, watched }

fn waits(entries: [Entry]) -> List<Int> {
  certain_waits(Evidence.of(entries)).map(gap => gap.minutes())
}

test "there's no wait until there are two eruptions" {
  expect waits([]) == []
  expect waits([watched(0, 500), seen(100)]) == []
}

test "eruptions are paired in the order they happened, and not as they were entered" {
  expect waits([seen(250), seen(100), watched(100, 250), seen(160)]) == [60, 90]
}

test "a gap with one unwatched minute isn't a certain wait" {
  expect waits([seen(100), seen(160), seen(250), watched(100, 200), watched(201, 300)]) == [60]
}

test "an approximate time has to be watched from its earliest to its latest" {
  eruptions: List<Entry> = [seen(100, give_or_take: 5), seen(190, give_or_take: 2)]
  expect waits(eruptions + [watched(95, 192)]) == [90]
  expect waits(eruptions + [watched(96, 192)]) == []
  expect waits(eruptions + [watched(95, 191)]) == []
}

test "a wait whose times could be off by over a quarter of it is left out" {
  expect waits([watched(0, 500), seen(100, give_or_take: 15), seen(160)]) == [60]
  expect waits([watched(0, 500), seen(100, give_or_take: 15), seen(159)]) == []
}

test "two eruptions in the same minute make no wait" {
  expect waits([watched(0, 500), seen(100), seen(100)]) == []
}
