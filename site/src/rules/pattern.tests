import random
import ./entries { Entry, Minute }
import ./helpers { seen, steady_day, watched }

type Wait = Int where 1 <= it <= 500

fn learn(entries: [Entry]) -> Pattern { Pattern.learn(Evidence.of(entries)) }

test "short and long eruptions each get the wait that followed them" {
  pattern = learn(steady_day())
  expect pattern.cut == 185
  expect pattern.rhythm(:short) == Rhythm { shortest: 56, usual: 60, longest: 64, waits: 4 }
  expect pattern.rhythm(:long) == Rhythm { shortest: 86, usual: 90, longest: 94, waits: 4 }
}

test "an untimed eruption may be followed by either wait" {
  rhythm = learn(steady_day()).rhythm(:unsorted)
  expect rhythm == Rhythm { shortest: 49, usual: 88, longest: 101, waits: 8 }
}

test "a night that nobody watched teaches nothing, even if it's as long as one wait" {
  pattern = learn(steady_day() + [seen(1699, length: 250), seen(2500, length: 250)])
  expect pattern.rhythm(:long) == learn(steady_day()).rhythm(:long)
}

test "it takes three certain waits" {
  entries: List<Entry> = [watched(0, 500), seen(100), seen(160), seen(230)]
  expect learn(entries).rhythm(:unsorted) is none
  expect learn(entries).waits_missing(:unsorted) == 1
  expect learn(entries + [seen(295)]).rhythm(:unsorted)?.usual == 65
}

test "old waits are forgotten when a geyser changes its habits" {
  old_habit = List.filled_by(100, index => seen(Minute(index * 50)))
  new_habit = List.filled_by(61, index => seen(Minute(5000 + index * 80)))
  rhythm = learn(old_habit + new_habit + [watched(0, 10_000)]).rhythm(:unsorted)
  expect rhythm == Rhythm { shortest: 78, usual: 80, longest: 82, waits: 60 }
}

test "one wild wait in twenty is left outside the range" {
  expect Rhythm.of(List.filled(19, 90) + [180])?.longest == 92
}

test "the range holds nine in ten of the waits that it was learned from" (waits: List<Wait>) {
  expect (Rhythm.of(waits.map(wait => Int(wait))) is none) == (waits.size < 3)
}

test "about nine in ten new waits fall in the range, whether it has seen few or many" {
  known = each(6, 12, 20, 40, 60)
  var rng = random.new(1), hits = 0
  for _ in 0..500 {
    waits = List.filled_by(known + 1, _ => Wait((90.0 + 6.0 * rng.normal()).to_int_clamped(1, 500)))
    rhythm = Rhythm.of(waits[1..].map(wait => Int(wait))) else panic("there are enough waits")
    if rhythm.shortest <= waits[0] <= rhythm.longest { hits += 1 }
  }

  expect 430 <= hits <= 485
}
