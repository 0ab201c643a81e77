// Two made-up geysers for a first visit. Their eruptions are simulated, and then volunteers note
// the ones that fall on their watches, by the same functions that the page uses.
import random
import ./entries { Entry, Eruption, Leeway, Minute, Seconds }
import ./live_watch
import ./notebook { Notebook }
import ./park { Park }
import ./spans { Span }

const days = 7
const minutes_a_day = 24 * 60
const volunteers: List<Text> = ["Imani", "Tomás", "Wen", "Greta", "Oskar"]

const remarks: List<Text> = [
  "Rainbow in the spray",
  "Bison on the boardwalk",
  "Lots of splashing beforehand",
  "Steam hid the column",
]

// How a geyser behaves in one of its moods: seconds of play, and the minutes that it then rests.
data Mood { length: F64, wait: F64 }

// `midnight` is when today began, by the visitor's clock.
pub fn example_park(now: Minute, midnight: Int) -> Park {
  kettle = simulate_geyser(
    now - 47,
    Mood { length: 255.0, wait: 86.0 },
    Mood { length: 120.0, wait: 57.0 },
  )
  piper = simulate_geyser(
    now - 25,
    Mood { length: 420.0, wait: 138.0 },
    Mood { length: 420.0, wait: 138.0 },
  )
  var park = Park()
  {
    _ = park.add("Old Kettle", keep_notebook(kettle, rota(now, midnight, 1)), is_example: true)
    _ = park.add("Piper", keep_notebook(piper, rota(now, midnight, 2)), is_example: true)
  } catch _ {
    panic("the example's volunteers made an entry that was refused")
  }

  park
}

// Every eruption of the week, seen or not. They're made from the last to the first, so that a
// visitor always arrives with a window coming up.
fn simulate_geyser(last_start: Int, usual: Mood, other: Mood) -> List<Eruption> {
  var rng = random.new(11), eruptions = List<Eruption>(), start = last_start
  while start > last_start - days * minutes_a_day {
    mood = if eruptions.is_empty() or rng.chance(0.6) { usual } else { other }
    swing = rng.normal()
    if not eruptions.is_empty() {
      whim = rng.normal() * if rng.chance(0.2) { 0.1 } else { 0.04 }
      start -= (mood.wait * (1.0 + 0.02 * swing + whim)).to_int_clamped(30, 300)
    }

    length = Seconds((mood.length + 16.0 * swing).to_int_clamped(30, 900))
    eruptions.push(Eruption { start: Minute(start), length })
  }

  eruptions.reversed()
}

// A morning and an afternoon watch each day, with a break between, and one that's going on now.
fn rota(now: Minute, midnight: Int, seed: Int) -> List<Span> {
  var rng = random.new(seed), watches = List<Span>()
  current = Span { from: now - 290, to: now }
  for days_ago in reverse 0..days {
    day = midnight - days_ago * minutes_a_day
    lunch = day + 12 * 60 + 15 * rng.below(4)
    watches.push(Span { from: day + 6 * 60 + 15 * rng.below(6), to: lunch })
    watches.push(Span {
      from: lunch + 45 + 15 * rng.below(4),
      to: day + 20 * 60 + 15 * rng.below(6),
    })
  }

  earlier = Span { from: 0, to: current.from - 75 }
  watches.map(span => span.overlap(earlier)).filter(span => span.minutes() >= 60) + [current]
}

fn keep_notebook(eruptions: [Eruption], watches: [Span]) -> Notebook {
  var rng = random.new(5), notebook = Notebook()
  for index, span in watches {
    observer = volunteers[index % volunteers.size]
    is_current = index == watches.size - 1
    live_watch.begin(edit notebook, Minute(span.from), observer)
    for eruption in eruptions {
      noted_at = eruption.start + Int(eruption.length else 0) / 60 + 1
      if not span.has(eruption.start) or not span.has(noted_at) { continue }
      seen = if is_current { eruption } else { blur(eruption, edit rng) }
      note = if rng.chance(0.1) { remarks[rng.below(remarks.size)] } else { "" }
      live_watch.vouch(edit notebook, Minute(noted_at))
      _ = live_watch.note(edit notebook, Minute(noted_at), Entry {
        fact: :eruption(seen),
        observer,
        note,
      })
    }

    if not is_current {
      live_watch.vouch(edit notebook, Minute(span.to))
      live_watch.end(edit notebook, Minute(span.to))
    }
  }

  notebook
}

// Now and then a volunteer looks up late, or doesn't time an eruption.
fn blur(eruption: Eruption, edit rng: random.Rng) -> Eruption {
  match rng.below(14) {
    0 => Eruption { ..eruption, give_or_take: 5 }
    1 => Eruption { start: eruption.start, give_or_take: 2 }
    else => eruption
  }
}
