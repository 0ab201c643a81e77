import ./entries { Leeway, Minute, Seconds }
import ./helpers { seen }
import ./notebook { Notebook, Refusal }

fn account(name: Str, start: Minute, length: Seconds? = none, give_or_take: Leeway = 0) -> Account {
  Account { name, eruption: Eruption { start, give_or_take, length } }
}

fn standing(accounts: [Account]) -> List<Text> {
  sort_out(accounts).reversed().map(sighting => sighting.standing.name)
}

test "the smaller give or take stands, then a timed one, then the earlier, then the shorter" {
  (better, worse) = each(
    (account("z", 102), account("a", 100, length: 60, give_or_take: 2)),
    (account("z", 101, length: 120), account("a", 100)),
    (account("z", 100, length: 120), account("a", 101, length: 60)),
    (account("z", 100, length: 119), account("a", 100, length: 120)),
    (account("a", 100, length: 120), account("z", 100, length: 120)),
  )
  expect standing([better, worse]) == [better.name] and standing([worse, better]) == [better.name]
}

test "accounts are two eruptions once they're more than two minutes apart, and past its length" {
  expect standing([account("a", 100), account("b", 102)]) == ["a"]
  expect standing([account("a", 100), account("b", 103)]) == ["a", "b"]
  expect standing([account("a", 100, length: 300), account("b", 105)]) == ["a"]
  expect standing([account("a", 100, length: 299), account("b", 105)]) == ["a", "b"]
  expect standing([]).is_empty()
}

test "a vague account, or a stopwatch that ran on, doesn't make two eruptions into one" {
  both = each(account("x", 130, give_or_take: 30), account("x", 99, length: 70 * 60))
  expect standing([account("a", 100, length: 120), both, account("b", 160)]) == ["a", "b"]
}

data Drawn {
  start: Int where 100 <= it <= 130,
  give_or_take: Int where 0 <= it <= 3,
  minutes: Int where 0 <= it <= 9,
}

type Few = List<Drawn> where it.size <= 12

fn is_refused_beside(one: Eruption, other: Eruption) -> Bool {
  var notebook = Notebook()
  notebook.write(1000, 0, seen(one.start, length: one.length, give_or_take: one.give_or_take))
  again = seen(other.start, length: other.length, give_or_take: other.give_or_take)
  notebook.write(1000, 1, again) catch refusal { return refusal is :already_noted(_) }
  false
}

test "accounts are taken for one only if they'd be refused, whatever order they come in" (
  drawn: Few,
) {
  accounts = List.filled_by(drawn.size, index => {
    Drawn { start, give_or_take, minutes } = drawn[index]
    account("{index}", start, length: Seconds.of(60 * minutes), give_or_take: give_or_take)
  })

  sightings = sort_out(accounts)
  expect standing(accounts.reversed()) == standing(accounts)
  expect sightings.flat_map(sighting => sighting.accounts.map(one => one.name)).sorted()
    == accounts.map(one => one.name).sorted()
  for sighting in sightings {
    for one in sighting.accounts {
      expect sighting.accounts.all(other => is_refused_beside(one.eruption, other.eruption))
    }

    expect sightings.count(other => {
      is_refused_beside(sighting.standing.eruption, other.standing.eruption)
    }) == 1
  }
}
