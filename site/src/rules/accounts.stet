// Two volunteers may each have noted one eruption. This works out which accounts are of the same
// one, and which of them stands. It goes by the accounts alone, so every device gets one answer.
import ./entries { Eruption }
import ./notebook { is_well_before }

// `name` is the name of its entry, which is the same on every device.
pub data Account { name: Text, eruption: Eruption }

// The accounts of one eruption, with the one that stands among them.
pub data Sighting { standing: Account, accounts: List<Account> }

// The eruptions that the accounts tell of, from the latest to the earliest.
pub fn sort_out(accounts: [Account]) -> List<Sighting> {
  // No account is lost, and none is made up.
  claim every account in accounts {
    any sighting in result { sighting.accounts.has(account) }
  }

  claim every sighting in result {
    sighting.accounts.has(sighting.standing)
      and every account in sighting.accounts { accounts.has(account) }
  }

  // Two accounts that are well apart are never taken for one eruption.
  claim every sighting in result {
    every one in sighting.accounts {
      every other in sighting.accounts { not is_well_before(one.eruption, other.eruption) }
    }
  }

  // No eruption is counted twice.
  claim every index, earlier in result {
    every later in result[..index] {
      is_well_before(earlier.standing.eruption, later.standing.eruption)
    }
  }

  // A better account gives way only if it could also be the next eruption.
  claim every index, sighting in result {
    every account in sighting.accounts {
      not is_better(account.eruption, sighting.standing.eruption)
        or index > 0 and not is_well_before(account.eruption, result[index - 1].standing.eruption)
    }
  }

  var sightings = List<Sighting>()
  groups = in_groups(accounts)
  for group in reverse groups {
    invariant every index, sighting in sightings {
      sighting.accounts == groups[groups.size - 1 - index]
        and sighting.accounts.has(sighting.standing)
    }

    // The account that began the group is over before any of a later group's, so one is left.
    next = sightings.last()?.standing.eruption.earliest() else Int.max_value()
    clear = group.filter(account => account.eruption.reach() < next)
    standing = clear.min_by(account => rank(account)) else panic("the first account is clear")
    sightings.push(Sighting { standing, accounts: group })
  }

  sightings
}

// Each group is the account that's over soonest, with all that overlap it and aren't in an earlier
// group. They all overlap each other then, so one that runs on can't make two eruptions into one.
fn in_groups(accounts: [Account]) -> List<List<Account>> {
  claim are_groups_of(result, accounts)

  var groups = List<List<Account>>()
  in_order = accounts.sorted_by(account => account.eruption.reach())
  for done, account in in_order {
    invariant are_groups_of(groups, in_order[..done])

    index = groups.partition_point(group => group[0].eruption.reach() < account.eruption.earliest())
    if index < groups.size { groups[index].push(account) } else { groups.push([account]) }
  }

  groups
}

spec fn are_groups_of(groups: [List<Account>], accounts: [Account]) -> Bool {
  (every account in accounts {
    any group in groups { group.has(account) }
  })
    and every index, group in groups {
      not group.is_empty() and every account in group {
        accounts.has(account)
          and account.eruption.earliest() <= group[0].eruption.reach() <= account.eruption.reach()
          and every earlier in groups[..index] {
            earlier[0].eruption.reach() < account.eruption.earliest()
          }
      }
    }
}

// The account with the lowest rank stands.
fn rank(account: Account) -> (Int, Bool, Int, Int, Text) {
  Eruption { start, give_or_take, length } = account.eruption
  (give_or_take, length is none, start, length else 0, account.name)
}

spec fn is_better(one: Eruption, other: Eruption) -> Bool {
  if one.give_or_take != other.give_or_take { return one.give_or_take < other.give_or_take }
  if (one.length is none) != (other.length is none) { return other.length is none }
  if one.start != other.start { return one.start < other.start }
  (one.length else 0) < (other.length else 0)
}
