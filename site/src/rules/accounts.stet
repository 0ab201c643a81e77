// Two volunteers may each have noted one eruption. This works out which accounts are of the same
// one, and which of them stands. It goes by the accounts alone, so every device gets one answer.
import ./entries { Eruption }

// `name` is the name of its entry, which is the same on every device.
pub data Account { name: Text, eruption: Eruption }

// The accounts of one eruption, with the one that stands among them.
pub data Sighting { standing: Account, accounts: List<Account> }

// The eruptions that the accounts tell of, from the latest to the earliest.
pub fn sort_out(accounts: [Account]) -> List<Sighting> {
  var sightings = List<Sighting>()
  for group in reverse in_groups(accounts) {
    // The account that began the group is over before any of a later group's, so one is left.
    next = sightings.last()?.standing.eruption.earliest() else Int.max_value()
    clear = group.filter(account => account.eruption.reach() < next)
    standing = clear.min_by(account => rank(account)) else panic("the first account is clear")
    sightings.push(Sighting { standing, accounts: group })
  }

  sightings
}

// Each group is the account that's over soonest, with all that overlap it and aren't in an earlier
// group. They all overlap each other then, so one that runs on can't make two eruptions into one.
fn in_groups(accounts: [Account]) -> List<List<Account>> {
  var groups = List<List<Account>>()
  for account in accounts.sorted_by(account => account.eruption.reach()) {
    index = groups.partition_point(group => group[0].eruption.reach() < account.eruption.earliest())
    if index < groups.size { groups[index].push(account) } else { groups.push([account]) }
  }

  groups
}

// The account with the lowest rank stands.
fn rank(account: Account) -> (Int, Bool, Int, Int, Text) {
  Eruption { start, give_or_take, length } = account.eruption
  (give_or_take, length is none, start, length else 0, account.name)
}
