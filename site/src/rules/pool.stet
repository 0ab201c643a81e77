// Pools another device's notes on a geyser with ours. Each entry takes the later of its two
// versions, and which accounts then stand depends on those versions alone. So devices that have
// the same versions have the same entries, in whatever order they came by them.
import ./accounts { Account }
import ./entries { Entry, Eruption, Minute, Watch, is_live }
import ./forecast { Forecast }
import ./notebook { Draft, Notebook }
import ./versions { Version }

// Their notes run past our clock, as far as this minute.
pub data NotYet { until: Int }

// An entry as our notebook has it.
pub data Held { id: Int, version: Version }

// What pooling does to one entry.
pub data Change { was: Held?, version: Version }

// The entry's eruption, if it stood before the change.
fn Change.eruption_before(self) -> Eruption? { @was?.version.standing_eruption() }

// `stand_ins` has the account that will stand in place of each other account, by the other's name.
// `until` is the last minute that the notes which would come in run to.
pub data Plan { changes: List<Change>, stand_ins: Map<Text, Version>, until: Int }

pub fn Plan.of(ours: Notebook, theirs: Notebook) -> Plan {
  claim every change in result.changes {
    is_vouched_for(change.version, ours, theirs, result.until)
  }

  held = held_in(ours)
  var latest = versions_of(held), until = 0
  for _, version in versions.all(theirs) {
    invariant every _, each in latest { is_vouched_for(each, ours, theirs, until) }

    name = version.stamp.name
    if not version.travels() { continue }
    if latest.get(name) is some(known) and versions.later(known, version) == known { continue }
    latest[name] = version
    until = max(until, version.stamp.made_at)
    if version.status != :crossed_out { until = max(until, version.entry.over_at()) }
  }

  Plan.reaching(latest, held, until)
}

// What it takes for our accounts to stand as they should, once one has been corrected.
pub fn Plan.to_settle(ours: Notebook) -> Plan {
  claim every change in result.changes { is_vouched_for(change.version, ours, ours, 0) }

  held = held_in(ours)
  Plan.reaching(versions_of(held), held, 0)
}

// The plan that takes a notebook from what it holds to the latest versions, sorted out.
fn Plan.reaching(latest: Map<Text, Version>, held: Map<Text, Held>, until: Int) -> Plan {
  stand_ins = stand_ins_among(latest)
  var changes = List<Change>()
  for name, version in latest {
    change = Change { was: held.get(name), version: sorted_out(version, stand_ins) }
    if change.was?.version != change.version { changes.push(change) }
  }

  Plan { changes, stand_ins, until }
}

// A watch that isn't crossed out isn't live, and one of the notebooks has all its minutes.
spec fn is_vouched_for(version: Version, ours: Notebook, theirs: Notebook, until: Int) -> Bool {
  if version.status != :crossed_out and version.entry.fact is :watch(watch) {
    not watch.is_live and every minute in watch.from..watch.to {
      ours.is_watched(minute) or theirs.is_watched(minute) and minute < until
    }
  }
}

pub fn pool(edit ours: Notebook, theirs: Notebook, now: Minute) {
  claim if fails { identical(ours, old ours) }
  claim notebook.posts_only_now(ours, old ours, now)
  claim if ours.board() is some(post) and ours.board() != old ours.board() {
    post.forecast == Forecast.of(ours.evidence())
  }

  // No minute becomes watched unless their notebook has it so, and it's past.
  claim every minute: Int {
    if ours.is_watched(minute) {
      (old ours).is_watched(minute) or theirs.is_watched(minute) and minute < now
    }
  }

  claim notebook.has_same_desk(ours, old ours)

  plan = Plan.of(ours, theirs)
  if plan.until > now { fail NotYet { until: plan.until } }
  ours.write_pooled(now, drafts_for(plan.changes, ours.entries()))
}

// Lets each of our accounts stand, or sets it aside, as the next pooling would.
pub fn settle(edit ours: Notebook, now: Minute) {
  claim notebook.posts_only_now(ours, old ours, now)
  claim if ours.board() is some(post) and ours.board() != old ours.board() {
    post.forecast == Forecast.of(ours.evidence())
  }

  claim every minute: Int {
    if ours.is_watched(minute) { (old ours).is_watched(minute) }
  }

  claim notebook.has_same_desk(ours, old ours)

  ours.write_pooled(now, drafts_for(Plan.to_settle(ours).changes, ours.entries()))
}

fn versions_of(held: Map<Text, Held>) -> Map<Text, Version> {
  Map.of(held.values(), each => (each.version.stamp.name, each.version))
}

fn held_in(notebook: Notebook) -> Map<Text, Held> {
  claim every _, each in result { versions.has_hours_of(notebook.entry(each.id), each.version) }

  var held = Map<Text, Held>()
  for id, version in versions.all(notebook) { held[version.stamp.name] = Held { id, version } }

  held
}

// For each account that doesn't stand, by its name, the one that does.
fn stand_ins_among(latest: Map<Text, Version>) -> Map<Text, Version> {
  var noted = List<Account>()
  for name, version in latest {
    if version.status != :crossed_out and version.entry.eruption() is some(eruption) {
      noted.push(Account { name, eruption })
    }
  }

  var stand_ins = Map<Text, Version>()
  for sighting in accounts.sort_out(noted) {
    for account in sighting.accounts {
      if account.name == sighting.standing.name { continue }
      stand_ins[account.name] = latest.get(sighting.standing.name) else panic("it's one of them")
    }
  }

  stand_ins
}

// The version with the status that it has once the accounts are sorted out.
fn sorted_out(version: Version, stand_ins: Map<Text, Version>) -> Version {
  if version.status == :crossed_out { return version }
  Version {
    ..version,
    status: if stand_ins.has(version.stamp.name) { :other_account } else { :stands },
  }
}

fn drafts_for(changes: [Change], entries: Map<Int, Entry>) -> List<Draft> {
  proved require every change in changes {
    change.version.status == :crossed_out or not is_live(change.version.entry)
  }

  claim every draft in result { keeps_the_desk(draft, entries) }
  claim every draft in result {
    every minute: Int {
      if takes_in(draft.entry, minute) {
        any change in changes {
          change.version.status != :crossed_out and takes_in(change.version.entry, minute)
        }
      }
    }
  }

  in_order = changes.sorted_by(change => change.version.entry.over_at())
  ids = ids_for(in_order)
  as_changed = List.filled_by(in_order.size, index => Draft.of(ids[index], in_order[index].version))

  // A draft that has an entry has it from a change that stands.
  prove every index, draft in as_changed {
    version = in_order[index].version
    changes.has(in_order[index])
      and (draft.entry is none or version.status == :stands and draft.entry == version.entry)
  }

  drafts = as_changed.flat_map(draft => sparing_the_desk(draft, entries))

  // The line that moves the board is the last, and has to be about the latest eruption. That's how
  // a live watch tells a window that was corrected from one that passed in silence. A watch
  // that's carried on follows the other watches, so that it can't be given the name of one of them.
  drafts.sorted_by(draft => {
    before = if draft.id is some(id) { entries.get(id)?.eruption() } else { none }
    (max(before?.start else 0, draft.entry?.eruption()?.start else 0), draft.pooled == :carried_on)
  })
}

// Our watch stays live, with its last press where it was. If their version of it ends anywhere
// else, that's taken as hours, and ours goes on as a new entry.
fn sparing_the_desk(draft: Draft, entries: Map<Int, Entry>) -> List<Draft> {
  proved require not is_live(draft.entry)
  claim every each in result { keeps_the_desk(each, entries) }
  claim every each in result {
    every minute: Int {
      if takes_in(each.entry, minute) { takes_in(draft.entry, minute) }
    }
  }

  id = draft.id else return [draft]
  ours = entries.get(id) else return [draft]
  press = ours.last_press() else return [draft]
  if draft.entry is some(theirs) and theirs.watch() is some(watch) and watch.to == press {
    return [
      Draft { ..draft, entry: Entry { ..theirs, fact: :watch(Watch { ..watch, is_live: true }) } },
    ]
  }

  rest = Entry { ..ours, fact: :watch(Watch { from: press, to: press, is_live: true }) }
  [Draft { ..draft, id: none }, Draft { id, entry: rest, pooled: :carried_on }]
}

spec fn keeps_the_desk(draft: Draft, entries: Map<Int, Entry>) -> Bool {
  draft.entry?.last_press()
    == if draft.id is some(id) { entries.get(id)?.last_press() } else { none }
}

spec fn takes_in(entry: Entry?, minute: Int) -> Bool {
  entry?.fact is some(:watch(watch)) and watch.from <= minute < watch.to
}

// An account that comes to stand in place of one of ours trades ids with it. To the score and the
// desk, ours has then been corrected.
fn ids_for(changes: [Change]) -> List<Int?> {
  var ids = changes.map(change => change.was?.id), fallen = List<(Int, Eruption)>()
  for index, change in changes {
    if change.eruption_before() is some(eruption) and change.version.status != :stands {
      fallen.push((index, eruption))
    }
  }

  for index, change in changes {
    if change.eruption_before() is not none { continue }
    eruption = change.version.standing_eruption() else continue
    place = fallen.find_where(((_, ours)) => ours.may_be(eruption)) else continue
    ids.swap(index, fallen.remove(place).0)
  }

  ids
}
