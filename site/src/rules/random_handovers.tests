// Three volunteers keep watch and open each other's backups at random, so that notebooks come in by
// every way that there is. Each watch is in the name of the volunteer whose phone it was started
// on.
import ./corrections
import ./entries { Entry, Minute, Watch, is_live }
import ./helpers { picked, seen }
import ./intake
import ./live_watch
import ./news { News }
import ./notebook { Notebook }
import ./park { Park }
import ./pool { Plan }

type Volunteer = ada | bo | cy

type Act =
  | arrive
  | still_here
  | leave
  | eruption
  | add_note(pick: u8)
  | move_end(pick: u8)
  | cross_out(pick: u8)
  | restore(pick: u8)

type Step =
  | act(Act)
  | add_geyser
  | open_latest(whose: Volunteer, keeps_both: Bool)
  | open_older(pick: u8, keeps_both: Bool)

type Steps = List<(Volunteer, Step)> where it.size <= 40

fn act_on(edit notebook: Notebook, act: Act, who: Volunteer, now: Minute) {
  match act {
    :arrive => live_watch.begin(edit notebook, now, who.name)
    :still_here => live_watch.vouch(edit notebook, now)
    :leave => live_watch.end(edit notebook, now)
    :eruption => _ = live_watch.note(edit notebook, now, Entry { ..seen(now), observer: who.name })
    :add_note(pick) => if picked(notebook.entries(), pick) is some((id, was)) {
      corrections.revise(edit notebook, now, id, was, Entry { ..was, note: "{now}" })
    }
    :move_end(pick) => if picked(notebook.entries(), pick) is some((id, was))
        and was.watch() is some(watch) {
      fact = entries.Fact.watch(Watch { from: watch.from, to: watch.to + 1 })
      corrections.revise(edit notebook, now, id, was, Entry { ..was, fact })
    }
    :cross_out(pick) => if picked(notebook.entries(), pick) is some((id, was)) {
      corrections.revise(edit notebook, now, id, was, none)
    }
    :restore(pick) => if picked(notebook.crossed_out(), pick) is some((id, was)) {
      corrections.revise(edit notebook, now, id, none, was)
    }
  }
}

// The last press of each live watch, with its geyser's id.
fn desks(park: Park) -> List<(Int, Minute)> {
  park.geysers.filter_map(geyser => (geyser.id, (try live_watch.current(geyser.notebook)).watch.to))
}

fn open(edit park: Park, backup: Park, keeps_both: Bool, now: Minute) {
  before = desks(park)
  for namesake in intake.open(edit park, backup, now).namesakes {
    if keeps_both {
      _ = intake.add_beside(edit park, namesake.theirs)
    } else {
      intake.pool_notes(edit park, namesake, now)
    }
  }

  expect desks(park) == before

  // All of their hours have come, up to the last press.
  for theirs in backup.geysers {
    expect park.geysers.any(ours => News.of(Plan.of(ours.notebook, theirs.notebook)).is_empty())
  }
}

// Ada is on watch, and the others have just opened her backup if `are_copies`.
fn first_phones(are_copies: Bool, now: Minute) -> List<Park> {
  var phones = List.filled(3, Park()), notebook = Notebook()
  act_on(edit notebook, :arrive, :ada, now)
  _ = phones[0].add("Beehive", notebook)
  if are_copies {
    for other in 1..3 { open(edit phones[other], copy phones[0], false, now) }
  }

  phones
}

test "a desk only ever has its own volunteer's watch, and no backup disturbs it" (
  steps: Steps,
  are_copies: Bool,
) {
  var now = Minute(1000), backups = List<Park>()
  var phones = first_phones(are_copies, now)
  for (who, step) in steps {
    now += 5
    var park = copy phones[Int(who)]
    backups.push(park)
    match step {
      :act(act) => if park.geysers.last()?.id is some(id) and edit park.find(id) is some(geyser) {
        act_on(edit geyser.notebook, act, who, now)
      }
      :add_geyser => if park.geysers.is_empty() { _ = park.add("Beehive", Notebook()) }
      :open_latest(whose, keeps_both) => open(edit park, phones[Int(whose)], keeps_both, now)
      :open_older(pick, keeps_both) =>
        open(edit park, backups[Int(pick) % backups.size], keeps_both, now)
    }

    for geyser in park.geysers {
      expect geyser.notebook.entries()
        .all((_, entry) => not is_live(entry) or entry.observer == who.name)
    }

    phones[Int(who)] = park
  }
}
