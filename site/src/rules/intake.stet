// Opening a backup. Each of its geysers is here already, continues one of ours, is new to us, or
// has gone its own way. The last kind can be pooled with ours or kept beside it.
import unicode
import ./entries { Minute, is_live }
import ./news { News }
import ./notebook { Notebook }
import ./park { Geyser, Park, is_named_after, keeps }
import ./pool { Plan }

// A backup's geyser that has gone its own way, and the id of ours that has its name.
pub data Namesake { key id: Int, theirs: Geyser }

// `gained` has the names of the geysers that gained something. The namesakes are left for someone
// to decide on.
pub data Intake { gained: List<Text> = [], namesakes: List<Namesake> = [] }

// Takes in all that needs no question. The namesakes that it returns are those with news.
pub fn open(edit park: Park, backup: Park, now: Minute) -> Intake {
  claim keeps(park.geysers, old park.geysers)
  claim keeps_the_desks(park.geysers, old park.geysers)

  Intake { gained, namesakes } = take_lines(edit park, backup)
  var to_ask_about = List<Namesake>()
  for namesake in take namesakes {
    ours = park.find(namesake.id) else continue
    plan = Plan.of(ours.notebook, namesake.theirs.notebook)
    if not News.of(plan).is_empty() {
      to_ask_about.push(namesake)
    } else if not plan.changes.is_empty() and plan.until <= now {
      // All that this takes is when their entries last changed, so that an older change can't win.
      pool_notes(edit park, namesake, now) catch _ { panic("their notes don't run past now") }
    }
  }

  Intake { gained, namesakes: to_ask_about }
}

// Takes in, line for line, each notebook that's new to us or continues one of ours.
fn take_lines(edit park: Park, backup: Park) -> Intake {
  // No line that the park had is lost or changed.
  claim keeps(park.geysers, old park.geysers)
  claim keeps_the_desks(park.geysers, old park.geysers)

  // Every real notebook in the backup is then in the park, with its live watch as hours and perhaps
  // with more lines, or is left to be decided on.
  claim every theirs in backup.geysers {
    theirs.is_example
      or is_among(theirs, park.geysers)
      or any namesake in result.namesakes { namesake.theirs == theirs }
  }

  claim every namesake in result.namesakes { not namesake.theirs.is_example }

  var gained = List<Text>(), namesakes = List<Namesake>()
  for theirs in backup.geysers {
    if park.geysers.any(ours => is_older_copy(theirs, ours)) { continue }
    if park.geysers.find_where(ours => is_newer_copy(theirs, ours)) is some(index) {
      park.at(index).notebook.catch_up_with(theirs.notebook)
      gained.push(park.geysers[index].name)
    } else if park.geysers.first_where(ours => is_real_namesake(theirs, ours)) is some(ours) {
      namesakes.push(Namesake { id: ours.id, theirs })
    } else if not park.geysers.any(ours => is_example_again(theirs, ours)) {
      gained.push(add_beside(edit park, theirs))
    }
  }

  Intake { gained, namesakes }
}

// Adds a backup's geyser under a name that's free, and returns that.
pub fn add_beside(edit park: Park, theirs: Geyser) -> Text {
  claim keeps(park.geysers, old park.geysers) and is_among(theirs, park.geysers)
  claim keeps_the_desks(park.geysers, old park.geysers)

  var notebook = Notebook()
  notebook.catch_up_with(theirs.notebook)
  park.add_numbered(theirs.name, notebook, theirs.is_example)
}

pub fn pool_notes(edit park: Park, namesake: Namesake, now: Minute) {
  claim keeps(park.geysers, old park.geysers)
  claim keeps_the_desks(park.geysers, old park.geysers)

  if edit park.find(namesake.id) is some(ours) {
    pool.pool(edit ours.notebook, namesake.theirs.notebook, now)
  }
}

// Ours has every line that theirs has.
fn is_older_copy(theirs: Geyser, ours: Geyser) -> Bool {
  may_be_copy(theirs, ours) and ours.notebook.continues(theirs.notebook)
}

// Theirs has every line that ours has, and the rest can simply be added.
fn is_newer_copy(theirs: Geyser, ours: Geyser) -> Bool {
  may_be_copy(theirs, ours) and ours.notebook.can_catch_up_with(theirs.notebook)
}

// Lines that agree don't show a copy by themselves, since a volunteer can watch two geysers at
// once. It also takes the same name, or an eruption among those lines.
fn may_be_copy(theirs: Geyser, ours: Geyser) -> Bool {
  ours.is_example == theirs.is_example
    and (is_named_after(ours.name, theirs.name) or has_eruption(ours) and has_eruption(theirs))
}

fn has_eruption(geyser: Geyser) -> Bool {
  geyser.notebook.lines.any(line => line.entry?.eruption() is not none)
}

// Both are real and have one name, ignoring capitals, whatever their lines say.
fn is_real_namesake(theirs: Geyser, ours: Geyser) -> Bool {
  not ours.is_example
    and not theirs.is_example
    and unicode.name_key(ours.name) == unicode.name_key(theirs.name)
}

// Both are the same made-up geyser. Each device makes up its own lines for it, and may have given
// it a number to tell it from another.
fn is_example_again(theirs: Geyser, ours: Geyser) -> Bool {
  if not ours.is_example or not theirs.is_example { return false }
  (our_name, their_name) = (unicode.name_key(ours.name), unicode.name_key(theirs.name))
  is_named_after(our_name, their_name)
    or is_named_after(their_name, our_name)
    or ours.notebook.lines.first() == theirs.notebook.lines.first()
}

// A geyser that's new here has no live watch, and the rest have the ones that they had.
spec fn keeps_the_desks(geysers: [Geyser], earlier: [Geyser]) -> Bool {
  every index, geyser in geysers {
    if index < earlier.size {
      notebook.has_same_desk(geyser.notebook, earlier[index].notebook)
    } else {
      every id: Int { not is_live(geyser.notebook.entry(id)) }
    }
  }
}

spec fn is_among(geyser: Geyser, geysers: [Geyser]) -> Bool {
  any ours in geysers {
    notebook.begins_with_copy(ours.notebook.lines, geyser.notebook.lines)
  }
}
