// The park's geysers, each with a notebook of its own. This is what's saved.
import json { Json }
import unicode
import ./entries { Minute, is_live }
import ./news { News }
import ./notebook { Notebook }
import ./pool { Plan }

pub data Geyser {
  key id: Int,
  name: Text,
  notebook: Notebook,
  is_example: Bool = false,
  playing_since: Moment? = none,  // When the stopwatch was started, if it's running.
}

pub type NameProblem = blank | taken

pub type Park { pub readonly geysers: List<Geyser>, next_id: Int }
pub Park is Json

pub fn Park.new() -> Park { Park { geysers: [], next_id: 1 } }

pub fn Park.find(self, id: Int) -> edit Geyser? {
  @geysers[try @geysers.find_where(geyser => geyser.id == id)]
}

// Returns the new geyser's id. An id is never used again, so an old link can't lead to the wrong
// geyser.
pub fn Park.add(edit self, name: Str, take notebook: Notebook, is_example: Bool = false) -> Int {
  claim keeps(@geysers, old @geysers)

  id = @next_id
  @geysers.push(Geyser { id, name: @checked_name(name, id), notebook, is_example })
  @next_id += 1
  id
}

pub fn Park.rename(edit self, id: Int, name: Str) {
  claim keeps(@geysers, old @geysers)

  checked = @checked_name(name, id)
  if edit @find(id) is some(geyser) { geyser.name = checked }
}

pub fn Park.remove(edit self, id: Int) {
  claim every geyser in old @geysers { @geysers.has(geyser) == (geyser.id != id) }

  @geysers.retain(geyser => geyser.id != id)
}

// The stopwatch is running for each of these geysers.
pub data StillTiming { names: List<Text> }

// The text of a backup.
pub fn Park.backup(self) -> Text {
  // No hours leave the device without an eruption that was seen in them, and is still being timed.
  claim succeeds == every geyser in @geysers { geyser.is_example or geyser.playing_since is none }

  timed = @geysers.filter(geyser => not geyser.is_example and geyser.playing_since is not none)
  if not timed.is_empty() { fail StillTiming { names: timed.map(geyser => geyser.name) } }
  json.encode(self)
}

// A backup's geyser that has gone its own way, and the id of ours that has its name.
pub data Namesake { key id: Int, theirs: Geyser }

// `gained` has the names of the geysers that gained something. The namesakes are left for someone
// to decide on.
pub data Intake { gained: List<Text> = [], namesakes: List<Namesake> = [] }

// Takes in what a backup has that the park doesn't, as far as that needs no question.
pub fn Park.take_in(edit self, backup: Park) -> Intake {
  // No line that the park had is lost or changed.
  claim keeps(@geysers, old @geysers)
  claim keeps_the_desks(@geysers, old @geysers)

  // Every real notebook in the backup is then in the park, with its live watch as hours and perhaps
  // with more lines, or is left to be decided on.
  claim every theirs in backup.geysers {
    theirs.is_example
      or is_among(theirs, @geysers)
      or any namesake in result.namesakes { namesake.theirs == theirs }
  }

  claim every namesake in result.namesakes { not namesake.theirs.is_example }

  var gained = List<Text>(), namesakes = List<Namesake>()
  for geyser in backup.geysers {
    if @geysers.any(ours => is_same(ours, geyser) and ours.notebook.continues(geyser.notebook)) {
      continue
    }

    if @geysers.find_where(
      ours => is_same(ours, geyser) and ours.notebook.can_catch_up_with(geyser.notebook)
    ) is some(index) {
      @geysers[index].notebook.catch_up_with(geyser.notebook)
      gained.push(@geysers[index].name)
    } else if @geysers.first_where(ours => can_pool(ours, geyser)) is some(ours) {
      namesakes.push(Namesake { id: ours.id, theirs: geyser })
    } else if not @geysers.any(ours => is_same_example(ours, geyser)) {
      gained.push(@add_beside(geyser))
    }
  }

  Intake { gained, namesakes }
}

// Adds a backup's geyser under a name that's free, and returns that.
pub fn Park.add_beside(edit self, theirs: Geyser) -> Text {
  claim keeps(@geysers, old @geysers) and is_among(theirs, @geysers)
  claim keeps_the_desks(@geysers, old @geysers)

  name = @free_name(theirs.name)
  var notebook = Notebook()
  notebook.catch_up_with(theirs.notebook)
  @geysers.push(Geyser { id: @next_id, name, notebook, is_example: theirs.is_example })
  @next_id += 1
  name
}

pub fn Park.pool(edit self, namesake: Namesake, now: Minute) {
  claim keeps(@geysers, old @geysers)
  claim keeps_the_desks(@geysers, old @geysers)

  if edit @find(namesake.id) is some(ours) {
    pool.pool(edit ours.notebook, namesake.theirs.notebook, now)
  }
}

// Returns false if the namesake has news, which takes somebody's yes. Otherwise all that's taken is
// when its entries last changed, so that an older change can't win later on.
pub fn Park.pool_if_no_news(edit self, namesake: Namesake, now: Minute) -> Bool {
  claim keeps(@geysers, old @geysers)
  claim keeps_the_desks(@geysers, old @geysers)

  ours = @find(namesake.id) else return true
  plan = Plan.of(ours.notebook, namesake.theirs.notebook)
  if not News.of(plan).is_empty() { return false }
  if not plan.changes.is_empty() and plan.until <= now {
    @pool(namesake, now) catch _ { panic("their notes don't run past now") }
  }

  true
}

spec fn keeps(geysers: [Geyser], earlier: [Geyser]) -> Bool {
  geysers.size >= earlier.size and every index, was in earlier {
    geysers[index].id == was.id
      and notebook.begins_with(geysers[index].notebook.lines, was.notebook.lines)
  }
}

// A geyser that's new here has no live watch, and the rest have the ones that they had.
spec fn keeps_the_desks(geysers: [Geyser], earlier: [Geyser]) -> Bool {
  every index, geyser in geysers {
    if index < earlier.size {
      notebook.has_same_desk(geyser.notebook, earlier[index].notebook)
    } else {
      every id: Int { not is_live(geyser.notebook.entry(id)) }
    }
  }
}

spec fn is_among(geyser: Geyser, geysers: [Geyser]) -> Bool {
  any ours in geysers {
    notebook.begins_with_copy(ours.notebook.lines, geyser.notebook.lines)
  }
}

// Whether two notebooks, of which one continues the other, are about one geyser. An eruption that
// they share shows it. Watches don't, since a volunteer can watch two geysers at once.
fn is_same(ours: Geyser, theirs: Geyser) -> Bool {
  ours.is_example == theirs.is_example
    and (is_named_after(ours.name, theirs.name) or has_eruption(ours) and has_eruption(theirs))
}

fn can_pool(ours: Geyser, theirs: Geyser) -> Bool {
  not ours.is_example
    and not theirs.is_example
    and unicode.name_key(ours.name) == unicode.name_key(theirs.name)
}

// Each device makes up its own examples, and may have given one a number to tell it from another.
fn is_same_example(ours: Geyser, theirs: Geyser) -> Bool {
  if not ours.is_example or not theirs.is_example { return false }
  (our_name, their_name) = (unicode.name_key(ours.name), unicode.name_key(theirs.name))
  is_named_after(our_name, their_name)
    or is_named_after(their_name, our_name)
    or ours.notebook.lines.first() == theirs.notebook.lines.first()
}

fn has_eruption(geyser: Geyser) -> Bool {
  geyser.notebook.lines.any(line => line.entry?.eruption() is not none)
}

// It's the original name, or one that `free_name` could have made of it.
fn is_named_after(name: Str, original: Str) -> Bool {
  name == original or name.strip_prefix("{original} (")?.strip_suffix(")")?.to_int() is not none
}

fn Park.free_name(self, wanted: Str) -> Text {
  var name: Text = wanted, number = 1
  while name.is_blank() or @has_other_named(name, @next_id) {
    number += 1
    name = "{wanted} ({number})"
  }

  name
}

fn Park.checked_name(self, name: Str, id: Int) -> Text {
  trimmed = unicode.trim(name)
  if trimmed.is_empty() { fail NameProblem.blank }
  if @has_other_named(trimmed, id) { fail NameProblem.taken }
  trimmed
}

fn Park.has_other_named(self, name: Str, id: Int) -> Bool {
  @geysers.any(other => other.id != id and unicode.name_key(other.name) == unicode.name_key(name))
}
