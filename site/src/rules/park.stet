// The park's geysers, each with a notebook of its own. This is what's saved.
import json { Json }
import unicode
import ./notebook { Notebook }

pub data Geyser {
  key id: Int,
  name: Text,
  notebook: Notebook,
  is_example: Bool = false,
  playing_since: Moment? = none,  // When the stopwatch was started, if it's running.
}

pub type NameProblem = blank | taken

pub type Park { pub readonly geysers: List<Geyser>, next_id: Int }
pub Park is Json

pub fn Park.new() -> Park { Park { geysers: [], next_id: 1 } }

pub fn Park.find(self, id: Int) -> edit Geyser? {
  @geysers[try @geysers.find_where(geyser => geyser.id == id)]
}

pub fn Park.at(self, index: Int) -> edit Geyser { @geysers[index] }

// Returns the new geyser's id. An id is never used again, so an old link can't lead to the wrong
// geyser.
pub fn Park.add(edit self, name: Str, take notebook: Notebook, is_example: Bool = false) -> Int {
  claim keeps(@geysers, old @geysers)

  id = @next_id
  @geysers.push(Geyser { id, name: @checked_name(name, id), notebook, is_example })
  @next_id += 1
  id
}

// Adds a geyser, with a number after its name if that's taken. Returns the name that it was given.
pub fn Park.add_numbered(
  edit self,
  wanted: Str,
  take notebook: Notebook,
  is_example: Bool,
) -> Text {
  name = @free_name(wanted)
  @geysers.push(Geyser { id: @next_id, name, notebook, is_example })
  @next_id += 1
  name
}

pub fn Park.rename(edit self, id: Int, name: Str) {
  claim keeps(@geysers, old @geysers)

  checked = @checked_name(name, id)
  if edit @find(id) is some(geyser) { geyser.name = checked }
}

pub fn Park.remove(edit self, id: Int) {
  claim every geyser in old @geysers { @geysers.has(geyser) == (geyser.id != id) }

  @geysers.retain(geyser => geyser.id != id)
}

// The stopwatch is running for each of these geysers.
pub data StillTiming { names: List<Text> }

// The text of a backup.
pub fn Park.backup(self) -> Text {
  // No hours leave the device without an eruption that was seen in them, and is still being timed.
  claim succeeds == every geyser in @geysers { geyser.is_example or geyser.playing_since is none }

  timed = @geysers.filter(geyser => not geyser.is_example and geyser.playing_since is not none)
  if not timed.is_empty() { fail StillTiming { names: timed.map(geyser => geyser.name) } }
  json.encode(self)
}

// Every geyser is where it was, and has all the lines that it had.
pub spec fn keeps(geysers: [Geyser], earlier: [Geyser]) -> Bool {
  geysers.size >= earlier.size and every index, was in earlier {
    geysers[index].id == was.id
      and notebook.begins_with(geysers[index].notebook.lines, was.notebook.lines)
  }
}

// It's the original name, or one that `add_numbered` could have made of it.
pub fn is_named_after(name: Str, original: Str) -> Bool {
  name == original or name.strip_prefix("{original} (")?.strip_suffix(")")?.to_int() is not none
}

fn Park.free_name(self, wanted: Str) -> Text {
  var name: Text = wanted, number = 1
  while name.is_blank() or @has_other_named(name, @next_id) {
    number += 1
    name = "{wanted} ({number})"
  }

  name
}

fn Park.checked_name(self, name: Str, id: Int) -> Text {
  trimmed = unicode.trim(name)
  if trimmed.is_empty() { fail NameProblem.blank }
  if @has_other_named(trimmed, id) { fail NameProblem.taken }
  trimmed
}

fn Park.has_other_named(self, name: Str, id: Int) -> Bool {
  @geysers.any(other => other.id != id and unicode.name_key(other.name) == unicode.name_key(name))
}
