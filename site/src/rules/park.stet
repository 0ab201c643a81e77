// The park's geysers, each with a notebook of its own. This is what's saved.
import json { Json }
import unicode
import ./notebook { Notebook }

pub data Geyser {
  key id: Int,
  name: Text,
  notebook: Notebook,
  is_example: Bool = false,
  playing_since: Moment? = none,  // When the stopwatch was started, if it's running.
}

pub type NameProblem = blank | taken

pub type Park { pub readonly geysers: List<Geyser>, next_id: Int }
pub Park is Json

pub fn Park.new() -> Park { Park { geysers: [], next_id: 1 } }

pub fn Park.find(self, id: Int) -> edit Geyser? {
  @geysers[try @geysers.find_where(geyser => geyser.id == id)]
}

// Returns the new geyser's id. An id is never used again, so an old link can't lead to the wrong
// geyser.
pub fn Park.add(edit self, name: Str, notebook: Notebook, is_example: Bool = false) -> Int {
  id = @next_id
  @geysers.push(Geyser { id, name: @checked_name(name, id), notebook, is_example })
  @next_id += 1
  id
}

pub fn Park.rename(edit self, id: Int, name: Str) {
  checked = @checked_name(name, id)
  if edit @find(id) is some(geyser) { geyser.name = checked }
}

pub fn Park.remove(edit self, id: Int) { @geysers.retain(geyser => geyser.id != id) }

fn Park.checked_name(self, name: Str, id: Int) -> Text {
  trimmed = unicode.trim(name)
  if trimmed.is_empty() { fail NameProblem.blank }
  if @has_other_named(trimmed, id) { fail NameProblem.taken }
  trimmed
}

fn Park.has_other_named(self, name: Str, id: Int) -> Bool {
  @geysers.any(other => other.id != id and unicode.name_key(other.name) == unicode.name_key(name))
}
