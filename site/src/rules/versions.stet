// An entry as it travels between devices: what it's called everywhere, and when it last changed.
// Only a pooled line saves those. For the rest they're worked out from the lines, so a notebook
// that was saved before there was pooling has them too.
import codec
import sha256
import ./entries { Entry, Eruption, Minute, Watch }
import ./notebook { Line, Notebook, Status, entry_in }

// `made_at` is when the last change was made, and `changes` counts them, with the first writing.
// `counts_from` is the latest `made_at` so far, so that a change outranks the one that it was made
// to even if the clock has been set back.
pub data Stamp { name: Text, made_at: Minute, counts_from: Minute, changes: Int }

// `entry` is as it was last written, though a watch is never live, since only its hours travel.
// A crossing out travels too, but each device works out for itself which accounts stand.
pub data Version { stamp: Stamp, entry: Entry, status: Status }

pub fn Version.standing_eruption(self) -> Eruption? {
  if @status == :stands { @entry.eruption() } else { none }
}

// A watch that pooling has carried on stays on its own device until somebody changes it.
pub fn Version.travels(self) -> Bool { @stamp.changes > 0 }

// The later of two versions of one entry. Ties go by nothing but what travels.
pub fn later(ours: Version, theirs: Version) -> Version {
  claim result == ours or result == theirs
  claim result.stamp.counts_from == max(ours.stamp.counts_from, theirs.stamp.counts_from)

  if ours == theirs or precedence(theirs) <= precedence(ours) { ours } else { theirs }
}

fn precedence(version: Version) -> (Int, Int, Bool, Int, Text) {
  (stamp, is_crossed_out) = (version.stamp, version.status == :crossed_out)
  (stamp.counts_from, stamp.changes, is_crossed_out, stamp.made_at, spelled(version.entry))
}

// The version of every entry that the notebook has had, by its id there.
pub fn all(notebook: Notebook) -> Map<Int, Version> {
  claim every id, version in result { has_hours_of(notebook.entry(id), version) }

  var versions = Map<Int, Version>(), name = ""
  for index, line in notebook.lines {
    invariant every id, version in versions {
      has_hours_of(entry_in(notebook.lines[..index], id), version)
    }

    name = name_after(name, line)
    if version_on(line, versions.get(line.id), name) is some(version) {
      versions[line.id] = version
    }
  }

  versions
}

// A watch that isn't crossed out has the hours that its entry has, and isn't live.
pub spec fn has_hours_of(entry: Entry?, version: Version) -> Bool {
  if version.status != :crossed_out and version.entry.fact is :watch(hours) {
    entry?.fact is some(:watch(watch)) and hours == Watch { from: watch.from, to: watch.to }
  }
}

fn version_on(line: Line, before: Version?, new_name: Str) -> Version? {
  claim if result is some(version) { has_hours_of(line.entry, version) } else { before is none }

  entry = line.wording()?.as_hours() else (try before).entry
  var status = line.status()

  // Only a backup that was edited by hand could say this of a watch.
  if status == :other_account and entry.fact is :watch(_) { status = :crossed_out }
  stamp = line.stamp() else stamp_for(line, entry, before, new_name)
  Version { stamp, entry, status }
}

// The stamp of a change that was made on this device.
fn stamp_for(line: Line, entry: Entry, before: Version?, new_name: Str) -> Stamp {
  made_at = line.written_at
  if line.pooled == :carried_on {
    return Stamp { name: new_name, made_at, counts_from: made_at, changes: 0 }
  }

  was = before else return Stamp { name: new_name, made_at, counts_from: made_at, changes: 1 }

  // Ending a watch at its last press says nothing new about its hours.
  if entry == was.entry and (line.status() == :crossed_out) == (was.status == :crossed_out) {
    return was.stamp
  }

  counts_from = max(made_at, was.stamp.counts_from)
  Stamp { name: was.stamp.name, made_at, counts_from, changes: was.stamp.changes + 1 }
}

// An entry is named for all the lines up to its first. So two copies of a notebook agree on the
// entries that they had when they parted, and on no others. Names are saved on other devices, so
// what goes into one must never change.
fn name_after(earlier: Str, line: Line) -> Text {
  entry = line.entry.map(written => spelled(written)) else ""
  pooled = line.stamp()?.name else ""
  codec.base64(sha256.sha256("{earlier}{pooled} {line.written_at} {line.id} {entry}")[..9])
}

fn spelled(entry: Entry) -> Text {
  fact = match entry.fact {
    :eruption(seen) => "eruption {seen.start} {seen.give_or_take} {seen.length else 0}"
    :watch(watch) => "watch {watch.from} {watch.to}"
  }

  "{fact} {entry.observer.size} {entry.observer} {entry.note}"
}
