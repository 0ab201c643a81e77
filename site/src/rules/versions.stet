// An entry as it travels between devices: what it's called everywhere, and when it last changed.
// Only a pooled line saves those. For the rest they're worked out from the lines, so a notebook
// that was saved before there was pooling has them too.
import codec
import sha256
import ./entries { Entry, Minute, Watch }
import ./notebook { Line, Notebook, entry_in }

// `made_at` is when the last change was made, and `changes` counts them, with the first writing.
// `counts_from` is the latest `made_at` so far, so that a change outranks the one that it was made
// to even if the clock has been set back.
pub data Stamp { name: Text, made_at: Minute, counts_from: Minute, changes: Int }

// `entry` is as it was last written, though a watch is never open, since only its hours travel.
pub data Version { stamp: Stamp, entry: Entry, is_crossed_out: Bool }

// A watch that pooling has carried on stays on its own device until somebody changes it.
pub fn Version.travels(self) -> Bool { @stamp.changes > 0 }

// The later of two versions of one entry. Ties go by nothing but the versions themselves.
pub fn later(ours: Version, theirs: Version) -> Version {
  claim result == ours or result == theirs
  claim result.stamp.counts_from == max(ours.stamp.counts_from, theirs.stamp.counts_from)

  if ours == theirs or precedence(theirs) < precedence(ours) { ours } else { theirs }
}

fn precedence(version: Version) -> (Int, Int, Bool, Int, Text) {
  stamp = version.stamp
  (stamp.counts_from, stamp.changes, version.is_crossed_out, stamp.made_at, spelled(version.entry))
}

// The version of every entry that the notebook has had, by its id there.
pub fn all(notebook: Notebook) -> Map<Int, Version> {
  claim every id, version in result { has_hours_of(notebook.entry(id), version) }

  var versions = Map<Int, Version>(), name = ""
  for index, line in notebook.lines {
    invariant every id, version in versions {
      has_hours_of(entry_in(notebook.lines[..index], id), version)
    }

    name = name_after(name, line)
    if version_on(line, versions.get(line.id), name) is some(version) {
      versions[line.id] = version
    }
  }

  versions
}

// A watch that isn't crossed out has the hours that its entry has, and isn't live.
pub spec fn has_hours_of(entry: Entry?, version: Version) -> Bool {
  if not version.is_crossed_out and version.entry.fact is :watch(hours) {
    entry?.fact is some(:watch(watch)) and hours == Watch { from: watch.from, to: watch.to }
  }
}

fn version_on(line: Line, before: Version?, new_name: Str) -> Version? {
  claim if result is some(version) { has_hours_of(line.entry, version) } else { before is none }

  if line.entry is none
      and line.pooled is some(:other_account(stamp, entry) | :crossed_out(stamp, entry)) {
    is_other = line.pooled is some(:other_account(_, _)) and entry.fact is :eruption(_)
    return Version { stamp, entry, is_crossed_out: not is_other }
  }

  (made_at, is_crossed_out) = (line.written_at, line.entry is none)
  entry = if line.entry is some(written) { written.as_hours() } else { (try before).entry }
  if line.pooled is some(:stands(stamp)) { return Version { stamp, entry, is_crossed_out } }
  if line.pooled == :carried_on {
    stamp = Stamp { name: new_name, made_at, counts_from: made_at, changes: 0 }
    return Version { stamp, entry, is_crossed_out }
  }

  was = before else {
    stamp = Stamp { name: new_name, made_at, counts_from: made_at, changes: 1 }
    return Version { stamp, entry, is_crossed_out }
  }

  // Ending a watch at its last press says nothing new about its hours.
  if entry == was.entry and is_crossed_out == was.is_crossed_out { return was }
  counts_from = max(made_at, was.stamp.counts_from)
  stamp = Stamp { name: was.stamp.name, made_at, counts_from, changes: was.stamp.changes + 1 }
  Version { stamp, entry, is_crossed_out }
}

// An entry is named for all the lines up to its first. So two copies of a notebook agree on the
// entries that they had when they parted, and on no others. Names are saved on other devices, so
// what goes into one must never change.
fn name_after(earlier: Str, line: Line) -> Text {
  entry = line.entry.map(written => spelled(written)) else ""
  pooled = match line.pooled {
    some(:stands(stamp) | :other_account(stamp, _) | :crossed_out(stamp, _)) => stamp.name
    else => ""
  }

  codec.base64(sha256.sha256("{earlier}{pooled} {line.written_at} {line.id} {entry}")[..9])
}

fn spelled(entry: Entry) -> Text {
  fact = match entry.fact {
    :eruption(seen) => "eruption {seen.start} {seen.give_or_take} {seen.length else 0}"
    :watch(watch) => "watch {watch.from} {watch.to}"
  }

  "{fact} {entry.observer.size} {entry.observer} {entry.note}"
}
