// What pooling would add and change, as a volunteer would see it in the logbook.
import ./entries { Entry }
import ./pool { Change }

pub data Correction { before: Entry, after: Entry }

// Two accounts that are taken for one eruption.
pub data Pair { standing: Entry, other: Entry }

// Each list runs from the latest entry to the earliest. `already_crossed_out` has those that we
// don't have standing, and that come in only to be read.
pub data News {
  added: List<Entry> = [],
  corrected: List<Correction> = [],
  crossed_out: List<Entry> = [],
  restored: List<Entry> = [],
  pairs: List<Pair> = [],
  already_crossed_out: List<Entry> = [],
}

// There can be changes and no news, as when both sides have made the same correction.
pub fn News.is_empty(self) -> Bool { self == News {} }

pub fn News.of(changes: [Change]) -> News {
  // An account that takes the place of one of ours isn't one more eruption.
  replacements = Set.of(
    changes
      .filter(change => change.was?.standing is not none)
      .filter_map(change => change.gives_way_to?.stamp.name)
  )
  var news = News {}
  for change in changes.sorted_by(change => -change.version.entry.over_at()) {
    (entry, was) = (change.version.entry, change.was)
    if is_alike(change) { continue }
    if change.gives_way_to is some(standing) {
      news.pairs.push(Pair { standing: standing.entry, other: entry })
    } else if change.version.is_crossed_out {
      if was is some(held) and not held.version.is_crossed_out {
        news.crossed_out.push(held.version.entry)
      } else {
        news.already_crossed_out.push(entry)
      }
    } else if was is some(held) {
      if held.standing is none {
        news.restored.push(entry)
      } else {
        news.corrected.push(Correction { before: held.version.entry, after: entry })
      }
    } else if not replacements.has(change.version.stamp.name) {
      news.added.push(entry)
    }
  }

  news
}

// All that differs is when it was last changed.
fn is_alike(change: Change) -> Bool {
  held = change.was else return false
  held.version.entry == change.version.entry
    and held.version.is_crossed_out == change.version.is_crossed_out
    and (held.standing is not none) == change.stands()
}
