// What pooling would add and change, as a volunteer would see it in the logbook.
import ./entries { Entry }
import ./pool { Plan }
import ./versions { Version }

pub data Correction { before: Entry, after: Entry }

// Two accounts that are taken for one eruption.
pub data Pair { standing: Entry, other: Entry }

// Each list runs from the latest entry to the earliest. `already_crossed_out` has those that we
// don't have standing, and that come in only to be read.
pub data News {
  added: List<Entry> = [],
  corrected: List<Correction> = [],
  crossed_out: List<Entry> = [],
  restored: List<Entry> = [],
  pairs: List<Pair> = [],
  already_crossed_out: List<Entry> = [],
}

// There can be changes and no news, as when both sides have made the same correction.
pub fn News.is_empty(self) -> Bool { self == News {} }

pub fn News.of(plan: Plan) -> News {
  // An account that takes the place of one of ours isn't one more eruption.
  replacements = Set.of(
    plan.changes
      .filter(change => change.was?.version.status == :stands)
      .filter_map(change => plan.stand_ins.get(change.version.stamp.name)?.stamp.name)
  )
  var news = News {}
  for change in plan.changes.sorted_by(change => -change.version.entry.over_at()) {
    Version { stamp, entry, status } = change.version
    was = change.was?.version

    // All that differs is when it was last changed.
    if was?.entry == entry and was?.status == status { continue }
    match (status, was) {
      (:stands, none) => if not replacements.has(stamp.name) { news.added.push(entry) }
      (:stands, some(ours)) if ours.status == :stands =>
        news.corrected.push(Correction { before: ours.entry, after: entry })
      (:stands, some(_)) => news.restored.push(entry)
      (:other_account, _) => {
        standing = plan.stand_ins.get(stamp.name) else panic("another account stands for it")
        news.pairs.push(Pair { standing: standing.entry, other: entry })
      }
      (:crossed_out, some(ours)) if ours.status != :crossed_out => news.crossed_out.push(ours.entry)
      (:crossed_out, _) => news.already_crossed_out.push(entry)
    }
  }

  news
}
