// Correcting, crossing out and restoring an entry, and undoing a correction. In a notebook that has
// been pooled, each can also affect the other accounts of its eruption.
import ./entries { Entry, Eruption, Minute, Watch, is_live }
import ./notebook { Draft, Notebook, Refusal, differs_only_in }
import ./pool { Plan }
import ./versions { Version }

// Corrects an entry, or with none crosses it out. `shown` is the entry as it was when the change
// was drawn up, and the change is refused if another has come first.
pub fn revise(edit notebook: Notebook, now: Minute, id: Int, shown: Entry?, entry: Entry?) {
  write_change(edit notebook, now, id, shown, entry)
  settle_accounts(edit notebook, now, other => is_another_eruption(other, shown, entry))
}

// Puts `entry` back in place of the correction that's `shown`.
pub fn undo(edit notebook: Notebook, now: Minute, id: Int, shown: Entry?, entry: Entry?) {
  eruption = entry?.eruption() else return revise(edit notebook, now, id, shown, entry)
  set_aside_again(edit notebook, now, id, eruption)
  write_change(edit notebook, now, id, shown, entry)
  settle_accounts(edit notebook, now, other => not other.may_be(eruption))
}

// Writes the change itself. A watch that was live when it was `shown` may have grown or ended
// since, and a change that leaves it live has no say in that.
fn write_change(edit notebook: Notebook, now: Minute, id: Int, shown: Entry?, entry: Entry?) {
  claim if succeeds { differs_only_in(id, notebook, old notebook) }
  claim if succeeds and not is_live_watch(entry) { notebook.entry(id) == entry }

  // A live watch that's brought back is as it was, but has ended if a later one was started.
  claim if succeeds
      and not is_live_watch(shown)
      and entry is some(was)
      and was.fact is :watch(watch)
      and watch.is_live {
    is_last = every line in old notebook.lines { line.id <= id or not is_live_watch(line.entry) }
    notebook.entry(id) == Entry { ..was, fact: :watch(Watch { ..watch, is_live: is_last }) }
  }

  // Nothing is written over unseen. What's crossed out isn't lost, since it can be restored.
  spec is_stale =
    (old notebook).entry(id) != shown and not has_only_gone_on(shown, (old notebook).entry(id))
  claim (fails Refusal.changed_since) == (entry is not none and is_stale)

  // A watch that has ended in the meantime isn't live again, and keeps its end.
  claim if succeeds and is_live_watch(shown) and is_live_watch(entry) {
    is_live_watch(notebook.entry(id)) == is_live_watch((old notebook).entry(id))
      and if (old notebook).entry(id)?.fact is some(:watch(latest)) {
        notebook.entry(id)?.fact is some(:watch(watch)) and watch.to == latest.to
      }
  }

  written = entry else return notebook.write(now, id, none)
  standing = notebook.entries().get(id)
  if not is_as_shown(standing, shown) { fail Refusal.changed_since }
  wanted = written.watch() else return notebook.write(now, id, entry)
  watch = if wanted.is_live and is_live(shown) and standing?.watch() is some(latest) {
    Watch { ..latest, from: min(wanted.from, latest.to) }
  } else {
    Watch { ..wanted, is_live: wanted.is_live and not is_relieved(id, notebook) }
  }

  notebook.write(now, id, Entry { ..written, fact: :watch(watch) })
}

// Whether a later watch has been started. The earlier can't be live again then, or it would take
// over once the later one's volunteer had left.
fn is_relieved(id: Int, notebook: Notebook) -> Bool {
  notebook.lines.any(line => line.id > id and is_live(line.entry))
}

// A live watch's end moves by itself, so that doesn't count as a change.
fn is_as_shown(standing: Entry?, shown: Entry?) -> Bool {
  if shown is some(was) and is_live(was) and standing?.watch() is some(latest) {
    return latest.from == was.watch()?.from and standing == Entry { ..was, fact: :watch(latest) }
  }

  standing == shown
}

// This is written out again, so that the claims share no mistake with `is_live`.
spec fn is_live_watch(entry: Entry?) -> Bool {
  entry?.fact is some(:watch(watch)) and watch.is_live
}

// A live watch has grown or ended, and all that a person typed into it is as it was.
spec fn has_only_gone_on(before: Entry?, after: Entry?) -> Bool {
  (some(was), some(latest)) = (before, after) else return false
  (:watch(live), :watch(watch)) = (was.fact, latest.fact) else return false
  live.is_live and (watch.from, latest.observer, latest.note) == (live.from, was.observer, was.note)
}

// An eruption's accounts count as one, so once it has been corrected or crossed out, none of the
// others may come to stand at the next pooling. Those that would are crossed out, unless they've
// turned out to be of another eruption. Those stand at once.
fn settle_accounts(edit notebook: Notebook, now: Minute, is_another: fn(Eruption) -> Bool) {
  var freed = freed_accounts(notebook)

  // Crossing one out can free the next.
  while freed.first_where(account => not is_another(account.eruption)) is some(same) {
    notebook.write(now, same.id, none)
    freed = freed_accounts(notebook)
  }

  if not freed.is_empty() { pool.settle(edit notebook, now) }
}

// An other account that no longer has a better one to give way to.
data Freed { id: Int, eruption: Eruption }

fn freed_accounts(notebook: Notebook) -> List<Freed> {
  // Most notebooks have none, and making a plan reads every line.
  if notebook.other_accounts().is_empty() { return [] }
  Plan.to_settle(notebook).changes.filter_map(change => Freed {
    id: try change.was?.id,
    eruption: try change.version.standing_eruption(),
  })
}

// Moving an eruption says that its other accounts had the wrong time too. That leaves out any which
// only its old length had reached.
fn is_another_eruption(other: Eruption, before: Entry?, after: Entry?) -> Bool {
  (some(was), some(corrected)) = (before?.eruption(), after?.eruption()) else return false
  shortened = Eruption { ..was, length: corrected.length }
  not corrected.may_be(other)
    and (corrected.start == was.start or shortened.reach() < other.earliest() <= was.reach())
}

// An Undo would be refused beside an account that its correction had let stand, so that becomes an
// other account again. Any other eruption that's in the way is there by somebody's choice, and the
// Undo is rightly refused.
fn set_aside_again(edit notebook: Notebook, now: Minute, id: Int, eruption: Eruption) {
  var drafts = List<Draft>()
  for other_id, other in notebook.entries() {
    if other_id == id or other.eruption()?.may_be(eruption) != true { continue }
    version = versions.all(notebook).get(other_id) else panic("every entry has a version")
    if was_other_account(version, notebook) {
      drafts.push(Draft.of(other_id, Version { ..version, status: :other_account }))
    }
  }

  notebook.write_pooled(now, drafts)
}

// Nothing records which accounts a correction let stand. But each was an other account before, and
// has the same stamp unless somebody has changed it since.
fn was_other_account(version: Version, notebook: Notebook) -> Bool {
  notebook.lines.any(line => {
    line.status() == :other_account
      and line.stamp() == version.stamp
      and line.wording() == version.entry
  })
}
