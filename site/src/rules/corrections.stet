// What a correction does to the other accounts of its eruption, in a notebook that has been pooled.
import ./entries { Entry, Eruption, Minute }
import ./notebook { Draft, Notebook }
import ./pool { Plan }
import ./shift
import ./versions { Version }

// Corrects an entry, or with none crosses it out. `shown` is as for `shift.revise`.
pub fn revise(edit notebook: Notebook, now: Minute, id: Int, shown: Entry?, entry: Entry?) {
  shift.revise(edit notebook, now, id, shown, entry)
  settle_accounts(edit notebook, now, other => is_another_eruption(other, shown, entry))
}

// Puts `entry` back in place of the correction that's `shown`.
pub fn undo(edit notebook: Notebook, now: Minute, id: Int, shown: Entry?, entry: Entry?) {
  eruption = entry?.eruption() else return revise(edit notebook, now, id, shown, entry)
  set_aside_again(edit notebook, now, id, eruption)
  shift.revise(edit notebook, now, id, shown, entry)
  settle_accounts(edit notebook, now, other => not other.may_be(eruption))
}

// An eruption's accounts count as one, so once it has been corrected or crossed out, none of the
// others may come to stand at the next pooling. Those that would are crossed out, unless they've
// turned out to be of another eruption. Those stand at once.
fn settle_accounts(edit notebook: Notebook, now: Minute, is_another: fn(Eruption) -> Bool) {
  var freed = freed_accounts(notebook)

  // Crossing one out can free the next.
  while freed.first_where(account => not is_another(account.eruption)) is some(same) {
    notebook.write(now, same.id, none)
    freed = freed_accounts(notebook)
  }

  if not freed.is_empty() { pool.settle(edit notebook, now) }
}

// An other account that no longer has a better one to give way to.
data Freed { id: Int, eruption: Eruption }

fn freed_accounts(notebook: Notebook) -> List<Freed> {
  // Most notebooks have none, and making a plan reads every line.
  if notebook.other_accounts().is_empty() { return [] }
  Plan.to_settle(notebook).changes.filter_map(change => Freed {
    id: try change.was?.id,
    eruption: try change.version.standing_eruption(),
  })
}

// Moving an eruption says that its other accounts had the wrong time too. That leaves out any which
// only its old length had reached.
fn is_another_eruption(other: Eruption, before: Entry?, after: Entry?) -> Bool {
  (some(was), some(corrected)) = (before?.eruption(), after?.eruption()) else return false
  shortened = Eruption { ..was, length: corrected.length }
  not corrected.may_be(other)
    and (corrected.start == was.start or shortened.reach() < other.earliest() <= was.reach())
}

// An Undo would be refused beside an account that its correction had let stand, so that becomes an
// other account again. Any other eruption that's in the way is there by somebody's choice, and the
// Undo is rightly refused.
fn set_aside_again(edit notebook: Notebook, now: Minute, id: Int, eruption: Eruption) {
  var drafts = List<Draft>()
  for other_id, other in notebook.entries() {
    if other_id == id or other.eruption()?.may_be(eruption) != true { continue }
    version = versions.all(notebook).get(other_id) else panic("every entry has a version")
    if was_other_account(version, notebook) {
      drafts.push(Draft.of(other_id, Version { ..version, status: :other_account }))
    }
  }

  notebook.write_pooled(now, drafts)
}

// Nothing records which accounts a correction let stand. But each was an other account before, and
// has the same stamp unless somebody has changed it since.
fn was_other_account(version: Version, notebook: Notebook) -> Bool {
  notebook.lines.any(line => {
    line.status() == :other_account
      and line.stamp() == version.stamp
      and line.wording() == version.entry
  })
}
