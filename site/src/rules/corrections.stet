// What a correction does to the other accounts of its eruption, in a notebook that has been pooled.
import ./entries { Entry, Eruption, Minute }
import ./notebook { Draft, Notebook }
import ./pool { Plan }
import ./shift
import ./versions

// Corrects an entry, or with none crosses it out. `shown` is as for `shift.revise`.
pub fn revise(edit notebook: Notebook, now: Minute, id: Int, shown: Entry?, entry: Entry?) {
  shift.revise(edit notebook, now, id, shown, entry)
  settle_accounts(edit notebook, now, other => is_another_eruption(other, shown, entry))
}

// Puts `entry` back in place of the correction that's `shown`.
pub fn undo(edit notebook: Notebook, now: Minute, id: Int, shown: Entry?, entry: Entry?) {
  eruption = entry?.eruption() else return revise(edit notebook, now, id, shown, entry)
  set_aside_again(edit notebook, now, id, eruption)
  shift.revise(edit notebook, now, id, shown, entry)
  settle_accounts(edit notebook, now, other => not other.may_be(eruption))
}

// An eruption's accounts count as one, so once it has been corrected or crossed out, none of the
// others may come to stand at the next pooling. Those that would are crossed out, unless they've
// turned out to be of another eruption. Pooling with an empty notebook then lets them stand now.
fn settle_accounts(edit notebook: Notebook, now: Minute, is_another: fn(Eruption) -> Bool) {
  while not notebook.other_accounts().is_empty() {
    loose = Plan.of(notebook, Notebook()).changes.filter(change => change.version.status == :stands)
    if loose.is_empty() { return }
    same = loose.first_where(change => change.version.entry.eruption().map(is_another) != true)
    id = same?.was?.id
      else return pool.pool(edit notebook, Notebook(), now) catch _ { panic("no notes come in") }
    notebook.write(now, id, none)
  }
}

// Moving an eruption says that its other accounts had the wrong time too. That leaves out any which
// only its old length had reached.
fn is_another_eruption(other: Eruption, before: Entry?, after: Entry?) -> Bool {
  (some(was), some(corrected)) = (before?.eruption(), after?.eruption()) else return false
  shortened = Eruption { ..was, length: corrected.length }
  not corrected.may_be(other)
    and (corrected.start == was.start or shortened.reach() < other.earliest() <= was.reach())
}

// The eruption would be refused beside an account that its correction had let stand.
fn set_aside_again(edit notebook: Notebook, now: Minute, id: Int, eruption: Eruption) {
  var drafts = List<Draft>()
  for other_id, other in notebook.entries() {
    if other_id == id or other.eruption()?.may_be(eruption) != true { continue }
    stamp = versions.all(notebook).get(other_id)?.stamp else panic("every entry has a version")
    draft = Draft { id: other_id, entry: none, pooled: :other_account(stamp, other) }
    if notebook.lines.any(line => line.pooled == draft.pooled) { drafts.push(draft) }
  }

  notebook.write_pooled(now, drafts)
}
