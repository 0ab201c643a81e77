// The park as it's saved in the browser. Every change to it is made here.
import storage
import ./clock
import ./rules/corrections
import ./rules/entries { Entry, Eruption, Minute, Seconds }
import ./rules/example
import ./rules/intake { Intake, Namesake }
import ./rules/live_watch
import ./rules/notebook { Notebook }
import ./rules/park { Geyser, Park }

var opened_at = clock.minute_of(Clock.now())

// Until something is saved, each visit gets a new example that leads up to the present.
live store = storage.slot("park", example_at(@opened_at), area: :unsent, shows_notice: false)

live signature = storage.slot("observer", Text())

pub live park = @store.value
pub live has_save_failed = @store.has_failed
pub live is_unreadable = @store.is_unreadable

// The name that goes on new entries.
pub live observer = @signature.value

pub fn sign_as(name: Str) { @signature.set(name) }

fn example_at(now: Minute) -> Park {
  example.example_park(now, clock.span_of_day(clock.day_of(now)).from)
}

pub fn add_geyser(name: Str) -> Int { @store.change(it => it.add(name, Notebook())) }

pub fn rename_geyser(id: Int, name: Str) { @store.change(it => it.rename(id, name)) }

pub fn remove_geysers(ids: [Int]) {
  @store.change(it => {
    for id in ids { it.remove(id) }
  })
}

pub fn open_backup(backup: Park) -> Intake {
  now = clock.read()
  @store.change(it => intake.open(edit it, backup, now))
}

pub fn pool_notes(namesake: Namesake) {
  now = clock.read()
  @store.change(it => intake.pool_notes(edit it, namesake, now))
}

// Returns the name that theirs was given.
pub fn keep_both(namesake: Namesake) -> Text {
  @store.change(it => intake.add_beside(edit it, namesake.theirs))
}

// Another tab may have removed the geyser, and then there's nothing to change.
fn change_geyser<R: Owned, E>(id: Int, change: pure fn(edit Geyser, Minute) -> R fails E) -> R? {
  now = clock.read()
  @store.change(it => if edit it.find(id) is some(geyser) {
    some(change(edit geyser, now))
  } else {
    none
  })
}

pub fn begin_watch(geyser_id: Int) {
  name = @observer.trim()
  _ = change_geyser(geyser_id, (geyser, now) => live_watch.begin(edit geyser.notebook, now, name))
}

pub fn vouch(geyser_id: Int) {
  _ = change_geyser(geyser_id, (geyser, now) => live_watch.vouch(edit geyser.notebook, now))
}

pub fn end_watch(geyser_id: Int) {
  _ = change_geyser(geyser_id, (geyser, now) => live_watch.end(edit geyser.notebook, now))
}

pub fn vouch_and_end_watch(geyser_id: Int) {
  _ = change_geyser(geyser_id, (geyser, now) => {
    live_watch.vouch(edit geyser.notebook, now)
    live_watch.end(edit geyser.notebook, now)
  })
}

// Writes a new entry, and returns its id.
pub fn note(geyser_id: Int, entry: Entry) -> Int? {
  change_geyser(geyser_id, (geyser, now) => live_watch.note(edit geyser.notebook, now, entry))
}

// Corrects an entry, or with none crosses it out. `shown` is what the page last had for it.
pub fn revise(geyser_id: Int, id: Int, shown: Entry?, entry: Entry?) {
  _ = change_geyser(geyser_id, (geyser, now) => {
    corrections.revise(edit geyser.notebook, now, id, shown, entry)
  })
}

// Puts `entry` back in place of the correction that's `shown`.
pub fn undo_correction(geyser_id: Int, id: Int, shown: Entry?, entry: Entry?) {
  _ = change_geyser(geyser_id, (geyser, now) => {
    corrections.undo(edit geyser.notebook, now, id, shown, entry)
  })
}

pub fn start_stopwatch(geyser_id: Int) {
  began = Clock.now()
  _ = change_geyser(geyser_id, (geyser, now) => {
    geyser.playing_since = geyser.playing_since else began
    live_watch.saw_eruption(edit geyser.notebook, now, now)
  })
}

pub fn cancel_stopwatch(geyser_id: Int) {
  _ = change_geyser(geyser_id, (geyser, _) => geyser.playing_since = none)
}

// Notes the eruption that was being timed, and returns its entry's id.
pub fn stop_stopwatch(geyser_id: Int, saw_the_end: Bool) -> Int? {
  (ended, name) = (Clock.now(), @observer.trim())
  try change_geyser(geyser_id, (geyser, now) => {
    began = try geyser.playing_since.take()
    length = if saw_the_end { Seconds.of((ended - began).ms() / 1000) } else { none }
    eruption = Eruption { start: clock.minute_of(began), length }
    some(live_watch.note_timed(edit geyser.notebook, now, eruption, name))
  })
}
