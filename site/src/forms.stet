// The forms that add an entry from earlier, or correct one.
import widgets/dialog
import ./clock
import ./notices
import ./rules/entries { Entry, Eruption, Fact, Leeway, Minute, Seconds, Watch }
import ./saved
import ./words { minutes_text }

const leeways: List<Leeway> = [0, 2, 5, 10, 15, 30, 60]

// An entry that's in the notebook already.
pub data Original { id: Int, entry: Entry }

// What the fields add up to, or why they don't.
type Draft = ready(Fact) | faulty(problem: Text)

pub view EruptionForm(geyser_id: Int, original: Original? = none, on.close) {
  var began: Moment? = clock.moment_of(original?.entry.eruption()?.start else clock.now)
  var give_or_take: Leeway = original?.entry.eruption()?.give_or_take else 0
  var minutes: Int? = original?.entry.eruption()?.length.map(length => length / 60)
  var seconds: Int? = original?.entry.eruption()?.length.map(length => length % 60)

  <EntryForm
    noun="Eruption"
    geyser_id={geyser_id}
    original={original}
    draft={draft_eruption(@began, @give_or_take, @minutes, @seconds)}
    on.close={on.close()}
  >
    <div class="pair">
      <label>"Began at" <input type="datetime-local" value={edit @began}/></label>
      <label>
        "Give or take"
        <select value={edit @give_or_take}>
          for leeway in leeways {
            <option value={leeway}>
              if leeway == 0 { "It’s exact" } else { "{leeway} minutes" }
            </option>
          }
        </select>
      </label>
    </div>
    <div class="pair">
      <label>"Minutes it played" <input inputmode="numeric" value={edit @minutes}/></label>
      <label>"And seconds" <input inputmode="numeric" value={edit @seconds}/></label>
      <small class="muted">"Leave both blank if nobody timed it."</small>
    </div>
  </EntryForm>
}

fn draft_eruption(began: Moment?, give_or_take: Leeway, minutes: Int?, seconds: Int?) -> Draft {
  start =
    minute_in(began) else return :faulty("Give the date and time when it began, from 1970 on.")
  if minutes is none and seconds is none {
    return :ready(:eruption(Eruption { start, give_or_take }))
  }

  length = length_of(minutes else 0, seconds else 0)
    else return :faulty("Its length has to be from 1 second to 24 hours.")
  :ready(:eruption(Eruption { start, give_or_take, length }))
}

fn length_of(minutes: Int, seconds: Int) -> Seconds? {
  if 0 <= minutes <= 1440 and 0 <= seconds <= 86_400 {
    Seconds.of(minutes * 60 + seconds)
  } else {
    none
  }
}

pub view WatchForm(geyser_id: Int, original: Original? = none, on.close) {
  var arrived: Moment? = clock.moment_of(original?.entry.watch()?.from else clock.now)
  var left: Moment? = clock.moment_of(original?.entry.watch()?.to else clock.now)
  live draft = draft_watch(@arrived, @left, original?.entry.watch())

  <EntryForm
    noun="Watch"
    geyser_id={geyser_id}
    original={original}
    draft={@draft}
    on.close={on.close()}
  >
    <div class="pair">
      <label>"Arrived at" <input type="datetime-local" value={edit @arrived}/></label>
      <label>"Left at" <input type="datetime-local" value={edit @left}/></label>
      <small class="muted" role="status">
        if @draft is :ready(:watch(watch)) { "That’s {minutes_text(watch.to - watch.from)}. " }
        "Only count time when you’d have seen any eruption. If you took a break, add two watches."
      </small>
    </div>
  </EntryForm>
}

fn draft_watch(arrived: Moment?, left: Moment?, original: Watch?) -> Draft {
  (some(from), some(to)) = (minute_in(arrived), minute_in(left))
    else return :faulty("Give both dates and times, from 1970 on.")

  // A live watch stays so, unless it's given another end.
  is_live = original is some(watch) and watch.is_live and watch.to == to
  if to < from or (to == from and not is_live) {
    return :faulty("The watch has to end after it begins.")
  }

  :ready(:watch(Watch { from, to, is_live }))
}

fn minute_in(field: Moment?) -> Minute? { Minute.of((try field).ms().floor_div(60_000)) }

// A click outside doesn't close it, so that a slip of the thumb can't lose what's been typed.
view EntryForm(
  noun: Str,
  geyser_id: Int,
  original: Original?,
  draft: Draft,
  children: view(),
  on.close,
) {
  var observer = original?.entry.observer else saved.observer
  var note = original?.entry.note else ""
  var problem: Text? = none
  live title = "{if original is none { "New" } else { "Correct this" }} {noun.lower_ascii()}"

  fn save(entry: Entry) {
    if original is some(was) {
      saved.revise(geyser_id, was.id, was.entry, entry)
      notices.offer_undo("{noun} corrected.", geyser_id, was.id, was.entry, after: entry)
    } else if saved.note(geyser_id, entry) is some(id) {
      notices.offer_undo("{noun} noted.", geyser_id, id, none)
    }

    on.close()
  }

  fn submit() {
    match draft {
      :faulty(reason) => @problem = reason
      :ready(fact) => save(Entry {
        fact,
        observer: @observer.trim(),
        note: @note.trim(),
      }) catch refusal {
        @problem = notices.explain(refusal)
      }
    }
  }

  <dialog.AlertDialog class="entry" aria-label={@title} on.close={on.close()}>
    <form on.submit={submit()} on.input={@problem = none}>
      <h2>{@title}</h2>
      children()
      <label>"Who was there" <input value={edit @observer}/></label>
      <label>"Note" <input value={edit @note}/></label>
      if @problem is some(reason) { <p class="alert danger" role="alert">{reason}</p> }
      <footer>
        <button type="button" on.click={on.close()}>"Cancel"</button>
        <button class="primary">"Save"</button>
      </footer>
    </form>
  </dialog.AlertDialog>
}
