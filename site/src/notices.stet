// What the page says after an entry has been made, or refused.
import widgets/toasts
import ./clock
import ./rules/entries { Entry }
import ./rules/notebook { Refusal }
import ./saved

pub fn explain(refusal: Refusal) -> Text {
  match refusal {
    :not_yet => "That time hasn’t come yet."
    :still_playing =>
      "It would still be playing. Give the time when it began, and not when it ended."
    :already_noted(start) => "That may be the eruption that’s already noted at {clock.when_text(start)}. If so, correct that entry in the logbook."
    :watch_too_long => "A watch can’t be longer than 24 hours. Check the dates."
    :changed_since => "This entry has been changed in the meantime, so it was left as it is. Look at it again in the logbook."
  }
}

// Undoing a change writes the entry as it was before, which is none if it's new. `after` is
// what a correction made of it.
pub action offer_undo(
  message: Text,
  geyser_id: Int,
  id: Int,
  before: Entry?,
  after: Entry? = none,
) {
  overlap if running

  if not await toasts.show_with_button(message, "Undo") { return }
  if after is none {
    saved.revise(geyser_id, id, none, before) catch refusal { show_refusal(refusal) }
  } else {
    saved.undo_correction(geyser_id, id, after, before) catch refusal { show_refusal(refusal) }
  }
}

pub fn show_refusal(refusal: Refusal) { toasts.show(explain(refusal), kind: :error, duration: 10s) }
