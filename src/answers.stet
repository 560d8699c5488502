// What the desk says about a booking, a change, a cancellation or an undo.
import time { Date }
import ./action { Action, Outcome }
import ./booking { Dated }
import ./day { Conflict }
import ./store { FailedSave, Receipt }
import ./times { date_text }

const undo_hint = "Press u to undo."

pub fn after_saving(done: Action, receipt: Receipt) -> Text {
  (label, advice) = (receipt.booking.label(), new_list_advice(done, receipt.rerouted))
  match done {
    :book(_) => "Booked {label}. The setup list is saved.{advice}"
    :change(original, offer) => {
      lists = if offer.date == original.date { "The setup list is" } else { "Both lists are" }
      "Changed {old_and_new(original, offer)}. {lists} saved.{advice}"
    }
    :cancel(_) => "Canceled {label}.{advice} {undo_hint}"
    :undo(_) => "Put back {label}. The setup list is saved.{advice}"
  }
}

// Rule 12. A form can be for any day, so its answer says which list.
fn new_list_advice(done: Action, rerouted: [Date]) -> Text {
  advice = "Their gear is out, so give the staff the new list"
  rerouted
    .map(date => match done {
      :book(_) | :change(_, _) => "\n{advice} for {date_text(date)}."
      :cancel(_) | :undo(_) => " {advice}."
    })
    .join("")
}

// Reading a file back doesn't show that it's safe on the disk, so the words go by how far the save
// had got. The outcome only decides whether there's a cancellation to undo.
pub fn after_failure(tried: Action, failed: FailedSave, outcome: Outcome) -> Text {
  (label, warning) = (tried.subject().booking.label(), new_list_warning(tried, failed.receipt))
  is_in_doubt = failed.failure is :maybe_saved(_)
  match tried {
    :book(_) if is_in_doubt =>
      "{label} may be booked. If it's listed, cancel it, and book it again. {failed}{warning}"
    :book(_) => "{failed}{warning}"
    :change(original, offer) if is_in_doubt =>
      "{failed}. Check whether it has changed from {old_and_new(original, offer)}.{warning}"
    :change(original, offer) => "Changed {old_and_new(original, offer)}. {failed}.{warning}"
    :cancel(_) if outcome is :not_made(_) => "{failed}.{warning}"
    :cancel(_) => "{failed}.{warning} {undo_hint}"
    :undo(_) if is_in_doubt => "{label} may be back. {failed}.{warning}"
    :undo(_) => "Put back {label}. {failed}.{warning}"
  }
}

// Rule 12, after a failure. A new booking only warns if it gives new moves to gear that's out, and
// the others warn whenever the group has gear.
fn new_list_warning(tried: Action, receipt: Receipt) -> Text {
  is_needed = match tried {
    :book(_) => not receipt.rerouted.is_empty()
    :change(original, offer) => has_gear(original) or has_gear(offer)
    :cancel(canceled) | :undo(canceled) => has_gear(canceled)
  }

  if not is_needed { return "" }

  // Only a new booking's answer has no full stop of its own.
  full_stop = if tried is :book(_) { "." } else { "" }
  "{full_stop} If their gear is out, the staff will need the new setup list."
}

fn has_gear(dated: Dated) -> Bool { not dated.booking.gear.is_empty() }

pub fn offer_refused(reason: Str) -> Text { "Not confirmed. {reason}" }

// `shown` is the date on the screen.
pub fn undo_refused(canceled: Dated, shown: Date, reason: Str) -> Text {
  "Can't put back {label_seen_from(shown, canceled)}. {reason}"
}

// The day's own advice is to cancel, which would make the desk forget what it's putting back.
pub fn conflict_in_undo(conflict: Conflict) -> Text {
  "{conflict.cause()} Change that booking or correct building.json."
}

pub fn loss_warning(canceled: Dated, shown: Date) -> Text {
  "{label_seen_from(shown, canceled)} will be lost, since u only puts back the last cancellation."
}

fn old_and_new(original: Dated, offer: Dated) -> Text {
  "{label_seen_from(offer.date, original)} to {label_seen_from(original.date, offer)}"
}

// It gives the booking's date if that's another day.
fn label_seen_from(date: Date, dated: Dated) -> Text {
  other_day = if dated.date == date { "" } else { " on {date_text(dated.date)}" }
  "{dated.booking.label()}{other_day}"
}
