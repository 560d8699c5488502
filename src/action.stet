// The four things that a desk can save, and how it tells whether one got past a failing disk.
import ./booking { Booking, Dated }
import ./day { Day }
import ./store { FailedSave }

pub type Action =
  | book(offer: Dated)
  | change(original: Dated, offer: Dated)
  | cancel(Dated)
  | undo(Dated)

// Whether a save that failed reached the day's file even so, as far as the desk can tell.
pub type Outcome = made | not_made(reason: Text) | unknown

pub fn Action.outcome(self, failed: FailedSave, folder: Path) -> Outcome {
  // Any other failure comes after the bookings have been saved.
  :maybe_saved(reason) = failed.failure else return :made
  saved = store.read_day(folder, @subject().date) catch _ { return :unknown }
  if @shows_in(saved) { :made } else { :not_made(reason) }
}

// The booking that it adds, or the one that it cancels.
pub fn Action.subject(self) -> Dated {
  match self {
    :book(subject) | :change(_, subject) | :cancel(subject) | :undo(subject) => subject
  }
}

fn Action.shows_in(self, saved: Day) -> Bool {
  match self {
    :book(offer) | :change(_, offer) => row_of(offer.booking, saved) is not none
    :cancel(canceled) => not saved.bookings.has(canceled.booking)
    :undo(canceled) => saved.bookings.has(canceled.booking)
  }
}

// The gear isn't compared, since it's chosen again when an offer is taken.
pub fn row_of(offer: Booking, saved: Day) -> Size? {
  saved.bookings.find_where(
    booked => booked.group == offer.group
      and booked.room == offer.room
      and booked.span == offer.span
  )
}
