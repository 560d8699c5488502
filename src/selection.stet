// Which of a day's bookings is selected. It goes by the booking, since other desks move the rows.
import ./booking { Booking }

// `row` is where the booking was last listed. It also tells twins apart in a file that was edited.
pub type Selection =
  | first  // whichever that turns out to be
  | on(Booking, row: Size)
  | lost(Booking, row: Size)

pub fn Selection.of_row(listed: [Booking], row: Int) -> Selection {
  if 0 <= row < listed.size { :on(listed[row], row) } else { :first }
}

pub fn Selection.booking(self) -> Booking? {
  if self is :on(chosen, _) { some(chosen) } else { none }
}

// The selection once the day has been read again.
pub fn Selection.among(take self, listed: [Booking]) -> Selection {
  claim if old self is :on(chosen, _) {
    if listed.has(chosen) {
      result is :on(same, row) and same == chosen and listed.get(row) == chosen
    } else {
      result is :lost(gone, _) and gone == chosen
    }
  }

  match self {
    :first => Selection.of_row(listed, 0)
    :on(chosen, row) if listed.get(row) == chosen => self
    :on(chosen, row) => :on(chosen, listed.find(chosen) else return :lost(chosen, row))
    :lost(_, _) => self
  }
}

// What's selected once this desk has canceled the selected booking: the next, or else the one
// before.
pub fn Selection.passed_on(self, listed: [Booking]) -> Selection {
  :on(_, row) = self else return :first
  Selection.of_row(listed, if row + 1 < listed.size { row + 1 } else { row - 1 })
}

// Up and Down choose the row above or below the place of a booking that's lost.
pub fn Selection.regained(self, listed: [Booking], is_up: Bool) -> Selection {
  :lost(_, row) = self else return self
  Selection.of_row(listed, max(min(row - Int(is_up), listed.size - 1), 0))
}
