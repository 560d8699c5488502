// One date's saved bookings, checked against the building as it's described now, but with that
// day's moving times.
import time { Date }
import ./booking { Booking }
import ./building { Building }
import ./refusal { Refusal }
import ./route { Progress }
import ./rules
import ./saved_day { SavedDay }
import ./schedule { Schedule }
import ./setup
import ./times

// A saved booking that breaks a rule, which happens only after someone has edited the files.
pub data Conflict { booking: Booking, reason: Refusal }

pub Conflict is Shown {
  fn text(self) -> Text { "{@cause()} Cancel a booking or correct building.json." }
}

pub fn Conflict.cause(self) -> Text { "{@booking.label()} no longer fits. {@reason}" }

pub type Checked = valid(Schedule) | broken(Conflict)

// A day with a conflict still lists its bookings, so that the desk can cancel one.
pub type Day {
  pub readonly date: Date,
  pub readonly described: Building,      // as building.json has it
  pub readonly building: Building,       // with this day's moving times
  pub readonly bookings: List<Booking>,  // in order of their start
  pub readonly progress: Progress,
  pub readonly checked: Checked,
}
  claim if @checked is :valid(scheduled) {
    is_permutation(scheduled.bookings, @bookings)
      and identical(scheduled.building, @building)
      and identical(scheduled.progress, @progress)
  }

pub fn Day.new(date: Date, described: Building, saved: SavedDay) -> Day {
  building = described.with_moving_times(saved.move_minutes)
  Day {
    date,
    described,
    building,
    bookings: saved.bookings.sorted_by(booked => booked.span.start),
    progress: saved.progress,
    checked: check(building, saved.bookings, saved.progress),
  }
}

fn check(building: Building, bookings: [Booking], progress: Progress) -> Checked {
  // A conflict takes the place of the setup list, so a day that keeps the rules mustn't have one.
  claim (result is :valid(_)) == rules.all_hold(building, bookings, progress)
  claim if result is :valid(scheduled) {
    scheduled.bookings == bookings
      and identical(scheduled.building, building)
      and identical(scheduled.progress, progress)
  }

  var checked = Schedule.new(building, progress)
  for at, booked in bookings {
    invariant checked.bookings == bookings[..at] and identical(checked.building, building)

    proof rules.first_few_keep_the_rules(building, bookings, progress, at + 1)
    checked.add(booked) catch reason { return :broken(Conflict { booking: booked, reason }) }
  }

  :valid(checked)
}

// Fails with the Conflict if there is one.
pub fn Day.schedule(self) -> Schedule {
  match @checked {
    :valid(checked) => checked
    :broken(conflict) => fail conflict
  }
}

// A day whose bookings were all canceled may still have gear to bring back.
pub fn Day.is_empty(self) -> Bool { @bookings.is_empty() and @progress.begun.is_empty() }

// A sentence for each kind of gear whose time was edited too late for this day.
pub fn Day.old_times(self) -> List<Text> {
  @described.gear.filter_map((kind, gear) => {
    kept = @building.gear[kind].move_minutes
    if kept == gear.move_minutes { return none }
    some("{kind} keeps its old moving time of {kept} min.")
  })
}

// The setup list, as it's saved for printing.
pub fn Day.setup_sheet(self) -> Text {
  lines: List<Text> = match @checked {
    :valid(_) if @is_empty() => ["Nothing is booked."]
    :valid(checked) => setup.jobs(checked).map(job => "{times.clock_text(job.minute)}  {job.text}")
    :broken(conflict) => ["Ask the front desk. {conflict}"]
  }

  "Setup list for {times.date_text(@date)}\n\n{lines.join("\n")}\n"
}
