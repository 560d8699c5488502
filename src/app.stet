// The state of the interface, and what the receptionist can do with it.
import time { Date }
import zone { LocalTime }
import ./action { Action, row_of }
import ./booking { Booking }
import ./change { Change, Dated, TooLate }
import ./day { Conflict, Day }
import ./form { Form }
import ./search { Findings, Request }
import ./selection { Selection }
import ./store
import ./times
import ./upkeep { Upkeep }

const gear_may_be_out = "If their gear is out, the staff will need the new setup list."
const gear_is_out = "Their gear is out, so give the staff the new list."
const undo_hint = "Press u to undo."

pub type Loaded = ready(Day) | unreadable(Text)

pub type Notice = done(Text) | problem(Text)

pub type Screen = bookings | form(Form) | offers(Offers) | canceling(Booking) | setup

// The form is kept for going back to.
pub data Offers { form: Form, request: Request, findings: Findings, selected: Size = 0 }

// `is_refused` is whether the receptionist has tried to put it back, and couldn't.
pub data Canceled { dated: Dated, is_refused: Bool = false }

pub data App {
  folder: Path,
  date: Date,
  loaded: Loaded,
  screen: Screen = :bookings,
  selection: Selection = :first,
  notice: Notice? = none,           // the answer to what the receptionist last did
  last_canceled: Canceled? = none,  // what `undo` puts back
  lists: Upkeep = Upkeep.new(),
}

pub fn App.open(take folder: Path, now: LocalTime) -> App {
  is_new = store.prepare(folder)
  loaded = Loaded.ready(store.read_day(folder, now.date))
  var app = App { folder, date: now.date, loaded }
  if is_new {
    app.notice = :done("This is a sample building. Describe yours in building.json.")
  }

  app.refresh(now)
  app
}

// Picks up what other desks have saved, and edits to the building.
pub fn App.refresh(edit self, now: LocalTime) {
  // A timer calls this, so it leaves alone what the receptionist is doing and what they were told.
  claim identical(@screen, old @screen) and @date == old @date
  claim @notice == old @notice and @last_canceled == old @last_canceled

  // Rule 13. It never selects another booking, or any once the selected one is lost.
  claim if old @selection is not :first {
    @selection is :lost(_, _)
      or (@selection is :on(chosen, _) and chosen == (old @selection).booking())
  }

  @lists.catch_up(@folder, now)
  @loaded = Loaded.ready(store.read_day(@folder, @date)) catch e { :unreadable("{e}") }
  :ready(current) = @loaded else return
  @selection = @selection.among(current.bookings)
  @lists.repair(@folder, current)
}

pub fn App.go_to(edit self, date: Date, now: LocalTime) {
  if date != @date or @selection is not :lost(_, _) { @selection = :first }
  (@date, @notice) = (date, none)
  @refresh(now)
}

pub fn App.move_days(edit self, days: Int, now: LocalTime) {
  date = @date.plus_days(days) else return
  @go_to(date, now)
}

pub fn App.show(edit self, take screen: Screen) {
  (@screen, @notice) = (screen, none)
  @lists.dismiss_recovery()
}

pub fn App.open_form(edit self, now: LocalTime) {
  :ready(current) = @loaded else return
  @show(:form(Form.new(current.described, @date, times.minutes_into(@date, now))))
}

pub fn App.open_change(edit self, now: LocalTime) {
  :ready(current) = @loaded else return
  original = Dated { date: @date, booking: @selection.booking() else return }
  if original.stage(now) is :over {
    @notice = :problem("{TooLate.over(original.booking)}")
  } else {
    @show(:form(Form.for_change(current.described, original)))
  }
}

// Discarding a change goes back to the booking that it was for.
pub fn App.discard_form(edit self, now: LocalTime) {
  :form(filled) = @screen else return
  if copy filled.original is some(original) {
    @select(original)
    @refresh(now)
  }

  @show(:bookings)
}

// The day on the screen follows the form's date.
pub fn App.edit_form(edit self, now: LocalTime, update: fn(edit Form)) {
  :form(filled) = edit @screen else return
  update(edit filled)
  filled.restore_fixed_fields(now)
  @notice = none
  if filled.date() is some(date) and date != @date { @go_to(date, now) }
}

pub fn App.send_form(edit self, now: LocalTime) {
  @find_rooms(now) catch e {
    if e is TooLate(:under_way) { @edit_form(now, filled => filled.restore_fixed_fields(now)) }
    @notice = :problem("{e}")
  }
}

fn App.find_rooms(edit self, now: LocalTime) {
  :form(editing) = edit @screen else return
  (date, request) = editing.send()
  filled = copy editing
  (@date, @notice) = (date, none)
  @refresh(now)
  :ready(current) = @loaded else return
  minute = times.minutes_into(date, now)
  findings = match filled.original {
    some(original) => store.find_changes(@folder, Change { original, date, request }, now)
    none => search.find_rooms(current.schedule().at(minute), request, minute)
  }

  @screen = :offers(Offers { form: filled, request, findings })
}

pub fn App.back_to_form(edit self) {
  if @screen is :offers(offered) { @show(:form(offered.form)) }
}

pub fn App.selected_offer(self) -> Booking? {
  :offers(offered) = @screen else return none
  offered.findings.offers.get(offered.selected)
}

// An offer may have lapsed since it was shown. In that case the search is made again.
pub fn App.take_offer(edit self, now: LocalTime) {
  :offers(offered) = @screen else return
  offer = @selected_offer() else return
  request = Request { ..offered.request, span: offer.span }
  @lists.catch_up(@folder, now)  // A moving time may have been edited since the last look.
  match offered.form.original {
    some(original) => @change_booking(Change { original, date: @date, request }, offer, now)
    none => @book(request, offer, now)
  }
}

fn App.book(edit self, request: Request, offer: Booking, now: LocalTime) {
  booked = store.book(@folder, @date, request, offer.room, times.minutes_into(@date, now)) catch e {
    store.FailedSave(failed) = e else return @offer_again(now, "{e}")
    outcome = Action.book(Dated { date: @date, booking: offer }).outcome(failed, @folder)
    if outcome is :not_made(reason) { return @offer_again(now, reason) }
    var message = "{failed.failure}"
    if failed.failure is :maybe_saved(_) {
      message =
        "{offer.label()} may be booked. If it's listed, cancel it, and book it again. {message}"
    }

    if not failed.receipt.rerouted.is_empty() { message.add(". {gear_may_be_out}") }
    return @finish(now, :problem(message))
  }

  advice = booked.rerouted.map(date => new_list_advice(date)).join("")
  @select(Dated { date: @date, booking: booked.booking })
  @finish(now, :done("Booked {booked.booking.label()}. The setup list is saved.{advice}"))
}

fn new_list_advice(date: Date) -> Text {
  "\nTheir gear is out, so give the staff the new list for {times.date_text(date)}."
}

fn App.change_booking(edit self, wanted: Change, offer: Booking, now: LocalTime) {
  both = old_and_new(wanted, offer)
  changed = store.change_booking(@folder, wanted, offer.room, now) catch e {
    if e is store.Trouble(:no_longer_booked) {
      @select(wanted.original)
      return @finish(now, :problem("{e}"))
    }

    store.FailedSave(failed) = e else return @offer_again(now, "{e}")
    change = Action.change(wanted.original, Dated { date: wanted.date, booking: offer })
    if change.outcome(failed, @folder) is :not_made(reason) { return @offer_again(now, reason) }
    var message = match failed.failure {
      :setup_not_saved(_) | :transfer_unfinished(_) => "Changed {both}. {failed}."
      :maybe_saved(_) => "{failed}. Check whether it has changed from {both}."
    }

    if not (wanted.original.booking.gear.is_empty() and offer.gear.is_empty()) {
      message.add(" {gear_may_be_out}")
    }

    return @finish_unsure(Dated { date: wanted.date, booking: offer }, now, message)
  }

  lists = if wanted.date == wanted.original.date { "The setup list is" } else { "Both lists are" }
  var message = "Changed {both}. {lists} saved."
  for date in changed.rerouted { message.add(new_list_advice(date)) }
  @select(Dated { date: wanted.date, booking: changed.booking })
  @finish(now, :done(message))
}

fn old_and_new(wanted: Change, offer: Booking) -> Text {
  from = wanted.original
  if wanted.date == from.date { return "{from.booking.label()} to {offer.label()}" }
  "{from.booking.label()} on {times.date_text(from.date)} "
    + "to {offer.label()} on {times.date_text(wanted.date)}"
}

// The next refresh reads its day, and finds its row.
fn App.select(edit self, wanted: Dated) {
  row = if @selection is :on(_, listed_at) | :lost(_, listed_at) { listed_at } else { 0 }
  (@date, @selection) = (wanted.date, :on(wanted.booking, row))
}

fn App.offer_again(edit self, now: LocalTime, reason: Str) {
  @back_to_form()
  @send_form(now)
  @notice = :problem("Not confirmed. {reason}")
}

pub fn App.ask_to_cancel(edit self) {
  if @loaded is :ready(_) { @show(:canceling(@selection.booking() else return)) }
}

pub fn App.cancel(edit self, now: LocalTime) {
  // The desk remembers just what it canceled.
  claim every store.cancel(_, date, booking, _) returned _ {
    @last_canceled == Canceled { dated: Dated { date, booking } }
  }

  :canceling(booked) = copy @screen else return
  canceled = Dated { date: @date, booking: booked }
  @lists.catch_up(@folder, now)
  receipt = store.cancel(@folder, @date, booked, times.minutes_into(@date, now)) catch e {
    store.FailedSave(failed) = e else return @finish(now, :problem("{e}"))
    var message = with_gear_warning("{failed}.", booked)
    if Action.cancel(canceled).outcome(failed, @folder) is not :not_made(_) {
      @note_canceled(canceled)
      message.add(" {undo_hint}")
    }

    return @finish(now, :problem(message))
  }

  @note_canceled(canceled)
  advice = if receipt.rerouted.is_empty() { "" } else { " {gear_is_out}" }
  @finish(now, :done("Canceled {booked.label()}.{advice} {undo_hint}"))
}

fn App.note_canceled(edit self, canceled: Dated) {
  @last_canceled = Canceled { dated: canceled }
  @selection = if @loaded is :ready(shown) { @selection.passed_on(shown.bookings) } else { :first }
}

pub fn App.undo(edit self, now: LocalTime) {
  // Rule 10. Only what's remembered is put back, and then it's forgotten.
  claim before store.put_back(_, date, booking, minute) {
    (old @last_canceled)?.dated == Dated { date, booking }
      and minute == times.minutes_into(date, now)
  }

  claim if store.put_back returned _ { @last_canceled is none }

  canceled = @last_canceled?.dated else {
    @notice = :problem("Nothing to undo.")
    return
  }

  (date, booked) = (canceled.date, canceled.booking)
  @lists.catch_up(@folder, now)
  receipt = store.put_back(@folder, date, booked, times.minutes_into(date, now)) catch e {
    // The day's own advice is to cancel, which would make the desk forget this booking.
    if e is Conflict(conflict) {
      reason = "{conflict.cause()} Change that booking or correct building.json."
      return @refuse_undo(canceled, now, reason)
    }

    store.FailedSave(failed) = e else return @refuse_undo(canceled, now, "{e}")
    outcome = Action.undo(canceled).outcome(failed, @folder)
    if outcome is :not_made(reason) { return @refuse_undo(canceled, now, reason) }
    if outcome is :made { @last_canceled = none }
    message = if failed.failure is :maybe_saved(_) {
      "{booked.label()} may be back. {failed}."
    } else {
      "Put back {booked.label()}. {failed}."
    }

    return @finish_unsure(canceled, now, with_gear_warning(message, booked))
  }

  advice = if receipt.rerouted.is_empty() { "" } else { " {gear_is_out}" }
  @last_canceled = none
  @select(canceled)
  @finish(now, :done("Put back {booked.label()}. The setup list is saved.{advice}"))
}

fn App.refuse_undo(edit self, canceled: Dated, now: LocalTime, reason: Str) {
  @last_canceled = Canceled { dated: canceled, is_refused: true }
  @finish(now, :problem("Can't put back {@label_of(canceled)}. {reason}"))
}

// What the receptionist has to know before canceling another booking.
pub fn App.loss_warning(self) -> Text? {
  remembered = try @last_canceled
  if not remembered.is_refused { return none }
  "{@label_of(remembered.dated)} will be lost, since u only puts back the last cancellation."
}

// It gives the date unless that's on the screen.
fn App.label_of(self, dated: Dated) -> Text {
  other_day = if dated.date == @date { "" } else { " on {times.date_text(dated.date)}" }
  "{dated.booking.label()}{other_day}"
}

fn with_gear_warning(message: Str, booked: Booking) -> Text {
  if booked.gear.is_empty() { message } else { "{message} {gear_may_be_out}" }
}

// The disk failed in saving this booking. If it isn't listed, that's no other desk's doing.
fn App.finish_unsure(edit self, wanted: Dated, now: LocalTime, take problem: Text) {
  (@date, @selection) = (wanted.date, :first)
  @finish(now, :problem(problem))
  if @loaded is :ready(current) and row_of(wanted.booking, current) is some(row) {
    @selection = Selection.of_row(current.bookings, row)
  }
}

fn App.finish(edit self, now: LocalTime, take notice: Notice) {
  @refresh(now)
  (@screen, @notice) = (:bookings, notice)
}
