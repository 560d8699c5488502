// The state of the interface, and what the receptionist can do with it.
import time { Date }
import zone { LocalTime }
import ./action { Action, row_of }
import ./answers
import ./booking { Booking, Dated, Request }
import ./change { Change, TooLate }
import ./day { Conflict, Day }
import ./form { Form }
import ./search { Findings }
import ./selection { Selection }
import ./store { FailedSave }
import ./times
import ./upkeep { Upkeep }

pub type Loaded = ready(Day) | unreadable(Text)

pub type Notice = done(Text) | problem(Text)

pub type Screen = bookings | form(Form) | offers(Offers) | canceling(Booking) | setup

// The form is kept for going back to.
pub data Offers { form: Form, request: Request, findings: Findings, selected: Size = 0 }

// `is_refused` is whether the receptionist has tried to put it back, and couldn't.
pub data Canceled { dated: Dated, is_refused: Bool = false }

pub data App {
  folder: Path,
  date: Date,
  loaded: Loaded,
  screen: Screen = :bookings,
  selection: Selection = :first,
  notice: Notice? = none,           // the answer to what the receptionist last did
  last_canceled: Canceled? = none,  // what `undo` puts back
  lists: Upkeep = Upkeep.new(),
}

pub fn App.open(take folder: Path, now: LocalTime) -> App {
  is_new = store.prepare(folder)
  loaded = Loaded.ready(store.read_day(folder, now.date))
  var app = App { folder, date: now.date, loaded }
  if is_new {
    app.notice = :done("This is a sample building. Describe yours in building.json.")
  }

  app.refresh(now)
  app
}

// Picks up what other desks have saved, and edits to the building.
pub fn App.refresh(edit self, now: LocalTime) {
  // A timer calls this, so it leaves alone what the receptionist is doing and what they were told.
  claim identical(@screen, old @screen) and @date == old @date
  claim @notice == old @notice and @last_canceled == old @last_canceled

  // Rule 13. It never selects another booking, or any once the selected one is lost.
  claim if old @selection is not :first {
    @selection is :lost(_, _)
      or (@selection is :on(chosen, _) and chosen == (old @selection).booking())
  }

  @lists.catch_up(@folder, now)
  @loaded = Loaded.ready(store.read_day(@folder, @date)) catch e { :unreadable("{e}") }
  :ready(current) = @loaded else return
  @selection = @selection.among(current.bookings)
  @lists.repair(@folder, current)
}

pub fn App.go_to(edit self, date: Date, now: LocalTime) {
  if date != @date or @selection is not :lost(_, _) { @selection = :first }
  (@date, @notice) = (date, none)
  @refresh(now)
}

pub fn App.move_days(edit self, days: Int, now: LocalTime) {
  date = @date.plus_days(days) else return
  @go_to(date, now)
}

pub fn App.show(edit self, take screen: Screen) {
  (@screen, @notice) = (screen, none)
  @lists.dismiss_recovery()
}

pub fn App.open_form(edit self, now: LocalTime) {
  :ready(current) = @loaded else return
  @show(:form(Form.new(current.described, @date, times.minutes_into(@date, now))))
}

pub fn App.open_change(edit self, now: LocalTime) {
  :ready(current) = @loaded else return
  original = Dated { date: @date, booking: @selection.booking() else return }
  if change.stage(original, now) is :over {
    @notice = :problem("{TooLate.over(original.booking)}")
  } else {
    @show(:form(Form.for_change(current.described, original)))
  }
}

// Discarding a change goes back to the booking that it was for.
pub fn App.discard_form(edit self, now: LocalTime) {
  :form(filled) = @screen else return
  if copy filled.original is some(original) {
    @select(original)
    @refresh(now)
  }

  @show(:bookings)
}

// The day on the screen follows the form's date.
pub fn App.edit_form(edit self, now: LocalTime, update: fn(edit Form)) {
  :form(filled) = edit @screen else return
  update(edit filled)
  filled.restore_fixed_fields(now)
  @notice = none
  if filled.date() is some(date) and date != @date { @go_to(date, now) }
}

pub fn App.send_form(edit self, now: LocalTime) {
  @find_rooms(now) catch e {
    if e is TooLate(:under_way) { @edit_form(now, filled => filled.restore_fixed_fields(now)) }
    @notice = :problem("{e}")
  }
}

fn App.find_rooms(edit self, now: LocalTime) {
  :form(editing) = edit @screen else return
  (date, request) = editing.send()
  filled = copy editing
  (@date, @notice) = (date, none)
  @refresh(now)
  :ready(current) = @loaded else return
  minute = times.minutes_into(date, now)
  findings = match filled.original {
    some(original) => store.find_changes(@folder, Change { original, date, request }, now)
    none => search.find_rooms(current.schedule().at(minute), request, minute)
  }

  @screen = :offers(Offers { form: filled, request, findings })
}

pub fn App.back_to_form(edit self) {
  if @screen is :offers(offered) { @show(:form(offered.form)) }
}

pub fn App.selected_offer(self) -> Booking? {
  :offers(offered) = @screen else return none
  offered.findings.offers.get(offered.selected)
}

pub fn App.ask_to_cancel(edit self) {
  if @loaded is :ready(_) { @show(:canceling(@selection.booking() else return)) }
}

// What the receptionist has to know before canceling another booking.
pub fn App.loss_warning(self) -> Text? {
  remembered = try @last_canceled
  if remembered.is_refused { some(answers.loss_warning(remembered.dated, @date)) } else { none }
}

// The four actions below take the same steps. The store saves, refuses, or meets a failing disk, in
// which case `Action.outcome` says what came of it. `answers` has the words, so all that's decided
// here is what the desk then shows, selects and remembers.

pub fn App.take_offer(edit self, now: LocalTime) {
  :offers(offered) = @screen else return
  offer = Dated { date: @date, booking: @selected_offer() else return }
  request = Request { ..offered.request, span: offer.booking.span }
  @lists.catch_up(@folder, now)  // A moving time may have been edited since the last look.
  match offered.form.original {
    some(original) => @change_booking(Change { original, date: @date, request }, offer, now)
    none => @book(request, offer, now)
  }
}

fn App.book(edit self, request: Request, offer: Dated, now: LocalTime) {
  tried = Action.book(offer)
  minute = times.minutes_into(offer.date, now)
  receipt = store.book(@folder, offer.date, request, offer.booking.room, minute) catch e {
    FailedSave(failed) = e else return @offer_again(now, "{e}")
    outcome = tried.outcome(failed, @folder)
    if outcome is :not_made(reason) { return @offer_again(now, reason) }
    return @finish(now, :problem(answers.after_failure(tried, failed, outcome)))
  }

  @select(Dated { ..offer, booking: receipt.booking })
  @finish(now, :done(answers.after_saving(tried, receipt)))
}

fn App.change_booking(edit self, wanted: Change, offer: Dated, now: LocalTime) {
  tried = Action.change(wanted.original, offer)
  receipt = store.change_booking(@folder, wanted, offer.booking.room, now) catch e {
    // There's nothing to offer again, and its day will show it as lost.
    if e is store.Trouble(:no_longer_booked) {
      @select(wanted.original)
      return @finish(now, :problem("{e}"))
    }

    FailedSave(failed) = e else return @offer_again(now, "{e}")
    outcome = tried.outcome(failed, @folder)
    if outcome is :not_made(reason) { return @offer_again(now, reason) }
    return @finish_unsure(offer, now, answers.after_failure(tried, failed, outcome))
  }

  @select(Dated { ..offer, booking: receipt.booking })
  @finish(now, :done(answers.after_saving(tried, receipt)))
}

pub fn App.cancel(edit self, now: LocalTime) {
  // The desk remembers just what it canceled.
  claim every store.cancel(_, date, booking, _) returned _ {
    @last_canceled == Canceled { dated: Dated { date, booking } }
  }

  :canceling(booked) = copy @screen else return
  canceled = Dated { date: @date, booking: booked }
  @lists.catch_up(@folder, now)
  tried = Action.cancel(canceled)
  minute = times.minutes_into(canceled.date, now)
  receipt = store.cancel(@folder, canceled.date, canceled.booking, minute) catch e {
    FailedSave(failed) = e else return @finish(now, :problem("{e}"))
    outcome = tried.outcome(failed, @folder)
    if outcome is not :not_made(_) { @note_canceled(canceled) }  // In doubt, `u` has to work.
    return @finish(now, :problem(answers.after_failure(tried, failed, outcome)))
  }

  @note_canceled(canceled)
  @finish(now, :done(answers.after_saving(tried, receipt)))
}

pub fn App.undo(edit self, now: LocalTime) {
  // Rule 10. Only what's remembered is put back, and then it's forgotten.
  claim before store.put_back(_, date, booking, minute) {
    (old @last_canceled)?.dated == Dated { date, booking }
      and minute == times.minutes_into(date, now)
  }

  claim if store.put_back returned _ { @last_canceled is none }

  canceled = @last_canceled?.dated else {
    @notice = :problem("Nothing to undo.")
    return
  }

  @lists.catch_up(@folder, now)
  tried = Action.undo(canceled)
  minute = times.minutes_into(canceled.date, now)
  receipt = store.put_back(@folder, canceled.date, canceled.booking, minute) catch e {
    if e is Conflict(conflict) {
      return @refuse_undo(canceled, now, answers.conflict_in_undo(conflict))
    }

    FailedSave(failed) = e else return @refuse_undo(canceled, now, "{e}")
    outcome = tried.outcome(failed, @folder)
    if outcome is :not_made(reason) { return @refuse_undo(canceled, now, reason) }
    if outcome is :made { @last_canceled = none }  // In doubt, `u` has to work again.
    return @finish_unsure(canceled, now, answers.after_failure(tried, failed, outcome))
  }

  @last_canceled = none
  @select(canceled)
  @finish(now, :done(answers.after_saving(tried, receipt)))
}

// An offer may have lapsed since it was shown, so the search is made again.
fn App.offer_again(edit self, now: LocalTime, reason: Str) {
  @back_to_form()
  @send_form(now)
  @notice = :problem(answers.offer_refused(reason))
}

fn App.refuse_undo(edit self, canceled: Dated, now: LocalTime, reason: Str) {
  @last_canceled = Canceled { dated: canceled, is_refused: true }
  @finish(now, :problem(answers.undo_refused(canceled, @date, reason)))
}

fn App.note_canceled(edit self, canceled: Dated) {
  @last_canceled = Canceled { dated: canceled }
  @selection = if @loaded is :ready(shown) { @selection.passed_on(shown.bookings) } else { :first }
}

// The next refresh reads its day, and finds its row.
fn App.select(edit self, wanted: Dated) {
  row = if @selection is :on(_, listed_at) | :lost(_, listed_at) { listed_at } else { 0 }
  (@date, @selection) = (wanted.date, :on(wanted.booking, row))
}

// The disk failed in saving this booking. If it isn't listed, that's no other desk's doing.
fn App.finish_unsure(edit self, wanted: Dated, now: LocalTime, take problem: Text) {
  (@date, @selection) = (wanted.date, :first)
  @finish(now, :problem(problem))
  if @loaded is :ready(current) and row_of(wanted.booking, current) is some(row) {
    @selection = Selection.of_row(current.bookings, row)
  }
}

fn App.finish(edit self, now: LocalTime, take notice: Notice) {
  @refresh(now)
  (@screen, @notice) = (:bookings, notice)
}
