// What the screen shows, and what each key does.
import zone { LocalTime }
import extra/term_ui as ui
import extra/tui { Style }
import ./app { App }
import ./day_view
import ./form_view
import ./offers_view
import ./times

const problem_style = Style { color: :red, bold: true }

// This runs again after every key or timer, so the state only changes inside a handler.
pub fn show(edit app: App, now: LocalTime) {
  if ui.every("refresh", 5s) { app.refresh(now) }

  title_bar(app, now)
  match app.loaded {
    :unreadable(reason) => ui.text(reason, style: problem_style)
    :ready(day) => {
      if day.checked is :broken(conflict) { ui.text("{conflict}", style: problem_style) }
      old_times = day.old_times()
      if not old_times.is_empty() {
        ui.text(old_times.join(" "), style: Style { color: :yellow })
      }
    }
  }

  match app.lists.recovery {
    some(:stuck(reason)) => ui.text(
      "A change of date is unfinished, so a group may be listed on both days: {reason}",
      style: problem_style,
    )
    some(:finished) => ui.text(
      "An interrupted change of date is now saved. If its gear is out, give the staff the new list.",
      style: Style { color: :yellow },
    )
    none => {}
  }

  if app.lists.warning is some(warning) { ui.text(warning, style: problem_style) }
  if app.screen is :bookings | :canceling(_)
      and app.lists.broken_days_warning(now.date) is some(warning) {
    ui.text(warning, style: problem_style)
  }

  match app.screen {
    :bookings => day_view.show(edit app, now)
    :canceling(canceled) => day_view.show_canceling(edit app, canceled, now)
    :setup => day_view.show_setup(edit app, now)
    :form(_) => form_view.show(edit app, now)
    :offers(_) => offers_view.show(edit app, now)
  }

  if app.screen is :bookings | :canceling(_) and app.selection is :lost(gone, _) {
    ui.text(
      "Another desk has changed or canceled {gone.label()}. Choose a booking with Up or Down.",
      style: Style { color: :yellow },
    )
  }

  match app.notice {
    some(:done(message)) => ui.text(message, style: Style { color: :green })
    some(:problem(message)) => ui.text(message, style: problem_style)
    none => {}
  }

  ui.key_help()
}

fn title_bar(app: App, now: LocalTime) {
  ui.row(padding: (1, 0), style: Style { bold: true }, () => {
    ui.label("{times.date_text(app.date)}{if app.date == now.date { " (today)" } else { "" }}")
    ui.spacer()
    ui.label("Rehearsal rooms  {times.clock_text(times.minutes_into(now.date, now))}")
  })
}
