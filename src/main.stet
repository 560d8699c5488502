// rehearsal FOLDER
//
// Runs the front desk on the terminal. Each change is saved as it's made, so none is left to save
// at the end.
import cli
import io
import screen_io { ScreenIo }
import system
import terminal
import zone { Zone }
import extra/term_ui as ui
import ./app { App }
import ./store
import ./view

// Only these save a day, so their claims cover every change to one.
claim never uses store.save_day except [
  store.book,
  store.cancel,
  store.put_back,
  store.change_booking,
  store.finish_transfer,
]

// Those claims go by what `read_current` returned, and its own say that's what the file has.
claim never uses store.read_bookings except [store.read_current]

claim never uses files except [
  files.read,
  io.lock,
  store.prepare,
  store.record_edit,
  store.remove_transfer,
  store.save_day,
  store.save_setup_list,
  store.save_transfer,
]

// Books rehearsal rooms. FOLDER holds the building's description, the bookings and the setup lists,
// and starts with a sample building if it's new.
data Options { folder: cli.File }

Options is cli.Cli { folder as "FOLDER" }

// How long the program has to finish after a signal such as SIGTERM.
const time_to_stop = 5s

// Takes over the terminal, runs the view until it ends, and then puts the terminal back.
fn run_on_screen(edit app: App, local_zone: Zone) -> ui.Ending {
  // No key uses Alt, so a quick Esc and a letter are two keys.
  options = ui.Options { uses_alt: false }
  (ending, received) = terminal.full_screen(time_to_stop, screen => with ScreenIo = screen.io() {
    ui.run(edit app, options, (edit draft, edit provider) => with ui.View = edit provider {
      view.show(edit draft, local_zone.to_local(Clock.now()))
    })
  })

  // If a signal stopped the program, it exits by that signal once main has returned.
  if received is some(signal) { Signals.exit_with_signal(signal) }
  ending
}

fn report(message: Str) -> u8 { io.report(1, "rehearsal: {system.unquoted_line(message)}") }

fn main() -> u8 {
  options = cli.read<Options>("rehearsal") catch e { return cli.report(e) }
  local_zone = zone.local(system.time_zone()) catch e { return report("{e}") }
  now = local_zone.to_local(Clock.now())
  var app = App.open(options.folder.path(), now) catch e { return report("{e}") }
  ending = run_on_screen(edit app, local_zone) catch e {
    return report("can't use the terminal: {e}")
  }

  match ending {
    :quit => 0
    :interrupted => 130  // as a shell reports Ctrl-C
  }
}
