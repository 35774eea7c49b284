// ramadan-hours APPOINTMENTS
//
// Reads the appointments, and runs the wizard on the terminal.
import cli
import io
import screen_io { ScreenIo }
import terminal
import time { Date }
import extra/term_ui as ui
import ./app { App }
import ./appointments
import ./setup { Setup }
import ./view

// Plans an office's Ramadan hours, and the appointment changes that they need.
data Options {
  appointments: cli.File,  // a CSV file with the columns id, name, date, time and minutes
  today: Date?,            // rehearse as if it were this day, such as 2027-01-07
}

Options is cli.Cli { appointments as "APPOINTMENTS", today as "--today DATE" }

// How long the program has to finish after a signal such as SIGTERM.
const time_to_stop = 5s

// Saudi Arabia is three hours ahead of UTC all year.
fn Options.current_day(self) -> Date { @today else time.date(Clock.now() + 3h) }

// Takes over the terminal, runs the view until it ends, and then puts the terminal back.
fn run_on_screen(edit app: App, options: Options) -> ui.Ending {
  (ending, received) = terminal.full_screen(time_to_stop, screen => with ScreenIo = screen.io() {
    ui.run(edit app, (edit draft, edit provider) => with ui.View = edit provider {
      if ui.every("clock", 1m) { draft.set_today(options.current_day()) }
      view.show(edit draft)
    })
  })

  // If a signal stopped the program, it exits by that signal once main has returned.
  if received is some(signal) { Signals.exit_with_signal(signal) }
  ending
}

fn main() -> u8 {
  options = cli.read<Options>("ramadan-hours") catch e { return cli.report(e) }
  booked = appointments.parse(io.read_text(options.appointments.path())) catch e {
    return io.report(1, "ramadan-hours: can't read the appointments: {e}")
  }

  var app = App.new(booked, Setup.new(), options.current_day())
  ending = run_on_screen(edit app, options) catch e {
    return io.report(1, "ramadan-hours: can't use the terminal: {e}")
  }

  match ending {
    :quit => 0
    :interrupted => 130  // as a shell reports Ctrl-C
  }
}
