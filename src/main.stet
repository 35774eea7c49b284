// ramadan-hours APPOINTMENTS FOLDER
//
// Reads the appointments and the saved work, runs the wizard on the terminal, and saves what
// changes.
import cli
import io
import screen_io { ScreenIo }
import terminal
import time { Date }
import extra/term_ui as ui
import ./app { App }
import ./appointments
import ./documents
import ./folder { NothingWritten, Saved, changes_file, notices_file, schedule_file }
import ./setup { Setup }
import ./view

// Plans an office's Ramadan hours, and the appointment changes that they need.
data Options {
  // a CSV file with the columns id, name, date, time, minutes and perhaps contact
  appointments: cli.File,
  folder: cli.File,  // where the plan is kept, and the schedule and notices are written
  today: Date?,      // rehearse as if it were this day, such as 2027-01-07
}

Options is cli.Cli {
  appointments as "APPOINTMENTS", folder as "FOLDER", today as "--today DATE"
}

// Saudi Arabia is three hours ahead of UTC all year.
fn Options.current_day(self) -> Date { @today else time.date(Clock.now() + 3h) }

// There's no other way to write a plan.
claim never uses folder.publish except [State.write_files]

claim never uses files except [
  files.read,
  folder.open,
  folder.save,
  folder.publish,
  folder.free_round,
  folder.save_text,
  folder.save_sheet,
]

// How long the program has to finish after a signal such as SIGTERM.
const time_to_stop = 5s
const save_interval = 1s

type Failure { message: LogLine }

// `saved` is the setup that the folder holds. It's none if plan.json has to be saved again anyway.
type State { app: App, saved: Setup? }

fn State.save_changes(edit self, path: Path) {
  if @app.setup == @saved { return }
  folder.save(path, Saved { setup: @app.setup, given: @app.given })
  @saved = @app.setup
}

// After a failure, the new times stay held only if a file may give them. Returns true if all was
// written.
fn State.write_files(edit self, path: Path) -> Bool {
  // What's written is the plan on the screen, and what's saved with it holds its times.
  claim before folder.publish(_, saved, published) {
    shown = (old @app).current()
    published == documents.prepare(shown.plan, old @app.setup.dates, old @app.given)
      and saved.given.has_recorded(shown.plan)
      and saved.setup == old @app.setup
  }

  unwritten = copy @app
  written = @app.give_out()
  folder.publish(path, Saved { setup: @app.setup, given: @app.given }, written) catch e {
    @saved = none
    match e {
      NothingWritten(failure) => {
        @app = unwritten
        @app.message = :problem("Not written: {failure.cause}")
      }
      io.Error(cause) => @app.message = :problem("Not all written: {cause}")
    }

    return false
  }

  @saved = @app.setup
  @app.message = :news(
    if written.final is none {
      "Wrote {changes_file}. Its times are now held, whichever dates are announced."
    } else {
      "Wrote {schedule_file}, {notices_file} and {changes_file}."
    }
  )
  true
}

fn State.issue_round(edit self, path: Path) {
  if not @app.check_for_due() { return }

  round = @app.next_round(folder.free_round(path, @app.given.told.last_round))
  if not @write_files(path) { return }

  folder.save_text(path, round)
  @app.tell(round)
  @saved = none
  folder.save_sheet(path, round)
  @save_changes(path)
  @app.message = :news(
    "Wrote {folder.text_file(round.number)} and {folder.sheet_file(round.number)}, to be sent now."
  )
}

fn State.show(edit self, options: Options) {
  // Times that are given out go by the clock, and not by when it was last looked at.
  claim before State.write_files(state, _) { last Options.current_day returned state.app.today }

  if ui.every("clock", 1m) { @app.set_today(options.current_day()) }
  if view.show(edit @app) is some(request) {
    @app.set_today(options.current_day())
    match request {
      :files => _ = @write_files(options.folder.path())
      :round => @issue_round(options.folder.path()) catch e {
        @app.message = :problem("Not all written: {e}")
      }
    }
  }

  if ui.every("save", save_interval) {
    @save_changes(options.folder.path()) catch e { @app.message = :problem("Not saved: {e}") }
  }
}

fn run(options: Options) -> ui.Ending {
  booked = appointments.parse(io.read_text(options.appointments.path())) catch e {
    fail Failure { message: "can't read the appointments: {e}" }
  }

  path = options.folder.path()
  (_lock, saved) = folder.open(path, options.appointments.path()) catch e {
    fail Failure { message: "can't use the folder: {e}" }
  }

  var state = State {
    app: App.new(booked, saved.setup, saved.given, options.current_day()),
    saved: saved.setup,
  }

  (ending, received) = terminal.full_screen(time_to_stop, screen => with ScreenIo = screen.io() {
    // The mouse is left to the terminal, so that an id or a name can be copied.
    ui.run(
      edit state,
      ui.Options { uses_mouse: false, uses_alt: false },
      (edit draft, edit provider) => with ui.View = edit provider { draft.show(options) },
    )
  }) catch e {
    fail Failure { message: "can't use the terminal: {e}" }
  }

  // If a signal stopped the program, it exits by that signal once main has returned.
  if received is some(signal) { Signals.exit_with_signal(signal) }
  state.save_changes(path) catch e {
    fail Failure { message: "the last changes aren't saved: {e}" }
  }

  ending
}

fn main() -> u8 {
  options = cli.read<Options>("ramadan-hours") catch e { return cli.report(e) }
  ending = run(options) catch failure { return io.report(1, "ramadan-hours: {failure.message}") }
  match ending {
    :quit => 0
    :interrupted => 130  // as a shell reports Ctrl-C
  }
}
