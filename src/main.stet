// ramadan-hours APPOINTMENTS FOLDER
//
// Reads the appointments and the saved work, runs the wizard on the terminal, and saves what
// changes.
import cli
import io
import screen_io { ScreenIo }
import terminal
import time { Date }
import extra/term_ui as ui
import ./app { App, TimeField }
import ./appointments
import ./documents
import ./folder {
  NothingWritten, Saved, changes_file, notices_file, schedule_file, sheet_file, text_file,
}
import ./setup { Setup }
import ./slots
import ./told { Round }
import ./typed
import ./view

// Plans an office's Ramadan hours, and the appointment changes that they need.
data Options {
  // a CSV file with the columns id, name, date, time, minutes and perhaps contact
  appointments: cli.File,
  folder: cli.File,  // where the plan is kept, and the schedule and notices are written
  today: Date?,      // rehearse as if it were this day, such as 2027-01-07
}

Options is cli.Cli {
  appointments as "APPOINTMENTS", folder as "FOLDER", today as "--today DATE"
}

// Saudi Arabia is three hours ahead of UTC all year.
fn Options.current_day(self) -> Date { @today else time.date(Clock.now() + 3h) }

// There's no other way to write a plan.
claim never uses folder.publish except [State.write_files]

claim never uses files except [
  files.read,
  folder.open,
  folder.save,
  folder.publish,
  folder.free_round,
  folder.save_text,
  folder.has_text,
  folder.save_sheet,
]

// How long the program has to finish after a signal such as SIGTERM.
const time_to_stop = 5s
const save_interval = 1s

type Failure { message: LogLine }

// `saved` is the setup that the folder holds. It's none if plan.json has to be saved again anyway.
type State { app: App, saved: Setup?, unfinished: Frozen<Round>? }

fn State.to_save(self) -> Saved {
  Saved { setup: @app.setup, history: @app.history, unfinished: @unfinished }
}

fn State.save_changes(edit self, path: Path) {
  if @app.setup == @saved { return }
  folder.save(path, @to_save())
  @saved = @app.setup
}

// After a failure, the new times stay held only if a file may give them. Otherwise the wizard goes
// back to `unwritten`. Returns true if all was written.
fn State.write_files(edit self, path: Path, take unwritten: App) -> Bool {
  // What's written is the plan on the screen, and what's saved with it holds its times.
  claim before folder.publish(_, saved, published) {
    shown = (old @app).current()
    published == documents.prepare(shown.plan, old @app.setup.dates, old @app.history.offers)
      and saved.history.offers.has_recorded(shown.plan)
      and saved.setup == old @app.setup
      and saved.unfinished == old @unfinished
  }

  written = @app.give_out()
  folder.publish(path, @to_save(), written) catch e {
    @saved = none
    match e {
      NothingWritten(failure) => {
        @app = unwritten
        @app.message = :problem("Not written: {failure.cause}")
      }
      io.Error(cause) => @app.message = :problem("Not all written: {cause}")
    }

    return false
  }

  @saved = @app.setup
  @app.message = :news(
    if written.final is none {
      "Wrote {changes_file}. Its times are now held, whichever dates are announced."
    } else {
      "Wrote {schedule_file}, {notices_file} and {changes_file}."
    }
  )
  true
}

fn State.give_time(edit self, path: Path, field: TimeField) {
  // Nothing is written unless the plan has the typed time, and a failure can undo that.
  claim before State.write_files(_, _, _) { last App.enter_time returned some(_) }
  claim before State.write_files(state, _, unwritten) {
    state.app.current().plan.entries[field.index].replacement is some(slot)
      and typed.parse(field.text, slot.span.minutes()) returns read_back
      and read_back == slot
      and state.app.today == old @app.today
      and identical(unwritten.history, old @app.history)
  }

  var untyped = @app
  untyped.time_field = TimeField { ..field, problem: "It isn't given: the files can't be written." }
  slot = @app.enter_time(field) else return
  _ = @write_files(path, untyped)
  if @app.time_field is not none {
    // It wasn't given, but plan.json may have it. If this fails too, the timer tries again.
    @save_changes(path) catch _ {}
    return
  }

  // The review shows no years, so this is where a slip in one can be seen.
  start = "{slots.short_date(slot.date)} {slot.date.year} at {slots.time_text(slot.span.start)}"
  id = copy @app.appointments[field.index].id
  if edit @app.message is some(:news(words) | :problem(words)) {
    words.insert(0, "{id} now has {start}. ")
  }
}

fn State.issue_round(edit self, path: Path) {
  // No notice is in a file before its times are held, and the round is in plan.json.
  claim before folder.save_text(_, _) { last State.write_files returned true }
  claim before State.write_files(state, _, _) { state.unfinished is not none }
  claim before State.write_files(state, _, _) { state.app.today == old @app.today }

  // No notice stops being due unless it's in a file.
  claim before App.tell(_, told) {
    folder.save_text(_, told) returned _ or folder.has_text(_, told) returned true
  }

  // If the last round turns out to have been issued, the count that was agreed to is wrong.
  last_round = @app.history.told.last_round
  @finish_round(path)
  if @app.history.told.last_round != last_round or not @app.check_for_due() { return }

  round = Frozen.of(@app.next_round(folder.free_round(path, last_round)))
  @unfinished = round
  if not @write_files(path, @app) {
    @unfinished = none
    return
  }

  folder.save_text(path, round) catch cause {
    // A save can fail after its file is in place.
    if not folder.has_text(path, round) {
      (@unfinished, @saved) = (none, none)
      fail cause
    }
  }

  @app.tell(round)
  @finish_round(path)
  @save_changes(path) catch _ {}  // The timer tries again, and reports a failure.
}

// A round counts as told once its text is in the folder, and then needs its sheet. Until then its
// notices are still due.
fn State.finish_round(edit self, path: Path) {
  round = @unfinished else return
  @saved = none
  if not @has_told(round) and folder.has_text(path, round) { @app.tell(round) }
  if @has_told(round) {
    folder.save_sheet(path, round)
    @app.message = :news("Wrote {text_file(round.number)} and {sheet_file(round.number)}.")
  }

  @unfinished = none
}

fn State.has_told(self, round: Round) -> Bool { @app.history.told.last_round >= round.number }

fn State.report_round(edit self, cause: io.Error) {
  @app.message = :problem(
    if @unfinished is some(round) and @has_told(round) {
      "{text_file(round.number)} is written, but its sheet waits for the next start: {cause}"
    } else {
      "Not written, so the notices are still due: {cause}"
    }
  )
}

fn State.show(edit self, options: Options) {
  // Times that are given out go by the clock, and not by when it was last looked at.
  claim before State.write_files(state, _, _) { last Options.current_day returned state.app.today }

  if ui.every("clock", 1m) { @app.set_today(options.current_day()) }
  if view.show(edit @app) is some(request) {
    @app.set_today(options.current_day())
    match request {
      :files => _ = @write_files(options.folder.path(), @app)
      :round => @issue_round(options.folder.path()) catch e { @report_round(e) }
      :time(field) => @give_time(options.folder.path(), field)
    }
  }

  if ui.every("save", save_interval) {
    @save_changes(options.folder.path()) catch e { @app.message = :problem("Not saved: {e}") }
  }
}

fn run(options: Options) -> ui.Ending {
  booked = appointments.parse(io.read_text(options.appointments.path())) catch e {
    fail Failure { message: "can't read the appointments: {e}" }
  }

  path = options.folder.path()
  (_lock, saved) = folder.open(path, options.appointments.path(), booked) catch e {
    fail Failure { message: "can't use the folder: {e}" }
  }

  var state = State {
    app: App.new(booked, saved.setup, saved.history, options.current_day()),
    saved: saved.setup,
    unfinished: saved.unfinished,
  }

  state.finish_round(path) catch e { state.report_round(e) }

  (ending, received) = terminal.full_screen(time_to_stop, screen => with ScreenIo = screen.io() {
    // The mouse is left to the terminal, so that an id or a name can be copied.
    ui.run(
      edit state,
      ui.Options { uses_mouse: false, uses_alt: false },
      (edit draft, edit provider) => with ui.View = edit provider { draft.show(options) },
    )
  }) catch e {
    fail Failure { message: "can't use the terminal: {e}" }
  }

  // If a signal stopped the program, it exits by that signal once main has returned.
  if received is some(signal) { Signals.exit_with_signal(signal) }
  state.save_changes(path) catch e {
    fail Failure { message: "the last changes aren't saved: {e}" }
  }

  ending
}

fn main() -> u8 {
  options = cli.read<Options>("ramadan-hours") catch e { return cli.report(e) }
  ending = run(options) catch failure { return io.report(1, "ramadan-hours: {failure.message}") }
  match ending {
    :quit => 0
    :interrupted => 130  // as a shell reports Ctrl-C
  }
}
