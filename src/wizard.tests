// Runs the wizard with no terminal, for the tests of its screens.
import extra/term_ui as ui
import ./app { App }
import ./appointments { Appointment }
import ./fixtures { booked, day, ministry }
import ./history { History }
import ./season { issue_round }
import ./setup { Setup }
import ./view

pub data Wizard { app: App, session: ui.Session, screen: Text = "" }

pub fn Wizard.new(times: [Str] = []) -> Wizard {
  app = App.new(
    booked(times),
    Setup { ..Setup.new(), office: ministry() },
    Frozen.of(History.new()),
    day("01-07"),
  )
  var wizard = Wizard { app, session: ui.Session.new((80, 24)) }
  wizard.press("")
  wizard
}

pub fn Wizard.rows(self) -> List<Appointment> { @app.appointments.value }

// Starts again on this day, with this export.
pub fn Wizard.restart(edit self, today: Str, rows: [Appointment]) {
  @app = App.new(copy rows, @app.setup, @app.history, day(today))
  @press("")
}

pub fn Wizard.press(edit self, keys: Str) {
  @session.send_keys(keys, uses_alt: false)
  frame = @session.render((edit provider) => with ui.View = edit provider {
    match view.show(edit @app) {
      some(:files) => _ = @app.give_out()
      some(:round) => _ = issue_round(edit @app)
      some(:time(field)) => if @app.enter_time(field) is not none { _ = @app.give_out() }
      none => {}
    }
  })

  @screen = frame.text()
}

// Whether the screen has this text, however many spaces or borders are between its words.
pub fn Wizard.shows(self, text: Str) -> Bool {
  @screen.replace("│", " ").words().list().join(" ").contains(text)
}

// What the plan has for each appointment, as in "A1 kept" or "A2 15 Feb 11:30".
pub fn Wizard.outcomes(self) -> List<Text> {
  @app.current().plan.entries.map(entry => {
    otherwise = if entry.verdict() is :keep { "kept" } else { "unplaced" }
    "{entry.appointment.id} {entry.replacement?.short_label() else otherwise}"
  })
}
