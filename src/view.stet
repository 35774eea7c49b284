// The frame around the wizard's steps, and the keys that they share.
import extra/term_ui as ui
import extra/tui { Run, Style }
import ./app { App, Step, TimeField }
import ./calendar
import ./confirm
import ./form
import ./outbox
import ./review
import ./slots

// What the administrator has asked to be written.
pub type Request = files | round | time(TimeField)

pub fn show(edit app: App) -> Request? {
  ui.intercept_keys(_ => {
    app.message = none
    false
  })

  title_bar(app)
  step_bar(app)
  ui.separator()
  ui.column(height: :fill, gap: 1, padding: (1, 0), () => match app.step {
    :dates => calendar.show(edit app)
    :ramadan => form.show(edit app, :ramadan)
    :ordinary => form.show(edit app, :ordinary)
    :review => review.show(edit app)
    :confirm => confirm.show(edit app)
    :notices => outbox.show(edit app)
  })

  entered = if app.step is :review { review.ask_for_time(edit app) } else { none }
  wants_round = app.step is :notices and outbox.ask_for_round(edit app)
  wants_files = app.step.has_plan() and ui.is_pressed(:char('w'), help: "write files")
  shared_keys(edit app)
  status_line(app)
  ui.row(padding: (1, 0), () => ui.key_help())
  if entered is some(field) { return :time(field) }
  if wants_round { :round } else if wants_files { :files } else { none }
}

fn shared_keys(edit app: App) {
  if app.step is not :notices and ui.is_pressed(:enter, help: "next") { app.go_forward() }

  if app.step is not :dates and ui.is_pressed(:escape, help: "back") { app.go_back() }

  // In a form, digits and letters are text.
  ui.on_event(event => {
    :key(:char(digit), :plain) = event else return false
    app.go_to(Step.all.get(Int(digit) - Int('1')) else return false)
    true
  })

  if app.step.season is none and ui.is_pressed(:char('q'), help: "quit") { ui.quit() }
  if ui.is_pressed(
    :char('q'),
    mods: :ctrl,
    help: if app.step.season is none { "" } else { "quit" },
  ) {
    app.keep_drafts()
    ui.quit()
  }
}

fn step_bar(app: App) {
  runs = Step.all.map(step => Run {
    text: " {Int(step) + 1} {step.title} ",
    style: if step == app.step {
      Style { color: :cyan, bold: true, underline: true }
    } else {
      Style { dim: true }
    },
  })

  ui.styled_text(runs, wraps: false)
}

fn status_line(app: App) {
  ui.column(padding: (1, 0), () => match app.message {
    some(:problem(words)) => ui.text(words, style: Style { color: :red, bold: true })
    some(:news(words)) => ui.text(words, style: Style { color: :green, bold: true })
    none => ui.label("")
  })
}

fn title_bar(app: App) {
  ui.row(padding: (1, 0), style: Style { reverse: true }, () => {
    ui.label("Ramadan Office Hours", style: Style { bold: true })
    ui.spacer()
    count = app.appointments.size.with_noun("appointment", "appointments")
    ui.label("{count} · today is {slots.short_date(app.today)} {app.today.year}")
  })
}
