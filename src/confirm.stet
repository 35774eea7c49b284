// The step in which the announced days are recorded, each when it comes.
import time { Date }
import extra/term_ui as ui
import extra/tui { Style }
import ./app { App }
import ./dates { Edge }
import ./review
import ./slots

pub fn show(edit app: App) {
  ui.text("Record each day when it's announced. If it isn't listed, mark it in step 1.")

  choices = Edge.all.flat_map(edge => app.setup.dates.at(edge).days.map(day => (edge, day)))
  app.row =
    ui.list("days", choices.size, app.row, row => choice(app, choices[row].0, choices[row].1))
  if ui.is_pressed(:char(' '), help: "announced") {
    app.toggle_announced(choices[app.row].0, choices[app.row].1)
  }

  review.show_totals(app.current(), none)
}

fn choice(app: App, edge: Edge, day: Date) {
  words = "The {edge.name} day is {slots.short_date(day)} {day.year}"
  if app.setup.dates.at(edge).announced == day {
    ui.label("[x] {words}", style: Style { color: :green, bold: true })
  } else if app.current().plan.months.any(month => month.at(edge) == day) {
    ui.label("[ ] {words}")
  } else {
    ui.label("[ ] {words}  (ruled out)", style: Style { dim: true })
  }
}
