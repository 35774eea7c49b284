// The first step: a calendar on which to mark the possible first and last days.
import time { Date }
import zone
import extra/term_ui as ui
import extra/tui { Frame, Run, Style }
import ./app { App, calendar_weeks }
import ./dates { Month }
import ./office { Office, Weekday }

const label_width = 9
const cell_width = 4

const ramadan_style = Style { color: :green, bold: true }
const uncertain_style = Style { color: :yellow, bold: true }
const eid_style = Style { color: :magenta }

pub fn show(edit app: App) {
  ui.text(
    "Move with the arrows, and mark each day on which Ramadan may begin or end. "
      + "Its last day is the last of the fast, the day before Eid."
  )

  months = app.setup.dates.months()
  ui.row(height: :fill, gap: 3, () => {
    ui.canvas(
      width: :fixed(label_width + 7 * cell_width),
      (edit frame) => draw_weeks(edit frame, app, months),
    )
    ui.column(width: :fill, () => {
      ui.label(months.size.with_noun("possibility", "possibilities"), style: Style { bold: true })
      for month in months { ui.label("{month.label()}, {month.days()} days") }
    })
  })

  ui.styled_text([
    Run { text: "F may be first   L may be last   " },
    Run { text: "Surely Ramadan   ", style: ramadan_style },
    Run { text: "Uncertain   ", style: uncertain_style },
    Run { text: "Surely Eid", style: eid_style },
  ])

  if ui.is_pressed(:left) { app.move_cursor(-1) }
  if ui.is_pressed(:right) { app.move_cursor(1) }
  if ui.is_pressed(:up) { app.move_cursor(-7) }
  if ui.is_pressed(:down) { app.move_cursor(7) }
  if ui.is_pressed(:page_up) { app.move_cursor(-28) }
  if ui.is_pressed(:page_down) { app.move_cursor(28) }
  if ui.is_pressed(:char('f'), help: "first day") { app.toggle_day(:first) }
  if ui.is_pressed(:char('l'), help: "last day") { app.toggle_day(:last) }
}

fn draw_weeks(edit frame: Frame, app: App, months: [Month]) {
  frame.put(0, 0, "{app.cursor.year}", Style { bold: true })
  for column, weekday in Weekday.all {
    frame.put(label_width + column * cell_width, 0, weekday.title, Style { dim: true })
  }

  in_force = app.history.writing.office_for(app.setup.office, app.today)
  cursor_cell = app.cursor_row * 7 + Int(Weekday.of(app.cursor))
  for cell in 0..calendar_weeks * 7 {
    date = app.cursor.plus_days(cell - cursor_cell) else continue
    (row, column) = (cell / 7 + 1, cell % 7)
    if column == 0 { frame.put(0, row, week_label(date), Style {}) }

    style = Style { ..day_style(in_force, months, date), reverse: cell == cursor_cell }
    frame.put(
      label_width + column * cell_width,
      row,
      "{date.day}{mark(app, date)}".pad_end(3),
      style,
    )
  }
}

// Such as "Feb", or "Feb-Mar" for a week in which the month changes.
fn week_label(sunday: Date) -> Text {
  name = zone.format("%b", sunday.start_of_day())
  saturday = sunday.plus_days(6) else return name
  if saturday.month == sunday.month {
    name
  } else {
    "{name}-{zone.format("%b", saturday.start_of_day())}"
  }
}

fn mark(app: App, date: Date) -> Str {
  match (app.setup.dates.first.days.has(date), app.setup.dates.last.days.has(date)) {
    (true, true) => "*"
    (true, false) => "F"
    (false, true) => "L"
    (false, false) => ""
  }
}

fn day_style(in_force: Office, months: [Month], date: Date) -> Style {
  ramadans = months.count(month => month.first <= date <= month.last)
  eids = months.count(month => in_force.timetable(month, date) is none)
  if ramadans + eids == 0 { return Style {} }
  if ramadans == months.size { return ramadan_style }
  if eids == months.size { eid_style } else { uncertain_style }
}
