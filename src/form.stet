// The steps in which a timetable is typed in, with a picture of the day that it makes.
import extra/term_ui as ui
import extra/tui { Frame, Run, Style }
import ./app { App }
import ./fields { Season }
import ./office { Timetable }
import ./slots

const title_width = 22

const open_style = Style { color: :green }
const break_style = Style { color: :yellow }
const closed_style = Style { dim: true }

table from_tomorrow(season: Season) -> Str {
  :ramadan  => "Changes to the timetable and Eid apply from tomorrow. Closed days can be past."
  :ordinary => "Changes to the timetable apply from tomorrow."
}

pub fn show(edit app: App, season: Season) {
  question = match season {
    :ramadan => "How does the office work during Ramadan?"
    :ordinary => "How does it work before Ramadan and after Eid?"
  }

  ui.column(() => {
    ui.text("{question} Enter goes to the next line.")
    if app.history.writing.office is not none {
      ui.text(from_tomorrow(season), style: Style { bold: true })
    }
  })

  ui.component(season.name, () => ui.column(() => inputs(edit app, season)))
  ui.label(app.drafts[app.field].field.hint, style: Style { dim: true })

  typed = app.setup_with_drafts(season)
  ui.canvas(
    height: :fixed(2),
    (edit frame) => draw_day(edit frame, fields.timetable(typed, season)),
  )
  ui.styled_text([
    Run { text: "█ Open   ", style: open_style },
    Run { text: "▒ Prayer break   ", style: break_style },
    Run { text: "· Closed", style: closed_style },
  ])
}

fn inputs(edit app: App, season: Season) {
  field_at_start = app.field
  var is_entered = false
  for index in 0..app.drafts.size {
    field = app.drafts[index].field
    has_focus = ui.has_focus(field.name)
    if has_focus { app.field = index }

    is_valid = app.is_valid(season, index)
    ui.row(() => {
      style = Style {
        bold: has_focus,
        color: if not is_valid { :red } else if has_focus { :cyan } else { :usual },
      }

      ui.label(
        "{if has_focus { ">" } else { " " }} {field.title}",
        style: style,
        width: :fixed(title_width),
      )
      if ui.text_input(field.name, edit app.drafts[index].text) { is_entered = true }
    })
  }

  before = app.field
  if ui.is_pressed(:up) { app.field = max(app.field - 1, 0) }
  if ui.is_pressed(:down) { app.field = min(app.field + 1, app.drafts.size - 1) }
  if is_entered { app.enter_field(season) }
  if app.field != before { ui.focus(app.drafts[app.field].field.name) }
  if app.field != field_at_start { app.keep_drafts() }
}

// A cell is 20 minutes, so that a day fits in 80 columns.
const cell_minutes = 20

fn draw_day(edit frame: Frame, timetable: Timetable) {
  for hour in 0..24 by 3 {
    frame.put(hour * 60 / cell_minutes, 0, slots.time_text(hour * 60), closed_style)
  }

  for cell in 0..slots.minutes_per_day / cell_minutes {
    period = slots.Span { start: cell * cell_minutes, end: (cell + 1) * cell_minutes }
    if not timetable.hours.any(open => open.overlaps(period)) {
      frame.put(cell, 1, "·", closed_style)
    } else if timetable.breaks.any(prayer => prayer.overlaps(period)) {
      frame.put(cell, 1, "▒", break_style)
    } else {
      frame.put(cell, 1, "█", open_style)
    }
  }
}
