// The step that shows who must move, who might, and where to.
import extra/term_ui as ui
import extra/tui { Style }
import ./app { App, TimeField }
import ./plan { Entry }
import ./summary { Group, Summary }

const columns = [
  ui.TableColumn { title: "ID", width: :at_most(14) },
  ui.TableColumn { title: "Visitor" },
  ui.TableColumn { title: "Booked", width: :fixed(17) },
  ui.TableColumn { title: "Proposed", width: :fixed(22) },
]

// More possibilities than this would crowd out the rest of the screen.
const max_totals_rows = 6

const alarm = Style { color: :red }

pub fn show(edit app: App) {
  current = app.current()
  var tab: Size = Int(app.group)
  ui.column(() => {
    titles = Group.all.map(group => "{group.title} {current.members(group).size.with_commas()}")
    show_tabs("groups", titles, edit tab)
    if Group.all[tab] != app.group { (app.group, app.row) = (Group.all[tab], 0) }

    members = current.members(app.group)
    app.row = ui.table_list("entries", columns, members.size, app.row, (row, column) => {
      cell(app, current.plan.entries[members[row]], column)
    })
  })

  selected = current.members(app.group).get(app.row).map(index => current.plan.entries[index])
  ui.column(() => {
    show_totals(current, selected)
    ui.label("Notices due: {current.due.size.with_commas()}", style: Style { bold: true })
  })
}

// Returns the field for a visitor's time, once Enter is pressed in it.
pub fn ask_for_time(edit app: App) -> TimeField? {
  if ui.is_pressed(:char('t'), help: "type a time") { app.open_time_field() }
  before = app.time_field else return none

  current = app.current()
  entry = current.plan.entries[before.index]
  var field = before, is_entered = false, is_canceled = false
  ui.dialog("time", "A time for {entry.appointment.id}", width: :fixed(60), () => {
    ui.label(entry.appointment.name)
    ui.label(booking_line(entry))
    ui.row(() => {
      ui.label("New start, like 2027-02-17 13:00: ", style: Style { color: :cyan, bold: true })
      is_entered = ui.text_input("start", edit field.text)
    })

    if field.text != before.text { field.problem = none }
    match field.problem {
      some(problem) => ui.text(problem, style: Style { ..alarm, bold: true })
      none => ui.label("Enter gives it, and writes the files.", style: Style { dim: true })
    }

    is_canceled = ui.is_pressed(:escape, help: "cancel")
    if ui.is_pressed(:char('q'), mods: :ctrl, help: "quit") { ui.quit() }
  })

  app.time_field = if is_canceled { none } else { field }
  if is_entered { field } else { none }
}

fn booking_line(entry: Entry) -> Text {
  booked = entry.appointment.booked
  "Booked for {booked.label()}, {booked.span.minutes().with_noun("minute", "minutes")}"
}

pub fn show_tabs(name: Str, titles: [Text], edit tab: Size) {
  ui.row(() => {
    ui.tabs(name, titles.map(title => title[..]), edit tab, takes_focus: false)
    ui.spacer()
    if titles.size > 1 { ui.label("← →", style: Style { dim: true }) }
  })
}

fn cell(app: App, entry: Entry, column: Size) {
  is_put_back = app.history.is_put_back(entry, app.current().plan.months)
  match column {
    0 => ui.label(entry.appointment.id, style: if is_put_back { alarm } else { Style {} })
    1 => ui.label(entry.appointment.name)
    2 => ui.label(entry.appointment.booked.label())
    _ if entry.verdict() is :keep and is_put_back => ui.label("as booked after all", style: alarm)
    _ if entry.verdict() is :keep => ui.label("as booked", style: Style { dim: true })
    _ if entry.replacement is some(slot) => ui.label(
      "{slot.label()}{if app.history.offers.is_held(entry, app.current().plan.months) { " held" } else { "" }}"
    )
    else => ui.label("no time found", style: alarm)
  }
}

// The outcome of each possibility, for everyone and for the selected appointment.
pub fn show_totals(current: Summary, selected: Entry?) {
  ui.column(() => {
    ui.row(style: Style { bold: true }, () => {
      totals_cells("If Ramadan is", "Kept", "Moved", "Unplaced")
      if selected is some(entry) { ui.label("For {entry.appointment.id}") }
    })

    for possibility, totals in current.totals.first_items(max_totals_rows) {
      ui.row(() => {
        month = current.plan.months[possibility]
        totals_cells(
          month.label(),
          totals.kept.with_commas(),
          totals.moved.with_commas(),
          totals.unplaced.with_commas(),
        )
        if selected is some(entry) { outcome_cell(current, entry, possibility) }
      })
    }

    hidden = current.totals.size - max_totals_rows
    if hidden > 0 { ui.label("and {hidden} more", style: Style { dim: true }) }
    show_warnings(current)
  })
}

pub fn show_warnings(current: Summary) {
  if current.broken_offers > 0 {
    ui.label("Times given out that no longer work: {current.broken_offers}", style: alarm)
  }

  if current.put_back > 0 {
    ui.label("Moves given out that are now off: {current.put_back}", style: alarm)
  }

  if current.missing > 0 {
    ui.label("Appointments missing from the export: {current.missing}", style: alarm)
  }
}

fn totals_cells(month: Str, kept: Str, moved: Str, unplaced: Str) {
  ui.label(
    "{month.pad_end(24)}{kept.pad_start(8)}{moved.pad_start(8)}{unplaced.pad_start(10)}",
    width: :fixed(52),
  )
}

fn outcome_cell(current: Summary, entry: Entry, possibility: Size) {
  match current.plan.obstacle(entry, possibility) {
    some(obstacle) => ui.label(obstacle.words, style: Style { color: :yellow })
    none => ui.label("stays as booked", style: Style { color: :green })
  }
}
