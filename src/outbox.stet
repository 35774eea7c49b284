// The last step: the notices, to read over before they're written.
import extra/term_ui as ui
import extra/tui { Style }
import ./app { App }
import ./notices { Notice }
import ./review

const columns = [
  ui.TableColumn { title: "ID", width: :at_most(14) },
  ui.TableColumn { title: "Visitor" },
  ui.TableColumn { title: "Booked", width: :fixed(17) },
  ui.TableColumn { title: "Now", width: :fixed(22) },
]

pub fn show(edit app: App) {
  current = app.current()
  review.show_totals(current, none)

  sent = current.notices
  if sent.is_empty() {
    return ui.text("Every appointment stands, so nobody needs a notice.")
  }

  app.row =
    ui.table_list("notices", columns, sent.size, app.row, (row, column) => cell(sent[row], column))

  // Most terminals can't lay out Arabic, so only the English is shown.
  ui.panel(
    "Notice {app.row + 1} of {sent.size}",
    height: :fixed(5),
    padding: (1, 0),
    () => ui.text(sent[app.row].english()),
  )
}

fn cell(notice: Notice, column: Size) {
  match (column, notice.outcome) {
    (0, _) => ui.label(notice.appointment.id)
    (1, _) => ui.label(notice.appointment.name)
    (2, _) => ui.label(notice.appointment.booked.label())
    (_, :kept) => ui.label("as booked", style: Style { dim: true })
    (_, :moved(slot)) => ui.label(slot.label())
    (_, :unplaced) => ui.label("unplaced", style: Style { color: :red })
  }
}
