// The last step: the notices that are due, and the final ones once the dates are confirmed.
import extra/term_ui as ui
import extra/tui { Style }
import ./app { App }
import ./notices { Notice }
import ./review
import ./summary { Summary }
import ./told { Kind, News, Update }

const due_columns = [
  ui.TableColumn { title: "ID", width: :at_most(14) },
  ui.TableColumn { title: "Visitor" },
  ui.TableColumn { title: "News", width: :fixed(23) },
  ui.TableColumn { title: "Last told", width: :fixed(23) },
]

const final_columns = [
  ui.TableColumn { title: "ID", width: :at_most(14) },
  ui.TableColumn { title: "Visitor" },
  ui.TableColumn { title: "Booked", width: :fixed(17) },
  ui.TableColumn { title: "Now", width: :fixed(22) },
]

pub fn show(edit app: App) {
  current = app.current()
  var titles: List<Text> = ["Due {current.due.size.with_commas()}"]
  if app.setup.dates.confirmed() is not none {
    titles.push("Final notices {current.notices.size.with_commas()}")
  }

  var tab: Size = Int(app.shows_final)
  review.show_tabs("lists", titles, edit tab)
  if (tab == 1) != app.shows_final { (app.shows_final, app.row) = (tab == 1, 0) }

  if app.shows_final { show_final(edit app) } else { show_due(edit app) }
}

fn show_due(edit app: App) {
  current = app.current()
  ui.column(() => {
    if current.due.is_empty() {
      ui.text("No notices are due.")
    } else {
      app.row = ui.table_list("due", due_columns, current.due.size, app.row, (row, column) => {
        due_cell(app.due_at(row), column)
      })
    }

    review.show_warnings(current)
  })

  if app.row < current.due.size {
    show_notice(app.row, current.due.size, notices.english_update(app.due_at(app.row), app.today))
  }
}

fn due_cell(update: Update, column: Size) {
  match column {
    0 => ui.label(update.appointment.id)
    1 => ui.label(update.appointment.name)
    2 => news_cell(update.news)
    _ if update.last is some(last) => news_cell(last)
    else => ui.label("nothing", style: Style { dim: true })
  }
}

fn news_cell(news: News) {
  slot = news.time else return ui.label(news.kind.words, style: Style {
    color: if news.kind is :unplaced { :red } else { :usual },
  })

  ui.label("{news.kind.words} {slot.short_label()}")
}

fn show_final(edit app: App) {
  current = app.current()
  review.show_totals(current, none)

  sent = current.notices
  if sent.is_empty() {
    return ui.text("Every appointment stands, so nobody needs a notice.")
  }

  app.row = ui.table_list("notices", final_columns, sent.size, app.row, (row, column) => {
    final_cell(sent[row], column)
  })

  show_notice(app.row, sent.size, sent[app.row].english())
}

fn final_cell(notice: Notice, column: Size) {
  match (column, notice.outcome) {
    (0, _) => ui.label(notice.appointment.id)
    (1, _) => ui.label(notice.appointment.name)
    (2, _) => ui.label(notice.appointment.booked.label())
    (_, :kept) => ui.label("as booked", style: Style { dim: true })
    (_, :moved(slot)) => ui.label(slot.label())
    (_, :unplaced) => ui.label("unplaced", style: Style { color: :red })
  }
}

// Most terminals can't lay out Arabic, so only the English is shown.
fn show_notice(row: Size, count: Size, english: Str) {
  ui.panel("Notice {row + 1} of {count}", padding: (1, 0), () => ui.text(english))
}

// Returns true once the administrator has asked for a round, and said yes to it.
pub fn ask_for_round(edit app: App) -> Bool {
  if ui.is_pressed(:char('n'), help: "issue a round") { app.is_asking = app.check_for_due() }
  if not app.is_asking { return false }

  var is_agreed = false
  ui.intercept_keys(event => {
    (app.is_asking, is_agreed) = (false, event is :key(:char('y'), :plain))

    // Ctrl-C and Ctrl-Q still quit.
    if event is :key(:char('q'), :ctrl) { ui.quit() }
    event is not :key(_, :ctrl)
  })

  if app.is_asking { show_question(app.current()) }
  is_agreed
}

fn show_question(current: Summary) {
  title = "Issue a round of {current.due.size.with_noun("notice", "notices")}?"
  ui.dialog("round", title, gap: 1, () => {
    ui.column(
      () => for kind in Kind.all {
        count = current.due.count(index => News.of(current.plan.entries[index]).kind == kind)
        ui.label("{kind.words.pad_end(12)}{count.with_commas().pad_start(9)}")
      }
    )

    ui.text("y issues it, and any other key cancels.")
  })
}
