// The frame around the wizard's steps, and the keys that they share.
import extra/term_ui as ui
import extra/tui { Style }
import ./app { App }
import ./calendar
import ./slots

pub fn show(edit app: App) {
  title_bar(app)
  ui.separator()
  ui.column(height: :fill, gap: 1, padding: (1, 0), () => calendar.show(edit app))
  if ui.is_pressed(:char('q'), help: "quit") { ui.quit() }
  ui.key_help()
}

fn title_bar(app: App) {
  ui.row(padding: (1, 0), style: Style { reverse: true }, () => {
    ui.label("Ramadan Office Hours", style: Style { bold: true })
    ui.spacer()
    count = app.appointments.size.with_noun("appointment", "appointments")
    ui.label("{count} · today is {slots.short_date(app.today)} {app.today.year}")
  })
}
