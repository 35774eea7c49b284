// What the screen shows, and what each key does.
import extra/term_ui as ui
import ./app { App }

pub fn show(edit app: App) {
  ui.panel("Ramadan Office Hours", () => {
    app.selected = ui.list("appointments", app.appointments.size, app.selected, row => {
      appointment = app.appointments[row]
      ui.label("{appointment.id}  {appointment.booked.label()}  {appointment.name}")
    })
  })

  if ui.is_pressed(:char('q'), help: "quit") { ui.quit() }
  ui.key_help()
}
