// The state of the wizard, and what the administrator can do to it.
import ./appointments { Appointment }

// The state is copied at each key, so its large parts are Frozen.
pub data App { appointments: Frozen<List<Appointment>>, selected: Size = 0 }

pub fn App.new(take appointments: List<Appointment>) -> App {
  App { appointments: Frozen.of(appointments) }
}
