// The replacement times that have been given out, and that visitors may be counting on.
import ./appointments { Appointment }
import ./plan { Entry, Plan }
import ./slots { Slot }

data Offer { booked: Slot, replacement: Slot }

pub type Offers { by_id: Map<Text, Offer> }

pub fn Offers.new() -> Offers { Offers { by_id: Map() } }

// An offer lapses if the appointment has since been booked for another time.
pub fn Offers.given_to(self, appointment: Appointment) -> Slot? {
  offer = try @by_id.get(appointment.id)
  if offer.booked == appointment.booked { offer.replacement } else { none }
}

// An earlier offer that the plan no longer needs is remembered, since its visitor has to be told.
pub fn Offers.record(edit self, given_out: Plan) {
  for entry in given_out.entries {
    if entry.replacement is some(replacement) {
      @by_id[entry.appointment.id] = Offer { booked: entry.appointment.booked, replacement }
    }
  }
}

// Whether this visitor may have to move, and can't have the time that they were given.
pub fn Offers.is_broken(self, entry: Entry) -> Bool {
  entry.verdict() is not :keep
    and @given_to(entry.appointment) is some(given)
    and entry.replacement != given
}
