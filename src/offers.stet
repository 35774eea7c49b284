// The replacement times that have been given out, and that visitors may be counting on.
import json { Json }
import ./appointments { Appointment }
import ./plan { Entry, Plan }
import ./slots { Slot }

data Offer { booked: Slot, replacement: Slot? }

pub type Offers { by_id: Map<Text, Offer> }

pub Offers is Json

pub fn Offers.new() -> Offers { Offers { by_id: Map() } }

// An offer lapses if the appointment has since been booked for another time.
fn Offers.find(self, appointment: Appointment) -> Offer? {
  offer = try @by_id.get(appointment.id)
  if offer.booked == appointment.booked { offer } else { none }
}

pub fn Offers.given_to(self, appointment: Appointment) -> Slot? {
  (try @find(appointment)).replacement
}

// Whether any plan that was given out said that this appointment must or might move.
pub fn Offers.was_warned(self, appointment: Appointment) -> Bool { @find(appointment) is not none }

// A time that this plan has withdrawn is forgotten, or it could come back and displace one of the
// plan's own.
pub fn Offers.record(edit self, given_out: Plan) {
  for entry in given_out.entries {
    if entry.verdict() is not :keep or @was_warned(entry.appointment) {
      @by_id[entry.appointment.id] = Offer {
        booked: entry.appointment.booked,
        replacement: entry.replacement,
      }
    }
  }
}

// Whether this visitor may have to move, and can't have the time that they were given.
pub fn Offers.is_broken(self, entry: Entry) -> Bool {
  entry.verdict() is not :keep
    and @given_to(entry.appointment) is some(given)
    and entry.replacement != given
}
