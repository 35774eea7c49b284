// The times that each visitor is already expected, so that nobody is sent to two counters at once.
import time { Date }
import ./appointments { Appointment }
import ./plan { Entry }
import ./slots { Slot, Span }

// A name alone is too common to tell, so a visitor is known by their name and contact together.
pub type Visitors { busy: Map<(Text, Text, Date), List<Span>> }

pub fn Visitors.of(entries: [Entry]) -> Visitors {
  var visitors = Visitors { busy: Map() }
  for entry in entries {
    if entry.verdict() is not :must_move {
      visitors.add(entry.appointment, entry.appointment.booked)
    }

    if entry.replacement is some(slot) { visitors.add(entry.appointment, slot) }
  }

  visitors
}

pub fn Visitors.add(edit self, visitor: Appointment, slot: Slot) {
  if visitor.contact.is_empty() { return }
  @busy.get_or_insert((visitor.name, visitor.contact, slot.date), []).push_unique(slot.span)
}

pub fn Visitors.busy_on(self, visitor: Appointment, date: Date) -> List<Span> {
  @busy.get((visitor.name, visitor.contact, date)) else []
}
