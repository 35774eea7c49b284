// The times that each visitor is already expected, so that nobody is sent to two counters at once.
import time { Date }
import ./appointments { Appointment }
import ./plan { Entry }
import ./slots { Slot, Span }

// An appointment is known by its position in the plan. `only_for` is none if several have this
// span.
data Expected { span: Span, only_for: Size? }

// A name alone is too common to tell, so a visitor is known by their name and contact together.
pub type Visitors { busy: Map<(Text, Text, Date), List<Expected>> }

pub fn Visitors.of(entries: [Entry]) -> Visitors {
  var visitors = Visitors { busy: Map() }
  for index, entry in entries {
    if entry.verdict() is not :must_move {
      visitors.add(entry.appointment, index, entry.appointment.booked)
    }

    if entry.replacement is some(slot) { visitors.add(entry.appointment, index, slot) }
  }

  visitors
}

pub fn Visitors.add(edit self, visitor: Appointment, index: Size, slot: Slot) {
  if visitor.contact.is_empty() { return }

  edit times = @busy.get_or_insert((visitor.name, visitor.contact, slot.date), [])
  if times.find_where(expected => expected.span == slot.span) is some(at) {
    if times[at].only_for != index { times[at].only_for = none }
  } else {
    times.push(Expected { span: slot.span, only_for: index })
  }
}

// The times of the visitor's other appointments. A standby time may overlap its own booking, since
// they come to just one of the two.
pub fn Visitors.busy_on(self, visitor: Appointment, index: Size, date: Date) -> List<Span> {
  times = @busy.get((visitor.name, visitor.contact, date)) else return []
  times.filter(expected => expected.only_for != index).map(expected => expected.span)
}

// Whether this time overlaps one of those.
pub fn Visitors.is_busy(self, visitor: Appointment, index: Size, slot: Slot) -> Bool {
  @busy.get((visitor.name, visitor.contact, slot.date)) is some(times)
    and times.any(expected => expected.only_for != index and expected.span.overlaps(slot.span))
}
