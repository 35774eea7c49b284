// The times that each visitor is already expected, so that nobody is sent to two counters at once.
import time { Date }
import ./appointments { Appointment }
import ./plan { Entry }
import ./slots { Slot, Span }

// A name alone is too common to tell, so a visitor is known by their name and contact together.
pub spec fn is_same_visitor(one: Appointment, other: Appointment) -> Bool {
  one.contact != "" and one.name == other.name and one.contact == other.contact
}

pub spec fn may_be_booked_during(entry: Entry, slot: Slot) -> Bool {
  entry.verdict() is not :must_move and entry.appointment.booked.overlaps(slot)
}

pub spec fn is_offered_during(entry: Entry, slot: Slot) -> Bool {
  entry.replacement is some(offered) and offered.overlaps(slot)
}

// Whether the visitor with the appointment at `index` may have to come for another during `slot`.
pub spec fn clashes(entries: [Entry], index: Int, slot: Slot) -> Bool {
  0 <= index < entries.size and any i in 0..entries.size {
    i != index
      and is_same_visitor(entries[i].appointment, entries[index].appointment)
      and (may_be_booked_during(entries[i], slot) or is_offered_during(entries[i], slot))
  }
}

pub spec fn has_no_clashes(entries: [Entry]) -> Bool {
  every index, entry in entries {
    if entry.replacement is some(slot) { not clashes(entries, index, slot) }
  }
}

// An appointment is known by its position in the plan. `only_for` is none if several have this
// span.
data Expected { span: Span, only_for: Size? }

pub type Visitors { busy: Map<(Text, Text, Date), List<Expected>> }

pub spec fn Visitors.matches(self, entries: [Entry]) -> Bool {
  every index, entry in entries {
    every slot: Slot {
      @is_busy(entry.appointment, index, slot) == clashes(entries, index, slot)
    }
  }
}

pub fn Visitors.of(entries: [Entry]) -> Visitors {
  claim result.matches(entries)

  var visitors = Visitors { busy: Map() }
  for index, entry in entries {
    invariant every visitor: Appointment, own: Size, slot: Slot {
      visitors.is_busy(visitor, own, slot) == any i in 0..index {
        i != own
          and is_same_visitor(entries[i].appointment, visitor)
          and (may_be_booked_during(entries[i], slot) or is_offered_during(entries[i], slot))
      }
    }

    if entry.verdict() is not :must_move {
      visitors.add(entry.appointment, index, entry.appointment.booked)
    }

    if entry.replacement is some(slot) { visitors.add(entry.appointment, index, slot) }
  }

  visitors
}

pub fn Visitors.add(edit self, visitor: Appointment, index: Size, slot: Slot) {
  claim every other: Appointment, own: Size, wanted: Slot {
    @is_busy(other, own, wanted)
      == ((old self).is_busy(other, own, wanted)
        or (own != index and is_same_visitor(visitor, other) and slot.overlaps(wanted)))
  }

  if visitor.contact.is_empty() { return }

  edit times = @busy.get_or_insert((visitor.name, visitor.contact, slot.date), [])
  if times.find_where(expected => expected.span == slot.span) is some(at) {
    if times[at].only_for != index { times[at].only_for = none }
  } else {
    times.push(Expected { span: slot.span, only_for: index })
  }
}

// The times of the visitor's other appointments. A standby time may overlap its own booking, since
// they come to just one of the two.
pub fn Visitors.busy_on(self, visitor: Appointment, index: Size, date: Date) -> List<Span> {
  claim every span: Span {
    result.any(other => other.overlaps(span)) == @is_busy(visitor, index, Slot { date, span })
  }

  times = @busy.get((visitor.name, visitor.contact, date)) else return []
  times.filter_map(expected => if expected.only_for == index { none } else { expected.span })
}

// Whether this time overlaps one of those.
pub fn Visitors.is_busy(self, visitor: Appointment, index: Size, slot: Slot) -> Bool {
  @busy.get((visitor.name, visitor.contact, slot.date)) is some(times)
    and times.any(expected => expected.only_for != index and expected.span.overlaps(slot.span))
}
