// Short ways to write the values that tests need.
import time { Date }
import ./appointments { Appointment }
import ./slots { Slot, Span }

// A day of 2027, such as "02-08".
pub fn day(text: Str) -> Date { Date.parse("2027-{text}") else panic("that's no date") }

// Such as "02-08 09:30".
pub fn slot(text: Str, minutes: Int = 30) -> Slot {
  start = slots.parse_time(text[6..]) else panic("that's no time")
  Slot { date: day(text[..5]), span: Span.lasting(start, minutes) else panic("that's no span") }
}

// Half-hour appointments at these times, with the ids A1, A2 and so on.
pub fn booked(times: [Str]) -> List<Appointment> {
  List.filled_by(times.size, i => Appointment {
    id: "A{i + 1}",
    name: "Visitor {i + 1}",
    contact: "",
    booked: slot(times[i]),
  })
}
