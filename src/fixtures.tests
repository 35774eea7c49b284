// Short ways to write the values that tests need.
import time { Date }
import ./appointments { Appointment }
import ./dates { Candidates, Dates, Month }
import ./office { Office, Timetable }
import ./slots { Slot, Span }

// A day of 2027, such as "02-08".
pub fn day(text: Str) -> Date { Date.parse("2027-{text}") else panic("that's no date") }

// Such as "02-08 09:30".
pub fn slot(text: Str, minutes: Int = 30) -> Slot {
  start = slots.parse_time(text[6..]) else panic("that's no time")
  Slot { date: day(text[..5]), span: Span.lasting(start, minutes) else panic("that's no span") }
}

// Half-hour appointments at these times, with the ids A1, A2 and so on.
pub fn booked(times: [Str]) -> List<Appointment> {
  List.filled_by(times.size, i => Appointment {
    id: "A{i + 1}",
    name: "Visitor {i + 1}",
    contact: "",
    booked: slot(times[i]),
  })
}

// Such as span("10:00", "15:00").
pub fn span(start: Str, end: Str) -> Span {
  Span {
    start: slots.parse_time(start) else panic("that's no time"),
    end: slots.parse_time(end) else panic("that's no time"),
  }
}

pub fn month(first: Str, last: Str) -> Month { Month { first: day(first), last: day(last) } }

// 8 and 9 February and 8 and 9 March, with nothing announced.
pub fn marked_dates() -> Dates {
  Dates {
    first: Candidates { days: [day("02-08"), day("02-09")] },
    last: Candidates { days: [day("03-08"), day("03-09")] },
  }
}

// Open from Sunday to Thursday. 8 February 2027 is a Monday, and so is 8 March.
pub fn ministry(counters: Size = 1) -> Office {
  ordinary = Timetable {
    days: [:sun, :mon, :tue, :wed, :thu],
    hours: [span("07:30", "14:30")],
    breaks: [span("12:00", "12:20")],
    counters,
  }

  ramadan = Timetable {
    ..ordinary,
    hours: [span("10:00", "15:00")],
    breaks: [span("12:00", "12:30")],
  }

  Office { ordinary, ramadan, eid_days: 4 }
}
