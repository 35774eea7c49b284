// A generated case, in the program's own types.
import time { Date }
import ../appointments { Appointment }
import ../dates { Month }
import ../fixtures
import ../history { History }
import ../office { Office, Timetable, Weekday }
import ../plan { Plan }
import ../propose { Search }
import ../slots { DateRange, Slot, Span }
import ./cases { Case, Rota, Visit }
import ./planner { Planner }

pub fn date_of(day: Int) -> Date {
  fixtures.day("02-07").plus_days(day) else panic("it's in 2027")
}

pub fn slot_of(visit: Visit) -> Slot {
  Slot { date: date_of(visit.day), span: Span { start: visit.start, end: visit.end } }
}

pub fn time_of(visit: Visit) -> Text {
  "{(visit.start / 60).zero_pad(2)}:{(visit.start % 60).zero_pad(2)}"
}

fn timetable_of(rota: Rota) -> Timetable {
  Timetable {
    days: Weekday.all.filter(day => Int(day) != rota.day_off),
    hours: rota.periods().map(((start, end)) => Span { start, end }),
    breaks: rota.prayers().map(((start, end)) => Span { start, end }),
    counters: rota.counters,
  }
}

fn office_of(planner: Planner) -> Office {
  closed_days = planner.holidays.map(holiday => DateRange {
    first: date_of(holiday.days()[0]),
    last: date_of(holiday.days()[Int(holiday.is_long)]),
  })

  Office {
    ordinary: timetable_of(planner.ordinary),
    ramadan: timetable_of(planner.ramadan),
    eid_days: planner.eid_days,
    closed_days,
  }
}

// The wizard refuses a break outside the opening hours, which makes no difference to a plan.
pub fn typed_office_of(planner: Planner) -> Office {
  var typed = office_of(planner)
  (typed.ordinary.breaks, typed.ramadan.breaks) =
    (breaks_in_hours(planner.ordinary), breaks_in_hours(planner.ramadan))
  typed
}

fn breaks_in_hours(rota: Rota) -> List<Span> {
  rota.prayers()
    .filter(
      ((start, end)) => rota.periods().any(((opens, closes)) => start < closes and opens < end)
    )
    .map(((start, end)) => Span { start, end })
}

pub fn months_of(planner: Planner) -> List<Month> {
  planner.months.map(((first, last)) => Month { first: date_of(first), last: date_of(last) })
}

pub fn appointments_of(planner: Planner) -> List<Appointment> {
  planner.bookings.map(((id, booking)) => Appointment {
    id: "{id}",
    name: booking.person.full_name,
    contact: booking.person.contact,
    booked: slot_of(booking.visit()),
  })
}

// What the real planner makes of this case, on this day and with these possibilities.
pub fn real_plan(case: Case, months: [(Int, Int)], today: Int, history: History) -> Plan {
  inputs = Planner { ..Planner.new(case), months: copy months }
  search = Search { today: date_of(today), reach: case.reach }
  propose.make_plan(office_of(inputs), months_of(inputs), appointments_of(inputs), search, history)
}
