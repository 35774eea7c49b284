// A round that follows an announcement gives up bookings that could have stayed under other dates.
// If the announcement is then corrected, their counters let other bookings in, and a booking comes
// before a given time. Where that could cost someone their time, the counters stay reserved.
import time { Date }
import ./appointments { Appointment, has_unique_ids }
import ./dates { Month }
import ./history { History }
import ./offers { Offers }
import ./office { Office }
import ./plan { Entry, Plan }
import ./told { Told }
import ./visitors { Visitors }

// `history` is from before the round, `told` has recorded it, and `months` are all the marked ones.
pub fn reserve_counters(
  edit told: Told,
  history: History,
  office: Office,
  months: [Month],
  booked: [Appointment],
) {
  claim if has_unique_ids(booked) {
    reserves_only_for_the_round(told, old told, history.told, booked)
  }

  before = Plan.new(office, months, booked, history.told, history.writing.export.bars_by_id)
  after = Plan.new(office, months, booked, told, history.writing.export.bars_by_id)
  days = contested_days(before, after, history.offers)
  for index, was in before.entries {
    if was.standing != after.entries[index].standing and days.has(was.appointment.booked.date) {
      told.reserve(was.appointment, months_with_counter(was, months))
    }
  }
}

spec fn reserves_only_for_the_round(
  reserved: Told,
  recorded: Told,
  earlier: Told,
  booked: [Appointment],
) -> Bool {
  every one in booked {
    reserved.last_to(one) == recorded.last_to(one)
      and (recorded.standing(one) != earlier.standing(one)
        or reserved.standing(one) == recorded.standing(one))
  }
}

fn months_with_counter(entry: Entry, months: [Month]) -> List<Month> {
  var found = List<Month>()
  for possibility, month in months {
    if entry.stays[possibility] { found.push(month) }
  }

  found
}

// The days on which the freed counters let a booking in that's in the way of a given time, or
// push one out whose own given time could then come back over another.
fn contested_days(before: Plan, after: Plan, given: Offers) -> Set<Date> {
  promised = Promised.of(after, given)
  var days = Set<Date>()
  for index, now in after.entries {
    was = before.entries[index]
    if now.standing != was.standing { continue }
    for possibility, stays in now.stays {
      if stays == was.stays[possibility] { continue }

      is_costly = if stays {
        promised.is_blocked_by(after, index, possibility)
      } else {
        given.given_to(now.appointment) is not none
      }

      if is_costly { days.add(now.appointment.booked.date) }
    }
  }

  days
}

// The given times that may be needed: how many cover each minute, and whose they are.
type Promised { crowd: Map<(Date, Int), Int>, visitors: Visitors }

fn Promised.of(tested: Plan, given: Offers) -> Promised {
  var promised = Promised { crowd: Map(), visitors: Visitors.of([]) }
  for index, entry in tested.entries {
    slot = given.given_to(entry.appointment) else continue

    // Someone from another day may yet need theirs, if that day's counters stay reserved.
    if entry.verdict() is :keep and slot.date == entry.appointment.booked.date { continue }
    for minute in slot.span.start..slot.span.end { promised.crowd.increment((slot.date, minute)) }
    promised.visitors.add(entry.appointment, index, slot)
  }

  promised
}

fn Promised.is_blocked_by(self, tested: Plan, index: Size, possibility: Size) -> Bool {
  appointment = tested.entries[index].appointment
  booked = appointment.booked
  for minute in booked.span.start..booked.span.end {
    needed = @crowd.get((booked.date, minute)) else 0
    if needed > tested.spare_counters(possibility, booked.date, minute) { return true }
  }

  @visitors.is_busy(appointment, index, booked)
}
