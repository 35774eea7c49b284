import ./dates { Month }
import ./fixtures { booked, day, marked_dates, ministry, month, slot, span }
import ./history { History }
import ./office { Office }
import ./propose { Search }

fn planned(times: [Str], months: [Month], history: History, office: Office = ministry()) -> Plan {
  propose.make_plan(
    office,
    months,
    booked(times),
    Search { today: day("01-07"), reach: 7 },
    history,
  )
}

fn early() -> Month { month("02-08", "03-08") }

fn late() -> Month { month("02-09", "03-09") }

fn given_out(times: [Str]) -> History {
  var history = History.new()
  history.record(planned(times, [early(), late()], History.new()), marked_dates())
  history
}

test "a time that was given out stays, even when a nearer one comes free" {
  history = given_out(["03-09 08:00"])
  expect planned(["03-09 08:00"], [late()], history).entries[0].replacement == slot("03-08 10:00")
  expect planned(["03-09 08:00"], [late()], History.new()).entries[0].replacement
    == slot("03-09 10:00")
}

test "a standby time is released once it isn't needed" {
  history = given_out(["03-09 11:00"])
  final = planned(["03-09 11:00", "03-13 11:00"], [late()], history)
  expect final.entries[0].replacement is none
    and not history.offers.is_broken(final.entries[0], final.months)
  expect final.entries[1].replacement == slot("03-14 11:00")
}

test "a time that no longer works is replaced, and reported" {
  history = given_out(["02-15 08:00"])
  var later_opening = ministry()
  later_opening.ramadan.hours = [span("10:30", "15:00")]
  for final in [
    planned(["02-15 08:00"], [late()], history, later_opening),
    planned(["02-15 08:00", "02-15 10:00"], [late()], history),
  ] {
    expect final.entries[0].replacement == slot("02-15 10:30")
      and history.offers.is_broken(final.entries[0], final.months)
  }
}

test "an offer lapses when its appointment is rebooked" {
  history = given_out(["02-15 08:00"])
  final = planned(["02-22 08:00"], [late()], history)
  expect final.entries[0].replacement == slot("02-22 10:00")
    and not history.offers.is_broken(final.entries[0], final.months)
}

test "a held time outlasts a change to the appointment's length, if it still works" {
  history = given_out(["02-15 08:00", "02-15 08:00"])
  search = Search { today: day("01-07"), reach: 7 }
  var visits = booked(["02-15 08:00", "02-15 08:00"])

  for edit visit in visits { visit.booked = slot("02-15 08:00", 20) }
  shorter = propose.make_plan(ministry(), [late()], visits, search, history)
  expect shorter.entries.map(entry => entry.replacement)
    == [slot("02-15 10:00", 20), slot("02-15 10:30", 20)]
  expect not shorter.entries.any(entry => history.offers.is_broken(entry, shorter.months))

  for edit visit in visits { visit.booked = slot("02-15 08:00", 40) }
  longer = propose.make_plan(ministry(), [late()], visits, search, history)
  expect longer.entries[0].replacement == slot("02-15 10:00", 40)
  expect longer.entries.map(entry => history.offers.is_broken(entry, longer.months))
    == [false, true]
}

test "a held time that would now run past midnight is reported" {
  var office = ministry()
  office.ramadan.hours = [span("23:00", "24:00")]
  var history = History.new()
  history.record(
    planned(["02-15 19:00", "02-15 19:00"], [late()], History.new(), office),
    marked_dates(),
  )

  var visits = booked(["02-15 19:00", "02-15 19:00"])
  visits[1].booked = slot("02-15 19:00", 40)
  search = Search { today: day("01-07"), reach: 7 }
  longer = propose.make_plan(office, [late()], visits, search, history)
  expect longer.entries[1].replacement == slot("02-16 23:00", 40)
    and history.offers.is_broken(longer.entries[1], longer.months)
}

test "a time that a later plan withdrew is forgotten, but not that its visitor was warned" {
  var history = given_out(["02-15 08:00"])
  history.record(planned(["02-15 08:00"], [late()], history, ministry(counters: 0)), marked_dates())
  appointment = booked(["02-15 08:00"])[0]
  expect history.offers.given_to(appointment) is none and history.offers.was_warned(appointment)
}

test "a standby time that a slip released goes back to whoever was given it first" {
  // The other visitor comes first in the file, and has just booked a time in Eid.
  visits = booked(["03-12 11:00", "03-09 11:00"])
  search = Search { today: day("01-07"), reach: 7 }
  var history = History.new()
  history.record(
    propose.make_plan(ministry(), [early(), late()], visits[1..], search, history),
    marked_dates(),
  )
  expect history.offers.given_to(visits[1]) == slot("03-14 11:00")

  history.record(propose.make_plan(ministry(), [late()], visits, search, history), marked_dates())
  expect history.offers.given_to(visits[0]) == slot("03-14 11:00")

  corrected = propose.make_plan(ministry(), [early()], visits, search, history)
  expect corrected.entries[1].replacement == slot("03-14 11:00")
  expect corrected.entries[0].replacement == slot("03-14 11:30")
    and history.offers.is_broken(corrected.entries[0], corrected.months)
}

test "a held time gives way to a booking that the same visitor has made over it" {
  var visits = booked(["02-15 08:00", "02-15 10:00"])
  for edit visit in visits { (visit.name, visit.contact) = ("Noura", "0500000001") }
  history = given_out(["02-15 08:00"])
  search = Search { today: day("01-07"), reach: 7 }
  final = propose.make_plan(ministry(counters: 2), [late()], visits, search, history)
  expect final.entries[0].replacement == slot("02-15 10:30")
    and history.offers.is_broken(final.entries[0], final.months)
}
