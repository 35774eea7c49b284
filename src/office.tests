import ./fixtures { ministry, month, slot }

// In a Ramadan from Tuesday 9 February to Tuesday 9 March.
fn closure_at(text: Str) -> Obstacle? {
  at = slot(text)
  ministry().closure(month("02-09", "03-09"), at.date, at.span.start)
}

test "Ramadan hours apply from the first day to the last" {
  expect closure_at("02-08 08:00") is none and closure_at("02-08 14:45") == :outside_hours
  expect closure_at(each("02-09 08:00", "03-09 08:00")) == :outside_hours
  expect closure_at(each("02-09 14:45", "03-09 14:45")) is none
}

test "Eid follows the last day, and then ordinary hours return" {
  expect closure_at(each("03-10 11:00", "03-13 11:00")) == :eid
  expect closure_at("03-14 08:00") is none
}

test "Friday and Saturday are days off" {
  expect closure_at(each("02-12 11:00", "02-13 11:00")) == :day_off
  expect closure_at(each("02-11 11:00", "02-14 11:00")) is none
}

test "hours and breaks include their first minute, and not their last" {
  expect closure_at(each("02-15 10:00", "02-15 11:59", "02-15 12:30", "02-15 14:59")) is none
  expect closure_at(each("02-15 12:00", "02-15 12:29")) == :prayer_break
  expect closure_at(each("02-15 09:59", "02-15 15:00")) == :outside_hours
}

test "a closed day comes before any other reason, and doesn't lengthen Eid" {
  var office = ministry()
  office.closed_days = [DateRange { first: fixtures.day("02-08"), last: fixtures.day("03-11") }]
  closure = ["02-07", "02-08", "02-12", "02-22", "03-11", "03-13", "03-14"].map(
    text => office.closure(month("02-09", "03-09"), fixtures.day(text), 660)
  )
  expect closure == [none, :closed_day, :closed_day, :closed_day, :closed_day, :eid, none]
}

test "each timetable has its own counters, and a break has none" {
  var office = ministry(counters: 5)
  office.ramadan.counters = 3
  ramadan = month("02-09", "03-09")
  expect office.staffed(ramadan, ramadan.first, 660) == 3
  expect office.staffed(ramadan, ramadan.first, 730) == 0
  expect office.staffed(ramadan, fixtures.day("02-08"), 660) == 5
}
