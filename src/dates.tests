import ./fixtures { day, month }

fn marked(firsts: [Str], lasts: [Str]) -> Dates {
  var dates = Dates {}
  for first in firsts { dates.toggle(:first, day(first)) }
  for last in lasts { dates.toggle(:last, day(last)) }
  dates
}

fn uncertain() -> Dates { marked(["02-09", "02-08"], ["03-08", "03-09", "03-10"]) }

test "the possibilities are the months of 29 or 30 days, in order" {
  expect uncertain().months() == [
    month("02-08", "03-08"),
    month("02-08", "03-09"),
    month("02-09", "03-09"),
    month("02-09", "03-10"),
  ]
  expect uncertain().months().map(one => one.days()) == [29, 30, 29, 30]
}

test "a day that fits no month is pointed out" {
  expect uncertain().unpaired() is none
  expect marked(["02-08", "02-09"], ["03-08"]).unpaired() == (:first, day("02-09"))
  expect marked(["02-08"], ["03-08", "03-10"]).unpaired() == (:last, day("03-10"))
}

test "announcements narrow the possibilities, and both are needed to confirm" {
  var dates = uncertain()
  expect dates.announce(:last, day("03-08"))
  expect dates.months() == [month("02-08", "03-08")] and dates.confirmed() is none

  expect not dates.announce(:first, day("02-09")) and dates.first.announced is none
  expect dates.announce(:first, day("02-08")) and dates.confirmed() == month("02-08", "03-08")

  expect dates.announce(:last, none) and dates.months().size == 2
}

test "unmarking an announced day withdraws the announcements" {
  var dates = uncertain()
  expect dates.announce(:first, day("02-08"))
  dates.toggle(:first, day("02-09"))
  expect dates.first.announced == day("02-08")

  dates.toggle(:first, day("02-08"))
  expect dates.first == Candidates {}
}

test "the estimate is of the coming Ramadan, until that has ended" {
  expect estimate_next_first_day(day(each("01-07", "03-01"))) == day("02-08")
  expect estimate_next_first_day(day("04-01")) == Date.of(2028, 1, 28)
  expect estimate_next_first_day(Date { year: 2025, month: 12, day: 1 }) == Date.of(2026, 2, 18)
}
