// What a field shows after this has been typed into it, or none if it's refused.
fn tidied(field: Field, text: Str) -> Text? {
  var settings = Setup.new()
  if field.store(edit settings, :ramadan, text) { return field.written(settings, :ramadan) }

  expect settings == Setup.new()
  none
}

test "working days are read as days and ranges" {
  expect tidied(:days, " sun - THU ") == "Sun-Thu"
  expect tidied(:days, "Sat-Wed") == "Sun-Wed, Sat"
  expect tidied(:days, "Thu, Mon, Mon-Tue") == "Mon-Tue, Thu"
  expect tidied(:days, each("", "Sun-", "Sun,", "Funday", "Sun-Mon-Tue")) is none
}

test "hours need a period, and breaks may have none" {
  expect tidied(:hours, "9:00 - 15:00,21:00-24:00") == "09:00-15:00, 21:00-24:00"
  expect tidied(:hours, each("", "10:00", "15:00-10:00", "10:00-10:00", "10-15", "10:00-15:00,"))
    is none
  expect tidied(:breaks, " ") == ""
}

test "numbers are whole, and in range" {
  expect tidied(each(:counters, :eid_days, :reach), " 0 ") == "0"
  expect tidied(each(:counters, :eid_days, :reach), each("", "-1", "2.5", "99999999999999999999"))
    is none
  expect tidied(:reach, "365") == "365" and tidied(:reach, "366") is none
}

test "closed days are dates and ranges, and start blank" {
  expect Field.closed_days.written(Setup.new(), :ramadan) == "" and tidied(:closed_days, " ") == ""
  expect tidied(:closed_days, " 2027-02-22,2027-03-07  TO 2027-03-08 , 2027-03-01 to 2027-03-01")
    == "2027-02-22, 2027-03-07 to 2027-03-08, 2027-03-01"
}

test "a closed day that doesn't exist, is Hijri or ends before it starts is refused" {
  expect tidied(:closed_days, each("2027-03-08 to 2027-03-07", "2027-02-30", "1448-09-15")) is none
  expect tidied(:closed_days, each("2027-02-22,", "2027-02-22 to", "2027-02-22 2027-02-23")) is none
}

test "each season has its own timetable" {
  var settings = Setup.new()
  expect Field.counters.store(edit settings, :ordinary, "9")
  expect settings.office.ordinary.counters == 9
    and settings.office.ramadan == Setup.new().office.ramadan
}

test "periods read back as they're written" (spans: List<Span>) {
  expect parse_spans(spans_text(spans)) == spans
}

test "days read back as they're written" (first: Weekday, others: List<Weekday>) {
  days = Weekday.all.filter(day => day == first or others.has(day))
  expect parse_days(days_text(days)) == days
}

test "Gregorian closed days read back as they're written" (ranges: List<DateRange>) {
  gregorian = ranges.filter(days => days.first.year >= 1900)
  expect parse_ranges(ranges_text(gregorian)) == gregorian
}
