import ./fixtures { booked, day, ministry, month, span }

fn three_months() -> List<Month> {
  [month("02-08", "03-08"), month("02-08", "03-09"), month("02-09", "03-09")]
}

fn proposals(
  times: [Str],
  office: Office = ministry(),
  today: Str = "01-07",
  reach: Reach = 7,
) -> List<Text> {
  made = make_plan(office, three_months(), booked(times), Search { today: day(today), reach })
  made.entries.map(entry => if entry.replacement is some(slot) { slot.label() } else { "none" })
}

// In Ramadan it has room for one visitor a day.
fn tiny_office() -> Office {
  var office = ministry()
  office.ramadan.hours = [span("10:00", "10:30")]
  office
}

test "the nearest free time that day is proposed, and the later one in a tie" {
  expect proposals(["02-15 08:00", "02-15 10:00", "02-15 08:30"])
    == ["Mon 15 Feb 10:30", "none", "Mon 15 Feb 11:00"]
  expect proposals(["02-15 11:55"]) == ["Mon 15 Feb 11:30"]
  expect proposals(["02-15 12:00"]) == ["Mon 15 Feb 12:30"]
}

test "a full day spills into the next, and then the one before" {
  expect proposals(["02-16 08:00", "02-16 08:30", "02-16 09:00"], tiny_office())
    == ["Tue 16 Feb 10:00", "Wed 17 Feb 10:00", "Mon 15 Feb 10:00"]
}

test "a day's own visitors come before another day's overflow" {
  expect proposals(["02-16 08:00", "02-16 08:30", "02-17 08:00"], tiny_office())
    == ["Tue 16 Feb 10:00", "Mon 15 Feb 10:00", "Wed 17 Feb 10:00"]
}

test "one who might move is never offered an earlier day" {
  expect proposals(["03-09 11:00"]) == ["Sun 14 Mar 11:00"]
  expect proposals(["03-09 08:00"]) == ["Mon 8 Mar 10:00"]
}

test "those who must move come before those who might" {
  expect proposals(
    ["02-08 08:00", "02-09 10:00", "02-10 10:00", "02-09 08:00"],
    tiny_office(),
    reach: 1,
  ) == ["none", "none", "none", "Mon 8 Feb 10:00"]
}

test "nothing is proposed beyond the reach, or before tomorrow" {
  expect proposals(["03-09 11:00"], reach: 4) == ["none"]
  expect proposals(["02-15 08:00"], today: "02-15") == ["Tue 16 Feb 10:00"]
  expect proposals(["02-15 08:00"], today: "02-22") == ["none"]
}

test "the ends of the calendar are no trouble" {
  date = Date.parse(each("0000-01-01", "9999-12-31")) else panic("that's a date")
  var far = booked(["02-15 23:30"])
  far[0].booked.date = date
  made = make_plan(ministry(counters: 0), three_months(), far, Search {
    today: day("01-07"),
    reach: 365,
  })

  expect made.entries[0].outcome(0) == :unplaced
}

test "a visitor with several appointments isn't sent to two counters at once" {
  var several = booked(["02-15 08:00", "02-15 08:30", "02-15 10:30", "02-15 08:00"])
  for edit appointment in several {
    (appointment.name, appointment.contact) = ("Noura", "0500000001")
  }

  several[3].contact = "0500000002"

  made = make_plan(ministry(counters: 3), three_months(), several, Search {
    today: day("01-07"),
    reach: 7,
  })

  expect made.entries.map(entry => entry.visit(0)?.span.start) == [600, 660, 630, 600]
}

test "a standby time may overlap the booking that it stands in for, but not a twin of that" {
  // Ordinary hours end at 14:30, so these can stay only if Ramadan has begun.
  var twins = booked(["02-08 14:15", "02-08 14:15"])
  for edit appointment in twins {
    (appointment.name, appointment.contact) = ("Noura", "0500000001")
  }

  search = Search { today: day("01-07"), reach: 0 }

  alone = make_plan(ministry(counters: 3), three_months(), twins[..1], search)
  expect alone.entries[0].replacement == fixtures.slot("02-08 14:00")
  both = make_plan(ministry(counters: 3), three_months(), twins, search)
  expect both.entries.map(entry => entry.replacement?.span)
    == [span("13:45", "14:15"), span("13:15", "13:45")]
}

test "evening hours are offered, up to midnight" {
  var office = ministry()
  office.ramadan.hours.push(span("23:00", "24:00"))
  expect proposals(["02-15 19:30", "02-15 19:30", "02-15 19:30"], office)
    == ["Mon 15 Feb 23:00", "Mon 15 Feb 23:30", "Mon 15 Feb 14:30"]
}
