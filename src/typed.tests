import ./appointments { Appointment }
import ./fixtures { booked, day, marked_dates, ministry, month, slot }
import ./history { History }

test "a start is read exactly, and the length stays the same" (start: slots.Minute) {
  text = " 2027-02-17  {slots.time_text(start)} "
  if start <= 1395 {
    expect parse(text, 45) == Slot { date: day("02-17"), span: Span { start, end: start + 45 } }
  } else {
    expect parse(text, 45) fails :past_midnight
  }
}

test "nothing is guessed of a start that can't be read" {
  text =
    each("", "q", "13:00", "2027-02-17", "2027-02-17 13", "2027-02-17 1:00 pm", "2027-02-17 ١٣:٠٠")
  expect parse(text, 30) fails :unreadable
  expect parse("{each("2027-02-30", "17/02/2027", "٢٠٢٧-02-17")} 11:00", 30) fails :no_such_date
  expect parse("{each("1448-09-10", "1448-02-30", "202€")} 11:00", 30) fails :not_gregorian
}

expect Refusal.blocked(:eid, month("02-08", "03-08")).words()
  == "That can't be given: closed for Eid, if Ramadan is Mon 8 Feb to Mon 8 Mar."

// All that the plan on the screen is made from.
type Desk {
  visits: List<Appointment>,
  counters: Size = 1,
  history: History = History.new(),
  today: Text = "01-07",
}

fn Desk.search(self) -> Search { Search { today: day(@today), reach: 7 } }

fn Desk.shown(self) -> Plan {
  months = [month("02-08", "03-08"), month("02-09", "03-09")]
  propose.make_plan(ministry(@counters), months, @visits, @search(), @history)
}

fn Desk.write(edit self) { @history.record(@shown(), marked_dates()) }

// Everyone's replacement, once this start is typed for the first appointment.
fn Desk.typing(self, start: Str) -> List<Text> {
  wanted = slot(start, @visits[0].booked.span.minutes())
  made = plan_with(@shown(), @history.offers, @search(), 0, wanted)
  made.entries.map(entry => entry.replacement?.short_label() else "none")
}

test "a typed time may be at any minute from tomorrow on, however far from the booking" {
  desk = Desk { visits: booked(["02-15 08:00"]), today: "01-06" }
  start = each("01-07 07:30", "02-17 13:07", "12-30 14:00")
  expect desk.typing(start) == [slot(start).short_label()]
  expect desk.typing(each("01-06 13:00", "01-05 13:00")) fails :too_soon
}

test "a typed time is only for an appointment that must move" {
  desk = Desk { visits: booked([each("02-08 08:00", "02-15 11:00")]) }
  expect desk.typing("02-17 13:00") fails :need_not_move
}

test "a typed time has to work under every possibility, and a refusal names one only if they differ" {
  desk = Desk { visits: booked(["02-15 08:00", "02-17 10:00"]) }
  expect desk.typing("02-17 11:31") fails :blocked(:prayer_break, none)
  expect desk.typing("02-17 14:31") fails :blocked(:outside_hours, none)
  expect desk.typing("02-19 11:00") fails :blocked(:day_off, none)
  expect desk.typing("02-17 10:29") fails :blocked(:counters_full, none)
  expect blocked(desk.shown(), slot("03-09 11:00")) == :blocked(:eid, month("02-08", "03-08"))
  expect blocked(desk.shown(), slot("02-08 14:30"))
    == :blocked(:outside_hours, month("02-09", "03-09"))
}

test "a proposed time makes way for a typed one, but one that's held doesn't, even on standby" {
  var desk = Desk { visits: booked(["02-15 08:00", "02-15 08:00", "02-08 08:00"]) }
  expect desk.typing("02-15 10:30") == ["15 Feb 10:30", "15 Feb 10:00", "8 Feb 10:00"]
  expect desk.typing("02-08 10:01") == ["8 Feb 10:01", "15 Feb 10:00", "8 Feb 10:35"]

  desk.write()
  expect desk.typing(each("02-15 10:30", "02-08 10:01")) fails :blocked(:counters_full, none)
  expect desk.typing("02-15 11:00") == ["15 Feb 11:00", "15 Feb 10:30", "8 Feb 10:00"]
}

test "a visitor's own time is never in the way of their typed one" {
  var desk = Desk { visits: booked(["02-15 08:00"]) }
  desk.write()
  start = each("10:00", "10:10")
  expect desk.typing("02-15 {start}") == ["15 Feb {start}"]
}

test "a typed time can't overlap its visitor's other booking or held time, but a proposal makes way" {
  visits = booked(["02-15 08:00", "02-16 08:00", "02-17 11:00"])
    .map(one => Appointment { ..one, name: "Noura", contact: "0500000001" })
  var desk = Desk { visits, counters: 2 }
  expect desk.typing("02-17 11:29") fails :overlaps_own
  expect desk.typing("02-16 10:00") == ["16 Feb 10:00", "16 Feb 10:30", "none"]

  desk.write()
  expect desk.typing("02-16 10:00") fails :overlaps_own
}

// They were given 10:00, 10:30 and so on, and now last 40 minutes. So the second's doesn't work.
fn lengthened(count: Size) -> Desk {
  var desk = Desk { visits: booked(["02-15 08:00", "02-15 08:00", "02-15 08:00"][..count]) }
  desk.write()
  for edit visit in desk.visits { visit.booked = slot("02-15 08:00", minutes: 40) }
  desk
}

test "someone has a given time back if the typed one frees it, unless its day has begun" {
  var desk = lengthened(2)
  expect desk.typing("02-17 13:00") == ["17 Feb 13:00", "15 Feb 10:30"]

  desk.today = "02-15"
  expect desk.typing("02-17 13:00") == ["17 Feb 13:00", "16 Feb 10:00"]
}

test "nobody has a given time back at the cost of a typed time, or of one that's held" {
  expect lengthened(2).typing("02-15 10:10") == ["15 Feb 10:10", "15 Feb 10:50"]
  expect lengthened(3).typing("02-17 13:00") == ["17 Feb 13:00", "15 Feb 10:00", "15 Feb 11:00"]
}
