import ./dates { Candidates }
import ./fixtures { booked, day, ministry, slot }
import ./propose { Search }
import ./told { Update }

fn uncertain() -> Dates {
  Dates {
    first: Candidates { days: [day("02-08"), day("02-09")] },
    last: Candidates { days: [day("03-09")] },
  }
}

fn prepared(calendar: Dates, visits: [Appointment]) -> Documents {
  made = propose.make_plan(ministry(), calendar.months(), visits, Search {
    today: day("01-07"),
    reach: 0,
  })

  prepare(made, calendar, Offers.new())
}

fn four_visits() -> List<Appointment> {
  booked(["03-11 11:00", "02-15 11:00", "02-08 08:00", "02-15 14:45"])
}

fn lines(sheet: Str) -> List<Text> { csv.rows(sheet, ',').map(row => row.join(",")) }

test "the changes say what happens to each appointment under each possibility" {
  expect lines(prepared(uncertain(), four_visits()).changes) == [
    "id,name,contact,minutes,booked_date,booked_time,verdict,new_date,new_time,if 2027-02-08 to 2027-03-09,if 2027-02-09 to 2027-03-09",
    "A1,Visitor 1,,30,2027-03-11,11:00,must move,,,unplaced,unplaced",
    "A2,Visitor 2,,30,2027-02-15,11:00,keep,,,kept,kept",
    "A3,Visitor 3,,30,2027-02-08,08:00,might move,2027-02-08,10:00,moved,kept",
    "A4,Visitor 4,,30,2027-02-15,14:45,must move,2027-02-15,14:30,moved,moved",
  ]
}

test "one possibility isn't final until both of its days are announced" {
  var calendar = uncertain()
  expect calendar.announce(:first, day("02-08")) and calendar.months().size == 1
  expect prepared(calendar, four_visits()).final is none
}

test "the final schedule has every appointment, in the order of arrival" {
  var calendar = uncertain()
  expect calendar.announce(:first, day("02-08")) and calendar.announce(:last, day("03-09"))
  final = prepared(calendar, four_visits()).final else panic("it's confirmed")
  expect lines(final.schedule) == [
    "id,name,contact,minutes,booked_date,booked_time,status,final_date,final_time",
    "A3,Visitor 3,,30,2027-02-08,08:00,moved,2027-02-08,10:00",
    "A2,Visitor 2,,30,2027-02-15,11:00,kept,2027-02-15,11:00",
    "A4,Visitor 4,,30,2027-02-15,14:45,moved,2027-02-15,14:30",
    "A1,Visitor 1,,30,2027-03-11,11:00,unplaced,,",
  ]
  expect final.notices.count("Your appointment") == 3 and not final.notices.contains("A2")
}

test "a spreadsheet won't run a name, or drop a phone number's zero" {
  var visits = booked(["02-15 11:00"])
  (visits[0].name, visits[0].contact) = ("=1+1", "0500000001")
  expect lines(prepared(uncertain(), visits).changes)[1].starts_with("A1,'=1+1,'0500000001,")
}

test "a round's sheet has each notice, and the one that it replaces" {
  standby = News { kind: :might_move, time: slot("03-15 11:00") }
  visits = booked(["03-09 11:00", "03-09 11:30"])
  updates = [
    Update { appointment: visits[0], news: standby, last: none },
    Update { appointment: visits[1], news: News { kind: :stands }, last: standby },
  ]
  rows = csv.rows(round_sheet(Round { number: 1, day: day("01-07"), updates }), ',')
  expect rows.map(row => row[..12].join(",")) == [
    "id,name,contact,minutes,booked_date,booked_time,kind,new_date,new_time,last_kind,last_date,last_time",
    "A1,Visitor 1,,30,2027-03-09,11:00,might move,2027-03-15,11:00,,,",
    "A2,Visitor 2,,30,2027-03-09,11:30,stands,,,might move,2027-03-15,11:00",
  ]
  expect rows[0][12..].join(",") == "arabic,english"
  expect rows[2][12].starts_with("موعدكم رقم A2") and rows[2][13].starts_with("Your appointment A2")
}
