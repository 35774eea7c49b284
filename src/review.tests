import ./app { App }
import ./fixtures { day, span }
import ./keystrokes { clear, down, entering, escape, left, mark_dates, right, to_review, up }
import ./wizard { Wizard }

fn reviewing() -> Wizard {
  var wizard = Wizard.new(["02-16 12:15", "02-15 08:00", "02-08 08:00", "02-15 11:00"])
  wizard.press(to_review)
  wizard
}

test "the review opens on those who must move, by booked time, with the reason" {
  var wizard = reviewing()
  expect wizard.shows("Must move 2 Might move 1 Keep 1 No time found 0")
  expect wizard.shows(
    "A2 Visitor 2 Mon 15 Feb 08:00 Mon 15 Feb 10:00 A1 Visitor 1 Tue 16 Feb 12:15 Tue 16 Feb 12:30"
  )
  expect wizard.shows("For A2 Mon 8 Feb to Mon 8 Mar 1 3 0 outside opening hours")

  wizard.press(down)
  expect wizard.shows("For A1 Mon 8 Feb to Mon 8 Mar 1 3 0 during a prayer break")
}

test "one who might move is shown under each possibility" {
  var wizard = reviewing()
  wizard.press(right)
  expect wizard.shows("A3 Visitor 3 Mon 8 Feb 08:00 Mon 8 Feb 10:00")
  expect wizard.shows("Mon 8 Feb to Tue 9 Mar 1 3 0 outside opening hours")
  expect wizard.shows("Tue 9 Feb to Tue 9 Mar 2 2 0 stays as booked")
}

test "changing the hours makes a new plan, and those with no time are listed" {
  var wizard = reviewing()
  wizard.press("{escape}{escape}\r\r\r{clear}0{"\r".repeat(8)}")
  expect wizard.shows("Must move 3 Might move 1 Keep 0 No time found 4")

  wizard.press(right.repeat(3))
  expect wizard.app.group is :no_time
    and wizard.shows("A4 Visitor 4 Mon 15 Feb 11:00 no time found")
}

test "a new day makes a new plan" {
  var wizard = reviewing()
  wizard.app.set_today(day("02-15"))
  wizard.press("")
  expect wizard.shows("Mon 15 Feb 08:00 Tue 16 Feb 10:00")
}

test "there may be no appointments at all" {
  var wizard = Wizard.new()
  wizard.press("{to_review}{down}")
  expect wizard.shows("Must move 0") and wizard.shows("Mon 8 Feb to Mon 8 Mar 0 0 0")
}

test "a digit jumps to its step, but not past hours that nobody has looked at" {
  var wizard = Wizard.new()
  wizard.press("{mark_dates}4")
  expect wizard.shows("Go through the hours in steps 2 and 3 first.")

  wizard.press("2{"\r".repeat(11)}1")
  expect wizard.app.step is :dates
  wizard.press("904")
  expect wizard.app.step is :review
}

test "a digit doesn't jump past the Ramadan hours to the ordinary ones before the first plan" {
  var wizard = Wizard.new()
  wizard.press("{mark_dates}3")
  expect wizard.app.step is :dates and wizard.shows("Go through the hours in steps 2 and 3 first.")
}

test "written times are marked as held, and one that stops working is reported" {
  var wizard = reviewing()
  wizard.press("w")
  expect wizard.shows("Mon 15 Feb 08:00 Mon 15 Feb 10:00 held")
    and not wizard.shows("no longer work")

  wizard.press(entering(:hours, "10:15-15:00"))
  expect wizard.shows("Mon 15 Feb 08:00 Mon 15 Feb 10:15 A1")
    and wizard.shows("Tue 16 Feb 12:30 held")
  expect wizard.shows("Times given out that no longer work: 2")
}

test "a move that's called off is reported, and listed first, until the files say so" {
  var wizard = reviewing()
  wizard.press("w{entering(:breaks, "")}{right}{right}")
  expect wizard.shows("Moves given out that are now off: 1")
  expect wizard.shows("A1 Visitor 1 Tue 16 Feb 12:15 as booked after all A4")

  wizard.press("w")
  expect not wizard.shows("now off") and wizard.shows("as booked A1")
}

test "an announcement calls no move off, but correcting a slip that was written does" {
  var wizard = reviewing()
  wizard.press("w5{down} ")
  expect wizard.shows("[x] The first day is Tue 9 Feb") and not wizard.shows("given out")

  wizard.press("{up} w{down} ")
  expect wizard.shows("Moves given out that are now off: 1")
}

test "those who were to come on a closed day move, even once it's past" {
  (today, new_day) = each(("01-07", "Tue 23 Feb"), ("02-23", "Wed 24 Feb"))
  var wizard = Wizard.new(["02-22 08:00", "02-22 11:00"])
  wizard.press("{to_review}w")
  expect wizard.shows("A1 Visitor 1 Mon 22 Feb 08:00 Mon 22 Feb 10:00 held")

  wizard.app.set_today(day(today))
  wizard.press(entering(:closed_days, "2027-02-22"))
  expect wizard.shows("Must move 2 Might move 0 Keep 0")
  expect wizard.shows("08:00 {new_day} 10:00 A2 Visitor 2 Mon 22 Feb 11:00 {new_day} 11:00")
  expect wizard.shows("Times given out that no longer work: 1")
  expect wizard.screen.count("on a closed day") == 3
}

test "a range of closed days includes both ends" {
  var wizard = Wizard.new(["03-08 11:00"])
  wizard.press("{to_review}{entering(:closed_days, "2027-03-07 to 2027-03-08")}")
  expect wizard.shows("Must move 1") and wizard.shows("Mon 8 Mar 11:00 Thu 4 Mar 11:00")
}

test "until the first writing, a change of hours applies to past days too" {
  var wizard = Wizard.new(["02-15 11:00"])
  wizard.app.set_today(day("02-17"))
  wizard.press("{to_review}{entering(:hours, "11:15-15:00")}")
  expect wizard.shows("Mon 15 Feb 11:00 Thu 18 Feb 11:15")
}

test "a longer Eid closes only the days after today" {
  var wizard = Wizard.new(["03-14 11:00", "03-15 11:00"])
  wizard.press("{to_review}w")
  wizard.app.set_today(day("03-14"))
  wizard.press(entering(:eid_days, "7"))
  expect wizard.shows("Must move 1 Might move 0 Keep 1")
  expect wizard.shows("A2 Visitor 2 Mon 15 Mar 11:00 Wed 17 Mar 11:00")
}

test "if the clock is put back, what's entered still applies from tomorrow" {
  var wizard = Wizard.new(["02-15 11:00"])
  wizard.press("{to_review}w")
  wizard.app.set_today(day("12-31"))
  wizard.press("{entering(:hours, "11:15-15:00")}w")
  expect wizard.shows("Keep 1")

  wizard.app.set_today(day("02-14"))
  wizard.press("")
  expect wizard.shows("Mon 15 Feb 11:00 Mon 15 Feb 11:15")
}

test "a change of hours doesn't bring back an old time over a visitor who has been served" {
  var wizard = Wizard.new(["03-14 11:00", "03-07 11:00"])
  wizard.press("{to_review}{entering(:eid_days, "20")}w")
  expect wizard.shows("Sun 14 Mar 11:00 Mon 8 Mar 11:00 held")

  wizard.press("{entering(:eid_days, "4")}{entering(:closed_days, "2027-03-07")}w")
  expect wizard.shows("Must move 1") and wizard.shows("Sun 7 Mar 11:00 Mon 8 Mar 11:00 held")

  wizard.app.set_today(day("03-08"))
  wizard.press(entering(:eid_days, "20"))
  expect wizard.shows("Sun 7 Mar 11:00 Mon 8 Mar 11:00 held")
  expect wizard.shows("Sun 14 Mar 11:00 no time found")
}

test "someone who was told to keep their time, and turned away, isn't sent to a past standby" {
  var wizard = Wizard.new(["03-09 11:00"])
  wizard.press("{to_review}w{right}")
  expect wizard.shows("Tue 9 Mar 11:00 Sun 14 Mar 11:00 held")

  wizard.press("5{down.repeat(3)} w4{left}")
  (today, proposed) = each(("03-13", "Sun 14 Mar 11:00"), ("03-14", "Mon 15 Mar 11:00"))
  wizard.app.set_today(day(today))
  wizard.press(entering(:closed_days, "2027-03-09"))
  expect wizard.shows("Must move 1") and wizard.shows("Tue 9 Mar 11:00 {proposed}")
  expect not wizard.shows("held")
}

// It has all three warnings, and more possibilities than the review lists.
fn crowded() -> Wizard {
  var wizard = Wizard.new(["02-15 10:00", "02-15 10:00", "02-15 08:00", "02-16 11:00"])
  wizard.press("{to_review}w")

  var setup = wizard.app.setup
  setup.office.ramadan.hours = [span("10:00", "10:30"), span("12:00", "15:00")]
  for first in ["02-06", "02-07"] { setup.dates.toggle(:first, day(first)) }
  for last in ["03-06", "03-07"] { setup.dates.toggle(:last, day(last)) }
  wizard.app =
    App.new(copy wizard.app.appointments.value[1..], setup, wizard.app.history, day("01-07"))
  wizard
}

test "all three warnings fit on the screen, even with more possibilities than it lists" {
  var wizard = crowded()
  (key, row) = each(("4", "A3 Visitor 3"), ("5", "The first day is"))
  wizard.press(key)
  wizard.app.message = :news("This fills the status line.")
  wizard.press("")
  expect wizard.shows(row) and wizard.shows("This fills the status line.")
  expect wizard.shows("Notices due: 2") == (key == "4")
  expect wizard.shows(
    "and 1 more Times given out that no longer work: 1 Moves given out that are now off: 1 "
      + "Appointments missing from the export: 1"
  )
}

test "the field for a time and a long reason for refusing it fit beside all three warnings" {
  var wizard = crowded()
  wizard.press("t2027-02-08 08:00\r")
  expect wizard.shows("A time for A3") and wizard.shows(": 2027-02-08 08:00")
  expect wizard.shows("That can't be given: outside opening hours, if Ramadan")
    and wizard.shows("is Sat 6 Feb to Sat 6 Mar.")
  expect wizard.shows(
    "Times given out that no longer work: 1 Moves given out that are now off: 1 "
      + "Appointments missing from the export: 1 Notices due: 2 escape cancel"
  )
}

test "the review counts the notices that are due, and writing tells nobody" {
  var wizard = reviewing()
  wizard.press(each("", "w"))
  expect wizard.shows("Notices due: 3")

  wizard.app.set_today(day("02-20"))
  wizard.press("w")
  wizard.app.set_today(day("03-01"))
  wizard.press("")
  expect wizard.shows("Notices due: 0")
}

test "t opens a field for the selected visitor, and Enter holds what's typed" {
  var wizard = reviewing()
  expect wizard.shows("t type a time w write files enter next escape back q quit")

  wizard.press("{down}t2027-02-17 13:07")
  expect wizard.shows("A time for A1") and wizard.shows("Booked for Tue 16 Feb 12:15, 30 minutes")
  expect wizard.shows(": 2027-02-17 13:07") and wizard.shows("escape cancel")

  wizard.press("\r")
  expect wizard.shows("10:00 held A1 Visitor 1 Tue 16 Feb 12:15 Wed 17 Feb 13:07 held")
  expect not wizard.shows("A time for") and wizard.shows("For A1")

  wizard.press("{up}t")
  expect wizard.shows("A time for A2") and wizard.app.time_field?.text == ""
}

test "on anyone who needn't move, or an empty list, t says why not" {
  var wizard = reviewing()
  (tabs, reason) = each((1, "those who must move"), (2, "those who must move"), (3, "is empty"))
  wizard.press("{right.repeat(tabs)}t")
  expect wizard.shows(reason) and wizard.app.time_field is none
}

test "t does nothing in the later steps" {
  var wizard = reviewing()
  wizard.press("{each("5", "6")}t")
  expect not wizard.shows("type a time") and wizard.app.time_field is none
}

test "in the field the review's keys are only text, and Esc only cancels" {
  var wizard = reviewing()
  wizard.press("tqwt16n{down}{right}\t{left}{up}")
  expect wizard.app.time_field?.text == "qwt16n"

  wizard.press(escape)
  expect wizard.screen == reviewing().screen and wizard.app.history.writing.office is none
}

test "a refused time stays in the field, to be corrected" {
  var wizard = reviewing()
  wizard.press("t2027-03-09 11:00\r")
  expect wizard.shows("closed for Eid, if Ramadan is Mon 8 Feb to Mon 8 Mar.")
  expect wizard.shows(": 2027-03-09 11:00") and wizard.app.history.writing.office is none

  wizard.press("{left.repeat(6)}\x7f8")
  expect not wizard.shows("closed for Eid")

  wizard.press("\r")
  expect wizard.shows("Mon 8 Mar 11:00 held")
}
