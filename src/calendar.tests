import ./fixtures { day }
import ./keystrokes { down, mark_dates, up }
import ./wizard { Wizard }

test "marking days on the calendar lists the possibilities" {
  var wizard = Wizard.new()
  expect wizard.shows("0 possibilities")

  wizard.press(mark_dates)
  expect wizard.shows("Jan-Feb 31 1 2 3 4 5 6")
    and wizard.shows("7 8F 9F 10")
    and wizard.shows("7 8L 9L 10")
  expect wizard.shows("3 possibilities") and wizard.shows("Mon 8 Feb to Tue 9 Mar, 30 days")

  wizard.press("l")
  expect wizard.shows("7 8 9L 10") and wizard.shows("2 possibilities")
}

test "the calendar scrolls to keep the cursor in view" {
  var wizard = Wizard.new()
  wizard.press("{down.repeat(12)}f")
  expect wizard.app.cursor == day("05-03") and wizard.shows("May 2 3F 4")

  wizard.press("{up.repeat(17)}l")
  expect wizard.shows("Jan 3 4L 5")
}

test "the wizard goes on only when every marked day is part of a month" {
  var wizard = Wizard.new()
  wizard.press("\r")
  expect wizard.shows("Mark a first day with f")

  wizard.press("{mark_dates}{up}l\r")
  expect wizard.shows("No first day makes a month of 29 or 30 days with Mon 1 Mar.")

  wizard.press("l")
  expect not wizard.shows("No first day") and wizard.app.step is :dates
  wizard.press("\r")
  expect wizard.app.step is :ramadan
}
