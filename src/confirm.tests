import ./fixtures { month }
import ./keystrokes { down, escape, to_review, up }
import ./wizard { Wizard }

fn confirming() -> Wizard {
  var wizard = Wizard.new(["02-08 08:00", "03-09 11:00"])
  wizard.press("{to_review}\r")
  wizard
}

test "announcing the first day settles those who depended on it, and no others" {
  var wizard = confirming()
  wizard.press(" ")
  expect wizard.shows(
    "[x] The first day is Mon 8 Feb 2027 [ ] The first day is Tue 9 Feb 2027 (ruled out)"
  )
  expect not wizard.shows("Tue 9 Feb to") and not wizard.shows("confirmed.")

  wizard.press(escape)
  expect wizard.shows("Must move 1 Might move 1 Keep 0")
}

test "announcing both confirms the month, and either can be withdrawn" {
  var wizard = confirming()
  wizard.press("{down} {down}{down} ")
  expect wizard.shows("Both dates are confirmed.") and wizard.shows("Tue 9 Feb to Tue 9 Mar 2 0 0")
  expect wizard.app.setup.dates.confirmed() == month("02-09", "03-09")

  wizard.press("{up}{up} ")
  expect wizard.app.setup.dates.confirmed() is none and wizard.shows("Mon 8 Feb to Tue 9 Mar 1 1 0")
}

test "a month of 28 days is refused" {
  var wizard = confirming()
  wizard.press("{down} {down} ")
  expect wizard.shows("isn't a month of 29 or 30 days")
    and wizard.app.setup.dates.last.announced is none
}
