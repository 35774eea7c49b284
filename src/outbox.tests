import ./wizard { Wizard, down, to_review }

test "the notices wait for both announcements" {
  var wizard = Wizard.new(["02-08 08:00", "02-15 11:00", "03-09 11:00"])
  wizard.press("{to_review}{each("6", "\r\r", "\r \r")}")
  expect wizard.shows("Notices have to wait") and not wizard.shows("Your appointment")
}

test "each affected visitor's notice can be read" {
  var wizard = Wizard.new(["02-08 08:00", "02-15 11:00", "03-09 11:00"])
  wizard.press("{to_review}\r {down}{down} \r")
  expect wizard.shows("Notice 1 of 2")
    and wizard.shows("A1 on Monday 8 February 2027 at 08:00 has moved")

  wizard.press(down)
  expect wizard.shows("Notice 2 of 2")
    and wizard.shows("A3 Visitor 3 Tue 9 Mar 11:00 Mon 8 Mar 11:00")
}

test "it says so if nobody is affected" {
  var wizard = Wizard.new(["02-15 11:00"])
  wizard.press("{to_review}\r {down}{down} \r")
  expect wizard.shows("nobody needs a notice")
}
