import ./fixtures { day, slot, span }
import ./told { Round }
import ./keystrokes { clear, down, escape, left, right, to_review }
import ./wizard { Wizard }

test "the final notices wait for both announcements, but those that are due don't" {
  var wizard = Wizard.new(["02-08 08:00", "02-15 11:00", "03-09 11:00"])
  wizard.press("{to_review}{each("6", "\r\r", "\r \r")}{right}")
  expect wizard.shows("Due 2") and wizard.shows("Your appointment") and not wizard.shows("Final")
}

test "the notices that are due are listed by booked time, and each can be read" {
  var wizard = Wizard.new(["02-15 08:00", "02-15 11:00", "02-08 08:00"])
  wizard.press("{to_review}6")
  expect wizard.shows(
    "A3 Visitor 3 might move 8 Feb 10:00 nothing A1 Visitor 1 moved 15 Feb 10:00 nothing"
  )
  expect wizard.shows("Notice 1 of 2") and wizard.shows("8 February 2027 at 08:00 might move")

  wizard.press(down)
  expect wizard.shows("Notice 2 of 2") and wizard.shows("15 February 2027 at 08:00 has moved")
}

test "each affected visitor's final notice can be read" {
  var wizard = Wizard.new(["02-08 08:00", "02-15 11:00", "03-09 11:00"])
  wizard.press("{to_review}\r {down}{down} \r{right}")
  expect wizard.shows("Notice 1 of 2")
    and wizard.shows("A1 on Monday 8 February 2027 at 08:00 has moved")

  wizard.press(down)
  expect wizard.shows("Notice 2 of 2")
    and wizard.shows("A3 Visitor 3 Tue 9 Mar 11:00 Mon 8 Mar 11:00")

  wizard.press(left)
  expect wizard.shows("Last told") and wizard.shows("Notice 1 of 2")
}

test "the last step says so if nobody is affected" {
  var wizard = Wizard.new(["02-15 11:00"])
  wizard.press("{to_review}\r {down}{down} \r")
  expect wizard.shows("No notices are due")

  wizard.press(right)
  expect wizard.shows("nobody needs a notice")
}

fn with_four_due() -> Wizard {
  var wizard = Wizard.new(["02-08 08:00", "02-15 08:00", "02-16 08:00", "03-09 11:00"])
  wizard.press("{to_review}6")
  wizard
}

test "n gives the count of each kind, and any key but y only cancels" {
  var wizard = with_four_due()
  wizard.press("n")
  expect wizard.shows("Issue a round of 4 notices?")
  expect ["moved 2", "unplaced 0", "might move 2", "stands 0"].all(count => wizard.shows(count))

  wizard.press(each(escape, "n", "w", "Y", "4", "\r", down, clear, "\x1b[200~y\x1b[201~"))
  wizard.press("y")
  expect not wizard.shows("Issue a round of") and wizard.shows("Notice 1 of 4")
  expect wizard.app.history.writing.office is none
}

test "after y nothing is due, and n says so" {
  var wizard = with_four_due()
  wizard.press("ny")
  expect wizard.shows("Due 0") and wizard.shows("No notices are due.")

  wizard.press("n")
  expect wizard.shows("Nothing is due") and not wizard.shows("Issue a round of")
}

test "a later notice is listed with the last, and can be read in full" {
  var wizard = with_four_due()
  wizard.press("ny5{down} 6{down}")
  expect wizard.shows("A4 Visitor 4 stands might move 14 Mar 11:00")
  expect wizard.shows("11:00, is withdrawn.")
}

test "a long notice fits on the screen, with all three warnings" {
  var wizard = Wizard.new(["02-15 10:00", "02-15 10:00", "02-15 08:00", "03-09 13:00"])
  wizard.press("{to_review}w")

  var setup = wizard.app.setup, history = wizard.app.history, visits = wizard.app.appointments.value
  setup.office.ramadan.hours = [span("10:00", "10:30"), span("11:30", "15:00")]
  last = News { kind: :might_move, time: slot("09-29 11:00") }
  updates = [Update { appointment: visits[3], news: last, last: none }]
  history.edit_value(times => times.told.record(Round { number: 1, day: day("01-07"), updates }))
  wizard.app = App.new(copy visits[1..], setup, history, day("01-07"))

  wizard.press("6{down}")
  wizard.app.message = :problem("A long message takes two rows. ".repeat(4))
  wizard.press("")
  expect wizard.shows("A3 Visitor 3 moved 15 Feb 11:30 nothing")
  expect wizard.shows("A4 Visitor 4 might move 14 Mar 13:00 might move 29 Sep 11:00")
  expect wizard.shows("no longer work: 1 Moves given out that are now off: 1 Appointments missing")
  expect wizard.shows(notices.english_update(wizard.app.due_at(1), day("01-07")))
  expect wizard.shows("n issue a round w write files escape back q quit")
}
