import ./fixtures { day, slot }
import ./wizard { Wizard, to_review }

test "a slip is written, corrected and written again, and the standby time stands" {
  var screens = Wizard.new(["02-08 08:00"])
  screens.press(to_review)
  final = plan_after(screens.app, [
    :new_day(day("02-07")),
    :toggle(:first, day("02-09")),
    :write,
    :new_day(day("02-08")),
    :toggle(:first, day("02-08")),
    :write,
    :new_day(day("03-08")),
    :toggle(:last, day("03-08")),
  ]) else panic("nothing was ruled out at the start")
  expect final.months.size == 1 and final.entries[0].outcome(0) == :moved(slot("02-08 10:00"))
}
