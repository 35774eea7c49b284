import ./fixtures { day, slot }
import ./keystrokes { to_review }
import ./wizard { Wizard }

test "a slip is written, corrected and written again, and the standby time stands" {
  var screens = Wizard.new(["02-08 08:00"])
  screens.press(to_review)
  final = plan_after(screens.app, [
    :new_day(day("02-07")),
    :toggle(:first, day("02-09")),
    :write,
    :new_day(day("02-08")),
    :toggle(:first, day("02-08")),
    :write,
    :new_day(day("03-08")),
    :toggle(:last, day("03-08")),
  ]) else panic("nothing was ruled out at the start")
  expect final.months.size == 1 and final.entries[0].outcome(0) == :moved(slot("02-08 10:00"))
}

test "a time that a round gave stands through the announcements and their rounds" {
  var screens = Wizard.new(["02-08 08:00", "02-15 08:00", "03-09 11:00"])
  screens.press("{to_review}6ny")
  final = plan_after(screens.app, [
    :new_day(day("02-07")),
    :toggle(:first, day("02-08")),
    :round,
    :new_day(day("03-08")),
    :toggle(:last, day("03-08")),
    :round,
  ]) else panic("no announcement was corrected")
  expect final.entries.map(entry => entry.visit(0))
    == [slot("02-08 10:00"), slot("02-15 10:00"), slot("03-14 11:00")]
}

test "a typed time stands through the announcements and their rounds, whoever else phones" {
  var screens = Wizard.new(["02-15 08:00", "02-15 08:00"])
  screens.press("{to_review}t2027-02-17 13:07\r")
  final = plan_after(screens.app, [
    :type_time(1, slot("02-15 10:00")),
    :write,
    :toggle(:first, day("02-09")),
    :type_time(1, slot("02-17 13:00")),
    :round,
    :new_day(day("03-09")),
  ]) else panic("no announcement was corrected")
  expect final.entries.map(entry => entry.visit(0)) == [slot("02-17 13:07"), slot("02-15 10:00")]
}
