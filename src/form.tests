import ./app { Step }
import ./fields { Field }
import ./fixtures { ministry, span }
import ./office { Weekday }
import ./keystrokes { clear, down, escape, mark_dates, to_review, up }
import ./wizard { Wizard }

fn at_ramadan_hours() -> Wizard {
  var wizard = Wizard.new()
  wizard.press("{mark_dates}\r")
  wizard
}

test "Enter goes through the fields, and on to the next step" {
  var wizard = at_ramadan_hours()
  expect wizard.shows("> Working days Sun-Thu")

  wizard.press("\r{clear}9:00-14:00\r, 13:20-13:40\r{clear}5\r{clear}3\r{clear}10\r\r")
  expect wizard.app.step is :ordinary
    and wizard.shows("> Working days Sun-Thu Opening hours 07:30-14:30")

  entered = wizard.app.setup
  expect entered.office.ramadan.hours == [span("09:00", "14:00")]
  expect entered.office.ramadan.breaks == [span("12:00", "12:30"), span("13:20", "13:40")]
  expect (entered.office.ramadan.counters, entered.office.eid_days, entered.reach) == (5, 3, 10)
  expect entered.office.ordinary == ministry().ordinary
}

test "a field that can't be read stops the wizard, even from another field" {
  var wizard = at_ramadan_hours()
  wizard.press("{down}q\r")
  expect wizard.shows("> Opening hours 10:00-15:00q") and wizard.shows("Correct the opening hours")
  expect not wizard.session.has_quit()

  wizard.press("{down.repeat(9)}\r")
  expect wizard.app.step is :ramadan and wizard.shows("Correct the opening hours")
}

test "going back keeps the fields that can be read" {
  var wizard = at_ramadan_hours()
  wizard.press("\t\t\t0{up}x{escape}")
  expect wizard.app.step is :dates

  wizard.press("\r")
  expect wizard.shows("Prayer breaks 12:00-12:30 Staffed counters 10")
}

test "the picture of the day follows what's typed" {
  var wizard = at_ramadan_hours()
  expect wizard.shows("·██████▒▒███████·")

  wizard.press("{down}{down}{clear}")
  expect wizard.shows("·███████████████·")
}

table Move   | keys: Str {
  arrow_up   | up
  arrow_down | down
  tab        | "\t"
  back_tab   | "\x1b[Z"
  enter      | "\r"
  back       | escape
  quit       | "\x11"
}

// A value for the field, as the form would write it.
fn typed(field: Field, n: u8) -> Text {
  match field {
    :days => "Sun-{Weekday.all[1 + n % 6].title}"
    :hours | :breaks => "10:00-{11 + n % 12}:00"
    :closed_days => "2027-02-{10 + n % 19}"
    :counters | :eid_days | :reach => "{n}"
  }
}

test "however a field is left, what was typed in it is kept" (edits: List<(u8, Move)>) {
  var wizard = at_ramadan_hours()
  for (n, move) in edits.first_items(12) {
    season = wizard.app.step.season else break
    field = wizard.app.drafts[wizard.app.field].field
    wizard.press("{clear}{typed(field, n)}")
    wizard.press(move.keys)

    is_still_there = wizard.app.step.season == season
      and wizard.app.drafts[wizard.app.field].field == field
      and not wizard.session.has_quit()
    expect is_still_there or field.written(wizard.app.setup, season) == typed(field, n)
    if wizard.session.has_quit() { break }
  }
}

test "a break that's outside the opening hours stops the wizard, and is named" {
  var wizard = at_ramadan_hours()
  wizard.press("\r\r{clear}12:05-12:35, 1:00-1:30{"\r".repeat(12)}")
  expect wizard.app.step is :ramadan
  expect wizard.shows("The break 01:00-01:30 is outside the opening hours. Use the 24-hour clock.")

  // One that's partly within them is fine.
  wizard.press("{up.repeat(9)}{down}{down}{clear}12:05-12:35, 14:50-15:20{"\r".repeat(12)}")
  expect wizard.app.step.has_plan()
}

test "a jump over such a break ends at its form, whichever timetable and field made it" {
  (key, form) = each(("2", Step.ramadan), ("3", Step.ordinary))
  var wizard = Wizard.new()
  wizard.press("{to_review}{key}{down}{clear}09:00-12:00{escape}")
  if form is :ordinary { wizard.press(escape) }
  expect wizard.app.step is :dates

  wizard.press(each("4", "5"))
  expect wizard.app.step == form and wizard.shows("The break 12:00-12:")

  wizard.press("{down}{clear}09:00-12:01{"\r".repeat(12)}")
  expect wizard.app.step.has_plan()
}

test "once files are written, both forms say that a change applies from tomorrow" {
  key = each("2", "3")
  var wizard = Wizard.new()
  wizard.press("{to_review}{key}")
  expect not wizard.shows("tomorrow")

  wizard.press("{"\r".repeat(11)}w{key}")
  expect wizard.shows("apply from tomorrow.") and wizard.shows("· Closed")
}
