import ./keystrokes { down, to_review }
import ./wizard { Wizard }

// How far through the wizard the exploring begins, since random keys seldom get past the first
// step.
table Start | keys: Text {
  dates     | ""
  review    | to_review
  notices   | "{to_review}\r {down}{down} \r"
}

test "no keys, on a screen of any size, lose an appointment or crash the wizard" (
  start: Start,
  choices: List<u8>,
  columns: u8,
  rows: u8,
) {
  var wizard = Wizard.new(["02-08 08:00", "02-15 08:00", "02-15 11:00", "03-09 11:00"])
  wizard.press(start.keys)
  wizard.session.resize((columns % 100, rows % 30))
  for choice in choices.first_items(40) {
    events = wizard.session.active_events()
    if choice % 4 == 0 or events.is_empty() {
      wizard.press("{choice / 4 % 7}")
    } else {
      wizard.session.send_event(events[choice / 4 % events.size])
      wizard.press("")
    }

    if wizard.app.step.has_plan() {
      current = wizard.app.current()
      expect current.plan.months == wizard.app.setup.dates.months()
        and current.plan.office.hours() == wizard.app.setup.office.hours()
        and current.plan.office.closed_days == wizard.app.setup.office.closed_days
      expect current.members(:keep).size
          + current.members(:might_move).size
          + current.members(:must_move).size
        == 4
    }
  }
}
