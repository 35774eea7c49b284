// A wizard that's left open as the day changes.
import io
import tasks
import time { Date }
import ../folder { Saved }
import ../history { History }
import ../main { run_wizard }
import ../office
import ../setup { Setup }
import ./disk { file, has_row }

with main

// Waits until this long before midnight. Returns the day that then begins, on which a booking must
// move.
fn await_midnight(margin: Duration) -> Date {
  Env.arguments = ["bookings.csv", "work"]
  midnight = time.date(Clock.now()).start_of_day() + 45h
  _ = tasks.sleep(midnight - margin - Clock.now())

  tomorrow = time.date(midnight + 24h)
  Fs.write_file("bookings.csv", "id,name,date,time,minutes\nA1,Noura,{tomorrow},03:00,30")
  var every_day = Setup { ..Setup.new(), has_own_hours: true }
  every_day.office.ordinary.days = office.Weekday.all
  every_day.dates.toggle(:first, Date { year: 2040, month: 9, day: 7 })
  every_day.dates.toggle(:last, Date { year: 2040, month: 10, day: 6 })
  io.make_folders("work")
  folder.save("work", Saved { setup: every_day, history: Frozen.of(History.new()) })
  tomorrow
}

test "left open overnight, the wizard goes by the date in Saudi Arabia" {
  run_as_written()
  margin = each(5m, 10s)  // It starts this long before midnight, and writes as long after.
  day_after = await_midnight(margin).plus_days(1) else panic("it isn't the last day of all")

  // By now the appointment's own day has begun, so it goes to the day after.
  Stdin.after(margin * 2, "wq")
  expect run_wizard() == 0 and has_row("changes.csv", "{day_after},07:30,moved")
}

test "a time that was typed for tomorrow is refused if Enter comes after midnight" {
  run_as_written()
  tomorrow = await_midnight(10s)
  wait = each(5s, 20s)
  Stdin.after(1s, "t{tomorrow} 09:00")
  Stdin.after(wait, "\r\x11")
  expect run_wizard() == 0 and (file("changes.csv") is none) == (wait == 20s)
}
