// Starting, quitting and carrying on, and the folders and exports that are refused.
import ../fixtures { span }
import ../folder
import ../keystrokes { clear, down, escape, mark_dates, to_review }
import ../main { bookings, run_wizard, session }
import ./disk { file }

with main

test "q quits, and the terminal is put back" {
  // If the q were lost, the program would rightly keep running.
  run_as_written()
  Stdin.after(2s, "q")
  expect run_wizard() == 0 and Terminal.mode is :normal
  expect Stdout.out.contains("Ramadan Office Hours")
}

test "Ctrl-C isn't a success, but the work is saved" {
  run_as_written()
  Stdin.after(100ms, "{mark_dates}\x03")
  expect run_wizard() == 130 and folder.load("work").setup.dates.months().size == 3
}

test "the terminal is put back after SIGTERM" {
  run_as_written()  // If the signal were lost, the program would rightly keep running.
  Signals.after(1s, :term)
  _ = run_wizard()
  expect Terminal.mode is :normal and Signals.exit_signal == :term
}

test "the wizard says so if there's no terminal" {
  Terminal.attached = false
  expect run_wizard() == 1 and Log.lines.any(line => line.contains("can't use the terminal"))
}

test "a bad row stops the wizard before the screen opens" {
  run_as_written()
  Fs.write_file("bookings.csv", bookings.replace("11:00", "11"))
  expect run_wizard() == 1
    and Log.lines.any(line => line.contains("line 3: the time isn't like 14:30"))
}

test "the next run carries on at the review" {
  run_as_written()
  expect session("{to_review}\r ") == 0
  expect session("") == 0
    and Stdout.out.contains("Must move 1")
    and not Stdout.out.contains("Tue 9 Feb to")
}

test "hours that were typed without Enter are there in the next run" {
  run_as_written()
  expect session("{to_review}2{down}{clear}09:00-13:00{down}{down}{clear}5") == 0

  saved = folder.load("work").setup.office.ramadan
  expect saved.hours == [span("09:00", "13:00")] and saved.counters == 5
}

test "starting again doesn't get past a break that's outside the opening hours" {
  run_as_written()
  to_form = each("{mark_dates}\r", "{to_review}2")
  expect session("{to_form}\r\r{clear}12:05-12:35, 1:00-1:30") == 0

  expect session("") == 0 and Stdout.out.contains("> Working days")
  expect Stdout.out.contains("The break 01:00-01:30") and Stdout.out.contains("24-hour clock")
  expect session("{"\r".repeat(12)}{escape}4w") == 0 and file("changes.csv") is none
}

test "a Hijri date refuses the export, and nothing in the folder changes" {
  run_as_written()
  expect session("{to_review}w") == 0

  Fs.write_file("bookings.csv", "{bookings}\nA3,Sara,,1448-09-10,08:00,30")
  before = copy Fs.files
  expect session("w") == 1 and Fs.files == before
  expect Log.lines.any(line => line.contains("line 4: dates have to be Gregorian"))
}

test "a damaged plan is reported, and left alone" {
  run_as_written()
  Fs.write_file("work/plan.json", "\{\}")
  expect session(to_review) == 1 and Log.lines.any(line => line.contains("plan.json is damaged"))
  expect Fs.files["work/plan.json"] == "\{\}"
}

test "a second wizard can't open the same folder" {
  run_as_written()
  _first = folder.open("work", "bookings.csv", [])
  expect session("") == 1 and Log.lines.any(line => line.contains("another wizard has it open"))
}

test "work that can't be saved is reported on the screen, and at the end" {
  run_as_written()
  Fs.free_bytes = 0
  expect session(mark_dates) == 1 and Stdout.out.contains("Not saved")
  expect Log.lines.any(line => line.contains("the last changes aren't saved"))
}

test "somebody else's file is never replaced" {
  run_as_written()
  Fs.write_file("work/schedule.csv", "the cleaners' rota")
  expect session("{to_review}w") == 1 and file("schedule.csv") == "the cleaners' rota"
  expect Log.lines.any(line => line.contains("isn't from this plan"))
}

test "the wizard won't start if it would overwrite the appointments file" {
  run_as_written()
  expect session(to_review) == 0
  Fs.write_file("work/schedule.csv", bookings)
  Env.arguments = ["work/schedule.csv", "work"]
  expect session("w") == 1 and Log.lines.any(line => line.contains("would be overwritten"))
}
