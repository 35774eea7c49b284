// What `w` writes, the times that it holds, and the warnings until the next one.
import io
import ../appointments
import ../folder
import ../keystrokes { down, entering, to_review }
import ../main { bookings, review_count, session, session_on, set_day }
import ../slots
import ./disk { export, file, has_in_file, has_row, written_times }

with main

test "before the announcements, only the changes are written" {
  run_as_written()
  expect session("{to_review}w") == 0 and Stdout.out.contains("Wrote changes.csv.")
  expect has_row("changes.csv", "2027-02-15,08:00,must move,2027-02-15,10:00,moved,moved,moved")
  expect file("schedule.csv") is none and file("notices.txt") is none
}

test "a time that was written weeks ago is the one in the notice" {
  run_as_written()
  expect session("{to_review}w") == 0

  // These bookings come first in the file, and would otherwise take both counters at 10:00.
  earlier = "B1,Sara,,2027-02-15,09:00,30\nB2,Huda,,2027-02-15,09:00,30\n"
  Fs.write_file("bookings.csv", bookings.replace("A1,", "{earlier}A1,"))
  expect session("\r {down}{down} \rw") == 0 and Stdout.out.contains("Wrote schedule.csv")
  expect has_in_file(
    "notices.txt",
    "A1 on Monday 15 February 2027 at 08:00 has moved to Monday 15 February 2027 at 10:00",
  )
  expect has_row("schedule.csv", "2027-02-15,09:00,moved,2027-02-15,10:30")
}

test "a standby time is still held after a mistaken announcement has been written" {
  run_as_written()
  Fs.write_file("bookings.csv", "id,name,date,time,minutes\nA1,Noura,2027-02-08,08:00,30")
  expect session_on("01-07", "{to_review}w") == 0
  expect has_row("changes.csv", "might move,2027-02-08,10:00,moved,moved,kept")

  expect session_on("02-07", "5{down} w") == 0 and has_row("changes.csv", "keep,,,kept")
  expect session_on("02-08", "5 w") == 0
  expect has_row("changes.csv", "must move,2027-02-08,10:00,moved,moved")
}

test "writing after an announcement is withdrawn removes the final files" {
  run_as_written()
  expect session("{to_review}\r {down}{down} w") == 0 and file("notices.txt") is not none
  expect session("\r w") == 0 and file("schedule.csv") is none and file("notices.txt") is none
}

test "the review warns when a cancellation calls off a move that was given out" {
  run_as_written()
  rows = ["A1", "A2", "A3"].map(id => "{id},Noura,2027-02-15,11:00,30\n")
  Fs.write_file("bookings.csv", "id,name,date,time,minutes\n{rows.join("")}")
  expect session("{to_review}w") == 0
  expect has_row("changes.csv", "must move,2027-02-15,11:30,moved,moved,moved")

  Fs.write_file("bookings.csv", "id,name,date,time,minutes\n{rows[1..].join("")}")
  expect session("") == 0 and Stdout.out.contains("Moves given out that are now off: 1")
}

test "the review counts what an export that's cut short lacks, until the next writing" {
  run_as_written()
  export(["C1 02-15 08:00", "C2 02-15 08:00", "C3 02-15 08:00", "C4 02-16 11:00"])
  expect session("{to_review}w") == 0 and review_count("missing") is none

  export(["C1 02-15 08:00"])
  expect review_count("missing") == 3 and review_count("missing") == 3
  set_day("02-16")
  expect review_count("missing") == 1
  set_day("02-17")
  expect review_count("missing") is none

  expect session_on("01-07", "w") == 0 and written_times() == ["C1 02-15 10:00"]
  expect review_count("missing") is none
}

test "no file is written if its times can't be saved first" {
  run_as_written()
  expect session(to_review) == 0
  Fs.free_bytes = 0
  _ = session("w")
  expect Stdout.out.contains("Not written") and file("changes.csv") is none
}

test "a writing that fails takes no time away that an earlier one gave" {
  run_as_written()
  expect session("{to_review}w") == 0 and has_row("changes.csv", "10:00,moved,moved,moved")

  io.remove("work/changes.csv")
  io.make_folders("work/changes.csv")
  expect session("{entering(:hours, "11:00-15:00")}w") == 0 and Stdout.out.contains("Not written")

  expect session("") == 0 and Stdout.out.contains("Times given out that no longer work: 1")
  expect session(entering(:hours, "10:00-15:00")) == 0
  expect session("") == 0 and Stdout.out.contains("Mon 15 Feb 10:00 held")
}

test "whichever call to the disk fails, the times that are held are those in changes.csv" {
  run_as_written()
  expect session("{to_review}\r {down}{down} w") == 0
    and session(entering(:hours, "11:00-15:00")) == 0

  // The last of these comes after all of the run's calls.
  calls_before_failure = each(0..=90)
  Fs.failing_calls = [calls_before_failure]
  _ = session("w")
  expect calls_before_failure < 90 or not Fs.failing_calls.is_empty()
  Fs.failing_calls = []

  held = folder.load("work").history.offers.given_to(appointments.parse(bookings)[0])
    else panic("both plans have a time for A1")
  expect has_row("changes.csv", "must move,2027-02-15,{slots.time_text(held.span.start)},moved")
}
