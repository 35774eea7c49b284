// Bookings that a round has given up, and their counters.
import ../keystrokes { down, entering, to_readme_review }
import ../main { review_count, session, session_on }
import ./disk { export, has_in_file, has_row, sent_in, written_times }

with main

test "a given-up booking's counter is free for others, and a new start is a new booking" {
  run_as_written()
  export(["B1 02-15 11:00", "B2 02-15 11:00", "B3 02-15 11:00"])
  expect session("{to_readme_review}6ny") == 0 and sent_in(1) == ["B3 moved 02-15 11:30"]

  export(["B2 02-15 11:00", "B3 02-15 11:00", "B4 02-15 11:00"])
  expect review_count("Notices due") == 0 and not Stdout.out.contains("given out")
  expect session("w") == 0 and written_times() == ["B2 keep", "B3 02-15 11:30", "B4 keep"]

  export(["B2 02-15 11:00", "B3 02-15 11:30", "B4 02-15 11:00"])
  expect review_count("Notices due") == 0
  expect session("w") == 0 and written_times() == ["B2 keep", "B3 keep", "B4 keep"]
}

test "a cancellation puts back a visitor whose move was written, but not told in a round" {
  run_as_written()
  export(["B1 02-15 11:00", "B2 02-15 11:00", "B3 02-15 11:00"])
  expect session("{to_readme_review}w") == 0

  export(["B2 02-15 11:00", "B3 02-15 11:00", "B4 02-15 11:00"])
  expect session("") == 0 and Stdout.out.contains("Moves given out that are now off: 1")
  expect session("w") == 0 and written_times() == ["B2 keep", "B3 keep", "B4 02-15 11:30"]
}

test "a visitor who was told `unplaced` gets a time by the usual search, even their own" {
  run_as_written()
  export(["D1 02-22 11:00"])
  expect session(
    "{to_readme_review}{entering(:reach, "0")}{entering(:closed_days, "2027-02-22")}6ny"
  ) == 0
  expect sent_in(1) == ["D1 unplaced"]

  (today, given, is_back_on) = each(("01-07", "02-22", true), ("02-23", "02-24", false))
  expect session_on(today, "{entering(:reach, "7")}{entering(:closed_days, "")}5 {down}{down} 6ny")
    == 0
  expect sent_in(2) == ["D1 moved {given} 11:00"]
  expect has_row("schedule.csv", "moved,2027-{given},11:00")
  for name in ["round-2.txt", "notices.txt"] {
    expect has_in_file(name, "is back on") == is_back_on
    expect has_in_file(name, "أُعيد تثبيت") == is_back_on
  }
}

test "a round after the wrong announcement frees no counter at the cost of a given time" {
  run_as_written()

  // The first two can stay only if Ramadan has begun, and the last only if they don't.
  export(["F1 02-08 14:15", "F2 02-08 14:15", "F3 02-08 14:00"])
  expect session("{to_readme_review}6ny") == 0
  expect written_times() == ["F1 02-08 13:45", "F2 02-08 13:45", "F3 02-08 13:15"]

  expect session_on("02-07", "5{down} 6ny") == 0
  expect sent_in(2) == ["F3 stands", "F1 moved 02-08 13:45", "F2 moved 02-08 13:45"]

  expect session("5 6ny") == 0 and sent_in(3) == ["F3 moved 02-08 13:15"]
  expect written_times() == ["F1 02-08 13:45", "F2 02-08 13:45", "F3 02-08 13:15"]
}

test "a round after the wrong announcement frees the counters that cost nobody a given time" {
  run_as_written()
  export(["F1 02-08 14:15", "F2 02-08 14:15", "F3 02-08 14:00", "F4 02-08 14:00", "F5 02-08 14:00"])
  expect session("{to_readme_review}6ny") == 0 and session_on("02-07", "5{down} 6ny") == 0
  expect session("5 w") == 0
  expect written_times()
    == ["F1 02-08 13:30", "F2 02-08 13:30", "F3 keep", "F4 keep", "F5 02-08 11:35"]
}
