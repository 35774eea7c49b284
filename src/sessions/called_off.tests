// Times that a writing has called off.
import ../keystrokes { down, entering, right, to_readme_review, typing }
import ../main { reopen, screen_after, session, session_on }
import ./disk {
  export, export_three_at_eleven, has_in_file, sent_in, try_each_version, written_times,
}

with main

test "a move that was called off doesn't come back, on a day that's past" {
  run_as_written()
  export(["A1 03-08 10:00"])
  expect session("{to_readme_review}{entering(:closed_days, "2027-03-07 to 2027-03-08")}w") == 0
  expect written_times() == ["A1 03-04 10:00"]

  // An announcement that had no part in it makes no difference, even if it's withdrawn.
  toggle = each("", "5 4")
  expect session("{toggle}{entering(:closed_days, "")}w") == 0 and written_times() == ["A1 keep"]

  expect session_on("03-06", "{toggle}{entering(:hours, "11:00-15:00")}") == 0
  expect session("6ny") == 0 and sent_in(1) == ["A1 moved 03-08 11:00"]
}

test "a typed time that was called off doesn't come back, though its visitor gets a final notice" {
  run_as_written()
  export_three_at_eleven()
  expect session("{to_readme_review}t2027-01-20 09:00\r") == 0

  export(["A2 02-15 11:00", "A3 02-15 11:00"])
  expect session_on("01-10", "w") == 0 and written_times() == ["A2 keep", "A3 keep"]

  if each(true, false) {
    expect session_on("02-01", typing(:counters, "1")) == 0 and session("w") == 0
    expect written_times() == ["A2 keep", "A3 02-15 11:30"]
  } else {
    expect session("5 {down}{down} w") == 0
    expect has_in_file("notices.txt", "A3 on Monday 15 February 2027 at 11:00 stands")
  }
}

test "the time given for an earlier booking doesn't come back if the visitor returns to that" {
  run_as_written()
  export(["A1 02-15 08:00"])
  expect session("{to_readme_review}t2027-01-12 09:00\r") == 0

  export(["A1 02-16 11:00"])
  expect session_on("01-10", "w") == 0 and written_times() == ["A1 keep"]

  export(["A1 02-15 08:00"])
  expect session_on("01-20", "w") == 0 and written_times() == ["A1 02-15 10:00"]
}

test "a closed day doesn't bring back a standby that an announcement made needless" {
  run_as_written()
  export(["S1 03-09 11:00", "K1 03-15 11:00", "K2 03-15 11:00", "A1 02-15 08:00"])
  expect session("{to_readme_review}6ny") == 0 and sent_in(1).has("S1 might move 03-15 11:00")
  expect session_on("02-08", "5{down} 4t2027-03-15 11:00\r6ny") == 0
  expect sent_in(2) == ["A1 moved 03-15 11:00", "S1 stands"]
  _ = try_each_version()

  expect session_on("03-01", entering(:closed_days, "2027-03-09")) == 0
    and reopen().contains("Mon 15 Mar 11:00 held")
  expect not Stdout.out.contains("given out")
  expect session("6ny") == 0 and sent_in(3) == ["S1 moved 03-08 11:00"]
}

test "correcting or withdrawing an announcement brings back a standby that it made needless" {
  run_as_written()
  export(["S1 03-09 11:00"])
  expect session("{to_readme_review}6ny") == 0
  expect session_on("02-07", "5{down} 6ny") == 0 and sent_in(2) == ["S1 stands"]
  _ = try_each_version()

  screen = screen_after("{each("", "w")}5{each("", down)} 4{right}")
  expect screen.contains("Might move 1") and screen.contains("Mon 15 Mar 11:00 held")
}
