// Times on an earlier day, which can't serve as standbys.
import ../keystrokes { down, to_readme_review }
import ../main { session, session_on }
import ./disk { export, sent_in, written_times }

with main

test "a time on an earlier day is no standby, whether it was chosen or typed" {
  run_as_written()
  export(["A1 03-09 11:00", "A2 03-09 11:00", "A3 03-09 11:00"])
  (keys, given) = each(("w", "A3 03-08 11:00"), ("t2027-01-11 09:00\r", "A3 01-11 09:00"))
  expect session("{to_readme_review}{keys}") == 0 and written_times()[2] == given

  export(["A2 03-09 11:00", "A3 03-09 11:00"])
  expect session_on("01-10", "") == 0 and Stdout.out.contains("Might move 2")
  expect Stdout.out.contains("Times given out that no longer work: 1")
  expect session("6ny") == 0
  expect sent_in(1) == ["A2 might move 03-15 11:00", "A3 might move 03-15 11:00"]

  expect session_on("03-08", "5 {down}{down} 6ny") == 0
  expect sent_in(2) == ["A2 moved 03-15 11:00", "A3 moved 03-15 11:00"]
}

test "once an announcement is withdrawn, an earlier day is no standby unless it has begun" {
  run_as_written()
  export(["A1 03-09 11:00"])
  expect session("{to_readme_review}5{down}{down} w") == 0 and written_times() == ["A1 03-08 11:00"]

  (today, standby) = each(("03-07", "A1 03-15 11:00"), ("03-08", "A1 03-08 11:00"))
  expect session_on(today, "5{down}{down} w") == 0 and written_times()[0] == standby
}
