// Times that are typed for a visitor who phones.
import io
import system { FakeStdin }
import ../keystrokes { down, entering, escape, right, to_readme_review, to_review, typing }
import ../main { reopen, review_count, run_wizard, screen_after, session, session_on, try_session }
import ./disk { export, file, has_in_file, has_row, sent_in, written_times }

with main

test "a typed time is written and held, and its notice falls due" {
  run_as_written()
  export(["A1 02-15 08:00"])
  screen = screen_after("{to_readme_review}t2027-02-17 13:07\r")
  expect screen.contains("A1 now has Wed 17 Feb 2027 at 13:07. Wrote changes.csv.")
  expect screen.contains("Wed 17 Feb 13:07 held") and reopen().contains("Wed 17 Feb 13:07 held")
  expect written_times() == ["A1 02-17 13:07"]
  expect io.list_names("work") == ["changes.csv", "plan.json"]
  expect review_count("Notices due") == 1
    and session("6ny") == 0
    and sent_in(1) == ["A1 moved 02-17 13:07"]
}

test "a typed time replaces a round's time, and outlasts the announcements" {
  run_as_written()
  export(["A1 02-15 08:00"])
  expect session("{to_readme_review}6ny") == 0 and sent_in(1) == ["A1 moved 02-15 10:00"]
  expect session("t2027-03-28 08:00\r6ny") == 0 and sent_in(2) == ["A1 moved 03-28 08:00"]
  expect has_in_file("round-2.txt", "Monday 15 February 2027 at 10:00, is withdrawn")

  expect session_on("03-10", "5{down} {down.repeat(3)} w") == 0 and review_count("Notices due") == 0
  expect has_row("changes.csv", "new_time,if 2027-02-09 to 2027-03-10")
  expect has_row("schedule.csv", "moved,2027-03-28,08:00")
  expect has_in_file("notices.txt", "has moved to Sunday 28 March 2027 at 08:00")

  // By now, Enter writes the final files too.
  expect session("t2029-06-04 09:01\r") == 0 and has_row("schedule.csv", "moved,2029-06-04,09:01")
  expect has_in_file("notices.txt", "has moved to Monday 4 June 2029 at 09:01")
}

test "a typed time places a visitor who was told `unplaced`" {
  run_as_written()
  export(["D1 02-22 11:00"])
  expect session(
    "{to_readme_review}{entering(:reach, "0")}{entering(:closed_days, "2027-02-22")}6ny"
  ) == 0
  expect sent_in(1) == ["D1 unplaced"]

  screen = screen_after("{right.repeat(3)}t2027-02-18 11:00\rt")
  expect screen.contains("No time found 0") and screen.contains("This list is empty")
  expect session("6ny") == 0 and sent_in(2) == ["D1 moved 02-18 11:00"]
}

test "another visitor's proposal makes way for a typed time" {
  run_as_written()
  export(["B1 02-15 08:00", "B2 02-15 08:00", "B3 02-15 08:00"])
  expect session("{to_readme_review}{down}{down}t2027-02-15 10:00\r") == 0
  expect written_times() == ["B1 02-15 10:00", "B2 02-15 10:30", "B3 02-15 10:00"]

  // They were written together, so with one counter the first in the file stays.
  expect session(typing(:counters, "1")) == 0 and session("w") == 0
  expect written_times() == ["B1 02-15 10:00", "B2 02-15 10:30", "B3 02-15 11:00"]
}

test "a visitor's own held time makes way for their typed one" {
  run_as_written()
  export(["B1 02-15 08:00", "B2 02-15 08:00"])
  expect session("{to_readme_review}w{down}t2027-02-15 10:10\r") == 0
  expect written_times() == ["B1 02-15 10:00", "B2 02-15 10:10"]
}

test "a typed time that can't be read or given is refused with its reason, and changes nothing" {
  run_as_written()
  export(["A1 02-15 08:00"])
  review = screen_after(to_readme_review)
  expect review.contains("Mon 15 Feb 10:00") and file("changes.csv") is none

  (text, reason) = each(
    ("2027-02-17 12:00", "during a prayer break"),
    ("2027-01-07 13:00", "from tomorrow on"),
    ("2027-02-30 11:00", "no such date"),
    ("1448-09-10 11:00", "have to be Gregorian"),
    ("q", "can't be read"),
    ("", "can't be read"),
  )
  before = copy Fs.files
  refused = screen_after("t{text}\r")
  expect refused.contains(reason) and refused.contains("A time for A1")
  expect screen_after("t{text}\r{escape}") == review and Fs.files == before
}

test "no time can be typed for a visitor who might move, or is kept" {
  run_as_written()
  export(["A2 02-08 08:00", "A4 02-15 11:00"])
  screen = screen_after("{to_readme_review}{right.repeat(each(1, 2))}t")
  expect screen.contains("only for those who must move") and not screen.contains("A time for")
}

test "a typed time stops working if its day is closed" {
  run_as_written()
  export(["A1 02-15 08:00"])
  screen =
    screen_after("{to_readme_review}t2027-02-17 13:07\r{entering(:closed_days, "2027-02-17")}")
  expect screen.contains("Times given out that no longer work: 1")
  expect screen.contains("Mon 15 Feb 10:00")
}

test "a typed time that can't be written is reported, and isn't given" {
  run_as_written()
  export(["A1 02-15 08:00"])
  expect session(to_readme_review) == 0

  room = replace(edit Fs.free_bytes, 0)
  screen = screen_after("t2027-02-17 13:07\r")
  expect Stdout.out.contains("Not written") and screen.contains("It isn't given")
  expect screen.contains("Mon 15 Feb 10:00") and not screen.contains("held")

  Fs.free_bytes = room
  expect reopen().contains("Mon 15 Feb 10:00") and not Stdout.out.contains("held")
}

test "whichever call to the disk fails, a typed time is held just if changes.csv has it" {
  run_as_written()
  export(["A1 02-15 08:00"])
  expect session("{to_readme_review}5 {down}{down} 6ny") == 0

  // The last of these comes after all of the run's calls.
  calls_before_failure = each(0..=90)
  Fs.failing_calls = [calls_before_failure]
  try_session("t2027-02-17 13:07\r")
  expect calls_before_failure < 90 or not Fs.failing_calls.is_empty()
  Fs.failing_calls = []

  if written_times() == ["A1 02-17 13:07"] {
    expect reopen().contains("Wed 17 Feb 13:07 held") and review_count("Notices due") == 1
  } else {
    expect written_times() == ["A1 02-15 10:00"] and calls_before_failure < 90
    expect reopen().contains("Mon 15 Feb 10:00 held") and review_count("Notices due") == 0
  }
}

test "if only the final files can't be written, the wizard says that a typed time was given" {
  run_as_written()
  export(["A1 02-15 08:00"])
  expect session("{to_readme_review}5 {down}{down} ") == 0

  Fs.failing_calls = [each(0..=90)]
  var screen = ""
  with Stdin = FakeStdin { input: [], stays_open: true } {
    screen = screen_after("t2027-02-17 13:07\r")
  }

  is_given = file("changes.csv") is not none
  expect screen.contains("A1 now has") == is_given
  if is_given and file("notices.txt") is none { expect screen.contains("Not all written") }
}

test "a typed time doesn't outrank a standby that was written before a mistaken announcement" {
  run_as_written()
  export(["A1 02-15 08:00", "A2 02-08 08:00", "A3 02-08 08:00"])
  expect session("{to_readme_review}w5{down} 4t2027-02-08 10:00\r") == 0
  expect written_times() == ["A1 02-08 10:00", "A2 keep", "A3 keep"]

  expect session("5 ") == 0 and reopen().contains("no longer work: 1") and session("w") == 0
  expect written_times() == ["A1 02-15 10:00", "A2 02-08 10:00", "A3 02-08 10:00"]
}

test "Ctrl-Q and Ctrl-C quit from the field for a time, and give nothing" {
  run_as_written()
  (key, code) = each(("\x11", 0), ("\x03", 130))
  Stdin.after(1s, "{to_review}t2027-02-17 13:07{key}")
  expect run_wizard() == code and io.list_names("work") == ["plan.json"]
  expect reopen().contains("Mon 15 Feb 10:00")
}
