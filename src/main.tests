import ./fixtures
import ./keystrokes { down, entering, escape, right, to_readme_review, to_review, typing }
import ./sessions/disk {
  export, export_three_at_eleven, file, has_in_file, has_row, sent_in, try_each_version,
  written_times,
}

with main

fn export_six() {
  export([
    "A1 02-15 11:00", "A2 02-15 11:00", "A3 02-15 08:00", "A4 02-15 08:00", "A5 02-18 11:00",
    "A6 02-18 11:00",
  ])
}

const first_five: List<Text> = ["A1 keep", "A2 keep", "A3 02-15 10:00", "A4 02-15 10:00", "A5 keep"]

test "cutting the counters moves nobody who has been served, and nor does restoring them" {
  run_as_written()
  export_six()
  expect session("{to_review}w") == 0

  write_with_counters("02-17", 1)
  expect written_times() == first_five + ["A6 02-18 11:30"]

  write_with_counters("02-21", 2)
  expect written_times() == first_five + ["A6 02-18 11:30"]
}

test "cutting the counters moves nobody who comes on that same day" {
  run_as_written()
  export_six()
  expect session("{to_review}w") == 0

  write_with_counters("02-18", 1)
  expect written_times() == first_five + ["A6 keep"]
}

test "a first writing that fails leaves past days open to a change of hours" {
  run_as_written()
  export(["A1 02-15 11:00", "A2 02-15 11:00"])
  expect session(to_review) == 0
  io.make_folders("work/changes.csv")
  expect session("w") == 0 and Stdout.out.contains("Not written")

  expect session_on("02-17", typing(:counters, "1")) == 0
  expect session("") == 0 and Stdout.out.contains("Must move 1")
}

fn export_four() {
  export(["A1 02-15 08:00", "A2 02-08 08:00", "A3 03-09 11:00", "A4 02-15 11:00"])
}

const first_round: List<Text> = [
  "A2 might move 02-08 10:00",
  "A1 moved 02-15 10:00",
  "A3 might move 03-15 11:00",
]

test "a round tells those who are due, once, and long before the announcements" {
  run_as_written()
  export_four()
  expect session("{to_readme_review}6n{escape}") == 0 and review_count("Notices due") == 3
  expect io.list_names("work") == ["plan.json"]

  expect session("6nyny") == 0 and sent_in(1) == first_round
  expect io.list_names("work") == ["changes.csv", "plan.json", "round-1.csv", "round-1.txt"]
  expect file("round-1.txt")?.count("Your appointment") == 3

  before = copy Fs.files
  expect review_count("Notices due") == 0
    and session("6n") == 0
    and Stdout.out.contains("Nothing is due")
  expect session("6ny") == 0 and Fs.files == before
}

// Issues the first round, and the second once 8 February has been announced.
fn issue_two_rounds() {
  export_four()
  expect session("{to_readme_review}6ny") == 0 and Stdout.out.contains("Wrote round-1.txt")
  expect session_on("02-07", "5 6ny") == 0 and sent_in(2) == ["A2 moved 02-08 10:00"]
}

test "each later round has only what has changed" {
  run_as_written()
  issue_two_rounds()
  names = ["round-1.txt", "round-1.csv", "round-2.txt", "round-2.csv"]
  earlier = names.map(name => file(name))

  expect session_on("03-08", "5{down.repeat(3)} 6ny") == 0 and sent_in(3) == ["A3 stands"]
  expect has_in_file("round-3.txt", "Monday 15 March 2027 at 11:00, is withdrawn")
  expect ["A1", "A2", "A3"].all(id => has_in_file("notices.txt", "Your appointment {id}"))
  expect names.map(name => file(name)) == earlier
}

test "what a visitor was told outlasts a gap in the export, and a later notice withdraws it" {
  run_as_written()
  export(["C1 02-22 08:00"])
  expect session("{to_readme_review}6ny") == 0 and sent_in(1) == ["C1 moved 02-22 10:00"]

  export([])
  expect review_count("Notices due") == 0 and session("w") == 0
  export(["C1 02-22 08:00"])
  expect review_count("Notices due") == 0

  expect session(entering(:closed_days, "2027-02-22")) == 0 and review_count("Notices due") == 1
  expect session("w") == 0 and review_count("Notices due") == 1
  expect session("6ny") == 0 and sent_in(2) == ["C1 moved 02-23 10:00"]
  expect has_in_file("round-2.csv", "10:00,moved,2027-02-22,10:00,")
  expect has_in_file("round-2.txt", "Monday 22 February 2027 at 10:00, is withdrawn")
}

test "a late round leaves out what's over, and asks those who may have missed their time to call" {
  run_as_written()
  export(["E1 02-15 08:00", "E2 03-08 11:00"])
  expect session("{to_readme_review}{entering(:closed_days, "2027-03-07 to 2027-03-08")}w") == 0
  expect session_on("03-06", "6ny") == 0 and sent_in(1) == ["E2 moved 03-04 11:00"]
  expect has_in_file("round-1.txt", "If you missed it, please contact us.")
}

test "a round never replaces a file, or uses a number twice" {
  run_as_written()
  export_four()
  own = each("round-1.csv", "round-1.txt")
  Fs.write_file("work/{own}", "the cleaners' rota")
  expect session("{to_readme_review}6ny") == 0 and sent_in(2) == first_round
  expect file(own) == "the cleaners' rota"

  for name in [own, "round-2.csv", "round-2.txt"] { io.remove("work/{name}") }
  expect session_on("02-07", "5 6ny") == 0 and sent_in(3) == ["A2 moved 02-08 10:00"]
}

test "Ctrl-Q and Ctrl-C quit from the question about a round, and issue nothing" {
  run_as_written()
  (key, code) = each(("\x11", 0), ("\x03", 130))
  Stdin.after(1s, "{to_review}6n{key}")
  expect main() == code and io.list_names("work") == ["plan.json"]
}

test "a round that can't be written is reported, and its notices are still due" {
  run_as_written()
  export_four()
  expect session(to_readme_review) == 0

  room = replace(edit Fs.free_bytes, 0)
  _ = session("6ny")
  expect Stdout.out.contains("Not written") and io.list_names("work") == ["plan.json"]
  expect review_count("Notices due") == 3

  Fs.free_bytes = room
  expect review_count("Notices due") == 3 and session("6ny") == 0 and sent_in(1) == first_round
}

// After the first round was cut short, its notices are in its files or still due, and never both.
fn expect_one_round() {
  text = file("round-1.txt")
  expect review_count("Notices due") == if text is none { 3 } else { 0 }
  expect sent_in(1) == if text is none { [] } else { first_round }

  expect session("6ny") == 0 and review_count("Notices due") == 0
  expect sent_in(1) == first_round and file("round-1.txt")?.count("Your appointment") == 3
  expect (text is none or file("round-1.txt") == text) and file("round-2.txt") is none
}

test "whichever call to the disk fails, each notice is told once" {
  run_as_written()
  export_four()
  expect session(to_readme_review) == 0

  // The last of these comes after all of the run's calls.
  calls_before_failure = each(0..=130)
  Fs.failing_calls = [calls_before_failure]
  try_session(each("6ny", "6nyny"))
  expect calls_before_failure < 130 or not Fs.failing_calls.is_empty()
  Fs.failing_calls = []
  expect_one_round()
}

test "whenever the wizard is killed or the power is cut, each notice is told once" {
  run_as_written()
  export_four()
  expect session(to_readme_review) == 0

  changes_before_cut = each(0..=40)
  if each(true, false) {
    Fs.snapshot_at = changes_before_cut
    expect session("6ny") == 0 and (changes_before_cut < 40 or not Fs.has_snapshot())
    with Fs, Disk, FileInfo, FileControl = Fs.at_snapshot() { expect_one_round() }
  } else {
    Fs.power_loss_after = changes_before_cut
    try_session("6ny")
    Disk.restart(each(0..4))
    expect_one_round()
  }
}

test "a file that appears after a crash isn't taken for the round's" {
  run_as_written()
  export_four()
  expect session(to_readme_review) == 0

  saved = folder.load("work")
  app = App.new(
    appointments.parse(io.read_text("bookings.csv")),
    saved.setup,
    saved.history,
    fixtures.day("01-07"),
  )
  folder.save("work", Saved { ..saved, unfinished: Frozen.of(app.next_round(1)) })
  Fs.write_file("work/round-1.txt", "the cleaners' rota")
  expect review_count("Notices due") == 3 and session("6ny") == 0 and sent_in(2) == first_round
  expect file("round-1.txt") == "the cleaners' rota" and file("round-1.csv") is none
}

test "a visitor who was told to move stays moved when the announcement is corrected" {
  run_as_written()
  issue_two_rounds()
  expect session("5{down} ") == 0 and review_count("Notices due") == 1
  expect Stdout.out.contains("Mon 8 Feb 10:00 held")
    and Stdout.out.contains("given up: told to move")
  expect session("6ny") == 0 and sent_in(3) == ["A3 stands"]
}

test "a given-up booking's counter is free for others, and a new start is a new booking" {
  run_as_written()
  export(["B1 02-15 11:00", "B2 02-15 11:00", "B3 02-15 11:00"])
  expect session("{to_readme_review}6ny") == 0 and sent_in(1) == ["B3 moved 02-15 11:30"]

  export(["B2 02-15 11:00", "B3 02-15 11:00", "B4 02-15 11:00"])
  expect review_count("Notices due") == 0 and not Stdout.out.contains("given out")
  expect session("w") == 0 and written_times() == ["B2 keep", "B3 02-15 11:30", "B4 keep"]

  export(["B2 02-15 11:00", "B3 02-15 11:30", "B4 02-15 11:00"])
  expect review_count("Notices due") == 0
  expect session("w") == 0 and written_times() == ["B2 keep", "B3 keep", "B4 keep"]
}

test "a cancellation puts back a visitor whose move was written, but not told in a round" {
  run_as_written()
  export(["B1 02-15 11:00", "B2 02-15 11:00", "B3 02-15 11:00"])
  expect session("{to_readme_review}w") == 0

  export(["B2 02-15 11:00", "B3 02-15 11:00", "B4 02-15 11:00"])
  expect session("") == 0 and Stdout.out.contains("Moves given out that are now off: 1")
  expect session("w") == 0 and written_times() == ["B2 keep", "B3 keep", "B4 02-15 11:30"]
}

test "a visitor who was told `unplaced` gets a time by the usual search, even their own" {
  run_as_written()
  export(["D1 02-22 11:00"])
  expect session(
    "{to_readme_review}{entering(:reach, "0")}{entering(:closed_days, "2027-02-22")}6ny"
  ) == 0
  expect sent_in(1) == ["D1 unplaced"]

  (today, given, is_back_on) = each(("01-07", "02-22", true), ("02-23", "02-24", false))
  expect session_on(today, "{entering(:reach, "7")}{entering(:closed_days, "")}5 {down}{down} 6ny")
    == 0
  expect sent_in(2) == ["D1 moved {given} 11:00"]
  expect has_row("schedule.csv", "moved,2027-{given},11:00")
  for name in ["round-2.txt", "notices.txt"] {
    expect has_in_file(name, "is back on") == is_back_on
    expect has_in_file(name, "أُعيد تثبيت") == is_back_on
  }
}

test "a round after the wrong announcement frees no counter at the cost of a given time" {
  run_as_written()

  // The first two can stay only if Ramadan has begun, and the last only if they don't.
  export(["F1 02-08 14:15", "F2 02-08 14:15", "F3 02-08 14:00"])
  expect session("{to_readme_review}6ny") == 0
  expect written_times() == ["F1 02-08 13:45", "F2 02-08 13:45", "F3 02-08 13:15"]

  expect session_on("02-07", "5{down} 6ny") == 0
  expect sent_in(2) == ["F3 stands", "F1 moved 02-08 13:45", "F2 moved 02-08 13:45"]

  expect session("5 6ny") == 0 and sent_in(3) == ["F3 moved 02-08 13:15"]
  expect written_times() == ["F1 02-08 13:45", "F2 02-08 13:45", "F3 02-08 13:15"]
}

test "a round after the wrong announcement frees the counters that cost nobody a given time" {
  run_as_written()
  export(["F1 02-08 14:15", "F2 02-08 14:15", "F3 02-08 14:00", "F4 02-08 14:00", "F5 02-08 14:00"])
  expect session("{to_readme_review}6ny") == 0 and session_on("02-07", "5{down} 6ny") == 0
  expect session("5 w") == 0
  expect written_times()
    == ["F1 02-08 13:30", "F2 02-08 13:30", "F3 keep", "F4 keep", "F5 02-08 11:35"]
}

test "a typed time is written and held, and its notice falls due" {
  run_as_written()
  export(["A1 02-15 08:00"])
  screen = screen_after("{to_readme_review}t2027-02-17 13:07\r")
  expect screen.contains("A1 now has Wed 17 Feb 2027 at 13:07. Wrote changes.csv.")
  expect screen.contains("Wed 17 Feb 13:07 held") and reopen().contains("Wed 17 Feb 13:07 held")
  expect written_times() == ["A1 02-17 13:07"]
  expect io.list_names("work") == ["changes.csv", "plan.json"]
  expect review_count("Notices due") == 1
    and session("6ny") == 0
    and sent_in(1) == ["A1 moved 02-17 13:07"]
}

test "a typed time replaces a round's time, and outlasts the announcements" {
  run_as_written()
  export(["A1 02-15 08:00"])
  expect session("{to_readme_review}6ny") == 0 and sent_in(1) == ["A1 moved 02-15 10:00"]
  expect session("t2027-03-28 08:00\r6ny") == 0 and sent_in(2) == ["A1 moved 03-28 08:00"]
  expect has_in_file("round-2.txt", "Monday 15 February 2027 at 10:00, is withdrawn")

  expect session_on("03-10", "5{down} {down.repeat(3)} w") == 0 and review_count("Notices due") == 0
  expect has_row("changes.csv", "new_time,if 2027-02-09 to 2027-03-10")
  expect has_row("schedule.csv", "moved,2027-03-28,08:00")
  expect has_in_file("notices.txt", "has moved to Sunday 28 March 2027 at 08:00")

  // By now, Enter writes the final files too.
  expect session("t2029-06-04 09:01\r") == 0 and has_row("schedule.csv", "moved,2029-06-04,09:01")
  expect has_in_file("notices.txt", "has moved to Monday 4 June 2029 at 09:01")
}

test "a typed time places a visitor who was told `unplaced`" {
  run_as_written()
  export(["D1 02-22 11:00"])
  expect session(
    "{to_readme_review}{entering(:reach, "0")}{entering(:closed_days, "2027-02-22")}6ny"
  ) == 0
  expect sent_in(1) == ["D1 unplaced"]

  screen = screen_after("{right.repeat(3)}t2027-02-18 11:00\rt")
  expect screen.contains("No time found 0") and screen.contains("This list is empty")
  expect session("6ny") == 0 and sent_in(2) == ["D1 moved 02-18 11:00"]
}

test "another visitor's proposal makes way for a typed time" {
  run_as_written()
  export(["B1 02-15 08:00", "B2 02-15 08:00", "B3 02-15 08:00"])
  expect session("{to_readme_review}{down}{down}t2027-02-15 10:00\r") == 0
  expect written_times() == ["B1 02-15 10:00", "B2 02-15 10:30", "B3 02-15 10:00"]

  // They were written together, so with one counter the first in the file stays.
  expect session(typing(:counters, "1")) == 0 and session("w") == 0
  expect written_times() == ["B1 02-15 10:00", "B2 02-15 10:30", "B3 02-15 11:00"]
}

test "a visitor's own held time makes way for their typed one" {
  run_as_written()
  export(["B1 02-15 08:00", "B2 02-15 08:00"])
  expect session("{to_readme_review}w{down}t2027-02-15 10:10\r") == 0
  expect written_times() == ["B1 02-15 10:00", "B2 02-15 10:10"]
}

test "a typed time that can't be read or given is refused with its reason, and changes nothing" {
  run_as_written()
  export(["A1 02-15 08:00"])
  review = screen_after(to_readme_review)
  expect review.contains("Mon 15 Feb 10:00") and file("changes.csv") is none

  (text, reason) = each(
    ("2027-02-17 12:00", "during a prayer break"),
    ("2027-01-07 13:00", "from tomorrow on"),
    ("2027-02-30 11:00", "no such date"),
    ("1448-09-10 11:00", "have to be Gregorian"),
    ("q", "can't be read"),
    ("", "can't be read"),
  )
  before = copy Fs.files
  refused = screen_after("t{text}\r")
  expect refused.contains(reason) and refused.contains("A time for A1")
  expect screen_after("t{text}\r{escape}") == review and Fs.files == before
}

test "no time can be typed for a visitor who might move, or is kept" {
  run_as_written()
  export(["A2 02-08 08:00", "A4 02-15 11:00"])
  screen = screen_after("{to_readme_review}{right.repeat(each(1, 2))}t")
  expect screen.contains("only for those who must move") and not screen.contains("A time for")
}

test "a typed time stops working if its day is closed" {
  run_as_written()
  export(["A1 02-15 08:00"])
  screen =
    screen_after("{to_readme_review}t2027-02-17 13:07\r{entering(:closed_days, "2027-02-17")}")
  expect screen.contains("Times given out that no longer work: 1")
  expect screen.contains("Mon 15 Feb 10:00")
}

test "a typed time that can't be written is reported, and isn't given" {
  run_as_written()
  export(["A1 02-15 08:00"])
  expect session(to_readme_review) == 0

  room = replace(edit Fs.free_bytes, 0)
  screen = screen_after("t2027-02-17 13:07\r")
  expect Stdout.out.contains("Not written") and screen.contains("It isn't given")
  expect screen.contains("Mon 15 Feb 10:00") and not screen.contains("held")

  Fs.free_bytes = room
  expect reopen().contains("Mon 15 Feb 10:00") and not Stdout.out.contains("held")
}

test "whichever call to the disk fails, a typed time is held just if changes.csv has it" {
  run_as_written()
  export(["A1 02-15 08:00"])
  expect session("{to_readme_review}5 {down}{down} 6ny") == 0

  // The last of these comes after all of the run's calls.
  calls_before_failure = each(0..=90)
  Fs.failing_calls = [calls_before_failure]
  try_session("t2027-02-17 13:07\r")
  expect calls_before_failure < 90 or not Fs.failing_calls.is_empty()
  Fs.failing_calls = []

  if written_times() == ["A1 02-17 13:07"] {
    expect reopen().contains("Wed 17 Feb 13:07 held") and review_count("Notices due") == 1
  } else {
    expect written_times() == ["A1 02-15 10:00"] and calls_before_failure < 90
    expect reopen().contains("Mon 15 Feb 10:00 held") and review_count("Notices due") == 0
  }
}

test "if only the final files can't be written, the wizard says that a typed time was given" {
  run_as_written()
  export(["A1 02-15 08:00"])
  expect session("{to_readme_review}5 {down}{down} ") == 0

  Fs.failing_calls = [each(0..=90)]
  var screen = ""
  with Stdin = FakeStdin { input: [], stays_open: true } {
    screen = screen_after("t2027-02-17 13:07\r")
  }

  is_given = file("changes.csv") is not none
  expect screen.contains("A1 now has") == is_given
  if is_given and file("notices.txt") is none { expect screen.contains("Not all written") }
}

test "a typed time doesn't outrank a standby that was written before a mistaken announcement" {
  run_as_written()
  export(["A1 02-15 08:00", "A2 02-08 08:00", "A3 02-08 08:00"])
  expect session("{to_readme_review}w5{down} 4t2027-02-08 10:00\r") == 0
  expect written_times() == ["A1 02-08 10:00", "A2 keep", "A3 keep"]

  expect session("5 ") == 0 and reopen().contains("no longer work: 1") and session("w") == 0
  expect written_times() == ["A1 02-15 10:00", "A2 02-08 10:00", "A3 02-08 10:00"]
}

test "Ctrl-Q and Ctrl-C quit from the field for a time, and give nothing" {
  run_as_written()
  (key, code) = each(("\x11", 0), ("\x03", 130))
  Stdin.after(1s, "{to_review}t2027-02-17 13:07{key}")
  expect main() == code and io.list_names("work") == ["plan.json"]
  expect reopen().contains("Mon 15 Feb 10:00")
}

test "a cancellation puts nobody back at yesterday's booking, though its counter is free" {
  run_as_written()
  export_three_at_eleven()
  expect session("{to_readme_review}t2027-02-18 13:00\r") == 0
  has_order = try_each_version()

  has_newcomer = each(false, true)
  export(["N1 02-15 11:00", "A2 02-15 11:00", "A3 02-15 11:00"][Int(not has_newcomer)..])

  // Without the written order, all that's known of A3 is that it was moved.
  is_full = has_newcomer and has_order
  for keys in ["", "w"] {
    expect session_on("02-16", keys) == 0 and review_count("Notices due") == 1
    expect Stdout.out.contains("Must move 1") and Stdout.out.contains("Thu 18 Feb 13:00 held")
    expect Stdout.out.contains(
      if is_full { "every counter is taken" } else { "too late to put back" }
    )
    expect not Stdout.out.contains("given out")
  }

  times: List<Text> = ["N1 keep", "A2 keep", "A3 02-18 13:00"]
  expect written_times() == times[Int(not has_newcomer)..]
  expect session("6ny") == 0 and sent_in(1) == ["A3 moved 02-18 13:00"]
}

test "a cancellation doesn't put back someone whose given time has passed" {
  run_as_written()
  export_three_at_eleven()
  expect session("{to_readme_review}t2027-01-20 09:00\r") == 0
  _ = try_each_version()

  export(["A2 02-15 11:00", "A3 02-15 11:00"])
  for keys in ["", "w"] {
    expect session_on("01-25", keys) == 0 and reopen().contains("Must move 1")
    expect Stdout.out.contains("Wed 20 Jan 09:00 held")
  }
}

test "the export's order counts only until the day begins" {
  run_as_written()
  export_three_at_eleven()
  expect session("{to_readme_review}w") == 0
  _ = try_each_version()

  export(["A3 02-15 11:00", "A2 02-15 11:00", "A1 02-15 11:00"])
  (today, due, times) = each(
    ("02-17", 0, "A3 02-15 11:30, A2 keep, A1 keep"),
    ("02-15", 1, "A3 02-15 11:30, A2 keep, A1 keep"),
    ("02-14", 1, "A3 keep, A2 keep, A1 02-15 11:30"),
  )
  expect session_on(today, "") == 0
  for _ in 0..2 {
    expect review_count("Notices due") == due
      and session("w") == 0
      and written_times().join(", ") == times
  }
}

test "a walk-in takes no time from those who have been served" {
  run_as_written()
  export(["A1 02-15 08:00", "A2 02-15 08:00"])
  expect session("{to_readme_review}6ny") == 0
  _ = try_each_version()

  export(
    each(
      ["W1 02-15 10:20", "A1 02-15 08:00", "A2 02-15 08:00"],
      ["A1 02-15 08:00", "A2 02-15 08:00", "W1 02-15 10:20"],
    )
  )
  expect session_on("02-17", "6ny") == 0 and sent_in(2) == ["W1 moved 02-18 10:20"]
  expect written_times().sorted() == ["A1 02-15 10:00", "A2 02-15 10:00", "W1 02-18 10:20"]
}

test "neither a walk-in nor a row that has grown takes a kept booking that's past" {
  run_as_written()
  rows = ["A1 02-15 10:30", "A2 02-15 11:00", "A3 02-15 11:00"]
  export(rows)
  expect session("{to_readme_review}w") == 0
  _ = try_each_version()

  export(["W1 02-15 11:00", rows[0], rows[1], rows[2]])
  Fs.write_file("bookings.csv", io.read_text("bookings.csv").replace("10:30,30", "10:30,40"))
  knows_lengths = file("changes.csv") is not none
  expect session_on("02-17", "w") == 0
  expect written_times().join(", ")
    == if knows_lengths {
      "W1 02-18 11:00, A1 02-18 10:30, A2 keep, A3 keep"
    } else {
      "W1 02-18 11:00, A1 keep, A2 keep, A3 02-18 11:00"
    }
}

test "a move that was called off doesn't come back, on a day that's past" {
  run_as_written()
  export(["A1 03-08 10:00"])
  expect session("{to_readme_review}{entering(:closed_days, "2027-03-07 to 2027-03-08")}w") == 0
  expect written_times() == ["A1 03-04 10:00"]

  // An announcement that had no part in it makes no difference, even if it's withdrawn.
  toggle = each("", "5 4")
  expect session("{toggle}{entering(:closed_days, "")}w") == 0 and written_times() == ["A1 keep"]

  expect session_on("03-06", "{toggle}{entering(:hours, "11:00-15:00")}") == 0
  expect session("6ny") == 0 and sent_in(1) == ["A1 moved 03-08 11:00"]
}

test "a typed time that was called off doesn't come back, though its visitor gets a final notice" {
  run_as_written()
  export_three_at_eleven()
  expect session("{to_readme_review}t2027-01-20 09:00\r") == 0

  export(["A2 02-15 11:00", "A3 02-15 11:00"])
  expect session_on("01-10", "w") == 0 and written_times() == ["A2 keep", "A3 keep"]

  if each(true, false) {
    expect session_on("02-01", typing(:counters, "1")) == 0 and session("w") == 0
    expect written_times() == ["A2 keep", "A3 02-15 11:30"]
  } else {
    expect session("5 {down}{down} w") == 0
    expect has_in_file("notices.txt", "A3 on Monday 15 February 2027 at 11:00 stands")
  }
}

test "the time given for an earlier booking doesn't come back if the visitor returns to that" {
  run_as_written()
  export(["A1 02-15 08:00"])
  expect session("{to_readme_review}t2027-01-12 09:00\r") == 0

  export(["A1 02-16 11:00"])
  expect session_on("01-10", "w") == 0 and written_times() == ["A1 keep"]

  export(["A1 02-15 08:00"])
  expect session_on("01-20", "w") == 0 and written_times() == ["A1 02-15 10:00"]
}

test "a closed day doesn't bring back a standby that an announcement made needless" {
  run_as_written()
  export(["S1 03-09 11:00", "K1 03-15 11:00", "K2 03-15 11:00", "A1 02-15 08:00"])
  expect session("{to_readme_review}6ny") == 0 and sent_in(1).has("S1 might move 03-15 11:00")
  expect session_on("02-08", "5{down} 4t2027-03-15 11:00\r6ny") == 0
  expect sent_in(2) == ["A1 moved 03-15 11:00", "S1 stands"]
  _ = try_each_version()

  expect session_on("03-01", entering(:closed_days, "2027-03-09")) == 0
    and reopen().contains("Mon 15 Mar 11:00 held")
  expect not Stdout.out.contains("given out")
  expect session("6ny") == 0 and sent_in(3) == ["S1 moved 03-08 11:00"]
}

test "correcting or withdrawing an announcement brings back a standby that it made needless" {
  run_as_written()
  export(["S1 03-09 11:00"])
  expect session("{to_readme_review}6ny") == 0
  expect session_on("02-07", "5{down} 6ny") == 0 and sent_in(2) == ["S1 stands"]
  _ = try_each_version()

  screen = screen_after("{each("", "w")}5{each("", down)} 4{right}")
  expect screen.contains("Might move 1") and screen.contains("Mon 15 Mar 11:00 held")
}

test "a time on an earlier day is no standby, whether it was chosen or typed" {
  run_as_written()
  export(["A1 03-09 11:00", "A2 03-09 11:00", "A3 03-09 11:00"])
  (keys, given) = each(("w", "A3 03-08 11:00"), ("t2027-01-11 09:00\r", "A3 01-11 09:00"))
  expect session("{to_readme_review}{keys}") == 0 and written_times()[2] == given

  export(["A2 03-09 11:00", "A3 03-09 11:00"])
  expect session_on("01-10", "") == 0 and Stdout.out.contains("Might move 2")
  expect Stdout.out.contains("Times given out that no longer work: 1")
  expect session("6ny") == 0
  expect sent_in(1) == ["A2 might move 03-15 11:00", "A3 might move 03-15 11:00"]

  expect session_on("03-08", "5 {down}{down} 6ny") == 0
  expect sent_in(2) == ["A2 moved 03-15 11:00", "A3 moved 03-15 11:00"]
}

test "once an announcement is withdrawn, an earlier day is no standby unless it has begun" {
  run_as_written()
  export(["A1 03-09 11:00"])
  expect session("{to_readme_review}5{down}{down} w") == 0 and written_times() == ["A1 03-08 11:00"]

  (today, standby) = each(("03-07", "A1 03-15 11:00"), ("03-08", "A1 03-08 11:00"))
  expect session_on(today, "5{down}{down} w") == 0 and written_times()[0] == standby
}

// A1 is booked for 15 February at 08:00, before the office opens in Ramadan.
const early_booking = "id,name,contact,date,time,minutes\nA1,Noura,0500000001,2027-02-15,08:00,30\n"

test "a round's sheet puts an apostrophe before a phone number, and its text doesn't" {
  run_as_written()
  Fs.write_file("bookings.csv", early_booking)
  expect session("{to_readme_review}6ny") == 0 and has_in_file("round-1.csv", "'0500000001")
  expect has_in_file("round-1.txt", "0500000001") and not has_in_file("round-1.txt", "'0500000001")
}

test "a corrected contact gets no notice" {
  run_as_written()
  Fs.write_file("bookings.csv", early_booking)
  expect session("{to_readme_review}6ny") == 0

  Fs.write_file("bookings.csv", early_booking.replace("0500000001", "0500000002"))
  expect reopen().contains("Mon 15 Feb 10:00 held") and review_count("Notices due") == 0
  expect session("w") == 0 and has_in_file("changes.csv", "0500000002")
}

test "someone who is left unplaced once all their days have passed gets no notice" {
  run_as_written()
  Fs.write_file("bookings.csv", early_booking.replace("02-15,08:00", "03-07,11:00"))
  expect session("{to_readme_review}w") == 0
    and session_on("03-14", entering(:closed_days, "2027-03-07")) == 0
  expect reopen().contains("Must move 1")
    and reopen().contains("No time found 1")
    and review_count("Notices due") == 0
}

test "a distant typed time that stops working isn't replaced once the booking's reach has passed" {
  run_as_written()
  Fs.write_file("bookings.csv", early_booking)
  expect session("{to_readme_review}t2027-03-28 08:00\r6ny") == 0
  expect session_on("03-20", entering(:closed_days, "2027-03-28")) == 0
    and reopen().contains("no longer work: 1")
  expect session("6ny") == 0 and sent_in(2) == ["A1 unplaced"]
}

test "a typed time that stops working leaves no notice due if the last round's time replaces it" {
  run_as_written()
  Fs.write_file("bookings.csv", early_booking)
  expect session("{to_readme_review}6ny4t2027-02-17 13:00\r{entering(:closed_days, "2027-02-17")}")
    == 0
  expect reopen().contains("Mon 15 Feb 10:00") and not reopen().contains("held")
  expect reopen().contains("no longer work: 1") and review_count("Notices due") == 0
}

test "a new booking takes a future time that a visitor has been told" {
  run_as_written()
  export(["A1 02-15 08:00", "A2 02-15 10:00"])
  expect session("{to_readme_review}6ny") == 0 and sent_in(1) == ["A1 moved 02-15 10:00"]

  export(["A1 02-15 08:00", "A2 02-15 10:00", "N1 02-15 10:00"])
  expect reopen().contains("no longer work: 1")
  expect session("6ny") == 0 and sent_in(2) == ["A1 moved 02-15 10:30"]
}

test "overlapping opening hours are accepted" {
  run_as_written()
  Fs.write_file("bookings.csv", early_booking)
  expect session("{to_readme_review}{entering(:hours, "10:00-15:00, 9:00-11:30")}") == 0
  expect reopen().contains("Mon 15 Feb 09:00")
}

test "more counters put back someone whose typed time has passed, unless a round told them of it" {
  run_as_written()
  export_three_at_eleven()
  was_told = each(false, true)
  expect session("{to_readme_review}t2027-01-20 09:00\r{if was_told { "6ny" } else { "" }}") == 0
  expect session_on("01-25", typing(:counters, "3")) == 0
  if was_told {
    expect reopen().contains("Must move 1") and reopen().contains("Wed 20 Jan 09:00 held")
    expect not reopen().contains("given out")
  } else {
    expect reopen().contains("Keep 3") and reopen().contains("Moves given out that are now off: 1")
  }
}

test "a corrected row that overlaps its visitor's given time must move, even after its day" {
  run_as_written()
  Fs.write_file("bookings.csv", "{early_booking}A2,Omar,0500000002,2027-02-15,10:00,30")
  expect session("{to_readme_review}w") == 0 and written_times() == ["A1 02-15 10:00", "A2 keep"]

  Fs.write_file("bookings.csv", "{early_booking}A2,Noura,0500000001,2027-02-15,10:00,30")
  expect session_on("02-17", "") == 0 and reopen().contains("Mon 15 Feb 10:00 held")
  screen = screen_after(down)
  expect screen.contains("Must move 2") and screen.contains("Thu 18 Feb 10:00")
  expect screen.contains("For A2") and screen.contains("overlaps their other time")
  expect session("w") == 0 and written_times() == ["A1 02-15 10:00", "A2 02-18 10:00"]
}

test "a restored, older plan.json is believed, and the rounds since then keep their files" {
  run_as_written()
  Fs.write_file("bookings.csv", early_booking)
  expect session("{to_readme_review}6ny") == 0
  backup = io.read_text("work/plan.json")
  expect session("t2027-02-17 13:00\r6ny") == 0 and sent_in(2) == ["A1 moved 02-17 13:00"]
  second_round = (file("round-2.txt"), file("round-2.csv"))

  Fs.write_file("work/plan.json", backup)
  expect reopen().contains("Mon 15 Feb 10:00 held")
    and review_count("Notices due") == 0
    and not reopen().contains("given out")
  expect session("t2027-02-18 13:00\r6ny") == 0 and sent_in(3) == ["A1 moved 02-18 13:00"]
  expect (file("round-2.txt"), file("round-2.csv")) == second_round
}
