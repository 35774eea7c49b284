// Changes to the hours or the export once a day has begun.
import io
import ../keystrokes { down, to_readme_review, to_review, typing }
import ../main {
  bookings, reopen, review_count, screen_after, session, session_on, write_with_counters,
}
import ./disk { export, export_three_at_eleven, file, sent_in, try_each_version, written_times }

with main

fn export_six() {
  export([
    "A1 02-15 11:00", "A2 02-15 11:00", "A3 02-15 08:00", "A4 02-15 08:00", "A5 02-18 11:00",
    "A6 02-18 11:00",
  ])
}

const first_five: List<Text> = ["A1 keep", "A2 keep", "A3 02-15 10:00", "A4 02-15 10:00", "A5 keep"]

test "cutting the counters moves nobody who has been served, and nor does restoring them" {
  run_as_written()
  export_six()
  expect session("{to_review}w") == 0

  write_with_counters("02-17", 1)
  expect written_times() == first_five + ["A6 02-18 11:30"]

  write_with_counters("02-21", 2)
  expect written_times() == first_five + ["A6 02-18 11:30"]
}

test "cutting the counters moves nobody who comes on that same day" {
  run_as_written()
  export_six()
  expect session("{to_review}w") == 0

  write_with_counters("02-18", 1)
  expect written_times() == first_five + ["A6 keep"]
}

test "a first writing that fails leaves past days open to a change of hours" {
  run_as_written()
  export(["A1 02-15 11:00", "A2 02-15 11:00"])
  expect session(to_review) == 0
  io.make_folders("work/changes.csv")
  expect session("w") == 0 and Stdout.out.contains("Not written")

  expect session_on("02-17", typing(:counters, "1")) == 0
  expect session("") == 0 and Stdout.out.contains("Must move 1")
}

test "more counters put back someone whose typed time has passed, unless a round told them of it" {
  run_as_written()
  export_three_at_eleven()
  was_told = each(false, true)
  expect session("{to_readme_review}t2027-01-20 09:00\r{if was_told { "6ny" } else { "" }}") == 0
  expect session_on("01-25", typing(:counters, "3")) == 0
  if was_told {
    expect reopen().contains("Must move 1") and reopen().contains("Wed 20 Jan 09:00 held")
    expect not reopen().contains("given out")
  } else {
    expect reopen().contains("Keep 3") and reopen().contains("Moves given out that are now off: 1")
  }
}

test "a cancellation puts nobody back at yesterday's booking, though its counter is free" {
  run_as_written()
  export_three_at_eleven()
  expect session("{to_readme_review}t2027-02-18 13:00\r") == 0
  has_order = try_each_version()

  has_newcomer = each(false, true)
  export(["N1 02-15 11:00", "A2 02-15 11:00", "A3 02-15 11:00"][Int(not has_newcomer)..])

  // Without the written order, all that's known of A3 is that it was moved.
  is_full = has_newcomer and has_order
  for keys in ["", "w"] {
    expect session_on("02-16", keys) == 0 and review_count("Notices due") == 1
    expect Stdout.out.contains("Must move 1") and Stdout.out.contains("Thu 18 Feb 13:00 held")
    expect Stdout.out.contains(
      if is_full { "every counter is taken" } else { "too late to put back" }
    )
    expect not Stdout.out.contains("given out")
  }

  times: List<Text> = ["N1 keep", "A2 keep", "A3 02-18 13:00"]
  expect written_times() == times[Int(not has_newcomer)..]
  expect session("6ny") == 0 and sent_in(1) == ["A3 moved 02-18 13:00"]
}

test "a cancellation doesn't put back someone whose given time has passed" {
  run_as_written()
  export_three_at_eleven()
  expect session("{to_readme_review}t2027-01-20 09:00\r") == 0
  _ = try_each_version()

  export(["A2 02-15 11:00", "A3 02-15 11:00"])
  for keys in ["", "w"] {
    expect session_on("01-25", keys) == 0 and reopen().contains("Must move 1")
    expect Stdout.out.contains("Wed 20 Jan 09:00 held")
  }
}

test "the export's order counts only until the day begins" {
  run_as_written()
  export_three_at_eleven()
  expect session("{to_readme_review}w") == 0
  _ = try_each_version()

  export(["A3 02-15 11:00", "A2 02-15 11:00", "A1 02-15 11:00"])
  (today, due, times) = each(
    ("02-17", 0, "A3 02-15 11:30, A2 keep, A1 keep"),
    ("02-15", 1, "A3 02-15 11:30, A2 keep, A1 keep"),
    ("02-14", 1, "A3 keep, A2 keep, A1 02-15 11:30"),
  )
  expect session_on(today, "") == 0
  for _ in 0..2 {
    expect review_count("Notices due") == due
      and session("w") == 0
      and written_times().join(", ") == times
  }
}

test "a walk-in takes no time from those who have been served" {
  run_as_written()
  export(["A1 02-15 08:00", "A2 02-15 08:00"])
  expect session("{to_readme_review}6ny") == 0
  _ = try_each_version()

  export(
    each(
      ["W1 02-15 10:20", "A1 02-15 08:00", "A2 02-15 08:00"],
      ["A1 02-15 08:00", "A2 02-15 08:00", "W1 02-15 10:20"],
    )
  )
  expect session_on("02-17", "6ny") == 0 and sent_in(2) == ["W1 moved 02-18 10:20"]
  expect written_times().sorted() == ["A1 02-15 10:00", "A2 02-15 10:00", "W1 02-18 10:20"]
}

test "neither a walk-in nor a row that has grown takes a kept booking that's past" {
  run_as_written()
  rows = ["A1 02-15 10:30", "A2 02-15 11:00", "A3 02-15 11:00"]
  export(rows)
  expect session("{to_readme_review}w") == 0
  _ = try_each_version()

  export(["W1 02-15 11:00", rows[0], rows[1], rows[2]])
  Fs.write_file("bookings.csv", io.read_text("bookings.csv").replace("10:30,30", "10:30,40"))
  knows_lengths = file("changes.csv") is not none
  expect session_on("02-17", "w") == 0
  expect written_times().join(", ")
    == if knows_lengths {
      "W1 02-18 11:00, A1 02-18 10:30, A2 keep, A3 keep"
    } else {
      "W1 02-18 11:00, A1 keep, A2 keep, A3 02-18 11:00"
    }
}

test "a corrected row that overlaps its visitor's given time must move, even after its day" {
  run_as_written()
  two_visitors = bookings.replace("11:00", "10:00")
  Fs.write_file("bookings.csv", two_visitors)
  expect session("{to_readme_review}w") == 0 and written_times() == ["A1 02-15 10:00", "A2 keep"]

  Fs.write_file("bookings.csv", two_visitors.replace("Omar,0500000002", "Noura,0500000001"))
  expect session_on("02-17", "") == 0 and reopen().contains("Mon 15 Feb 10:00 held")
  screen = screen_after(down)
  expect screen.contains("Must move 2") and screen.contains("Thu 18 Feb 10:00")
  expect screen.contains("For A2") and screen.contains("overlaps their other time")
  expect session("w") == 0 and written_times() == ["A1 02-15 10:00", "A2 02-18 10:00"]
}
