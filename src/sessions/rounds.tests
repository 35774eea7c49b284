// Rounds of notices, including those that fail or are cut short.
import io
import ../app { App }
import ../appointments
import ../fixtures
import ../folder { Saved }
import ../keystrokes { down, entering, escape, to_readme_review, to_review }
import ../main { review_count, run_wizard, session, session_on, try_session }
import ./disk { export, file, has_in_file, sent_in }

with main

fn export_four() {
  export(["A1 02-15 08:00", "A2 02-08 08:00", "A3 03-09 11:00", "A4 02-15 11:00"])
}

const first_round: List<Text> = [
  "A2 might move 02-08 10:00",
  "A1 moved 02-15 10:00",
  "A3 might move 03-15 11:00",
]

// Issues the first round, and the second once 8 February has been announced.
fn issue_two_rounds() {
  export_four()
  expect session("{to_readme_review}6ny") == 0 and Stdout.out.contains("Wrote round-1.txt")
  expect session_on("02-07", "5 6ny") == 0 and sent_in(2) == ["A2 moved 02-08 10:00"]
}

// After the first round was cut short, its notices are in its files or still due, and never both.
fn expect_one_round() {
  text = file("round-1.txt")
  expect review_count("Notices due") == if text is none { 3 } else { 0 }
  expect sent_in(1) == if text is none { [] } else { first_round }

  expect session("6ny") == 0 and review_count("Notices due") == 0
  expect sent_in(1) == first_round and file("round-1.txt")?.count("Your appointment") == 3
  expect (text is none or file("round-1.txt") == text) and file("round-2.txt") is none
}

test "a round tells those who are due, once, and long before the announcements" {
  run_as_written()
  export_four()
  expect session("{to_readme_review}6n{escape}") == 0 and review_count("Notices due") == 3
  expect io.list_names("work") == ["plan.json"]

  expect session("6nyny") == 0 and sent_in(1) == first_round
  expect io.list_names("work") == ["changes.csv", "plan.json", "round-1.csv", "round-1.txt"]
  expect file("round-1.txt")?.count("Your appointment") == 3

  before = copy Fs.files
  expect review_count("Notices due") == 0
    and session("6n") == 0
    and Stdout.out.contains("Nothing is due")
  expect session("6ny") == 0 and Fs.files == before
}

test "each later round has only what has changed" {
  run_as_written()
  issue_two_rounds()
  names = ["round-1.txt", "round-1.csv", "round-2.txt", "round-2.csv"]
  earlier = names.map(name => file(name))

  expect session_on("03-08", "5{down.repeat(3)} 6ny") == 0 and sent_in(3) == ["A3 stands"]
  expect has_in_file("round-3.txt", "Monday 15 March 2027 at 11:00, is withdrawn")
  expect ["A1", "A2", "A3"].all(id => has_in_file("notices.txt", "Your appointment {id}"))
  expect names.map(name => file(name)) == earlier
}

test "a visitor who was told to move stays moved when the announcement is corrected" {
  run_as_written()
  issue_two_rounds()
  expect session("5{down} ") == 0 and review_count("Notices due") == 1
  expect Stdout.out.contains("Mon 8 Feb 10:00 held")
    and Stdout.out.contains("given up: told to move")
  expect session("6ny") == 0 and sent_in(3) == ["A3 stands"]
}

test "what a visitor was told outlasts a gap in the export, and a later notice withdraws it" {
  run_as_written()
  export(["C1 02-22 08:00"])
  expect session("{to_readme_review}6ny") == 0 and sent_in(1) == ["C1 moved 02-22 10:00"]

  export([])
  expect review_count("Notices due") == 0 and session("w") == 0
  export(["C1 02-22 08:00"])
  expect review_count("Notices due") == 0

  expect session(entering(:closed_days, "2027-02-22")) == 0 and review_count("Notices due") == 1
  expect session("w") == 0 and review_count("Notices due") == 1
  expect session("6ny") == 0 and sent_in(2) == ["C1 moved 02-23 10:00"]
  expect has_in_file("round-2.csv", "10:00,moved,2027-02-22,10:00,")
  expect has_in_file("round-2.txt", "Monday 22 February 2027 at 10:00, is withdrawn")
}

test "a late round leaves out what's over, and asks those who may have missed their time to call" {
  run_as_written()
  export(["E1 02-15 08:00", "E2 03-08 11:00"])
  expect session("{to_readme_review}{entering(:closed_days, "2027-03-07 to 2027-03-08")}w") == 0
  expect session_on("03-06", "6ny") == 0 and sent_in(1) == ["E2 moved 03-04 11:00"]
  expect has_in_file("round-1.txt", "If you missed it, please contact us.")
}

test "a round never replaces a file, or uses a number twice" {
  run_as_written()
  export_four()
  own = each("round-1.csv", "round-1.txt")
  Fs.write_file("work/{own}", "the cleaners' rota")
  expect session("{to_readme_review}6ny") == 0 and sent_in(2) == first_round
  expect file(own) == "the cleaners' rota"

  for name in [own, "round-2.csv", "round-2.txt"] { io.remove("work/{name}") }
  expect session_on("02-07", "5 6ny") == 0 and sent_in(3) == ["A2 moved 02-08 10:00"]
}

test "Ctrl-Q and Ctrl-C quit from the question about a round, and issue nothing" {
  run_as_written()
  (key, code) = each(("\x11", 0), ("\x03", 130))
  Stdin.after(1s, "{to_review}6n{key}")
  expect run_wizard() == code and io.list_names("work") == ["plan.json"]
}

test "a round that can't be written is reported, and its notices are still due" {
  run_as_written()
  export_four()
  expect session(to_readme_review) == 0

  room = replace(edit Fs.free_bytes, 0)
  _ = session("6ny")
  expect Stdout.out.contains("Not written") and io.list_names("work") == ["plan.json"]
  expect review_count("Notices due") == 3

  Fs.free_bytes = room
  expect review_count("Notices due") == 3 and session("6ny") == 0 and sent_in(1) == first_round
}

test "whichever call to the disk fails, each notice is told once" {
  run_as_written()
  export_four()
  expect session(to_readme_review) == 0

  // The last of these comes after all of the run's calls.
  calls_before_failure = each(0..=130)
  Fs.failing_calls = [calls_before_failure]
  try_session(each("6ny", "6nyny"))
  expect calls_before_failure < 130 or not Fs.failing_calls.is_empty()
  Fs.failing_calls = []
  expect_one_round()
}

test "whenever the wizard is killed or the power is cut, each notice is told once" {
  run_as_written()
  export_four()
  expect session(to_readme_review) == 0

  changes_before_cut = each(0..=40)
  if each(true, false) {
    Fs.snapshot_at = changes_before_cut
    expect session("6ny") == 0 and (changes_before_cut < 40 or not Fs.has_snapshot())
    with Fs, Disk, FileInfo, FileControl = Fs.at_snapshot() { expect_one_round() }
  } else {
    Fs.power_loss_after = changes_before_cut
    try_session("6ny")
    Disk.restart(each(0..4))
    expect_one_round()
  }
}

test "a file that appears after a crash isn't taken for the round's" {
  run_as_written()
  export_four()
  expect session(to_readme_review) == 0

  saved = folder.load("work")
  app = App.new(
    appointments.parse(io.read_text("bookings.csv")),
    saved.setup,
    saved.history,
    fixtures.day("01-07"),
  )
  folder.save("work", Saved { ..saved, unfinished: Frozen.of(app.next_round(1)) })
  Fs.write_file("work/round-1.txt", "the cleaners' rota")
  expect review_count("Notices due") == 3 and session("6ny") == 0 and sent_in(2) == first_round
  expect file("round-1.txt") == "the cleaners' rota" and file("round-1.csv") is none
}
