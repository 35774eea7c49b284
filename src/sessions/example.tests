// The example in README.md, key for key. If this has to change, so does that.
import csv
import io
import ../keystrokes { down, left, right }
import ../main { reopen, review_count, session, session_on }
import ./disk { file, has_in_file, sent_in }

const sample: [u8] = embed "../../sample.csv"

with main

// How many of a round's notices are `moved`, `unplaced`, `might move` and `stands`.
fn kinds_in(round: Int) -> List<Size> {
  ["moved", "unplaced", "might move", "stands"].map(
    kind => sent_in(round).count(notice => notice.contains(kind))
  )
}

test "README.md's example runs as shown" {
  run_as_written()
  Fs.write_file("bookings.csv", sample)
  expect session("f{right}f{down.repeat(4)}{left}l{right}l{right}l\r{"\r".repeat(7 + 4)}") == 0
  review = reopen()
  for tab in ["Must move 12", "Might move 8", "Keep 12", "No time found 0"] {
    expect review.contains(tab)
  }

  expect review.contains("Mon 8 Feb 11:45") and review_count("Notices due") == 20

  expect session("6ny") == 0 and kinds_in(1) == [12, 0, 8, 0]
  expect io.list_names("work") == ["changes.csv", "plan.json", "round-1.csv", "round-1.txt"]
  expect has_in_file(
    "round-1.txt",
    "Your appointment R-1003 on Monday 8 February 2027 at 08:00 might move. That depends on the "
      + "announcement of Ramadan's dates, and we'll write again. Your standby time is Monday "
      + "8 February 2027 at 10:00.",
  )

  expect session_on("02-07", "5 6ny") == 0 and kinds_in(2) == [4, 0, 0, 2]
  expect sent_in(2).has("R-1003 moved 02-08 10:00")

  expect session_on("03-08", "5{down}{down} 6ny") == 0 and kinds_in(3) == [2, 0, 0, 0]
  schedule = csv.rows(io.read_text("work/schedule.csv"), ',')[1..]
  expect ["kept", "moved", "unplaced"].map(status => schedule.count(row => row[6] == status))
    == [14, 18, 0]
  expect file("notices.txt")?.count("Your appointment") == 20
}
