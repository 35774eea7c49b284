// The limits that README.md lists.
import io
import ../keystrokes { entering, to_readme_review }
import ../main { reopen, review_count, session, session_on }
import ./disk { export, file, has_in_file, sent_in }

with main

// A1 is booked for 15 February at 08:00, before the office opens in Ramadan.
const early_booking = "id,name,contact,date,time,minutes\nA1,Noura,0500000001,2027-02-15,08:00,30\n"

test "a round's sheet puts an apostrophe before a phone number, and its text doesn't" {
  run_as_written()
  Fs.write_file("bookings.csv", early_booking)
  expect session("{to_readme_review}6ny") == 0 and has_in_file("round-1.csv", "'0500000001")
  expect has_in_file("round-1.txt", "0500000001") and not has_in_file("round-1.txt", "'0500000001")
}

test "a corrected contact gets no notice" {
  run_as_written()
  Fs.write_file("bookings.csv", early_booking)
  expect session("{to_readme_review}6ny") == 0

  Fs.write_file("bookings.csv", early_booking.replace("0500000001", "0500000002"))
  expect reopen().contains("Mon 15 Feb 10:00 held") and review_count("Notices due") == 0
  expect session("w") == 0 and has_in_file("changes.csv", "0500000002")
}

test "someone who is left unplaced once all their days have passed gets no notice" {
  run_as_written()
  Fs.write_file("bookings.csv", early_booking.replace("02-15,08:00", "03-07,11:00"))
  expect session("{to_readme_review}w") == 0
    and session_on("03-14", entering(:closed_days, "2027-03-07")) == 0
  expect reopen().contains("Must move 1")
    and reopen().contains("No time found 1")
    and review_count("Notices due") == 0
}

test "a distant typed time that stops working isn't replaced once the booking's reach has passed" {
  run_as_written()
  Fs.write_file("bookings.csv", early_booking)
  expect session("{to_readme_review}t2027-03-28 08:00\r6ny") == 0
  expect session_on("03-20", entering(:closed_days, "2027-03-28")) == 0
    and reopen().contains("no longer work: 1")
  expect session("6ny") == 0 and sent_in(2) == ["A1 unplaced"]
}

test "a typed time that stops working leaves no notice due if the last round's time replaces it" {
  run_as_written()
  Fs.write_file("bookings.csv", early_booking)
  expect session("{to_readme_review}6ny4t2027-02-17 13:00\r{entering(:closed_days, "2027-02-17")}")
    == 0
  expect reopen().contains("Mon 15 Feb 10:00") and not reopen().contains("held")
  expect reopen().contains("no longer work: 1") and review_count("Notices due") == 0
}

test "a new booking takes a future time that a visitor has been told" {
  run_as_written()
  export(["A1 02-15 08:00", "A2 02-15 10:00"])
  expect session("{to_readme_review}6ny") == 0 and sent_in(1) == ["A1 moved 02-15 10:00"]

  export(["A1 02-15 08:00", "A2 02-15 10:00", "N1 02-15 10:00"])
  expect reopen().contains("no longer work: 1")
  expect session("6ny") == 0 and sent_in(2) == ["A1 moved 02-15 10:30"]
}

test "overlapping opening hours are accepted" {
  run_as_written()
  Fs.write_file("bookings.csv", early_booking)
  expect session("{to_readme_review}{entering(:hours, "10:00-15:00, 9:00-11:30")}") == 0
  expect reopen().contains("Mon 15 Feb 09:00")
}

test "a restored, older plan.json is believed, and the rounds since then keep their files" {
  run_as_written()
  Fs.write_file("bookings.csv", early_booking)
  expect session("{to_readme_review}6ny") == 0
  backup = io.read_text("work/plan.json")
  expect session("t2027-02-17 13:00\r6ny") == 0 and sent_in(2) == ["A1 moved 02-17 13:00"]
  second_round = (file("round-2.txt"), file("round-2.csv"))

  Fs.write_file("work/plan.json", backup)
  expect reopen().contains("Mon 15 Feb 10:00 held")
    and review_count("Notices due") == 0
    and not reopen().contains("given out")
  expect session("t2027-02-18 13:00\r6ny") == 0 and sent_in(3) == ["A1 moved 02-18 13:00"]
  expect (file("round-2.txt"), file("round-2.csv")) == second_round
}
