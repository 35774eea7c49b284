import ./fixtures { booked, day, slot }
import ./keystrokes { clear, down, entering, right, to_review }
import ./wizard { Wizard }

// There's one counter. These keys are pressed in the review, and then the files are written.
fn written(times: [Str], keys: Str = "") -> Wizard {
  var wizard = Wizard.new(times)
  wizard.press("{to_review}{keys}w")
  wizard
}

test "on a day that has begun, a row that has grown or has a new start comes after the others" {
  var wizard = written(["02-15 10:00", "02-15 10:45"])
  var rows = wizard.rows()
  (start, minutes, outcome) =
    each(("10:00", 45, "kept"), ("10:00", 46, "18 Feb 10:00"), ("10:30", 30, "18 Feb 10:30"))
  rows[0].booked = slot("02-15 {start}", minutes)
  wizard.restart("02-17", rows)
  expect wizard.outcomes() == ["A1 {outcome}", "A2 kept"]
}

test "on a day that has begun, the given time of a row that has grown comes after the others" {
  var wizard = written(["02-15 08:00", "02-15 08:00"])
  var rows = wizard.rows()
  rows[0].booked = slot("02-15 08:00", 40)
  wizard.restart("02-17", rows)
  expect wizard.outcomes() == ["A1 18 Feb 10:00", "A2 15 Feb 10:30"]
}

test "a row that's back after a gap doesn't take its past time from whoever was given it since" {
  var wizard = written(["02-15 08:00"])
  rows = booked(["02-15 08:00", "02-15 08:00"])
  wizard.restart("01-10", rows[1..])
  wizard.press("w")
  wizard.restart("02-17", rows)
  expect wizard.outcomes() == ["A1 18 Feb 10:00", "A2 15 Feb 10:00"]
}

test "a time that has passed isn't lost to another row that turns out to be the same visitor's" {
  var wizard = written([], entering(:counters, "2"))
  var rows = booked([each("02-15 10:00", "02-15 08:00"), "02-15 08:00"])
  rows[1].contact = "0500000001"
  wizard.restart("01-07", rows[each(0, 1)..])
  wizard.press("w")

  (rows[0].name, rows[0].contact) = ("Visitor 2", "0500000001")
  wizard.restart("02-17", rows)
  expect wizard.outcomes() == ["A1 18 Feb 10:00", "A2 15 Feb 10:00"]

  wizard.press(down)
  expect wizard.shows("overlaps their other time") == (rows[0].booked == slot("02-15 10:00"))
}

test "once their day begins, one who might move isn't put back under the dates that moved them" {
  var wizard = written(["02-08 14:15", "02-08 14:00"])
  wizard.restart("02-08", wizard.rows()[1..])
  wizard.press(right)
  expect wizard.shows("Mon 8 Feb to Mon 8 Mar 0 1 0 too late to put back")
  expect wizard.shows("Tue 9 Feb to Tue 9 Mar 1 0 0 stays as booked")
}

test "one whom the last writing kept can have a canceled counter if the announcement is corrected" {
  var wizard = written(["02-08 14:15", "02-08 14:00"], "w5{down} ")
  wizard.restart("02-08", wizard.rows()[1..])
  wizard.press("5 ")
  expect wizard.outcomes() == ["A2 kept"]
}

test "a new order that has been written moves nobody under dates that come later" {
  var wizard = written(["02-15 11:00", "02-15 11:00"], "5 ")
  wizard.restart("02-17", wizard.rows().reversed())
  wizard.press("w5{down} w")
  expect wizard.outcomes() == ["A2 15 Feb 11:30", "A1 kept"]

  wizard.app.cursor = day("03-10")
  wizard.press("1l4")
  expect wizard.shows("Tue 9 Feb to Wed 10 Mar") and wizard.shows("Must move 1 Might move 0 Keep 1")
}

test "a past day that's no longer closed has its bookings back, in the order that was written" {
  var wizard = written(["02-15 11:00", "02-15 11:00"], entering(:closed_days, "2027-02-15"))
  rows = wizard.rows()
  wizard.restart("02-17", each(rows, rows.reversed()))
  wizard.press(entering(:closed_days, ""))
  expect wizard.outcomes().sorted() == ["A1 kept", "A2 16 Feb 11:30"]
}

test "someone who came early is put back by more counters, but not by the export" {
  var wizard = written(["02-15 11:00", "02-15 11:00"], "t2027-01-20 09:00\r")
  wizard.restart("01-25", wizard.rows()[1..])
  wizard.press(entering(:hours, "10:00-16:00"))
  expect wizard.outcomes() == ["A2 20 Jan 09:00"]

  wizard.press(entering(:counters, "2"))
  expect wizard.outcomes() == ["A2 kept"]
}

test "a cancellation does put someone back if their past given time is on a closed day" {
  var wizard = written(["02-15 11:00", "02-15 11:00"], "t2027-01-20 09:00\r")
  wizard.restart("01-25", wizard.rows()[1..])
  wizard.press("{each("", "w")}{entering(:closed_days, "2027-01-20")}")
  expect wizard.outcomes() == ["A2 kept"]
}
