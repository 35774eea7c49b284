import ./fixtures { booked, day, slot }

// An appointment for 15 February at 08:00, under two possibilities.
fn entry(stays: [Bool], replacement: Slot? = none) -> Entry {
  Entry { appointment: booked(["02-15 08:00"])[0], stays: copy stays, replacement }
}

// No two of these have the same news.
fn each_news() -> List<Entry> {
  [
    entry([true, true]),
    entry([false, false]),
    entry([false, false], slot("02-15 10:00")),
    entry([false, false], slot("02-15 10:05")),
    entry([false, false], slot("02-16 10:00")),
    entry([true, false]),
    entry([true, false], slot("02-15 10:00")),
  ]
}

fn after_telling(said: Entry) -> Told {
  var told = Told.new()
  told.record(Round { number: 1, day: day("01-07"), updates: [told.update_for(said)] })
  told
}

test "there are four kinds of news" {
  expect each_news().map(one => News.of(one).kind)
    == [:stands, :unplaced, :moved, :moved, :moved, :might_move, :might_move]
}

test "a notice is due when its kind or time is new, and having had none counts as `stands`" {
  (said, now) = (each(0..7), each(0..7))
  entries = each_news()
  expect after_telling(entries[said]).is_due(entries[now], day("01-07")) == (said != now)
  expect Told.new().is_due(entries[now], day("01-07")) == (now != 0)
}

test "a new length isn't news" {
  told = after_telling(entry([false, false], slot("02-15 10:00")))
  var shorter = entry([false, false], slot("02-15 10:00", 20))
  shorter.appointment.booked = slot("02-15 08:00", 20)
  expect not told.is_due(shorter, day("01-07"))
}

test "a notice is due until the booked, the planned and the told day have all passed" {
  (said, planned, last_day, next_day) = each(
    ("02-10 10:00", "02-11 10:00", "02-15", "02-16"),
    ("02-10 10:00", "02-17 10:00", "02-17", "02-18"),
    ("02-21 10:00", "02-17 10:00", "02-21", "02-22"),
  )
  told = after_telling(entry([false, false], slot(said)))
  now = entry([false, false], slot(planned))
  expect told.is_due(now, day(last_day)) and not told.is_due(now, day(next_day))
}

test "a new start has no last notice, and once that's written, nor has the old one" {
  first = entry([false, false], slot("02-15 10:00"))
  var told = after_telling(first), rebooked = first
  rebooked.appointment.booked = slot(each("02-15 08:05", "02-16 08:00"))
  expect told.last_to(rebooked.appointment) is none

  told.forget_rebooked([])
  told.forget_rebooked([first])
  expect told.last_to(first.appointment) is not none

  told.forget_rebooked([rebooked])
  expect told.last_to(first.appointment) is none
}
