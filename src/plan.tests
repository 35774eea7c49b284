import ./fixtures { booked, ministry, month, slot }

fn tested(times: [Str], counters: Size = 1) -> Plan {
  months = [month("02-08", "03-08"), month("02-08", "03-09"), month("02-09", "03-09")]
  Plan.new(ministry(counters), months, booked(times))
}

fn verdicts(plan: Plan) -> List<Verdict> { plan.entries.map(entry => entry.verdict()) }

fn obstacles(plan: Plan, index: Size) -> List<Obstacle?> {
  List.filled_by(plan.months.size, possibility => plan.obstacle(plan.entries[index], possibility))
}

test "those that must move are told apart from those that might" {
  plan = tested(["02-07 08:00", "02-08 08:00", "02-08 11:00", "02-09 08:00", "03-09 11:00"])
  expect verdicts(plan) == [:keep, :might_move, :keep, :must_move, :might_move]
  expect obstacles(plan, 1) == [:outside_hours, :outside_hours, none]
  expect obstacles(plan, 4) == [:eid, none, none]
}

test "an appointment that fails for a different reason under each possibility must move" {
  plan = tested(["03-09 08:00"])
  expect verdicts(plan) == [:must_move]
    and obstacles(plan, 0) == [:eid, :outside_hours, :outside_hours]
}

test "an appointment may touch a break or closing time, but not overlap it by a minute" {
  expect verdicts(tested([each("02-15 11:30", "02-15 12:30", "02-15 14:30")])) == [:keep]
  expect obstacles(tested([each("02-15 11:31", "02-15 12:29")]), 0)[0] == :prayer_break
  expect obstacles(tested(["02-15 14:31"]), 0)[0] == :outside_hours
}

test "the first in the file keep the counters, and one that has to move takes none" {
  plan =
    tested(["02-15 09:45", "02-15 10:00", "02-15 10:10", "02-15 10:29", "02-15 10:30"], counters: 2)
  expect verdicts(plan) == [:must_move, :keep, :keep, :must_move, :keep]
  expect obstacles(plan, 3)[0] == :counters_full
}

test "with no counters, everything must move" {
  expect verdicts(tested(["02-15 11:00"], counters: 0)) == [:must_move]
}

test "a replacement has to work under every possibility" {
  var plan = tested(["02-09 08:00"])
  expect not plan.try_replacement(0, slot("02-08 08:00"))  // only if Ramadan begins on the 9th
  expect not plan.try_replacement(0, slot("02-08 14:30"))  // only if it begins on the 8th
  expect not plan.try_replacement(0, slot("03-09 11:00"))  // Eid, if it ends on the 8th
  expect plan.entries[0].outcome(0) == :unplaced

  expect plan.try_replacement(0, slot("02-08 11:00"))
  expect plan.entries[0].outcome(each(0..3)) == :moved(slot("02-08 11:00"))
}

test "a replacement can't take a counter that someone might keep, or has been offered" {
  var plan = tested(["02-08 11:00", "02-09 08:00", "02-09 08:30"])
  expect not plan.try_replacement(1, slot("02-08 11:29"))
  expect plan.try_replacement(1, slot("02-08 11:30"))
  expect not plan.try_replacement(2, slot("02-08 11:30"))
}

test "a replacement is as long as the booking, and is given once" {
  var plan = tested(["02-09 08:00"])
  expect not plan.try_replacement(0, slot("02-09 10:00", minutes: 20))
  expect plan.try_replacement(0, slot("02-09 10:00"))
  expect not plan.try_replacement(0, slot("02-09 11:00"))
}

test "an appointment that might move goes to its replacement only where it can't stay" {
  var plan = tested(["02-08 08:00"])
  expect plan.try_replacement(0, slot("02-08 10:00"))
  expect plan.entries[0].visit(0) == slot("02-08 10:00")
    and plan.entries[0].visit(2) == slot("02-08 08:00")
}

test "a replacement that's withdrawn frees its own counter, and no other" {
  var plan = tested(["02-09 08:00", "02-09 08:00", "02-09 08:00", "02-09 10:00"], counters: 2)
  expect plan.try_replacement(0, slot("02-09 10:00"))
  for index in [0, 0, 3] { plan.withdraw(index) }
  expect plan.entries[0].outcome(0) == :unplaced and plan.entries[3].outcome(0) == :kept
  expect plan.try_replacement(1, slot("02-09 10:00"))
  expect not plan.try_replacement(2, slot("02-09 10:29"))
}
