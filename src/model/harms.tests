// What must never happen to a visitor. None of these tests asks the plain planner for an answer, so
// they can't share a mistake in the rules with it.
import csv
import time { Date }
import ../app { App }
import ../appointments { Appointment }
import ../dates { Dates, Month }
import ../documents
import ../history { History }
import ../plan { Entry, Plan }
import ../season { issue_round }
import ../slots { Slot }
import ./cases { Case, Holiday, Rota, Small, Tens }
import ./driver { Amendment, Call, Trial, Turn, corrected_slip, count_warned }
import ./real { date_of, real_plan }

test "whatever is announced, and whenever, a plan that was given out comes true" (
  case: Case,
  later: Tens,
) {
  draft = real_plan(case, case.possibilities(), -2, History.new())
  var history = History.new()
  history.record(draft, Dates {})
  for possibility, month in case.possibilities() {
    final = real_plan(case, [month], 3 * later, history)
    for i, entry in draft.entries {
      expect not history.offers.is_broken(final.entries[i], final.months)
      if entry.outcome(possibility) is not :unplaced {
        expect final.entries[i].outcome(0) == entry.outcome(possibility)
      }
    }
  }
}

// This goes by the sheets alone, as the visitors would.
test "after a round, whoever may yet come was last told what the plan says, and only once" (
  case: Case,
  turns: List<(Amendment, Turn)>,
) {
  var trial = Trial.new(each(case, case.crowded()))

  // By id, the booked date and time, and then the kind, new date and new time.
  var inbox = Map<Text, List<Text>>()
  for i, (amendment, turn) in turns.first_items(6) {
    trial.restart(amendment, new_id: 100 + i)
    trial.play(turn)
    if turn.skips_writing { continue }

    sent = if turn.is_round { documents.round_sheet(issue_round(edit trial.app)) } else { "id" }
    changes = csv.rows(trial.app.give_out().changes, ',')[1..]
    for row in changes {
      if inbox.get(row[0]) is not some(last) or last[..2] != row[4..6] {
        inbox[row[0]] = [row[4], row[5], "stands", "", ""]
      }
    }

    if not turn.is_round { continue }
    for row in csv.rows(sent, ',')[1..] {
      expect inbox[row[0]] != row[4..9]
      inbox[row[0]] = copy row[4..9]
    }

    expect trial.app.current().due.is_empty()
    for row in changes {
      last = inbox[row[0]]
      if max(row[4], max(row[7], last[3])) < "{trial.app.today}" { continue }
      verdict = last[2]
        .replace("stands", "keep")
        .replace("moved", "must move")
        .replace("unplaced", "must move")
      expect verdict == row[6] and last[3..] == row[7..9]
    }
  }
}

test "no announcements, slips, writings or rounds take away a time that a file has given" (
  case: Case,
  turns: List<Turn>,
) {
  (office, opening) = each((case, List<Turn>()), (case.staggered(), corrected_slip()))
  var app = Trial.new(office).app
  var written: List<Plan> = [app.current().plan]
  _ = app.give_out()
  for turn in opening + turns.first_items(12) {
    app.set_today(app.today.plus_days(turn.days_later) else panic("it's in 2027"))
    app.toggle_announced(turn.toggled.edge, date_of(turn.toggled.day))
    expect_times_of(written, app.current().plan)
    if turn.skips_writing { continue }

    supersede(edit written, app.current().plan)
    turn.write(edit app)
  }
}

test "no announcements, writings or rounds take away a typed time, and it costs nobody theirs" (
  case: Case,
  turns: List<Turn>,
  calls: List<Call>,
) {
  (office, opening) = each((case.crowded(), List<Turn>()), (case.staggered(), corrected_slip()))
  var app = Trial.new(office).app, written = List<Plan>()
  for step, turn in opening + turns.first_items(8) {
    if calls.get(step) is some(call) and call.answer(edit app) is some(caller) {
      _ = app.give_out()
      for edit earlier in written { earlier.withdraw(caller) }
      supersede(edit written, app.current().plan)
    }

    app.toggle_announced(turn.toggled.edge, date_of(turn.toggled.day))
    expect_times_of(written, app.current().plan)
    if turn.skips_writing { continue }

    supersede(edit written, app.current().plan)
    turn.write(edit app)
  }
}

fn expect_times_of(written: [Plan], now: Plan) {
  for earlier in written {
    if not is_narrower(now, earlier) { continue }
    for i, entry in now.entries {
      if earlier.entries[i].replacement is some(slot) and entry.verdict() is not :keep {
        expect entry.replacement == slot
      }
    }
  }
}

// A file answers only for the possibilities that were left, so one for others supersedes it.
fn supersede(edit written: List<Plan>, now: Plan) {
  written.retain(earlier => is_narrower(now, earlier))
  written.push(now)
}

fn is_narrower(later: Plan, earlier: Plan) -> Bool {
  later.months.all(month => earlier.months.has(month))
}

test "once files are written, no change of hours touches a time that's today or earlier" (
  case: Case,
  turns: List<(Amendment, Turn)>,
  new_hours: (Rota, Rota, Small),
) {
  var trial = Trial.new(each(case, case.crowded()))
  _ = trial.app.give_out()
  for i, (amendment, turn) in turns.first_items(6) {
    trial.restart(amendment, new_id: 100 + i)
    trial.play(turn)
    if turn.skips_writing { continue }
    turn.write(edit trial.app)

    var changed = copy trial
    changed.change_hours(new_hours)
    changed.let_days_pass(turn.days_later)
    changed.restart(:no_change, new_id: 0)
    for index, written in trial.app.current().plan.entries {
      now = changed.app.current().plan.entries[index]
      if written.appointment.booked.date <= changed.app.today { expect now.stays == written.stays }
      if written.replacement is some(slot) and slot.date <= changed.app.today {
        expect now.replacement == slot or now.verdict() is :keep
      }
    }
  }
}

// Those who were served stay served, and nobody is sent back to a day that has begun.
test "no change to the export's other rows or its order touches a written time that has begun" (
  case: Case,
  turns: List<(Turn, List<Amendment>)>,
) {
  var trial = Trial.new(each(case, case.crowded(), case.staggered()))
  for i, (turn, amendments) in turns.first_items(4) {
    trial.play(Turn { ..turn, days_later: 0 })
    turn.write(edit trial.app)
    written = trial.app.current()

    trial.let_days_pass(1 + turn.days_later)
    for j, amendment in amendments.filter(one => one.is_to_export()).first_items(3) {
      trial.restart(amendment, new_id: 100 + 10 * i + j)
      for now in trial.app.current().plan.entries {
        was = written.plan.entries.first_where(entry => is_same_booking(entry, now)) else continue
        expect_left_alone(was, now, trial.app.today)
      }
    }
  }
}

fn Amendment.is_to_export(self) -> Bool {
  self is not :ramadan_hours(_) | :ordinary_hours(_) | :eid_length(_) | :close_only(_)
}

fn expect_left_alone(was: Entry, now: Entry, today: Date) {
  (before, after) = (was.appointment, now.appointment)
  has_begun = before.booked.date <= today
  has_come = was.replacement is some(slot) and slot.date <= today
  asks_no_more = after.booked.span.end <= before.booked.span.end
    and Appointment { ..after, booked: before.booked } == before
  for possibility in 0..was.stays.size {
    if was.keeps(possibility) {
      if has_begun and asks_no_more { expect now.keeps(possibility) }
    } else if has_begun or has_come {
      expect not now.keeps(possibility)
    }
  }

  if has_come and asks_no_more {
    expect now.replacement?.short_label() == was.replacement?.short_label()
  }
}

fn is_same_booking(one: Entry, other: Entry) -> Bool {
  one.appointment.id == other.appointment.id
    and starts_together(one.appointment.booked, other.appointment.booked)
}

fn starts_together(one: Slot, other: Slot) -> Bool {
  one.date == other.date and one.span.start == other.span.start
}

// Only correcting or withdrawing an announcement adds a possibility.
test "whoever was kept has no time but a new one, unless there's a possibility that they weren't kept under" (
  case: Case,
  closed: Holiday,
  turns: List<(Amendment, Turn)>,
) {
  var trial = Trial.new(each(case, case.crowded(), case.staggered()))

  // A day that's closed by mistake gives many of them a time to call off.
  trial.restart(:close_only(each(Holiday { ..closed, is_near_eid: false }, none)), new_id: 0)
  _ = trial.app.give_out()
  trial.restart(:close_only(none), new_id: 0)

  // By id, the possibilities of each writing since the last that said it must or might move.
  var kept_under = Map<Text, List<Month>>()
  for i, (amendment, turn) in turns.first_items(6) {
    trial.restart(amendment, new_id: 100 + i)
    expect_no_old_times(trial.app, kept_under)
    trial.play(turn)
    expect_no_old_times(trial.app, kept_under)
    if turn.skips_writing { continue }

    written = trial.app.current()
    turn.write(edit trial.app)
    for entry in written.plan.entries {
      edit months = kept_under.get_or_insert(entry.appointment.id, [])
      if entry.verdict() is :keep { months.extend(written.plan.months) } else { months.clear() }
    }
  }
}

fn expect_no_old_times(app: App, kept_under: Map<Text, List<Month>>) {
  shown = app.current()
  for entry in shown.plan.entries {
    months = kept_under.get(entry.appointment.id) else continue
    if not shown.plan.months.all(month => months.has(month)) { continue }
    expect not app.history.offers.is_held(entry, shown.plan.months)
    expect not app.history.offers.is_broken(entry, shown.plan.months)
    expect entry.replacement is not some(slot) or slot.date > app.today
  }
}

test "whatever changes, the review warns of every visitor whom the last file would mislead" (
  case: Case,
  turns: List<(Amendment, Turn)>,
) {
  var trial = Trial.new(each(case, case.crowded()))
  var written = trial.app.current()
  _ = trial.app.give_out()
  for i, (amendment, turn) in turns.first_items(6) {
    trial.restart(amendment, new_id: 100 + i)
    trial.play(turn)
    expect count_warned(trial.app) >= count_misled(written.plan, trial.app.current().plan)
    if turn.skips_writing { continue }

    written = trial.app.current()
    turn.write(edit trial.app)
    expect count_warned(trial.app) == 0
  }
}

// How many visitors would come at the wrong time, or not at all, if they went by the written plan.
// Those who have booked another time know better.
fn count_misled(written: Plan, now: Plan) -> Int {
  now.entries.count(entry => {
    told =
      written.entries.first_where(old_entry => is_same_booking(old_entry, entry)) else return false
    for possibility, month in now.months {
      said = told.outcome(written.months.find(month) else continue)
      outcome = entry.outcome(possibility)
      if said is :moved(slot) {
        if outcome is not :moved(held) or not starts_together(held, slot) { return true }
      }

      if said is :unplaced and outcome is :kept { return true }
    }

    false
  })
}
