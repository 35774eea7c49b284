// The tests that compare the wizard with the plain planner.
import ../history { History }
import ../plan { Entry }
import ./cases { Case }
import ./driver { Amendment, Call, Trial, Turn, corrected_slip, count_warned }
import ./planner { Planner }
import ./readers { expect_plan }
import ./real { real_plan }

test "the planner agrees with the plain one" (case: Case) {
  planner = Planner.new(case)
  expect_plan(planner, real_plan(case, planner.months, planner.today, History.new()))
}

test "all through a season, the wizard agrees with the plain planner" (
  case: Case,
  turns: List<(Amendment, Turn)>,
) {
  var trial = Trial.new(each(case, case.crowded()))
  if each(true, false) { trial.write() } else { trial.tell() }
  for i, (amendment, turn) in turns.first_items(6) {
    trial.restart(amendment, new_id: 100 + i)
    trial.play(turn)
    expect_plan(trial.planner, trial.app.current().plan)
    if turn.skips_writing { continue }

    // Writing changes nothing on the screen.
    shown = trial.app.current()
    if turn.is_round { trial.tell() } else { trial.write() }
    expect trial.app.current().plan.entries
        .map(entry => Entry { ..entry, standing: plan.Standing {} })
      == shown.plan.entries.map(entry => Entry { ..entry, standing: plan.Standing {} })
  }
}

test "when visitors phone for other times, the wizard agrees with the plain planner" (
  case: Case,
  turns: List<(Amendment, Turn, List<Call>)>,
) {
  var trial = Trial.new(each(case, case.crowded(), case.staggered()))
  for i, (amendment, turn, calls) in turns.first_items(5) {
    trial.restart(amendment, new_id: 100 + i)
    trial.play(Turn { ..turn, days_later: turn.days_later / 3 })
    for call in calls.first_items(3) { trial.answer(call) }
    expect_plan(trial.planner, trial.app.current().plan)
    if turn.skips_writing { continue }
    if turn.is_round { trial.tell() } else { trial.write() }
  }
}

test "when a round follows the wrong announcement, the wizard agrees with the plain planner" (
  case: Case,
  turns: List<Turn>,
) {
  var trial = Trial.new(case.staggered())
  trial.tell()
  for turn in corrected_slip() + turns.first_items(3) {
    trial.restart(:no_change, new_id: 0)
    trial.play(turn)
    expect_plan(trial.planner, trial.app.current().plan)
    trial.tell()
  }
}

test "whatever changes, the review counts those who were written, may yet come, and have gone" (
  case: Case,
  turns: List<(Amendment, Turn)>,
) {
  var trial = Trial.new(each(case, case.crowded()))
  var written = trial.planner.answers()
  trial.write()
  for i, (amendment, turn) in turns.first_items(6) {
    trial.restart(amendment, new_id: 100 + i)
    trial.play(turn)
    planner = trial.planner
    missing = written.count(answer => {
      given = planner.remembered(answer)?.replacement
      may_yet_come =
        answer.booked.day >= planner.today or (given is some(visit) and visit.day >= planner.today)
      may_yet_come and not planner.bookings.any(((id, _)) => id == answer.id)
    })

    expect count_warned(trial.app, "missing") == missing
    if turn.skips_writing { continue }

    written = planner.answers()
    trial.write()
    expect count_warned(trial.app, "missing") == 0
  }
}
