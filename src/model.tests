// Compares the wizard with the plain planner in model/, on generated offices.
import csv
import json
import time { Date }
import extra/term_ui as ui
import ./app { App, TimeField }
import ./appointments { Appointment }
import ./dates { Candidates, Dates, Month }
import ./documents
import ./folder { Saved }
import ./history { History }
import ./notices
import ./plan { Entry, Plan }
import ./season { issue_round }
import ./setup { Setup }
import ./slots { Slot }
import ./wizard { Wizard }
import ./model/cases { Booking, Case, Holiday, Person, Rota, Small, Tens, Visit, marked_months }
import ./model/planner { Planner }
import ./model/readers {
  expect_changes, expect_notices, expect_plan, expect_round, expect_schedule,
}
import ./model/real { appointments_of, date_of, real_plan, slot_of, time_of, typed_office_of }

test "the planner agrees with the plain one" (case: Case) {
  planner = Planner.new(case)
  expect_plan(planner, real_plan(case, planner.months, planner.today, History.new()))
}

test "whatever is announced, and whenever, a plan that was given out comes true" (
  case: Case,
  later: Tens,
) {
  draft = real_plan(case, case.possibilities(), -2, History.new())
  var history = History.new()
  history.record(draft, Dates {})
  for possibility, month in case.possibilities() {
    final = real_plan(case, [month], 3 * later, history)
    for i, entry in draft.entries {
      expect not history.offers.is_broken(final.entries[i], final.months)
      if entry.outcome(possibility) is not :unplaced {
        expect final.entries[i].outcome(0) == entry.outcome(possibility)
      }
    }
  }
}

// Whole seasons in the wizard, with the README's dates.

table Announcement | edge: dates.Edge | day: Int {
  first_early      | :first           | 1
  first_late       | :first           | 2
  last_early       | :last            | 29
  last_usual       | :last            | 30
  last_late        | :last            | 31
}

// Some days pass, an announcement is recorded, corrected or withdrawn, and the files may be
// written, alone or with a round.
type Turn { days_later: Small, toggled: Announcement, skips_writing: Bool, is_round: Bool }

// A round follows the wrong first day, and another the right one.
fn corrected_slip() -> List<Turn> {
  slip = Turn { days_later: 0, toggled: :first_late, skips_writing: false, is_round: true }
  [slip, Turn { ..slip, toggled: :first_early }]
}

fn Turn.write(self, edit app: App) {
  if @is_round { _ = issue_round(edit app) } else { _ = app.give_out() }
}

// What may change between two runs of the wizard.
type Amendment =
  | no_change
  | ramadan_hours(Rota)
  | ordinary_hours(Rota)
  | eid_length(Small)
  | close_only(Holiday?)
  | rebook(Small, Booking)
  | set_lengths(Small)
  | set_length(Small, Small)
  | rename(Small, Person)
  | walk_in(Small, Person)
  | book_first(Booking)
  | cancel(Small)
  | cut_short(Small)
  | reverse_file
  | four_weeks_pass

type Trial { planner: Planner, app: App, announced: List<Announcement> = [] }

fn Trial.new(case: Case) -> Trial {
  planner = Planner { ..Planner.new(case), months: marked_months }
  marked = Dates {
    first: Candidates { days: [date_of(1), date_of(2)] },
    last: Candidates { days: [date_of(29), date_of(30), date_of(31)] },
  }

  setup = Setup {
    dates: marked,
    office: typed_office_of(planner),
    reach: planner.reach,
    has_own_hours: true,
  }

  app = App.new(appointments_of(planner), setup, Frozen.of(History.new()), date_of(planner.today))
  Trial { planner, app }
}

fn Trial.play(edit self, turn: Turn) {
  @planner.today += turn.days_later
  @app.set_today(date_of(@planner.today))

  var announced = @announced.filter(earlier => earlier.edge != turn.toggled.edge)
  if not @announced.has(turn.toggled) { announced.push(turn.toggled) }
  left = marked_months.filter(((first, last)) => {
    announced.all(one => one.day == if one.edge is :first { first } else { last })
  })

  if not left.is_empty() { (@announced, @planner.months) = (announced, left) }
  @app.toggle_announced(turn.toggled.edge, date_of(turn.toggled.day))
}

// The wizard's work goes through its saved form.
fn Trial.restart(edit self, amendment: Amendment, new_id: Int) {
  edit bookings = @planner.bookings
  match amendment {
    :no_change => {}
    :ramadan_hours(hours) => @planner.ramadan = hours
    :ordinary_hours(hours) => @planner.ordinary = hours
    :eid_length(days) => @planner.eid_days = days
    :close_only(holiday) => @planner.holidays = if holiday is some(days) { [days] } else { [] }
    :rebook(at, booking) => if at < bookings.size { bookings[at].1 = booking }
    :set_lengths(length) => for edit booking in bookings { booking.1.length = length }
    :set_length(at, length) => if at < bookings.size { bookings[at].1.length = length }
    :rename(at, person) => if at < bookings.size { bookings[at].1.person = person }
    :walk_in(at, person) => if at < bookings.size {
      bookings.insert(0, (new_id, Booking { ..bookings[at].1, person, start: 2 * at }))
    }
    :book_first(booking) => bookings.insert(0, (new_id, booking))
    :cancel(at) => if at < bookings.size { _ = bookings.remove(at) }
    :cut_short(rows) => bookings.truncate(rows)
    :reverse_file => bookings.reverse()
    :four_weeks_pass => @planner.today += 28
  }

  written = json.encode(Saved {
    setup: Setup { ..@app.setup, office: typed_office_of(@planner) },
    history: @app.history,
  })

  saved = json.decode<Saved>(written) catch _ { panic("it was just saved") }
  @app = App.new(appointments_of(@planner), saved.setup, saved.history, date_of(@planner.today))
}

fn Trial.write(edit self) {
  written = @app.give_out()
  expect_changes(@planner, written.changes)
  expect (written.final is not none) == (@announced.size == 2)
  if written.final is some(final) {
    expect_schedule(@planner, final.schedule)
    expect_notices(@planner, final.notices)
  }

  @planner.write()
}

fn Trial.tell(edit self) {
  round = issue_round(edit @app)
  expect_round(@planner, documents.round_sheet(round), notices.round_document(round))
  @planner.tell()
}

// A visitor asks for a time near their booking, where others are likely to be.
type Call { caller: Tens, day: Small, start: Tens, is_off_grid: Bool }

// Most of the callers are among those who must move.
fn Call.wish(self, app: App) -> (Size, Visit)? {
  shown = app.current()
  callers = shown.members(:must_move) + shown.members(:might_move).first_items(1)
  if callers.is_empty() { return none }

  index = callers[@caller % callers.size]
  booked = app.appointments[index].booked
  day = time.days_between(date_of(0), booked.date) + [0, 0, 1, -1][@day]
  start = 540 + 10 * @start + 3 * Int(@is_off_grid)
  (index, Visit { day, start, end: start + booked.span.minutes() })
}

// Returns the position of the caller, if they're given their time. This checks what must hold of
// that without the plain planner.
fn Call.answer(self, edit app: App) -> Size? {
  (index, wanted) = try @wish(app)
  before = copy app
  field = TimeField { index, text: "{date_of(wanted.day)} {time_of(wanted)}" }
  if app.enter_time(field) is none {
    expect json.encode(app.history.value) == json.encode(before.history.value)
    expect app.current().plan.entries == before.current().plan.entries
    return none
  }

  for i, was in before.current().plan.entries {
    now = app.current().plan.entries[i]
    if i == index {
      expect now.replacement == slot_of(wanted)
    } else if before.history.offers.is_held(was, before.current().plan.months) {
      expect now == was
    }
  }

  index
}

fn Trial.answer(edit self, call: Call) {
  (index, wanted) = call.wish(@app) else return
  is_given = call.answer(edit @app) is not none
  expect @planner.type_time(index, wanted) == is_given
  if is_given { @write() }
}

test "all through a season, the wizard agrees with the plain planner" (
  case: Case,
  turns: List<(Amendment, Turn)>,
) {
  var trial = Trial.new(each(case, case.crowded()))
  if each(true, false) { trial.write() } else { trial.tell() }
  for i, (amendment, turn) in turns.first_items(6) {
    trial.restart(amendment, new_id: 100 + i)
    trial.play(turn)
    expect_plan(trial.planner, trial.app.current().plan)
    if turn.skips_writing { continue }

    // Writing changes nothing on the screen.
    shown = trial.app.current()
    if turn.is_round { trial.tell() } else { trial.write() }
    expect trial.app.current().plan.entries
        .map(entry => Entry { ..entry, standing: plan.Standing {} })
      == shown.plan.entries.map(entry => Entry { ..entry, standing: plan.Standing {} })
  }
}

test "when visitors phone for other times, the wizard agrees with the plain planner" (
  case: Case,
  turns: List<(Amendment, Turn, List<Call>)>,
) {
  var trial = Trial.new(each(case, case.crowded(), case.staggered()))
  for i, (amendment, turn, calls) in turns.first_items(5) {
    trial.restart(amendment, new_id: 100 + i)
    trial.play(Turn { ..turn, days_later: turn.days_later / 3 })
    for call in calls.first_items(3) { trial.answer(call) }
    expect_plan(trial.planner, trial.app.current().plan)
    if turn.skips_writing { continue }
    if turn.is_round { trial.tell() } else { trial.write() }
  }
}

test "when a round follows the wrong announcement, the wizard agrees with the plain planner" (
  case: Case,
  turns: List<Turn>,
) {
  var trial = Trial.new(case.staggered())
  trial.tell()
  for turn in corrected_slip() + turns.first_items(3) {
    trial.restart(:no_change, new_id: 0)
    trial.play(turn)
    expect_plan(trial.planner, trial.app.current().plan)
    trial.tell()
  }
}

// This goes by the sheets alone, as the visitors would.
test "after a round, whoever may yet come was last told what the plan says, and only once" (
  case: Case,
  turns: List<(Amendment, Turn)>,
) {
  var trial = Trial.new(each(case, case.crowded()))

  // By id, the booked date and time, and then the kind, new date and new time.
  var inbox = Map<Text, List<Text>>()
  for i, (amendment, turn) in turns.first_items(6) {
    trial.restart(amendment, new_id: 100 + i)
    trial.play(turn)
    if turn.skips_writing { continue }

    sent = if turn.is_round { documents.round_sheet(issue_round(edit trial.app)) } else { "id" }
    changes = csv.rows(trial.app.give_out().changes, ',')[1..]
    for row in changes {
      if inbox.get(row[0]) is not some(last) or last[..2] != row[4..6] {
        inbox[row[0]] = [row[4], row[5], "stands", "", ""]
      }
    }

    if not turn.is_round { continue }
    for row in csv.rows(sent, ',')[1..] {
      expect inbox[row[0]] != row[4..9]
      inbox[row[0]] = copy row[4..9]
    }

    expect trial.app.current().due.is_empty()
    for row in changes {
      last = inbox[row[0]]
      if max(row[4], max(row[7], last[3])) < "{trial.app.today}" { continue }
      verdict = last[2]
        .replace("stands", "keep")
        .replace("moved", "must move")
        .replace("unplaced", "must move")
      expect verdict == row[6] and last[3..] == row[7..9]
    }
  }
}

// This doesn't use the plain planner, so it can't share a mistake in the rule about held times.
test "no announcements, slips, writings or rounds take away a time that a file has given" (
  case: Case,
  turns: List<Turn>,
) {
  (office, opening) = each((case, List<Turn>()), (case.staggered(), corrected_slip()))
  var app = Trial.new(office).app
  var written: List<Plan> = [app.current().plan]
  _ = app.give_out()
  for turn in opening + turns.first_items(12) {
    app.set_today(app.today.plus_days(turn.days_later) else panic("it's in 2027"))
    app.toggle_announced(turn.toggled.edge, date_of(turn.toggled.day))
    expect_times_of(written, app.current().plan)
    if turn.skips_writing { continue }

    supersede(edit written, app.current().plan)
    turn.write(edit app)
  }
}

// Nor does this.
test "no announcements, writings or rounds take away a typed time, and it costs nobody theirs" (
  case: Case,
  turns: List<Turn>,
  calls: List<Call>,
) {
  (office, opening) = each((case.crowded(), List<Turn>()), (case.staggered(), corrected_slip()))
  var app = Trial.new(office).app, written = List<Plan>()
  for step, turn in opening + turns.first_items(8) {
    if calls.get(step) is some(call) and call.answer(edit app) is some(caller) {
      _ = app.give_out()
      for edit earlier in written { earlier.withdraw(caller) }
      supersede(edit written, app.current().plan)
    }

    app.toggle_announced(turn.toggled.edge, date_of(turn.toggled.day))
    expect_times_of(written, app.current().plan)
    if turn.skips_writing { continue }

    supersede(edit written, app.current().plan)
    turn.write(edit app)
  }
}

fn expect_times_of(written: [Plan], now: Plan) {
  for earlier in written {
    if not is_narrower(now, earlier) { continue }
    for i, entry in now.entries {
      if earlier.entries[i].replacement is some(slot) and entry.verdict() is not :keep {
        expect entry.replacement == slot
      }
    }
  }
}

// A file answers only for the possibilities that were left, so one for others supersedes it.
fn supersede(edit written: List<Plan>, now: Plan) {
  written.retain(earlier => is_narrower(now, earlier))
  written.push(now)
}

// Nor does this.
test "once files are written, no change of hours touches a time that's today or earlier" (
  case: Case,
  turns: List<(Amendment, Turn)>,
  new_hours: (Rota, Rota, Small),
) {
  var trial = Trial.new(each(case, case.crowded()))
  _ = trial.app.give_out()
  for i, (amendment, turn) in turns.first_items(6) {
    trial.restart(amendment, new_id: 100 + i)
    trial.play(turn)
    if turn.skips_writing { continue }
    turn.write(edit trial.app)

    var changed = copy trial
    (changed.planner.ordinary, changed.planner.ramadan, changed.planner.eid_days) = new_hours
    changed.planner.today += turn.days_later
    changed.restart(:no_change, new_id: 0)
    for index, written in trial.app.current().plan.entries {
      now = changed.app.current().plan.entries[index]
      if written.appointment.booked.date <= changed.app.today { expect now.stays == written.stays }
      if written.replacement is some(slot) and slot.date <= changed.app.today {
        expect now.replacement == slot or now.verdict() is :keep
      }
    }
  }
}

// Nor does this. Those who were served stay served, and nobody is sent back to a day that has
// begun.
test "no change to the export's other rows or its order touches a written time that has begun" (
  case: Case,
  turns: List<(Turn, List<Amendment>)>,
) {
  var trial = Trial.new(each(case, case.crowded(), case.staggered()))
  for i, (turn, amendments) in turns.first_items(4) {
    trial.play(Turn { ..turn, days_later: 0 })
    turn.write(edit trial.app)
    written = trial.app.current()

    trial.planner.today += 1 + turn.days_later
    for j, amendment in amendments.filter(one => one.is_to_export()).first_items(3) {
      trial.restart(amendment, new_id: 100 + 10 * i + j)
      for now in trial.app.current().plan.entries {
        was = written.plan.entries.first_where(entry => is_same_booking(entry, now)) else continue
        expect_left_alone(was, now, trial.app.today)
      }
    }
  }
}

fn Amendment.is_to_export(self) -> Bool {
  self is not :ramadan_hours(_) | :ordinary_hours(_) | :eid_length(_) | :close_only(_)
}

fn expect_left_alone(was: Entry, now: Entry, today: Date) {
  (before, after) = (was.appointment, now.appointment)
  has_begun = before.booked.date <= today
  has_come = was.replacement is some(slot) and slot.date <= today
  asks_no_more = after.booked.span.end <= before.booked.span.end
    and Appointment { ..after, booked: before.booked } == before
  for possibility in 0..was.stays.size {
    if was.keeps(possibility) {
      if has_begun and asks_no_more { expect now.keeps(possibility) }
    } else if has_begun or has_come {
      expect not now.keeps(possibility)
    }
  }

  if has_come and asks_no_more {
    expect now.replacement?.short_label() == was.replacement?.short_label()
  }
}

// Nor does this. Only correcting or withdrawing an announcement adds a possibility.
test "whoever was kept has no time but a new one, unless there's a possibility that they weren't kept under" (
  case: Case,
  closed: Holiday,
  turns: List<(Amendment, Turn)>,
) {
  var trial = Trial.new(each(case, case.crowded(), case.staggered()))

  // A day that's closed by mistake gives many of them a time to call off.
  trial.restart(:close_only(each(Holiday { ..closed, is_near_eid: false }, none)), new_id: 0)
  _ = trial.app.give_out()
  trial.restart(:close_only(none), new_id: 0)

  // By id, the possibilities of each writing since the last that said it must or might move.
  var kept_under = Map<Text, List<Month>>()
  for i, (amendment, turn) in turns.first_items(6) {
    trial.restart(amendment, new_id: 100 + i)
    expect_no_old_times(trial.app, kept_under)
    trial.play(turn)
    expect_no_old_times(trial.app, kept_under)
    if turn.skips_writing { continue }

    written = trial.app.current()
    turn.write(edit trial.app)
    for entry in written.plan.entries {
      edit months = kept_under.get_or_insert(entry.appointment.id, [])
      if entry.verdict() is :keep { months.extend(written.plan.months) } else { months.clear() }
    }
  }
}

fn expect_no_old_times(app: App, kept_under: Map<Text, List<Month>>) {
  shown = app.current()
  for entry in shown.plan.entries {
    months = kept_under.get(entry.appointment.id) else continue
    if not shown.plan.months.all(month => months.has(month)) { continue }
    expect not app.history.offers.is_held(entry, shown.plan.months)
    expect not app.history.offers.is_broken(entry, shown.plan.months)
    expect entry.replacement is not some(slot) or slot.date > app.today
  }
}

fn is_narrower(later: Plan, earlier: Plan) -> Bool {
  later.months.all(month => earlier.months.has(month))
}

// How many visitors would come at the wrong time, or not at all, if they went by the written plan.
// Those who have booked another time know better.
fn count_misled(written: Plan, now: Plan) -> Int {
  now.entries.count(entry => {
    told =
      written.entries.first_where(old_entry => is_same_booking(old_entry, entry)) else return false
    for possibility, month in now.months {
      said = told.outcome(written.months.find(month) else continue)
      outcome = entry.outcome(possibility)
      if said is :moved(slot) {
        if outcome is not :moved(held) or not starts_together(held, slot) { return true }
      }

      if said is :unplaced and outcome is :kept { return true }
    }

    false
  })
}

fn is_same_booking(one: Entry, other: Entry) -> Bool {
  one.appointment.id == other.appointment.id
    and starts_together(one.appointment.booked, other.appointment.booked)
}

fn starts_together(one: Slot, other: Slot) -> Bool {
  one.date == other.date and one.span.start == other.span.start
}

// The sum of the review's warnings that have these words.
fn count_warned(app: App, words: Str = "given out") -> Int {
  var screens = Wizard { app, session: ui.Session.new((80, 24)) }
  screens.press("")
  screens.screen.lines()
    .filter(line => line.contains(words))
    .sum(line => (line.cut_last(':').1 else "").trim().to_int() else panic("it ends in a count"))
}

// This doesn't use the plain planner either.
test "whatever changes, the review warns of every visitor whom the last file would mislead" (
  case: Case,
  turns: List<(Amendment, Turn)>,
) {
  var trial = Trial.new(each(case, case.crowded()))
  var written = trial.app.current()
  _ = trial.app.give_out()
  for i, (amendment, turn) in turns.first_items(6) {
    trial.restart(amendment, new_id: 100 + i)
    trial.play(turn)
    expect count_warned(trial.app) >= count_misled(written.plan, trial.app.current().plan)
    if turn.skips_writing { continue }

    written = trial.app.current()
    turn.write(edit trial.app)
    expect count_warned(trial.app) == 0
  }
}

test "whatever changes, the review counts those who were written, may yet come, and have gone" (
  case: Case,
  turns: List<(Amendment, Turn)>,
) {
  var trial = Trial.new(each(case, case.crowded()))
  var written = trial.planner.answers()
  trial.write()
  for i, (amendment, turn) in turns.first_items(6) {
    trial.restart(amendment, new_id: 100 + i)
    trial.play(turn)
    planner = trial.planner
    missing = written.count(answer => {
      given = planner.remembered(answer)?.replacement
      may_yet_come =
        answer.booked.day >= planner.today or (given is some(visit) and visit.day >= planner.today)
      may_yet_come and not planner.bookings.any(((id, _)) => id == answer.id)
    })

    expect count_warned(trial.app, "missing") == missing
    if turn.skips_writing { continue }

    written = planner.answers()
    trial.write()
    expect count_warned(trial.app, "missing") == 0
  }
}
