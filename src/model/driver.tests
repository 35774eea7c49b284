// Takes the wizard through a generated season.
import json
import time
import extra/term_ui as ui
import ../app { App, TimeField }
import ../dates { Candidates, Dates }
import ../documents
import ../folder { Saved }
import ../history { History }
import ../notices
import ../season { issue_round }
import ../setup { Setup }
import ../wizard { Wizard }
import ./cases { Booking, Case, Holiday, Person, Rota, Small, Tens, Visit, marked_months }
import ./planner { Planner }
import ./readers { expect_changes, expect_notices, expect_round, expect_schedule }
import ./real { appointments_of, date_of, slot_of, time_of, typed_office_of }

pub table Announcement | edge: dates.Edge | day: Int {
  first_early          | :first           | 1
  first_late           | :first           | 2
  last_early           | :last            | 29
  last_usual           | :last            | 30
  last_late            | :last            | 31
}

// Some days pass, an announcement is recorded, corrected or withdrawn, and the files may be
// written, alone or with a round.
pub data Turn { days_later: Small, toggled: Announcement, skips_writing: Bool, is_round: Bool }

// A round follows the wrong first day, and another the right one.
pub fn corrected_slip() -> List<Turn> {
  slip = Turn { days_later: 0, toggled: :first_late, skips_writing: false, is_round: true }
  [slip, Turn { ..slip, toggled: :first_early }]
}

pub fn Turn.write(self, edit app: App) {
  if @is_round { _ = issue_round(edit app) } else { _ = app.give_out() }
}

// What may change between two runs of the wizard.
pub type Amendment =
  | no_change
  | ramadan_hours(Rota)
  | ordinary_hours(Rota)
  | eid_length(Small)
  | close_only(Holiday?)
  | rebook(Small, Booking)
  | set_lengths(Small)
  | set_length(Small, Small)
  | rename(Small, Person)
  | walk_in(Small, Person)
  | book_first(Booking)
  | cancel(Small)
  | cut_short(Small)
  | reverse_file
  | four_weeks_pass

// One season. `planner` also keeps the office, the export and the date that the wizard starts with.
pub data Trial { planner: Planner, app: App, announced: List<Announcement> = [] }

pub fn Trial.new(case: Case) -> Trial {
  planner = Planner { ..Planner.new(case), months: marked_months }
  marked = Dates {
    first: Candidates { days: [date_of(1), date_of(2)] },
    last: Candidates { days: [date_of(29), date_of(30), date_of(31)] },
  }

  setup = Setup {
    dates: marked,
    office: typed_office_of(planner),
    reach: planner.reach,
    has_own_hours: true,
  }

  app = App.new(appointments_of(planner), setup, Frozen.of(History.new()), date_of(planner.today))
  Trial { planner, app }
}

pub fn Trial.play(edit self, turn: Turn) {
  @planner.today += turn.days_later
  @app.set_today(date_of(@planner.today))

  var announced = @announced.filter(earlier => earlier.edge != turn.toggled.edge)
  if not @announced.has(turn.toggled) { announced.push(turn.toggled) }
  left = marked_months.filter(((first, last)) => {
    announced.all(one => one.day == if one.edge is :first { first } else { last })
  })

  if not left.is_empty() { (@announced, @planner.months) = (announced, left) }
  @app.toggle_announced(turn.toggled.edge, date_of(turn.toggled.day))
}

// The wizard learns of this at its next start.
pub fn Trial.let_days_pass(edit self, days: Int) { @planner.today += days }

// The wizard learns of this at its next start too.
pub fn Trial.change_hours(edit self, hours: (Rota, Rota, Small)) {
  (@planner.ordinary, @planner.ramadan, @planner.eid_days) = hours
}

// The wizard's work goes through its saved form.
pub fn Trial.restart(edit self, amendment: Amendment, new_id: Int) {
  edit bookings = @planner.bookings
  match amendment {
    :no_change => {}
    :ramadan_hours(hours) => @planner.ramadan = hours
    :ordinary_hours(hours) => @planner.ordinary = hours
    :eid_length(days) => @planner.eid_days = days
    :close_only(holiday) => @planner.holidays = if holiday is some(days) { [days] } else { [] }
    :rebook(at, booking) => if at < bookings.size { bookings[at].1 = booking }
    :set_lengths(length) => for edit booking in bookings { booking.1.length = length }
    :set_length(at, length) => if at < bookings.size { bookings[at].1.length = length }
    :rename(at, person) => if at < bookings.size { bookings[at].1.person = person }
    :walk_in(at, person) => if at < bookings.size {
      bookings.insert(0, (new_id, Booking { ..bookings[at].1, person, start: 2 * at }))
    }
    :book_first(booking) => bookings.insert(0, (new_id, booking))
    :cancel(at) => if at < bookings.size { _ = bookings.remove(at) }
    :cut_short(rows) => bookings.truncate(rows)
    :reverse_file => bookings.reverse()
    :four_weeks_pass => @planner.today += 28
  }

  written = json.encode(Saved {
    setup: Setup { ..@app.setup, office: typed_office_of(@planner) },
    history: @app.history,
  })

  saved = json.decode<Saved>(written) catch _ { panic("it was just saved") }
  @app = App.new(appointments_of(@planner), saved.setup, saved.history, date_of(@planner.today))
}

// This, `tell` and `answer` take a step in both the wizard and the plain planner, and compare them.
pub fn Trial.write(edit self) {
  written = @app.give_out()
  expect_changes(@planner, written.changes)
  expect (written.final is not none) == (@announced.size == 2)
  if written.final is some(final) {
    expect_schedule(@planner, final.schedule)
    expect_notices(@planner, final.notices)
  }

  @planner.write()
}

pub fn Trial.tell(edit self) {
  round = issue_round(edit @app)
  expect_round(@planner, documents.round_sheet(round), notices.round_document(round))
  @planner.tell()
}

// A visitor asks for a time near their booking, where others are likely to be.
pub data Call { caller: Tens, day: Small, start: Tens, is_off_grid: Bool }

// Most of the callers are among those who must move.
fn Call.wish(self, app: App) -> (Size, Visit)? {
  shown = app.current()
  callers = shown.members(:must_move) + shown.members(:might_move).first_items(1)
  if callers.is_empty() { return none }

  index = callers[@caller % callers.size]
  booked = app.appointments[index].booked
  day = time.days_between(date_of(0), booked.date) + [0, 0, 1, -1][@day]
  start = 540 + 10 * @start + 3 * Int(@is_off_grid)
  (index, Visit { day, start, end: start + booked.span.minutes() })
}

// Returns the position of the caller, if they're given their time. This checks what must hold of
// that without the plain planner.
pub fn Call.answer(self, edit app: App) -> Size? {
  (index, wanted) = try @wish(app)
  before = copy app
  field = TimeField { index, text: "{date_of(wanted.day)} {time_of(wanted)}" }
  if app.enter_time(field) is none {
    expect json.encode(app.history.value) == json.encode(before.history.value)
    expect app.current().plan.entries == before.current().plan.entries
    return none
  }

  for i, was in before.current().plan.entries {
    now = app.current().plan.entries[i]
    if i == index {
      expect now.replacement == slot_of(wanted)
    } else if before.history.offers.is_held(was, before.current().plan.months) {
      expect now == was
    }
  }

  index
}

pub fn Trial.answer(edit self, call: Call) {
  (index, wanted) = call.wish(@app) else return
  is_given = call.answer(edit @app) is not none
  expect @planner.type_time(index, wanted) == is_given
  if is_given { @write() }
}

// The sum of the review's warnings that have these words.
pub fn count_warned(app: App, words: Str = "given out") -> Int {
  var screens = Wizard { app, session: ui.Session.new((80, 24)) }
  screens.press("")
  screens.screen.lines()
    .filter(line => line.contains(words))
    .sum(line => (line.cut_last(':').1 else "").trim().to_int() else panic("it ends in a count"))
}
