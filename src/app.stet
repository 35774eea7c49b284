// The state of the wizard, and what the administrator can do to it. There are no ports here, so the
// caller says what day it is.
import time { Date }
import ./appointments { Appointment, has_unique_ids }
import ./begun
import ./dates { Edge }
import ./documents { Documents }
import ./fields { Field, Season }
import ./history { History }
import ./notices
import ./office { Weekday }
import ./plan
import ./propose { Search }
import ./replan { carry_over, set_aside, summarize }
import ./reserve
import ./season { recorded_times_are_held }
import ./setup { Setup }
import ./slots { Slot, Span }
import ./summary { Group, Summary }
import ./told { Round, Update }
import ./typed { Refusal }

pub const calendar_weeks = 9

pub table Step | title: Str       | season: Season? {
  dates        | "Dates"          | none
  ramadan      | "Ramadan hours"  | :ramadan
  ordinary     | "Ordinary hours" | :ordinary
  review       | "Review"         | none
  confirm      | "Confirm"        | none
  notices      | "Notices"        | none
}

pub fn Step.has_plan(self) -> Bool { Int(self) >= Int(Step.review) }

pub data Draft { field: Field, text: Text }

// The start that's being typed for the appointment at `index` in the plan, and why it was
// refused, until it's changed.
pub data TimeField { index: Size, text: Text = "", problem: Text? = none }

// What the status line says, until the next key.
pub type Message = problem(Text) | news(Text)

// The state is copied at each key, so its large parts are Frozen. Only this module can change what
// a plan is made from.
pub type App {
  pub readonly appointments: Frozen<List<Appointment>>,
  pub readonly setup: Setup,
  pub readonly history: Frozen<History>,
  pub readonly today: Date,
  pub readonly summary: Frozen<Summary>? = none,
  pub readonly step: Step = :dates,
  pub message: Message? = none,
  // The calendar's cursor, and the week of the screen that it's in.
  pub cursor: Date,
  pub cursor_row: Int = 1,
  // The text in each field of the open form, and the field that has the focus.
  pub drafts: List<Draft> = [],
  pub field: Size = 0,
  // The list that's open in the review and in the last step, and the selected row of any list.
  pub group: Group = :must_move,
  pub shows_final: Bool = false,
  pub row: Size = 0,
  // Whether it's asking to issue a round.
  pub is_asking: Bool = false,
  pub time_field: TimeField? = none,
}
  // WHAT USERS RELY ON. README.md lists these under "What's proved".
  //
  // A break that closes nothing is a slip, so no plan is made with one.
  claim if @step.has_plan() {
    @setup.office.ramadan.has_breaks_in_hours() and @setup.office.ordinary.has_breaks_in_hours()
  }
  // The plan is for the hours, dates and appointments that are entered now.
  claim if @summary is some(shown) {
    shown.plan.office.hours() == @setup.office.hours()
      and shown.plan.office.is_unchanged_after(@today)
      and shown.plan.office.closed_days == @setup.office.closed_days
      and shown.plan.months == @setup.dates.months()
      and shown.plan.entries.map(entry => entry.appointment) == @appointments.value
  }
  // But today and earlier days have the hours that were last written, if any have been.
  claim if @summary is some(shown) {
    every date: Date {
      if date <= @today {
        shown.plan.office.hours_on(date)
          == (@history.writing.office else @setup.office).hours_on(date)
      }
    }
  }
  // Its possibilities are just those that the marked and announced days allow.
  claim if @summary is some(shown) { @setup.dates.leaves(shown.plan.months) }
  // Its times are those for today, the present reach and all that has been given out.
  claim if @summary is some(shown) {
    carried = carry_over(@appointments, @setup, @history, @today)
    identical(
      shown.plan,
      propose.make_plan(
        @history.writing.office_for(@setup.office, @today),
        @setup.dates.months(),
        @appointments,
        Search { today: @today, reach: @setup.reach },
        set_aside(@appointments, @setup, carried, @today),
      ),
    )
  }
  // An unwritten change to the office sets aside no time that would be held without it.
  claim if @summary is some(shown) and @history.writing.office is some(written) {
    carried = carry_over(@appointments, @setup, @history, @today)
    if propose.hold_times(
      written,
      @setup.dates.months(),
      @appointments,
      carried,
      @today,
    ) returns unchanged {
      propose.honors_like(shown.plan, unchanged.0, carried.offers, @today)
    }
  }
  // No standby time that's still to come is on a day before its booking.
  claim if @summary is some(shown) { propose.has_no_early_standby(shown.plan, @today) }
  // The bookings that are given up are those that the rounds have said must move.
  claim if @summary is some(shown) {
    every entry in shown.plan.entries {
      entry.standing == @history.told.standing(entry.appointment)
    }
  }
  // The notices that are listed as due are just those that are.
  claim if @summary is some(shown) {
    summary.lists_the_due(shown.due, shown.plan, @history.told, @today)
  }
  // There are final notices only once both days are confirmed, and they're this plan's.
  claim if @summary is some(shown) {
    shown.notices
      == if @setup.dates.confirmed() is none {
        []
      } else {
        notices.for_affected(shown.plan, 0, @history.offers)
      }
  }
  // STEPS OF PROOFS. Other claims need these, here and in season.stet.
  //
  claim has_unique_ids(@appointments)
  // There's a plan in the steps after the forms.
  claim (@summary is not none) == @step.has_plan()
  // The entered hours have no say in who is barred today or earlier. That's why new hours move
  // nobody who was served.
  claim if @summary is some(shown) {
    expected =
      begun.expected_bars(@appointments, @history, @setup.office.closed_days, @setup.dates, @today)
    begun.has_bars_until(shown.plan, expected, @today)
  }
  // The plan honors the history, as replan.stet has adjusted it.
  claim if @summary is some(shown) {
    carried = carry_over(@appointments, @setup, @history, @today)
    propose.keeps_the_rules(shown.plan, set_aside(@appointments, @setup, carried, @today), @today)
  }
  // While nothing has changed since the last writing, it honors the history as it stands. That's
  // why a written time lasts.
  claim if @summary is some(shown)
      and @history.writing.office is some(written)
      and written.is_unchanged_by(@setup.office, @today)
      and @history.writing.export.is_same_as(@appointments) {
        shown.plan.office == written and propose.keeps_the_rules(shown.plan, @history, @today)
      }

// Work that's resumed opens at the review, unless a break has to be corrected first.
pub fn App.new(
  take appointments: List<Appointment>,
  take setup: Setup,
  take history: Frozen<History>,
  today: Date,
) -> App {
  proved require has_unique_ids(appointments)
  claim result.appointments.value == old appointments and identical(result.history, old history)
  claim result.setup == old setup and result.today == today

  cursor = setup.dates.first.days.first() else dates.estimate_next_first_day(today) else today
  var app = App { appointments: Frozen.of(appointments), setup, history, today, cursor }
  if not app.stop_at_stray_break(:review) and app.setup.has_own_hours { app.go_to(:review) }
  app
}

pub fn App.go_forward(edit self) { @go_to(Step.all.get(Int(@step) + 1) else return) }

pub fn App.go_back(edit self) { @go_to(Step.all.get(Int(@step) - 1) else return) }

// Going back is always allowed, and keeps what could be read of a form.
pub fn App.go_to(edit self, step: Step) {
  // The hours start as guesses, so the only way to a first plan is through each form.
  claim if not old @setup.has_own_hours { Int(@step) <= Int(old @step) + 1 }

  if Int(step) > Int(@step) and @unfinished_before(step) is some(problem) {
    @message = :problem(problem)
    return
  }

  @keep_drafts()
  if not @stop_at_stray_break(step) { @open(step) }
}

// If a form before `step` has a break outside its opening hours, goes to that form and returns
// true.
fn App.stop_at_stray_break(edit self, step: Step) -> Bool {
  (form, prayer) = @find_stray_break() else return false
  if Int(step) <= Int(form) { return false }

  if form != @step { @open(form) }
  @message =
    :problem("The break {prayer.label()} is outside the opening hours. Use the 24-hour clock.")
  true
}

fn App.find_stray_break(self) -> (Step, Span)? {
  if @setup.office.ramadan.stray_break() is some(prayer) { return (:ramadan, prayer) }
  (:ordinary, try @setup.office.ordinary.stray_break())
}

fn App.open(edit self, step: Step) {
  proved require not step.has_plan() or @find_stray_break() is none

  if step.has_plan() { @setup.has_own_hours = true }
  (@step, @shows_final, @row) = (step, false, 0)
  if not step.has_plan() {
    @summary = none
  } else if @summary is none {
    @summary = summarize(@appointments, @setup, @history, @today)
  }

  if step.season is some(season) {
    @drafts = season.fields().map(field => Draft { field, text: field.written(@setup, season) })
    @field = 0
  }
}

pub fn App.current(self) -> Frozen<Summary> { @summary else panic("this step has no plan") }

// The wizard may be left open overnight, and yesterday's proposals may be too soon by now.
pub fn App.set_today(edit self, today: Date) {
  claim @today == today and @step == old @step and @setup == old @setup
  claim @appointments == old @appointments and identical(@history, old @history)

  if today == @today { return }
  @today = today
  if @step.has_plan() {
    @summary = summarize(@appointments, @setup, @history, @today)
  }
}

// What has to be put right before the wizard can go on.
fn App.unfinished_before(self, step: Step) -> Text? {
  claim if result is none { @setup.has_own_hours or Int(step) <= Int(@step) + 1 }

  if @setup.dates.unpaired() is some((edge, day)) {
    other = if edge is :first { "last" } else { "first" }
    return "No {other} day makes a month of 29 or 30 days with {slots.short_date(day)}."
  }

  if @setup.dates.months().is_empty() { return "Mark a first day with f, and a last day with l." }
  if @step.season is some(season) {
    for index, draft in @drafts {
      if not @is_valid(season, index) { return draft.complaint() }
    }
  }

  if not @setup.has_own_hours and Int(step) > Int(@step) + 1 {
    return "Go through the hours in steps 2 and 3 first."
  }

  none
}

fn Draft.complaint(self) -> Text { "Correct the {@field.title.lower_ascii()} to go on." }

pub fn App.is_valid(self, season: Season, index: Size) -> Bool {
  var scratch = Setup.new()
  @drafts[index].field.store(edit scratch, season, @drafts[index].text)
}

// The setup as it would be with each field of the form that can be read.
pub fn App.setup_with_drafts(self, season: Season) -> Setup {
  var typed = @setup
  for draft in @drafts { _ = draft.field.store(edit typed, season, draft.text) }
  typed
}

// Keeps each field of the open form that can be read. A field is kept only when it's left, since
// half of one may be readable too.
pub fn App.keep_drafts(edit self) {
  if @step.season is some(season) { @setup = @setup_with_drafts(season) }
}

// Goes on to the next field, or after the last one to the next step.
pub fn App.enter_field(edit self, season: Season) {
  require not @step.has_plan()

  if not @is_valid(season, @field) {
    @message = :problem(@drafts[@field].complaint())
    return
  }

  @keep_drafts()
  if @field + 1 < @drafts.size { @field += 1 } else { @go_forward() }
}

// The calendar scrolls when the cursor would leave it.
pub fn App.move_cursor(edit self, days: Int) {
  weeks = (Int(Weekday.of(@cursor)) + days).floor_div(7)
  @cursor = @cursor.plus_days(days) else return
  @cursor_row = (@cursor_row + weeks).clamp(0, calendar_weeks - 1)
}

pub fn App.toggle_day(edit self, edge: Edge) {
  require not @step.has_plan()

  @setup.dates.toggle(edge, @cursor)
}

// Records that a day has been announced, or withdraws that if it's already recorded.
pub fn App.toggle_announced(edit self, edge: Edge, day: Date) {
  require @step.has_plan()
  claim @step == old @step and @setup.office == old @setup.office
  claim @setup.dates.first.days == old @setup.dates.first.days
  claim @setup.dates.last.days == old @setup.dates.last.days
  claim @appointments == old @appointments and identical(@history, old @history)

  is_withdrawal = @setup.dates.at(edge).announced == day
  if not @setup.dates.announce(edge, if is_withdrawal { none } else { day }) {
    @message = :problem("With the other announced day, that isn't a month of 29 or 30 days.")
    return
  }

  @summary = summarize(@appointments, @setup, @history, @today)
  if @setup.dates.confirmed() is not none { @message = :news("Both dates are confirmed.") }
}

// Returns the documents for the plan on the screen, and from now on holds the times that they give.
pub fn App.give_out(edit self) -> Documents {
  claim result == documents.prepare((old self).current().plan, @setup.dates, old @history.offers)
  claim if result.final is some(final) {
    final.notices == notices.document((old self).current().notices)
  }

  claim @setup == old @setup and @today == old @today
  claim @step == old @step and @appointments == old @appointments
  claim @history.writing.office == (old self).current().plan.office
  claim @history.offers.has_recorded((old self).current().plan)
  spec made = (old self).current().plan
  claim every entry in made.entries {
    @history.offers.follows(old @history.offers, entry, made.months)
  }

  claim @history.has_called_off(old @history, made, @setup.dates)
  claim @history.owes_the_kept_nothing(made, @setup.dates)
  claim @history.writing.export.is_of(made) and @history.writing.months == made.months
  claim @history.told.agrees_with(old @history.told, (old self).current().plan.entries)

  shown = @current()
  written = documents.prepare(shown.plan, @setup.dates, @history.offers)
  @history.edit_value(history => history.record(shown.plan, @setup.dates))
  @summary = summarize(@appointments, @setup, @history, @today)
  written
}

// Opens the field for the review's selected appointment, or says why not.
pub fn App.open_time_field(edit self) {
  shown = @current()
  match shown.members(@group).get(@row) {
    none => @message = :problem("This list is empty, so there's nobody to type a time for.")
    some(index) if shown.plan.entries[index].verdict() is :must_move => @time_field = TimeField {
      index,
    }
    some(_) => @message = :problem(Refusal.need_not_move.words())
  }
}

// Holds the time that's in the field and closes it, or says why not and returns none.
pub fn App.enter_time(edit self, field: TimeField) -> Slot? {
  claim @today == old @today and @step == old @step
  claim if field.index < @appointments.size
      and typed.parse(field.text, @appointments[field.index].booked.span.minutes()) returns slot {
    (result == slot) == typed.can_be_given(
      (old self).current().plan,
      old @history.offers,
      @today,
      field.index,
      slot,
    )
  }

  claim if result is none { identical(self, App { ..old self, time_field: @time_field }) }
  claim if result is some(slot) {
    @step.has_plan()
      and @current().plan.entries[field.index].replacement == slot
      and typed.parse(field.text, slot.span.minutes()) returns read_back
      and read_back == slot
  }

  {
    slot = typed.parse(field.text, @appointments[field.index].booked.span.minutes())
    @hold_typed(field.index, slot)
    @time_field = none
    slot
  } catch refusal {
    @time_field = TimeField { ..field, problem: refusal.words() }
    none
  }
}

// Holds a typed time with the rest of its plan, as one writing. The files have to be written next.
pub fn App.hold_typed(edit self, index: Size, slot: Slot) {
  require @step.has_plan()
  spec shown = (old self).current().plan

  // It's given exactly as typed, or refused with nothing changed.
  claim succeeds == typed.can_be_given(shown, old @history.offers, @today, index, slot)
  claim if fails { identical(self, old self) }
  claim if succeeds {
    @current().plan.entries[index].replacement == slot
      and @history.offers.given_to(@appointments[index]) == slot
  }

  // It costs nobody else their booking, or a time that's held.
  claim if succeeds {
    every other, entry in shown.entries {
      now = @current().plan.entries[other]
      now.stays == entry.stays
        and (other == index
          or not (old @history).offers.is_held(entry, shown.months)
          or now.replacement == entry.replacement)
    }
  }

  // It's recorded just as a time that the wizard chose is.
  spec usual = Search { today: old @today, reach: old @setup.reach }
  claim if typed.plan_with(shown, old @history.offers, usual, index, slot) returns made {
    (every entry in made.entries {
      @history.offers.follows(old @history.offers, entry, made.months)
    })
      and @history.offers.has_recorded(made)
      and @history.has_called_off(old @history, made, @setup.dates)
      and @history.owes_the_kept_nothing(made, @setup.dates)
      and @history.writing.export.is_of(made)
      and @history.writing.months == made.months
  }

  claim if succeeds {
    @history.writing.office == shown.office
      and @history.told.agrees_with(old @history.told, shown.entries)
  }

  claim @setup == old @setup and @today == old @today
  claim @step == old @step and @appointments == old @appointments

  search = Search { today: @today, reach: @setup.reach }
  made = typed.plan_with(@current().plan, @history.offers, search, index, slot)
  @history.edit_value(history => history.record(made, @setup.dates))
  prove @history.writing.export.is_same_as(@appointments)
    and made.office.is_unchanged_by(@setup.office, @today)
  @summary = summarize(@appointments, @setup, @history, @today)
  proof plan.stays_first_come(made, shown)
  proof recorded_times_are_held(@current().plan, made, @history, @today)
}

// The notice in this row of those that are due.
pub fn App.due_at(self, row: Size) -> Update {
  shown = @current()
  @history.told.update_for(shown.plan.entries[shown.due[row]])
}

// If no notice is due, says so and returns false.
pub fn App.check_for_due(edit self) -> Bool {
  if not @current().due.is_empty() { return true }
  @message = :news("Nothing is due, so no round was written.")
  false
}

// All that's due, as a round. Nobody has been told yet.
pub fn App.next_round(self, number: Int) -> Round {
  claim result.has_unique_ids()
  claim every update in result.updates {
    any entry in @current().plan.entries {
      @history.told.is_due(entry, @today) and update == @history.told.update_for(entry)
    }
  }

  claim every entry in @current().plan.entries {
    if @history.told.is_due(entry, @today) { result.updates.has(@history.told.update_for(entry)) }
  }

  Round { number, day: @today, updates: List.filled_by(@current().due.size, row => @due_at(row)) }
}

// Records that a round's notices are in its files.
pub fn App.tell(edit self, round: Round) {
  claim @setup == old @setup and @today == old @today
  claim @step == old @step and @appointments == old @appointments
  claim @history.has_times_of(old @history)
  claim if round.has_unique_ids() {
    every one in @appointments.value {
      (every update in round.updates {
        if update.appointment == one { @history.told.last_to(one) == update.news }
      })
        and if every update in round.updates { update.appointment.id != one.id } {
          @history.told.last_to(one) == (old @history).told.last_to(one)
        }
    }
  }

  claim if round.has_unique_ids() {
    every one in @appointments.value {
      (before, after) = ((old @history).told.standing(one), @history.told.standing(one))
      before == after or before.is_given_up != after.is_given_up or any update in round.updates {
        update.appointment.id == one.id and update.appointment != one
      }
    }
  }

  var told = @history.told
  told.record(round)
  marked = @setup.dates.marked_months()
  if marked != @setup.dates.months() {
    in_force = @history.writing.office_for(@setup.office, @today)
    carried = carry_over(@appointments, @setup, @history, @today)
    reserve.reserve_counters(edit told, carried, in_force, marked, @appointments)
  }

  @history.edit_value(history => { history.told = told })
  if @step.has_plan() {
    @summary = summarize(@appointments, @setup, @history, @today)
  }
}
