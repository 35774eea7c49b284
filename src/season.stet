// The proofs that a time which was written outlasts a whole season of announcements and slips, and
// that new hours leave the past alone. The wizard doesn't run any of this.
part proofs/season

import time { Date }
import ./app { App }
import ./dates { Dates, Edge, Month }
import ./history { History, is_ruled_out }
import ./offers { Offers }
import ./plan { Entry, Plan, Standing, count_at_most, same_day_same_stays, same_month_same_stays }
import ./propose { has_no_early_standby, honors, still_works }
import ./slots { Slot }
import ./told { News, Round, Told }
import ./typed
import ./visitors { clashes, has_no_clashes }

// What may happen while the hours, the marked days and the bookings stay as they are. Toggling a
// day announces it, corrects another to it, or withdraws it. Enter on a typed time is
// `type_time`, for the appointment at that position, and then `write`.
pub type Event = toggle(Edge, Date) | new_day(Date) | write | round | type_time(Size, Slot)

// Does to the wizard what main does when a round's files are written.
pub fn issue_round(edit wizard: App) -> Round {
  require wizard.step.has_plan(), not wizard.current().plan.months.is_empty()
  spec shown = (old wizard).current().plan
  spec earlier = (old wizard).history.told

  // The last notice of every appointment that isn't over says what the plan says.
  claim every entry in shown.entries {
    earlier.is_over(entry, old wizard.today)
      or News.of(entry).repeats(wizard.history.told.last_to(entry.appointment))
  }

  // No visitor is told what they were last told, or has two notices for one appointment.
  claim result.has_unique_ids() and every update in result.updates {
    not update.news.repeats(earlier.last_to(update.appointment))
  }

  // What counts as told is just what's in the round.
  claim every entry in shown.entries {
    if result.updates.has(earlier.update_for(entry)) {
      wizard.history.told.last_to(entry.appointment) == News.of(entry)
    } else {
      wizard.history.told.last_to(entry.appointment) == earlier.last_to(entry.appointment)
    }
  }

  // The times in its notices are held from then on.
  claim wizard.history.offers.has_recorded(shown) and wizard.history.writing.office == shown.office
  claim every entry in shown.entries {
    wizard.history.offers.follows(old wizard.history.offers, entry, shown.months)
  }

  claim wizard.history.has_called_off(old wizard.history, shown, wizard.setup.dates)
  claim wizard.history.writing.export.is_of(shown) and wizard.history.writing.months == shown.months

  // A booking is given up if its notice says that it must move, and that's never undone.
  claim gives_up_only_movers(wizard.history.told, shown)
  claim every update in result.updates {
    wizard.history.told.standing(update.appointment).is_given_up
      == (update.news.kind is :moved | :unplaced)
  }

  claim wizard.setup == old wizard.setup and wizard.today == old wizard.today
  claim wizard.step == old wizard.step and wizard.appointments == old wizard.appointments

  round = wizard.next_round(wizard.history.told.last_round + 1)
  _ = wizard.give_out()
  spec recorded = wizard.history
  wizard.tell(round)
  proof history.telling_calls_nothing_off(
    wizard.history,
    recorded,
    old wizard.history,
    shown,
    wizard.setup.dates,
  )
  round
}

// Whether `later` has no possibility that `written` hadn't.
pub spec fn is_narrower(later: Plan, written: Plan) -> Bool {
  every month in later.months { written.months.has(month) }
}

// Whether everyone who had a time in `written`, and still needs one, has the same one in `later`.
pub spec fn has_times_of(later: Plan, written: Plan) -> Bool {
  later.entries.size == written.entries.size and every i, entry in later.entries {
    if entry.verdict() is not :keep and written.entries[i].replacement is some(slot) {
      entry.replacement == slot
    }
  }
}

// The same, apart from those for whom one of these events types a time.
spec fn has_untyped_times_of(later: Plan, written: Plan, events: [Event]) -> Bool {
  later.entries.size == written.entries.size and every i, entry in later.entries {
    if entry.verdict() is not :keep and written.entries[i].replacement is some(slot) {
      entry.replacement == slot or types_for(events, i)
    }
  }
}

spec fn types_for(events: [Event], index: Int) -> Bool {
  any event in events { event is :type_time(caller, _) and caller == index }
}

// Writes the files, and returns the plan on the screen after these events. Returns none if they
// include writing for, or end with, a possibility that had been ruled out at the start or at a
// round. So it does if they put the clock back to before a change of hours, which would then apply
// to more days, or to before a standby time that's on an earlier day than its booking.
pub fn plan_after(start: App, events: [Event]) -> Plan? {
  require start.step.has_plan()

  claim if result is some(later) { has_untyped_times_of(later, start.current().plan, events) }

  // So a time that was written before any announcement is never lost.
  claim if start.setup.dates.first.announced is none
      and start.setup.dates.last.announced is none
      and every event in events {
        event is not :round
          and (event is not :new_day(today)
            or (start.current().plan.office.is_unchanged_after(today)
              and has_no_early_standby(start.current().plan, today)))
      } {
    result is some(later) and has_untyped_times_of(later, start.current().plan, events)
  }

  first = start.current()
  var wizard = copy start, possible = copy first.plan.months, promised = copy first.plan
  _ = wizard.give_out()
  proof writing_puts_on_record(wizard.history, start.history.told, promised)
  for event in events {
    // The promised times stay on record.
    invariant wizard.step.has_plan() and is_on_record(wizard.history, promised, possible)

    // Neither the hours nor the date can spoil one.
    invariant has_office_of(wizard, first.plan) and has_no_early_standby(first.plan, wizard.today)
    invariant first.plan.adds_to(promised) and every i, entry in promised.entries {
      entry.replacement == first.plan.entries[i].replacement or types_for(events, i)
    }

    invariant every month in possible { first.plan.months.has(month) }
    invariant possible == first.plan.months or events.has(:round)

    match event {
      :toggle(edge, day) => wizard.toggle_announced(edge, day)
      :new_day(today) => {
        if is_too_far_back(first.plan, today) { return none }
        wizard.set_today(today)
      }
      :type_time(_, _) | :write | :round => {
        shown = wizard.current()
        proof all_were_possible(start.setup.dates, wizard.setup.dates, first.plan, shown.plan)
        if not shown.plan.months.all(month => possible.has(month)) { return none }

        proof the_screen_has_them(wizard, shown.plan, first.plan, promised, possible)
        if event is :type_time(index, slot) {
          type_time(edit wizard, edit promised, possible, index, slot)
        } else {
          write(edit wizard, promised, edit possible, is_round: event is :round)
        }
      }
    }
  }

  last = wizard.current()
  proof all_were_possible(start.setup.dates, wizard.setup.dates, first.plan, last.plan)
  if not last.plan.months.all(month => possible.has(month)) { return none }
  proof the_screen_has_them(wizard, last.plan, first.plan, promised, possible)
  last.plan
}

fn is_too_far_back(written: Plan, today: Date) -> Bool {
  claim result
    != (written.office.is_unchanged_after(today) and has_no_early_standby(written, today))

  written.office.former.any(past => today < past.last_day)
    or written.entries.any(
      entry => entry.replacement is some(slot) and entry.is_too_early(slot, today)
    )
}

// `promised` has the times that have to last. A round leaves only its own months possible.
fn write(edit wizard: App, promised: Plan, edit possible: List<Month>, is_round: Bool) {
  require wizard.step.has_plan()
  proved require may_write(wizard, promised, possible)
  claim is_on_record(wizard.history, promised, possible)
    and wizard.history.writing.office == promised.office
  claim (is_round or possible == old possible)
    and every month in possible { (old possible).has(month) }
  claim wizard.setup == old wizard.setup and wizard.today == old wizard.today
  claim wizard.step == old wizard.step and wizard.appointments == old wizard.appointments

  shown = wizard.current()
  if is_round {
    if shown.plan.months.is_empty() { panic("no plan is made without a possibility") }
    _ = issue_round(edit wizard)
    possible = shown.plan.months
  } else {
    _ = wizard.give_out()
  }

  proof rewriting_keeps_on_record(
    shown.plan,
    wizard.setup.dates,
    promised,
    promised,
    old possible,
    old wizard.history,
    wizard.history,
  )
}

// A caller's time goes from `promised` if they're given another.
fn type_time(edit wizard: App, edit promised: Plan, possible: [Month], index: Size, slot: Slot) {
  require wizard.step.has_plan()
  proved require may_write(wizard, promised, possible)
  claim is_on_record(wizard.history, promised, possible)
    and wizard.history.writing.office == promised.office
  claim (old promised).adds_to(promised) and every i, entry in promised.entries {
    i == index or entry.replacement == (old promised).entries[i].replacement
  }

  claim wizard.setup == old wizard.setup and wizard.today == old wizard.today
  claim wizard.step == old wizard.step and wizard.appointments == old wizard.appointments

  shown = wizard.current()
  search = propose.Search { today: wizard.today, reach: wizard.setup.reach }
  made = typed.plan_with(shown.plan, wizard.history.offers, search, index, slot) catch _ { return }
  wizard.hold_typed(index, slot) catch _ { return }
  if promised.entries[index].replacement != slot { promised.withdraw(index) }
  proof plan.stays_first_come(made, shown.plan)
  proof rewriting_keeps_on_record(
    made,
    wizard.setup.dates,
    old promised,
    promised,
    possible,
    old wizard.history,
    wizard.history,
  )
}

// Once files have been written, two wizards that differ in their timetables and Eid's length agree
// on who keeps a booking that's today or earlier.
pub proof fn new_hours_move_nobody_who_was_served(one: App, other: App) {
  require one.history.writing.office is not none, identical(one.history, other.history)
  require one.today == other.today, one.appointments.value == other.appointments.value
  require one.setup.dates == other.setup.dates
  require one.setup.office.closed_days == other.setup.office.closed_days
  claim if one.summary is some(before) and other.summary is some(after) {
    every i, entry in before.plan.entries {
      if entry.appointment.booked.date <= one.today { after.plan.entries[i].stays == entry.stays }
    }
  }

  if one.summary is some(before) and other.summary is some(after) {
    same_day_same_stays(before.plan, after.plan, one.today, before.plan.entries.size)
  }
}
