// The proofs that a time which was written outlasts a whole season of announcements and slips, and
// that new hours leave the past alone. The wizard doesn't run any of this.
part proofs/season

import time { Date }
import ./app { App }
import ./dates { Dates, Edge, Month }
import ./offers { Offers }
import ./plan { Entry, Plan, Standing, count_at_most, same_day_same_stays, same_month_same_stays }
import ./propose { honors, still_works }
import ./slots { Slot }
import ./told { News, Round, Told }
import ./typed
import ./visitors { clashes, has_no_clashes }

// What may happen while the hours, the marked days and the bookings stay as they are. Toggling a
// day announces it, corrects another to it, or withdraws it. Enter on a typed time is
// `type_time`, for the appointment at that position, and then `write`.
pub type Event = toggle(Edge, Date) | new_day(Date) | write | round | type_time(Size, Slot)

// Does to the wizard what main does when a round's files are written.
pub fn issue_round(edit wizard: App) -> Round {
  require wizard.step.has_plan(), not wizard.current().plan.months.is_empty()
  spec shown = (old wizard).current().plan
  spec earlier = (old wizard).given.told

  // The last notice of every appointment that isn't over says what the plan says.
  claim every entry in shown.entries {
    earlier.is_over(entry, old wizard.today)
      or News.of(entry).repeats(wizard.given.told.last_to(entry.appointment))
  }

  // No visitor is told what they were last told, or has two notices for one appointment.
  claim result.has_unique_ids() and every update in result.updates {
    not update.news.repeats(earlier.last_to(update.appointment))
  }

  // What counts as told is just what's in the round.
  claim every entry in shown.entries {
    if result.updates.has(earlier.update_for(entry)) {
      wizard.given.told.last_to(entry.appointment) == News.of(entry)
    } else {
      wizard.given.told.last_to(entry.appointment) == earlier.last_to(entry.appointment)
    }
  }

  // The times in its notices are held from then on.
  claim wizard.given.has_recorded(shown) and wizard.given.office == shown.office
  claim every entry in shown.entries { wizard.given.follows(old wizard.given, entry) }

  // A booking is given up if its notice says that it must move, and that's never undone.
  claim gives_up_only_movers(wizard.given.told, shown)
  claim every update in result.updates {
    wizard.given.told.standing(update.appointment).is_given_up
      == (update.news.kind is :moved | :unplaced)
  }

  claim wizard.setup == old wizard.setup and wizard.today == old wizard.today
  claim wizard.step == old wizard.step and wizard.appointments == old wizard.appointments

  round = wizard.next_round(wizard.given.told.last_round + 1)
  _ = wizard.give_out()
  wizard.tell(round)
  round
}

// Whether `later` has no possibility that `written` hadn't.
pub spec fn is_narrower(later: Plan, written: Plan) -> Bool {
  every month in later.months { written.months.has(month) }
}

// Whether everyone who had a time in `written`, and still needs one, has the same one in `later`.
pub spec fn has_times_of(later: Plan, written: Plan) -> Bool {
  later.entries.size == written.entries.size and every i, entry in later.entries {
    if entry.verdict() is not :keep and written.entries[i].replacement is some(slot) {
      entry.replacement == slot
    }
  }
}

// The same, apart from those for whom one of these events types a time.
spec fn has_untyped_times_of(later: Plan, written: Plan, events: [Event]) -> Bool {
  later.entries.size == written.entries.size and every i, entry in later.entries {
    if entry.verdict() is not :keep and written.entries[i].replacement is some(slot) {
      entry.replacement == slot or types_for(events, i)
    }
  }
}

spec fn types_for(events: [Event], index: Int) -> Bool {
  any event in events { event is :type_time(caller, _) and caller == index }
}

// Writes the files, and returns the plan on the screen after these events. Returns none if they
// include writing for, or end with, a possibility that had been ruled out at the start or at a
// round. So it does if they put the clock back to before a change of hours, which would then apply
// to more days.
pub fn plan_after(start: App, events: [Event]) -> Plan? {
  require start.step.has_plan()

  claim if result is some(later) { has_untyped_times_of(later, start.current().plan, events) }

  // So a time that was written before any announcement is never lost.
  claim if start.setup.dates.first.announced is none
      and start.setup.dates.last.announced is none
      and every event in events {
        event is not :round
          and (event is not :new_day(today)
            or start.current().plan.office.is_unchanged_after(today))
      } {
    result is some(later) and has_untyped_times_of(later, start.current().plan, events)
  }

  first = start.current()
  var wizard = copy start, possible = first.plan.months, promised = copy first.plan
  _ = wizard.give_out()
  for event in events {
    invariant wizard.step.has_plan() and protects(wizard.given, promised)
    invariant may_follow(wizard.given.told, promised, possible)
    invariant promised.is_first_come() and has_no_clashes(promised.entries)
    invariant promised.has_verdicts_of(first.plan) and every i, entry in promised.entries {
      entry.replacement == first.plan.entries[i].replacement or types_for(events, i)
    }

    invariant every month in possible { first.plan.months.has(month) }
    invariant possible == first.plan.months or events.has(:round)
    invariant wizard.given.office == first.plan.office
      and first.plan.office.is_unchanged_by(wizard.setup.office, wizard.today)

    match event {
      :toggle(edge, day) => wizard.toggle_announced(edge, day)
      :new_day(today) => {
        if first.plan.office.former.any(past => today < past.last_day) { return none }
        wizard.set_today(today)
      }
      :type_time(index, slot) => {
        shown = wizard.current()
        proof all_were_possible(start.setup.dates, wizard.setup.dates, first.plan, shown.plan)
        if not shown.plan.months.all(month => possible.has(month)) { return none }
        type_time(edit wizard, edit promised, possible, index, slot)
      }
      :write | :round => {
        shown = wizard.current()
        proof all_were_possible(start.setup.dates, wizard.setup.dates, first.plan, shown.plan)
        if not shown.plan.months.all(month => possible.has(month)) { return none }

        spec before = wizard.given
        proof protected_times_are_held(shown.plan, promised, before, wizard.today)
        if event is :write {
          _ = wizard.give_out()
        } else {
          if shown.plan.months.is_empty() { panic("no plan is made without a possibility") }
          _ = issue_round(edit wizard)
          possible = shown.plan.months
          proof giving_up_may_follow(wizard.given.told, shown.plan, promised)
        }

        proof rewriting_protects(shown.plan, promised, before, wizard.given)
      }
    }
  }

  last = wizard.current()
  proof all_were_possible(start.setup.dates, wizard.setup.dates, first.plan, last.plan)
  if not last.plan.months.all(month => possible.has(month)) { return none }
  proof protected_times_are_held(last.plan, promised, wizard.given, wizard.today)
  last.plan
}

// `promised` has the times that have to last. A caller's goes from it if they're given another.
fn type_time(edit wizard: App, edit promised: Plan, possible: [Month], index: Size, slot: Slot) {
  require wizard.step.has_plan()
  proved require is_same_season(wizard.current().plan, promised)
    and is_narrower(wizard.current().plan, promised)
  proved require wizard.given.office == promised.office
    and promised.office.is_unchanged_by(wizard.setup.office, wizard.today)
  proved require promised.is_first_come() and has_no_clashes(promised.entries)
  proved require protects(wizard.given, promised)
    and may_follow(wizard.given.told, promised, possible)
  claim promised.is_first_come() and has_no_clashes(promised.entries)
  claim protects(wizard.given, promised) and may_follow(wizard.given.told, promised, possible)
  claim promised.has_verdicts_of(old promised) and every i, entry in promised.entries {
    i == index or entry.replacement == (old promised).entries[i].replacement
  }

  claim wizard.given.office == promised.office
  claim wizard.setup == old wizard.setup and wizard.today == old wizard.today
  claim wizard.step == old wizard.step and wizard.appointments == old wizard.appointments

  shown = wizard.current()
  spec before = wizard.given
  search = propose.Search { today: wizard.today, reach: wizard.setup.reach }
  made = typed.plan_with(shown.plan, wizard.given, search, index, slot) catch _ { return }
  wizard.hold_typed(index, slot) catch _ { return }
  proof protected_times_are_held(shown.plan, promised, before, wizard.today)
  spec earlier = promised
  if promised.entries[index].replacement != slot { promised.withdraw(index) }
  proof plan.stays_first_come(promised, earlier)
  proof retyping_protects(made, earlier, promised, before, wizard.given)
}

// Once files have been written, two wizards that differ in their timetables and Eid's length agree
// on who keeps a booking that's today or earlier.
pub proof fn new_hours_move_nobody_who_was_served(one: App, other: App) {
  require one.given.office is not none, one.given.office == other.given.office
  require one.today == other.today, one.appointments.value == other.appointments.value
  require one.setup.dates == other.setup.dates, identical(one.given.told, other.given.told)
  require one.setup.office.closed_days == other.setup.office.closed_days
  claim if one.summary is some(before) and other.summary is some(after) {
    every i, entry in before.plan.entries {
      if entry.appointment.booked.date <= one.today { after.plan.entries[i].stays == entry.stays }
    }
  }

  if one.summary is some(before) and other.summary is some(after) {
    same_day_same_stays(before.plan, after.plan, one.today, before.plan.entries.size)
  }
}
