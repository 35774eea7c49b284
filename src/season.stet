// The proof that a time which was written outlasts a whole season of announcements and slips. The
// wizard doesn't run any of this.
part proofs/season

import time { Date }
import ./app { App }
import ./dates { Dates, Edge }
import ./offers { Offers }
import ./plan { Entry, Plan, count_at_most, same_month_same_stays }
import ./propose { honors, still_works }
import ./slots { Slot }
import ./visitors { clashes, has_no_clashes }

// What may happen while the hours, the marked days and the bookings stay as they are. Toggling a
// day announces it, corrects another to it, or withdraws it.
pub type Event = toggle(Edge, Date) | new_day(Date) | write

// Whether `later` has no possibility that `written` hadn't.
pub spec fn is_narrower(later: Plan, written: Plan) -> Bool {
  every month in later.months { written.months.has(month) }
}

// Whether everyone who had a time in `written`, and still needs one, has the same one in `later`.
pub spec fn has_times_of(later: Plan, written: Plan) -> Bool {
  later.entries.size == written.entries.size and every i, entry in later.entries {
    if entry.verdict() is not :keep and written.entries[i].replacement is some(slot) {
      entry.replacement == slot
    }
  }
}

// Writes the files, and returns the plan on the screen after these events. Returns none if they
// include writing for a possibility that had been ruled out at the start.
pub fn plan_after(start: App, events: [Event]) -> Plan? {
  require start.step.has_plan()

  claim if result is some(later) and is_narrower(later, start.current().plan) {
    has_times_of(later, start.current().plan)
  }

  // So a time that was written before any announcement is never lost.
  claim if start.setup.dates.first.announced is none and start.setup.dates.last.announced is none {
    result is some(later) and has_times_of(later, start.current().plan)
  }

  first = start.current()
  var wizard = copy start
  _ = wizard.give_out()
  for event in events {
    invariant wizard.step.has_plan() and protects(wizard.given, first.plan)

    match event {
      :toggle(edge, day) => wizard.toggle_announced(edge, day)
      :new_day(today) => wizard.set_today(today)
      :write => {
        shown = wizard.current()
        proof all_were_possible(start.setup.dates, wizard.setup.dates, first.plan, shown.plan)
        if not shown.plan.months.all(month => first.plan.months.has(month)) { return none }

        spec before = wizard.given
        proof protected_times_are_held(shown.plan, first.plan, before)
        _ = wizard.give_out()
        proof rewriting_protects(shown.plan, first.plan, before, wizard.given)
      }
    }
  }

  last = wizard.current()
  proof all_were_possible(start.setup.dates, wizard.setup.dates, first.plan, last.plan)
  proof protected_times_are_held(last.plan, first.plan, wizard.given)
  last.plan
}
