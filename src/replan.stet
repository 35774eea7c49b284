// The way from the history to today's plan, when the export or the office may have changed since
// the last writing:
// 1. `carry_over` keeps a changed export from disturbing the days that have begun.
// 2. `set_aside` keeps a changed office from bringing back a time on one of those days.
// 3. `propose.make_plan` holds the times that are left, and finds the rest.
//
// The first two work on a copy of the history. Only a writing or a round changes the real one.
import time { Date }
import ./appointments { Appointment, has_unique_ids }
import ./begun
import ./history { History }
import ./office { Office }
import ./plan { Entry, Plan, bars_on }
import ./propose { Search }
import ./setup { Setup }
import ./summary { Summary }
import ./writing { Writing }

pub fn summarize(
  booked: [Appointment],
  entered: Setup,
  history: Frozen<History>,
  today: Date,
) -> Frozen<Summary> {
  // These are steps toward the claims on `App`, which say what they mean.
  claim if has_unique_ids(booked) and history.writing.office is some(written) {
    carried = carry_over(booked, entered, history, today)
    if propose.hold_times(
      written,
      entered.dates.months(),
      booked,
      carried,
      today,
    ) returns unchanged {
      propose.honors_like(result.plan, unchanged.0, carried.offers, today)
    }
  }

  claim if has_unique_ids(booked) {
    expected =
      begun.expected_bars(booked, history, entered.office.closed_days, entered.dates, today)
    begun.has_bars_until(result.plan, expected, today)
  }

  claim propose.keeps_the_rules(
    result.plan,
    set_aside(booked, entered, carry_over(booked, entered, history, today), today),
    today,
  )
  claim if history.writing.office is some(written)
      and written.is_unchanged_by(entered.office, today)
      and history.writing.export.is_same_as(booked) {
    propose.keeps_the_rules(result.plan, history, today)
  }

  claim every entry in result.plan.entries {
    entry.standing == history.told.standing(entry.appointment)
  }

  claim result.plan.office == history.writing.office_for(entered.office, today)
  claim result.plan.months == entered.dates.months() and entered.dates.leaves(result.plan.months)
  claim result.plan.entries.map(entry => entry.appointment) == booked
  claim propose.has_no_early_standby(result.plan, today)

  search = Search { today, reach: entered.reach }
  in_force = history.writing.office_for(entered.office, today)
  carried = carry_over(booked, entered, history, today)
  to_honor = set_aside(booked, entered, carried, today)
  made = propose.make_plan(in_force, entered.dates.months(), booked, search, to_honor)
  proof propose.setting_aside_spoils_nothing(made, carried.offers, to_honor.offers, today)
  Frozen.of(Summary.new(made, history, today, is_final: entered.dates.confirmed() is not none))
}

// The history with bars for the export that there is now. If a changed row's given time is today or
// past, it goes behind the others.
pub fn carry_over(
  booked: [Appointment],
  entered: Setup,
  history: Frozen<History>,
  today: Date,
) -> Frozen<History> {
  claim identical(result.told, history.told) and result.writing.office == history.writing.office
  claim if history.writing.office is some(written)
      and written.is_unchanged_by(entered.office, today)
      and history.writing.export.is_same_as(booked) {
    identical(result, history)
  }

  // No time is dropped. One goes after the others only if its row has changed and its day has
  // begun.
  claim every one: Appointment { result.offers.has_time_of(history.offers, one) }
  claim if has_unique_ids(booked) and history.writing.export.changes_in(booked) returns changes {
    every i, one in booked {
      if changes.get(i) == :same or not history.offers.has_passed(one, today) {
        result.offers.has_offer_of(history.offers, one)
      }
    }
  }

  // Nobody is newly barred unless their booking or their given time is today or past.
  claim if has_unique_ids(booked) and not identical(result, history) {
    every one in booked {
      one.booked.date <= today
        or history.offers.has_passed(one, today)
        or not result.writing.export.bars_by_id.has(one.id)
    }
  }

  // The hours that are entered have no say in who is barred on those days.
  claim if has_unique_ids(booked) {
    expected =
      begun.expected_bars(booked, history, entered.office.closed_days, entered.dates, today)
    every one in booked {
      if one.booked.date <= today {
        bars_on(one, result.writing.export.bars_by_id) == bars_on(one, expected)
      }
    }
  }

  written = history.writing.office else return history
  in_force = history.writing.office_for(entered.office, today)

  // A change to the office alone can lift a bar, as when the day of a given time is closed.
  if in_force == written and history.writing.export.is_same_as(booked) { return history }

  changes = history.writing.export.changes_in(booked)
  var carried = history.value
  carried.writing.export.bars_by_id = begun.bars_for(booked, changes, history, entered, today)
  carried.offers.demote(booked, changes.map(change => change.tier), today)
  Frozen.of(carried)
}

// The history with each time demoted or forgotten that's today or past, and that only a change to
// the office would bring back.
pub fn set_aside(
  booked: [Appointment],
  entered: Setup,
  history: Frozen<History>,
  today: Date,
) -> Frozen<History> {
  claim result.offers.has_future_times_of(history.offers, today)
    and identical(result.told, history.told)
  claim result.offers.only_sets_aside(history.offers)
    and identical(result.writing.export, history.writing.export)

  // A time that would be held without the change keeps its place.
  claim if has_unique_ids(booked) and history.writing.office is some(written) {
    if propose.hold_times(
      written,
      entered.dates.months(),
      booked,
      history,
      today,
    ) returns unchanged {
      every entry in unchanged.0.entries {
        if history.offers.is_undisturbed(entry, today) {
          result.offers.has_offer_of(history.offers, entry.appointment)
        }
      }
    }
  }

  in_force = history.writing.office_for(entered.office, today)
  written = history.writing.office else return history
  if in_force == written or not booked.any(one => history.offers.has_passed(one, today)) {
    return history
  }

  (unchanged, _) = propose.hold_times(written, entered.dates.months(), booked, history, today)
  var adjusted = history
  adjusted.edit_value(draft => set_aside_unheld(edit draft, booked, unchanged, in_force, today))
  adjusted
}

// `unchanged` is the plan for `booked` in the office as it was last written.
fn set_aside_unheld(
  edit history: History,
  booked: [Appointment],
  unchanged: Plan,
  changed: Office,
  today: Date,
) {
  proved require unchanged.entries.map(entry => entry.appointment) == booked
  spec earlier = old history.offers
  claim identical(history, History { ..old history, offers: history.offers })
  claim history.offers.has_future_times_of(earlier, today)
    and history.offers.only_sets_aside(earlier)
  claim if has_unique_ids(booked) {
    every entry in unchanged.entries {
      if earlier.is_undisturbed(entry, today) {
        history.offers.has_offer_of(earlier, entry.appointment)
      }
    }
  }

  // Someone else may have been served at such a time, so it goes behind all the others.
  edit offers = history.offers
  tiers: List<Size> =
    unchanged.entries.map(entry => if offers.is_undisturbed(entry, today) { 0 } else { 1 })
  offers.demote(booked, tiers, today)

  for index, entry in unchanged.entries {
    invariant offers.has_future_times_of(earlier, today) and offers.only_sets_aside(earlier)
    invariant if has_unique_ids(booked) {
      every i, one in booked {
        if tiers[i] == 0 { offers.has_offer_of(earlier, one) }
      }
    }

    // A visitor who was turned away had no reason to come at it.
    if tiers[index] > 0 and is_turned_away(entry, history.writing, changed) {
      offers.forget(entry.appointment)
    }
  }
}

// Whether the last writing kept this booking, and its day is now closed.
fn is_turned_away(entry: Entry, last: Writing, office: Office) -> Bool {
  not last.lists_as_mover(entry.appointment)
    and not entry.standing.is_given_up
    and office.is_closed_on(entry.appointment.booked.date)
}
