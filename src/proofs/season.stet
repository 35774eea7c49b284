// Why a written time lasts: all that could be in its way in a later plan was in the written one
// too.
part of season

spec fn may_move(written: Plan, index: Int, possible: [Month]) -> Bool {
  any month in possible { written.moves(index, month) }
}

// Whether each time in `written` that may yet be needed is still on record, is owed under each
// month that needs it, and is older than any other that could compete with it.
spec fn protects(history: History, written: Plan, possible: [Month]) -> Bool {
  every index, entry in written.entries {
    if entry.replacement is some(slot) and may_move(written, index, possible) {
      history.offers.given_to(entry.appointment) == slot
        and is_owed(history, written, index, possible)
        and is_oldest(history.offers, written, entry)
    }
  }
}

// The last part is why the next writing won't forget it.
spec fn is_owed(history: History, written: Plan, index: Int, possible: [Month]) -> Bool {
  visitor = written.entries.get(index)?.appointment else return false
  (every month in possible {
    if written.moves(index, month) { history.offers.is_owed_under(visitor, month) }
  })
    and any month in possible {
      written.moves(index, month) and history.was_for(visitor, month)
    }
}

spec fn is_oldest(given: Offers, written: Plan, entry: Entry) -> Bool {
  every other in written.entries {
    other.verdict() is :keep
      or other.replacement is not none
      or given.given_to(other.appointment) is none
      or given.rank_of(entry.appointment) < given.rank_of(other.appointment)
  }
}

// Whether `possible` has all of `later`'s months, and none that `written` hadn't.
spec fn lies_between(possible: [Month], later: Plan, written: Plan) -> Bool {
  (every month in later.months { possible.has(month) })
    and every month in possible { written.months.has(month) }
}

spec fn is_same_season(later: Plan, written: Plan) -> Bool {
  later.office == written.office
    and later.entries.size == written.entries.size
    and every i, entry in later.entries {
      entry.appointment == written.entries[i].appointment
        and entry.bars == written.entries[i].bars
        and is_as_written(entry.standing, written, i, later.months)
    }
}

// Whether a booking stands as it did in `written`, or has since been given up, but had no counter
// there under any of `months`.
spec fn is_as_written(standing: Standing, written: Plan, index: Int, months: [Month]) -> Bool {
  entry = written.entries.get(index) else return false
  standing == entry.standing
    or (standing.is_given_up
      and not entry.standing.is_given_up
      and entry.verdict() is not :keep
      and every possibility, month in written.months {
        if months.has(month) { entry.stays.get(possibility) == false }
      })
}

spec fn may_follow(told: Told, written: Plan, months: [Month]) -> Bool {
  every index, entry in written.entries {
    is_as_written(told.standing(entry.appointment), written, index, months)
  }
}

spec fn gives_up_only_movers(told: Told, shown: Plan) -> Bool {
  every entry in shown.entries {
    standing = told.standing(entry.appointment)
    standing == entry.standing
      or (standing.is_given_up and not entry.standing.is_given_up and entry.verdict() is :must_move)
  }
}

// Whoever must move now had no counter in the written plan either, under the months that are left.
proof fn giving_up_may_follow(told: Told, later: Plan, written: Plan) {
  require is_same_season(later, written), later.is_first_come(), written.is_first_come()
  require is_narrower(later, written), gives_up_only_movers(told, later)
  claim may_follow(told, written, later.months)

  narrowing_only_settles(later, written)
  prove every before, month in written.months {
    if later.months.find(month) is some(possibility) {
      every i, entry in later.entries {
        entry.stays[possibility] == written.entries[i].stays[before]
      }
    }
  } by {
    if later.months.find(month) is some(possibility) {
      same_month_same_stays(later, possibility, written, before)
    }
  }
}

// A month that's still possible moves the same bookings as it did.
proof fn same_month_same_moves(
  later: Plan,
  written: Plan,
  possible: [Month],
  index: Size,
  month: Month,
) {
  require later.is_first_come(), written.is_first_come(), later.office == written.office
  require later.entries.size == written.entries.size, index < later.entries.size
  require every i, entry in later.entries {
    entry.appointment == written.entries[i].appointment
      and entry.bars == written.entries[i].bars
      and is_as_written(entry.standing, written, i, possible)
  }

  claim if possible.has(month) and later.months.has(month) and written.months.has(month) {
    later.moves(index, month) == written.moves(index, month)
  }

  prove every now in 0..later.months.size, before in 0..written.months.size {
    if possible.has(month) and later.months[now] == month and written.months[before] == month {
      later.entries[index].keeps(now) == written.entries[index].keeps(before)
    }
  } by {
    if possible.has(month) and later.months[now] == month and written.months[before] == month {
      same_month_same_stays(later, now, written, before)
    }
  }
}

// Whoever needs a time now did in the written plan, under one of the months that are left.
proof fn movers_may_move(later: Plan, written: Plan, index: Size) {
  require is_same_season(later, written), later.is_first_come(), written.is_first_come()
  require is_narrower(later, written), index < later.entries.size
  claim later.entries[index].verdict() is :keep or may_move(written, index, later.months)

  prove every possibility, month in later.months {
    later.entries[index].keeps(possibility) or written.moves(index, month)
  } by {
    same_month_same_moves(later, written, later.months, index, month)
  }
}

// Whether `after` is `before`, with `later` recorded as a writing.
spec fn is_rewritten(after: History, before: History, later: Plan, calendar: Dates) -> Bool {
  after.offers.has_recorded(later)
    and after.has_called_off(before, later, calendar)
    and after.writing.export.is_of(later)
    and after.writing.months == later.months
    and every entry in later.entries { after.offers.follows(before.offers, entry, later.months) }
}

// Whether `left` is `written` without the times that `later` has replaced.
spec fn replaces_only(later: Plan, written: Plan, left: Plan) -> Bool {
  written.adds_to(left) and has_times_of(later, left) and every i, entry in later.entries {
    was = written.entries[i].replacement
    left.entries[i].replacement == was
      or (entry.verdict() is not :keep and entry.replacement != was)
  }
}

// Only an announcement can have made a time needless, so a writing doesn't forget it.
proof fn rewriting_still_owes(
  later: Plan,
  calendar: Dates,
  written: Plan,
  possible: [Month],
  before: History,
  after: History,
  index: Size,
) {
  require is_same_season(later, written), later.is_first_come(), written.is_first_come()
  require lies_between(possible, later, written),
    every month in possible { calendar.has_marked(month) }
  require every i, entry in later.entries { is_as_written(entry.standing, written, i, possible) }
  require is_rewritten(after, before, later, calendar)
  require index < later.entries.size, is_owed(before, written, index, possible)

  spec visitor = later.entries[index].appointment

  require later.entries[index].verdict() is :keep
    or later.entries[index].replacement == before.offers.given_to(visitor)

  claim is_owed(after, written, index, possible)
  claim after.offers.given_to(visitor) == before.offers.given_to(visitor)
    and after.offers.rank_of(visitor) == before.offers.rank_of(visitor)

  if later.entries[index].verdict() is :keep {
    prove every otherwise: Plan {
      if is_ruled_out(otherwise, later, calendar)
          and after.remembers_the_kept(before, later, otherwise) {
        is_owed(after, written, index, possible)
      }
    } by {
      if is_ruled_out(otherwise, later, calendar)
          and after.remembers_the_kept(before, later, otherwise) {
        prove every month in possible {
          if written.moves(index, month) { otherwise.moves(index, month) }
        } by {
          same_month_same_moves(later, written, possible, index, month)
          same_month_same_moves(otherwise, written, possible, index, month)
        }

        prove not after.writing.lists_as_mover(visitor)
          and after.remembers(before, visitor, otherwise, index)
      }
    }
  } else {
    movers_may_move(later, written, index)
    prove before.offers.is_held(later.entries[index], later.months)
  }
}

proof fn rewriting_protects(
  later: Plan,
  calendar: Dates,
  written: Plan,
  left: Plan,
  possible: [Month],
  before: History,
  after: History,
) {
  require is_same_season(later, written), later.is_first_come(), written.is_first_come()
  require lies_between(possible, later, written),
    every month in possible { calendar.has_marked(month) }
  require every i, entry in later.entries { is_as_written(entry.standing, written, i, possible) }
  require protects(before, written, possible), is_rewritten(after, before, later, calendar)
  require replaces_only(later, written, left)
  claim protects(after, left, possible)

  prove every i, entry in later.entries {
    entry.verdict() is :keep or may_move(written, i, possible)
  } by {
    movers_may_move(later, written, i)
  }

  prove every i, entry in left.entries {
    if entry.replacement is not none and may_move(written, i, possible) {
      is_owed(after, written, i, possible)
        and after.offers.given_to(entry.appointment) == entry.replacement
        and after.offers.rank_of(entry.appointment) == before.offers.rank_of(entry.appointment)
    }
  } by {
    if entry.replacement is not none and may_move(written, i, possible) {
      rewriting_still_owes(later, calendar, written, possible, before, after, i)
    }
  }

  // A time that was replaced is newer than all the others.
  prove every i, entry in later.entries {
    left.entries[i].replacement == written.entries[i].replacement
      or not before.offers.is_held(entry, later.months)
  }

  prove every i, entry in left.entries {
    if entry.replacement is not none and may_move(written, i, possible) {
      is_oldest(after.offers, left, entry)
    }
  }
}

proof fn narrowing_protects(later: Plan, written: Plan, possible: [Month], history: History) {
  require lies_between(possible, later, written), protects(history, written, possible)
  require history.writing.months == later.months
  claim protects(history, written, later.months)
}

proof fn protected_times_are_held(
  later: Plan,
  written: Plan,
  possible: [Month],
  history: History,
  today: Date,
) {
  require is_same_season(later, written), later.is_first_come(), written.is_first_come()
  require lies_between(possible, later, written), has_no_early_standby(written, today)
  require has_no_clashes(written.entries),
    protects(history, written, possible),
    honors(later, history.offers, today)
  require every entry in later.entries { entry.replacement is none or entry.verdict() is not :keep }
  claim holds_times_of(later, written, history.offers)

  narrowing_only_settles(later, written)
  prove every i, entry in later.entries {
    entry.verdict() is :keep or may_move(written, i, later.months)
  } by {
    movers_may_move(later, written, i)
  }

  prove owes_the_movers(history.offers, later, written)
  prove every i, entry in later.entries {
    if entry.verdict() is not :keep and written.entries[i].replacement is some(slot) {
      entry.replacement == slot
    }
  } by {
    if written.entries[i].replacement is some(slot) and entry.replacement != slot {
      protected_time_works(later, written, history.offers, i, slot)
    }
  }
}

spec fn owes_the_movers(given: Offers, later: Plan, written: Plan) -> Bool {
  later.entries.size == written.entries.size and every i, entry in written.entries {
    if later.entries[i].verdict() is not :keep and entry.replacement is some(slot) {
      given.owed_to(entry.appointment, later.months) == slot and is_oldest(given, written, entry)
    }
  }
}

// A plan that's made again, once it has been recorded, has all the same times.
pub proof fn recorded_times_are_held(later: Plan, written: Plan, history: History, today: Date) {
  require later.office == written.office, later.months == written.months
  require later.entries.size == written.entries.size
  require every i, entry in later.entries { entry.is_same_booking(written.entries[i]) }

  require written.is_first_come(),
    has_no_clashes(written.entries),
    history.offers.has_recorded(written)
  require typed.only_movers_have_times(written), propose.keeps_the_rules(later, history, today)
  require history.writing.months == written.months, has_no_early_standby(written, today)
  claim later.has_verdicts_of(written) and has_times_of(later, written)

  protected_times_are_held(later, written, written.months, history, today)
  prove every possibility in 0..later.months.size {
    every i, entry in later.entries {
      entry.stays[possibility] == written.entries[i].stays[possibility]
    }
  } by {
    same_month_same_stays(later, possibility, written, possibility)
  }
}

// With fewer possibilities, nobody new has to move, and nobody who had to can stay.
spec fn only_settles(later: Plan, written: Plan) -> Bool {
  is_same_season(later, written) and every i, entry in later.entries {
    (entry.verdict() is :keep or written.entries[i].verdict() is not :keep)
      and (later.months.is_empty()
        or entry.verdict() is :must_move
        or written.entries[i].verdict() is not :must_move)
  }
}

proof fn narrowing_only_settles(later: Plan, written: Plan) {
  require is_same_season(later, written), later.is_first_come(), written.is_first_come()
  require is_narrower(later, written)
  claim only_settles(later, written)

  prove every possibility, month in later.months {
    written.months.find(month) is some(before) and every i, entry in later.entries {
      entry.stays[possibility] == written.entries[i].stays[before]
    }
  } by {
    if written.months.find(month) is some(before) {
      same_month_same_stays(later, possibility, written, before)
    }
  }
}

proof fn protected_time_works(later: Plan, written: Plan, given: Offers, index: Size, slot: Slot) {
  require is_same_season(later, written), later.is_first_come(), written.is_first_come()
  require is_narrower(later, written), only_settles(later, written), not later.months.is_empty()
  require has_no_clashes(written.entries), owes_the_movers(given, later, written)
  require every entry in later.entries { entry.replacement is none or entry.verdict() is not :keep }
  require index < later.entries.size, written.entries[index].replacement == slot
  require later.entries[index].replacement != slot, later.entries[index].verdict() is not :keep
  claim still_works(later, given, index, slot)

  rank = given.rank_of(later.entries[index].appointment)

  // Each time that's as old as this one was in the written plan, beside it.
  prove every i, entry in later.entries {
    if given.holds_since(entry, later.months, rank) {
      i != index and written.entries[i].replacement == entry.replacement
    }
  }

  prove every possibility, month in later.months {
    every minute in slot.span.start..slot.span.end {
      later.entries.count(entry => entry.stays_at(possibility, slot.date, minute))
          + later.entries.count(
            entry => given.holds_since(entry, later.months, rank)
              and entry.is_offered_at(slot.date, minute)
          )
        < later.office.capacity(month, slot.date, minute)
    }
  } by {
    if written.months.find(month) is some(before) {
      same_month_same_stays(later, possibility, written, before)
      count_at_most(
        later.entries,
        written.entries,
        entry => entry.stays_at(possibility, slot.date, minute),
        entry => entry.stays_at(before, slot.date, minute),
      )
      others =
        written.entries.with_item_at(index, Entry { ..written.entries[index], replacement: none })
      count_at_most(
        later.entries,
        others,
        entry => given.holds_since(entry, later.months, rank)
          and entry.is_offered_at(slot.date, minute),
        entry => entry.is_offered_at(slot.date, minute),
      )
      plan.standbys_have_counters(written, before, slot.date, minute)
    }
  }
}

// Before any announcement, a plan covers every month that the marked days allow.
proof fn all_were_possible(before: Dates, after: Dates, written: Plan, later: Plan) {
  require before.leaves(written.months), after.leaves(later.months)
  require before.first.days == after.first.days, before.last.days == after.last.days
  claim every month in written.months { after.has_marked(month) }
  claim if before.first.announced is none and before.last.announced is none {
    is_narrower(later, written)
  }
}

// All that has to stay true of the record for the times in `written` to last.
spec fn is_on_record(history: History, written: Plan, possible: [Month]) -> Bool {
  opaque

  written.is_first_come()
    and has_no_clashes(written.entries)
    and (every month in possible { written.months.has(month) })
    and history.writing.export.is_of(written)
    and may_follow(history.told, written, possible)
    and protects(history, written, possible)
}

spec fn has_office_of(wizard: App, written: Plan) -> Bool {
  wizard.history.writing.office == written.office
    and written.office.is_unchanged_by(wizard.setup.office, wizard.today)
}

proof fn writing_puts_on_record(history: History, earlier: Told, written: Plan) {
  require written.is_first_come(),
    has_no_clashes(written.entries),
    typed.only_movers_have_times(written)
  require history.offers.has_recorded(written),
    history.writing.export.is_of(written),
    history.writing.months == written.months
  require every entry in written.entries { entry.standing == earlier.standing(entry.appointment) }
  require history.told.agrees_with(earlier, written.entries)
  claim is_on_record(history, written, written.months)
}

// Whether each of those times that's still needed is shown as held.
spec fn holds_times_of(later: Plan, written: Plan, given: Offers) -> Bool {
  has_times_of(later, written) and every i, entry in later.entries {
    entry.verdict() is :keep
      or written.entries[i].replacement is none
      or given.is_held(entry, later.months)
  }
}

// What a writing relies on, to keep them on record.
spec fn may_write(wizard: App, written: Plan, possible: [Month]) -> Bool {
  shown = wizard.summary else return false
  is_on_record(wizard.history, written, possible)
    and wizard.history.writing.office == written.office
    and shown.plan.is_first_come()
    and is_same_season(shown.plan, written)
    and holds_times_of(shown.plan, written, wizard.history.offers)
    and (every month in shown.plan.months { possible.has(month) })
    and every month in possible { wizard.setup.dates.has_marked(month) }
}

// `written` is what's left of the season's `first` plan.
proof fn the_screen_has_them(
  wizard: App,
  later: Plan,
  first: Plan,
  written: Plan,
  possible: [Month],
) {
  require wizard.summary is some(shown) and identical(shown.plan, later)
  require first.entries.map(entry => entry.appointment) == wizard.appointments.value
  require has_office_of(wizard, first), has_no_early_standby(first, wizard.today)
  require first.adds_to(written), is_on_record(wizard.history, written, possible)
  require every month in later.months { possible.has(month) }
  claim later.is_first_come()
    and is_same_season(later, written)
    and holds_times_of(later, written, wizard.history.offers)

  prove wizard.history.writing.export.is_same_as(wizard.appointments)
  prove propose.keeps_the_rules(later, wizard.history, wizard.today)
  prove every i, entry in later.entries {
    entry.appointment == written.entries[i].appointment and entry.bars == written.entries[i].bars
  }

  protected_times_are_held(later, written, possible, wizard.history, wizard.today)
}

// After a writing of `later`, which may have replaced some of the times. `left` has only the
// others.
proof fn rewriting_keeps_on_record(
  later: Plan,
  calendar: Dates,
  written: Plan,
  left: Plan,
  possible: [Month],
  before: History,
  after: History,
) {
  require is_on_record(before, written, possible), is_rewritten(after, before, later, calendar)
  require later.is_first_come(), is_same_season(later, written), replaces_only(later, written, left)
  require every month in later.months { possible.has(month) }
  require every month in possible { calendar.has_marked(month) }
  require every entry in later.entries { entry.standing == before.told.standing(entry.appointment) }
  claim if after.told.agrees_with(before.told, later.entries) {
    is_on_record(after, left, possible)
  }

  // A round leaves only its own months possible.
  claim if gives_up_only_movers(after.told, later) { is_on_record(after, left, later.months) }

  plan.stays_first_come(left, written)
  prove has_no_clashes(left.entries)
  prove after.writing.export.is_of(left)
  rewriting_protects(later, calendar, written, left, possible, before, after)
  narrowing_protects(later, left, possible, after)
  if gives_up_only_movers(after.told, later) { giving_up_may_follow(after.told, later, left) }
}
