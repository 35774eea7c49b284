// Why a written time lasts: all that could be in its way in a later plan was in the written one
// too.
part of season

// Whether each time in `written` is still on record, and is older than any other that could
// compete with it.
spec fn protects(given: Offers, written: Plan) -> Bool {
  every entry in written.entries {
    if entry.replacement is some(slot) {
      given.given_to(entry.appointment) == slot and every other in written.entries {
        other.verdict() is :keep
          or other.replacement is not none
          or given.given_to(other.appointment) is none
          or given.edition_of(entry.appointment) < given.edition_of(other.appointment)
      }
    }
  }
}

spec fn is_same_season(later: Plan, written: Plan) -> Bool {
  later.office == written.office
    and later.entries.size == written.entries.size
    and every i, entry in later.entries {
      entry.appointment == written.entries[i].appointment
        and is_as_written(entry.standing, written, i, later.months)
    }
}

// Whether a booking stands as it did in `written`, or has since been given up, but had no counter
// there under any of `months`.
spec fn is_as_written(standing: Standing, written: Plan, index: Int, months: [Month]) -> Bool {
  entry = written.entries.get(index) else return false
  standing == entry.standing
    or (standing.is_given_up
      and not entry.standing.is_given_up
      and entry.verdict() is not :keep
      and every possibility, month in written.months {
        if months.has(month) { entry.stays.get(possibility) == false }
      })
}

spec fn may_follow(told: Told, written: Plan, months: [Month]) -> Bool {
  every index, entry in written.entries {
    is_as_written(told.standing(entry.appointment), written, index, months)
  }
}

spec fn gives_up_only_movers(told: Told, shown: Plan) -> Bool {
  every entry in shown.entries {
    standing = told.standing(entry.appointment)
    standing == entry.standing
      or (standing.is_given_up and not entry.standing.is_given_up and entry.verdict() is :must_move)
  }
}

// Whoever must move now had no counter in the written plan either, under the months that are left.
proof fn giving_up_may_follow(told: Told, later: Plan, written: Plan) {
  require is_same_season(later, written), later.is_first_come(), written.is_first_come()
  require is_narrower(later, written), gives_up_only_movers(told, later)
  claim may_follow(told, written, later.months)

  narrowing_only_settles(later, written)
  prove every before, month in written.months {
    if later.months.find(month) is some(possibility) {
      every i, entry in later.entries {
        entry.stays[possibility] == written.entries[i].stays[before]
      }
    }
  } by {
    if later.months.find(month) is some(possibility) {
      same_month_same_stays(later, possibility, written, before)
    }
  }
}

proof fn rewriting_protects(later: Plan, written: Plan, before: Offers, after: Offers) {
  require is_same_season(later, written), has_times_of(later, written), protects(before, written)
  require every entry in later.entries { after.follows(before, entry) }
  claim protects(after, written)
}

// The same, where `later` has replaced some of the times, and `left` has only the others.
proof fn retyping_protects(later: Plan, written: Plan, left: Plan, before: Offers, after: Offers) {
  require is_same_season(later, written), protects(before, written)
  require written.adds_to(left), has_times_of(later, left)
  require every i, entry in later.entries {
    was = written.entries[i].replacement
    left.entries[i].replacement == was
      or (entry.verdict() is not :keep and entry.replacement != was)
  }

  require every entry in later.entries { after.follows(before, entry) }
  claim protects(after, left)
}

proof fn protected_times_are_held(later: Plan, written: Plan, given: Offers, today: Date) {
  require is_same_season(later, written), later.is_first_come(), written.is_first_come()
  require has_no_clashes(written.entries), protects(given, written), honors(later, given, today)
  require every entry in later.entries { entry.replacement is none or entry.verdict() is not :keep }
  claim if is_narrower(later, written) { has_times_of(later, written) }

  if is_narrower(later, written) {
    prove every i, entry in later.entries {
      if entry.verdict() is not :keep and written.entries[i].replacement is some(slot) {
        entry.replacement == slot
      }
    } by {
      narrowing_only_settles(later, written)
      if written.entries[i].replacement is some(slot) and entry.replacement != slot {
        protected_time_works(later, written, given, i, slot)
      }
    }
  }
}

// A plan that's made again, once it has been recorded, has all the same times.
pub proof fn recorded_times_are_held(later: Plan, written: Plan, given: Offers, today: Date) {
  require later.office == written.office, later.months == written.months
  require later.entries.size == written.entries.size
  require every i, entry in later.entries {
    entry.appointment == written.entries[i].appointment
      and entry.standing == written.entries[i].standing
  }

  require written.is_first_come(), has_no_clashes(written.entries), given.has_recorded(written)
  require typed.only_movers_have_times(written), propose.keeps_the_rules(later, given, today)
  claim later.has_verdicts_of(written) and has_times_of(later, written)

  protected_times_are_held(later, written, given, today)
  prove every possibility in 0..later.months.size {
    every i, entry in later.entries {
      entry.stays[possibility] == written.entries[i].stays[possibility]
    }
  } by {
    same_month_same_stays(later, possibility, written, possibility)
  }
}

// With fewer possibilities, nobody new has to move, and nobody who had to can stay.
spec fn only_settles(later: Plan, written: Plan) -> Bool {
  is_same_season(later, written) and every i, entry in later.entries {
    (entry.verdict() is :keep or written.entries[i].verdict() is not :keep)
      and (later.months.is_empty()
        or entry.verdict() is :must_move
        or written.entries[i].verdict() is not :must_move)
  }
}

proof fn narrowing_only_settles(later: Plan, written: Plan) {
  require is_same_season(later, written), later.is_first_come(), written.is_first_come()
  require is_narrower(later, written)
  claim only_settles(later, written)

  prove every possibility, month in later.months {
    written.months.find(month) is some(before) and every i, entry in later.entries {
      entry.stays[possibility] == written.entries[i].stays[before]
    }
  } by {
    if written.months.find(month) is some(before) {
      same_month_same_stays(later, possibility, written, before)
    }
  }
}

proof fn protected_time_works(later: Plan, written: Plan, given: Offers, index: Size, slot: Slot) {
  require is_same_season(later, written), later.is_first_come(), written.is_first_come()
  require is_narrower(later, written), only_settles(later, written), not later.months.is_empty()
  require has_no_clashes(written.entries), protects(given, written)
  require every entry in later.entries { entry.replacement is none or entry.verdict() is not :keep }
  require index < later.entries.size, written.entries[index].replacement == slot
  require later.entries[index].replacement != slot
  claim still_works(later, given, index, slot)

  edition = given.edition_of(later.entries[index].appointment)

  // Each time that's as old as this one was in the written plan, beside it.
  prove every i, entry in later.entries {
    if given.holds_since(entry, edition) {
      i != index and written.entries[i].replacement == entry.replacement
    }
  }

  prove every possibility, month in later.months {
    every minute in slot.span.start..slot.span.end {
      later.entries.count(entry => entry.stays_at(possibility, slot.date, minute))
          + later.entries.count(
            entry => given.holds_since(entry, edition) and entry.is_offered_at(slot.date, minute)
          )
        < later.office.capacity(month, slot.date, minute)
    }
  } by {
    if written.months.find(month) is some(before) {
      same_month_same_stays(later, possibility, written, before)
      count_at_most(
        later.entries,
        written.entries,
        entry => entry.stays_at(possibility, slot.date, minute),
        entry => entry.stays_at(before, slot.date, minute),
      )
      others =
        written.entries.with_item_at(index, Entry { ..written.entries[index], replacement: none })
      count_at_most(
        later.entries,
        others,
        entry => given.holds_since(entry, edition) and entry.is_offered_at(slot.date, minute),
        entry => entry.is_offered_at(slot.date, minute),
      )
      plan.standbys_have_counters(written, before, slot.date, minute)
    }
  }
}

// Before any announcement, a plan covers every month that the marked days allow.
proof fn all_were_possible(before: Dates, after: Dates, written: Plan, later: Plan) {
  require written.months == before.months(), later.months == after.months()
  require before.first.days == after.first.days, before.last.days == after.last.days
  claim if before.first.announced is none and before.last.announced is none {
    is_narrower(later, written)
  }
}
