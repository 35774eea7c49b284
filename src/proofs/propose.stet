// What the search keeps true as it goes.
part of propose

// No visitor is expected in two places at once, and `visitors` knows when each is expected.
spec fn keeps_apart(draft: Plan, visitors: Visitors) -> Bool {
  opaque

  visitors.matches(draft.entries) and has_no_clashes(draft.entries)
}

spec fn Openings.describes(self, draft: Plan) -> Bool {
  keeps_apart(draft, @visitors)
    and every key, spans in @untried { has_free_times(spans, draft, key.0, key.1) }
}

// Whether these are round times of one length, and include all those that are free on this day.
spec fn has_free_times(spans: [Span], draft: Plan, date: Date, minutes: Int) -> Bool {
  (every span in spans { is_round(span, minutes) }) and every span: Span {
    if is_round(span, minutes) and draft.is_free(Slot { date, span }) { spans.has(span) }
  }
}

proof fn no_time_appears(later: Plan, earlier: Plan, index: Int, date: Date) {
  about later.adds_to(earlier), has_no_time_on(earlier, index, date)
  claim if later.adds_to(earlier) and has_no_time_on(earlier, index, date) {
    has_no_time_on(later, index, date)
  }

  if later.adds_to(earlier) {
    // A plan only gets fuller, so a time that's free now was free before.
    prove every slot: Slot {
      if later.is_free(slot) { earlier.is_free(slot) }
    }
  }
}

// Whether there's no time on the day, if it's after today, that's `offset` days from the booking.
spec fn has_no_time_at(draft: Plan, index: Int, offset: Int, today: Date) -> Bool {
  0 <= index < draft.entries.size and every date: Date {
    if date > today
        and time.days_between(draft.entries[index].appointment.booked.date, date) == offset {
      has_no_time_on(draft, index, date)
    }
  }
}

// Whether the only new times in `draft` are nearby ones, for those who have this verdict.
spec fn adds_nearby(draft: Plan, earlier: Plan, verdict: Verdict, search: Search) -> Bool {
  draft.adds_to(earlier) and every i, entry in draft.entries {
    entry.replacement == earlier.entries[i].replacement
      or (entry.verdict() == verdict
        and entry.replacement is some(slot)
        and search.may_propose(entry, slot))
  }
}

// Nobody is listed twice, or has a time already.
spec fn is_waiting_list(waiting: [Size], draft: Plan) -> Bool {
  (every i in 0..waiting.size, j in 0..i { waiting[j] < waiting[i] }) and every index in waiting {
    index < draft.entries.size and draft.entries[index].replacement is none
  }
}

spec fn is_moved_by(entry: Entry, offset: Int, today: Date) -> Bool {
  entry.replacement is some(slot)
    and slot.date > today
    and time.days_between(entry.appointment.booked.date, slot.date) == offset
    and is_round(slot.span, entry.appointment.booked.span.minutes())
}

// While no later time has been placed, a time that still works can be had.
proof fn working_is_free(draft: Plan, given: Offers, index: Size, slot: Slot) {
  require index < draft.entries.size

  spec rank = given.rank_of(draft.entries[index].appointment)

  require every entry in draft.entries {
    entry.replacement is none or given.holds_since(entry, draft.months, rank)
  }

  claim if still_works(draft, given, index, slot) {
    slot.span.minutes() == draft.entries[index].appointment.booked.span.minutes()
      and draft.is_free(slot)
      and not clashes(draft.entries, index, slot)
  }

  prove every minute: Int {
    draft.entries.count(
      entry => given.holds_since(entry, draft.months, rank)
        and entry.is_offered_at(slot.date, minute)
    ) == draft.entries.count(entry => entry.is_offered_at(slot.date, minute))
  }
}

// Giving out more times never makes one work that didn't.
proof fn stays_unworkable(later: Plan, earlier: Plan, given: Offers, index: Int, slot: Slot) {
  about later.adds_to(earlier), still_works(earlier, given, index, slot)
  claim if later.adds_to(earlier) and still_works(later, given, index, slot) {
    still_works(earlier, given, index, slot)
  }

  if later.adds_to(earlier) and still_works(later, given, index, slot) {
    rank = given.rank_of(earlier.entries[index].appointment)
    prove every possibility, month in earlier.months {
      every minute in slot.span.start..slot.span.end {
        earlier.entries.count(entry => entry.stays_at(possibility, slot.date, minute))
            + earlier.entries.count(
              entry => given.holds_since(entry, earlier.months, rank)
                and entry.is_offered_at(slot.date, minute)
            )
          < earlier.office.capacity(month, slot.date, minute)
      }
    } by {
      // Each held time in the earlier plan is in the later one too.
      count_at_most(
        earlier.entries,
        later.entries,
        entry => given.holds_since(entry, earlier.months, rank)
          and entry.is_offered_at(slot.date, minute),
        entry => given.holds_since(entry, earlier.months, rank)
          and entry.is_offered_at(slot.date, minute),
      )
    }
  }
}

// Setting other times aside never stops one from working.
proof fn fewer_rivals_still_works(
  draft: Plan,
  given: Offers,
  held: Offers,
  index: Size,
  slot: Slot,
) {
  require index < draft.entries.size, held.only_sets_aside(given)
  claim if held.has_offer_of(given, draft.entries[index].appointment)
      and still_works(draft, given, index, slot) {
    still_works(draft, held, index, slot)
  }

  // Each time that's in its way now was in its way before.
  rank = given.rank_of(draft.entries[index].appointment)
  prove every entry in draft.entries {
    if held.holds_since(entry, draft.months, rank) { given.holds_since(entry, draft.months, rank) }
  }
}

// So a plan that honors what's left after that also honors each time that was left as it was.
pub proof fn setting_aside_spoils_nothing(draft: Plan, given: Offers, held: Offers, today: Date) {
  require held.only_sets_aside(given), honors(draft, held, today)
  claim every index, entry in draft.entries {
    if entry.verdict() is not :keep
        and given.owed_to(entry.appointment, draft.months) is some(slot)
        and held.has_offer_of(given, entry.appointment) {
      entry.replacement == slot
        or entry.is_too_early(slot, today)
        or not still_works(draft, given, index, slot)
    }
  } by {
    if given.owed_to(entry.appointment, draft.months) is some(slot) {
      fewer_rivals_still_works(draft, given, held, index, slot)
    }
  }
}
