// Lemmas about plans.
part of plan

pub proof fn standbys_have_counters(plan: Plan, possibility: Size, date: Date, minute: Int) {
  require possibility < plan.months.size
  claim plan.entries.count(entry => entry.stays_at(possibility, date, minute))
      + plan.entries.count(entry => entry.is_offered_at(date, minute))
    <= plan.office.capacity(plan.months[possibility], date, minute)
}

pub proof fn stays_first_come(later: Plan, earlier: Plan) {
  require later.has_verdicts_of(earlier), earlier.is_first_come()
  claim later.is_first_come()

  prove every i, entry in later.entries {
    every possibility, month in later.months {
      has_counter(later.office, month, possibility, later.entries[..i], entry.appointment.booked)
        == has_counter(
          later.office,
          month,
          possibility,
          earlier.entries[..i],
          entry.appointment.booked,
        )
    }
  }
}

// Whether a booking wants a counter under this month as it did earlier, or has been given up where
// it had none.
pub spec fn gives_up_no_counter(
  later: Entry,
  earlier: Entry,
  possibility: Int,
  month: Month,
) -> Bool {
  later.standing.wants_counter(month) == earlier.standing.wants_counter(month)
    or (not later.standing.wants_counter(month) and earlier.stays.get(possibility) == false)
}

// Who can stay under a possibility doesn't depend on which others are left.
pub proof fn same_month_same_stays(one: Plan, in_one: Size, other: Plan, in_other: Size) {
  require one.is_first_come(), other.is_first_come(), one.office == other.office
  require in_one < one.months.size,
    in_other < other.months.size,
    one.months[in_one] == other.months[in_other]
  require one.entries.size == other.entries.size
  require every i, entry in one.entries {
    entry.appointment == other.entries[i].appointment
      and entry.bars == other.entries[i].bars
      and gives_up_no_counter(entry, other.entries[i], in_other, other.months[in_other])
  }

  claim every i, entry in one.entries { entry.stays[in_one] == other.entries[i].stays[in_other] }

  same_stays_up_to(one, in_one, other, in_other, one.entries.size)
}

proof fn same_stays_up_to(one: Plan, in_one: Size, other: Plan, in_other: Size, end: Size) {
  require one.is_first_come(), other.is_first_come(), one.office == other.office
  require in_one < one.months.size,
    in_other < other.months.size,
    one.months[in_one] == other.months[in_other]
  require one.entries.size == other.entries.size, end <= one.entries.size
  require every i, entry in one.entries {
    entry.appointment == other.entries[i].appointment
      and entry.bars == other.entries[i].bars
      and gives_up_no_counter(entry, other.entries[i], in_other, other.months[in_other])
  }

  claim every i in 0..end {
    one.entries[i].stays[in_one] == other.entries[i].stays[in_other]
  }

  if end > 0 {
    last = end - 1
    same_stays_up_to(one, in_one, other, in_other, last)
    same_stays_same_counter(
      one.office,
      one.months[in_one],
      one.entries[..last],
      in_one,
      other.entries[..last],
      in_other,
      one.entries[last].appointment.booked,
    )
  }
}

proof fn same_stays_same_counter(
  office: Office,
  month: Month,
  one: [Entry],
  in_one: Int,
  other: [Entry],
  in_other: Int,
  slot: Slot,
) {
  require one.size == other.size
  require every i, entry in one {
    entry.appointment == other[i].appointment
      and entry.stays.get(in_one) == other[i].stays.get(in_other)
  }

  claim has_counter(office, month, in_one, one, slot)
    == has_counter(office, month, in_other, other, slot)
}

// Who can stay on a day doesn't depend on the hours of later ones.
pub proof fn same_day_same_stays(one: Plan, other: Plan, today: Date, end: Size) {
  require one.is_first_come(), other.is_first_come(), one.months == other.months
  require one.office.closed_days == other.office.closed_days
  require every date: Date {
    if date <= today { one.office.hours_on(date) == other.office.hours_on(date) }
  }

  require one.entries.size == other.entries.size, end <= one.entries.size
  require every i, entry in one.entries {
    entry.appointment == other.entries[i].appointment
      and entry.standing == other.entries[i].standing
      and (entry.appointment.booked.date > today or entry.bars == other.entries[i].bars)
  }

  claim every i in 0..end {
    if one.entries[i].appointment.booked.date <= today {
      one.entries[i].stays == other.entries[i].stays
    }
  }

  if end > 0 {
    last = end - 1
    same_day_same_stays(one, other, today, last)
    booked = one.entries[last].appointment.booked
    if booked.date <= today {
      prove every possibility, month in one.months {
        one.entries[last].stays[possibility] == other.entries[last].stays[possibility]
      } by {
        same_hours_same_counter(
          one.office,
          other.office,
          month,
          possibility,
          one.entries[..last],
          other.entries[..last],
          booked,
        )
      }
    }
  }
}

proof fn same_hours_same_counter(
  office: Office,
  changed: Office,
  month: Month,
  possibility: Int,
  one: [Entry],
  other: [Entry],
  slot: Slot,
) {
  require office.closed_days == changed.closed_days
  require office.hours_on(slot.date) == changed.hours_on(slot.date), one.size == other.size
  require every i, entry in one {
    entry.appointment == other[i].appointment
      and (entry.appointment.booked.date != slot.date or entry.stays == other[i].stays)
  }

  claim has_counter(office, month, possibility, one, slot)
    == has_counter(changed, month, possibility, other, slot)
}

// Giving out more times never frees a counter.
pub proof fn full_stays_full(later: Plan, earlier: Plan, slot: Slot) {
  require later.adds_to(earlier), later.is_free(slot)
  claim earlier.is_free(slot)
}

pub proof fn count_at_most(
  fewer: [Entry],
  more: [Entry],
  is_in_fewer: fn(Entry) -> Bool,
  is_in_more: fn(Entry) -> Bool,
) {
  require fewer.size == more.size
  require every i, entry in fewer {
    if is_in_fewer(entry) { is_in_more(more[i]) }
  }

  claim fewer.count(is_in_fewer) <= more.count(is_in_more)
}

proof fn held_means_open(plan: Plan, index: Size, possibility: Size, slot: Slot) {
  require index < plan.entries.size, possibility < plan.months.size
  require plan.entries[index].replacement == slot
    or (plan.entries[index].stays[possibility] and plan.entries[index].appointment.booked == slot)
  claim plan.office.is_open_for(plan.months[possibility], slot)

  // The entry itself is counted in each minute of the slot, so each of them has a counter.
  prove every minute in slot.span.start..slot.span.end {
    plan.office.capacity(plan.months[possibility], slot.date, minute) > 0
  }

  staffed_means_open(plan.office, plan.months[possibility], slot)
}
