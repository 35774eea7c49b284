// A time that the administrator types for a visitor who has asked for it.
import time { Date }
import ./dates { Month }
import ./offers { Offers }
import ./office { Obstacle }
import ./plan { Entry, Plan }
import ./propose { Search }
import ./slots { Slot, Span }
import ./visitors { Visitors, clashes, has_no_clashes }

// `blocked` names a month unless its obstacle is the same under them all.
pub type Refusal =
  | unreadable
  | no_such_date
  | not_gregorian
  | past_midnight
  | need_not_move
  | too_soon
  | overlaps_own
  | blocked(Obstacle, Month?)

pub fn Refusal.words(self) -> Text {
  match self {
    :unreadable => "That can't be read. Type a date and a 24-hour time, like 2027-02-17 13:00."
    :no_such_date => "There's no such date. Type the year, month and day, like 2027-02-17."
    :not_gregorian => "Dates have to be Gregorian, like 2027-02-17."
    :past_midnight => "The appointment would run past midnight."
    :need_not_move => "Typing a time is only for those who must move."
    :too_soon => "That's today or past. It has to be from tomorrow on."
    :overlaps_own => "That overlaps another of this visitor's appointments."
    :blocked(obstacle, none) => "That can't be given: {obstacle.words}."
    :blocked(obstacle, some(month)) =>
      "That can't be given: {obstacle.words}, if Ramadan is {month.label()}."
  }
}

// Reads a start such as "2027-02-17 13:00", for an appointment of this length.
pub fn parse(text: Str, minutes: Int) -> Slot {
  claim if succeeds { result.span.minutes() == minutes }

  [day, time_of_day] = text.words().list() else fail Refusal.unreadable
  start = slots.parse_time(time_of_day) else fail Refusal.unreadable
  date = slots.parse_date(day) catch e {
    fail if e is :not_gregorian { Refusal.not_gregorian } else { Refusal.no_such_date }
  }

  Slot { date, span: Span.lasting(start, minutes) else fail Refusal.past_midnight }
}

// What a typed time has to fit beside: the bookings, and the times that are held for others.
spec fn rivals(shown: Plan, given: Offers, index: Size) -> [Entry] {
  own = shown.entries.get(index) else return []
  shown.entries
    .map(entry => if entry.replacement == given.owed_to(entry.appointment, shown.months) {
      entry
    } else {
      Entry { ..entry, replacement: none }
    })
    .with_item_at(index, Entry { ..own, replacement: none })
}

pub spec fn can_be_given(shown: Plan, given: Offers, today: Date, index: Size, slot: Slot) -> Bool {
  others = rivals(shown, given, index)
  shown.entries.get(index)?.verdict() == :must_move
    and slot.date > today
    and not clashes(others, index, slot)
    and every possibility, month in shown.months {
      every minute in slot.span.start..slot.span.end {
        others.count(entry => entry.stays_at(possibility, slot.date, minute))
            + others.count(entry => entry.is_offered_at(slot.date, minute))
          < shown.office.capacity(month, slot.date, minute)
      }
    }
}

pub spec fn only_movers_have_times(made: Plan) -> Bool {
  every entry in made.entries { entry.replacement is none or entry.verdict() is not :keep }
}

// The plan that's shown, but with `slot` as the time of the appointment at `index`.
pub fn plan_with(shown: Plan, given: Offers, search: Search, index: Size, slot: Slot) -> Plan {
  require index < shown.entries.size
  require slot.span.minutes() == shown.entries[index].appointment.booked.span.minutes()
  proved require has_no_clashes(shown.entries) and only_movers_have_times(shown)
  claim succeeds == can_be_given(shown, given, search.today, index, slot)
  claim if succeeds {
    result.entries[index].replacement == slot
      and result.has_verdicts_of(shown)
      and has_no_clashes(result.entries)
      and only_movers_have_times(result)
  }

  claim if succeeds and propose.has_no_early_standby(shown, search.today) {
    propose.has_no_early_standby(result, search.today)
  }

  // Nobody else loses a time that's held.
  claim if succeeds {
    every other, entry in shown.entries {
      if other != index and given.is_held(entry, shown.months) {
        result.entries[other].replacement == entry.replacement
      }
    }
  }

  // Whoever makes way gets a nearby time, if any.
  claim if succeeds {
    every other, entry in result.entries {
      if other != index and entry.replacement is some(found) {
        given.owed_to(entry.appointment, shown.months) == found or search.may_propose(entry, found)
      }
    }
  }

  if shown.entries[index].verdict() is not :must_move { fail Refusal.need_not_move }
  if slot.date <= search.today { fail Refusal.too_soon }

  var draft = held_for_others(shown, given, index)
  if not draft.try_replacement(index, slot) { fail blocked(draft, slot) }

  expected = Visitors.of(draft.entries)
  if expected.is_busy(draft.entries[index].appointment, index, slot) { fail Refusal.overlaps_own }

  propose.place_the_rest(edit draft, expected, search, given)
  draft
}

// The plan without the times that are only proposed, or any for the appointment at `index`.
fn held_for_others(shown: Plan, given: Offers, index: Size) -> Plan {
  require index < shown.entries.size
  claim result.has_verdicts_of(shown) and result.entries == rivals(shown, given, index)

  var draft = shown
  for other, entry in shown.entries {
    invariant draft.has_verdicts_of(shown) and every i, now in draft.entries {
      now == if i < other { rivals(shown, given, index)[i] } else { shown.entries[i] }
    }

    if other == index or not given.is_held(entry, shown.months) { draft.withdraw(other) }
  }

  draft
}

fn blocked(draft: Plan, slot: Slot) -> Refusal {
  obstacles = List.filled_by(draft.months.size, possibility => draft.obstacle_to(slot, possibility))
  for possibility, found in obstacles {
    obstacle = found else continue
    is_under_all = obstacles.all(other => other == obstacle)
    return :blocked(obstacle, if is_under_all { none } else { draft.months[possibility] })
  }

  panic("a time that has no room has an obstacle")
}
