// Chooses nearby times for the appointments that must or might move.
part proofs/propose

import time { Date }
import ./appointments { Appointment }
import ./dates { Month }
import ./history { History }
import ./offers { Offers }
import ./office { Office }
import ./plan { Entry, Plan, Verdict, count_at_most, full_stays_full }
import ./slots { Slot, Span }
import ./visitors {
  Visitors, clashes, has_no_clashes, is_offered_during, is_same_visitor, may_be_booked_during,
}

// Proposed times are round ones, such as 10:05.
const grid_minutes = 5

// How many days away a replacement may be. More than a year isn't nearby.
pub type Reach = Int where 0 <= it <= 365

pub data Search { today: Date, reach: Reach }

// The days on which a new time may be: after today, within the reach, and not before the booked
// day unless the visitor is sure to move.
pub spec fn Search.allows(self, entry: Entry, date: Date) -> Bool {
  days_later = time.days_between(entry.appointment.booked.date, date)
  date > @today
    and -@reach <= days_later <= @reach
    and (days_later >= 0 or entry.verdict() is :must_move)
}

pub spec fn is_round(span: Span, minutes: Int) -> Bool {
  span.start % 5 == 0 and span.minutes() == minutes
}

pub spec fn Search.may_propose(self, entry: Entry, slot: Slot) -> Bool {
  @allows(entry, slot.date) and is_round(slot.span, entry.appointment.booked.span.minutes())
}

// Whether each round time on this day lacks a counter under some possibility, or overlaps another
// of the visitor's appointments.
pub spec fn has_no_time_on(draft: Plan, index: Int, date: Date) -> Bool {
  opaque

  0 <= index < draft.entries.size and every span: Span {
    if is_round(span, draft.entries[index].appointment.booked.span.minutes()) {
      not draft.is_free(Slot { date, span }) or clashes(draft.entries, index, Slot { date, span })
    }
  }
}

// Whether there's no time on any of the days that an appointment may be moved to.
pub spec fn has_no_time(draft: Plan, index: Int, search: Search) -> Bool {
  0 <= index < draft.entries.size and every date: Date {
    if search.allows(draft.entries[index], date) { has_no_time_on(draft, index, date) }
  }
}

// Whether a time that was given out still works. All that can be in its way are the hours, the
// bookings that stay, and the times that were given out no later than it was.
pub spec fn still_works(draft: Plan, given: Offers, index: Int, slot: Slot) -> Bool {
  opaque

  if index < 0 or index >= draft.entries.size { return false }

  appointment = draft.entries[index].appointment
  rank = given.rank_of(appointment)
  slot.span.minutes() == appointment.booked.span.minutes()
    and (every possibility, month in draft.months {
      every minute in slot.span.start..slot.span.end {
        draft.entries.count(entry => entry.stays_at(possibility, slot.date, minute))
            + draft.entries.count(
              entry => given.holds_since(entry, draft.months, rank)
                and entry.is_offered_at(slot.date, minute)
            )
          < draft.office.capacity(month, slot.date, minute)
      }
    })
    and every i, entry in draft.entries {
      if i != index and is_same_visitor(entry.appointment, appointment) {
        not may_be_booked_during(entry, slot)
          and not (given.holds_since(entry, draft.months, rank) and is_offered_during(entry, slot))
      }
    }
}

// Whether everyone who needs the time that they were given has it, unless it no longer works.
pub spec fn honors(draft: Plan, given: Offers, today: Date) -> Bool {
  every index, entry in draft.entries {
    if entry.verdict() is not :keep
        and given.owed_to(entry.appointment, draft.months) is some(slot) {
      entry.replacement == slot
        or entry.is_too_early(slot, today)
        or not still_works(draft, given, index, slot)
    }
  }
}

// The same, but of the times that are today or past, only for those that `other` has.
pub spec fn honors_like(draft: Plan, other: Plan, given: Offers, today: Date) -> Bool {
  opaque

  every index, entry in draft.entries {
    if entry.verdict() is not :keep
        and given.owed_to(entry.appointment, draft.months) is some(slot)
        and (slot.date > today or other.entries.get(index)?.replacement == slot) {
      entry.replacement == slot
        or entry.is_too_early(slot, today)
        or not still_works(draft, given, index, slot)
    }
  }
}

// Whether each standby time that's still to come is on its booking's day or a later one.
pub spec fn has_no_early_standby(made: Plan, today: Date) -> Bool {
  every entry in made.entries {
    if entry.verdict() is :might_move and entry.replacement is some(slot) {
      slot.date <= today or slot.date >= entry.appointment.booked.date
    }
  }
}

// What a later plan relies on in this one, to hold its times.
pub spec fn keeps_the_rules(made: Plan, history: History, today: Date) -> Bool {
  opaque

  made.is_first_come()
    and history.writing.export.has_bars_of(made)
    and has_no_clashes(made.entries)
    and honors(made, history.offers, today)
    and every entry in made.entries { entry.replacement is none or entry.verdict() is not :keep }
}

type Openings {
  // For each day and length of appointment, the times that haven't been found full. A plan only
  // ever gets fuller, so a time that had no room once needn't be tried again.
  untried: Map<(Date, Int), List<Span>> = Map(),
  visitors: Visitors,
}

pub fn make_plan(
  office: Office,
  months: [Month],
  appointments: [Appointment],
  search: Search,
  history: History = History.new(),
) -> Plan {
  claim result.office == office and result.months == months

  // No appointment disappears.
  claim result.entries.size == appointments.size
  claim every i, entry in result.entries { entry.appointment == appointments[i] }
  claim every entry in result.entries { entry.standing == history.told.standing(entry.appointment) }
  claim history.writing.export.has_bars_of(result)

  // Making room for one visitor never costs another their booked time.
  claim result.has_verdicts_of(
    Plan.new(office, months, appointments, history.told, history.writing.export.bars_by_id)
  )
  claim result.is_first_come()

  // Only those who must or might move get a time. Unless it was given out before, it's a nearby
  // one.
  claim every entry in result.entries {
    if entry.replacement is some(slot) {
      entry.verdict() is not :keep
        and (history.offers.owed_to(entry.appointment, months) == slot
          or search.may_propose(entry, slot))
    }
  }

  // No standby is over before the announcement can come, however its visitor came by it.
  claim has_no_early_standby(result, search.today)

  // No replacement overlaps another appointment of the same visitor's.
  claim has_no_clashes(result.entries)

  // "No time found" is true.
  claim every index, entry in result.entries {
    if entry.verdict() is not :keep and entry.replacement is none {
      has_no_time(result, index, search)
    }
  }

  // A time that was given out is held.
  claim honors(result, history.offers, search.today)
  claim keeps_the_rules(result, history, search.today)

  // The search gives nobody a time that's today or past.
  claim every index, entry in result.entries {
    if entry.replacement is some(slot) and slot.date <= search.today {
      hold_times(office, months, appointments, history, search.today).0.entries[index].replacement
        == slot
    }
  }

  (held, visitors) = hold_times(office, months, appointments, history, search.today)
  var draft = held, openings = Openings { visitors }
  place_all(edit draft, edit openings, :must_move, search)
  place_all(edit draft, edit openings, :might_move, search)
  proof plan.stays_first_come(
    draft,
    Plan.new(office, months, appointments, history.told, history.writing.export.bars_by_id),
  )
  draft
}

// Finds times for those who lack one after a time has been typed. That may have freed a given time
// that didn't work, and if its day hasn't begun, its visitor has it back.
pub fn place_the_rest(edit draft: Plan, take visitors: Visitors, search: Search, given: Offers) {
  proved require visitors.matches(draft.entries) and has_no_clashes(draft.entries)
  claim draft.adds_to(old draft) and has_no_clashes(draft.entries)
  claim if has_no_early_standby(old draft, search.today) {
    has_no_early_standby(draft, search.today)
  }

  claim every i, entry in draft.entries {
    if entry.replacement is some(slot) and (old draft).entries[i].replacement is none {
      entry.verdict() is not :keep
        and (given.owed_to(entry.appointment, draft.months) == slot
          or search.may_propose(entry, slot))
    }
  }

  var openings = Openings { visitors }
  for held in held_times(draft, given, search.today) {
    invariant draft.adds_to(old draft) and every i, entry in draft.entries {
      entry.replacement == (old draft).entries[i].replacement
        or (entry.verdict() is not :keep and given.is_held(entry, draft.months))
    }

    invariant if has_no_early_standby(old draft, search.today) {
      has_no_early_standby(draft, search.today)
    }

    visitor = draft.entries[held.index].appointment
    if held.slot.date > search.today
        and not openings.visitors.is_busy(visitor, held.index, held.slot) {
      _ = try_giving(edit draft, edit openings.visitors, held.index, held.slot)
    }
  }

  place_all(edit draft, edit openings, :must_move, search)
  place_all(edit draft, edit openings, :might_move, search)
}

// A plan with only the times that were given out, and when each of its visitors is expected.
pub fn hold_times(
  office: Office,
  months: [Month],
  appointments: [Appointment],
  history: History,
  today: Date,
) -> (Plan, Visitors) {
  claim result.0.has_verdicts_of(
    Plan.new(office, months, appointments, history.told, history.writing.export.bars_by_id)
  )
  claim keeps_apart(result.0, result.1) and honors(result.0, history.offers, today)
  claim has_no_early_standby(result.0, today)
  claim every entry in result.0.entries {
    entry.replacement is none
      or (entry.verdict() is not :keep
        and entry.replacement == history.offers.owed_to(entry.appointment, months))
  }

  var draft =
    Plan.new(office, months, appointments, history.told, history.writing.export.bars_by_id)
  var visitors = Visitors.of(draft.entries)
  honor_offers(edit draft, edit visitors, history.offers, today)
  (draft, visitors)
}

// A time that has been given out comes before any new proposal, even if its day has passed. It's
// lost only if it no longer works. The oldest go first, since a standby time that a mistaken
// announcement released may have been given to someone else.
fn honor_offers(edit draft: Plan, edit visitors: Visitors, given: Offers, today: Date) {
  proved require every entry in draft.entries { entry.replacement is none }
  proved require keeps_apart(draft, visitors)
  claim keeps_apart(draft, visitors)
  claim draft.adds_to(old draft)
  claim every i, entry in draft.entries {
    entry.replacement == (old draft).entries[i].replacement
      or (entry.verdict() is not :keep
        and entry.replacement == given.owed_to(entry.appointment, draft.months))
  }

  claim honors(draft, given, today) and has_no_early_standby(draft, today)

  times = held_times(draft, given, today)
  for done, held in times {
    invariant keeps_apart(draft, visitors) and draft.adds_to(old draft)

    // The only times so far are the held ones that came before this one.
    invariant every i, entry in draft.entries {
      entry.replacement is none
        or any earlier in times[..done] { earlier.index == i and entry.replacement == earlier.slot }
    }

    invariant every earlier in times[..done] {
      draft.entries[earlier.index].replacement == earlier.slot
        or not still_works(draft, given, earlier.index, earlier.slot)
    }

    // The oldest go first, so nothing that has been placed is newer than this one.
    prove every entry in draft.entries {
      entry.replacement is none or given.holds_since(entry, draft.months, held.rank)
    }

    proof working_is_free(draft, given, held.index, held.slot)
    if not visitors.is_busy(draft.entries[held.index].appointment, held.index, held.slot) {
      _ = try_giving(edit draft, edit visitors, held.index, held.slot)
    }
  }
}

fn try_giving(edit draft: Plan, edit visitors: Visitors, index: Size, slot: Slot) -> Bool {
  require index < draft.entries.size
  proved require keeps_apart(draft, visitors)
  proved require not visitors.is_busy(draft.entries[index].appointment, index, slot)
  claim keeps_apart(draft, visitors)
  claim result
    == (old draft.entries[index].replacement is none
      and slot.span.minutes() == old draft.entries[index].appointment.booked.span.minutes()
      and (old draft).is_free(slot))
  claim result or (identical(draft, old draft) and identical(visitors, old visitors))
  claim draft.adds_to(old draft)
  claim draft.entries
    == if result {
      (old draft.entries).with_item_at(index, Entry {
        ..old draft.entries[index],
        replacement: slot,
      })
    } else {
      old draft.entries
    }

  if not draft.try_replacement(index, slot) { return false }
  visitors.add(draft.entries[index].appointment, index, slot)
  true
}

data Held { index: Size, slot: Slot, rank: Int }

// The times that were given to those who must or might move, oldest first. It leaves out those that
// are too early.
fn held_times(draft: Plan, given: Offers, today: Date) -> List<Held> {
  claim every held in result {
    held.index < draft.entries.size
      and draft.entries[held.index].verdict() is not :keep
      and given.owed_to(draft.entries[held.index].appointment, draft.months) == held.slot
      and given.rank_of(draft.entries[held.index].appointment) == held.rank
      and not draft.entries[held.index].is_too_early(held.slot, today)
  }

  claim every index, entry in draft.entries {
    if entry.verdict() is not :keep
        and given.owed_to(entry.appointment, draft.months) is some(slot)
        and not entry.is_too_early(slot, today) {
      any held in result { held.index == index }
    }
  }

  claim every i in 0..result.size, j in 0..i { result[j].rank <= result[i].rank }

  var times = List<Held>()
  for index, entry in draft.entries {
    invariant every i in 0..index {
      if draft.entries[i].verdict() is not :keep
          and given.owed_to(draft.entries[i].appointment, draft.months) is some(slot)
          and not draft.entries[i].is_too_early(slot, today) {
        any held in times { held.index == i }
      }
    }

    if entry.verdict() is not :keep
        and given.owed_to(entry.appointment, draft.months) is some(slot)
        and not entry.is_too_early(slot, today) {
      times.push(Held { index, slot, rank: given.rank_of(entry.appointment) })
    }
  }

  times.sort_by_int(held => held.rank)
  times
}

// Everyone tries their own day before anyone tries the next, so that one crowded day doesn't push
// every later visitor off theirs.
fn place_all(edit draft: Plan, edit openings: Openings, verdict: Verdict, search: Search) {
  proved require openings.describes(draft)
  claim openings.describes(draft)
  claim adds_nearby(draft, old draft, verdict, search)
  claim every index, entry in draft.entries {
    if entry.verdict() == verdict and entry.replacement is none {
      has_no_time(draft, index, search)
    }
  }

  var waiting = List<Size>()
  for index, entry in draft.entries {
    if entry.verdict() == verdict and entry.replacement is none { waiting.push(index) }
  }

  offsets = day_offsets(verdict, search.reach)
  for tried, offset in offsets {
    invariant every index, entry in draft.entries {
      if entry.verdict() == verdict and entry.replacement is none {
        waiting.has(index) and every earlier in offsets[..tried] {
          has_no_time_at(draft, index, earlier, search.today)
        }
      }
    }

    invariant every index in waiting {
      index < draft.entries.size and draft.entries[index].verdict() == verdict
    }

    waiting = place_at_offset(edit draft, edit openings, waiting, offset, search.today)
  }

  prove every index, entry in draft.entries {
    every date: Date {
      if entry.verdict() == verdict and entry.replacement is none and search.allows(entry, date) {
        offset = time.days_between(entry.appointment.booked.date, date)
        offsets.has(offset) and has_no_time_at(draft, index, offset, search.today)
      }
    }
  }
}

// Tries each of those who are waiting on the day that's `offset` days from their booking. Returns
// those who still have no time.
fn place_at_offset(
  edit draft: Plan,
  edit openings: Openings,
  waiting: [Size],
  offset: Int,
  today: Date,
) -> List<Size> {
  proved require is_waiting_list(waiting, draft)
  proved require openings.describes(draft)
  claim openings.describes(draft)
  claim draft.adds_to(old draft)
  claim is_waiting_list(result, draft)
  claim every index in result { waiting.has(index) }
  claim every index in waiting {
    if draft.entries[index].replacement is none {
      result.has(index) and has_no_time_at(draft, index, offset, today)
    }
  }

  claim every i, entry in draft.entries {
    entry.replacement == (old draft).entries[i].replacement
      or (waiting.has(i) and is_moved_by(entry, offset, today))
  }

  var left = List<Size>()
  for done, index in waiting {
    invariant is_waiting_list(left, draft)
      and every earlier in left { waiting[..done].has(earlier) }
    invariant every later in done..waiting.size {
      draft.entries[waiting[later]].replacement is none
    }

    invariant every earlier in waiting[..done] {
      earlier < draft.entries.size
        and if draft.entries[earlier].replacement is none {
          left.has(earlier) and has_no_time_at(draft, earlier, offset, today)
        }
    }

    invariant draft.adds_to(old draft) and openings.describes(draft)
    invariant every i, entry in draft.entries {
      entry.replacement == (old draft).entries[i].replacement
        or (waiting.has(i) and is_moved_by(entry, offset, today))
    }

    date = draft.entries[index].appointment.booked.date.plus_days(offset)
    is_placed =
      date is some(day) and day > today and place_on(edit draft, edit openings, index, day)
    if not is_placed { left.push(index) }
  }

  left
}

// The days to try, nearest first. Someone who only might move may not know until the night before,
// when an earlier day would already have gone.
fn day_offsets(verdict: Verdict, reach: Reach) -> List<Int> {
  claim every days: Int {
    result.has(days) == (-reach <= days <= reach and (days >= 0 or verdict is :must_move))
  }

  var offsets: List<Int> = [0]
  for distance in 1..=reach {
    offsets.push(distance)
    if verdict is :must_move { offsets.push(-distance) }
  }

  offsets
}

// Gives an appointment the free time on `date` that's closest to its booked time of day.
fn place_on(edit draft: Plan, edit openings: Openings, index: Size, date: Date) -> Bool {
  proved require index < draft.entries.size and draft.entries[index].replacement is none
  proved require openings.describes(draft)
  claim openings.describes(draft)
  claim draft.adds_to(old draft)
  claim every i, entry in draft.entries {
    entry.replacement == (old draft).entries[i].replacement
      or (i == index
        and entry.replacement is some(slot)
        and slot.date == date
        and is_round(slot.span, entry.appointment.booked.span.minutes()))
  }

  claim result == (draft.entries[index].replacement is not none)
  claim if draft.entries[index].replacement is none { has_no_time_on(draft, index, date) }

  minutes = draft.entries[index].appointment.booked.span.minutes()
  edit spans = openings.untried.get_or_insert_by((date, minutes), () => round_spans(minutes))
  is_placed = place_among(edit draft, edit openings.visitors, edit spans, index, date)
  prove every slot: Slot {
    if draft.is_free(slot) { (old draft).is_free(slot) }
  } by {
    full_stays_full(draft, old draft, slot)
  }

  is_placed
}

// The same, given that day's untried times. It drops each one that it finds full.
fn place_among(
  edit draft: Plan,
  edit visitors: Visitors,
  edit spans: List<Span>,
  index: Size,
  date: Date,
) -> Bool {
  require index < draft.entries.size
  spec minutes = old draft.entries[index].appointment.booked.span.minutes()
  proved require draft.entries[index].replacement is none
  proved require keeps_apart(draft, visitors) and has_free_times(spans, draft, date, minutes)
  claim keeps_apart(draft, visitors) and has_free_times(spans, draft, date, minutes)
  claim draft.adds_to(old draft)
  claim every i, entry in draft.entries {
    i == index or entry.replacement == (old draft).entries[i].replacement
  }

  claim if result {
    draft.entries[index].replacement is some(slot)
      and slot.date == date
      and is_round(slot.span, minutes)
  } else {
    identical(draft, old draft) and has_no_time_on(draft, index, date)
  }

  if spans.is_empty() { return false }

  wanted = draft.entries[index].appointment.booked.span
  busy = visitors.busy_on(draft.entries[index].appointment, index, date)
  while find_nearest(spans, wanted, busy) is some(nearest) {
    invariant identical(draft, old draft) and identical(visitors, old visitors)

    slot = Slot { date, span: spans[nearest] }
    if try_giving(edit draft, edit visitors, index, slot) {
      prove every other: Slot {
        if draft.is_free(other) { (old draft).is_free(other) }
      } by {
        full_stays_full(draft, old draft, other)
      }

      return true
    }

    _ = spans.remove(nearest)
  }

  false
}

// `spans` is in order, so the later of two that are as near wins.
fn find_nearest(spans: [Span], wanted: Span, busy: [Span]) -> Size? {
  claim if result is some(at) {
    at < spans.size and not busy.any(other => other.overlaps(spans[at]))
  }

  claim if result is none {
    every span in spans { busy.any(other => other.overlaps(span)) }
  }

  var nearest: Size? = none, least = slots.minutes_per_day
  for at, span in spans {
    distance = (span.start - wanted.start).abs()
    if distance <= least and not busy.any(other => other.overlaps(span)) {
      (nearest, least) = (at, distance)
    }
  }

  nearest
}

fn round_spans(minutes: Int) -> List<Span> {
  claim every span: Span { result.has(span) == is_round(span, minutes) }

  var spans = List<Span>()
  for step in 0..slots.minutes_per_day / grid_minutes {
    invariant every span: Span {
      spans.has(span) == (is_round(span, minutes) and span.start < step * grid_minutes)
    }

    if Span.lasting(step * grid_minutes, minutes) is some(span) { spans.push(span) }
  }

  spans
}
