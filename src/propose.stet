// Chooses nearby times for the appointments that must or might move.
import time { Date }
import ./appointments { Appointment }
import ./dates { Month }
import ./offers { Offers }
import ./office { Office }
import ./plan { Plan, Verdict }
import ./slots { Slot, Span }
import ./visitors { Visitors }

// Proposed times are round ones, such as 10:05.
const grid_minutes = 5

// How many days away a replacement may be. More than a year isn't nearby.
pub type Reach = Int where 0 <= it <= 365

pub data Search { today: Date, reach: Reach }

type Openings {
  // For each day and length of appointment, the times that haven't been found full. A plan only
  // ever gets fuller, so a time that had no room once needn't be tried again.
  untried: Map<(Date, Int), List<Span>> = Map(),
  visitors: Visitors,
}

pub fn make_plan(
  office: Office,
  months: [Month],
  appointments: [Appointment],
  search: Search,
  given: Offers = Offers.new(),
) -> Plan {
  claim result.office == office and result.months == months

  // No appointment disappears.
  claim result.entries.size == appointments.size
  claim every i, entry in result.entries { entry.appointment == appointments[i] }

  // Making room for one visitor never costs another their booked time.
  claim result.has_verdicts_of(Plan.new(office, months, appointments))

  var draft = Plan.new(office, months, appointments)
  var openings = Openings { visitors: Visitors.of(draft.entries) }
  honor_offers(edit draft, edit openings.visitors, given)
  place_all(edit draft, edit openings, :must_move, search)
  place_all(edit draft, edit openings, :might_move, search)
  draft
}

// A time that has been given out comes before any new proposal, even if its day has passed. It's
// lost only if it no longer works. The oldest go first, since a standby time that a mistaken
// announcement released may have been given to someone else.
fn honor_offers(edit draft: Plan, edit visitors: Visitors, given: Offers) {
  claim draft.has_verdicts_of(old draft)

  for held in held_times(draft, given) {
    if not visitors.is_busy(draft.entries[held.index].appointment, held.index, held.slot) {
      _ = try_giving(edit draft, edit visitors, held.index, held.slot)
    }
  }
}

fn try_giving(edit draft: Plan, edit visitors: Visitors, index: Size, slot: Slot) -> Bool {
  claim draft.has_verdicts_of(old draft)

  if not draft.try_replacement(index, slot) { return false }
  visitors.add(draft.entries[index].appointment, index, slot)
  true
}

data Held { index: Size, slot: Slot, edition: Int }

// The times that were given to those who must or might move, oldest first.
fn held_times(draft: Plan, given: Offers) -> List<Held> {
  var times = List<Held>()
  for index, entry in draft.entries {
    if entry.verdict() is not :keep and given.given_to(entry.appointment) is some(slot) {
      times.push(Held { index, slot, edition: given.edition_of(entry.appointment) })
    }
  }

  times.sort_by_int(held => held.edition)
  times
}

// Everyone tries their own day before anyone tries the next, so that one crowded day doesn't push
// every later visitor off theirs.
fn place_all(edit draft: Plan, edit openings: Openings, verdict: Verdict, search: Search) {
  claim draft.has_verdicts_of(old draft)

  var waiting = List<Size>()
  for index, entry in draft.entries {
    if entry.verdict() == verdict and entry.replacement is none { waiting.push(index) }
  }

  for offset in day_offsets(verdict, search.reach) {
    for index in replace(edit waiting, []) {
      date = draft.entries[index].appointment.booked.date.plus_days(offset)
      is_placed =
        date is some(day) and day > search.today and place_on(edit draft, edit openings, index, day)
      if not is_placed { waiting.push(index) }
    }
  }
}

// The days to try, nearest first. Someone who only might move may not know until the night before,
// when an earlier day would already have gone.
fn day_offsets(verdict: Verdict, reach: Reach) -> List<Int> {
  var offsets: List<Int> = [0]
  for distance in 1..=reach {
    offsets.push(distance)
    if verdict is :must_move { offsets.push(-distance) }
  }

  offsets
}

// Gives an appointment the free time on `date` that's closest to its booked time of day.
fn place_on(edit draft: Plan, edit openings: Openings, index: Size, date: Date) -> Bool {
  claim draft.has_verdicts_of(old draft)

  wanted = draft.entries[index].appointment.booked.span
  edit spans =
    openings.untried.get_or_insert_by((date, wanted.minutes()), () => round_spans(wanted.minutes()))
  if spans.is_empty() { return false }

  busy = openings.visitors.busy_on(draft.entries[index].appointment, index, date)
  while find_nearest(spans, wanted, busy) is some(nearest) {
    slot = Slot { date, span: spans[nearest] }
    if try_giving(edit draft, edit openings.visitors, index, slot) { return true }
    _ = spans.remove(nearest)
  }

  false
}

// `spans` is in order, so the later of two that are as near wins.
fn find_nearest(spans: [Span], wanted: Span, busy: [Span]) -> Size? {
  var nearest: Size? = none, least = slots.minutes_per_day
  for at, span in spans {
    distance = (span.start - wanted.start).abs()
    if distance <= least and not busy.any(other => other.overlaps(span)) {
      (nearest, least) = (at, distance)
    }
  }

  nearest
}

fn round_spans(minutes: Int) -> List<Span> {
  var spans = List<Span>()
  for start in 0..slots.minutes_per_day by grid_minutes {
    if Span.lasting(start, minutes) is some(span) { spans.push(span) }
  }

  spans
}
