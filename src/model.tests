// A slow, plain planner, written from NOTES.md, to compare the real one with on generated offices.
// It counts days from Sunday 7 February 2027, and shares no code with the real one.
import time { Date }
import ./appointments { Appointment }
import ./dates { Month }
import ./fixtures
import ./offers { Offers }
import ./office { Office, Timetable, Weekday }
import ./plan { Plan }
import ./propose { Search }
import ./slots { Slot, Span }

// Few days and hours, so that appointments compete.
type Small = Int where 0 <= it <= 3
type Tens = Int where 0 <= it <= 12
type Hours { opens: Tens, length: Tens, break_at: Tens, counters: Small, day_off: Small }
type Booking { is_near_eid: Bool, day: Small, start: Tens, is_off_grid: Bool, length: Small }

type Case {
  ordinary: Hours,
  ramadan: Hours,
  eid_days: Small,
  reach: Small,
  today: Small,
  months: List<(Small, Bool)>,
  bookings: List<Booking>,
}

type Visit { day: Int, start: Int, end: Int }

fn Hours.span(self) -> (Int, Int) { (540 + 10 * @opens, 570 + 10 * (@opens + @length)) }

fn Hours.prayer(self) -> (Int, Int) { (560 + 10 * @break_at, 577 + 10 * @break_at) }

fn Booking.visit(self) -> Visit {
  start = 560 + 10 * @start + if @is_off_grid { 3 } else { 0 }
  Visit { day: @day + if @is_near_eid { 29 } else { 0 }, start, end: start + 10 + 9 * @length }
}

// The first and last day of each possibility. There's always at least one.
fn Case.possibilities(self) -> List<(Int, Int)> {
  [(1, 29)]
    + @months.first_items(3).map(((first, is_long)) => (Int(first), first + 28 + Int(is_long)))
}

fn Case.fits(self, month: (Int, Int), others: [Visit], visit: Visit) -> Bool {
  if month.1 < visit.day <= month.1 + @eid_days { return false }
  hours = if month.0 <= visit.day <= month.1 { @ramadan } else { @ordinary }
  if visit.day.floor_mod(7) == hours.day_off { return false }
  if visit.start < hours.span().0 or visit.end > hours.span().1 { return false }
  if visit.start < hours.prayer().1 and hours.prayer().0 < visit.end { return false }

  for minute in visit.start..visit.end {
    busy = others.count(other => other.day == visit.day and other.start <= minute < other.end)
    if busy >= hours.counters { return false }
  }

  true
}

fn Case.nearest(self, held: [List<Visit>], wanted: Visit, day: Int) -> Visit? {
  var best: Visit? = none
  for start in 500..900 by 5 {
    visit = Visit { day, start, end: start + wanted.end - wanted.start }
    is_nearer =
      best is not some(found) or (start - wanted.start).abs() <= (found.start - wanted.start).abs()
    var works = is_nearer
    for i, month in @possibilities() { works = works and @fits(month, held[i], visit) }
    if works { best = visit }
  }

  best
}

// For each visit, whether it stays under each possibility, and its replacement.
fn Case.answer(self, visits: [Visit]) -> List<(List<Bool>, Visit?)> {
  var answer: List<(List<Bool>, Visit?)> = visits.map(_ => ([], none))
  var held = List<List<Visit>>()
  for month in @possibilities() {
    var staying = List<Visit>()
    for i, visit in visits {
      stays = @fits(month, staying, visit)
      answer[i].0.push(stays)
      if stays { staying.push(visit) }
    }

    held.push(staying)
  }

  for might in [false, true] {
    for offset in [0, 1, -1, 2, -2, 3, -3] {
      if offset.abs() > @reach or (might and offset < 0) { continue }
      for i, visit in visits {
        needs_time =
          answer[i].0.has(false) and answer[i].0.has(true) == might and answer[i].1 is none
        if not needs_time or visit.day + offset <= @today - 2 { continue }
        found = @nearest(held, visit, visit.day + offset) else continue
        answer[i].1 = found
        for edit one in held { one.push(found) }
      }
    }
  }

  answer
}

// The same case, in the program's own types.

fn date_of(day: Int) -> Date {
  fixtures.day("02-07").plus_days(day) else panic("it's in 2027")
}

fn Visit.slot(self) -> Slot {
  Slot { date: date_of(@day), span: Span { start: @start, end: @end } }
}

fn Hours.timetable(self) -> Timetable {
  Timetable {
    days: Weekday.all.filter(day => Int(day) != @day_off),
    hours: [Span { start: @span().0, end: @span().1 }],
    breaks: [Span { start: @prayer().0, end: @prayer().1 }],
    counters: @counters,
  }
}

fn Case.visits(self) -> List<Visit> { @bookings.first_items(30).map(booking => booking.visit()) }

fn Case.real_plan(self, possibilities: [(Int, Int)], today: Int, given: Offers) -> Plan {
  visits = @visits()
  propose.make_plan(
    Office { ordinary: @ordinary.timetable(), ramadan: @ramadan.timetable(), eid_days: @eid_days },
    possibilities.map(((first, last)) => Month { first: date_of(first), last: date_of(last) }),
    List.filled_by(visits.size, i => Appointment {
      id: "{i}",
      name: "",
      contact: "",
      booked: visits[i].slot(),
    }),
    Search { today: date_of(today), reach: @reach },
    given,
  )
}

test "the planner agrees with the plain one" (case: Case) {
  made = case.real_plan(case.possibilities(), case.today - 2, Offers.new())
  expect made.entries.size == case.visits().size
  for i, (stays, replacement) in case.answer(case.visits()) {
    expect made.entries[i].stays == stays
    expect made.entries[i].replacement == replacement.map(visit => visit.slot())
  }
}

test "whatever is announced, and whenever, a plan that was given out comes true" (
  case: Case,
  later: Tens,
) {
  draft = case.real_plan(case.possibilities(), -2, Offers.new())
  var given = Offers.new()
  given.record(draft)
  for possibility, month in case.possibilities() {
    final = case.real_plan([month], 3 * later, given)
    for i, entry in draft.entries {
      expect not given.is_broken(final.entries[i])
      if entry.outcome(possibility) is not :unplaced {
        expect final.entries[i].outcome(0) == entry.outcome(possibility)
      }
    }
  }
}
