// A slow, plain planner, written from NOTES.md, to compare the real one with on generated offices.
// It counts days from Sunday 7 February 2027, and shares no code with the real one.
import time { Date }
import ./appointments { Appointment }
import ./dates { Month }
import ./fixtures
import ./offers { Offers }
import ./office { Office, Timetable, Weekday }
import ./plan { Plan }
import ./propose { Search }
import ./slots { Slot, Span }

// Few days and hours, so that appointments compete.
type Small = Int where 0 <= it <= 3
type Tens = Int where 0 <= it <= 12

// A second opening period may meet the first, overlap it, or run until midnight.
type Second = no_second | meets | overlaps | evening(Tens)

type Hours {
  opens: Tens,
  length: Tens,
  second: Second,
  breaks: List<(Tens, Bool)>,
  counters: Small,
  day_off: Small,
}

// The first two are told apart by their contacts, and the third by name. The last has no contact.
table Person | full_name: Str | contact: Str {
  noura      | "Noura"        | "0500000001"
  namesake   | "Noura"        | "0500000002"
  relative   | "Omar"         | "0500000001"
  unknown    | "Noura"        | ""
}

type Booking {
  person: Person,
  is_near_eid: Bool,
  day: Small,
  is_evening: Bool,
  start: Tens,
  is_off_grid: Bool,
  length: Small,
}

type Case {
  ordinary: Hours,
  ramadan: Hours,
  eid_days: Small,
  reach: Small,
  today: Small,
  months: List<(Small, Bool)>,
  bookings: List<Booking>,
}

type Visit { day: Int, start: Int, end: Int }

// What happens to one booking: whether it stays under each possibility, and its replacement.
type Answer { person: Person, booked: Visit, stays: List<Bool> = [], replacement: Visit? = none }

const evening_starts = 1270

fn Hours.periods(self) -> List<(Int, Int)> {
  (opens, closes) = (540 + 10 * @opens, 570 + 10 * (@opens + @length))
  match @second {
    :no_second => [(opens, closes)]
    :meets => [(opens, closes), (closes, closes + 40)]
    :overlaps => [(closes - 15, closes + 40), (opens, closes)]
    :evening(later) => [(opens, closes), (evening_starts + 10 * later, 1440)]
  }
}

fn Hours.prayers(self) -> List<(Int, Int)> {
  @breaks.first_items(3).map(((at, is_evening)) => {
    start = 10 * at + if is_evening { evening_starts } else { 560 }
    (start, start + 17)
  })
}

// The latest ends at midnight.
fn Booking.visit(self) -> Visit {
  start = 10 * @start + 3 * Int(@is_off_grid) + if @is_evening { evening_starts + 10 } else { 560 }
  Visit { day: @day + if @is_near_eid { 29 } else { 0 }, start, end: start + 10 + 9 * @length }
}

fn Visit.meets(self, other: Visit) -> Bool {
  @day == other.day and max(@start, other.start) < min(@end, other.end)
}

// The first and last day of each possibility. There's always at least one.
fn Case.possibilities(self) -> List<(Int, Int)> {
  [(1, 29)]
    + @months.first_items(3).map(((first, is_long)) => (Int(first), first + 28 + Int(is_long)))
}

fn Case.fits(self, month: (Int, Int), others: [Visit], visit: Visit) -> Bool {
  if month.1 < visit.day <= month.1 + @eid_days { return false }
  hours = if month.0 <= visit.day <= month.1 { @ramadan } else { @ordinary }
  if visit.day.floor_mod(7) == hours.day_off { return false }

  (periods, prayers) = (hours.periods(), hours.prayers())
  for minute in visit.start..visit.end {
    if not periods.any(((opens, closes)) => opens <= minute < closes) { return false }
    if prayers.any(((start, end)) => start <= minute < end) { return false }
    busy = others.count(other => other.day == visit.day and other.start <= minute < other.end)
    if busy >= hours.counters { return false }
  }

  true
}

// Those who have a counter under this possibility, counting everyone who is on standby.
fn at_counters(answers: [Answer], possibility: Size) -> List<Visit> {
  answers.filter(one => one.stays.get(possibility) == true).map(one => one.booked)
    + answers.filter_map(one => one.replacement)
}

// When the visitor with this booking may be expected for their other ones.
fn other_visits(answers: [Answer], index: Size) -> List<Visit> {
  var visits = List<Visit>()
  for i, one in answers {
    if i == index or one.person != answers[index].person or one.person is :unknown { continue }
    if one.stays.has(true) { visits.push(one.booked) }
    if one.replacement is some(visit) { visits.push(visit) }
  }

  visits
}

// Those of these times that would work as a booking's replacement.
fn Case.working(self, answers: [Answer], index: Size, times: [Visit]) -> List<Visit> {
  own = other_visits(answers, index)
  var left = times.filter(visit => not own.any(other => other.meets(visit)))
  for possibility, month in @possibilities() {
    others = at_counters(answers, possibility)
    left.retain(visit => @fits(month, others, visit))
  }

  left
}

fn Case.nearest(self, answers: [Answer], index: Size, day: Int) -> Visit? {
  wanted = answers[index].booked
  var times = List<Visit>()
  for start in 0..1440 by 5 {
    times.push(Visit { day, start, end: start + wanted.end - wanted.start })
  }

  @working(answers, index, times)
    .min_by(visit => ((visit.start - wanted.start).abs(), -visit.start))
}

fn Case.listed(self) -> [Booking] { @bookings.first_items(30) }

fn Case.answers(self) -> List<Answer> {
  var answers = @listed().map(booking => Answer { person: booking.person, booked: booking.visit() })
  for possibility, month in @possibilities() {
    for i in 0..answers.size {
      stays = @fits(month, at_counters(answers, possibility), answers[i].booked)
      answers[i].stays.push(stays)
    }
  }

  for might in [false, true] {
    for offset in [0, 1, -1, 2, -2, 3, -3] {
      if offset.abs() > @reach or (might and offset < 0) { continue }
      for i in 0..answers.size {
        is_in_group = answers[i].stays.has(false) and answers[i].stays.has(true) == might
        day = answers[i].booked.day + offset
        if is_in_group and answers[i].replacement is none and day > @today - 2 {
          answers[i].replacement = @nearest(answers, i, day)
        }
      }
    }
  }

  answers
}

// The same case, in the program's own types.

fn date_of(day: Int) -> Date {
  fixtures.day("02-07").plus_days(day) else panic("it's in 2027")
}

fn Visit.slot(self) -> Slot {
  Slot { date: date_of(@day), span: Span { start: @start, end: @end } }
}

fn Hours.timetable(self) -> Timetable {
  Timetable {
    days: Weekday.all.filter(day => Int(day) != @day_off),
    hours: @periods().map(((start, end)) => Span { start, end }),
    breaks: @prayers().map(((start, end)) => Span { start, end }),
    counters: @counters,
  }
}

fn Case.real_plan(self, possibilities: [(Int, Int)], today: Int, given: Offers) -> Plan {
  listed = @listed()
  propose.make_plan(
    Office { ordinary: @ordinary.timetable(), ramadan: @ramadan.timetable(), eid_days: @eid_days },
    possibilities.map(((first, last)) => Month { first: date_of(first), last: date_of(last) }),
    List.filled_by(listed.size, i => Appointment {
      id: "{i}",
      name: listed[i].person.full_name,
      contact: listed[i].person.contact,
      booked: listed[i].visit().slot(),
    }),
    Search { today: date_of(today), reach: @reach },
    given,
  )
}

test "the planner agrees with the plain one" (case: Case) {
  made = case.real_plan(case.possibilities(), case.today - 2, Offers.new())
  expect made.entries.size == case.listed().size
  for i, answer in case.answers() {
    expect made.entries[i].stays == answer.stays
    expect made.entries[i].replacement == answer.replacement.map(visit => visit.slot())
  }
}

test "whatever is announced, and whenever, a plan that was given out comes true" (
  case: Case,
  later: Tens,
) {
  draft = case.real_plan(case.possibilities(), -2, Offers.new())
  var given = Offers.new()
  given.record(draft)
  for possibility, month in case.possibilities() {
    final = case.real_plan([month], 3 * later, given)
    for i, entry in draft.entries {
      expect not given.is_broken(final.entries[i])
      if entry.outcome(possibility) is not :unplaced {
        expect final.entries[i].outcome(0) == entry.outcome(possibility)
      }
    }
  }
}
