// A slow, plain planner, written from NOTES.md, to compare the real one with on generated offices.
// It counts days from Sunday 7 February 2027, and shares no code with the real one.
import csv
import json
import time { Date }
import extra/term_ui as ui
import ./app { App, TimeField }
import ./appointments { Appointment }
import ./dates { Candidates, Dates, Month }
import ./documents
import ./fixtures
import ./folder { Saved }
import ./notices
import ./history { History }
import ./office { Office, Timetable, Weekday }
import ./plan { Entry, Plan }
import ./propose { Search }
import ./season { issue_round }
import ./setup { Setup }
import ./slots { DateRange, Slot, Span }
import ./wizard { Wizard }

// Few days and hours, so that appointments compete.
type Small = Int where 0 <= it <= 3
type Tens = Int where 0 <= it <= 12

// A second opening period may meet the first, overlap it, or run until midnight.
type Second = no_second | meets | overlaps | evening(Tens)

type Rota {
  opens: Tens,
  length: Tens,
  second: Second,
  breaks: List<(Tens, Bool)>,
  counters: Small,
  day_off: Small,
}

// The first two are told apart by their contacts, and the third by name. The last has no contact.
table Person | full_name: Str | contact: Str {
  noura      | "Noura"        | "0500000001"
  namesake   | "Noura"        | "0500000002"
  relative   | "Omar"         | "0500000001"
  unknown    | "Noura"        | ""
}

type Booking {
  person: Person,
  is_near_eid: Bool,
  day: Small,
  is_evening: Bool,
  start: Tens,
  is_off_grid: Bool,
  length: Small,
}

// One closed day, or two in a row.
type Holiday { is_near_eid: Bool, day: Small, is_long: Bool }

type Case {
  ordinary: Rota,
  ramadan: Rota,
  eid_days: Small,
  holidays: List<Holiday>,
  reach: Small,
  today: Small,
  months: List<(Small, Bool)>,
  bookings: List<Booking>,
}

type Visit { day: Int, start: Int, end: Int }

// What happens to one booking: whether it stays under each possibility, and its replacement.
type Answer {
  id: Int,
  person: Person,
  booked: Visit,
  stays: List<Bool> = [],
  // Whether it's given up, and yet has a counter.
  reserves: List<Bool> = [],
  replacement: Visit? = none,
}

// What a written file has said of a booking, and which writing first said so. Its time is owed only
// while one of `months` is possible.
type Promise { booked: Visit, replacement: Visit?, writing: Int, months: List<(Int, Int)> }

// What a round has said of a booking. A time is its day and its start.
type Letter { booked: (Int, Int), kind: Text, time: (Int, Int)? }

type Rules { ordinary: Rota, ramadan: Rota, eid_days: Small }

// All that a plan is made from. A booking's key is its id.
type Planner {
  ordinary: Rota,
  ramadan: Rota,
  eid_days: Small,
  holidays: List<Holiday>,
  reach: Small,
  today: Int,
  months: List<(Int, Int)>,
  bookings: List<(Int, Booking)>,
  promises: Map<Int, Promise> = Map(),
  writings: Int = 0,
  // The rules under which each day was last written.
  written: Map<Int, Rules> = Map(),
  // What the last writing was made from, and its answers for those who must or might move.
  written_holidays: List<Holiday> = [],
  written_months: List<(Int, Int)> = [],
  written_bookings: List<(Int, Booking)> = [],
  written_movers: Map<Int, Answer> = Map(),
  // The bookings that can't stay whatever the file's order, if their day is in Ramadan or if it
  // isn't.
  barred: List<(Int, Bool)> = [],
  // Every notice of every round, oldest first.
  letters: Map<Int, List<Letter>> = Map(),
  // The months under which a given-up booking's counter isn't freed.
  reserved: Map<Int, List<(Int, Int)>> = Map(),
}

const evening_starts = 1270

fn Rota.periods(self) -> List<(Int, Int)> {
  (opens, closes) = (540 + 10 * @opens, 570 + 10 * (@opens + @length))
  match @second {
    :no_second => [(opens, closes)]
    :meets => [(opens, closes), (closes, closes + 40)]
    :overlaps => [(closes - 15, closes + 40), (opens, closes)]
    :evening(later) => [(opens, closes), (evening_starts + 10 * later, 1440)]
  }
}

fn Rota.prayers(self) -> List<(Int, Int)> {
  @breaks.first_items(3).map(((at, is_evening)) => {
    start = 10 * at + if is_evening { evening_starts } else { 560 }
    (start, start + 17)
  })
}

// The latest ends at midnight.
fn Booking.visit(self) -> Visit {
  start = 10 * @start + 3 * Int(@is_off_grid) + if @is_evening { evening_starts + 10 } else { 560 }
  Visit { day: @day + if @is_near_eid { 29 } else { 0 }, start, end: start + 10 + 9 * @length }
}

fn Holiday.days(self) -> List<Int> {
  first: Int = @day + if @is_near_eid { 29 } else { 0 }
  if @is_long { [first, first + 1] } else { [first] }
}

fn Visit.meets(self, other: Visit) -> Bool {
  @day == other.day and max(@start, other.start) < min(@end, other.end)
}

// The same visitors on two mornings, with one counter in Ramadan, so that most of them compete.
fn Case.crowded(self) -> Case {
  morning = Rota { opens: 0, length: 12, second: :meets, breaks: [], counters: 2, day_off: 0 }
  bookings = @bookings.map(booking => Booking {
    ..booking,
    is_near_eid: false,
    day: 1 + booking.day % 2,
    is_evening: false,
    start: booking.start % 3,
  })

  Case {
    ..self,
    ordinary: morning,
    ramadan: Rota { ..morning, counters: 1 },
    holidays: [],
    bookings,
  }
}

// Everyone on the day that depends on the first announcement. Ordinary hours begin later, so the
// early bookings can stay only in Ramadan, where they're in the way of the others.
fn Case.staggered(self) -> Case {
  morning = Rota { opens: 0, length: 12, second: :meets, breaks: [], counters: 1, day_off: 0 }
  bookings = @bookings.first_items(8).map(booking => Booking {
    ..booking,
    is_near_eid: false,
    day: 1,
    is_evening: false,
    start: booking.start % 4,
    length: max(booking.length, 1),
  })

  Case {
    ..self,
    ordinary: Rota { ..morning, opens: 3, counters: 1 + @ordinary.counters % 2 },
    ramadan: morning,
    holidays: [],
    today: 0,
    bookings,
  }
}

// A possibility is its first and last day. There's always at least one.
fn Case.possibilities(self) -> List<(Int, Int)> {
  more = @months.first_items(3).map(((first, is_long)) => (Int(first), first + 28 + Int(is_long)))
  [(1, 29)] + more
}

fn Planner.new(case: Case) -> Planner {
  Planner {
    ordinary: case.ordinary,
    ramadan: case.ramadan,
    eid_days: case.eid_days,
    holidays: case.holidays.first_items(2),
    reach: case.reach,
    today: case.today - 2,
    months: case.possibilities(),
    bookings: List.filled_by(min(case.bookings.size, 30), i => (Int(i), case.bookings[i])),
  }
}

fn Planner.is_holiday(self, day: Int) -> Bool { @holidays.any(holiday => holiday.days().has(day)) }

fn Planner.rules_on(self, day: Int) -> Rules {
  if day <= @today and @written.get(day) is some(rules) { return rules }
  Rules { ordinary: @ordinary, ramadan: @ramadan, eid_days: @eid_days }
}

fn Planner.fits(self, month: (Int, Int), others: [Visit], visit: Visit) -> Bool {
  if @is_holiday(visit.day) { return false }
  rules = @rules_on(visit.day)
  if month.1 < visit.day <= month.1 + rules.eid_days { return false }
  hours = if month.0 <= visit.day <= month.1 { rules.ramadan } else { rules.ordinary }
  if visit.day.floor_mod(7) == hours.day_off { return false }

  (periods, prayers) = (hours.periods(), hours.prayers())
  for minute in visit.start..visit.end {
    if not periods.any(((opens, closes)) => opens <= minute < closes) { return false }
    if prayers.any(((start, end)) => start <= minute < end) { return false }
    busy = others.count(other => other.day == visit.day and other.start <= minute < other.end)
    if busy >= hours.counters { return false }
  }

  true
}

fn Answer.has_counter(self, possibility: Size) -> Bool {
  @stays.get(possibility) == true or @reserves.get(possibility) == true
}

// Those who have a counter under this possibility, counting everyone who is on standby.
fn at_counters(answers: [Answer], possibility: Size) -> List<Visit> {
  answers.filter(one => one.has_counter(possibility)).map(one => one.booked)
    + answers.filter_map(one => one.replacement)
}

// When the visitor with this booking may be expected for their other ones.
fn other_visits(answers: [Answer], index: Size) -> List<Visit> {
  var visits = List<Visit>()
  for i, one in answers {
    if i == index or one.person != answers[index].person or one.person is :unknown { continue }
    if one.stays.has(true) { visits.push(one.booked) }
    if one.replacement is some(visit) { visits.push(visit) }
  }

  visits
}

// Those of these times that would work as a booking's replacement.
fn Planner.working(self, answers: [Answer], index: Size, times: [Visit]) -> List<Visit> {
  own = other_visits(answers, index)
  var left = times.filter(visit => not own.any(other => other.meets(visit)))
  for possibility, month in @months {
    others = at_counters(answers, possibility)
    left.retain(visit => @fits(month, others, visit))
  }

  left
}

fn Planner.nearest(self, answers: [Answer], index: Size, day: Int) -> Visit? {
  wanted = answers[index].booked
  var times = List<Visit>()
  for start in 0..1440 by 5 {
    times.push(Visit { day, start, end: start + wanted.end - wanted.start })
  }

  @working(answers, index, times)
    .min_by(visit => ((visit.start - wanted.start).abs(), -visit.start))
}

fn Planner.promise(self, answer: Answer) -> Promise? {
  promise = try @remembered(answer)
  if promise.months.any(month => @months.has(month)) { return promise }
  Promise { ..promise, replacement: none }
}

fn Planner.remembered(self, answer: Answer) -> Promise? {
  promise = try @promises.get(answer.id)
  if (promise.booked.day, promise.booked.start) != (answer.booked.day, answer.booked.start) {
    return none
  }

  // A visitor is told when to come, and takes as long as they're booked for now.
  minutes = answer.booked.end - answer.booked.start
  Promise {
    ..promise,
    replacement: promise.replacement.map(visit => Visit { ..visit, end: visit.start + minutes }),
  }
}

fn Visit.begins(self) -> (Int, Int) { (@day, @start) }

fn Planner.letters_to(self, answer: Answer) -> List<Letter> {
  (@letters.get(answer.id) else return []).filter(letter => letter.booked == answer.booked.begins())
}

fn Planner.is_given_up(self, answer: Answer) -> Bool {
  @letters_to(answer).any(letter => letter.kind == "moved" or letter.kind == "unplaced")
}

fn Answer.letter(self) -> Letter {
  kind = match (@stays.has(true), @stays.has(false), @replacement is none) {
    (_, false, _) => "stands"
    (true, true, _) => "might move"
    (false, true, false) => "moved"
    (false, true, true) => "unplaced"
  }

  Letter { booked: @booked.begins(), kind, time: @replacement.map(visit => visit.begins()) }
}

fn Planner.due(self) -> List<Answer> {
  @answers().sorted_by(answer => answer.booked.begins()).filter(answer => {
    now = answer.letter()
    last = @letters_to(answer).last() else Letter { ..now, kind: "stands", time: none }
    times: List<(Int, Int)?> = [now.booked, now.time, last.time]
    now != last and times.any(one => one is some((day, _)) and day >= @today)
  })
}

fn Planner.tell(edit self) {
  due = @due()
  @write()
  before = Planner { ..self, months: marked_months }.tested()
  for answer in due {
    if not @is_given_up(answer) { @reserved[answer.id] = [] }
    @letters.get_or_insert(answer.id, []).push(answer.letter())
  }

  wide = Planner { ..self, months: marked_months }
  after = wide.tested()
  for was in before {
    if not @is_given_up(was) or not was.stays.has(true) { continue }
    if not wide.is_contested(was.booked.day, before, after) { continue }
    for possibility, month in marked_months {
      if was.stays[possibility] { @reserved[was.id].push(month) }
    }
  }
}

// Whether freeing a round's counters on this day could cost someone a given time.
fn Planner.is_contested(self, day: Int, before: [Answer], after: [Answer]) -> Bool {
  promised = after.map(answer => Answer {
    ..answer,
    replacement: if answer.booked.day != day or answer.stays.has(false) {
      @promise(answer)?.replacement
    } else {
      none
    },
  })

  for i, now in after {
    if now.booked.day != day or (@is_given_up(now) and before[i].stays.has(true)) { continue }
    for possibility, month in @months {
      (stayed, stays) = (before[i].has_counter(possibility), now.has_counter(possibility))
      if stayed and not stays and @promise(now)?.replacement is not none { return true }
      if stayed or not stays { continue }

      var others = copy promised
      (others[i].stays, others[i].reserves) = ([], [])
      if not @fits(month, at_counters(others, possibility), now.booked) { return true }

      for edit other in others { other.stays = [] }
      if other_visits(others, i).any(visit => visit.meets(now.booked)) { return true }
    }
  }

  false
}

fn Planner.write(edit self) { @record(@answers()) }

fn Planner.record(edit self, answers: [Answer]) {
  @barred = @barred_now()
  unannounced = Planner { ..self, months: marked_months }.in_file_order()
  for i, answer in answers {
    @letters[answer.id] = @letters_to(answer)
    if answer.stays.has(false) {
      @promises[answer.id] = Promise {
        booked: answer.booked,
        replacement: answer.replacement,
        writing: if @promise(answer) is some(last) and last.replacement == answer.replacement {
          last.writing
        } else {
          @writings
        },
        months: marked_months,
      }
    } else if @promises.has(answer.id) {
      months = @may_need_under(unannounced[i])
      @promises[answer.id].months = months
      if months.is_empty() { @promises[answer.id].replacement = none }
    }
  }

  // No visit is further from the bookings than this.
  for day in -3..=35 { @written[day] = @rules_on(day) }
  (@written_holidays, @written_months, @written_bookings) = (@holidays, @months, @bookings)
  @written_movers = Map.of(answers.filter(one => one.stays.has(false)), one => (one.id, one))
  @writings += 1
}

// The marked months under which a visitor who is now kept would need their time. There are none if
// the last writing gave it, and no announcement since has ruled one of them out.
fn Planner.may_need_under(self, unannounced: Answer) -> List<(Int, Int)> {
  promise = @remembered(unannounced) else return []
  var months = List<(Int, Int)>()
  for at, month in marked_months {
    if not unannounced.stays[at] and promise.months.has(month) { months.push(month) }
  }

  was_given = @written_movers.has(unannounced.id)
  if was_given and not months.any(month => @written_months.has(month)) { [] } else { months }
}

// Who stays under each possibility.
fn Planner.tested(self) -> List<Answer> {
  Planner { ..self, barred: @barred_now() }.in_file_order()
}

fn Planner.in_file_order(self) -> List<Answer> {
  var answers =
    @bookings.map(((id, booking)) => Answer { id, person: booking.person, booked: booking.visit() })
  for possibility, month in @months {
    for i in 0..answers.size {
      fits = not @barred.has(answers[i].under(month))
        and @fits(month, at_counters(answers, possibility), answers[i].booked)
      is_given_up = @is_given_up(answers[i])
      answers[i].stays.push(fits and not is_given_up)
      answers[i].reserves.push(fits and is_given_up and @reserved[answers[i].id].has(month))
    }
  }

  answers
}

fn Answer.under(self, month: (Int, Int)) -> (Int, Bool) { (@id, month.0 <= @booked.day <= month.1) }

// The booking as the last writing had it, unless it's new or has a new start.
fn Planner.as_written(self, answer: Answer) -> Booking? {
  (_, was) = try @written_bookings.first_where(((id, _)) => id == answer.id)
  if was.visit().begins() == answer.booked.begins() { was } else { none }
}

// How a row differs from the one that was written. On a day that has begun, given times are held in
// this order.
type Lateness = as_written | other_visitor | new_or_longer

fn Planner.lateness(self, answer: Answer) -> Lateness {
  was = @as_written(answer) else return :new_or_longer
  if answer.booked.end > was.visit().end { return :new_or_longer }
  if was.person == answer.person { :as_written } else { :other_visitor }
}

fn Planner.has_begun(self, answer: Answer) -> Bool {
  @as_written(answer) is not none
    and (answer.booked.day <= @today
      or (@remembered(answer)?.replacement is some(visit)
        and visit.day <= @today
        and not @is_holiday(visit.day)))
}

fn Planner.was_moved(self, answer: Answer, month: (Int, Int)) -> Bool {
  said = @written_movers.get(answer.id) else return false
  for at, other in @written_months {
    if said.stays[at] and answer.under(other) == answer.under(month) { return false }
  }

  true
}

fn Planner.has_changed_on(self, day: Int) -> Bool {
  @bookings.filter(row => row.1.visit().day == day)
    != @written_bookings.filter(row => row.1.visit().day == day)
}

fn Planner.barred_now(self) -> List<(Int, Bool)> {
  if @writings == 0 { return [] }

  rows = Planner { ..self, months: [] }.in_file_order()
  var barred = @barred.filter(((id, _)) => rows.any(row => row.id == id and @has_begun(row)))
  changed = rows.filter(row => @has_changed_on(row.booked.day))
  if changed.is_empty() { return barred }

  for month in marked_months {
    refused = @refused(rows, month)
    var seated = List<Visit>()
    for row in changed {
      if not @wants_counter(row, month) or not @fits(month, seated, row.booked) { continue }
      barred.retain(other => other != row.under(month))
      if refused.has(row.id) { barred.push(row.under(month)) } else { seated.push(row.booked) }
    }
  }

  barred
}

fn Planner.wants_counter(self, answer: Answer, month: (Int, Int)) -> Bool {
  not @is_given_up(answer) or @reserved[answer.id].has(month)
}

// On a day that has begun, the counters are given out in this order.
type Precedence = had_counter | given_time | had_no_counter | asks_for_more

fn precedence_of(lateness: Lateness, had_counter: Bool) -> Precedence {
  if lateness is :new_or_longer { return :asks_for_more }
  if had_counter { :had_counter } else { :had_no_counter }
}

// The ids of those who can't be put back, or who don't fit after the others on a day that has
// begun.
fn Planner.refused(self, rows: [Answer], month: (Int, Int)) -> List<Int> {
  unchanged = Planner { ..self, bookings: @written_bookings }
  stayed = Planner { ..unchanged, months: [month] }.in_file_order()
    .filter(one => one.has_counter(0))
    .map(one => one.id)
  movers = unchanged.in_file_order().filter(one => one.stays.has(false)).map(one => one.id)
  served = rows.map(row => {
    is_served = movers.has(row.id) and @lateness(row) is not :new_or_longer
    Answer { ..row, replacement: if is_served { @promise(row)?.replacement } else { none } }
  })

  var refused = List<Int>(), queue = List<(Precedence, Visit, Int?)>()
  for i, row in served {
    if row.replacement is some(visit) { queue.push((:given_time, visit, none)) }

    precedence = precedence_of(@lateness(row), had_counter: stayed.has(row.id))
    is_as_written = precedence is :had_counter and @lateness(row) is :as_written
    if @has_begun(row) and @was_moved(row, month) and not stayed.has(row.id) {
      refused.push(row.id)
    } else if row.booked.day > @today or not @wants_counter(row, month) {
      continue
    } else if not is_as_written and other_visits(served, i).any(own => own.meets(row.booked)) {
      refused.push(row.id)
    } else {
      queue.push((precedence, row.booked, row.id))
    }
  }

  var seated = List<Visit>()
  for (_, visit, booking) in queue.sorted_by(one => Int(one.0)) {
    if @fits(month, seated, visit) {
      seated.push(visit)
    } else if booking is some(id) {
      refused.push(id)
    }
  }

  refused
}

fn Planner.hold(self, edit answers: List<Answer>, is_chosen: fn(Size) -> Bool) {
  var queue = List<((Int, Int), Size, Visit)>()
  for i, answer in answers {
    promise = @promise(answer) else continue
    visit = promise.replacement else continue
    if answer.stays.has(true) and @today < visit.day < answer.booked.day { continue }

    lateness = if visit.day <= @today { @lateness(answer) } else { Lateness.as_written }
    if is_chosen(i) and answer.stays.has(false) {
      queue.push(((Int(lateness), promise.writing), i, visit))
    }
  }

  for (_, i, visit) in queue.sorted_by(one => one.0) {
    answers[i].replacement = @working(answers, i, [visit]).first()
  }
}

// For each booking, whether it was given a time that's today or past, and wouldn't have that time
// if the office were still as it was last written.
fn Planner.brought_back(self) -> List<Bool> {
  unchanged = Planner { ..self, today: 1000, holidays: @written_holidays, barred: @barred_now() }
  var answers = unchanged.in_file_order()
  unchanged.hold(edit answers, _ => true)
  answers.map(answer => {
    answer.replacement is none
      and @promise(answer)?.replacement is some(visit)
      and visit.day <= @today
  })
}

fn Planner.answers(self) -> List<Answer> {
  var answers = @tested()
  is_brought_back = @brought_back()
  is_turned_away = answers.map(answer => {
    not @written_movers.has(answer.id)
      and not @is_given_up(answer)
      and @is_holiday(answer.booked.day)
  })

  @hold(edit answers, i => not is_brought_back[i])
  @hold(edit answers, i => is_brought_back[i] and not is_turned_away[i])
  @search(edit answers)
  answers
}

fn Planner.search(self, edit answers: List<Answer>) {
  for might in [false, true] {
    for offset in [0, 1, -1, 2, -2, 3, -3] {
      if offset.abs() > @reach or (might and offset < 0) { continue }
      for i in 0..answers.size {
        is_in_group = answers[i].stays.has(false) and answers[i].stays.has(true) == might
        day = answers[i].booked.day + offset
        if is_in_group and answers[i].replacement is none and day > @today {
          answers[i].replacement = @nearest(answers, i, day)
        }
      }
    }
  }
}

// Returns false if the time is refused.
fn Planner.type_time(edit self, index: Size, wanted: Visit) -> Bool {
  var answers = @answers()
  if answers[index].stays.has(true) or wanted.day <= @today { return false }
  for i in 0..answers.size {
    if i == index or answers[i].replacement != @promise(answers[i])?.replacement {
      answers[i].replacement = none
    }
  }

  answers[index].replacement = @working(answers, index, [wanted]).first() else return false
  may_come_back = answers.map(answer => {
    answer.replacement is none
      and @promise(answer)?.replacement is some(visit)
      and visit.day > @today
  })

  @hold(edit answers, i => may_come_back[i])
  @search(edit answers)
  @record(answers)
  true
}

// The same case, in the program's own types.

fn date_of(day: Int) -> Date {
  fixtures.day("02-07").plus_days(day) else panic("it's in 2027")
}

fn Visit.slot(self) -> Slot {
  Slot { date: date_of(@day), span: Span { start: @start, end: @end } }
}

fn Rota.timetable(self) -> Timetable {
  Timetable {
    days: Weekday.all.filter(day => Int(day) != @day_off),
    hours: @periods().map(((start, end)) => Span { start, end }),
    breaks: @prayers().map(((start, end)) => Span { start, end }),
    counters: @counters,
  }
}

fn Planner.office(self) -> Office {
  closed_days = @holidays.map(holiday => DateRange {
    first: date_of(holiday.days()[0]),
    last: date_of(holiday.days()[Int(holiday.is_long)]),
  })

  Office {
    ordinary: @ordinary.timetable(),
    ramadan: @ramadan.timetable(),
    eid_days: @eid_days,
    closed_days,
  }
}

// The wizard refuses a break outside the opening hours, which makes no difference to a plan.
fn Planner.typed_office(self) -> Office {
  var typed = @office()
  (typed.ordinary.breaks, typed.ramadan.breaks) =
    (@ordinary.breaks_in_hours(), @ramadan.breaks_in_hours())
  typed
}

fn Rota.breaks_in_hours(self) -> List<Span> {
  @prayers()
    .filter(((start, end)) => @periods().any(((opens, closes)) => start < closes and opens < end))
    .map(((start, end)) => Span { start, end })
}

fn Planner.real_months(self) -> List<Month> {
  @months.map(((first, last)) => Month { first: date_of(first), last: date_of(last) })
}

fn Planner.appointments(self) -> List<Appointment> {
  @bookings.map(((id, booking)) => Appointment {
    id: "{id}",
    name: booking.person.full_name,
    contact: booking.person.contact,
    booked: booking.visit().slot(),
  })
}

fn Planner.real_plan(self, history: History) -> Plan {
  search = Search { today: date_of(@today), reach: @reach }
  propose.make_plan(@office(), @real_months(), @appointments(), search, history)
}

fn Planner.expect_plan(self, made: Plan) {
  expect made.months == @real_months()
  expect made.entries.map(entry => entry.appointment) == @appointments()
  for i, answer in @answers() {
    expect List.filled_by(@months.size, at => made.entries[i].keeps(at)) == answer.stays
    expect made.entries[i].replacement == answer.replacement.map(visit => visit.slot())
  }
}

test "the planner agrees with the plain one" (case: Case) {
  planner = Planner.new(case)
  planner.expect_plan(planner.real_plan(History.new()))
}

test "whatever is announced, and whenever, a plan that was given out comes true" (
  case: Case,
  later: Tens,
) {
  planner = Planner { ..Planner.new(case), today: -2 }
  draft = planner.real_plan(History.new())
  var history = History.new()
  history.record(draft, Dates {})
  for possibility, month in planner.months {
    final = Planner { ..planner, months: [month], today: 3 * later }.real_plan(history)
    for i, entry in draft.entries {
      expect not history.offers.is_broken(final.entries[i], final.months)
      if entry.outcome(possibility) is not :unplaced {
        expect final.entries[i].outcome(0) == entry.outcome(possibility)
      }
    }
  }
}

// Whole seasons in the wizard, with the README's dates.

const marked_months: List<(Int, Int)> = [(1, 29), (1, 30), (2, 30), (2, 31)]

table Announcement | edge: dates.Edge | day: Int {
  first_early      | :first           | 1
  first_late       | :first           | 2
  last_early       | :last            | 29
  last_usual       | :last            | 30
  last_late        | :last            | 31
}

// Some days pass, an announcement is recorded, corrected or withdrawn, and the files may be
// written, alone or with a round.
type Turn { days_later: Small, toggled: Announcement, skips_writing: Bool, is_round: Bool }

// A round follows the wrong first day, and another the right one.
fn corrected_slip() -> List<Turn> {
  slip = Turn { days_later: 0, toggled: :first_late, skips_writing: false, is_round: true }
  [slip, Turn { ..slip, toggled: :first_early }]
}

fn Turn.write(self, edit app: App) {
  if @is_round { _ = issue_round(edit app) } else { _ = app.give_out() }
}

// What may change between two runs of the wizard.
type Amendment =
  | no_change
  | ramadan_hours(Rota)
  | ordinary_hours(Rota)
  | eid_length(Small)
  | close_only(Holiday?)
  | rebook(Small, Booking)
  | set_lengths(Small)
  | set_length(Small, Small)
  | rename(Small, Person)
  | walk_in(Small, Person)
  | book_first(Booking)
  | cancel(Small)
  | cut_short(Small)
  | reverse_file
  | four_weeks_pass

type Trial { planner: Planner, app: App, announced: List<Announcement> = [] }

fn Trial.new(case: Case) -> Trial {
  planner = Planner { ..Planner.new(case), months: marked_months }
  marked = Dates {
    first: Candidates { days: [date_of(1), date_of(2)] },
    last: Candidates { days: [date_of(29), date_of(30), date_of(31)] },
  }

  setup = Setup {
    dates: marked,
    office: planner.typed_office(),
    reach: planner.reach,
    has_own_hours: true,
  }

  app = App.new(planner.appointments(), setup, Frozen.of(History.new()), date_of(planner.today))
  Trial { planner, app }
}

fn Trial.play(edit self, turn: Turn) {
  @planner.today += turn.days_later
  @app.set_today(date_of(@planner.today))

  var announced = @announced.filter(earlier => earlier.edge != turn.toggled.edge)
  if not @announced.has(turn.toggled) { announced.push(turn.toggled) }
  left = marked_months.filter(((first, last)) => {
    announced.all(one => one.day == if one.edge is :first { first } else { last })
  })

  if not left.is_empty() { (@announced, @planner.months) = (announced, left) }
  @app.toggle_announced(turn.toggled.edge, date_of(turn.toggled.day))
}

// The wizard's work goes through its saved form.
fn Trial.restart(edit self, amendment: Amendment, new_id: Int) {
  edit bookings = @planner.bookings
  match amendment {
    :no_change => {}
    :ramadan_hours(hours) => @planner.ramadan = hours
    :ordinary_hours(hours) => @planner.ordinary = hours
    :eid_length(days) => @planner.eid_days = days
    :close_only(holiday) => @planner.holidays = if holiday is some(days) { [days] } else { [] }
    :rebook(at, booking) => if at < bookings.size { bookings[at].1 = booking }
    :set_lengths(length) => for edit booking in bookings { booking.1.length = length }
    :set_length(at, length) => if at < bookings.size { bookings[at].1.length = length }
    :rename(at, person) => if at < bookings.size { bookings[at].1.person = person }
    :walk_in(at, person) => if at < bookings.size {
      bookings.insert(0, (new_id, Booking { ..bookings[at].1, person, start: 2 * at }))
    }
    :book_first(booking) => bookings.insert(0, (new_id, booking))
    :cancel(at) => if at < bookings.size { _ = bookings.remove(at) }
    :cut_short(rows) => bookings.truncate(rows)
    :reverse_file => bookings.reverse()
    :four_weeks_pass => @planner.today += 28
  }

  written = json.encode(Saved {
    setup: Setup { ..@app.setup, office: @planner.typed_office() },
    history: @app.history,
  })

  saved = json.decode<Saved>(written) catch _ { panic("it was just saved") }
  @app = App.new(@planner.appointments(), saved.setup, saved.history, date_of(@planner.today))
}

fn Trial.write(edit self) {
  written = @app.give_out()
  @planner.expect_changes(written.changes)
  expect (written.final is not none) == (@announced.size == 2)
  if written.final is some(final) {
    @planner.expect_schedule(final.schedule)
    @planner.expect_notices(final.notices)
  }

  @planner.write()
}

fn Trial.tell(edit self) {
  round = issue_round(edit @app)
  @planner.expect_round(documents.round_sheet(round), notices.round_document(round))
  @planner.tell()
}

// A visitor asks for a time near their booking, where others are likely to be.
type Call { caller: Tens, day: Small, start: Tens, is_off_grid: Bool }

// Most of the callers are among those who must move.
fn Call.wish(self, app: App) -> (Size, Visit)? {
  shown = app.current()
  callers = shown.members(:must_move) + shown.members(:might_move).first_items(1)
  if callers.is_empty() { return none }

  index = callers[@caller % callers.size]
  booked = app.appointments[index].booked
  day = time.days_between(date_of(0), booked.date) + [0, 0, 1, -1][@day]
  start = 540 + 10 * @start + 3 * Int(@is_off_grid)
  (index, Visit { day, start, end: start + booked.span.minutes() })
}

// Returns the position of the caller, if they're given their time. This checks what must hold of
// that without the plain planner.
fn Call.answer(self, edit app: App) -> Size? {
  (index, wanted) = try @wish(app)
  before = copy app
  field = TimeField { index, text: "{date_of(wanted.day)} {wanted.time()}" }
  if app.enter_time(field) is none {
    expect json.encode(app.history.value) == json.encode(before.history.value)
    expect app.current().plan.entries == before.current().plan.entries
    return none
  }

  for i, was in before.current().plan.entries {
    now = app.current().plan.entries[i]
    if i == index {
      expect now.replacement == wanted.slot()
    } else if before.history.offers.is_held(was, before.current().plan.months) {
      expect now == was
    }
  }

  index
}

fn Trial.answer(edit self, call: Call) {
  (index, wanted) = call.wish(@app) else return
  is_given = call.answer(edit @app) is not none
  expect @planner.type_time(index, wanted) == is_given
  if is_given { @write() }
}

// The proofs stop at the plan, so the files are read back.

fn Visit.time(self) -> Text { "{(@start / 60).zero_pad(2)}:{(@start % 60).zero_pad(2)}" }

fn cells(visit: Visit?) -> Text {
  if visit is some(at) { "{date_of(at.day)},{at.time()}" } else { "," }
}

fn Answer.status(self, possibility: Size) -> Str {
  if @stays[possibility] { "kept" } else if @replacement is none { "unplaced" } else { "moved" }
}

fn Answer.final_visit(self) -> Visit? {
  if @stays[0] { @booked } else { @replacement }
}

fn Answer.booking_cells(self) -> Text {
  "{@id},{@person.full_name},{@person.contact},{@booked.end - @booked.start},{cells(@booked)}"
}

// An apostrophe tells a spreadsheet that a cell of digits is text.
fn rows_of(sheet: Str) -> List<Text> {
  csv.rows(sheet, ',')[1..].map(row => row.join(",").replace("'", ""))
}

fn Planner.expect_changes(self, sheet: Str) {
  expect csv.rows(sheet, ',')[0][9..]
    == @months.map(((first, last)) => "if {date_of(first)} to {date_of(last)}")
  expect rows_of(sheet) == @answers().map(answer => {
    verdict = match (answer.stays.has(true), answer.stays.has(false)) {
      (_, false) => "keep"
      (true, true) => "might move"
      (false, true) => "must move"
    }

    statuses = List.filled_by(@months.size, possibility => answer.status(possibility))
    "{answer.booking_cells()},{verdict},{cells(answer.replacement)},{statuses.join(",")}"
  })
}

fn Planner.expect_schedule(self, sheet: Str) {
  in_order = @answers().sorted_by(answer => {
    visit = answer.final_visit() else answer.booked
    (answer.final_visit() is none, visit.day, visit.start)
  })

  expect rows_of(sheet) == in_order.map(answer => {
    "{answer.booking_cells()},{answer.status(0)},{cells(answer.final_visit())}"
  })
}

fn Planner.expect_notices(self, text: Str) {
  affected = @answers().filter(answer => not answer.stays[0] or @promise(answer) is not none)
  english = text.lines().filter(line => line.starts_with("Your appointment"))
  arabic = text.lines().filter(line => line.contains("موعدكم"))
  expect english.size == affected.size and arabic.size == affected.size
  for i, answer in affected {
    expect english[i].starts_with("Your appointment {answer.id} on ")
    expect arabic[i].contains("رقم {answer.id} ")
    expect english[i].contains("stands as booked") == answer.stays[0]
    expect arabic[i].contains("قائم دون تغيير") == answer.stays[0]

    // Each gives the booked time, and then the new one if it has another.
    var visits: List<Visit> = [answer.booked]
    if answer.replacement is some(visit) and visit != answer.booked { visits.push(visit) }
    numbers = visits.map(visit => "{date_of(visit.day).day} 2027 {visit.time()}").join(" ")
    expect numbers_in(english[i]) == "{answer.id} {numbers}"
    expect numbers_in(arabic[i]) == "{answer.id} {numbers}"
  }
}

fn instant(begins: (Int, Int)) -> Visit { Visit { day: begins.0, start: begins.1, end: begins.1 } }

fn letter_cells(letter: Letter?) -> Text {
  "{letter?.kind else ""},{cells(letter?.time.map(begins => instant(begins)))}"
}

fn Planner.expect_round(self, sheet: Str, text: Str) {
  (rows, due) = (csv.rows(sheet, ',')[1..], @due())
  expect rows.size == due.size
  expect text.lines().filter(line => line.contains("موعدكم") or line.starts_with("Your")).join("|")
    == rows.map(row => "{row[12]}|{row[13]}").join("|")
  for i, answer in due {
    (now, last) = (answer.letter(), @letters_to(answer).last())
    expect rows[i][..12].join(",").replace("'", "")
      == "{answer.booking_cells()},{letter_cells(now)},{letter_cells(last)}"

    // Each gives the booked time, any other that it offers, and any that it withdraws.
    var named: List<(Int, Int)> = [now.booked]
    if now.time is some(given) and given != now.booked { named.push(given) }
    if last?.time is some(earlier) and now.time != earlier { named.push(earlier) }
    numbers = named.map(at => "{date_of(at.0).day} 2027 {instant(at).time()}").join(" ")
    (arabic, english) = (rows[i][12], rows[i][13])
    expect numbers_in(arabic) == "{answer.id} {numbers}"
    expect numbers_in(english.replace(",", " ")) == "{answer.id} {numbers}"
    expect english.contains("replaces our earlier") == (last is not none)
    expect english.contains("back on") == (now.time == now.booked)
  }
}

fn numbers_in(line: Str) -> Text {
  line.replace(".", " ").replace("،", " ").words().filter(word => word[0].is_digit()).join(" ")
}

test "all through a season, the wizard agrees with the plain planner" (
  case: Case,
  turns: List<(Amendment, Turn)>,
) {
  var trial = Trial.new(each(case, case.crowded()))
  if each(true, false) { trial.write() } else { trial.tell() }
  for i, (amendment, turn) in turns.first_items(6) {
    trial.restart(amendment, new_id: 100 + i)
    trial.play(turn)
    trial.planner.expect_plan(trial.app.current().plan)
    if turn.skips_writing { continue }

    // Writing changes nothing on the screen.
    shown = trial.app.current()
    if turn.is_round { trial.tell() } else { trial.write() }
    expect trial.app.current().plan.entries
        .map(entry => Entry { ..entry, standing: plan.Standing {} })
      == shown.plan.entries.map(entry => Entry { ..entry, standing: plan.Standing {} })
  }
}

test "when visitors phone for other times, the wizard agrees with the plain planner" (
  case: Case,
  turns: List<(Amendment, Turn, List<Call>)>,
) {
  var trial = Trial.new(each(case, case.crowded(), case.staggered()))
  for i, (amendment, turn, calls) in turns.first_items(5) {
    trial.restart(amendment, new_id: 100 + i)
    trial.play(Turn { ..turn, days_later: turn.days_later / 3 })
    for call in calls.first_items(3) { trial.answer(call) }
    trial.planner.expect_plan(trial.app.current().plan)
    if turn.skips_writing { continue }
    if turn.is_round { trial.tell() } else { trial.write() }
  }
}

test "when a round follows the wrong announcement, the wizard agrees with the plain planner" (
  case: Case,
  turns: List<Turn>,
) {
  var trial = Trial.new(case.staggered())
  trial.tell()
  for turn in corrected_slip() + turns.first_items(3) {
    trial.restart(:no_change, new_id: 0)
    trial.play(turn)
    trial.planner.expect_plan(trial.app.current().plan)
    trial.tell()
  }
}

// This goes by the sheets alone, as the visitors would.
test "after a round, whoever may yet come was last told what the plan says, and only once" (
  case: Case,
  turns: List<(Amendment, Turn)>,
) {
  var trial = Trial.new(each(case, case.crowded()))

  // By id, the booked date and time, and then the kind, new date and new time.
  var inbox = Map<Text, List<Text>>()
  for i, (amendment, turn) in turns.first_items(6) {
    trial.restart(amendment, new_id: 100 + i)
    trial.play(turn)
    if turn.skips_writing { continue }

    sent = if turn.is_round { documents.round_sheet(issue_round(edit trial.app)) } else { "id" }
    changes = csv.rows(trial.app.give_out().changes, ',')[1..]
    for row in changes {
      if inbox.get(row[0]) is not some(last) or last[..2] != row[4..6] {
        inbox[row[0]] = [row[4], row[5], "stands", "", ""]
      }
    }

    if not turn.is_round { continue }
    for row in csv.rows(sent, ',')[1..] {
      expect inbox[row[0]] != row[4..9]
      inbox[row[0]] = copy row[4..9]
    }

    expect trial.app.current().due.is_empty()
    for row in changes {
      last = inbox[row[0]]
      if max(row[4], max(row[7], last[3])) < "{trial.app.today}" { continue }
      verdict = last[2]
        .replace("stands", "keep")
        .replace("moved", "must move")
        .replace("unplaced", "must move")
      expect verdict == row[6] and last[3..] == row[7..9]
    }
  }
}

// This doesn't use the plain planner, so it can't share a mistake in the rule about held times.
test "no announcements, slips, writings or rounds take away a time that a file has given" (
  case: Case,
  turns: List<Turn>,
) {
  (office, opening) = each((case, List<Turn>()), (case.staggered(), corrected_slip()))
  var app = Trial.new(office).app
  var written: List<Plan> = [app.current().plan]
  _ = app.give_out()
  for turn in opening + turns.first_items(12) {
    app.set_today(app.today.plus_days(turn.days_later) else panic("it's in 2027"))
    app.toggle_announced(turn.toggled.edge, date_of(turn.toggled.day))
    expect_times_of(written, app.current().plan)
    if turn.skips_writing { continue }

    supersede(edit written, app.current().plan)
    turn.write(edit app)
  }
}

// Nor does this.
test "no announcements, writings or rounds take away a typed time, and it costs nobody theirs" (
  case: Case,
  turns: List<Turn>,
  calls: List<Call>,
) {
  (office, opening) = each((case.crowded(), List<Turn>()), (case.staggered(), corrected_slip()))
  var app = Trial.new(office).app, written = List<Plan>()
  for step, turn in opening + turns.first_items(8) {
    if calls.get(step) is some(call) and call.answer(edit app) is some(caller) {
      _ = app.give_out()
      for edit earlier in written { earlier.withdraw(caller) }
      supersede(edit written, app.current().plan)
    }

    app.toggle_announced(turn.toggled.edge, date_of(turn.toggled.day))
    expect_times_of(written, app.current().plan)
    if turn.skips_writing { continue }

    supersede(edit written, app.current().plan)
    turn.write(edit app)
  }
}

fn expect_times_of(written: [Plan], now: Plan) {
  for earlier in written {
    if not is_narrower(now, earlier) { continue }
    for i, entry in now.entries {
      if earlier.entries[i].replacement is some(slot) and entry.verdict() is not :keep {
        expect entry.replacement == slot
      }
    }
  }
}

// A file answers only for the possibilities that were left, so one for others supersedes it.
fn supersede(edit written: List<Plan>, now: Plan) {
  written.retain(earlier => is_narrower(now, earlier))
  written.push(now)
}

// Nor does this.
test "once files are written, no change of hours touches a time that's today or earlier" (
  case: Case,
  turns: List<(Amendment, Turn)>,
  new_hours: (Rota, Rota, Small),
) {
  var trial = Trial.new(each(case, case.crowded()))
  _ = trial.app.give_out()
  for i, (amendment, turn) in turns.first_items(6) {
    trial.restart(amendment, new_id: 100 + i)
    trial.play(turn)
    if turn.skips_writing { continue }
    turn.write(edit trial.app)

    var changed = copy trial
    (changed.planner.ordinary, changed.planner.ramadan, changed.planner.eid_days) = new_hours
    changed.planner.today += turn.days_later
    changed.restart(:no_change, new_id: 0)
    for index, written in trial.app.current().plan.entries {
      now = changed.app.current().plan.entries[index]
      if written.appointment.booked.date <= changed.app.today { expect now.stays == written.stays }
      if written.replacement is some(slot) and slot.date <= changed.app.today {
        expect now.replacement == slot or now.verdict() is :keep
      }
    }
  }
}

// Nor does this. Those who were served stay served, and nobody is sent back to a day that has
// begun.
test "no change to the export's other rows or its order touches a written time that has begun" (
  case: Case,
  turns: List<(Turn, List<Amendment>)>,
) {
  var trial = Trial.new(each(case, case.crowded(), case.staggered()))
  for i, (turn, amendments) in turns.first_items(4) {
    trial.play(Turn { ..turn, days_later: 0 })
    turn.write(edit trial.app)
    written = trial.app.current()

    trial.planner.today += 1 + turn.days_later
    for j, amendment in amendments.filter(one => one.is_to_export()).first_items(3) {
      trial.restart(amendment, new_id: 100 + 10 * i + j)
      for now in trial.app.current().plan.entries {
        was = written.plan.entries.first_where(entry => is_same_booking(entry, now)) else continue
        expect_left_alone(was, now, trial.app.today)
      }
    }
  }
}

fn Amendment.is_to_export(self) -> Bool {
  self is not :ramadan_hours(_) | :ordinary_hours(_) | :eid_length(_) | :close_only(_)
}

fn expect_left_alone(was: Entry, now: Entry, today: Date) {
  (before, after) = (was.appointment, now.appointment)
  has_begun = before.booked.date <= today
  has_come = was.replacement is some(slot) and slot.date <= today
  asks_no_more = after.booked.span.end <= before.booked.span.end
    and Appointment { ..after, booked: before.booked } == before
  for possibility in 0..was.stays.size {
    if was.keeps(possibility) {
      if has_begun and asks_no_more { expect now.keeps(possibility) }
    } else if has_begun or has_come {
      expect not now.keeps(possibility)
    }
  }

  if has_come and asks_no_more {
    expect now.replacement?.short_label() == was.replacement?.short_label()
  }
}

// Nor does this. Only correcting or withdrawing an announcement adds a possibility.
test "whoever was kept has no time but a new one, unless there's a possibility that they weren't kept under" (
  case: Case,
  closed: Holiday,
  turns: List<(Amendment, Turn)>,
) {
  var trial = Trial.new(each(case, case.crowded(), case.staggered()))

  // A day that's closed by mistake gives many of them a time to call off.
  trial.restart(:close_only(each(Holiday { ..closed, is_near_eid: false }, none)), new_id: 0)
  _ = trial.app.give_out()
  trial.restart(:close_only(none), new_id: 0)

  // By id, the possibilities of each writing since the last that said it must or might move.
  var kept_under = Map<Text, List<Month>>()
  for i, (amendment, turn) in turns.first_items(6) {
    trial.restart(amendment, new_id: 100 + i)
    expect_no_old_times(trial.app, kept_under)
    trial.play(turn)
    expect_no_old_times(trial.app, kept_under)
    if turn.skips_writing { continue }

    written = trial.app.current()
    turn.write(edit trial.app)
    for entry in written.plan.entries {
      edit months = kept_under.get_or_insert(entry.appointment.id, [])
      if entry.verdict() is :keep { months.extend(written.plan.months) } else { months.clear() }
    }
  }
}

fn expect_no_old_times(app: App, kept_under: Map<Text, List<Month>>) {
  shown = app.current()
  for entry in shown.plan.entries {
    months = kept_under.get(entry.appointment.id) else continue
    if not shown.plan.months.all(month => months.has(month)) { continue }
    expect not app.history.offers.is_held(entry, shown.plan.months)
    expect not app.history.offers.is_broken(entry, shown.plan.months)
    expect entry.replacement is not some(slot) or slot.date > app.today
  }
}

fn is_narrower(later: Plan, earlier: Plan) -> Bool {
  later.months.all(month => earlier.months.has(month))
}

// How many visitors would come at the wrong time, or not at all, if they went by the written plan.
// Those who have booked another time know better.
fn count_misled(written: Plan, now: Plan) -> Int {
  now.entries.count(entry => {
    told =
      written.entries.first_where(old_entry => is_same_booking(old_entry, entry)) else return false
    for possibility, month in now.months {
      said = told.outcome(written.months.find(month) else continue)
      outcome = entry.outcome(possibility)
      if said is :moved(slot) {
        if outcome is not :moved(held) or not starts_together(held, slot) { return true }
      }

      if said is :unplaced and outcome is :kept { return true }
    }

    false
  })
}

fn is_same_booking(one: Entry, other: Entry) -> Bool {
  one.appointment.id == other.appointment.id
    and starts_together(one.appointment.booked, other.appointment.booked)
}

fn starts_together(one: Slot, other: Slot) -> Bool {
  one.date == other.date and one.span.start == other.span.start
}

// The sum of the review's warnings that have these words.
fn count_warned(app: App, words: Str = "given out") -> Int {
  var screens = Wizard { app, session: ui.Session.new((80, 24)) }
  screens.press("")
  screens.screen.lines()
    .filter(line => line.contains(words))
    .sum(line => (line.cut_last(':').1 else "").trim().to_int() else panic("it ends in a count"))
}

// This doesn't use the plain planner either.
test "whatever changes, the review warns of every visitor whom the last file would mislead" (
  case: Case,
  turns: List<(Amendment, Turn)>,
) {
  var trial = Trial.new(each(case, case.crowded()))
  var written = trial.app.current()
  _ = trial.app.give_out()
  for i, (amendment, turn) in turns.first_items(6) {
    trial.restart(amendment, new_id: 100 + i)
    trial.play(turn)
    expect count_warned(trial.app) >= count_misled(written.plan, trial.app.current().plan)
    if turn.skips_writing { continue }

    written = trial.app.current()
    turn.write(edit trial.app)
    expect count_warned(trial.app) == 0
  }
}

test "whatever changes, the review counts those who were written, may yet come, and have gone" (
  case: Case,
  turns: List<(Amendment, Turn)>,
) {
  var trial = Trial.new(each(case, case.crowded()))
  var written = trial.planner.answers()
  trial.write()
  for i, (amendment, turn) in turns.first_items(6) {
    trial.restart(amendment, new_id: 100 + i)
    trial.play(turn)
    planner = trial.planner
    missing = written.count(answer => {
      given = planner.remembered(answer)?.replacement
      may_yet_come =
        answer.booked.day >= planner.today or (given is some(visit) and visit.day >= planner.today)
      may_yet_come and not planner.bookings.any(((id, _)) => id == answer.id)
    })

    expect count_warned(trial.app, "missing") == missing
    if turn.skips_writing { continue }

    written = planner.answers()
    trial.write()
    expect count_warned(trial.app, "missing") == 0
  }
}
