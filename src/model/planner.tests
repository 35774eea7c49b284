// A slow, plain planner, written from NOTES.md and README.md, to compare the real one with. It must
// share no code with the real one.
import ./cases { Booking, Case, Holiday, Person, Rota, Small, Visit, marked_months }

// What happens to one booking: whether it stays under each possibility, and its replacement.
pub data Answer {
  id: Int,
  person: Person,
  booked: Visit,
  stays: List<Bool> = [],
  // Whether it's given up, and yet has a counter.
  reserves: List<Bool> = [],
  replacement: Visit? = none,
}

// What a written file has said of a booking, and which writing first said so. Its time is owed only
// while one of `months` is possible.
pub data Promise { booked: Visit, replacement: Visit?, writing: Int, months: List<(Int, Int)> }

// What a round has said of a booking. A time is its day and its start.
pub data Letter { booked: (Int, Int), kind: Text, time: (Int, Int)? }

pub data Rules { ordinary: Rota, ramadan: Rota, eid_days: Small }

// All that a plan is made from. A booking's key is its id.
pub data Planner {
  ordinary: Rota,
  ramadan: Rota,
  eid_days: Small,
  holidays: List<Holiday>,
  reach: Small,
  today: Int,
  months: List<(Int, Int)>,
  bookings: List<(Int, Booking)>,
  promises: Map<Int, Promise> = Map(),
  writings: Int = 0,
  // The rules under which each day was last written.
  written: Map<Int, Rules> = Map(),
  // What the last writing was made from, and its answers for those who must or might move.
  written_holidays: List<Holiday> = [],
  written_months: List<(Int, Int)> = [],
  written_bookings: List<(Int, Booking)> = [],
  written_movers: Map<Int, Answer> = Map(),
  // The bookings that can't stay whatever the file's order, if their day is in Ramadan or if it
  // isn't.
  barred: List<(Int, Bool)> = [],
  // Every notice of every round, oldest first.
  letters: Map<Int, List<Letter>> = Map(),
  // The months under which a given-up booking's counter isn't freed.
  reserved: Map<Int, List<(Int, Int)>> = Map(),
}

pub fn Planner.new(case: Case) -> Planner {
  Planner {
    ordinary: case.ordinary,
    ramadan: case.ramadan,
    eid_days: case.eid_days,
    holidays: case.holidays.first_items(2),
    reach: case.reach,
    today: case.today - 2,
    months: case.possibilities(),
    bookings: List.filled_by(min(case.bookings.size, 30), i => (Int(i), case.bookings[i])),
  }
}

fn Planner.is_holiday(self, day: Int) -> Bool { @holidays.any(holiday => holiday.days().has(day)) }

fn Planner.rules_on(self, day: Int) -> Rules {
  if day <= @today and @written.get(day) is some(rules) { return rules }
  Rules { ordinary: @ordinary, ramadan: @ramadan, eid_days: @eid_days }
}

fn Planner.fits(self, month: (Int, Int), others: [Visit], visit: Visit) -> Bool {
  if @is_holiday(visit.day) { return false }
  rules = @rules_on(visit.day)
  if month.1 < visit.day <= month.1 + rules.eid_days { return false }
  hours = if month.0 <= visit.day <= month.1 { rules.ramadan } else { rules.ordinary }
  if visit.day.floor_mod(7) == hours.day_off { return false }

  (periods, prayers) = (hours.periods(), hours.prayers())
  for minute in visit.start..visit.end {
    if not periods.any(((opens, closes)) => opens <= minute < closes) { return false }
    if prayers.any(((start, end)) => start <= minute < end) { return false }
    busy = others.count(other => other.day == visit.day and other.start <= minute < other.end)
    if busy >= hours.counters { return false }
  }

  true
}

fn Answer.has_counter(self, possibility: Size) -> Bool {
  @stays.get(possibility) == true or @reserves.get(possibility) == true
}

// Those who have a counter under this possibility, counting everyone who is on standby.
fn at_counters(answers: [Answer], possibility: Size) -> List<Visit> {
  answers.filter(one => one.has_counter(possibility)).map(one => one.booked)
    + answers.filter_map(one => one.replacement)
}

// When the visitor with this booking may be expected for their other ones.
fn other_visits(answers: [Answer], index: Size) -> List<Visit> {
  var visits = List<Visit>()
  for i, one in answers {
    if i == index or one.person != answers[index].person or one.person is :unknown { continue }
    if one.stays.has(true) { visits.push(one.booked) }
    if one.replacement is some(visit) { visits.push(visit) }
  }

  visits
}

// Those of these times that would work as a booking's replacement.
fn Planner.working(self, answers: [Answer], index: Size, times: [Visit]) -> List<Visit> {
  own = other_visits(answers, index)
  var left = times.filter(visit => not own.any(other => other.meets(visit)))
  for possibility, month in @months {
    others = at_counters(answers, possibility)
    left.retain(visit => @fits(month, others, visit))
  }

  left
}

fn Planner.nearest(self, answers: [Answer], index: Size, day: Int) -> Visit? {
  wanted = answers[index].booked
  var times = List<Visit>()
  for start in 0..1440 by 5 {
    times.push(Visit { day, start, end: start + wanted.end - wanted.start })
  }

  @working(answers, index, times)
    .min_by(visit => ((visit.start - wanted.start).abs(), -visit.start))
}

pub fn Planner.promise(self, answer: Answer) -> Promise? {
  promise = try @remembered(answer)
  if promise.months.any(month => @months.has(month)) { return promise }
  Promise { ..promise, replacement: none }
}

pub fn Planner.remembered(self, answer: Answer) -> Promise? {
  promise = try @promises.get(answer.id)
  if (promise.booked.day, promise.booked.start) != (answer.booked.day, answer.booked.start) {
    return none
  }

  // A visitor is told when to come, and takes as long as they're booked for now.
  minutes = answer.booked.end - answer.booked.start
  Promise {
    ..promise,
    replacement: promise.replacement.map(visit => Visit { ..visit, end: visit.start + minutes }),
  }
}

pub fn Planner.letters_to(self, answer: Answer) -> List<Letter> {
  (@letters.get(answer.id) else return []).filter(letter => letter.booked == answer.booked.begins())
}

fn Planner.is_given_up(self, answer: Answer) -> Bool {
  @letters_to(answer).any(letter => letter.kind == "moved" or letter.kind == "unplaced")
}

pub fn Answer.letter(self) -> Letter {
  kind = match (@stays.has(true), @stays.has(false), @replacement is none) {
    (_, false, _) => "stands"
    (true, true, _) => "might move"
    (false, true, false) => "moved"
    (false, true, true) => "unplaced"
  }

  Letter { booked: @booked.begins(), kind, time: @replacement.map(visit => visit.begins()) }
}

pub fn Planner.due(self) -> List<Answer> {
  @answers().sorted_by(answer => answer.booked.begins()).filter(answer => {
    now = answer.letter()
    last = @letters_to(answer).last() else Letter { ..now, kind: "stands", time: none }
    times: List<(Int, Int)?> = [now.booked, now.time, last.time]
    now != last and times.any(one => one is some((day, _)) and day >= @today)
  })
}

pub fn Planner.tell(edit self) {
  due = @due()
  @write()
  before = Planner { ..self, months: marked_months }.tested()
  for answer in due {
    if not @is_given_up(answer) { @reserved[answer.id] = [] }
    @letters.get_or_insert(answer.id, []).push(answer.letter())
  }

  wide = Planner { ..self, months: marked_months }
  after = wide.tested()
  for was in before {
    if not @is_given_up(was) or not was.stays.has(true) { continue }
    if not wide.is_contested(was.booked.day, before, after) { continue }
    for possibility, month in marked_months {
      if was.stays[possibility] { @reserved[was.id].push(month) }
    }
  }
}

// Whether freeing a round's counters on this day could cost someone a given time.
fn Planner.is_contested(self, day: Int, before: [Answer], after: [Answer]) -> Bool {
  promised = after.map(answer => Answer {
    ..answer,
    replacement: if answer.booked.day != day or answer.stays.has(false) {
      @promise(answer)?.replacement
    } else {
      none
    },
  })

  for i, now in after {
    if now.booked.day != day or (@is_given_up(now) and before[i].stays.has(true)) { continue }
    for possibility, month in @months {
      (stayed, stays) = (before[i].has_counter(possibility), now.has_counter(possibility))
      if stayed and not stays and @promise(now)?.replacement is not none { return true }
      if stayed or not stays { continue }

      var others = copy promised
      (others[i].stays, others[i].reserves) = ([], [])
      if not @fits(month, at_counters(others, possibility), now.booked) { return true }

      for edit other in others { other.stays = [] }
      if other_visits(others, i).any(visit => visit.meets(now.booked)) { return true }
    }
  }

  false
}

pub fn Planner.write(edit self) { @record(@answers()) }

fn Planner.record(edit self, answers: [Answer]) {
  @barred = @barred_now()
  unannounced = Planner { ..self, months: marked_months }.in_file_order()
  for i, answer in answers {
    @letters[answer.id] = @letters_to(answer)
    if answer.stays.has(false) {
      @promises[answer.id] = Promise {
        booked: answer.booked,
        replacement: answer.replacement,
        writing: if @promise(answer) is some(last) and last.replacement == answer.replacement {
          last.writing
        } else {
          @writings
        },
        months: marked_months,
      }
    } else if @promises.has(answer.id) {
      months = @may_need_under(unannounced[i])
      @promises[answer.id].months = months
      if months.is_empty() { @promises[answer.id].replacement = none }
    }
  }

  // No visit is further from the bookings than this.
  for day in -3..=35 { @written[day] = @rules_on(day) }
  (@written_holidays, @written_months, @written_bookings) = (@holidays, @months, @bookings)
  @written_movers = Map.of(answers.filter(one => one.stays.has(false)), one => (one.id, one))
  @writings += 1
}

// The marked months under which a visitor who is now kept would need their time. There are none if
// the last writing gave it, and no announcement since has ruled one of them out.
fn Planner.may_need_under(self, unannounced: Answer) -> List<(Int, Int)> {
  promise = @remembered(unannounced) else return []
  var months = List<(Int, Int)>()
  for at, month in marked_months {
    if not unannounced.stays[at] and promise.months.has(month) { months.push(month) }
  }

  was_given = @written_movers.has(unannounced.id)
  if was_given and not months.any(month => @written_months.has(month)) { [] } else { months }
}

// Who stays under each possibility.
fn Planner.tested(self) -> List<Answer> {
  Planner { ..self, barred: @barred_now() }.in_file_order()
}

fn Planner.in_file_order(self) -> List<Answer> {
  var answers =
    @bookings.map(((id, booking)) => Answer { id, person: booking.person, booked: booking.visit() })
  for possibility, month in @months {
    for i in 0..answers.size {
      fits = not @barred.has(answers[i].under(month))
        and @fits(month, at_counters(answers, possibility), answers[i].booked)
      is_given_up = @is_given_up(answers[i])
      answers[i].stays.push(fits and not is_given_up)
      answers[i].reserves.push(fits and is_given_up and @reserved[answers[i].id].has(month))
    }
  }

  answers
}

fn Answer.under(self, month: (Int, Int)) -> (Int, Bool) { (@id, month.0 <= @booked.day <= month.1) }

// The booking as the last writing had it, unless it's new or has a new start.
fn Planner.as_written(self, answer: Answer) -> Booking? {
  (_, was) = try @written_bookings.first_where(((id, _)) => id == answer.id)
  if was.visit().begins() == answer.booked.begins() { was } else { none }
}

// How a row differs from the one that was written. On a day that has begun, given times are held in
// this order.
type Lateness = as_written | other_visitor | new_or_longer

fn Planner.lateness(self, answer: Answer) -> Lateness {
  was = @as_written(answer) else return :new_or_longer
  if answer.booked.end > was.visit().end { return :new_or_longer }
  if was.person == answer.person { :as_written } else { :other_visitor }
}

fn Planner.has_begun(self, answer: Answer) -> Bool {
  @as_written(answer) is not none
    and (answer.booked.day <= @today
      or (@remembered(answer)?.replacement is some(visit)
        and visit.day <= @today
        and not @is_holiday(visit.day)))
}

fn Planner.was_moved(self, answer: Answer, month: (Int, Int)) -> Bool {
  said = @written_movers.get(answer.id) else return false
  for at, other in @written_months {
    if said.stays[at] and answer.under(other) == answer.under(month) { return false }
  }

  true
}

fn Planner.has_changed_on(self, day: Int) -> Bool {
  @bookings.filter(row => row.1.visit().day == day)
    != @written_bookings.filter(row => row.1.visit().day == day)
}

fn Planner.barred_now(self) -> List<(Int, Bool)> {
  if @writings == 0 { return [] }

  rows = Planner { ..self, months: [] }.in_file_order()
  var barred = @barred.filter(((id, _)) => rows.any(row => row.id == id and @has_begun(row)))
  changed = rows.filter(row => @has_changed_on(row.booked.day))
  if changed.is_empty() { return barred }

  for month in marked_months {
    refused = @refused(rows, month)
    var seated = List<Visit>()
    for row in changed {
      if not @wants_counter(row, month) or not @fits(month, seated, row.booked) { continue }
      barred.retain(other => other != row.under(month))
      if refused.has(row.id) { barred.push(row.under(month)) } else { seated.push(row.booked) }
    }
  }

  barred
}

fn Planner.wants_counter(self, answer: Answer, month: (Int, Int)) -> Bool {
  not @is_given_up(answer) or @reserved[answer.id].has(month)
}

// On a day that has begun, the counters are given out in this order.
type Precedence = had_counter | given_time | had_no_counter | asks_for_more

fn precedence_of(lateness: Lateness, had_counter: Bool) -> Precedence {
  if lateness is :new_or_longer { return :asks_for_more }
  if had_counter { :had_counter } else { :had_no_counter }
}

// The ids of those who can't be put back, or who don't fit after the others on a day that has
// begun.
fn Planner.refused(self, rows: [Answer], month: (Int, Int)) -> List<Int> {
  unchanged = Planner { ..self, bookings: @written_bookings }
  stayed = Planner { ..unchanged, months: [month] }.in_file_order()
    .filter(one => one.has_counter(0))
    .map(one => one.id)
  movers = unchanged.in_file_order().filter(one => one.stays.has(false)).map(one => one.id)
  served = rows.map(row => {
    is_served = movers.has(row.id) and @lateness(row) is not :new_or_longer
    Answer { ..row, replacement: if is_served { @promise(row)?.replacement } else { none } }
  })

  var refused = List<Int>(), queue = List<(Precedence, Visit, Int?)>()
  for i, row in served {
    if row.replacement is some(visit) { queue.push((:given_time, visit, none)) }

    precedence = precedence_of(@lateness(row), had_counter: stayed.has(row.id))
    is_as_written = precedence is :had_counter and @lateness(row) is :as_written
    if @has_begun(row) and @was_moved(row, month) and not stayed.has(row.id) {
      refused.push(row.id)
    } else if row.booked.day > @today or not @wants_counter(row, month) {
      continue
    } else if not is_as_written and other_visits(served, i).any(own => own.meets(row.booked)) {
      refused.push(row.id)
    } else {
      queue.push((precedence, row.booked, row.id))
    }
  }

  var seated = List<Visit>()
  for (_, visit, booking) in queue.sorted_by(one => Int(one.0)) {
    if @fits(month, seated, visit) {
      seated.push(visit)
    } else if booking is some(id) {
      refused.push(id)
    }
  }

  refused
}

fn Planner.hold(self, edit answers: List<Answer>, is_chosen: fn(Size) -> Bool) {
  var queue = List<((Int, Int), Size, Visit)>()
  for i, answer in answers {
    promise = @promise(answer) else continue
    visit = promise.replacement else continue
    if answer.stays.has(true) and @today < visit.day < answer.booked.day { continue }

    lateness = if visit.day <= @today { @lateness(answer) } else { Lateness.as_written }
    if is_chosen(i) and answer.stays.has(false) {
      queue.push(((Int(lateness), promise.writing), i, visit))
    }
  }

  for (_, i, visit) in queue.sorted_by(one => one.0) {
    answers[i].replacement = @working(answers, i, [visit]).first()
  }
}

// For each booking, whether it was given a time that's today or past, and wouldn't have that time
// if the office were still as it was last written.
fn Planner.brought_back(self) -> List<Bool> {
  unchanged = Planner { ..self, today: 1000, holidays: @written_holidays, barred: @barred_now() }
  var answers = unchanged.in_file_order()
  unchanged.hold(edit answers, _ => true)
  answers.map(answer => {
    answer.replacement is none
      and @promise(answer)?.replacement is some(visit)
      and visit.day <= @today
  })
}

pub fn Planner.answers(self) -> List<Answer> {
  var answers = @tested()
  is_brought_back = @brought_back()
  is_turned_away = answers.map(answer => {
    not @written_movers.has(answer.id)
      and not @is_given_up(answer)
      and @is_holiday(answer.booked.day)
  })

  @hold(edit answers, i => not is_brought_back[i])
  @hold(edit answers, i => is_brought_back[i] and not is_turned_away[i])
  @search(edit answers)
  answers
}

fn Planner.search(self, edit answers: List<Answer>) {
  for might in [false, true] {
    for offset in [0, 1, -1, 2, -2, 3, -3] {
      if offset.abs() > @reach or (might and offset < 0) { continue }
      for i in 0..answers.size {
        is_in_group = answers[i].stays.has(false) and answers[i].stays.has(true) == might
        day = answers[i].booked.day + offset
        if is_in_group and answers[i].replacement is none and day > @today {
          answers[i].replacement = @nearest(answers, i, day)
        }
      }
    }
  }
}

// Returns false if the time is refused.
pub fn Planner.type_time(edit self, index: Size, wanted: Visit) -> Bool {
  var answers = @answers()
  if answers[index].stays.has(true) or wanted.day <= @today { return false }
  for i in 0..answers.size {
    if i == index or answers[i].replacement != @promise(answers[i])?.replacement {
      answers[i].replacement = none
    }
  }

  answers[index].replacement = @working(answers, index, [wanted]).first() else return false
  may_come_back = answers.map(answer => {
    answer.replacement is none
      and @promise(answer)?.replacement is some(visit)
      and visit.day > @today
  })

  @hold(edit answers, i => may_come_back[i])
  @search(edit answers)
  @record(answers)
  true
}
