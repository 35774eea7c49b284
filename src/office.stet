// When the office is open, and how many counters it staffs.
import time { Date }
import ./dates { Month }
import ./slots { DateRange, Slot, Span }

pub table Weekday | title: Str {
  sun             | "Sun"
  mon             | "Mon"
  tue             | "Tue"
  wed             | "Wed"
  thu             | "Thu"
  fri             | "Fri"
  sat             | "Sat"
}

pub fn Weekday.of(date: Date) -> Weekday { Weekday.all[date.weekday() % 7] }

pub data Timetable { days: List<Weekday>, hours: List<Span>, breaks: List<Span>, counters: Size }

// Whether each break overlaps some of the opening hours.
pub spec fn Timetable.has_breaks_in_hours(self) -> Bool {
  every prayer in @breaks {
    any open in @hours { max(open.start, prayer.start) < min(open.end, prayer.end) }
  }
}

// The first break that doesn't, such as one that was typed by the 12-hour clock.
pub fn Timetable.stray_break(self) -> Span? {
  claim (result is none) == @has_breaks_in_hours()

  @breaks.first_where(prayer => not @hours.any(open => open.overlaps(prayer)))
}

// The part of an office that can't be changed for a day that has begun.
pub data Hours { ordinary: Timetable, ramadan: Timetable, eid_days: Size }

pub data FormerHours { last_day: Date, hours: Hours }

// The office is closed for `eid_days` days, from the day after Ramadan's last, and on
// `closed_days` whenever Ramadan is.
pub data Office {
  ordinary: Timetable,
  ramadan: Timetable,
  eid_days: Size,
  closed_days: List<DateRange> = [],
  // Oldest first. The first that lasts until a date takes the place of the hours above on it.
  former: List<FormerHours> = [],
}

pub fn Office.hours(self) -> Hours {
  Hours { ordinary: @ordinary, ramadan: @ramadan, eid_days: @eid_days }
}

pub spec fn Office.hours_on(self, date: Date) -> Hours {
  if @former.first_where(past => date <= past.last_day) is some(past) {
    past.hours
  } else {
    @hours()
  }
}

// Whether its latest hours apply on every day after this one.
pub spec fn Office.is_unchanged_after(self, day: Date) -> Bool {
  every past in @former { past.last_day <= day }
}

// Whether this office already has, from tomorrow, all that's entered.
pub spec fn Office.is_unchanged_by(self, entered: Office, today: Date) -> Bool {
  @hours() == entered.hours() and @closed_days == entered.closed_days and @is_unchanged_after(today)
}

// This office from tomorrow, and until then with the hours of `written`.
pub fn Office.from_tomorrow(self, written: Office, today: Date) -> Office {
  claim every date: Date {
    result.hours_on(date) == if date <= today { written.hours_on(date) } else { @hours() }
  }

  claim result.hours() == @hours() and result.closed_days == @closed_days
  claim result.is_unchanged_after(today)
  claim if written.is_unchanged_by(self, today) { result == written }

  // Some end after today only if the clock has been put back.
  var former =
    written.former.map(past => FormerHours { ..past, last_day: min(past.last_day, today) })
  if written.hours() != @hours() {
    former.push(FormerHours { last_day: today, hours: written.hours() })
  }

  Office { ..self, former }
}

// Why an appointment can't be held at its time.
pub table Obstacle | words: Str {
  given_up         | "given up: told to move"
  closed_day       | "on a closed day"
  eid              | "closed for Eid"
  day_off          | "not a working day"
  outside_hours    | "outside opening hours"
  prayer_break     | "during a prayer break"
  counters_full    | "every counter is taken"
  too_late         | "too late to put back"
  overlaps_own     | "overlaps their other time"
}

// The timetable that applies on this date if Ramadan is `month`. There's none during Eid.
pub fn Office.timetable(self, month: Month, date: Date) -> read Timetable? {
  if @former.first_where(past => date <= past.last_day) is some(past) {
    choose(month, date, past.hours.ordinary, past.hours.ramadan, past.hours.eid_days)
  } else {
    choose(month, date, @ordinary, @ramadan, @eid_days)
  }
}

fn choose(
  month: Month,
  date: Date,
  ordinary: Timetable,
  ramadan: Timetable,
  eid_days: Size,
) -> read Timetable? {
  days_after = time.days_between(month.last, date)
  if 1 <= days_after <= eid_days { return none }
  if month.first <= date <= month.last { ramadan } else { ordinary }
}

pub fn Office.is_closed_on(self, date: Date) -> Bool {
  @closed_days.any(closed => closed.has(date))
}

// Why nobody can be served in this minute, if that's so.
pub fn Office.closure(self, month: Month, date: Date, minute: Int) -> Obstacle? {
  if @is_closed_on(date) { return :closed_day }

  timetable = @timetable(month, date) else return :eid
  if not timetable.days.has(Weekday.of(date)) { return :day_off }
  if not timetable.hours.any(open => open.has(minute)) { return :outside_hours }
  if timetable.breaks.any(prayer => prayer.has(minute)) { return :prayer_break }
  none
}

// How many visitors can be served in this minute.
pub fn Office.staffed(self, month: Month, date: Date, minute: Int) -> Size {
  claim result == @capacity(month, date, minute)

  if @closure(month, date, minute) is none and @timetable(month, date) is some(timetable) {
    timetable.counters
  } else {
    0
  }
}

// What `staffed` has to return, for claims.
pub spec fn Office.capacity(self, month: Month, date: Date, minute: Int) -> Int {
  opaque

  claim result >= 0

  hours = @hours_on(date)
  timetable = if month.first <= date and date <= month.last {
    hours.ramadan
  } else {
    hours.ordinary
  }

  is_eid = 1 <= time.days_between(month.last, date) <= hours.eid_days
  is_open = not is_eid
    and not (any closed in @closed_days { closed.first <= date and date <= closed.last })
    and timetable.days.has(Weekday.of(date))
    and (any open in timetable.hours { open.start <= minute < open.end })
    and (every prayer in timetable.breaks { minute < prayer.start or prayer.end <= minute })
  if is_open { timetable.counters } else { 0 }
}

// What a visitor needs of a time: it's outside Eid, on a working day that isn't closed, within
// opening hours, and clear of every prayer break.
pub spec fn Office.is_open_for(self, month: Month, slot: Slot) -> Bool {
  opaque

  hours = @hours_on(slot.date)
  timetable = if slot.date < month.first or month.last < slot.date {
    hours.ordinary
  } else {
    hours.ramadan
  }

  days_after = time.days_between(month.last, slot.date)
  (days_after < 1 or days_after > hours.eid_days)
    and timetable.days.has(Weekday.of(slot.date))
    and (every closed in @closed_days { slot.date < closed.first or closed.last < slot.date })
    and (every minute in slot.span.start..slot.span.end {
      any open in timetable.hours { open.has(minute) }
    })
    and (every prayer in timetable.breaks {
      slot.span.end <= prayer.start or prayer.end <= slot.span.start
    })
}

pub proof fn staffed_means_open(office: Office, month: Month, slot: Slot) {
  require every minute in slot.span.start..slot.span.end {
    office.capacity(month, slot.date, minute) > 0
  }

  claim office.is_open_for(month, slot)

  prove office.capacity(month, slot.date, slot.span.start) > 0

  // If a break overlapped the slot, the later of their starts would be in both.
  prove every prayer in office.hours_on(slot.date).ordinary.breaks {
    if slot.span.has(prayer.start) { office.capacity(month, slot.date, prayer.start) > 0 }
  }

  prove every prayer in office.hours_on(slot.date).ramadan.breaks {
    if slot.span.has(prayer.start) { office.capacity(month, slot.date, prayer.start) > 0 }
  }
}
