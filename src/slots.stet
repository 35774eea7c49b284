// Times of day, stretches of a day, and the slots that appointments take up.
import time { Date }
import zone

pub const minutes_per_day = 1440

// Minutes since midnight. The last value is 24:00, at which something may end.
pub type Minute = Int where 0 <= it <= minutes_per_day

// A stretch of one day. It includes `start` but not `end`, so two spans can meet without
// overlapping.
pub data Span { start: Minute, end: Minute } where start < end

pub data Slot { date: Date, span: Span }

// It includes both days.
pub data DateRange { first: Date, last: Date } where first <= last

// A year before this one is taken for a Hijri year.
const earliest_year = 1900

pub table BadDate | problem: LogLine {
  unreadable      | "the date isn't like 2027-02-08"
  not_gregorian   | "dates have to be Gregorian, like 2027-02-08"
}

// The year is looked at first, since a Hijri date such as 1448-02-30 may be no Gregorian one at
// all.
pub fn parse_date(text: Str) -> Date {
  if text.first_bytes(4).parse_digits(10) is some(year) and year < earliest_year {
    fail BadDate.not_gregorian
  }

  Date.parse(text) else fail BadDate.unreadable
}

pub fn DateRange.has(self, date: Date) -> Bool { @first <= date <= @last }

// Reads a 24-hour time, such as 9:30 or 14:05.
pub fn parse_time(text: Str) -> Minute? {
  (hours, some(minutes)) = text.trim().cut(':') else return none
  if hours.size > 2 or minutes.size != 2 { return none }

  hour = try hours.parse_digits(10)
  minute = try minutes.parse_digits(10)
  if hour > 24 or minute > 59 { return none }
  Minute.of(hour * 60 + minute)
}

pub fn time_text(minute: Minute) -> Text {
  "{(minute / 60).zero_pad(2)}:{(minute % 60).zero_pad(2)}"
}

// Returns none if it would be empty or run past midnight.
pub fn Span.lasting(start: Minute, minutes: Int) -> Span? {
  if 0 < minutes <= minutes_per_day - start { Span { start, end: start + minutes } } else { none }
}

pub fn Span.minutes(self) -> Int { @end - @start }

// Such as "12:05-12:35".
pub fn Span.label(self) -> Text { "{time_text(@start)}-{time_text(@end)}" }

pub fn Span.has(self, minute: Int) -> Bool { @start <= minute < @end }

pub fn Span.overlaps(self, other: Span) -> Bool { @start < other.end and other.start < @end }

pub fn Slot.covers(self, date: Date, minute: Int) -> Bool { @date == date and @span.has(minute) }

pub spec fn Slot.overlaps(self, other: Slot) -> Bool {
  @date == other.date and max(@span.start, other.span.start) < min(@span.end, other.span.end)
}

pub fn Slot.starts_with(self, other: Slot) -> Bool {
  @date == other.date and @span.start == other.span.start
}

pub fn Slot.minutes_since_1970(self) -> Int { @date.day_number() * minutes_per_day + @span.start }

// Such as "Mon 8 Feb".
pub fn short_date(date: Date) -> Text { zone.format("%a %-d %b", date.start_of_day()) }

// Such as "Mon 8 Feb 09:30".
pub fn Slot.label(self) -> Text { "{short_date(@date)} {time_text(@span.start)}" }

// Such as "8 Feb 09:30".
pub fn Slot.short_label(self) -> Text {
  "{zone.format("%-d %b", @date.start_of_day())} {time_text(@span.start)}"
}
