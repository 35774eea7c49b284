// When Ramadan may begin and end, and what has been announced so far.
import time { Date }
import ./slots

// One possibility for Ramadan. It includes both days.
pub data Month { first: Date, last: Date } where is_lunar_month(first, last)

fn is_lunar_month(first: Date, last: Date) -> Bool {
  29 <= time.days_between(first, last) + 1 <= 30
}

pub fn Month.days(self) -> Int { time.days_between(@first, @last) + 1 }

pub fn Month.has(self, date: Date) -> Bool { @first <= date <= @last }

pub fn Month.label(self) -> Text { "{slots.short_date(@first)} to {slots.short_date(@last)}" }

pub type Edge = first | last

pub fn Month.at(self, edge: Edge) -> Date {
  match edge {
    :first => @first
    :last => @last
  }
}

// The days on which one edge of the month may fall.
pub data Candidates { days: List<Date> = [], announced: Date? = none }

pub spec fn Candidates.is_still_possible(self, day: Date) -> Bool {
  @days.has(day) and (@announced is none or @announced == day)
}

fn Candidates.remaining(self) -> List<Date> {
  @days.filter(day => @announced is none or @announced == day)
}

pub data Dates { first: Candidates = Candidates {}, last: Candidates = Candidates {} }

pub fn Dates.at(self, edge: Edge) -> edit Candidates {
  match edge {
    :first => @first
    :last => @last
  }
}

// Whether these are just the months that the marked and announced days allow.
pub spec fn Dates.leaves(self, months: [Month]) -> Bool {
  opaque

  every month: Month {
    months.has(month)
      == (@first.is_still_possible(month.first) and @last.is_still_possible(month.last))
  }
}

// The possibilities that the announcements have left.
pub fn Dates.months(self) -> List<Month> {
  // No possibility is overlooked, and none is made up.
  claim every month: Month {
    result.has(month)
      == (@first.is_still_possible(month.first) and @last.is_still_possible(month.last))
  }

  firsts = @first.remaining()
  lasts = @last.remaining()
  var months = List<Month>()
  for i, first in firsts {
    invariant every month: Month {
      months.has(month) == (firsts[..i].has(month.first) and lasts.has(month.last))
    }

    spec before = months
    for j, last in lasts {
      invariant every month: Month {
        months.has(month)
          == (before.has(month) or (month.first == first and lasts[..j].has(month.last)))
      }

      if is_lunar_month(first, last) { months.push(Month { first, last }) }
    }
  }

  months
}

// The possibilities that there were before any announcement.
pub fn Dates.marked_months(self) -> List<Month> {
  Dates { first: Candidates { days: @first.days }, last: Candidates { days: @last.days } }.months()
}

pub spec fn Dates.has_marked(self, month: Month) -> Bool {
  @first.days.has(month.first) and @last.days.has(month.last)
}

// The marked months that aren't among these.
pub fn Dates.marked_except(self, months: [Month]) -> List<Month> {
  claim every month: Month {
    result.has(month) == (@has_marked(month) and not months.has(month))
  }

  @marked_months().filter(month => not months.has(month))
}

// The month, once both of its days have been announced.
pub fn Dates.confirmed(self) -> Month? {
  claim if result is some(month) {
    @first.announced == month.first and @last.announced == month.last
  }

  // Any two marked days that make a month do confirm it, and leave no other possibility.
  claim every month: Month {
    if @first.announced == month.first and @last.announced == month.last {
      (result == month) == (@first.days.has(month.first) and @last.days.has(month.last))
    }
  }

  claim if result is some(month) { @months().first() == month }

  if @first.announced is none or @last.announced is none { return none }
  @months().first()
}

// Marks a day as possible, or takes its mark away. If that contradicts the announcements, they're
// withdrawn.
pub fn Dates.toggle(edit self, edge: Edge, day: Date) {
  edit days = @at(edge).days
  if days.has(day) {
    days.retain(other => other != day)
  } else {
    days.push(day)
    days.sort()
  }

  if @months().is_empty() { (@first.announced, @last.announced) = (none, none) }
}

// A marked day that makes a month with none of the days marked for the other edge. It's probably a
// slip, and planning around it would leave out something that the administrator thinks possible.
pub fn Dates.unpaired(self) -> (Edge, Date)? {
  for first in @first.days {
    if not @last.days.any(last => is_lunar_month(first, last)) { return (:first, first) }
  }

  for last in @last.days {
    if not @first.days.any(first => is_lunar_month(first, last)) { return (:last, last) }
  }

  none
}

// Records an announcement, or withdraws it if `day` is none. Returns false, and changes nothing, if
// no possibility would be left.
pub fn Dates.announce(edit self, edge: Edge, day: Date?) -> Bool {
  claim @first.days == old @first.days and @last.days == old @last.days
  claim if result { @at(edge).announced == day } else { self == old self }

  before = replace(edit @at(edge).announced, day)
  if not @months().is_empty() { return true }

  @at(edge).announced = before
  false
}

// Roughly when the next Ramadan begins, or the present one began, going by the mean lunar year of
// 10,631 days in 30 years. It only chooses where the calendar opens.
pub fn estimate_next_first_day(today: Date) -> Date? {
  ramadan_1448 = Date { year: 2027, month: 2, day: 8 }
  years = ((time.days_between(ramadan_1448, today) - 30) * 30).ceil_div(10_631)
  ramadan_1448.plus_days((years * 10_631).floor_div(30))
}
