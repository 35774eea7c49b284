// The settings that are typed in, and how each is written and read.
import ./office { Timetable, Weekday }
import ./propose { Reach }
import ./setup { Setup }
import ./slots { DateRange, Span }

pub type Season = ramadan | ordinary

pub table Field | title: Str            | hint: Str {
  days          | "Working days"        | "Days or ranges of days, such as Sun-Thu, or Sun, Tue-Thu"
  hours         | "Opening hours"       | "One period or more, such as 10:00-15:00, 21:00-23:30"
  breaks        | "Prayer breaks"       | "Periods such as 12:05-12:35, 15:20-15:40, or blank for none"
  counters      | "Staffed counters"    | "A whole number: how many visitors can be served at once"
  eid_days      | "Days closed for Eid" | "A whole number of days, from the day after the last day of Ramadan"
  reach         | "Days to look around" | "From 0 to 365: how many days away a replacement time may be"
  closed_days   | "Other closed days"   | "Gregorian dates such as 2027-02-22, 2027-03-07 to 2027-03-08, or blank"
}

pub fn Season.fields(self) -> List<Field> {
  match self {
    :ramadan => Field.all
    :ordinary => [:days, :hours, :breaks, :counters]
  }
}

pub fn timetable(settings: Setup, season: Season) -> edit Timetable {
  match season {
    :ramadan => settings.office.ramadan
    :ordinary => settings.office.ordinary
  }
}

pub fn Field.written(self, settings: Setup, season: Season) -> Text {
  current = timetable(settings, season)
  match self {
    :days => days_text(current.days)
    :hours => spans_text(current.hours)
    :breaks => spans_text(current.breaks)
    :counters => "{current.counters}"
    :eid_days => "{settings.office.eid_days}"
    :reach => "{settings.reach}"
    :closed_days => ranges_text(settings.office.closed_days)
  }
}

// Returns false, and changes nothing, if the text can't be read.
pub fn Field.store(self, edit settings: Setup, season: Season, text: Str) -> Bool {
  edit current = timetable(edit settings, season)
  match self {
    :days => current.days = parse_days(text) else return false
    :hours => current.hours = parse_hours(text) else return false
    :breaks => current.breaks = parse_spans(text) else return false
    :counters => current.counters = parse_count(text) else return false
    :eid_days => settings.office.eid_days = parse_count(text) else return false
    :reach => settings.reach = Reach.of(parse_count(text) else return false) else return false
    :closed_days => settings.office.closed_days = parse_ranges(text) else return false
  }

  true
}

fn parse_count(text: Str) -> Size? { Size.of(try text.trim().to_int()) }

fn parse_hours(text: Str) -> List<Span>? {
  if text.is_blank() { none } else { parse_spans(text) }
}

fn parse_spans(text: Str) -> List<Span>? {
  var spans = List<Span>()
  if text.is_blank() { return spans }

  for part in text.split(',') {
    (from, some(to)) = part.cut('-') else return none
    start = try slots.parse_time(from)
    spans.push(try Span.lasting(start, (try slots.parse_time(to)) - start))
  }

  spans
}

fn spans_text(spans: [Span]) -> Text { spans.map(span => span.label()).join(", ") }

fn parse_ranges(text: Str) -> List<DateRange>? {
  var ranges = List<DateRange>()
  if text.is_blank() { return ranges }

  for part in text.lower_ascii().split(',') {
    (from, to) = part.cut_text("to")
    first = slots.parse_date(from.trim()) catch _ { return none }
    last = slots.parse_date((to else from).trim()) catch _ { return none }
    if last < first { return none }
    ranges.push(DateRange { first, last })
  }

  ranges
}

fn ranges_text(ranges: [DateRange]) -> Text {
  ranges
    .map(days => if days.first == days.last {
      "{days.first}"
    } else {
      "{days.first} to {days.last}"
    })
    .join(", ")
}

// A range may wrap around the week, as Sat-Wed does.
fn parse_days(text: Str) -> List<Weekday>? {
  var named = List<Weekday>()
  for part in text.lower_ascii().split(',') {
    (from, to) = part.cut('-')
    first = try Weekday.from_name(from.trim())
    last = try Weekday.from_name((to else from).trim())
    for step in 0..=(Int(last) - Int(first)).floor_mod(7) {
      named.push(Weekday.all[(Int(first) + step) % 7])
    }
  }

  Weekday.all.filter(day => named.has(day))
}

fn days_text(days: [Weekday]) -> Text {
  runs = Weekday.all.split_where(day => not days.has(day))
  runs
    .filter_map(run => match run {
      [] => none
      [only] => "{only.title}"
      else => "{run[0].title}-{run[run.size - 1].title}"
    })
    .join(", ")
}
