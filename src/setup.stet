// All that the administrator enters.
import ./dates { Dates }
import ./office { Office, Timetable }
import ./propose { Reach }
import ./slots { Span }

pub data Setup {
  dates: Dates,
  office: Office,
  reach: Reach,
  // False until the administrator has been through both forms.
  has_own_hours: Bool = false,
}

// The hours start as those of a typical ministry in Riyadh, for the administrator to correct.
pub fn Setup.new() -> Setup {
  ordinary = Timetable {
    days: [:sun, :mon, :tue, :wed, :thu],
    hours: [Span { start: 7 * 60 + 30, end: 14 * 60 + 30 }],
    breaks: [Span { start: 12 * 60 + 5, end: 12 * 60 + 25 }],
    counters: 3,
  }

  ramadan = Timetable {
    ..ordinary,
    hours: [Span { start: 10 * 60, end: 15 * 60 }],
    breaks: [Span { start: 12 * 60 + 5, end: 12 * 60 + 35 }],
    counters: 2,
  }

  Setup { dates: Dates {}, office: Office { ordinary, ramadan, eid_days: 4 }, reach: 7 }
}
