// The offices and bookings that are generated for the tests in this folder. Days are counted from
// Sunday 7 February 2027, and times in minutes from midnight.

// Few days and hours, so that appointments compete.
pub type Small = Int where 0 <= it <= 3
pub type Tens = Int where 0 <= it <= 12

// The possibilities of README.md's example.
pub const marked_months: List<(Int, Int)> = [(1, 29), (1, 30), (2, 30), (2, 31)]

pub data Visit { day: Int, start: Int, end: Int }

pub fn Visit.meets(self, other: Visit) -> Bool {
  @day == other.day and max(@start, other.start) < min(@end, other.end)
}

pub fn Visit.begins(self) -> (Int, Int) { (@day, @start) }

const evening_starts = 1270

// A second opening period may meet the first, overlap it, or run until midnight.
pub type Second = no_second | meets | overlaps | evening(Tens)

pub data Rota {
  opens: Tens,
  length: Tens,
  second: Second,
  breaks: List<(Tens, Bool)>,
  counters: Small,
  day_off: Small,
}

pub fn Rota.periods(self) -> List<(Int, Int)> {
  (opens, closes) = (540 + 10 * @opens, 570 + 10 * (@opens + @length))
  match @second {
    :no_second => [(opens, closes)]
    :meets => [(opens, closes), (closes, closes + 40)]
    :overlaps => [(closes - 15, closes + 40), (opens, closes)]
    :evening(later) => [(opens, closes), (evening_starts + 10 * later, 1440)]
  }
}

pub fn Rota.prayers(self) -> List<(Int, Int)> {
  @breaks.first_items(3).map(((at, is_evening)) => {
    start = 10 * at + if is_evening { evening_starts } else { 560 }
    (start, start + 17)
  })
}

// The first two are told apart by their contacts, and the third by name. The last has no contact.
pub table Person | full_name: Str | contact: Str {
  noura          | "Noura"        | "0500000001"
  namesake       | "Noura"        | "0500000002"
  relative       | "Omar"         | "0500000001"
  unknown        | "Noura"        | ""
}

pub data Booking {
  person: Person,
  is_near_eid: Bool,
  day: Small,
  is_evening: Bool,
  start: Tens,
  is_off_grid: Bool,
  length: Small,
}

// The latest ends at midnight.
pub fn Booking.visit(self) -> Visit {
  start = 10 * @start + 3 * Int(@is_off_grid) + if @is_evening { evening_starts + 10 } else { 560 }
  Visit { day: @day + if @is_near_eid { 29 } else { 0 }, start, end: start + 10 + 9 * @length }
}

// One closed day, or two in a row.
pub data Holiday { is_near_eid: Bool, day: Small, is_long: Bool }

pub fn Holiday.days(self) -> List<Int> {
  first: Int = @day + if @is_near_eid { 29 } else { 0 }
  if @is_long { [first, first + 1] } else { [first] }
}

pub data Case {
  ordinary: Rota,
  ramadan: Rota,
  eid_days: Small,
  holidays: List<Holiday>,
  reach: Small,
  today: Small,
  months: List<(Small, Bool)>,
  bookings: List<Booking>,
}

// A possibility is its first and last day. There's always at least one.
pub fn Case.possibilities(self) -> List<(Int, Int)> {
  more = @months.first_items(3).map(((first, is_long)) => (Int(first), first + 28 + Int(is_long)))
  [(1, 29)] + more
}

// The same visitors on two mornings, with one counter in Ramadan, so that most of them compete.
pub fn Case.crowded(self) -> Case {
  morning = Rota { opens: 0, length: 12, second: :meets, breaks: [], counters: 2, day_off: 0 }
  bookings = @bookings.map(booking => Booking {
    ..booking,
    is_near_eid: false,
    day: 1 + booking.day % 2,
    is_evening: false,
    start: booking.start % 3,
  })

  Case {
    ..self,
    ordinary: morning,
    ramadan: Rota { ..morning, counters: 1 },
    holidays: [],
    bookings,
  }
}

// Everyone on the day that depends on the first announcement. Ordinary hours begin later, so the
// early bookings can stay only in Ramadan, where they're in the way of the others.
pub fn Case.staggered(self) -> Case {
  morning = Rota { opens: 0, length: 12, second: :meets, breaks: [], counters: 1, day_off: 0 }
  bookings = @bookings.first_items(8).map(booking => Booking {
    ..booking,
    is_near_eid: false,
    day: 1,
    is_evening: false,
    start: booking.start % 4,
    length: max(booking.length, 1),
  })

  Case {
    ..self,
    ordinary: Rota { ..morning, opens: 3, counters: 1 + @ordinary.counters % 2 },
    ramadan: morning,
    holidays: [],
    today: 0,
    bookings,
  }
}
