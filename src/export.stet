// The export as the last writing had it, and how a later one differs.
import time { Date }
import ./appointments { Appointment }
import ./plan { Bars, Plan, bars_on }

pub data Export {
  rows: List<Appointment> = [],
  // This leaves out the bookings that have none.
  bars_by_id: Map<Text, Bars> = Map(),
  // Older versions didn't record it, and one that's pieced together may lack some rows.
  is_recorded: Bool = false,
}

pub spec fn Export.has_bars_of(self, made: Plan) -> Bool {
  every entry in made.entries { entry.bars == bars_on(entry.appointment, @bars_by_id) }
}

pub spec fn Export.is_of(self, made: Plan) -> Bool {
  @is_recorded and @rows == made.entries.map(entry => entry.appointment) and @has_bars_of(made)
}

pub fn Export.of(made: Plan) -> Export {
  claim if made.has_unique_ids() { result.is_of(made) }

  var bars_by_id = Map<Text, Bars>()
  for done, entry in made.entries {
    invariant if made.has_unique_ids() {
      every i, other in made.entries {
        bars_on(other.appointment, bars_by_id) == if i < done { other.bars } else { Bars {} }
      }
    }

    if entry.bars != Bars {} { bars_by_id[entry.appointment.id] = entry.bars }
  }

  Export { rows: made.entries.map(entry => entry.appointment), bars_by_id, is_recorded: true }
}

pub fn Export.is_same_as(self, booked: [Appointment]) -> Bool { @is_recorded and @rows == booked }

// A row that's shorter asks for nothing more, so it counts as the same. One with a new start is
// new. On a day that has begun, a row's given time gives way to those of a lower tier.
pub table Change | tier: Size {
  same           | 0
  other_visitor  | 1
  longer         | 2
  new            | 2
}

pub fn Change.asks_for_more(self) -> Bool { self is :longer | :new }

// How each of these rows has changed.
pub fn Export.changes_in(self, booked: [Appointment]) -> List<Change> {
  var positions = Map<Text, Size>()
  for at, row in @rows { positions[row.id] = at }
  booked.map(now => if positions.get(now.id) is some(at) { change(@rows[at], now) } else { :new })
}

fn change(was: Appointment, now: Appointment) -> Change {
  if not was.booked.starts_with(now.booked) { return :new }
  if now.booked.span.end > was.booked.span.end { return :longer }
  if was.name == now.name and was.contact == now.contact { :same } else { :other_visitor }
}

// The days whose rows are different in `booked`, or in another order.
pub fn Export.changed_days(self, booked: [Appointment]) -> Set<Date> {
  (before, after) = (positions_by_day(@rows), positions_by_day(booked))
  var days = Set<Date>()
  for day, now in after {
    if before.get(day) is not some(was) or was.map(at => @rows[at]) != now.map(at => booked[at]) {
      days.add(day)
    }
  }

  days
}

fn positions_by_day(rows: [Appointment]) -> Map<Date, List<Size>> {
  var positions = Map<Date, List<Size>>()
  for at, row in rows { positions.get_or_insert(row.booked.date, []).push(at) }
  positions
}
