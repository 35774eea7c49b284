// Keeps a changed export from disturbing the days that have begun. A plan gives out counters in the
// file's order, and before any given time. So where that would go against the last writing, this
// bars the booking that would wrongly get one.
import time { Date }
import ./appointments { Appointment, has_unique_ids }
import ./dates { Dates, Month }
import ./diary { Diary }
import ./export { Change }
import ./history { History }
import ./office { Obstacle, Office }
import ./plan { Bars, Plan, bars_on }
import ./setup { Setup }
import ./slots { DateRange, Slot }
import ./visitors { Visitors }

// The bars for this export, in place of the last writing's. `changes` says how each row has changed
// since then.
pub fn bars_for(
  booked: [Appointment],
  changes: [Change],
  history: History,
  entered: Setup,
  today: Date,
) -> Map<Text, Bars> {
  claim if has_unique_ids(booked) {
    expected =
      bars_until_today(booked, changes, history, entered.office.closed_days, entered.dates, today)
    every one in booked {
      if one.booked.date <= today {
        bars_on(one, result) == bars_on(one, expected)
      } else {
        history.offers.has_passed(one, today) or not result.has(one.id)
      }
    }
  }

  in_force = history.writing.office_for(entered.office, today)
  until_today =
    bars_until_today(booked, changes, history, entered.office.closed_days, entered.dates, today)
  after_today = bars_after_today(booked, changes, history, in_force, entered.dates, today)
  var bars_by_id = Map<Text, Bars>()
  for done, one in booked {
    invariant if has_unique_ids(booked) {
      every i, other in booked {
        if i < done and other.booked.date <= today {
          bars_on(other, bars_by_id) == bars_on(other, until_today)
        } else {
          not bars_by_id.has(other.id) or (i < done and history.offers.has_passed(other, today))
        }
      }
    }

    if one.booked.date > today and not history.offers.has_passed(one, today) { continue }
    bars = bars_on(one, if one.booked.date <= today { until_today } else { after_today })
    if bars != Bars {} { bars_by_id[one.id] = bars }
  }

  bars_by_id
}

// A row of the export. It's known to `Visitors` by its `index`.
pub data Row { index: Size, appointment: Appointment, change: Change }

fn rows_where(
  booked: [Appointment],
  changes: [Change],
  is_wanted: fn(Appointment) -> Bool,
) -> List<Row> {
  var rows = List<Row>()
  for index, appointment in booked {
    if is_wanted(appointment) {
      rows.push(Row { index, appointment, change: changes[index] })
    }
  }

  rows
}

// What `bars_until_today` gives. If there's no change to work from, they're the last writing's
// bars, and nobody need call it.
pub spec fn expected_bars(
  booked: [Appointment],
  history: History,
  closed_days: [DateRange],
  calendar: Dates,
  today: Date,
) -> Map<Text, Bars> {
  export = history.writing.export
  if history.writing.office is none or export.is_same_as(booked) { return export.bars_by_id }
  bars_until_today(booked, export.changes_in(booked), history, closed_days, calendar, today)
}

pub spec fn has_bars_until(made: Plan, bars_by_id: Map<Text, Bars>, today: Date) -> Bool {
  opaque

  every entry in made.entries {
    entry.appointment.booked.date > today or entry.bars == bars_on(entry.appointment, bars_by_id)
  }
}

// The bars on the bookings that are today or earlier. Of all that's entered, only the closed days
// and the dates have a say in them.
pub fn bars_until_today(
  booked: [Appointment],
  changes: [Change],
  history: History,
  closed_days: [DateRange],
  calendar: Dates,
  today: Date,
) -> Map<Text, Bars> {
  claim if history.writing.office is none or history.writing.export.is_same_as(booked) {
    identical(result, history.writing.export.bars_by_id)
  }

  written = history.writing.office else return history.writing.export.bars_by_id
  if history.writing.export.is_same_as(booked) { return history.writing.export.bars_by_id }

  office = Office { ..written, closed_days: copy closed_days }
  days = history.writing.export.changed_days(booked)
  rows = rows_where(booked, changes, one => one.booked.date <= today and days.has(one.booked.date))
  served = Served.on(days_of(rows), booked, changes, history, office, calendar.months())
  var bars_by_id = copy history.writing.export.bars_by_id
  for row in rows {
    if row.change is :new { _ = bars_by_id.swap_remove(row.appointment.id) }
  }

  for month in calendar.marked_months() {
    refused = share_counters(rows, served, history, office, month)
    bar(edit bars_by_id, rows, refused, history, office, month)
  }

  bars_by_id
}

// A later booking is barred only if its visitor has already come at their given time.
fn bars_after_today(
  booked: [Appointment],
  changes: [Change],
  history: History,
  office: Office,
  calendar: Dates,
  today: Date,
) -> Map<Text, Bars> {
  early = rows_where(booked, changes, one => {
    one.booked.date > today
      and history.offers.given_to(one) is some(slot)
      and slot.date <= today
      and not office.is_closed_on(slot.date)
  }).filter(row => row.change is not :new)

  if early.is_empty() { return Map() }

  days = history.writing.export.changed_days(booked).intersection(days_of(early))
  rows = rows_where(booked, changes, one => days.has(one.booked.date))
  var bars_by_id = Map.of(
    early,
    row => (row.appointment.id, bars_on(row.appointment, history.writing.export.bars_by_id)),
  )
  for month in calendar.marked_months() {
    stayed = who_stayed(days, history, office, month)
    movers = early.filter(row => row.was_moved(stayed, history, month))
    refused = Map.of(movers, row => (row.appointment.id, Obstacle.too_late))
    bar(edit bars_by_id, rows, refused, history, office, month)
  }

  bars_by_id
}

fn days_of(rows: [Row]) -> Set<Date> { Set.of(rows.map(row => row.appointment.booked.date)) }

// Who could stay on these days if the export hadn't changed. An announcement or a closed day may
// have changed that since the last writing.
fn unchanged_plan(days: Set<Date>, history: History, office: Office, months: [Month]) -> Plan {
  rows = history.writing.export.rows.filter(row => days.has(row.booked.date))
  Plan.new(office, months, rows, history.told, history.writing.export.bars_by_id)
}

// The ids of those who have a counter in that plan.
fn who_stayed(days: Set<Date>, history: History, office: Office, month: Month) -> Set<Text> {
  var ids = Set<Text>()
  for entry in unchanged_plan(days, history, office, [month]).entries {
    if entry.stays[0] { ids.add(entry.appointment.id) }
  }

  ids
}

// Whether the last writing moved this booking, and only the export could put it back.
fn Row.was_moved(self, stayed: Set<Text>, history: History, month: Month) -> Bool {
  @change is not :new
    and not stayed.has(@appointment.id)
    and not history.writing.keeps_under(@appointment, month)
}

// The given times that come before any booking which had no counter, and whose they are.
type Served { times: List<Slot>, visitors: Visitors }

fn Served.on(
  days: Set<Date>,
  booked: [Appointment],
  changes: [Change],
  history: History,
  office: Office,
  months: [Month],
) -> Served {
  rows = rows_where(
    booked,
    changes,
    one => history.offers.owed_to(one, months) is some(slot) and days.has(slot.date),
  )
  var movers = Set<Text>()
  for entry in unchanged_plan(days_of(rows), history, office, months).entries {
    if entry.verdict() is not :keep { movers.add(entry.appointment.id) }
  }

  var served = Served { times: [], visitors: Visitors.of([]) }
  for row in rows {
    if row.change.asks_for_more() or not movers.has(row.appointment.id) { continue }
    slot = history.offers.given_to(row.appointment) else panic("it has a given time")
    served.times.push(slot)
    served.visitors.add(row.appointment, row.index, slot)
  }

  served
}

// Gives out the counters of days that have begun: to the bookings that had them, then to the given
// times, and then to the rest. Returns why each of the others can't have one, by its id.
fn share_counters(
  rows: [Row],
  served: Served,
  history: History,
  office: Office,
  month: Month,
) -> Map<Text, Obstacle> {
  stayed = who_stayed(days_of(rows), history, office, month)
  var diary = Diary.new(office, month), refused = Map<Text, Obstacle>(), waiting = List<Row>()
  for row in rows {
    visitor = row.appointment
    if not history.told.standing(visitor).wants_counter(month) { continue }

    had_counter = stayed.has(visitor.id) and not row.change.asks_for_more()
    is_as_written = had_counter and row.change is :same
    if row.was_moved(stayed, history, month) {
      refused[visitor.id] = :too_late
    } else if not is_as_written and served.visitors.is_busy(visitor, row.index, visitor.booked) {
      refused[visitor.id] = :overlaps_own
    } else if had_counter {
      _ = diary.try_booking(visitor.booked)
    } else {
      waiting.push(row)
    }
  }

  for slot in served.times { _ = diary.try_booking(slot) }

  waiting.sort_by_int(row => Int(row.change.asks_for_more()))
  for row in waiting {
    if not diary.try_booking(row.appointment.booked) {
      refused[row.appointment.id] = :counters_full
    }
  }

  refused
}

// Of the bookings that the file's order would let in under this month, bars just those that are
// refused.
pub fn bar(
  edit bars_by_id: Map<Text, Bars>,
  rows: [Row],
  refused: Map<Text, Obstacle>,
  history: History,
  office: Office,
  month: Month,
) {
  var diary = Diary.new(office, month)
  for row in rows {
    visitor = row.appointment
    if not history.told.standing(visitor).wants_counter(month)
        or not diary.has_room(visitor.booked) {
      continue
    }

    reason: Obstacle? = refused.get(visitor.id)
    bars_by_id.get_or_insert(visitor.id, Bars {}).set(month, visitor.booked.date, reason)
    if reason is none { diary.book(visitor.booked) }
  }
}
