// Fills in what older versions of the wizard didn't record of their last writing. plan.json has no
// version number, so a folder's age shows only in what it lacks. The versions here are numbered as
// in saved/, and each also lacks all that's listed below its own row.
//
// Version | It lacks                       | What stands in
// 1       | the offers' ranks              | They're all 0, so the file's order decides.
// 2       | the writing's months and stays | Nothing, so nobody is known to have been kept.
// 3       | its office and last days       | The saved hours, and `fill_in_last_days`
// 4       | the rounds                     | Nobody has been told anything.
// 5       | the export, and `waits_for`    | `fill_in_export` and `call_off_times_of_the_kept`
//
// An export that's filled in doesn't count as recorded, so it's filled in again at each start until
// the next writing.
import csv
import time { Date }
import ./appointments { Appointment }
import ./begun { Row }
import ./dates { Dates }
import ./export { Export }
import ./history { History }
import ./offers
import ./office { Obstacle, Office }
import ./plan { Bars, Plan }
import ./setup { Setup }
import ./slots { Slot, Span }

// This is true of a new folder too, until its first writing.
pub fn lacks_a_full_writing(history: History) -> Bool {
  history.writing.office is none or not history.writing.export.is_recorded
}

// If versions 1 and 2 kept everyone, changes.csv is the only sign that they wrote.
pub fn shows_a_writing(history: History) -> Bool {
  history.writing.office is not none
    or not history.writing.months.is_empty()
    or not history.offers.by_id.is_empty()
}

// `changes` is the text of the writing's changes.csv, and `booked` is the export that there is now.
pub fn upgrade(edit history: History, saved: Setup, changes: Str, booked: [Appointment]) {
  // Staff may have edited that file, and the folder still has to open.
  sheet = read_sheet(changes) catch _ { [] }
  office = history.writing.office else saved.office
  if history.writing.office is none {
    history.writing.office = office
    fill_in_last_days(edit history, sheet)
  }

  if not history.writing.export.is_recorded {
    fill_in_export(edit history, office, sheet.filter_map(row => row.appointment) + booked)
    call_off_times_of_the_kept(edit history, office, saved.dates)
  }
}

// Only the sheet has those who were kept. For the others, the offers know better.
fn fill_in_last_days(edit history: History, sheet: [SheetRow]) {
  var last_days = Map<Text, Date>()
  for row in sheet { last_days[row.id] = row.last_day }
  for id, offer in history.offers.by_id {
    if history.writing.stays_by_id.has(id) {
      last_days[id] = offers.last_day(offer.booked, offer.replacement)
    }
  }

  history.writing.last_day_by_id = last_days
}

// For each id, takes the first of these candidates that the writing may have had.
fn fill_in_export(edit history: History, office: Office, candidates: [Appointment]) {
  var rows = List<Appointment>(), ids = Set<Text>()
  for one in candidates {
    if ids.has(one.id) or not fits_the_record(history, one) { continue }
    ids.add(one.id)
    rows.push(one)
  }

  bars_by_id = bars_on_the_moved(history, office, rows)
  history.writing.export = Export { rows, bars_by_id, is_recorded: false }
}

// Whether all that was recorded of the writing is true of this appointment.
fn fits_the_record(history: History, appointment: Appointment) -> Bool {
  history.writing.last_day_by_id.get(appointment.id) == history.offers.last_day_of(appointment)
    and (history.offers.was_warned(appointment) or not history.writing.lists_as_mover(appointment))
}

// Those whom the writing moved are barred where a missing row or another order would let them in.
fn bars_on_the_moved(history: History, office: Office, written: [Appointment]) -> Map<Text, Bars> {
  rows =
    List.filled_by(written.size, index => Row { index, appointment: written[index], change: :same })
  var bars_by_id = Map<Text, Bars>()
  for month in history.writing.months {
    moved = written.filter(one => {
      not history.writing.keeps_under(one, month) and not history.told.standing(one).is_given_up
    })

    refused = Map.of(moved, one => (one.id, Obstacle.too_late))
    begun.bar(edit bars_by_id, rows, refused, history, office, month)
  }

  bars_by_id
}

// Up to version 5, a visitor who was kept went on holding any time that they'd been given.
fn call_off_times_of_the_kept(edit history: History, office: Office, calendar: Dates) {
  if history.writing.months.is_empty() { return }  // Versions 1 and 2 didn't record who those were.

  export = history.writing.export
  ruled_out = calendar.marked_except(history.writing.months)
  otherwise = Plan.new(office, ruled_out, export.rows, history.told, export.bars_by_id)
  for index, entry in otherwise.entries {
    visitor = entry.appointment
    if history.writing.lists_as_mover(visitor) { continue }
    history.call_off(visitor, otherwise.months_that_move(index))
    history.writing.last_day_by_id[visitor.id] = history.offers.last_day_of(visitor)
  }
}

// A row of changes.csv. `last_day` is its booked day or its new one, whichever is later. It has no
// `appointment` if a spreadsheet has reworded the booking's date, time or length.
data SheetRow { id: Text, last_day: Date, appointment: Appointment? }

// This skips a row that has no date left to read.
fn read_sheet(changes: Str) -> List<SheetRow> {
  var reader = csv.named_reader(changes, ','), sheet = List<SheetRow>()
  while reader.next() {
    id = csv.unescape_formula(reader.get("id") else continue)
    days = ["booked_date", "new_date"].filter_map(column => Date.parse(try reader.get(column)))
    last_day = days.max() else continue
    appointment = read_appointment(id, reader)
    sheet.push(SheetRow { id, last_day, appointment })
  }

  sheet
}

fn read_appointment(id: Str, row: csv.Reader) -> Appointment? {
  start = try slots.parse_time(try row.get("booked_time"))
  minutes = try (try row.get("minutes")).to_int()
  Appointment {
    id,
    name: csv.unescape_formula(try row.get("name")),
    contact: csv.unescape_formula(try row.get("contact")),
    booked: Slot {
      date: try Date.parse(try row.get("booked_date")),
      span: try Span.lasting(start, minutes),
    },
  }
}
