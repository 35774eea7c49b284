// The existing appointments, as the booking system exports them.
import csv
import unicode
import ./slots { Slot, Span }

pub data Appointment { id: Text, name: Text, contact: Text, booked: Slot }

pub data BadRow { line: Size, problem: LogLine }

BadRow is Shown {
  fn text(self) -> LogLine { "line {@line}: {@problem}" }
}

const required_columns = ["id", "name", "date", "time", "minutes"]

pub spec fn has_unique_ids(booked: [Appointment]) -> Bool {
  every i in 0..booked.size, j in 0..i { booked[i].id != booked[j].id }
}

// One bad row refuses the whole file, since skipping it would lose an appointment.
pub fn parse(text: Str) -> List<Appointment> {
  // Notices and held times go by the id.
  claim if succeeds { has_unique_ids(result) }

  // No Hijri date gets into a plan.
  claim if succeeds {
    every appointment in result { appointment.booked.date.year >= 1900 }
  }

  var rows = csv.named_reader(text, ',')
  rows.rename_columns(name => name.trim().lower_ascii())
  for column in required_columns {
    if not rows.names.any(name => name == column) {
      fail BadRow { line: 1, problem: "there's no column called {column}" }
    }
  }

  var appointments = List<Appointment>(), ids = Set<Text>()
  while rows.next() {
    invariant every earlier in appointments { ids.has(earlier.id) }

    // This is how a spreadsheet saves an empty row.
    if rows.row.all(value => value.is_blank()) { continue }

    appointment = parse_row(rows)
    if ids.has(appointment.id) { fail bad_row(rows, "the id {appointment.id} is used twice") }
    ids.add(appointment.id)
    appointments.push(appointment)
  }

  appointments
}

fn parse_row(row: csv.Reader) -> Appointment {
  id = cell(row, "id")
  if id.is_empty() { fail bad_row(row, "the id is blank") }

  date = slots.parse_date(cell(row, "date")) catch e { fail bad_row(row, e.problem) }
  start = slots.parse_time(cell(row, "time")) else fail bad_row(row, "the time isn't like 14:30")
  minutes = cell(row, "minutes").to_int() else fail bad_row(row, "minutes isn't a whole number")
  span = Span.lasting(start, minutes)
    else fail bad_row(row, "an appointment has to last a minute or more, and end by midnight")
  Appointment {
    id,
    name: cell(row, "name"),
    contact: cell(row, "contact"),
    booked: Slot { date, span },
  }
}

fn bad_row(row: csv.Reader, take problem: LogLine) -> BadRow { BadRow { line: row.line, problem } }

// Visitors type their own names, so line breaks and escapes become spaces before they can reach a
// screen or a notice. An optional column that's missing reads as blank.
fn cell(row: csv.Reader, column: Str) -> Text {
  var printable = ""
  for char in (row.get(column) else "").chars {
    printable.push_char(if char.is_unsafe_to_print() { ' ' } else { char })
  }

  unicode.trim(printable)
}
