// What the wizard writes for people to read.
import csv
import ./appointments { Appointment }
import ./dates { Dates }
import ./notices
import ./offers { Offers }
import ./plan { Entry, Outcome, Plan }
import ./slots { Slot }
import ./told { News, Round }

pub data Final { schedule: Text, notices: Text }

pub data Documents { changes: Text, final: Final? }

pub fn prepare(made: Plan, calendar: Dates, given: Offers) -> Documents {
  proved require made.months == calendar.months()

  // There's a final schedule, and there are notices, only once both days have been announced.
  claim if result.final is not none {
    calendar.first.announced is not none and calendar.last.announced is not none
  }

  claim if calendar.confirmed() is not none { result.final is not none }
  claim if result.final is some(final) {
    final.schedule == schedule(made, 0)
      and final.notices == notices.document(notices.for_affected(made, 0, given))
  }

  month = calendar.confirmed() else return Documents { changes: changes(made), final: none }
  possibility = made.months.find(month) else panic("the plan is for other dates")
  final = Final {
    schedule: schedule(made, possibility),
    notices: notices.document(notices.for_affected(made, possibility, given)),
  }

  Documents { changes: changes(made), final }
}

// A row for each appointment, and a column for each possibility.
fn changes(made: Plan) -> Text {
  var sheet = new_sheet(
    ["verdict", "new_date", "new_time"]
      + made.months.map(month => "if {month.first} to {month.last}")
  )
  for entry in made.entries {
    outcomes = List.filled_by(made.months.size, possibility => status(entry.outcome(possibility)))
    verdict = entry.verdict().name.replace("_", " ")
    sheet.write_row(
      booking_cells(entry.appointment) + [verdict] + slot_cells(entry.replacement) + outcomes
    )
  }

  with_byte_order_mark(sheet.take_text())
}

// A row for each appointment, in the order that the visitors come. The unplaced are last.
fn schedule(made: Plan, possibility: Size) -> Text {
  var sheet = new_sheet(["status", "final_date", "final_time"])
  for entry in made.entries.sorted_by(entry => arrival(entry, possibility)) {
    sheet.write_row(
      booking_cells(entry.appointment)
        + [status(entry.outcome(possibility))]
        + slot_cells(entry.visit(possibility))
    )
  }

  with_byte_order_mark(sheet.take_text())
}

fn arrival(entry: Entry, possibility: Size) -> (Bool, Int) {
  visit = entry.visit(possibility)
  (visit is none, (visit else entry.appointment.booked).minutes_since_1970())
}

// A row for each of a round's notices.
pub fn round_sheet(round: Round) -> Text {
  var sheet = new_sheet([
    "kind", "new_date", "new_time", "last_kind", "last_date", "last_time", "arabic", "english",
  ])
  for update in round.updates {
    wording = [notices.arabic_update(update, round.day), notices.english_update(update, round.day)]
    sheet.write_row(
      booking_cells(update.appointment)
        + news_cells(update.news)
        + news_cells(update.last)
        + wording
    )
  }

  with_byte_order_mark(sheet.take_text())
}

fn news_cells(news: News?) -> List<Text> {
  kind: List<Text> = [news?.kind.words else ""]
  kind + slot_cells(news?.time)
}

fn new_sheet(more_columns: [Text]) -> csv.Writer {
  var sheet = csv.Writer.for_people(',', [:words, :words, :words])
  columns: List<Text> = ["id", "name", "contact", "minutes", "booked_date", "booked_time"]
  sheet.write_row(columns + more_columns)
  sheet
}

fn booking_cells(appointment: Appointment) -> List<Text> {
  cells: List<Text> = [
    appointment.id,
    appointment.name,
    appointment.contact,
    "{appointment.booked.span.minutes()}",
  ]
  cells + slot_cells(appointment.booked)
}

fn slot_cells(slot: Slot?) -> List<Text> {
  if slot is some(at) { ["{at.date}", slots.time_text(at.span.start)] } else { ["", ""] }
}

fn status(outcome: Outcome) -> Text {
  match outcome {
    :kept => "kept"
    :moved(_) => "moved"
    :unplaced => "unplaced"
  }
}

// Excel garbles Arabic names without it.
fn with_byte_order_mark(text: Str) -> Text { "\u{feff}{text}" }
