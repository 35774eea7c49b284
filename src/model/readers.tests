// Compares what the wizard made with the plain planner's answers. The proofs stop at the plan, so
// the files are read back too.
import csv
import ../plan { Plan }
import ./cases { Visit }
import ./planner { Answer, Letter, Planner }
import ./real { appointments_of, date_of, months_of, slot_of, time_of }

pub fn expect_plan(planner: Planner, made: Plan) {
  expect made.months == months_of(planner)
  expect made.entries.map(entry => entry.appointment) == appointments_of(planner)
  for i, answer in planner.answers() {
    expect List.filled_by(planner.months.size, at => made.entries[i].keeps(at)) == answer.stays
    expect made.entries[i].replacement == answer.replacement.map(visit => slot_of(visit))
  }
}

fn cells(visit: Visit?) -> Text {
  if visit is some(at) { "{date_of(at.day)},{time_of(at)}" } else { "," }
}

fn Answer.status(self, possibility: Size) -> Str {
  if @stays[possibility] { "kept" } else if @replacement is none { "unplaced" } else { "moved" }
}

fn Answer.final_visit(self) -> Visit? {
  if @stays[0] { @booked } else { @replacement }
}

fn Answer.booking_cells(self) -> Text {
  "{@id},{@person.full_name},{@person.contact},{@booked.end - @booked.start},{cells(@booked)}"
}

// An apostrophe tells a spreadsheet that a cell of digits is text.
fn rows_of(sheet: Str) -> List<Text> {
  csv.rows(sheet, ',')[1..].map(row => row.join(",").replace("'", ""))
}

pub fn expect_changes(planner: Planner, sheet: Str) {
  expect csv.rows(sheet, ',')[0][9..]
    == planner.months.map(((first, last)) => "if {date_of(first)} to {date_of(last)}")
  expect rows_of(sheet) == planner.answers().map(answer => {
    verdict = match (answer.stays.has(true), answer.stays.has(false)) {
      (_, false) => "keep"
      (true, true) => "might move"
      (false, true) => "must move"
    }

    statuses = List.filled_by(planner.months.size, possibility => answer.status(possibility))
    "{answer.booking_cells()},{verdict},{cells(answer.replacement)},{statuses.join(",")}"
  })
}

pub fn expect_schedule(planner: Planner, sheet: Str) {
  in_order = planner.answers().sorted_by(answer => {
    visit = answer.final_visit() else answer.booked
    (answer.final_visit() is none, visit.day, visit.start)
  })

  expect rows_of(sheet) == in_order.map(answer => {
    "{answer.booking_cells()},{answer.status(0)},{cells(answer.final_visit())}"
  })
}

pub fn expect_notices(planner: Planner, text: Str) {
  affected =
    planner.answers().filter(answer => not answer.stays[0] or planner.promise(answer) is not none)
  english = text.lines().filter(line => line.starts_with("Your appointment"))
  arabic = text.lines().filter(line => line.contains("موعدكم"))
  expect english.size == affected.size and arabic.size == affected.size
  for i, answer in affected {
    expect english[i].starts_with("Your appointment {answer.id} on ")
    expect arabic[i].contains("رقم {answer.id} ")
    expect english[i].contains("stands as booked") == answer.stays[0]
    expect arabic[i].contains("قائم دون تغيير") == answer.stays[0]

    // Each gives the booked time, and then the new one if it has another.
    var visits: List<Visit> = [answer.booked]
    if answer.replacement is some(visit) and visit != answer.booked { visits.push(visit) }
    numbers = visits.map(visit => "{date_of(visit.day).day} 2027 {time_of(visit)}").join(" ")
    expect numbers_in(english[i]) == "{answer.id} {numbers}"
    expect numbers_in(arabic[i]) == "{answer.id} {numbers}"
  }
}

fn instant(begins: (Int, Int)) -> Visit { Visit { day: begins.0, start: begins.1, end: begins.1 } }

fn letter_cells(letter: Letter?) -> Text {
  "{letter?.kind else ""},{cells(letter?.time.map(begins => instant(begins)))}"
}

pub fn expect_round(planner: Planner, sheet: Str, text: Str) {
  (rows, due) = (csv.rows(sheet, ',')[1..], planner.due())
  expect rows.size == due.size
  expect text.lines().filter(line => line.contains("موعدكم") or line.starts_with("Your")).join("|")
    == rows.map(row => "{row[12]}|{row[13]}").join("|")
  for i, answer in due {
    (now, last) = (answer.letter(), planner.letters_to(answer).last())
    expect rows[i][..12].join(",").replace("'", "")
      == "{answer.booking_cells()},{letter_cells(now)},{letter_cells(last)}"

    // Each gives the booked time, any other that it offers, and any that it withdraws.
    var named: List<(Int, Int)> = [now.booked]
    if now.time is some(given) and given != now.booked { named.push(given) }
    if last?.time is some(earlier) and now.time != earlier { named.push(earlier) }
    numbers = named.map(at => "{date_of(at.0).day} 2027 {time_of(instant(at))}").join(" ")
    (arabic, english) = (rows[i][12], rows[i][13])
    expect numbers_in(arabic) == "{answer.id} {numbers}"
    expect numbers_in(english.replace(",", " ")) == "{answer.id} {numbers}"
    expect english.contains("replaces our earlier") == (last is not none)
    expect english.contains("back on") == (now.time == now.booked)
  }
}

fn numbers_in(line: Str) -> Text {
  line.replace(".", " ").replace("،", " ").words().filter(word => word[0].is_digit()).join(" ")
}
