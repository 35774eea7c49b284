// Writes exports to the fake disk, and reads back what the wizard has written there.
import csv
import io
import ../main

with main

// Half-hour appointments with no contact, each given as in "A1 02-15 11:00".
pub fn export(rows: [Str]) {
  lines = rows.map(row => "{row[..2]},Noura,2027-{row[3..8]},{row[9..]},30\n")
  Fs.write_file("bookings.csv", "id,name,date,time,minutes\n{lines.join("")}")
}

pub fn export_three_at_eleven() {
  export(["A1 02-15 11:00", "A2 02-15 11:00", "A3 02-15 11:00"])
}

pub fn file(name: Str) -> Text? { Fs.files.get("work/{name}").map(bytes => bytes.utf8_lossy()) }

pub fn has_in_file(name: Str, text: Str) -> Bool {
  file(name) is some(held) and held.contains(text)
}

// A sheet may quote any of its cells, so its rows are read back before they're compared.
pub fn has_row(name: Str, cells: Str) -> Bool {
  csv.rows(file(name) else "", ',').any(row => row.join(",").ends_with(cells))
}

// What changes.csv says of each appointment, as in "A1 keep" or "A3 02-15 10:00".
pub fn written_times() -> List<Text> {
  csv.rows(file("changes.csv") else "", ',')[1..].map(row => if row[7].is_empty() {
    "{row[0]} {row[6]}"
  } else {
    "{row[0]} {row[7][5..]} {row[8]}"
  })
}

// Each notice in a round's sheet, as in "A2 moved 02-08 10:00".
pub fn sent_in(round: Int) -> List<Text> {
  csv.rows(file("round-{round}.csv") else "id", ',')[1..].map(
    row => "{csv.unescape_formula(row[0])} {row[6]} {row[7].trim_prefix("2027-")} {row[8]}".trim()
  )
}

// Goes on with the folder as it is, and also as the version that recorded no export would have left
// it. Staff may since have removed that one's changes.csv, or sorted it. Returns false if they
// have.
pub fn try_each_version() -> Bool {
  age = each("new", "old", "old, with no sheet", "old, with a sorted sheet")
  if age == "new" { return true }

  make_folder_old()
  if age == "old, with no sheet" { io.remove("work/changes.csv") }
  if age == "old, with a sorted sheet" {
    sheet = io.read_text("work/changes.csv")
    var lines = sheet.lines()
    lines[1..].reverse()
    Fs.write_file("work/changes.csv", lines.join("\n"))
  }

  age == "old"
}

fn make_folder_old() {
  saved = io.read_text("work/plan.json")
  expect saved.contains(`"export":`)
  Fs.write_file(
    "work/plan.json",
    saved.replace(`"export":`, `"unread":`).replace(`"waits_for":`, `"unread":`),
  )
}
