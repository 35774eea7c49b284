import ./fixtures { slot }

const header = "id,name,date,time,minutes\n"

fn refusal(text: Str) -> Text {
  _ = parse(text) catch e { return "{e}" }
  "accepted"
}

test "a spreadsheet's export is read, whatever the order of its columns" {
  text = "\u{feff}Date, Time ,ID,Minutes,Name,Contact,Service\r\n"
    + "2027-02-08,9:30,A1,20,\"نورة, العتيبي\",+966500000001,Passport\r\n,,,,,,\r\n"
  expect parse(text) == [
    Appointment {
      id: "A1",
      name: "نورة, العتيبي",
      contact: "+966500000001",
      booked: slot("02-08 09:30", 20),
    },
  ]
}

test "a file may have no appointments" { expect parse(header).is_empty() }

test "a row that can't be read refuses the file, and is named" {
  good = "{header}A1,Noura,2027-02-08,09:30,20\n"
  expect refusal("{good}A1,Omar,2027-02-08,10:00,20") == "line 3: the id A1 is used twice"
  expect refusal("{good} ,Omar,2027-02-08,10:00,20") == "line 3: the id is blank"
  expect refusal("{good}A2,Omar,2027-02-30,10:00,20") == "line 3: the date isn't like 2027-02-08"
  expect refusal("{good}A2,Omar,2027-02-08,10,20") == "line 3: the time isn't like 14:30"
  expect refusal("{good}A2,Omar,2027-02-08,10:00,") == "line 3: minutes isn't a whole number"
  expect refusal("{good}A2,Omar,2027-02-08,{each("10:00,0", "23:50,11")}").contains("by midnight")
  expect refusal("{good}A2,Omar").contains("line 3")
}

test "a year before 1900 is refused as Hijri, even on a day that no Gregorian month has" {
  date = each("1448-09-10", "1448-02-30", "1448/09/10", "1899-12-31")
  expect refusal("{header}A1,Noura,{date},08:00,30")
    == "line 2: dates have to be Gregorian, like 2027-02-08"
  expect refusal("{header}A1,Noura,1900-01-01,08:00,30") == "accepted"
}

test "a missing column is named" {
  expect refusal("id,name,date,time\n") == "line 1: there's no column called minutes"
  expect refusal("") == "line 1: there's no column called id"
}

test "a name can't bring escapes or line breaks with it" {
  expect parse("{header}A1,\"Omar\x1b[2J\nAli\",2027-02-08,09:30,20")[0].name == "Omar [2J Ali"
}

test "every Gregorian row becomes an appointment, in order" (rows: List<(Slot, Bool)>) {
  var text = copy header, expected = List<Appointment>()
  for i, (booked, follows_empty_row) in rows {
    if follows_empty_row { text.add(",,,,\n") }
    start = "{booked.span.start / 60}:{(booked.span.start % 60).zero_pad(2)}"
    row = "A{i},Noura,{booked.date},{start},{booked.span.end - booked.span.start}\n"
    if booked.date.year < 1900 {
      expect refusal(text + row).contains("dates have to be Gregorian")
      continue
    }

    text.add(row)
    expected.push(Appointment { id: "A{i}", name: "Noura", contact: "", booked })
  }

  expect parse(text) == expected
}
