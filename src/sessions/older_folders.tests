// Folders from earlier versions. Other tests open one too, by `try_each_version`.
import io
import ../keystrokes { entering }
import ../main { review_count, session, session_on, set_day, write_with_counters }
import ./disk { export, sent_in, written_times }

with main

// As the wizard saved it before it recorded the hours that were written.
fn write_old_plan(given: Str) {
  setup = `{"dates":{"first":{"days":["2027-02-08","2027-02-09"]},`
    + `"last":{"days":["2027-03-08","2027-03-09"]}},`
    + `"office":{"ordinary":{"days":["sun","mon","tue","wed","thu"],`
    + `"hours":[{"start":450,"end":870}],"breaks":[{"start":725,"end":745}],"counters":3},`
    + `"ramadan":{"days":["sun","mon","tue","wed","thu"],"hours":[{"start":600,"end":900}],`
    + `"breaks":[{"start":725,"end":755}],"counters":2},"eid_days":4},"reach":7,"has_own_hours":true}`
  Fs.write_file("work/plan.json", "\{\"setup\":{setup},\"given\":{given}}")
}

// It gave A1 10:15 on the day of its booking.
const old_offers = `{"by_id":{"A1":{"booked":{"date":"2027-02-15","span":{"start":480,"end":510}},`
  + `"replacement":{"date":"2027-02-15","span":{"start":615,"end":645}},"edition":1}},`
  + `"latest":{"months":[{"first":"2027-02-08","last":"2027-03-08"}],"stays_by_id":{"A1":[false]}}}`

test "an older folder opens with its held times, and its saved hours as those last written" {
  run_as_written()
  export(["A1 02-15 08:00", "A2 02-15 10:15", "A3 02-18 11:00", "A4 02-18 11:00"])
  write_old_plan(old_offers)
  write_with_counters("02-17", 1)
  expect written_times() == ["A1 02-15 10:15", "A2 keep", "A3 keep", "A4 02-18 11:30"]
}

test "an older folder with no held times has had a writing if it has changes.csv" {
  run_as_written()
  export(["A1 02-15 11:00", "A2 02-15 11:00"])
  write_old_plan(`{"by_id":{}}`)
  was_written = each(true, false)
  if was_written { Fs.write_file("work/changes.csv", "") }

  write_with_counters("02-17", 1)
  expect written_times() == ["A1 keep", if was_written { "A2 keep" } else { "A2 02-18 11:00" }]
}

test "an older folder counts what's missing by its changes.csv, or failing that by its held times" {
  run_as_written()
  write_old_plan(old_offers)
  changes = "\u{feff}id,name,contact,minutes,booked_date,booked_time,verdict,new_date,new_time\r\n"
    + "A1,Noura,,30,2027-02-15,08:00,must move,2027-02-15,10:15\r\n"
    + "'07,Omar,,30,2027-02-16,11:00,keep,,\r\n"
    + "A3,Sara,,30,2027-02-16,11:00,keep,,\r\n"
  Fs.write_file("work/changes.csv", changes)
  export(["07 02-16 11:00"])
  expect review_count("missing") == 2
  set_day("02-16")
  expect review_count("missing") == 1

  if each(true, false) {
    io.remove("work/changes.csv")
  } else {
    Fs.write_file("work/changes.csv", "\"")
  }

  set_day("01-07")
  expect review_count("missing") == 1
}

test "an older folder opens with nobody told" {
  run_as_written()
  export(["A1 02-15 08:00"])
  write_old_plan(old_offers)
  expect session("6ny") == 0 and sent_in(1) == ["A1 moved 02-15 10:15"]
}

test "a time that was called off doesn't come back from an older folder that still has it" {
  run_as_written()
  export(["A1 02-15 10:00"])
  write_old_plan(old_offers.replace(`480,"end":510`, `600,"end":630`).replace(`"A1":[false]`, ""))
  Fs.write_file(
    "work/changes.csv",
    "id,name,contact,minutes,booked_date,booked_time\nA1,Noura,,30,2027-02-15,10:00",
  )
  expect session_on("02-14", entering(:hours, "10:05-15:00")) == 0
  expect session("w") == 0 and written_times() == ["A1 02-15 10:05"]
}
