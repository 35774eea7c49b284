// The keys that the tests press.
import ./fields { Field, Season }

pub const escape = "\x1b"
pub const clear = "\x15"  // Ctrl-U
pub const up = "\x1b[A"
pub const down = "\x1b[B"
pub const right = "\x1b[C"
pub const left = "\x1b[D"

// From where the calendar opens, marks 8 and 9 February as first days, and 8 and 9 March as last.
pub const mark_dates = "f{right}f{down}{down}{down}{down}l{left}l"

const fields_in_both_forms = Season.ramadan.fields().size + Season.ordinary.fields().size

// From the calendar, goes through both forms to the review.
const accept_hours = "\r{"\r".repeat(fields_in_both_forms)}"

pub const to_review = "{mark_dates}{accept_hours}"

// The same with README.md's dates, which include 10 March.
pub const to_readme_review = "{mark_dates}{right}{right}l{accept_hours}"

fn position_of(field: Field) -> Size {
  Season.ramadan.fields().find(field) else panic("the Ramadan form has every field")
}

// From the review, types this in place of a field of the Ramadan form, and stays in that field.
pub fn typing(field: Field, text: Str) -> Text { "2{down.repeat(position_of(field))}{clear}{text}" }

// The same, and then goes on through the forms to the review.
pub fn entering(field: Field, text: Str) -> Text {
  typing(field, text) + "\r".repeat(fields_in_both_forms - position_of(field))
}
