// The notices for the affected visitors, in Arabic and in English.
import time { Date }
import zone
import ./appointments { Appointment }
import ./offers { Offers }
import ./office { Weekday }
import ./plan { Outcome, Plan }
import ./slots { Slot }
import ./told { Round, Update }

pub data Notice { appointment: Appointment, outcome: Outcome }

// A visitor who was warned of a move that isn't needed after all is told so.
pub fn for_affected(final: Plan, possibility: Size, given: Offers) -> List<Notice> {
  // Everyone who is moved or unplaced gets a notice that says so.
  claim every entry in final.entries {
    if entry.outcome(possibility) is not :kept {
      result.has(Notice { appointment: entry.appointment, outcome: entry.outcome(possibility) })
    }
  }

  // A notice is true, and goes only to someone who is affected or was warned.
  claim every notice in result {
    any entry in final.entries {
      notice.appointment == entry.appointment
        and notice.outcome == entry.outcome(possibility)
        and (notice.outcome is not :kept or given.was_warned(entry.appointment))
    }
  }

  // Nobody who was warned is left wondering.
  claim every entry in final.entries {
    if given.was_warned(entry.appointment) {
      result.has(Notice { appointment: entry.appointment, outcome: entry.outcome(possibility) })
    }
  }

  // No appointment gets two notices, whether they agree or not.
  claim if final.has_unique_ids() {
    every i in 0..result.size, j in 0..i { result[i].appointment.id != result[j].appointment.id }
  }

  final.entries
    .filter(entry => entry.outcome(possibility) is not :kept or given.was_warned(entry.appointment))
    .map(entry => Notice { appointment: entry.appointment, outcome: entry.outcome(possibility) })
}

pub fn Notice.english(self) -> Text {
  yours = yours_in_english(@appointment)
  match @outcome {
    :kept => "{yours} stands as booked. Please disregard any earlier word of a change."
    :moved(slot) if slot.starts_with(@appointment.booked) =>
      "{yours} is back on, at that same time."
    :moved(slot) => "{yours} has moved to {in_english(slot)}. We apologize for the change."
    :unplaced => "{yours} can't go ahead, and we have no other time for you yet. "
      + "Please contact us to book one. We apologize for the change."
  }
}

fn Notice.arabic(self) -> Text {
  yours = yours_in_arabic(@appointment)
  match @outcome {
    :kept => "{yours} قائم دون تغيير. نرجو تجاهل أي إشعار سابق بتغييره."
    :moved(slot) if slot.starts_with(@appointment.booked) => "أُعيد تثبيت {yours} في وقته نفسه."
    :moved(slot) => "تم نقل {yours} إلى يوم {in_arabic(slot)}. نعتذر عن هذا التغيير."
    :unplaced => "تعذّر الإبقاء على {yours}، ولا يتوفر موعد بديل حاليًا. "
      + "نرجو التواصل معنا لحجز موعد جديد. نعتذر عن هذا التغيير."
  }
}

// News that doesn't depend on an announcement is worded as the final notice is.
fn settled(update: Update) -> Notice? {
  outcome: Outcome = match update.news.kind {
    :might_move => return none
    :stands => :kept
    :moved | :unplaced => if update.news.time is some(slot) { :moved(slot) } else { :unplaced }
  }

  Notice { appointment: update.appointment, outcome }
}

pub fn english_update(update: Update, today: Date) -> Text {
  var text = settled(update)?.english() else english_standby(update.appointment, update.news.time)
  if update.is_late(today) { text.add(" If you missed it, please contact us.") }
  if update.last is not none { text.add(" This notice replaces our earlier one.") }
  if update.withdrawn() is some(slot) {
    text.add(" The time that we gave you, {in_english(slot)}, is withdrawn.")
  }

  text
}

pub fn arabic_update(update: Update, today: Date) -> Text {
  var text = settled(update)?.arabic() else arabic_standby(update.appointment, update.news.time)
  if update.is_late(today) { text.add(" إذا فاتكم هذا الموعد فنرجو التواصل معنا.") }
  if update.last is not none { text.add(" يحل هذا الإشعار محل إشعارنا السابق.") }
  if update.withdrawn() is some(slot) {
    text.add(" وقد أُلغي الوقت الذي أبلغناكم به، وهو يوم {in_arabic(slot)}.")
  }

  text
}

fn english_standby(appointment: Appointment, standby: Slot?) -> Text {
  warning = "{yours_in_english(appointment)} might move. "
    + "That depends on the announcement of Ramadan's dates, and we'll write again."
  slot = standby else return "{warning} We have no standby time for you yet."
  "{warning} Your standby time is {in_english(slot)}."
}

fn arabic_standby(appointment: Appointment, standby: Slot?) -> Text {
  warning = "قد يُنقل {yours_in_arabic(appointment)}. "
    + "يتوقف ذلك على إعلان بداية شهر رمضان ونهايته، وسنراسلكم مرة أخرى."
  slot = standby else return "{warning} لا يتوفر موعد احتياطي حاليًا."
  "{warning} الموعد الاحتياطي هو يوم {in_arabic(slot)}."
}

// The notices as one document.
pub fn document(notices: [Notice]) -> Text {
  var text = ""
  for notice in notices {
    text.add(letter(notice.appointment, notice.arabic(), notice.english()))
  }

  text
}

pub fn round_document(round: Round) -> Text {
  var text = ""
  for update in round.updates {
    text.add(
      letter(
        update.appointment,
        arabic_update(update, round.day),
        english_update(update, round.day),
      )
    )
  }

  text
}

// One notice of a document, with a rule below it.
fn letter(visitor: Appointment, arabic: Str, english: Str) -> Text {
  address = "{visitor.name}  {visitor.contact}"
  "{address.trim()}\n\n{arabic}\n\n{english}\n\n{"-".repeat(40)}\n"
}

fn yours_in_english(appointment: Appointment) -> Text {
  "Your appointment {appointment.id} on {in_english(appointment.booked)}"
}

fn yours_in_arabic(appointment: Appointment) -> Text {
  "موعدكم رقم {appointment.id} يوم {in_arabic(appointment.booked)}"
}

fn in_english(slot: Slot) -> Text {
  "{zone.format("%A %-d %B %Y", slot.date.start_of_day())} at {slots.time_text(slot.span.start)}"
}

table arabic_weekday(weekday: Weekday) -> Str {
  :sun => "الأحد"
  :mon => "الاثنين"
  :tue => "الثلاثاء"
  :wed => "الأربعاء"
  :thu => "الخميس"
  :fri => "الجمعة"
  :sat => "السبت"
}

table arabic_month(month: time.Month) -> Str {
  1  => "يناير"
  2  => "فبراير"
  3  => "مارس"
  4  => "أبريل"
  5  => "مايو"
  6  => "يونيو"
  7  => "يوليو"
  8  => "أغسطس"
  9  => "سبتمبر"
  10 => "أكتوبر"
  11 => "نوفمبر"
  12 => "ديسمبر"
}

fn in_arabic(slot: Slot) -> Text {
  date = "{arabic_weekday(Weekday.of(slot.date))} {slot.date.day} {arabic_month(slot.date.month)} {slot.date.year}"
  "{date} الساعة {slots.time_text(slot.span.start)}"
}
