// Which appointments can stay under each possibility, and where the others go. Only this module can
// change a plan, so whatever proposes the new times can't break its rules.
import time { Date }
import ./appointments { Appointment }
import ./dates { Month }
import ./diary { Diary }
import ./office { Obstacle, Office }
import ./slots { Slot }

// A possibility is known by its position in the plan's `months`. For each one, `stays` says whether
// the appointment keeps its booked time.
pub data Entry { appointment: Appointment, stays: List<Bool> }

pub type Verdict = keep | might_move | must_move

pub fn Entry.verdict(self) -> Verdict {
  claim (result is :keep) == every stays in @stays { stays }
  claim (result is :must_move) == (@stays.size > 0 and every stays in @stays { not stays })

  if not @stays.has(false) { :keep } else if @stays.has(true) { :might_move } else { :must_move }
}

pub spec fn Entry.stays_at(self, possibility: Int, date: Date, minute: Int) -> Bool {
  @stays.get(possibility) == true and @appointment.booked.covers(date, minute)
}

pub type Plan {
  pub readonly office: Office,
  pub readonly months: List<Month>,
  pub readonly entries: List<Entry>,
  diaries: List<Diary>,
}
  claim @diaries.size == @months.size
  claim every entry in @entries { entry.stays.size == @months.size }
  claim every possibility, diary in @diaries {
    diary.office == @office and diary.month == @months[possibility]
  }
  claim every possibility, diary in @diaries {
    every date: Date, minute: Int {
      diary.taken(date, minute)
        == @entries.count(entry => entry.stays_at(possibility, date, minute))
    }
  }

// Whether a counter is free all through `slot`, once those of `earlier` that stay have theirs.
spec fn has_counter(
  office: Office,
  month: Month,
  possibility: Int,
  earlier: [Entry],
  slot: Slot,
) -> Bool {
  every minute in slot.span.start..slot.span.end {
    earlier.count(entry => entry.stays_at(possibility, slot.date, minute))
      < office.capacity(month, slot.date, minute)
  }
}

// Tests each appointment against each possibility. Where there are too few counters, those that
// come first in the list keep their time.
pub fn Plan.new(office: Office, months: [Month], appointments: [Appointment]) -> Plan {
  claim result.office == office and result.months == months

  // No appointment disappears.
  claim result.entries.size == appointments.size
  claim every i, entry in result.entries { entry.appointment == appointments[i] }

  // An appointment loses its time only if the office is closed, or the counters are all taken.
  claim every i, entry in result.entries {
    every possibility, month in months {
      entry.stays[possibility]
        == has_counter(office, month, possibility, result.entries[..i], entry.appointment.booked)
    }
  }

  diaries = months.map(month => Diary.new(office, month))
  var plan = Plan { office, months: copy months, entries: [], diaries }
  for done, appointment in appointments {
    invariant plan.office == office and plan.months == months and plan.entries.size == done
    invariant every i, entry in plan.entries { entry.appointment == appointments[i] }
    invariant every i, entry in plan.entries {
      every possibility, month in months {
        entry.stays[possibility]
          == has_counter(office, month, possibility, plan.entries[..i], entry.appointment.booked)
      }
    }

    plan.add(appointment)
  }

  plan
}

fn Plan.add(edit self, appointment: Appointment) {
  claim @office == old @office and @months == old @months
  claim @entries.size == old @entries.size + 1 and @entries[..old @entries.size] == old @entries
  claim @entries[old @entries.size].appointment == appointment
  claim every possibility, month in @months {
    @entries[old @entries.size].stays[possibility]
      == has_counter(@office, month, possibility, old @entries, appointment.booked)
  }

  stays = @diaries.map(diary => diary.has_room(appointment.booked))
  for possibility in 0..@diaries.size {
    if stays[possibility] { @diaries[possibility].book(appointment.booked) }
  }

  @entries.push(Entry { appointment, stays })
}

// Why the appointment can't keep its time under this possibility, or none if it can.
pub fn Plan.obstacle(self, entry: Entry, possibility: Size) -> Obstacle? {
  if entry.stays[possibility] { return none }

  booked = entry.appointment.booked
  for minute in booked.span.start..booked.span.end {
    if @office.closure(@months[possibility], booked.date, minute) is some(reason) { return reason }
  }

  :counters_full
}
