// What the last writing of the files was made from, and what it said.
import time { Date }
import ./appointments { Appointment }
import ./dates { Month }
import ./export { Export }
import ./offers { Offers }
import ./office { Office }
import ./plan { Entry, Plan }

// Before the first writing, this is empty.
pub data Writing {
  office: Office? = none,
  months: List<Month> = [],
  export: Export = Export {},
  // For each appointment that must or might move, whether it keeps its booking under each month.
  stays_by_id: Map<Text, List<Bool>> = Map(),
  // For every appointment, the last day on which its visitor may come.
  last_day_by_id: Map<Text, Date> = Map(),
}

// `given` has this plan's times already.
pub fn Writing.of(made: Plan, given: Offers) -> Writing {
  claim result.office == made.office and result.months == made.months
  claim if made.has_unique_ids() {
    result.export.is_of(made) and every entry in made.entries {
      if entry.verdict() is :keep { not result.lists_as_mover(entry.appointment) }
    }
  }

  var stays_by_id = Map<Text, List<Bool>>()
  for entry in made.entries {
    if entry.verdict() is not :keep {
      stays_by_id[entry.appointment.id] = List.filled_by(made.months.size, at => entry.keeps(at))
    }
  }

  Writing {
    office: made.office,
    months: made.months,
    export: Export.of(made),
    stays_by_id,
    last_day_by_id: Map.of(made.entries, entry => {
      (entry.appointment.id, given.last_day_of(entry.appointment))
    }),
  }
}

// The office to plan for. What's entered applies to every day only until the first writing.
pub fn Writing.office_for(self, entered: Office, today: Date) -> Office {
  entered.from_tomorrow(@office else entered, today)
}

// Whether it said that this appointment must or might move.
pub fn Writing.lists_as_mover(self, appointment: Appointment) -> Bool {
  @stays_by_id.has(appointment.id)
}

// Whether it kept this booking under any month that's like this one on the booking's day.
pub fn Writing.keeps_under(self, appointment: Appointment, month: Month) -> Bool {
  // The oldest versions didn't record their verdicts, so nobody is known to have been kept.
  said = @stays_by_id.get(appointment.id) else return not @months.is_empty()
  day = appointment.booked.date
  for at, written in @months {
    if said.get(at) == true and written.has(day) == month.has(day) { return true }
  }

  false
}

// Whether this entry keeps its booked time where the writing said that it couldn't. `months` are
// the entry's possibilities.
pub fn Writing.is_contradicted_by(self, entry: Entry, months: [Month]) -> Bool {
  said = @stays_by_id.get(entry.appointment.id) else return false

  // "Must move" was said without conditions, so it counts even after a slip has been corrected.
  if entry.verdict() is :keep and not said.has(true) { return true }
  for possibility, month in months {
    if entry.keeps(possibility) and @months.find(month) is some(at) and said.get(at) == false {
      return true
    }
  }

  false
}

// How many of its appointments aren't in this plan, apart from those that are over.
pub fn Writing.count_missing(self, made: Plan, today: Date) -> Size {
  var expected = @last_day_by_id
  for entry in made.entries { _ = expected.swap_remove(entry.appointment.id) }
  expected.count((_, day) => day >= today)
}
