// What each visitor was last told in a round, and who is due a notice.
import json { Json }
import time { Date }
import ./appointments { Appointment }
import ./dates { Month }
import ./plan { Entry, Standing }
import ./slots { Slot }

pub table Kind | words: Str {
  moved        | "moved"
  unplaced     | "unplaced"
  might_move   | "might move"
  stands       | "stands"
}

// `time` is the new time of a visitor who is moved, or any standby time of one who might be.
pub data News { kind: Kind, time: Slot? = none }

pub fn News.of(entry: Entry) -> News {
  // Whatever is announced, the news is true.
  claim every possibility in 0..entry.stays.size {
    match result.kind {
      :stands => entry.visit(possibility) == entry.appointment.booked and result.time is none
      :moved => result.time is some(slot) and entry.outcome(possibility) == :moved(slot)
      :unplaced => entry.outcome(possibility) is :unplaced and result.time is none
      :might_move => entry.outcome(possibility) is :kept or entry.visit(possibility) == result.time
    }
  }

  match entry.verdict() {
    :keep => News { kind: :stands }
    :might_move => News { kind: :might_move, time: entry.replacement }
    :must_move => News {
      kind: if entry.replacement is none { :unplaced } else { :moved },
      time: entry.replacement,
    }
  }
}

// A notice doesn't say how long an appointment lasts, so a new length isn't news.
pub fn News.has_time_of(self, other: News) -> Bool {
  @time?.date == other.time?.date and @time?.span.start == other.time?.span.start
}

pub fn News.repeats(self, last: News?) -> Bool {
  earlier = last else News { kind: :stands }
  @kind == earlier.kind and @has_time_of(earlier)
}

// One notice of a round. `last` is the one that it replaces.
pub data Update { appointment: Appointment, news: News, last: News? }

// The time that the last notice gave, if this one takes it away.
pub fn Update.withdrawn(self) -> Slot? {
  last = try @last
  if @news.has_time_of(last) { none } else { last.time }
}

// Whether it gives a time before today, or says that a booking before today stands.
pub fn Update.is_late(self, today: Date) -> Bool {
  named = if @news.kind is :stands { @appointment.booked } else { @news.time else return false }
  named.date < today
}

// The notices that were issued together on one day.
pub data Round { number: Int, day: Date, updates: List<Update> }

pub spec fn Round.has_unique_ids(self) -> Bool {
  every i in 0..@updates.size, j in 0..i {
    @updates[i].appointment.id != @updates[j].appointment.id
  }
}

data Last { booked: Slot, news: News, reserved_under: List<Month> = [] }

pub type Told { by_id: Map<Text, Last>, pub readonly last_round: Int = 0 }

pub Told is Json

pub fn Told.new() -> Told { Told { by_id: Map() } }

// An appointment with a new start is a new booking.
fn Told.find(self, appointment: Appointment) -> read Last? {
  last = try @by_id.get(appointment.id)
  if last.booked.starts_with(appointment.booked) { last } else { none }
}

pub fn Told.last_to(self, appointment: Appointment) -> News? { @find(appointment)?.news }

// Once a notice has said that it must move, it must, so every later one says so too.
pub fn Told.standing(self, appointment: Appointment) -> Standing {
  last = @find(appointment) else return Standing {}
  Standing {
    is_given_up: last.news.kind is :moved | :unplaced,
    reserved_under: last.reserved_under,
  }
}

// Whether its booked time, its time in the plan and its last notice's are all before today.
pub fn Told.is_over(self, entry: Entry, today: Date) -> Bool {
  entry.appointment.booked.date < today
    and (entry.replacement is not some(planned) or planned.date < today)
    and (@last_to(entry.appointment)?.time is not some(said) or said.date < today)
}

pub fn Told.is_due(self, entry: Entry, today: Date) -> Bool {
  not News.of(entry).repeats(@last_to(entry.appointment)) and not @is_over(entry, today)
}

pub fn Told.update_for(self, entry: Entry) -> Update {
  Update { appointment: entry.appointment, news: News.of(entry), last: @last_to(entry.appointment) }
}

// Whether this is `earlier`, with these as the last notices of their appointments.
pub spec fn Told.has_recorded(self, earlier: Told, updates: [Update]) -> Bool {
  (every update in updates {
    @last_to(update.appointment) == update.news
      and @standing(update.appointment).reserved_under
        == earlier.standing(update.appointment).reserved_under
  })
    and every other: Appointment {
      if every update in updates { update.appointment.id != other.id } {
        @last_to(other) == earlier.last_to(other) and @standing(other) == earlier.standing(other)
      }
    }
}

pub fn Told.record(edit self, round: Round) {
  claim if round.has_unique_ids() { @has_recorded(old self, round.updates) }

  @last_round = round.number
  for done, update in round.updates {
    invariant if round.has_unique_ids() { @has_recorded(old self, round.updates[..done]) }

    @by_id[update.appointment.id] = Last {
      booked: update.appointment.booked,
      news: update.news,
      reserved_under: @standing(update.appointment).reserved_under,
    }
  }
}

pub fn Told.reserve(edit self, appointment: Appointment, take months: List<Month>) {
  claim every other: Appointment {
    @last_to(other) == (old self).last_to(other)
      and (other.id == appointment.id or @standing(other) == (old self).standing(other))
  }

  edit last = @by_id.get(appointment.id) else panic("only a round gives a booking up")
  last.reserved_under = months
}

spec fn has_unique_ids(entries: [Entry]) -> Bool {
  every i in 0..entries.size, j in 0..i { entries[i].appointment.id != entries[j].appointment.id }
}

// Whether both have the same last notice for each of these.
pub spec fn Told.agrees_with(self, other: Told, entries: [Entry]) -> Bool {
  every entry in entries {
    @last_to(entry.appointment) == other.last_to(entry.appointment)
      and @standing(entry.appointment) == other.standing(entry.appointment)
  }
}

// Otherwise a visitor who later booked the old start again would count as told about it.
pub fn Told.forget_rebooked(edit self, entries: [Entry]) {
  claim if has_unique_ids(entries) { @agrees_with(old self, entries) }

  for entry in entries {
    invariant if has_unique_ids(entries) { @agrees_with(old self, entries) }

    if @find(entry.appointment) is none { _ = @by_id.swap_remove(entry.appointment.id) }
  }
}
