// All that has left the wizard in a file, and how a new writing adds to it.
part proofs/history

import json { Json }
import time { Date }
import ./appointments { Appointment }
import ./dates { Dates, Month }
import ./export { Export }
import ./offers { Offer, Offers }
import ./office { Office }
import ./plan { Entry, Plan }
import ./told { Told }
import ./writing { Writing }

pub data History {
  // The replacement times from all the writings.
  offers: Offers,
  // The last of those writings.
  writing: Writing,
  // What the rounds have said.
  told: Told,
}

pub fn History.new() -> History {
  History { offers: Offers.new(), writing: Writing {}, told: Told.new() }
}

// Whether ruling this month out can be what has made a time needless. If the last writing gave
// the time, that has to have been one of its months.
pub spec fn History.was_for(self, visitor: Appointment, month: Month) -> Bool {
  @offers.is_owed_under(visitor, month)
    and (not @writing.lists_as_mover(visitor) or @writing.months.has(month))
}

// Whether a visitor who is kept is still owed their time just under the ruled-out months that would
// move them, and only if an announcement made it needless. `otherwise` is the plan for those
// months.
pub spec fn History.remembers(
  self,
  earlier: History,
  visitor: Appointment,
  otherwise: Plan,
  index: Int,
) -> Bool {
  opaque

  is_by_announcement = any month: Month {
    otherwise.moves(index, month) and earlier.was_for(visitor, month)
  }

  every month: Month {
    @offers.is_owed_under(visitor, month)
      == (is_by_announcement
        and otherwise.moves(index, month)
        and earlier.offers.is_owed_under(visitor, month))
  }
}

// Whether `otherwise` has the bookings of `made`, under the marked months that it leaves out.
pub spec fn is_ruled_out(otherwise: Plan, made: Plan, calendar: Dates) -> Bool {
  opaque

  otherwise.is_first_come()
    and otherwise.office == made.office
    and otherwise.entries.size == made.entries.size
    and (every i, entry in otherwise.entries { entry.is_same_booking(made.entries[i]) })
    and every month: Month {
      otherwise.months.has(month) == (calendar.has_marked(month) and not made.months.has(month))
    }
}

pub spec fn History.remembers_the_kept(
  self,
  earlier: History,
  made: Plan,
  otherwise: Plan,
) -> Bool {
  opaque

  every index, entry in made.entries {
    if entry.verdict() is :keep {
      not @writing.lists_as_mover(entry.appointment)
        and @remembers(earlier, entry.appointment, otherwise, index)
    }
  }
}

// Whether this history has forgotten just the times that `made` calls off.
pub spec fn History.has_called_off(self, earlier: History, made: Plan, calendar: Dates) -> Bool {
  opaque

  any otherwise: Plan {
    is_ruled_out(otherwise, made, calendar) and @remembers_the_kept(earlier, made, otherwise)
  }
}

// Whether everyone whom this plan keeps is left with no other time, unless a month that an
// announcement has ruled out becomes possible again.
pub spec fn History.owes_the_kept_nothing(self, made: Plan, calendar: Dates) -> Bool {
  opaque

  every entry in made.entries {
    every month: Month {
      if entry.verdict() is :keep and @offers.is_owed_under(entry.appointment, month) {
        calendar.has_marked(month) and not made.months.has(month)
      }
    }
  }
}

// A time that this plan doesn't give is forgotten, or it could come back and displace one of the
// plan's own. The exception is one that an announcement has made needless, in case that was a slip.
pub fn History.record(edit self, given_out: Plan, calendar: Dates) {
  claim if given_out.has_unique_ids() {
    @offers.has_recorded(given_out)
      and every entry in given_out.entries { @offers.follows(old @offers, entry, given_out.months) }
  }

  claim if given_out.has_unique_ids() {
    @has_called_off(old self, given_out, calendar) and @owes_the_kept_nothing(given_out, calendar)
  }

  claim if given_out.has_unique_ids() { @writing.export.is_of(given_out) }
  claim @writing.months == given_out.months
  claim if given_out.has_unique_ids() { @told.agrees_with(old @told, given_out.entries) }
  claim @writing.office == given_out.office

  rank = @offers.last_rank() + 1
  otherwise = given_out.under(calendar.marked_except(given_out.months))
  prove is_ruled_out(otherwise, given_out, calendar)
  for done, entry in given_out.entries {
    invariant identical(self, History { ..old self, offers: @offers })
    invariant if given_out.has_unique_ids() {
      every i, other in given_out.entries {
        if i >= done {
          @offers.find(other.appointment) == (old @offers).find(other.appointment)
        }
      }
    }

    invariant if given_out.has_unique_ids() {
      every i, other in given_out.entries {
        if i < done { @offers.follows(old @offers, other, given_out.months) }
      }
    }

    invariant if given_out.has_unique_ids() {
      every i, other in given_out.entries {
        i >= done
          or if other.verdict() is :keep {
            @remembers(old self, other.appointment, otherwise, i)
          } else {
            @offers.gives(other)
          }
      }
    }

    if entry.verdict() is :keep {
      @call_off(entry.appointment, otherwise.months_that_move(done))
    } else {
      @offers.give(entry, given_out.months, rank)
    }
  }

  @told.forget_rebooked(given_out.entries)
  @writing = Writing.of(given_out, @offers)
  prove if given_out.has_unique_ids() { @remembers_the_kept(old self, given_out, otherwise) }
  proof only_an_announcement_remembers(self, old self, given_out, otherwise, calendar)
}

// This visitor keeps their booking, but couldn't under the ruled-out months `moves_under`.
pub fn History.call_off(edit self, visitor: Appointment, moves_under: [Month]) {
  claim identical(self, History { ..old self, offers: @offers })
  claim @offers.differs_only_for(old @offers, visitor)
  claim @offers.was_warned(visitor) == (old @offers).was_warned(visitor)
    and @offers.rank_of(visitor) == (old @offers).rank_of(visitor)
    and (@offers.given_to(visitor) is none
      or @offers.given_to(visitor) == (old @offers).given_to(visitor))
  claim every month: Month {
    @offers.is_owed_under(visitor, month)
      == (moves_under.has(month)
        and (old @offers).is_owed_under(visitor, month)
        and any other in moves_under { (old self).was_for(visitor, other) })
  }

  waits_for = moves_under.filter(month => @offers.owed_to(visitor, [month]) is not none)

  // If the last writing gave the time, it has to have been for one of those months.
  is_by_announcement =
    waits_for.any(month => not @writing.lists_as_mover(visitor) or @writing.months.has(month))
  if is_by_announcement {
    @offers.remember_for(visitor, waits_for)
  } else {
    @offers.forget(visitor)
  }
}

// Whether this history differs from `other` only in what the rounds have told.
pub spec fn History.has_times_of(self, other: History) -> Bool {
  identical(self, History { ..other, told: @told })
}

// Whether this visitor keeps their booked time where the last writing said that they couldn't, as
// when someone else has canceled.
pub fn History.is_put_back(self, entry: Entry, months: [Month]) -> Bool {
  @offers.was_warned(entry.appointment) and @writing.is_contradicted_by(entry, months)
}

// How plan.json has it.
pub data Layout {
  by_id: Map<Text, Offer>,
  latest: Verdicts = Verdicts {},
  office: Office? = none,
  last_day_by_id: Map<Text, Date> = Map(),
  export: Export = Export {},
  told: Told = Told.new(),
}

pub Layout is Json

pub data Verdicts { months: List<Month> = [], stays_by_id: Map<Text, List<Bool>> = Map() }

pub History is StandIn {
  fn stand_in(self) -> Layout {
    Layout {
      by_id: @offers.by_id,
      latest: Verdicts { months: @writing.months, stays_by_id: @writing.stays_by_id },
      office: @writing.office,
      last_day_by_id: @writing.last_day_by_id,
      export: @writing.export,
      told: @told,
    }
  }

  fn from_stand_in(take saved: Layout) -> History? {
    writing = Writing {
      office: saved.office,
      months: saved.latest.months,
      export: saved.export,
      stays_by_id: saved.latest.stays_by_id,
      last_day_by_id: saved.last_day_by_id,
    }

    History { offers: Offers.new(saved.by_id), writing, told: saved.told }
  }
}
