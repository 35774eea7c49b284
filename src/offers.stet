// The replacement times that have been given out, and that visitors may be counting on. Each of
// these three words says more of a time than the one before:
// - It's *given* from when a writing has it, until a later one replaces it or calls it off.
// - It's *owed* under some possibilities if it's given, and isn't just remembered for others, which
//   an announcement has ruled out.
// - It's *held* in a plan if it's owed, and the plan has it. If the plan doesn't, though the
//   visitor needs a time, it's *broken*.
part proofs/offers

import json { Json }
import time { Date }
import ./appointments { Appointment, has_unique_ids }
import ./dates { Dates, Month }
import ./export { Change, Export }
import ./office { Office }
import ./plan { Bars, Entry, Plan }
import ./slots { Slot, Span }
import ./told { Told }
import ./writing { Writing }

pub data Offer {
  booked: Slot,
  replacement: Slot?,
  // Of two times that can't both be held, the one with the lower rank is. A writing ranks its new
  // times behind all the earlier ones, and only `demote` changes that order.
  rank: Int = 0,
  // If an announcement has made the time needless, it's owed again only once one of these months is
  // possible.
  waits_for: List<Month> = [],
}

pub Offer is Json { rank as "edition" }

pub type Offers {
  by_id: Map<Text, Offer>,
  pub readonly writing: Writing = Writing {},
  pub told: Told = Told.new(),
}

// How plan.json has it.
pub data Layout {
  by_id: Map<Text, Offer>,
  latest: Verdicts = Verdicts {},
  office: Office? = none,
  last_day_by_id: Map<Text, Date> = Map(),
  export: Export = Export {},
  told: Told = Told.new(),
}

pub Layout is Json

pub data Verdicts { months: List<Month> = [], stays_by_id: Map<Text, List<Bool>> = Map() }

pub Offers is StandIn {
  fn stand_in(self) -> Layout {
    Layout {
      by_id: @by_id,
      latest: Verdicts { months: @writing.months, stays_by_id: @writing.stays_by_id },
      office: @writing.office,
      last_day_by_id: @writing.last_day_by_id,
      export: @writing.export,
      told: @told,
    }
  }

  fn from_stand_in(take saved: Layout) -> Offers? {
    writing = Writing {
      office: saved.office,
      months: saved.latest.months,
      export: saved.export,
      stays_by_id: saved.latest.stays_by_id,
      last_day_by_id: saved.last_day_by_id,
    }

    Offers { by_id: saved.by_id, writing, told: saved.told }
  }
}

pub fn Offers.new() -> Offers { Offers { by_id: Map() } }

// Whether there's any sign here of a writing.
pub fn Offers.shows_a_writing(self) -> Bool {
  not (@by_id.is_empty() and @writing.months.is_empty())
}

// Fills in what older versions of the wizard didn't record of their last writing. `listed` has
// the last days that could be read from its file.
pub fn Offers.complete(edit self, written: Office, take listed: Map<Text, Date>) {
  (@writing.office, @writing.last_day_by_id) = (written, listed)
  for id, offer in @by_id {
    if @writing.stays_by_id.has(id) {
      @writing.last_day_by_id[id] = last_day(offer.booked, offer.replacement)
    }
  }
}

// Whether what they did record is true of this appointment.
pub fn Offers.may_have_listed(self, appointment: Appointment) -> Bool {
  @writing.last_day_by_id.get(appointment.id) == @last_day_of(appointment)
    and (@was_warned(appointment) or not @writing.lists_as_mover(appointment))
}

// Those versions also went on holding the times of the visitors whom they kept.
pub fn Offers.complete_export(edit self, recovered: Export, written: Office, calendar: Dates) {
  @writing.export = recovered
  if @writing.months.is_empty() { return }  // The oldest didn't record who those were.

  ruled_out = calendar.marked_except(@writing.months)
  otherwise = Plan.new(written, ruled_out, recovered.rows, @told, recovered.bars_by_id)
  for index, visitor in recovered.rows {
    if @writing.lists_as_mover(visitor) { continue }
    @call_off(visitor, otherwise.months_that_move(index))
    @writing.last_day_by_id[visitor.id] = @last_day_of(visitor)
  }
}

// An offer lapses if the appointment has since been booked for another time. If only its length has
// changed, the visitor still comes when they were told to.
fn Offers.find(self, appointment: Appointment) -> Offer? {
  offer = try @by_id.get(appointment.id)
  booked = appointment.booked
  if not offer.booked.starts_with(booked) { return none }

  replacement = offer.replacement.map(slot => with_length(slot, booked.span.minutes()))
  Offer { ..offer, booked, replacement }
}

// A time that would run past midnight keeps its old length, for which no plan will hold it.
fn with_length(slot: Slot, minutes: Int) -> Slot {
  Slot { ..slot, span: Span.lasting(slot.span.start, minutes) else slot.span }
}

pub fn Offers.given_to(self, appointment: Appointment) -> Slot? {
  (try @find(appointment)).replacement
}

// The given time, unless it's only remembered for possibilities other than these.
pub fn Offers.owed_to(self, appointment: Appointment, months: [Month]) -> Slot? {
  offer = try @find(appointment)
  is_owed = offer.waits_for.is_empty() or offer.waits_for.any(month => months.has(month))
  if is_owed { offer.replacement } else { none }
}

// Whether this entry has a time that was given out, and not just one that's proposed. `months` are
// the entry's possibilities.
pub fn Offers.is_held(self, entry: Entry, months: [Month]) -> Bool {
  entry.replacement is not none and entry.replacement == @owed_to(entry.appointment, months)
}

// Whether any plan that was given out said that this appointment must or might move.
pub fn Offers.was_warned(self, appointment: Appointment) -> Bool { @find(appointment) is not none }

pub fn Offers.rank_of(self, appointment: Appointment) -> Int { @find(appointment)?.rank else 0 }

// Whether this entry has the time that it was given, at this rank or a lower one.
pub spec fn Offers.holds_since(self, entry: Entry, months: [Month], rank: Int) -> Bool {
  @is_held(entry, months) and @rank_of(entry.appointment) <= rank
}

// Whether it has a given time that counts while this month is possible.
pub spec fn Offers.is_owed_under(self, appointment: Appointment, month: Month) -> Bool {
  @find(appointment) is some(offer)
    and offer.replacement is not none
    and (offer.waits_for.is_empty() or offer.waits_for.has(month))
}

// Whether these offers give this entry's time, or its lack of one, whatever is announced.
spec fn Offers.gives(self, entry: Entry) -> Bool {
  @find(entry.appointment) is some(offer)
    and offer.replacement == entry.replacement
    and offer.waits_for.is_empty()
}

// Whether these offers say just what this plan does of everyone who must or might move.
pub spec fn Offers.has_recorded(self, made: Plan) -> Bool {
  every entry in made.entries { entry.verdict() is :keep or @gives(entry) }
}

// Whether any time is as old as it was in `earlier`, if this entry has no news for its visitor, and
// is otherwise newer than all of those.
pub spec fn Offers.follows(self, earlier: Offers, entry: Entry, months: [Month]) -> Bool {
  visitor = entry.appointment
  if entry.verdict() is :keep or earlier.is_held(entry, months) {
    @was_warned(visitor) == earlier.was_warned(visitor)
      and @rank_of(visitor) == earlier.rank_of(visitor)
      and (@given_to(visitor) is none or @given_to(visitor) == earlier.given_to(visitor))
  } else {
    every other: Appointment { earlier.rank_of(other) < @rank_of(visitor) }
  }
}

// Whether ruling this month out can be what has made a time needless. If the last writing gave
// the time, that has to have been one of its months.
pub spec fn Offers.was_for(self, visitor: Appointment, month: Month) -> Bool {
  @is_owed_under(visitor, month)
    and (not @writing.lists_as_mover(visitor) or @writing.months.has(month))
}

// Whether a visitor who is kept is still owed their time just under the ruled-out months that would
// move them, and only if an announcement made it needless. `otherwise` is the plan for those
// months.
pub spec fn Offers.remembers(
  self,
  earlier: Offers,
  visitor: Appointment,
  otherwise: Plan,
  index: Int,
) -> Bool {
  opaque

  is_by_announcement = any month: Month {
    otherwise.moves(index, month) and earlier.was_for(visitor, month)
  }

  every month: Month {
    @is_owed_under(visitor, month)
      == (is_by_announcement
        and otherwise.moves(index, month)
        and earlier.is_owed_under(visitor, month))
  }
}

// Whether `otherwise` has the bookings of `made`, under the marked months that it leaves out.
pub spec fn is_ruled_out(otherwise: Plan, made: Plan, calendar: Dates) -> Bool {
  opaque

  otherwise.is_first_come()
    and otherwise.office == made.office
    and otherwise.entries.size == made.entries.size
    and (every i, entry in otherwise.entries { entry.is_same_booking(made.entries[i]) })
    and every month: Month {
      otherwise.months.has(month) == (calendar.has_marked(month) and not made.months.has(month))
    }
}

pub spec fn Offers.remembers_the_kept(self, earlier: Offers, made: Plan, otherwise: Plan) -> Bool {
  opaque

  every index, entry in made.entries {
    if entry.verdict() is :keep {
      not @writing.lists_as_mover(entry.appointment)
        and @remembers(earlier, entry.appointment, otherwise, index)
    }
  }
}

// Whether these offers have forgotten just the times that `made` calls off.
pub spec fn Offers.has_called_off(self, earlier: Offers, made: Plan, calendar: Dates) -> Bool {
  opaque

  any otherwise: Plan {
    is_ruled_out(otherwise, made, calendar) and @remembers_the_kept(earlier, made, otherwise)
  }
}

// Whether everyone whom this plan keeps is left with no other time, unless a month that an
// announcement has ruled out becomes possible again.
pub spec fn Offers.owes_the_kept_nothing(self, made: Plan, calendar: Dates) -> Bool {
  opaque

  every entry in made.entries {
    every month: Month {
      if entry.verdict() is :keep and @is_owed_under(entry.appointment, month) {
        calendar.has_marked(month) and not made.months.has(month)
      }
    }
  }
}

// A time that this plan doesn't give is forgotten, or it could come back and displace one of the
// plan's own. The exception is one that an announcement has made needless, in case that was a slip.
pub fn Offers.record(edit self, given_out: Plan, calendar: Dates) {
  claim if given_out.has_unique_ids() {
    @has_recorded(given_out)
      and every entry in given_out.entries { @follows(old self, entry, given_out.months) }
  }

  claim if given_out.has_unique_ids() {
    @has_called_off(old self, given_out, calendar) and @owes_the_kept_nothing(given_out, calendar)
  }

  claim if given_out.has_unique_ids() { @writing.export.is_of(given_out) }
  claim @writing.months == given_out.months
  claim if given_out.has_unique_ids() { @told.agrees_with(old @told, given_out.entries) }
  claim @writing.office == given_out.office

  rank = @last_rank() + 1
  otherwise = given_out.under(calendar.marked_except(given_out.months))
  prove is_ruled_out(otherwise, given_out, calendar)
  for done, entry in given_out.entries {
    invariant identical(self, Offers { ..old self, by_id: @by_id })
    invariant if given_out.has_unique_ids() {
      every i, other in given_out.entries {
        if i >= done {
          @find(other.appointment) == (old self).find(other.appointment)
        }
      }
    }

    invariant if given_out.has_unique_ids() {
      every i, other in given_out.entries {
        if i < done { @follows(old self, other, given_out.months) }
      }
    }

    invariant if given_out.has_unique_ids() {
      every i, other in given_out.entries {
        i >= done
          or if other.verdict() is :keep {
            @remembers(old self, other.appointment, otherwise, i)
          } else {
            @gives(other)
          }
      }
    }

    if entry.verdict() is :keep {
      @call_off(entry.appointment, otherwise.months_that_move(done))
    } else {
      @give(entry, given_out.months, rank)
    }
  }

  @told.forget_rebooked(given_out.entries)
  @writing = Writing.of(given_out, self)
  prove if given_out.has_unique_ids() { @remembers_the_kept(old self, given_out, otherwise) }
  proof only_an_announcement_remembers(self, old self, given_out, otherwise, calendar)
}

spec fn Offers.differs_only_for(self, earlier: Offers, visitor: Appointment) -> Bool {
  identical(self, Offers { ..earlier, by_id: @by_id }) and every other: Appointment {
    other.id == visitor.id or @find(other) == earlier.find(other)
  }
}

fn Offers.give(edit self, entry: Entry, months: [Month], rank: Int) {
  proved require entry.replacement is not some(slot)
    or slot.span.minutes() == entry.appointment.booked.span.minutes()
  claim @differs_only_for(old self, entry.appointment) and @gives(entry)
  claim @rank_of(entry.appointment)
    == if (old self).is_held(entry, months) { (old self).rank_of(entry.appointment) } else { rank }

  visitor = entry.appointment
  @by_id[visitor.id] = Offer {
    booked: visitor.booked,
    replacement: entry.replacement,
    rank: if @is_held(entry, months) { @rank_of(visitor) } else { rank },
  }
}

// This visitor keeps their booking, but couldn't under the ruled-out months `moves_under`.
fn Offers.call_off(edit self, visitor: Appointment, moves_under: [Month]) {
  claim @differs_only_for(old self, visitor)
  claim @was_warned(visitor) == (old self).was_warned(visitor)
    and @rank_of(visitor) == (old self).rank_of(visitor)
    and (@given_to(visitor) is none or @given_to(visitor) == (old self).given_to(visitor))
  claim every month: Month {
    @is_owed_under(visitor, month)
      == (moves_under.has(month)
        and (old self).is_owed_under(visitor, month)
        and any other in moves_under { (old self).was_for(visitor, other) })
  }

  waits_for = moves_under.filter(month => @owed_to(visitor, [month]) is not none)

  // If the last writing gave the time, it has to have been for one of those months.
  is_by_announcement =
    waits_for.any(month => not @writing.lists_as_mover(visitor) or @writing.months.has(month))
  edit offer = @by_id.get(visitor.id) else return
  if is_by_announcement { offer.waits_for = waits_for } else { offer.replacement = none }
}

// The last day on which its visitor may come.
pub fn Offers.last_day_of(self, appointment: Appointment) -> Date {
  last_day(appointment.booked, @given_to(appointment))
}

fn last_day(booked: Slot, given: Slot?) -> Date { max(booked.date, (given else booked).date) }

fn Offers.last_rank(self) -> Int {
  claim result >= 0 and every appointment: Appointment { @rank_of(appointment) <= result }

  var last = 0
  for _, offer in @by_id {
    invariant last >= 0 and every id, seen in @by_id { _rest.has(id) or seen.rank <= last }

    last = max(last, offer.rank)
  }

  last
}

// Whether this appointment's given time is today or earlier.
pub fn Offers.has_passed(self, appointment: Appointment, today: Date) -> Bool {
  @given_to(appointment) is some(slot) and slot.date <= today
}

// Whether these offers differ from `earlier` only in times that are today or past.
pub spec fn Offers.has_future_times_of(self, earlier: Offers, today: Date) -> Bool {
  every id: Text {
    @by_id.get(id) == earlier.by_id.get(id)
      or (earlier.by_id.get(id)?.replacement is some(slot)
        and slot.date <= today
        and (@by_id.get(id)?.replacement is not some(kept) or kept == slot))
  }
}

// Whether these offers differ from `earlier` only in that some times are gone, or count as newer.
pub spec fn Offers.only_sets_aside(self, earlier: Offers) -> Bool {
  every appointment: Appointment {
    @given_to(appointment) is none
      or (@has_time_of(earlier, appointment)
        and @rank_of(appointment) >= earlier.rank_of(appointment))
  }
}

pub spec fn Offers.has_time_of(self, earlier: Offers, appointment: Appointment) -> Bool {
  @given_to(appointment) == earlier.given_to(appointment)
    and @find(appointment)?.waits_for == earlier.find(appointment)?.waits_for
}

pub spec fn Offers.has_offer_of(self, earlier: Offers, appointment: Appointment) -> Bool {
  @has_time_of(earlier, appointment) and @rank_of(appointment) == earlier.rank_of(appointment)
}

// Whether these offers differ from `other` only in what the rounds have told.
pub spec fn Offers.has_times_of(self, other: Offers) -> Bool {
  identical(self, Offers { ..other, told: @told })
}

// Whether this entry has its given time, or that isn't today or past.
pub fn Offers.is_undisturbed(self, entry: Entry, today: Date) -> Bool {
  not @has_passed(entry.appointment, today) or entry.replacement == @given_to(entry.appointment)
}

// Sets aside the past times that only a change to the office would bring back. `unchanged` is the
// plan without that change.
pub fn Offers.set_aside(edit self, unchanged: Plan, changed: Office, today: Date) {
  claim @has_future_times_of(old self, today) and identical(@told, old @told)
  claim @only_sets_aside(old self) and identical(@writing.export, old @writing.export)
  claim if unchanged.has_unique_ids() {
    every entry in unchanged.entries {
      if (old self).is_undisturbed(entry, today) { @has_offer_of(old self, entry.appointment) }
    }
  }

  // Someone else may have been served at such a time, so it goes after all the others.
  tiers: List<Size> =
    unchanged.entries.map(entry => if @is_undisturbed(entry, today) { 0 } else { 1 })
  @demote(unchanged.entries.map(entry => entry.appointment), tiers, today)

  // Those who are turned away from a booking that they were told to keep had no reason to come at
  // it.
  for index, entry in unchanged.entries {
    invariant @has_future_times_of(old self, today) and @only_sets_aside(old self)
    invariant if unchanged.has_unique_ids() {
      every i, other in unchanged.entries {
        if tiers[i] == 0 { @has_offer_of(old self, other.appointment) }
      }
    }

    visitor = entry.appointment
    if tiers[index] == 0 or @writing.lists_as_mover(visitor) or entry.standing.is_given_up {
      continue
    }

    if changed.is_closed_on(visitor.booked.date) { @forget_if_passed(visitor, today) }
  }
}

// Puts each of these appointments' times behind all those of a lower tier, if it's today or past.
// Every other time is in tier 0, and the times within a tier keep their order.
pub fn Offers.demote(edit self, booked: [Appointment], tiers: [Size], today: Date) {
  claim @has_future_times_of(old self, today)
  claim every one: Appointment { @has_time_of(old self, one) } and @only_sets_aside(old self)
  claim if has_unique_ids(booked) {
    every i, one in booked {
      if tiers.get(i) == 0 or not (old self).has_passed(one, today) { @has_offer_of(old self, one) }
    }
  }

  ranks_per_tier = @last_rank() + 1
  for index, visitor in booked {
    invariant @has_future_times_of(old self, today)
    invariant every one: Appointment { @has_time_of(old self, one) } and @only_sets_aside(old self)
    invariant if has_unique_ids(booked) {
      every i, one in booked {
        if tiers.get(i) == 0 or not (old self).has_passed(one, today) {
          @by_id.get(one.id) == (old @by_id).get(one.id)
        }
      }
    }

    if tiers[index] == 0 or not @has_passed(visitor, today) { continue }
    edit offer = @by_id.get(visitor.id) else panic("it has a given time")
    offer.rank += tiers[index] * ranks_per_tier
  }
}

pub fn Offers.forget_if_passed(edit self, visitor: Appointment, today: Date) {
  claim @has_future_times_of(old self, today) and @only_sets_aside(old self)
  claim every other: Appointment { other.id == visitor.id or @has_offer_of(old self, other) }

  if @has_passed(visitor, today) { @by_id[visitor.id].replacement = none }
}

// Puts these bars in place of the last writing's. If a changed row's given time is today or
// past, it goes after the others.
pub fn Offers.carry_over(
  edit self,
  booked: [Appointment],
  changes: [Change],
  take bars_by_id: Map<Text, Bars>,
  today: Date,
) {
  claim identical(@told, old @told) and @writing.office == old @writing.office
  claim identical(@writing.export.bars_by_id, old bars_by_id)
  claim every one: Appointment { @has_time_of(old self, one) }
  claim if has_unique_ids(booked) {
    every i, one in booked {
      if changes.get(i) == :same or not (old self).has_passed(one, today) {
        @has_offer_of(old self, one)
      }
    }
  }

  @demote(booked, changes.map(change => change.tier), today)
  @writing.export.bars_by_id = bars_by_id
}

// Whether this visitor may have to move, and can't have the time that they were given.
pub fn Offers.is_broken(self, entry: Entry, months: [Month]) -> Bool {
  entry.verdict() is not :keep
    and @owed_to(entry.appointment, months) is some(given)
    and entry.replacement != given
}

// Whether this visitor keeps their booked time where the last writing said that they couldn't, as
// when someone else has canceled.
pub fn Offers.is_put_back(self, entry: Entry, months: [Month]) -> Bool {
  @was_warned(entry.appointment) and @writing.is_contradicted_by(entry, months)
}
