// The replacement times that have been given out, and that visitors may be counting on. Each of
// these three words says more of a time than the one before:
// - It's *given* from when a writing has it, until a later one replaces it or calls it off.
// - It's *owed* under some possibilities if it's given, and isn't just remembered for others, which
//   an announcement has ruled out.
// - It's *held* in a plan if it's owed, and the plan has it. If the plan doesn't, though the
//   visitor needs a time, it's *broken*.
import json { Json }
import time { Date }
import ./appointments { Appointment, has_unique_ids }
import ./dates { Month }
import ./plan { Entry, Plan }
import ./slots { Slot, Span }

pub data Offer {
  booked: Slot,
  replacement: Slot?,
  // Of two times that can't both be held, the one with the lower rank is. A writing ranks its new
  // times behind all the earlier ones, and only `demote` changes that order.
  rank: Int = 0,
  // If an announcement has made the time needless, it's owed again only once one of these months is
  // possible.
  waits_for: List<Month> = [],
}

pub Offer is Json { rank as "edition" }

pub type Offers { pub readonly by_id: Map<Text, Offer> }

pub fn Offers.new(take by_id: Map<Text, Offer> = Map()) -> Offers { Offers { by_id } }

// An offer lapses if the appointment has since been booked for another time. If only its length has
// changed, the visitor still comes when they were told to.
pub fn Offers.find(self, appointment: Appointment) -> Offer? {
  offer = try @by_id.get(appointment.id)
  booked = appointment.booked
  if not offer.booked.starts_with(booked) { return none }

  replacement = offer.replacement.map(slot => with_length(slot, booked.span.minutes()))
  Offer { ..offer, booked, replacement }
}

// A time that would run past midnight keeps its old length, for which no plan will hold it.
fn with_length(slot: Slot, minutes: Int) -> Slot {
  Slot { ..slot, span: Span.lasting(slot.span.start, minutes) else slot.span }
}

pub fn Offers.given_to(self, appointment: Appointment) -> Slot? {
  (try @find(appointment)).replacement
}

// The given time, unless it's only remembered for possibilities other than these.
pub fn Offers.owed_to(self, appointment: Appointment, months: [Month]) -> Slot? {
  offer = try @find(appointment)
  is_owed = offer.waits_for.is_empty() or offer.waits_for.any(month => months.has(month))
  if is_owed { offer.replacement } else { none }
}

// Whether this entry has a time that was given out, and not just one that's proposed. `months` are
// the entry's possibilities.
pub fn Offers.is_held(self, entry: Entry, months: [Month]) -> Bool {
  entry.replacement is not none and entry.replacement == @owed_to(entry.appointment, months)
}

// Whether any plan that was given out said that this appointment must or might move.
pub fn Offers.was_warned(self, appointment: Appointment) -> Bool { @find(appointment) is not none }

pub fn Offers.rank_of(self, appointment: Appointment) -> Int { @find(appointment)?.rank else 0 }

// Whether this entry has the time that it was given, at this rank or a lower one.
pub spec fn Offers.holds_since(self, entry: Entry, months: [Month], rank: Int) -> Bool {
  @is_held(entry, months) and @rank_of(entry.appointment) <= rank
}

// Whether it has a given time that counts while this month is possible.
pub spec fn Offers.is_owed_under(self, appointment: Appointment, month: Month) -> Bool {
  @find(appointment) is some(offer)
    and offer.replacement is not none
    and (offer.waits_for.is_empty() or offer.waits_for.has(month))
}

// Whether these offers give this entry's time, or its lack of one, whatever is announced.
pub spec fn Offers.gives(self, entry: Entry) -> Bool {
  @find(entry.appointment) is some(offer)
    and offer.replacement == entry.replacement
    and offer.waits_for.is_empty()
}

// Whether these offers say just what this plan does of everyone who must or might move.
pub spec fn Offers.has_recorded(self, made: Plan) -> Bool {
  every entry in made.entries { entry.verdict() is :keep or @gives(entry) }
}

// Whether any time is as old as it was in `earlier`, if this entry has no news for its visitor, and
// is otherwise newer than all of those.
pub spec fn Offers.follows(self, earlier: Offers, entry: Entry, months: [Month]) -> Bool {
  visitor = entry.appointment
  if entry.verdict() is :keep or earlier.is_held(entry, months) {
    @was_warned(visitor) == earlier.was_warned(visitor)
      and @rank_of(visitor) == earlier.rank_of(visitor)
      and (@given_to(visitor) is none or @given_to(visitor) == earlier.given_to(visitor))
  } else {
    every other: Appointment { earlier.rank_of(other) < @rank_of(visitor) }
  }
}

pub spec fn Offers.differs_only_for(self, earlier: Offers, visitor: Appointment) -> Bool {
  every other: Appointment {
    other.id == visitor.id or @find(other) == earlier.find(other)
  }
}

pub fn Offers.give(edit self, entry: Entry, months: [Month], rank: Int) {
  proved require entry.replacement is not some(slot)
    or slot.span.minutes() == entry.appointment.booked.span.minutes()
  claim @differs_only_for(old self, entry.appointment) and @gives(entry)
  claim @rank_of(entry.appointment)
    == if (old self).is_held(entry, months) { (old self).rank_of(entry.appointment) } else { rank }

  visitor = entry.appointment
  @by_id[visitor.id] = Offer {
    booked: visitor.booked,
    replacement: entry.replacement,
    rank: if @is_held(entry, months) { @rank_of(visitor) } else { rank },
  }
}

// From now on, this visitor is owed their time only while one of these months is possible.
pub fn Offers.remember_for(edit self, visitor: Appointment, take months: List<Month>) {
  claim @differs_only_for(old self, visitor)
  claim @find(visitor)
    == (old self).find(visitor).map(offer => Offer { ..offer, waits_for: old months })

  edit offer = @by_id.get(visitor.id) else panic("it has a given time")
  offer.waits_for = months
}

// Forgets any time that this visitor has, even for an earlier start, but not that they were warned.
pub fn Offers.forget(edit self, visitor: Appointment) {
  claim @differs_only_for(old self, visitor)
  claim @find(visitor)
    == (old self).find(visitor).map(offer => Offer { ..offer, replacement: none })
  claim every today: Date {
    if (old self).has_passed(visitor, today) { @has_future_times_of(old self, today) }
  }

  if edit @by_id.get(visitor.id) is some(offer) { offer.replacement = none }
}

// The last day on which its visitor may come.
pub fn Offers.last_day_of(self, appointment: Appointment) -> Date {
  last_day(appointment.booked, @given_to(appointment))
}

pub fn last_day(booked: Slot, given: Slot?) -> Date { max(booked.date, (given else booked).date) }

pub fn Offers.last_rank(self) -> Int {
  claim result >= 0 and every appointment: Appointment { @rank_of(appointment) <= result }

  var last = 0
  for _, offer in @by_id {
    invariant last >= 0 and every id, seen in @by_id { _rest.has(id) or seen.rank <= last }

    last = max(last, offer.rank)
  }

  last
}

// Whether this appointment's given time is today or earlier.
pub fn Offers.has_passed(self, appointment: Appointment, today: Date) -> Bool {
  @given_to(appointment) is some(slot) and slot.date <= today
}

// Whether these offers differ from `earlier` only in times that are today or past.
pub spec fn Offers.has_future_times_of(self, earlier: Offers, today: Date) -> Bool {
  every id: Text {
    @by_id.get(id) == earlier.by_id.get(id)
      or (earlier.by_id.get(id)?.replacement is some(slot)
        and slot.date <= today
        and (@by_id.get(id)?.replacement is not some(kept) or kept == slot))
  }
}

// Whether these offers differ from `earlier` only in that some times are gone, or count as newer.
pub spec fn Offers.only_sets_aside(self, earlier: Offers) -> Bool {
  every appointment: Appointment {
    @given_to(appointment) is none
      or (@has_time_of(earlier, appointment)
        and @rank_of(appointment) >= earlier.rank_of(appointment))
  }
}

pub spec fn Offers.has_time_of(self, earlier: Offers, appointment: Appointment) -> Bool {
  @given_to(appointment) == earlier.given_to(appointment)
    and @find(appointment)?.waits_for == earlier.find(appointment)?.waits_for
}

pub spec fn Offers.has_offer_of(self, earlier: Offers, appointment: Appointment) -> Bool {
  @has_time_of(earlier, appointment) and @rank_of(appointment) == earlier.rank_of(appointment)
}

// Whether this entry has its given time, or that isn't today or past.
pub fn Offers.is_undisturbed(self, entry: Entry, today: Date) -> Bool {
  not @has_passed(entry.appointment, today) or entry.replacement == @given_to(entry.appointment)
}

// Puts each of these appointments' times behind all those of a lower tier, if it's today or past.
// Every other time is in tier 0, and the times within a tier keep their order.
pub fn Offers.demote(edit self, booked: [Appointment], tiers: [Size], today: Date) {
  claim @has_future_times_of(old self, today)
  claim every one: Appointment { @has_time_of(old self, one) } and @only_sets_aside(old self)
  claim if has_unique_ids(booked) {
    every i, one in booked {
      if tiers.get(i) == 0 or not (old self).has_passed(one, today) { @has_offer_of(old self, one) }
    }
  }

  ranks_per_tier = @last_rank() + 1
  for index, visitor in booked {
    invariant @has_future_times_of(old self, today)
    invariant every one: Appointment { @has_time_of(old self, one) } and @only_sets_aside(old self)
    invariant if has_unique_ids(booked) {
      every i, one in booked {
        if tiers.get(i) == 0 or not (old self).has_passed(one, today) {
          @by_id.get(one.id) == (old @by_id).get(one.id)
        }
      }
    }

    if tiers[index] == 0 or not @has_passed(visitor, today) { continue }
    edit offer = @by_id.get(visitor.id) else panic("it has a given time")
    offer.rank += tiers[index] * ranks_per_tier
  }
}

// Whether this visitor may have to move, and can't have the time that they were given.
pub fn Offers.is_broken(self, entry: Entry, months: [Month]) -> Bool {
  entry.verdict() is not :keep
    and @owed_to(entry.appointment, months) is some(given)
    and entry.replacement != given
}
