// Which appointments can stay under each possibility, and where the others go. Only this module can
// change a plan, so whatever proposes the new times can't break its rules.
part proofs/plan

import time { Date }
import ./appointments { Appointment }
import ./dates { Month }
import ./diary { Diary }
import ./office { Obstacle, Office, staffed_means_open }
import ./slots { Slot }
import ./told { Told }

// A booking is given up once a round has told its visitor that it must move. Its counter is then
// free for others, except under the months for which reserve.stet has held it back.
pub data Standing { is_given_up: Bool = false, reserved_under: List<Month> = [] }

pub fn Standing.wants_counter(self, month: Month) -> Bool {
  not @is_given_up or @reserved_under.has(month)
}

// Why a booking can't have a counter, even if the file's order leaves it one. begun.stet decides
// that. It goes by whether the booking's day is in Ramadan, so that it holds for dates that are
// marked later.
pub data Bars { in_ramadan: Obstacle? = none, otherwise: Obstacle? = none }

pub fn Bars.under(self, month: Month, day: Date) -> Obstacle? {
  if month.has(day) { @in_ramadan } else { @otherwise }
}

pub fn Bars.set(edit self, month: Month, day: Date, reason: Obstacle?) {
  if month.has(day) { @in_ramadan = reason } else { @otherwise = reason }
}

pub fn bars_on(appointment: Appointment, bars_by_id: Map<Text, Bars>) -> Bars {
  bars_by_id.get(appointment.id) else Bars {}
}

// A possibility is known by its position in the plan's `months`. For each one, `stays` says whether
// the booking has a counter. If it has, and isn't given up, the visitor keeps that time. There's
// one `replacement` for all the possibilities where they don't.
pub data Entry {
  appointment: Appointment,
  stays: List<Bool>,
  replacement: Slot? = none,
  standing: Standing = Standing {},
  bars: Bars = Bars {},
}

pub spec fn Entry.may_have_counter(self, month: Month) -> Bool {
  @standing.wants_counter(month) and @bars.under(month, @appointment.booked.date) is none
}

pub spec fn Entry.is_same_booking(self, other: Entry) -> Bool {
  @appointment == other.appointment and @standing == other.standing and @bars == other.bars
}

pub fn Entry.keeps(self, possibility: Size) -> Bool {
  @stays[possibility] and not @standing.is_given_up
}

pub type Verdict = keep | might_move | must_move

pub fn Entry.verdict(self) -> Verdict {
  claim (result is :keep) == every stays in @stays { stays and not @standing.is_given_up }
  claim (result is :must_move)
    == (@stays.size > 0 and every stays in @stays { not stays or @standing.is_given_up })

  if @standing.is_given_up and @stays.has(true) { return :must_move }
  if not @stays.has(false) { :keep } else if @stays.has(true) { :might_move } else { :must_move }
}

// Someone who only might move may not know until the night before, when an earlier day would have
// gone. Once that day has begun, we take it that they came.
pub fn Entry.is_too_early(self, slot: Slot, today: Date) -> Bool {
  @verdict() is :might_move and today < slot.date < @appointment.booked.date
}

pub type Outcome = kept | moved(Slot) | unplaced

pub fn Entry.outcome(self, possibility: Size) -> Outcome {
  if @keeps(possibility) { return :kept }
  if @replacement is some(slot) { :moved(slot) } else { :unplaced }
}

// When the visitor comes under this possibility, or none if they're unplaced.
pub fn Entry.visit(self, possibility: Size) -> Slot? {
  match @outcome(possibility) {
    :kept => @appointment.booked
    :moved(slot) => slot
    :unplaced => none
  }
}

pub spec fn Entry.is_offered_at(self, date: Date, minute: Int) -> Bool {
  @replacement is some(slot) and slot.covers(date, minute)
}

pub spec fn Entry.stays_at(self, possibility: Int, date: Date, minute: Int) -> Bool {
  @stays.get(possibility) == true and @appointment.booked.covers(date, minute)
}

pub type Plan {
  pub readonly office: Office,
  pub readonly months: List<Month>,
  pub readonly entries: List<Entry>,
  diaries: List<Diary>,
}
  claim @diaries.size == @months.size
  claim every entry in @entries { entry.stays.size == @months.size }
  claim every possibility, diary in @diaries {
    diary.office == @office and diary.month == @months[possibility]
  }
  // A replacement takes a counter under every possibility, even those where it isn't needed.
  claim every possibility, diary in @diaries {
    every date: Date, minute: Int {
      diary.taken(date, minute)
        == @entries.count(entry => entry.stays_at(possibility, date, minute))
          + @entries.count(entry => entry.is_offered_at(date, minute))
    }
  }
  claim every entry in @entries {
    if entry.replacement is some(slot) {
      slot.span.minutes() == entry.appointment.booked.span.minutes()
    }
  }

// Whether a counter is free all through `slot`, once those of `earlier` that stay have theirs.
spec fn has_counter(
  office: Office,
  month: Month,
  possibility: Int,
  earlier: [Entry],
  slot: Slot,
) -> Bool {
  every minute in slot.span.start..slot.span.end {
    earlier.count(entry => entry.stays_at(possibility, slot.date, minute))
      < office.capacity(month, slot.date, minute)
  }
}

// Whether each booking that may have a counter has one just where the office is open for it, and
// those earlier in the list have left it one.
pub spec fn Plan.is_first_come(self) -> Bool {
  opaque

  every i, entry in @entries {
    every possibility, month in @months {
      if entry.may_have_counter(month) {
        entry.stays[possibility]
          == has_counter(@office, month, possibility, @entries[..i], entry.appointment.booked)
      } else {
        not entry.stays[possibility]
      }
    }
  }
}

// Tests each appointment against each possibility. Where there are too few counters, those that
// come first in the list keep their time.
pub fn Plan.new(
  office: Office,
  months: [Month],
  appointments: [Appointment],
  told: Told = Told.new(),
  bars_by_id: Map<Text, Bars> = Map(),
) -> Plan {
  claim result.office == office and result.months == months

  // No appointment disappears.
  claim result.entries.size == appointments.size
  claim every i, entry in result.entries {
    entry.appointment == appointments[i]
      and entry.replacement is none
      and entry.standing == told.standing(entry.appointment)
      and entry.bars == bars_on(entry.appointment, bars_by_id)
  }

  // An appointment loses its time only if it's given up or barred, the office is closed, or the
  // counters are all taken.
  claim every i, entry in result.entries {
    every possibility, month in months {
      if entry.may_have_counter(month) {
        entry.stays[possibility]
          == has_counter(office, month, possibility, result.entries[..i], entry.appointment.booked)
      } else {
        not entry.stays[possibility]
      }
    }
  }

  claim result.is_first_come()

  diaries = months.map(month => Diary.new(office, month))
  var plan = Plan { office, months: copy months, entries: [], diaries }
  for appointment in appointments {
    plan.add(appointment, told.standing(appointment), bars_on(appointment, bars_by_id))
  }

  plan
}

fn Plan.add(edit self, appointment: Appointment, standing: Standing, bars: Bars) {
  proved require every entry in @entries { entry.replacement is none }
  claim @office == old @office and @months == old @months
  claim @entries.size == old @entries.size + 1 and @entries[..old @entries.size] == old @entries
  claim @entries[old @entries.size].appointment == appointment
    and @entries[old @entries.size].replacement is none
    and @entries[old @entries.size].standing == standing
    and @entries[old @entries.size].bars == bars
  claim every possibility, month in @months {
    if @entries[old @entries.size].may_have_counter(month) {
      @entries[old @entries.size].stays[possibility]
        == has_counter(@office, month, possibility, old @entries, appointment.booked)
    } else {
      not @entries[old @entries.size].stays[possibility]
    }
  }

  // There are no replacements yet, so the diaries have only the bookings that stay.
  prove every possibility, diary in @diaries {
    every minute: Int {
      diary.taken(appointment.booked.date, minute)
        == @entries.count(entry => entry.stays_at(possibility, appointment.booked.date, minute))
    }
  }

  stays = @diaries.map(diary => {
    standing.wants_counter(diary.month)
      and bars.under(diary.month, appointment.booked.date) is none
      and diary.has_room(appointment.booked)
  })

  for possibility in 0..@diaries.size {
    if stays[possibility] { @diaries[possibility].book(appointment.booked) }
  }

  @entries.push(Entry { appointment, stays, standing, bars })
}

// The same bookings under other possibilities, with no replacement times.
pub fn Plan.under(self, months: [Month]) -> Plan {
  claim result.office == @office and result.months == months and result.is_first_come()
  claim result.entries.size == @entries.size
  claim every i, entry in result.entries { entry.is_same_booking(@entries[i]) }

  var other = Plan.new(@office, months, [])
  for entry in @entries { other.add(entry.appointment, entry.standing, entry.bars) }
  other
}

// Whether this month is a possibility under which the appointment at `index` can't keep its time.
pub spec fn Plan.moves(self, index: Int, month: Month) -> Bool {
  0 <= index < @entries.size and any possibility in 0..@months.size {
    @months[possibility] == month and not @entries[index].keeps(possibility)
  }
}

pub fn Plan.months_that_move(self, index: Size) -> List<Month> {
  require index < @entries.size
  claim every month: Month { result.has(month) == @moves(index, month) }

  var found = List<Month>()
  for possibility, month in @months {
    invariant every other: Month {
      found.has(other)
        == any at in 0..possibility { @months[at] == other and not @entries[index].keeps(at) }
    }

    if not @entries[index].keeps(possibility) { found.push(month) }
  }

  found
}

pub spec fn Plan.has_unique_ids(self) -> Bool {
  every i in 0..@entries.size, j in 0..i {
    @entries[i].appointment.id != @entries[j].appointment.id
  }
}

// Whether two plans differ only in their replacement times.
pub spec fn Plan.has_verdicts_of(self, other: Plan) -> Bool {
  @office == other.office
    and @months == other.months
    and @entries.size == other.entries.size
    and every i, entry in @entries {
      entry.appointment == other.entries[i].appointment
        and entry.stays == other.entries[i].stays
        and entry.standing == other.entries[i].standing
        and entry.bars == other.entries[i].bars
    }
}

// Whether this plan is `earlier`, with perhaps some more replacement times.
pub spec fn Plan.adds_to(self, earlier: Plan) -> Bool {
  @has_verdicts_of(earlier) and every i, entry in earlier.entries {
    entry.replacement is none or @entries[i].replacement == entry.replacement
  }
}

// Whether a counter is free all through `slot`, under every possibility.
pub spec fn Plan.is_free(self, slot: Slot) -> Bool {
  opaque

  every possibility, month in @months {
    every minute in slot.span.start..slot.span.end {
      @entries.count(entry => entry.stays_at(possibility, slot.date, minute))
          + @entries.count(entry => entry.is_offered_at(slot.date, minute))
        < @office.capacity(month, slot.date, minute)
    }
  }
}

pub fn Plan.has_room(self, slot: Slot) -> Bool {
  claim result == @is_free(slot)

  @diaries.all(diary => diary.has_room(slot))
}

pub fn Plan.spare_counters(self, possibility: Size, date: Date, minute: Int) -> Int {
  @office.staffed(@months[possibility], date, minute) - @diaries[possibility].taken(date, minute)
}

// Gives an appointment a replacement time, if it has none yet, and that time has room for all of
// it.
pub fn Plan.try_replacement(edit self, index: Size, slot: Slot) -> Bool {
  require index < @entries.size
  claim @office == old @office and @months == old @months
  claim @entries
    == if result {
      (old @entries).with_item_at(index, Entry { ..old @entries[index], replacement: slot })
    } else {
      old @entries
    }

  claim result
    == (old @entries[index].replacement is none
      and slot.span.minutes() == old @entries[index].appointment.booked.span.minutes()
      and (old self).is_free(slot))

  if @entries[index].replacement is not none { return false }
  if slot.span.minutes() != @entries[index].appointment.booked.span.minutes() { return false }
  if not @has_room(slot) { return false }

  for possibility in 0..@diaries.size { @diaries[possibility].book(slot) }
  @entries[index].replacement = slot
  true
}

// Takes away any replacement time that an appointment has, and frees its counter.
pub fn Plan.withdraw(edit self, index: Size) {
  require index < @entries.size
  claim @office == old @office and @months == old @months
  claim @entries
    == (old @entries).with_item_at(index, Entry { ..old @entries[index], replacement: none })

  slot = @entries[index].replacement else return
  for possibility in 0..@diaries.size { @diaries[possibility].release(slot) }
  @entries[index].replacement = none
}

// Why the appointment can't keep its time under this possibility, or none if it can.
pub fn Plan.obstacle(self, entry: Entry, possibility: Size) -> Obstacle? {
  if entry.standing.is_given_up { return :given_up }
  if entry.stays[possibility] { return none }

  booked = entry.appointment.booked
  reason = @why_no_room(booked, possibility)
  if reason is :counters_full {
    entry.bars.under(@months[possibility], booked.date) else reason
  } else {
    reason
  }
}

// Why nobody else can be given this time under this possibility, or none if they can.
pub fn Plan.obstacle_to(self, slot: Slot, possibility: Size) -> Obstacle? {
  if @diaries[possibility].has_room(slot) { none } else { @why_no_room(slot, possibility) }
}

fn Plan.why_no_room(self, slot: Slot, possibility: Size) -> Obstacle {
  for minute in slot.span.start..slot.span.end {
    if @office.closure(@months[possibility], slot.date, minute) is some(reason) { return reason }
  }

  :counters_full
}

// The rules that visitors rely on. They hold for every plan, under each of its possibilities.

pub proof fn counters_are_never_exceeded(plan: Plan, possibility: Size, date: Date, minute: Int) {
  require possibility < plan.months.size
  claim plan.entries.count(
    entry => entry.visit(possibility) is some(slot) and slot.covers(date, minute)
  ) <= plan.office.capacity(plan.months[possibility], date, minute)
}

pub proof fn nobody_finds_the_office_closed(plan: Plan, index: Size, possibility: Size) {
  require index < plan.entries.size, possibility < plan.months.size
  claim if plan.entries[index].visit(possibility) is some(slot) {
    plan.office.is_open_for(plan.months[possibility], slot)
  }

  if plan.entries[index].visit(possibility) is some(slot) {
    held_means_open(plan, index, possibility, slot)
  }
}

// This includes the possibilities under which the visitor could also have stayed.
pub proof fn a_replacement_works_whatever_is_announced(plan: Plan, index: Size, possibility: Size) {
  require index < plan.entries.size, possibility < plan.months.size
  claim if plan.entries[index].replacement is some(slot) {
    plan.office.is_open_for(plan.months[possibility], slot)
  }

  claim every date: Date, minute: Int {
    plan.entries.count(
      entry => entry.stays_at(possibility, date, minute) or entry.is_offered_at(date, minute)
    ) <= plan.office.capacity(plan.months[possibility], date, minute)
  }

  if plan.entries[index].replacement is some(slot) {
    held_means_open(plan, index, possibility, slot)
  }
}
