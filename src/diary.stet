// How many counters are taken in each minute, under one possibility.
import time { Date }
import ./dates { Month }
import ./office { Office }
import ./slots { Slot }

pub type Diary {
  pub readonly office: Office,
  pub readonly month: Month,
  visitors: Map<(Date, Int), Size> = Map(),
}
  claim every date: Date, minute: Int {
    @taken(date, minute) <= @office.capacity(@month, date, minute)
  }

pub fn Diary.new(office: Office, month: Month) -> Diary {
  claim result.office == office and result.month == month
  claim every date: Date, minute: Int { result.taken(date, minute) == 0 }

  Diary { office, month }
}

pub fn Diary.taken(self, date: Date, minute: Int) -> Size { @visitors.get((date, minute)) else 0 }

pub fn Diary.has_room(self, slot: Slot) -> Bool {
  claim result == every minute in slot.span.start..slot.span.end {
    @taken(slot.date, minute) < @office.capacity(@month, slot.date, minute)
  }

  for minute in slot.span.start..slot.span.end {
    staffed = @office.staffed(@month, slot.date, minute)
    if staffed == 0 or @taken(slot.date, minute) >= staffed { return false }
  }

  true
}

pub fn Diary.book(edit self, slot: Slot) {
  proved require @has_room(slot)
  claim @office == old @office and @month == old @month
  claim every date: Date, minute: Int {
    @taken(date, minute) == (old self).taken(date, minute) + Int(slot.covers(date, minute))
  }

  for at in slot.span.start..slot.span.end {
    invariant every date: Date, minute: Int {
      @taken(date, minute)
        == (old self).taken(date, minute)
          + Int(date == slot.date and slot.span.start <= minute < at)
    }

    @visitors[(slot.date, at)] = @taken(slot.date, at) + 1
  }
}

pub fn Diary.try_booking(edit self, slot: Slot) -> Bool {
  if not @has_room(slot) { return false }
  @book(slot)
  true
}

pub fn Diary.release(edit self, slot: Slot) {
  proved require every minute in slot.span.start..slot.span.end { @taken(slot.date, minute) > 0 }
  claim @office == old @office and @month == old @month
  claim every date: Date, minute: Int {
    @taken(date, minute) == (old self).taken(date, minute) - Int(slot.covers(date, minute))
  }

  for at in slot.span.start..slot.span.end {
    invariant every date: Date, minute: Int {
      @taken(date, minute)
        == (old self).taken(date, minute)
          - Int(date == slot.date and slot.span.start <= minute < at)
    }

    @visitors[(slot.date, at)] = @taken(slot.date, at) - 1
  }
}
