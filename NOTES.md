# Notes
README.md explains the words that are used here. There are no open questions.

## Rules that must always hold
1. No appointment disappears. Each one is kept, moved or listed as unplaced.
2. Whichever dates are announced, nobody is asked to come during a prayer break or while the office is
   closed, and there are never more visitors at once than staffed counters.
3. Nobody is moved from a booking that still works, unless a round has given it up, which is for good.
   Rule 9 comes before this one.
4. A given time doesn't change when one of the possibilities is announced, even if the wrong one is
   recorded and written first. A visitor who was told `moved` keeps that time for as long as it works,
   unless another is typed for them.
5. A typed time is given exactly as typed, and is then held as firmly as any other, or it's refused with
   nothing changed.
6. A time that a writing called off is never held again, unless an announcement is corrected or
   withdrawn, or it's given afresh.
7. A standby time that's tomorrow or later is never on a day before its booking.
8. The plan that's shown or written is for all that's entered now. The exception is that after the first
   writing, the days that have begun keep the timetables and Eid length under which they were last
   written. So a change to those never stops a booked or given time from working on such a day.
9. A change to other rows of the export, or to its order, never costs a visitor a written time that's
   today or past, and never puts them back at such a booking.
10. After a round, the last notice of every appointment that isn't over says what the plan says. No
    round repeats a visitor's last notice.
11. A round's files are never changed or removed, and never replace another file. After a failure or a
    crash, each notice is in a round's files or still due.
12. There's no schedule.csv and no notices.txt until both dates are confirmed. Then notices.txt has a
    notice, and only one, for every visitor who is moved or unplaced.

## Other rules

### Dates and hours
- Every marked day has to be in a possibility. Unmarking a day so that the announcements fit no month
  withdraws both of them.
- Eid begins the day after the last day, and its length may be 0.
- The other closed days are closed all day, in Ramadan or out of it, and don't change how Eid's days are
  counted. The review gives that reason before any other, unless the booking is given up.
- Opening hours and appointments end by midnight. A year before 1900 is refused, as a Hijri one.
- Today is the date in Saudi Arabia, whatever the computer's time zone, and is read again each minute.
- A change of hours that hasn't been written starts a day later each day, since it's always from
  tomorrow. If the clock is put back, what's entered applies from the day after that date.

### The forms
- Until the first plan has been made, no step can be jumped over.
- A field is saved when it's left, even by Esc or Ctrl-Q, if it can be read. Ctrl-C or a closed terminal
  drops the one that's being typed.
- A break that's outside the opening hours is saved, and going back is allowed, but a restart or a move
  past its form ends at that form, which names it.

### The export
- One row that can't be read, or an id that's used twice, refuses the whole export. Control characters
  in its cells become spaces.
- Every appointment is tested, even one that's past or far from Ramadan.
- One that's no longer there counts as canceled. It gets no notice, and what it was told is remembered.
- One with a new start is a new booking, with no last notice. The next writing forgets the old booking's,
  so one that then returns to its earlier start is new too.
- One whose length alone has changed keeps its held time, if that still works.

### Choosing a time
- Those who must move are placed before those who might. Within each group everyone tries their own
  day, then the day after, the day before, two days after and so on, in the export's order. On a day
  they get the multiple of five minutes that's closest to their booked time, and the later one in a tie.
- A standby time takes a counter as well as its booking, until that's settled. The two may overlap.

### Holding a time
- A given time is held even after its day has passed. From tomorrow on, a new booking of the same
  visitor's that overlaps it comes first, as any new booking that needs its counter does.
- Of two held times that no longer both fit, the one that was written first stays, and then the one
  earlier in the export.
- If someone who had to move now only might, their time on an earlier day no longer works (rule 7), even
  a typed one. The news may come only the night before the booking.
- Once a writing has replaced a time, or listed its visitor as unplaced, that time is forgotten.
- A time that's called off is remembered if an announcement made it needless: since the last writing
  that gave it, a possibility has been ruled out under which the booking still can't stay. It's free for
  others, and is remembered for as long as each writing finds that so. The visitor has it back, if it
  works, while a correction or withdrawal makes such a possibility remain.

### Days that have begun, after the first writing
- The bookings and times that were written come first, whatever the export's order. Then come the
  bookings that are new, have a new start or are longer, in the export's order, and last the given times
  of such rows. A row that the last writing lacked is new. One that's shorter keeps its place, and isn't
  put back.
- Such a booking also must move if it overlaps a time that the same visitor was given for another. If a
  corrected name or contact makes two overlapping visits one visitor's, and one of them is at a given
  time, the corrected row gives way, even if it has been served.
- New hours, more counters or a day that's no longer closed can put back a visitor whose given time has
  passed, unless a round has given their booking up.
- Someone whom it's "too late to put back" stays that way through later writings and changes to the
  dates. If their booking is still ahead, that ends when the day of their given time is entered as closed.
  If the clock is put back, it ends at the next change to the export or the office.
- A given time that only a change to the hours or closed days would bring back comes after all the other
  held times, since someone else may have been served at it. If the last writing kept its visitor's
  booking, and that day is now closed, they get a new time instead. If it gave them a standby time that
  has passed, we take it that they used it.

### Typed times
- A typed time counts as written with the rest of that writing, and no earlier. Typing the time that a
  visitor already holds leaves it as old as it was.
- Someone whose given time no longer works has it back if a typed time frees it, it's tomorrow or later,
  and it fits beside the typed time and all the held ones.
- The field opens empty, and quitting drops what's in it. It stays open if the writing fails before
  changes.csv is replaced.

### The review's warnings
- The given times that no longer work are counted, and not listed. The visitors who can keep a booking
  that the last writing said they couldn't are counted, and listed first.
- An appointment is missing if the last writing had its id and the export doesn't, unless its booking and
  any given time, even a remembered one, are before today.
- Writing is still allowed, and all three warnings fit together at 80 by 24.

### Rounds and notices
- Having had no notice counts as `stands`, and a notice's time counts only by its start. An appointment
  is over if its booking, its time in the plan and its last notice's time are all on days before today.
- A round goes by booked time, and then by the export's order. In its sheet, `stands` has no new time,
  and the `last_` columns are blank for a first notice.
- A later notice says that it replaces the earlier one, and names any time that it withdraws. One that
  gives a time before today, or says that such a booking stands, asks them to contact us if they missed it.
- A visitor whom any writing said must or might move, and who keeps that booking in the end, has a notice
  in notices.txt that says so.
- A booking that's given up counts as "must move", with that reason. If the visitor has no time that
  works, they get one by the usual search. If that's their booked time, the round and notices.txt say that
  it's back on, and the sheets say `moved`.
- Its counter is free for others, except under the possibilities that were ruled out at the time of the
  round. Under those, the counters that a round gives up on a day stay unused if freeing them could cost
  someone a given time: if a booking that they'd let in doesn't fit beside all the given times, or pushes
  out one that has such a time.

### The folder
- The wizard won't start on a folder that another wizard has open, whose plan.json is damaged, or that
  has files with the names that `w` writes but no plan.json. Nor will it if it would overwrite the export.
- Writing while the dates aren't confirmed removes any earlier schedule.csv and notices.txt. So may a
  writing that fails.
- A writing that fails before it has replaced changes.csv gives no times out. But the new times, even a
  typed one, are held if the wizard is killed as it writes, or can't tell whether the file was replaced.
  They're also held at the next start if the folder fails just after plan.json is saved, and stays that
  way until quitting. So write again.
- A round takes the next number for which neither file's name is taken. It counts as told once its text
  is in the folder. If its sheet is then missing, that's written at the next start or the next round,
  unless another file has taken its name. A round that fails may still have made its writing.
- In a folder from a version that didn't record the hours of a writing, the saved hours count as the
  ones last written, if plan.json or changes.csv shows that there was one.
- If an older version didn't record the writing's ids or its export, they're read from changes.csv. If the ids
  can't be, only those who must or might move can count as missing. If the export can't be, the rows that
  were written count as unchanged, apart from those now on another day, and moved ones with a new start.
  The times of those whom it last kept are forgotten, unless a possibility that was ruled out would need
  them.
