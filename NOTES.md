# Notes

## Rules that must always hold
1. No appointment disappears. Each one is kept, moved or listed as unplaced.
2. Nobody is asked to come during a prayer break, or while the office is closed. Nobody is kept on a
   closed day or given a time on one, whichever dates are announced.
3. There are never more visitors at once than staffed counters.
4. Until the dates are confirmed, a replacement time works whichever dates are announced.
5. Nobody is moved from a time that still works, unless a round has told them `moved` or `unplaced`.
   That booking is given up for good. Rule 15 comes before this one.
6. A replacement time that has been given out doesn't change when one of the possibilities is announced.
   Nor does it if the wrong one of them is recorded and written first.
7. There's no schedule.csv and no notices.txt until both dates are confirmed. Then notices.txt has a
   notice, and only one, for every visitor who is moved or unplaced.
8. The plan that's shown or written is for the dates and closed days that are entered now. So it is
   for the timetables and Eid's length, on every day before the first writing, and after it from
   tomorrow. Today and earlier days keep those under which they were last written.
9. Once files have been written, changing a timetable or Eid's length never stops a booked or given
   time from working if it falls today or earlier.
10. After a round, the last notice of every appointment that isn't over says what the plan says. No
    round repeats a visitor's last notice.
11. A visitor who was told `moved` keeps that time for as long as it works, unless another is typed
    for them.
12. A round's files are never changed or removed, and never replace another file. After a failure or a
    crash, each notice is in a round's files or still due.
13. A typed time is given exactly as typed, or refused with nothing changed.
14. It's then held as firmly as a time that the wizard chose.
15. A change to other rows of the export, or to its order, never costs a visitor a written time that's
    today or past, and never puts them back at such a booking.
16. A time that a writing called off is never held again, unless an announcement is corrected or
    withdrawn, or it's given afresh.
17. A standby time that's tomorrow or later is never on a day before its booking.

## Other rules
- Ramadan has 29 or 30 days. The possibilities are all such pairs of a marked first day and a marked
  last day, and every marked day has to be in one.
- Eid begins the day after the last day, and the office is closed for it. Its length may be 0.
- One timetable serves the whole month, with the same counters all day, so a break has to be entered
  wide enough for every day. The notices give Gregorian dates only.
- The other closed days are closed all day, in Ramadan or out of it, even if they're today or past. The
  review gives that reason before any other, unless the booking is given up. They don't change how Eid's
  days are counted. A year before 1900 is refused there too, as a Hijri one.
- A change of hours that hasn't been written starts a day later each day, since it's always from
  tomorrow. If the clock is put back, what's entered applies from the day after that date.
- Where there are too few counters, those earlier in the appointments file keep their time. Once files
  have been written, that's so only from tomorrow.
- On a day that has begun, the bookings and times that were written come first. Then come the bookings
  that are new, have a new start or are longer, in the file's order, and last the given times of such rows.
  A row that the last writing lacked is new. One that's shorter keeps its place, and isn't put back.
- Such a booking also must move if it overlaps a time that the same visitor was given for another. If a
  corrected name or contact makes two overlapping visits one visitor's, and one of them is at a given
  time, the corrected row gives way, even if it has been served.
- New hours, more counters or a day that's no longer closed can put back a visitor whose given time has
  passed, unless a round has given their booking up.
- Someone who can't be put back stays that way through later writings and changes to the dates. If their
  booking is still ahead, that ends when the day of their given time is entered as closed. If the clock is
  put back, it ends at the next change to the export or the office.
- A replacement is as long as the booking, and is tomorrow or later. One that the wizard chooses starts
  on a multiple of five minutes.
- Those who must move are placed before those who might. Within each group everyone tries their own
  day, then the day after, the day before, two days after and so on, in the order of the file. On a
  day they get the time closest to the one that they booked, and the later one in a tie. So this
  doesn't always find the arrangement that places the most visitors.
- Someone who only might move is never offered an earlier day, since the news may come the night
  before. If they hold such a time from when they had to move, even a typed one, it no longer works, unless
  its day has begun. Their standby time takes a counter as well as their booked time, until it's settled.
- A replacement time counts as given out once it has been written to a file. From then on it's held,
  even after its day has passed, unless the hours, the possible dates or the bookings change so that
  it no longer works or isn't needed. From tomorrow on, a new booking that fits comes before a held time,
  and so does one of the same visitor's that overlaps it.
- A typed time has to work under every remaining possibility, beside the bookings that stay and the
  times that the review shows as held for others, standby ones too. It can't overlap those of the same
  visitor's. The only Ramadan that the wizard knows is the marked one, so later years have ordinary hours.
- It counts as written with the rest of that writing, and no earlier. Typing the time that a visitor
  already holds leaves it as old as it was.
- Someone whose given time no longer works has it back if a typed time frees it, it's tomorrow or later,
  and it fits beside the typed time and all the held ones.
- A typed time doesn't give up the booking. It's held when a writing's outcome is in doubt, and at the
  next start if the folder fails just after plan.json is saved, and stays that way until quitting.
- The field for it opens empty. It stays open if the writing fails before changes.csv is replaced.
  Quitting drops what's in it.
- Until the next writing, the review counts the given times that no longer work, and doesn't list them.
  It also counts the visitors who can keep a time that the last file said they couldn't, and lists those
  first.
- Until then it also counts the appointments whose ids the last writing had and the export lacks. It
  leaves out those whose booked time and any given time, even a remembered standby, are before today.
  They still count as canceled, and writing is allowed. All three warnings fit together at 80 by 24.
- Once a writing keeps a visitor at their booking, any other time that they had is forgotten, even one
  for an earlier start. They still get a final notice.
- The exception is a time that an announcement made needless: since the last writing that gave it, a
  possibility has been ruled out under which the booking still can't stay. It's free for others, but it's
  remembered for as long as each writing finds that so. The visitor has it back, if it works, only while a
  correction or withdrawal makes such a possibility remain.
- Of two held times that no longer both fit, the one that was written first stays, and then the one
  earlier in the file.
- A remembered time that's today or past, and that only a change to the hours or closed days would bring
  back, comes after all the other held times, since someone else may have been served at it. If the last
  file told its visitor to keep their booking, and that day is now closed, they get a new time instead.
  If the last file gave them a standby time that has passed, we take it that they used it.
- Once a file has replaced a held time, or listed its visitor as unplaced, that time is forgotten.
- Appointments with the same name and the same contact, if it isn't blank, are one visitor's. No time
  is proposed that overlaps another of their appointments. A standby time may overlap its own booking.
- A visitor who was listed in a written file as having to move, or perhaps having to, and who keeps
  their time in the end, has a notice in notices.txt that says so.
- A notice is due when its kind, or the start of its time, differs from the appointment's last notice.
  Having had none counts as `stands`. Nothing is due if the booked time, the time in the plan and the
  last notice's time are all on days before today. `w` alone tells nobody.
- A round goes by booked time, and then by the export's order. In its sheet, `stands` has no new time,
  and the `last_` columns are blank for a first notice.
- A later notice says that it replaces the earlier one, and names any time that it withdraws. One that
  gives a time before today, or says that such a booking stands, asks them to contact us if they missed it.
- A booking that's given up counts as "must move", with that reason, and its counter is free for others.
  If the visitor has no time that works, they get one by the usual search. If that's their booked time,
  the round and notices.txt say that it's back on, and the sheets say `moved`.
- The exception is for the possibilities that were ruled out at the time of the round. Under those, the
  counters that it gives up on a day stay unused if freeing them could cost someone a given time: if a
  booking that they'd let in doesn't fit beside all the given times, or pushes out one that has such a time.
- An appointment that's missing from the export gets no notice, and what it was told is remembered. One
  with a new start has no last notice, and the next writing forgets the old booking's. So one that then
  returns to its earlier start is new too.
- A round takes the next number for which neither file's name is taken. It counts as told once its text
  is in the folder. If its sheet is then missing, that's written at the next start or the next round,
  unless another file has taken its name. A round that fails may still have done what `w` does.
- One row that can't be read, or an id that's used twice, refuses the whole appointments file. So does
  a year before 1900, which is taken for a Hijri one. Control characters in its cells become spaces.
- The file is read afresh at each start. Every appointment in it is tested, even one that's past or far
  from Ramadan. One that's no longer in it counts as canceled, and one with a new start as a new booking.
  One whose length alone has changed keeps its held time, if that still works.
- Opening hours and appointments end by midnight. Today is the date in Saudi Arabia, whatever the
  computer's time zone, and is read again each minute and before each writing.
- No plan is made while a break overlaps none of its timetable's opening hours. The break is saved, and
  going back is allowed, but a restart or a move past its form ends at that form, which names it.
- Until the first plan has been made, no step can be jumped over.
- A field of a form is saved when it's left, even by Esc or Ctrl-Q, if it can be read. Ctrl-C or a
  closed terminal drops the one that's being typed.
- Unmarking a day so that the announcements fit no month withdraws both of them.
- Writing while the dates aren't confirmed removes any earlier schedule.csv and notices.txt. So may a
  writing that fails.
- A writing that fails before it has replaced changes.csv gives no times out. If the wizard is killed
  as it writes, or can't tell whether the file was replaced, the new times are held, so write again.
- In a folder from a version that didn't record the hours of a writing, the saved hours count as the
  ones last written, if plan.json or changes.csv shows that there was one. The ids of that writing are
  read from changes.csv. If it can't be read, only those who must or might move can count as missing.
- In a folder from a version that didn't record the export, that's read from changes.csv too. If it can't
  be, the rows that were written count as unchanged, apart from those now on another day, and moved ones
  with a new start. The times of those whom it last kept are forgotten, unless a possibility that was ruled
  out would need them.
- The wizard won't start on a folder that another wizard has open, whose plan.json is damaged, or that
  has files with the names that `w` writes but no plan.json. Nor will it if it would overwrite the
  appointments file.
