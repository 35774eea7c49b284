# Reviews

## 7 January 2027, a second look after rounds and typed times
I looked where the review below didn't, mainly at exports that change after a booking's day. Its three
bugs were still open. I also killed the built program at each sync, rename and removal of a round and of
a typed time, and no notice was lost or repeated. Folders from five older commits kept their times. I
tried 22 odd CSV files, odd folder names, huge settings, and Tab and pasting in the forms, with no panic.
A million appointments took 27 seconds a round and 10 to reopen. With a reach of 365 days, a round of
100,000 took under 40 seconds, whether they had 240 different lengths or all had the same visitor.

The cases use the README's dates and the hours that the wizard starts with. Unless they say otherwise,
appointments last 30 minutes and have no contact. Each case begins on 7 January.

### Bugs, worst first
All three have been fixed since.
1. **A visitor loses a future time, and is "kept" at a booking that has already gone.** Book A1, A2 and
   A3 for 15 February at 11:00, and type `2027-02-18 13:00` for A3. On 16 February, start with an export
   that has dropped A1, as a no-show or as served. A3 should still have 18 February: a given time is held
   until it "isn't needed" (and rule 14), and yesterday's booking isn't "a time that still works" (rule
   5). The review showed "as booked after all", and counted one move as off. No notice was due, `t` was
   refused, and `w` took 18 February out of changes.csv. In the end schedule.csv had A3 as kept on
   15 February, and notices.txt said that it "stands as booked". So A3 has no appointment, and isn't
   listed as unplaced. NOTES.md's first open question puts a caller back if the booking "works again",
   but nobody can come to this one.
2. **A round gives a standby time that's over before the announcement can come.** Book A1, A2 and A3 for
   9 March at 11:00, and press `w`. A3 must move, and gets 8 March at 11:00. On 10 January cancel A1, so
   that A3 only might move, and issue round 1. A3 should be told a time that they can use, such as
   15 March at 11:00, which they get without the `w`. NOTES.md says that such a visitor "is never offered
   an earlier day, since the news may come the night before". The round said "we'll write again. Your
   standby time is Monday 8 March 2027 at 11:00". That's needed only if 8 March is the last day, which is
   known that evening. On 8 March, announce 8 February and 8 March. Round 2 said that A3 "has moved to"
   11:00 that day, and schedule.csv had them as moved, not unplaced. The review gave no warning then.
   Announcing on 9 March did the same, and added "If you missed it". README.md says that a written time
   is held without the limit on earlier days, but here the visitor is told to wait until it has passed.
3. **A visitor who has been served is moved, when the export changes for a day that's past.** Book A1, A2
   and A3 for 15 February at 11:00, and press `w`, which keeps A1 and A2. On 17 February, start with the
   same three rows reversed. A1 should still be kept, since that day is over, and README.md warns of
   moving those who have come only for a first plan. A1 was given 18 February at 11:00, and a round told
   them so. Dropping a no-show did it too, by letting in a longer booking. Rounds don't prevent it. Book
   A1 and A2 for 15 February at 08:00, and issue a round, which moves both to 10:00. On 17 February, add
   a walk-in for 15 February at 10:20. Round 2 told A2 that their time of two days before "is withdrawn",
   and moved them to 18 February. NOTES.md does say that past appointments are tested, in the file's
   order, but the owner has asked for served visitors to be left alone.

### For the owner to decide
- **A corrected contact gets no notice.** After round 1, I changed A1's name and phone number in the
  export. Nothing was due, though the only notice went to the old number.
- **Some who were turned away are never told.** A1 was booked for 7 March at 11:00, and that day was
  entered as closed on 14 March. The reach had passed, so A1 was unplaced, and no notice was due.
- **A distant typed time gets no replacement near it.** A1, booked for 15 February at 08:00, was told
  28 March. On 20 March that day was closed, and A1 was told `unplaced`, though the rest of that week was
  empty.
- **Visitors who were told `moved` lose their times to others' changes.** Of eight who were moved from
  15 February at 08:00, lengthening the first to 120 minutes moved three others again, where moving that
  one would do. A canceled booking that's reinstated takes its time back from whoever was told it since.
  Opening at 09:00 cost someone 8 February at 10:00, by letting in a 09:45 booking that had a standby.
- **An older plan.json is believed without warning.** Round 2 moved A1 to 17 February, and I restored
  plan.json from before it. With round-2.txt still there, the review had the withdrawn time as held, and
  nothing due. Replacing the folder with a copy while a wizard is open also gets past the lock, and that
  wizard's next `w` undid a second one's typed time and its record of a round.
- **Nothing says that a writing was cut short** (NOTES.md's second open question). Killed just after
  plan.json was saved, the wizard reopened with 11:00 as held and no warning, while changes.csv still
  gave 10:00 and the old final files were in place. Notices were due, and writing again put it right.
- **A rehearsal in the real folder is real.** A round issued under `--today 2027-02-07`, after a made-up
  announcement, left a booking given up and its notice no longer due. README.md doesn't say to use a copy.
- **Pressing `f` twice on the announced day in step 1 withdraws both announcements,** with no message.
  The calendar opens on the earliest first day. Someone who was told `stands` was then due `might move`.
- **Evening hours by the 12-hour clock are accepted.** With `10:00-15:00, 9:00-11:30`, a visitor was
  offered 09:00 in the morning. Periods that overlap could be refused.
- **A caller can't be looked up.** The review has no search and shows no contact. At 80 columns it cuts
  ids to 13 characters and long names to 20, so different callers' rows can look the same.

## 7 January 2027, after rounds and typed times
I read the code and its claims, and drove the built program on an 80 by 24 terminal. I tried typed
times that were odd, pasted, repeated or far off, and followed others through rounds, closed days, new
hours, cancellations, rebookings, a withdrawn announcement, failed writes and restarts. I also tried
long and Arabic names, broken exports, a cut plan.json, links, two wizards, a closed terminal, resizing
and 7,000 random keys, with no panic. Among 100,000 appointments with a reach of 365 days, a typed time
took 9 seconds and a round 7.

The cases use the README's dates and the hours that the wizard starts with. Appointments last 30
minutes and have no contact, and each case begins on 7 January.

### Bugs, worst first
All three have been fixed since.
1. **A future booking is moved to a past day, by a move that was called off.** Book E1 for 8 March at
   10:00. Close `2027-03-07 to 2027-03-08` and press `w`, which gives 4 March at 10:00. Clear the closed
   days and press `w`, so changes.csv says `keep`. On 6 March, change the Ramadan hours to 11:00-15:00.
   E1 should get 8 March at 11:00, as it does without the first writing: NOTES.md holds a time only
   until it "isn't needed", and a new one is tomorrow or later. The review showed "Thu 4 Mar 10:00 held"
   with no warning, and the round said that 8 March "has moved to Thursday 4 March… If you missed it,
   please contact us". So the visitor has no appointment, and isn't listed as unplaced. NOTES.md lets a
   past standby come back, but here the booking is still ahead, and the move was off before its day.
   A typed time does it too. Book A1, A2 and A3 for 15 February at 11:00, and type `2027-01-20 09:00` for
   A3. On 10 January cancel A1 and press `w`, which keeps A3. On 1 February cut the Ramadan counters to 1.
   A3 was moved to 20 January.
2. **A standby time that a round withdrew takes the place of a visitor who was told `moved`.** Book S1
   for 9 March at 11:00, K1 and K2 for 15 March at 11:00, and A1 for 15 February at 08:00. Round 1 gives
   S1 the standby 15 March at 11:00. On 8 February announce 9 February, and type `2027-03-15 11:00` for
   A1. Round 2 moves A1 there, and tells S1 that its booking stands and that time "is withdrawn". On
   1 March enter `2027-03-09` as closed. A1 should keep its time (rule 11), and S1 get another: nothing
   has changed on 15 March, and NOTES.md gives a standby back "if the announcement is corrected or
   withdrawn", which it wasn't. The wizard showed the time as "held" for S1, and counted A1's as one that
   no longer works. Round 3 told A1 that it's withdrawn, and "we have no other time for you yet".
3. **A booking that returns to an earlier start gets its old time back, over someone who was told it.**
   Book A1 for 15 February at 08:00, and issue a round, which gives 10:00. In the export move A1 to
   16 February at 11:00, and add B1 and B2 for 15 February at 08:00. Round 2 moves both to 10:00. Put A1
   back to 15 February at 08:00. The ticket and NOTES.md say that it's a new booking, so it should get
   10:30, as it does if its other start was 16 February at 08:00. It had 10:00 as "held", the review
   counted one time that no longer works, and round 3 withdrew B2's. The old time can be past, too. Type
   `2027-01-12 09:00` for A1, press `w` on 10 January with A1 at 16 February 11:00, and put it back on
   20 January. With no warning, the new booking was "moved" to 12 January.

### For the owner to decide
- **A typed time can be lost with no notice due,** though the caller has heard it on the phone. Round 1
  moved A1 to 15 February at 10:00, `2027-02-17 13:00` was typed, and that day was then closed. A1 went
  back to 10:00 and nothing was due. The review counted one lost time, but nothing says whose. A typed
  time is also lost to an older standby if the announcement that freed it is withdrawn.
- **A caller is put back even after their typed time has passed** (NOTES.md's first open question). A3
  was given 20 January, as in bug 1, with no round. A cancellation on 25 January had A3 expected on
  15 February again. The review warned, and no notice was due.
- **A slip in the year is accepted.** `2028-02-07 08:00` was given, though that's in the next Ramadan.
  The year is shown once, and then the review has "Mon 7 Feb 08:00 held".
- **A typed time that isn't given can still remove schedule.csv and notices.txt.** That happened when
  changes.csv couldn't be replaced. The wizard said only "Not written". The next writing restored them.
- **The sheets put a `'` before some ids and phone numbers,** as in `'E1`, `'0501234567` and
  `'+966501234567`. That stops a spreadsheet from changing them, but a program that sends the notices
  from round-1.csv has to take it off, and README.md doesn't say so.

## 7 January 2027
I read the code and its claims, and drove the built program on an 80 by 24 terminal. I tried
cancellations, reordered and changed exports, slips and withdrawals, six possibilities, leaving a
form in each way, failed writes, a damaged plan.json, two wizards, a closed terminal, a pipe, links,
the wizard's own files as input, odd names and dates, and midnight (on a simulated clock). 100,000
appointments with a reach of 365 days took up to 6 seconds a plan, and a million with a reach of 7
took 8.

The cases use the README's dates and the hours that the wizard starts with.

### Bugs, worst first
All six have been fixed since.
1. **A move that was given out is called off with no warning.** Book A1, A2 and A3 for 30 minutes on
   15 February at 11:00, and write. A3 is moved to 11:30. Cancel A1, book two others at 11:30 and
   start again. The administrator should be warned, since README.md says that the time can be given
   out at once, and A3 will come at 11:30 to full counters. The review showed "Keep 4" and nothing
   else. Reversing the three rows does it too, and gives A3's time to A1.
2. **A failed write loses the times that were given out.** Book three for 30 minutes on 15 February
   at 08:00, and write. Change the opening to 11:00, press `w` while the folder is out of reach, and
   change it back. The times should be the file's 10:00, 10:00 and 10:30, since no file replaced
   them. The wizard showed 11:00, 11:00 and 11:30 as "held", even after a restart, and its warning
   was gone. It also holds the unwritten times if only changes.csv can't be replaced.
3. **Changing an appointment's length drops its held time.** Write the same three, and shorten each
   to 20 minutes in the export. A3's 10:30 still works, so it should be held. It became 10:20, with
   no warning.
4. **Hours that were typed are lost on quitting.** In step 2, type 09:00-13:00 and 5 counters, moving
   on with Down, and press Ctrl-Q. README.md says that what's entered is saved by itself. The next
   run opened at a plan for the old hours.
5. **The Ramadan hours can be skipped.** In a new folder, mark the dates, and press `3`, Enter four
   times and `w`. It should ask for step 2 first, as it does after `4`. It wrote and held times for
   hours, breaks and counters that nobody had seen.
6. **A file written just after midnight gives times on that same day.** Start at 23:59:50, with a
   booking for 03:00 the next day, and press `w` at 00:00:30. A replacement has to be tomorrow or
   later. It was 07:30 that morning.

### For the owner to decide
The owner has answered these since. Other holidays, past appointments, Hijri dates, exports that are
cut short and 12-hour breaks have been dealt with, and NOTES.md has what's still open.
- **Should a visitor who was told to move stay moved?** When their booked time works again, as in
  bug 1, the wizard puts them back, even if they've already come at the new time. It could leave
  them at the time that they were told, at the cost of moving someone from a time that works.
- **A wizard that's killed as it writes holds the new times,** though changes.csv may still have the
  old ones. Writing again puts that right. Undoing it would take a record of unfinished writings.
- **Nothing lists the visitors whose time no longer works.** The review counts them, and the count
  goes at the next `w`. Staff have to compare changes.csv with a copy of the earlier one.
- **The notices come after most of the appointments.** If the sample is planned in January but first
  written on 8 March, 11 visitors are told that their February appointment "can't go ahead". They'd
  all had a proposal. Notices could go out once the first day is announced.
- **Other holidays can't be entered.** A visitor was moved to 22 February, which is Founding Day.
  Nor can an Eid holiday that starts before Ramadan ends.
- **Past appointments are moved too.** Yesterday's 14:20, which ran past closing, was moved to next
  Sunday. So correcting the hours in mid-Ramadan moves people who have been served.
- **A Hijri date is read as a Gregorian one.** 1448-09-10 at 08:00 was kept, though the office is
  closed then in Ramadan. Such years could be refused.
- **An export that's cut short looks like cancellations.** Its missing visitors leave the plan with
  no warning, and their times are free for others.
- **Writing while an announcement is withdrawn can replace a time for good.** A booking on 8 February
  at 07:00 got 07:30 once 9 February was announced. After Space, `w` and Space again it had 10:00.
  The review did warn before the `w`.
- **A break typed by the 12-hour clock is accepted.** 1:00-1:30 is taken as at night, and only the
  picture of the day shows it. A break outside the opening hours could be refused.
