# Reviews

## 7 January 2027
I read the code and its claims, and drove the built program on an 80 by 24 terminal. I tried
cancellations, reordered and changed exports, slips and withdrawals, six possibilities, leaving a
form in each way, failed writes, a damaged plan.json, two wizards, a closed terminal, a pipe, links,
the wizard's own files as input, odd names and dates, and midnight (on a simulated clock). 100,000
appointments with a reach of 365 days took up to 6 seconds a plan, and a million with a reach of 7
took 8.

The cases use the README's dates and the hours that the wizard starts with.

### Bugs, worst first
All six have been fixed since.
1. **A move that was given out is called off with no warning.** Book A1, A2 and A3 for 30 minutes on
   15 February at 11:00, and write. A3 is moved to 11:30. Cancel A1, book two others at 11:30 and
   start again. The administrator should be warned, since README.md says that the time can be given
   out at once, and A3 will come at 11:30 to full counters. The review showed "Keep 4" and nothing
   else. Reversing the three rows does it too, and gives A3's time to A1.
2. **A failed write loses the times that were given out.** Book three for 30 minutes on 15 February
   at 08:00, and write. Change the opening to 11:00, press `w` while the folder is out of reach, and
   change it back. The times should be the file's 10:00, 10:00 and 10:30, since no file replaced
   them. The wizard showed 11:00, 11:00 and 11:30 as "held", even after a restart, and its warning
   was gone. It also holds the unwritten times if only changes.csv can't be replaced.
3. **Changing an appointment's length drops its held time.** Write the same three, and shorten each
   to 20 minutes in the export. A3's 10:30 still works, so it should be held. It became 10:20, with
   no warning.
4. **Hours that were typed are lost on quitting.** In step 2, type 09:00-13:00 and 5 counters, moving
   on with Down, and press Ctrl-Q. README.md says that what's entered is saved by itself. The next
   run opened at a plan for the old hours.
5. **The Ramadan hours can be skipped.** In a new folder, mark the dates, and press `3`, Enter four
   times and `w`. It should ask for step 2 first, as it does after `4`. It wrote and held times for
   hours, breaks and counters that nobody had seen.
6. **A file written just after midnight gives times on that same day.** Start at 23:59:50, with a
   booking for 03:00 the next day, and press `w` at 00:00:30. A replacement has to be tomorrow or
   later. It was 07:30 that morning.

### For the owner to decide
The owner has answered these since. Other holidays, past appointments, Hijri dates, exports that are
cut short and 12-hour breaks have been dealt with, and NOTES.md has what's still open.
- **Should a visitor who was told to move stay moved?** When their booked time works again, as in
  bug 1, the wizard puts them back, even if they've already come at the new time. It could leave
  them at the time that they were told, at the cost of moving someone from a time that works.
- **A wizard that's killed as it writes holds the new times,** though changes.csv may still have the
  old ones. Writing again puts that right. Undoing it would take a record of unfinished writings.
- **Nothing lists the visitors whose time no longer works.** The review counts them, and the count
  goes at the next `w`. Staff have to compare changes.csv with a copy of the earlier one.
- **The notices come after most of the appointments.** If the sample is planned in January but first
  written on 8 March, 11 visitors are told that their February appointment "can't go ahead". They'd
  all had a proposal. Notices could go out once the first day is announced.
- **Other holidays can't be entered.** A visitor was moved to 22 February, which is Founding Day.
  Nor can an Eid holiday that starts before Ramadan ends.
- **Past appointments are moved too.** Yesterday's 14:20, which ran past closing, was moved to next
  Sunday. So correcting the hours in mid-Ramadan moves people who have been served.
- **A Hijri date is read as a Gregorian one.** 1448-09-10 at 08:00 was kept, though the office is
  closed then in Ramadan. Such years could be refused.
- **An export that's cut short looks like cancellations.** Its missing visitors leave the plan with
  no warning, and their times are free for others.
- **Writing while an announcement is withdrawn can replace a time for good.** A booking on 8 February
  at 07:00 got 07:30 once 9 February was announced. After Space, `w` and Space again it had 10:00.
  The review did warn before the `w`.
- **A break typed by the 12-hour clock is accepted.** 1:00-1:30 is taken as at night, and only the
  picture of the day shows it. A break outside the opening hours could be refused.
