# Ramadan Office Hours Wizard
A full-screen terminal program that plans an office's Ramadan hours before the month's first and last days are announced. It tests the existing appointments against each possibility, separates those that must move from those that might, and proposes nearby times that work under all of them. Once both days are confirmed, it writes the final schedule, and notices in Arabic and English.

## Running it
    stet build
    tmp/main sample.csv tmp/ramadan-1448 --today 2027-01-07

The first argument is a UTF-8 CSV file of appointments, which is only read. It has the columns `id`, `name`, `date` (Gregorian, as in 2027-02-08), `time` (14:30) and `minutes`, and may have `contact`. The second is a folder for the wizard's work. Run the same command again to carry on. `--today` is for rehearsals, so leave it out in earnest. The screens are made for 80 by 24 or more.

| Step | What you do |
|-|-|
| 1 Dates | Move with the arrows or Page Up and Page Down. `f` marks a possible first day, and `l` a possible last day. For the sample, try 8 and 9 February, and 8, 9 and 10 March. |
| 2 Ramadan hours | Type the working days, opening hours, prayer breaks, staffed counters, days closed for Eid, how many days away a replacement may be, and any other closed days, such as `2027-02-22, 2027-03-07 to 2027-03-08`. |
| 3 Ordinary hours | Type the same timetable for the rest of the year. |
| 4 Review | Left and Right choose a list. Up and Down choose an appointment, and show what each possibility means for it. |
| 5 Confirm | Space records an announced day, or withdraws it. The two days can be weeks apart. |
| 6 Notices | Read what each affected visitor will be told. |

Enter goes on, Esc goes back, and Ctrl-Q quits. Outside the two forms, `1` to `6` jump to a step and `q` quits too. From step 4 on, `w` writes these files to the folder:

- **changes.csv** has every appointment, its replacement time, and what happens to it under each possibility. You can give these times out at once, since from then on the wizard holds them. If a later change to the hours or bookings spoils a time, or makes a move needless, the review warns you until you next write. It also counts the appointments that aren't over and have gone from the export, in case that was cut short.
- **schedule.csv** has every appointment as kept, moved or unplaced, and **notices.txt** has the notices. They're written only when both days are confirmed.

The files change only when you press `w`. What you enter is saved by itself, in plan.json. NOTES.md has the rules by which times are chosen.

Once files have been written, a change to a timetable or to Eid's length applies from tomorrow. Today and earlier days keep the hours under which they were last written. Before the first writing it applies to every day. **The wizard can't know who was served before then,** so a first plan that's made in mid-season may move visitors who have already come. A closed day counts even if it's past, so that those who were turned away get new times.

## What's proved
For any appointments, hours and dates, a plan keeps these rules under each remaining possibility:
- It has every appointment exactly once, as kept, moved or unplaced.
- No visit overlaps a prayer break, or falls outside opening hours, on a day off, on a closed day or in Eid.
- In no minute are there more visitors than staffed counters.
- A replacement time is as long as the booking, and keeps the two rules above under every possibility, even if everyone on standby takes theirs.
- An appointment loses its time only if the office is closed for some of it, or appointments earlier in the file have all the counters.

**The times that are proposed**
- No replacement overlaps another appointment with the same name and contact. Those with no contact aren't compared.
- A new time is after today and within the reach, and never on an earlier day for someone who only might move. A time that was written earlier is held without those limits.
- "No time found" is true of the plan as it stands. On each of those days, every time on the five-minute grid lacks a counter under some possibility, or overlaps another of the visitor's appointments. That doesn't say that rearranging the others couldn't make room.

**The times that have been written**
- A visitor who still needs the time that they were given has it, unless the hours, a booking that stays, or a time that was given no later is in its way. Between a change to the hours or closed days and the next writing, that leaves out times that are today or past, which are only tested.
- While the hours, the marked days and the bookings stay the same, a visitor who needs a time that was written before any announcement always has it, whatever announcements, slips, withdrawals, new days and further writings follow. That leaves out a clock that's put back to before a change of hours.
- A time that was written after an announcement is just as safe while that announcement stands. It can be lost if you withdraw or change the announcement, and then write.

**The days that have begun**
- Once files have been written, today and earlier days are planned under the timetables and Eid length of the last writing.
- From then on, whatever timetables and Eid length are entered, the same bookings on those days keep their times. That the replacement times on those days stand too is only tested.

**The dates, the screen and the files**
- No plan is made while an entered break overlaps none of its timetable's opening hours.
- The possibilities are exactly the months that the marked and announced days allow.
- The plan and the notices behind the screens are always those for the dates and closed days that are entered now, the entered hours from tomorrow on, the appointments that were read at the start, and the day in the title bar.
- The files are made from that same plan, for the date at the moment that you press `w`. They're written only after its times have been saved as held.
- A final schedule and notices are prepared when both days of one of those months are announced, and only then.
- The list of notices has exactly one for each appointment that is moved or unplaced, or whose visitor was warned of a move, and no others. Each has that appointment's real outcome.

The proofs start from the appointments and hours as they've been read, and end at the plan and the list of notices. They're about calls that return, so they don't rule out a panic. They take the record of what was written as it stands. Carrying it from one run to the next, filling it in for an older folder, and matching it to a changed appointments file, are only tested.

## What's only tested
- That a new time is the nearest, and who gets it first. The wizard is compared with a plain planner on generated offices, which have evening hours, several breaks and visitors with several appointments. That goes on through generated seasons with slips, restarts, and changes to the hours and bookings.
- The text of the files. In those seasons, each row and notice is read back and compared with the plain planner's answer.
- The review's warnings. In generated seasons, they count every visitor to whom the last file gave a time that they no longer have, or whom it listed as unplaced though they can now stay. The count of appointments that are missing from the export is exact there.
- That a failed writing leaves the held times as they are in changes.csv. Each call to the disk is made to fail in turn.
- Reading the CSV file (though its ids are proved unique, and its years 1900 or later) and the forms, which form a break stops the wizard at, accepting an announcement, which weekday a date is, today's date, drawing the screens, and saving, including crashes and power cuts.
- The whole season, in test/season.py, which takes 100,000 appointments through the built program and checks its files. A plan of that size takes about a second.

## Where things are
In src/, office.stet and dates.stet say when the office is open, plan.stet and diary.stet keep the rules, propose.stet chooses the times, and offers.stet remembers those that were written, and the office that they were for. app.stet is the wizard's state, view.stet draws it with a module for each step, and folder.stet has what's saved. season.stet has the claims about a whole season and about past bookings, and src/proofs/ the lemmas. The plain planner is in model.tests. REVIEWS.md has what reviews have found.
