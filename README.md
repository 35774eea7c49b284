# Ramadan Office Hours Wizard
A full-screen terminal program that plans an office's Ramadan hours before the month's first and last days are announced. It tests the existing appointments against each possibility, separates those that must move from those that might, and proposes nearby times that work under all of them. It tells the visitors in rounds, in Arabic and English, at first all who are affected and then only what has changed. Once both days are confirmed, it writes the final schedule.

## Running it
    stet build
    tmp/main sample.csv tmp/ramadan-1448 --today 2027-01-07

The first argument is a UTF-8 CSV file of appointments, which is only read. It has the columns `id`, `name`, `date` (Gregorian, as in 2027-02-08), `time` (14:30) and `minutes`, and may have `contact`. The second is a folder for the wizard's work. Run the same command again to carry on. `--today` is for rehearsals, so leave it out in earnest. The screens are made for 80 by 24 or more.

| Step | What you do |
|-|-|
| 1 Dates | Move with the arrows or Page Up and Page Down. `f` marks a possible first day, and `l` a possible last day. For the sample, try 8 and 9 February, and 8, 9 and 10 March. |
| 2 Ramadan hours | Type the working days, opening hours, prayer breaks, staffed counters, days closed for Eid, how many days away a replacement may be, and any other closed days, such as `2027-02-22, 2027-03-07 to 2027-03-08`. |
| 3 Ordinary hours | Type the same timetable for the rest of the year. |
| 4 Review | Left and Right choose a list. Up and Down choose an appointment, and show what each possibility means for it. `t` lets you type a time for one that must move. |
| 5 Confirm | Space records an announced day, or withdraws it. The two days can be weeks apart. |
| 6 Notices | Read the notices that are due, and what each visitor was last told. `n` issues them as a round, if you then press `y`. Once both days are confirmed, Right shows the final notices. |

Enter goes on, Esc goes back, and Ctrl-Q quits. Outside the two forms and the field for a time, `1` to `6` jump to a step and `q` quits too. From step 4 on, `w` writes these files to the folder:

- **changes.csv** has every appointment, its replacement time, and what happens to it under each possibility. You can give these times out at once, since from then on the wizard holds them. If a later change to the hours or bookings spoils a time, or makes a move needless, the review warns you until you next write. It also counts the appointments that aren't over and have gone from the export, in case that was cut short.
- **schedule.csv** has every appointment as kept, moved or unplaced, and **notices.txt** has a final notice for each affected visitor. They're written only when both days are confirmed. notices.txt is the full record, and needn't be sent after rounds.

**When a visitor phones for a time,** choose their appointment in the review, press `t`, and type a start such as `2027-02-17 13:00`. That's only for those who must move. It may be at any minute from tomorrow on, however far from the booking, and the length stays the same. Enter gives it in place of any time that they had, and does all that `w` does. Esc cancels. A time that's only proposed for someone else makes way, but one that's held doesn't. If it can't be given, the field stays open and says why. From then on it's a given time like any other, and a notice falls due. **Issue a round after typing times.** A typed time doesn't give up the booking, so until a round has said `moved`, a cancellation can put the visitor back.

`w` tells nobody. A round does all that `w` does, and also writes **round-1.txt** and **round-1.csv**, then round-2 and so on, for you to send. The text has the notices, and the sheet has a row for each. Those files are never changed, and a number whose names are taken is skipped. The review counts what's due, so issue a round after planning, after each announcement, and after any other change. A notice has one of four kinds:

| Kind | What it says |
|-|-|
| `moved` | It must move, and this is its time. |
| `unplaced` | It must move, and has no time. |
| `might move` | That depends on the announcement, we'll write again, and this is its standby time, if any. |
| `stands` | It's kept whatever is announced. Only someone who has had another notice gets this. |

**Once a round has said `moved` or `unplaced`, that booking is given up for good,** even if you then correct an announcement or the hours. So check those before you press `y`.

**Don't write with an out-of-date export.** The wizard takes it for the truth, so it may give away the times of those who are missing from it. A booking that it shows at an earlier start counts as new, and what a round told that visitor is forgotten. The export is read only at the start, so start again after you replace it.

The files change only when you press `w`, give a typed time or issue a round, or when the wizard starts and finishes a round that was cut short. What you enter is saved by itself, in plan.json. NOTES.md has the rules by which times are chosen.

Once files have been written, a change to a timetable or to Eid's length applies from tomorrow. Today and earlier days keep the hours under which they were last written. Before the first writing it applies to every day. **The wizard can't know who was served before then,** so a first plan that's made in mid-season may move visitors who have already come. A closed day counts even if it's past, so that those who were turned away get new times.

Nor does a changed export disturb the days that have begun, once files have been written. No change to other rows, or to their order, takes away a kept booking or a given time that's today or earlier. A visitor who was moved or left unplaced isn't put back by one, once their booking or their given time is today or earlier: the review says "too late to put back". A canceled booking's counter is free for others. A row that's new, has a new start or has grown longer comes after the others, and must move if it doesn't fit. **The wizard can't know that a walk-in was served,** so one who is added to such a day, and doesn't fit, gets a new time and a notice.

A folder from an earlier version carries on. Leave its changes.csv in place until you next write, since that's the only full record of the export that it was written for.

## What's proved
For any appointments, hours and dates, a plan keeps these rules under each remaining possibility:
- It has every appointment exactly once, as kept, moved or unplaced.
- No visit overlaps a prayer break, or falls outside opening hours, on a day off, on a closed day or in Eid.
- In no minute are there more visitors than staffed counters.
- A replacement time is as long as the booking, and keeps the two rules above under every possibility, even if everyone on standby takes theirs.
- An appointment loses its time only if a round has given it up, the office is closed for some of it, appointments earlier in the file have all the counters, or it's barred to protect a day that has begun (see below). After an announcement is corrected, a given-up booking's counter may be kept empty to protect someone's time (see NOTES.md). All these rules count it as taken.

**The times that are proposed**
- No replacement overlaps another appointment with the same name and contact. Those with no contact aren't compared.
- A new time is after today and within the reach. A time that was typed, or written earlier, is held without those limits.
- A standby time that's tomorrow or later is never on a day before its booking, whether it's new, typed or written earlier.
- "No time found" is true of the plan as it stands. On each of those days, every time on the five-minute grid lacks a counter under some possibility, or overlaps another of the visitor's appointments. That doesn't say that rearranging the others couldn't make room.

**The times that have been written**
- A visitor who needs the time that they were given has it, unless the office is closed then, or a booking that stays or a time that was given no later is in its way, or it would be such a standby. While a change to the hours or closed days is unwritten, that leaves out any time today or earlier that only the change would bring back. A time that's today or earlier counts as the latest given if its own row has changed since the last writing.
- So long as the bookings and all that's entered in steps 1 to 3 stay the same, a visitor who needs a time that was written before any announcement always has it. It outlasts announcements, even mistaken or withdrawn ones, the passing days, times typed for others and further writings. That leaves out a visitor for whom you then type a time, and a clock that's put back to before a change of hours, or to before a standby that's on an earlier day than its booking.
- A time that was written after an announcement is just as safe while that announcement stands. It can be lost if you withdraw or change the announcement, and then write.
- The last two rules hold through rounds too, and for the times that rounds give, unless you withdraw or change an announcement that stood at a round. That case is only tested.

**The times that are called off**
- A writing that keeps a visitor at their booking leaves them no other time for it, under any possibility that remains. If nothing has been announced, the time is forgotten altogether.
- What it remembers is only for the possibilities that an announcement has ruled out, and under which the booking can't stay. Unless one of those remains again, any time that a plan proposes for that visitor is a new one.
- That it also forgets the time for an earlier start of that appointment is only tested.

**The times that are typed**
- A typed time that can be read is accepted exactly when the appointment must move, the day is after today, and under every remaining possibility it has a counter and overlaps none of the visitor's other appointments. Only the bookings that may stay and the times that are held for others count against it.
- If it's accepted, it's that visitor's time in the plan from which the files are written. If it's refused, nothing changes but the field, and `w`'s files aren't written.
- It costs nobody else their booking, or a time that the review shows as held.
- It's held as firmly as a time that the wizard chose: all that's said above of written times covers it.

**The rounds**
- What's due is exactly the appointments that aren't over, and whose kind or time differs from their last notice's. Deciding that one is over, and comparing two notices, are only tested.
- After a round, the last notice of every appointment that isn't over says what the round's plan says. That the plan is still the same afterwards is only tested.
- No round repeats a visitor's last notice, or has two for one appointment.
- `moved` and its time, `unplaced` and `stands` are true under every remaining possibility. After `might move`, the visitor either keeps the booking or has the notice's standby time, if any. That it's said only to those whose booking is in doubt is only tested.
- A round gives up the bookings that it calls `moved` or `unplaced`. It gives up none that might stay, and undoes none. A booking that's given up is never kept.
- A round's text is saved only after `w`'s part has reported success. That it reports every failure is only tested. Saving a round's two files never replaces a file.

**The days that have begun**
- Once files have been written, today and earlier days are planned under the timetables and Eid length of the last writing.
- From then on, whatever timetables and Eid length are entered, the same bookings on those days keep their times. That the replacement times on those days stand too is only tested.
- Nobody is newly barred from a counter unless their booking or their given time is today or earlier. Which of those are barred, and so that a changed export leaves those days alone, is only tested.

**The dates, the screen and the files**
- No plan is made while an entered break overlaps none of its timetable's opening hours.
- The possibilities are exactly the months that the marked and announced days allow.
- The plan and the notices behind the screens are always those for the dates and closed days that are entered now, the entered hours from tomorrow on, the appointments that were read at the start, and the day in the title bar.
- The files are made from that same plan, for the date at the moment that you press `w`, `y` or Enter on a typed time. They're written only after its times have been saved as held.
- A final schedule and final notices are prepared when both days of one of those months are announced, and only then.
- The list of final notices has exactly one for each appointment that is moved or unplaced, or whose visitor was warned of a move, and no others. Each has that appointment's real outcome.

The proofs start from the appointments and hours as they've been read, and end at the plan and the list of notices. They're about calls that return, so they don't rule out a panic. They take the record of what was written and told as it stands. Carrying it from one run to the next, filling it in for an older folder, and matching it to a changed appointments file, are only tested.

## What's only tested
- That a new time is the nearest, and who gets it first. The wizard is compared with a plain planner on generated offices, which have evening hours, several breaks and visitors with several appointments. That goes on through generated seasons with slips, rounds, typed times, restarts, and changes to the hours and bookings.
- That no change to the export's other rows, or to its order, costs anyone a time that's today or past, or puts them back at such a booking. In generated seasons, rows are canceled, added, reordered, lengthened, renamed and rebooked after each writing.
- That a time which was called off stays off through a whole generated season, with restarts and changes of every kind.
- The text of the files. In those seasons, each row and notice is read back and compared with the plain planner's answer.
- The review's warnings. In generated seasons, they count every visitor to whom the last file gave a time that they no longer have, or whom it listed as unplaced though they can now stay. The count of appointments that are missing from the export is exact there.
- That a failed writing, even of a typed time, leaves the held times as they are in changes.csv. Each call to the disk is made to fail in turn.
- That after a failure or a crash, each notice is in a round's files or still due, and never both. Each call to the disk is made to fail in turn, and at each change to it the wizard is killed and the power is cut.
- That the program takes a round through the same steps as its proof does, in season.stet.
- That correcting an announcement after a round takes away no time that was given before it.
- Reading the CSV file (though its ids are proved unique, and its years 1900 or later) and the forms, reading a typed time, which appointment `t` opens its field for, the reason that's given for refusing a time, which form a break stops the wizard at, accepting an announcement, which weekday a date is, today's date, drawing the screens, and saving, including crashes and power cuts.
- The whole season, in test/season.py, which takes 100,000 appointments through the built program, with and without rounds, types a time, changes the export, and checks its files. A plan of that size takes about a second, and a round or a typed time two or three.

## Where things are
In src/, office.stet and dates.stet say when the office is open, plan.stet and diary.stet keep the rules, propose.stet chooses the times, typed.stet fits in one that's typed, and offers.stet remembers those that were written, and the office that they were for. export.stet compares the export with the last one written, and begun.stet keeps its changes from disturbing the days that have begun. told.stet remembers what the rounds have said, and reserve.stet decides which given-up counters can't be freed. app.stet is the wizard's state, view.stet draws it with a module for each step, and folder.stet has what's saved. season.stet has the claims about a round, a whole season and about past bookings, and src/proofs/ the lemmas. The plain planner is in model.tests.
