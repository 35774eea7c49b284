# Ramadan Office Hours Wizard
A full-screen terminal program that plans an office's Ramadan hours before the month's first and last days are announced. It tests the existing appointments against each possibility, separates those that must move from those that might, and proposes nearby times that work under all of them. Once both days are confirmed, it writes the final schedule, and notices in Arabic and English.

## Running it
    stet build
    tmp/main sample.csv tmp/ramadan-1448 --today 2027-01-07

The first argument is a UTF-8 CSV file of appointments, which is only read. It has the columns `id`, `name`, `date` (2027-02-08), `time` (14:30) and `minutes`, and may have `contact`. The second is a folder for the wizard's work. Run the same command again to carry on. `--today` is for rehearsals, so leave it out in earnest. The screens are made for 80 by 24 or more.

| Step | What you do |
|-|-|
| 1 Dates | Move with the arrows or Page Up and Page Down. `f` marks a possible first day, and `l` a possible last day. For the sample, try 8 and 9 February, and 8, 9 and 10 March. |
| 2 Ramadan hours | Type the working days, opening hours, prayer breaks, staffed counters, days closed for Eid, and how many days away a replacement may be. |
| 3 Ordinary hours | Type the same timetable for the rest of the year. |
| 4 Review | Left and Right choose a list. Up and Down choose an appointment, and show what each possibility means for it. |
| 5 Confirm | Space records an announced day, or withdraws it. The two days can be weeks apart. |
| 6 Notices | Read what each affected visitor will be told. |

Enter goes on, Esc goes back, and Ctrl-Q quits. Outside the two forms, `1` to `6` jump to a step and `q` quits too. From step 4 on, `w` writes these files to the folder:

- **changes.csv** has every appointment, its replacement time, and what happens to it under each possibility. You can give these times out at once, since from then on the wizard holds them.
- **schedule.csv** has every appointment as kept, moved or unplaced, and **notices.txt** has the notices. They're written only when both days are confirmed.

The files change only when you press `w`. What you enter is saved by itself, in plan.json. NOTES.md has the rules by which times are chosen.

## What's proved
For any appointments, hours and dates, a plan keeps these rules under each remaining possibility:
- It has every appointment exactly once, as kept, moved or unplaced.
- No visit overlaps a prayer break, or falls outside opening hours, on a day off or in Eid.
- In no minute are there more visitors than staffed counters.
- A replacement time is as long as the booking, and keeps the two rules above under every possibility, even if everyone on standby takes theirs.
- An appointment loses its time only if the office is closed for some of it, or appointments earlier in the file have all the counters.

It's also proved that the possibilities are exactly the months that the marked and announced days allow, that a final schedule and notices are prepared only once both days are announced, and that everyone who is moved or unplaced is then in the list of notices.

## What's only tested
- That a time is found when one is free, that it's the nearest, and that it doesn't overlap the same visitor's other appointments. A plan that moved nobody, and listed them all as unplaced, would pass the proofs. The search is compared with a plain planner on generated offices.
- That a time which has been written stays the same after the announcements.
- Reading the CSV file and the forms, which weekday a date is, the screens, the wording and layout of the files, and saving, including crashes and power cuts.
- The whole season, in test/season.py, which takes 100,000 appointments through the built program and checks its files. A plan of that size takes about a second.

## Where things are
In src/, office.stet and dates.stet say when the office is open, plan.stet and diary.stet keep the rules, and propose.stet chooses the times. app.stet is the wizard's state, view.stet draws it with a module for each step, and folder.stet has what's saved.
