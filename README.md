# Ramadan Office Hours Wizard
An office has to plan its shorter Ramadan hours before the month's first and last days are announced. This full-screen terminal program helps its administrator to do that. It tests the existing appointments against every way that the month may fall, separates those that must move from those that might, and proposes nearby times that work whichever dates are announced. It writes notices for the visitors, in Arabic and English, and once both days are confirmed it writes the final schedule. You send the notices yourself.

## Words that are used here
- The **export** is your CSV file of appointments. A **booking** is the time that it has for an appointment.
- A **possibility** is one way that Ramadan may fall: a first day and a last day that you've marked, which make a month of 29 or 30 days. Recording an announcement rules some possibilities out.
- An appointment **must move** if its booking works under no remaining possibility, and **might move** if it works under only some. Otherwise it's **kept**.
- A **replacement time** is the new time for an appointment that must or might move. An appointment that has to move, and has none, is **unplaced**.
- A **standby** time is the replacement time of a visitor who only might move. They use it if the announcement goes against their booking.
- The **reach** is how many days from a booking the wizard looks for a replacement time.
- A **writing** is when the wizard writes its plan to the files. Until then a replacement time is only **proposed**, and may change. From then on it counts as **given**, and you can tell it to the visitor.
- A given time is **held** for its visitor in later plans, for as long as they need it and it still works. It's **called off** when a later writing keeps them at their booking.
- A **round** is a writing together with a numbered batch of notices. A notice is **due** when the plan differs from what that visitor was last told, and a round has all that are due.
- A booking is **given up** once a round has told its visitor that it must move.
- A day has **begun** if it's today or earlier.

## An example, from start to finish
This plans for the 32 appointments in sample.csv. Use a terminal of at least 80 by 24, and a folder tmp/example that doesn't exist yet. `--today` pretends that it's that day, so leave it out in real use.

**In January, make the plan and tell the visitors.**

    stet build
    tmp/main sample.csv tmp/example --today 2027-01-07

| Press | What happens |
|-|-|
| `f`, Right, `f` | The calendar opens on 8 February, so this marks 8 and 9 February as possible first days. |
| Down 4 times, Left, `l`, Right, `l`, Right, `l` | This marks 8, 9 and 10 March as possible last days. The screen lists 4 possibilities. |
| Enter | The form for the Ramadan hours opens, with 10:00-15:00 and 2 counters. |
| Enter 7 times | You accept each of its fields, and the form for the ordinary hours opens. |
| Enter 4 times | You accept those too, and the review opens. |

The review begins like this, and ends with "Notices due: 20".

     Must move 12   Might move 8   Keep 12   No time found 0
    ID     Visitor                       Booked            Proposed
    R-1006 Huda Al-Qahtani               Mon 8 Feb 12:00   Mon 8 Feb 11:45

Press `6` to read the notices, `n` to issue them as a round, `y` to agree, and `q` to quit. The folder now has plan.json, changes.csv, round-1.csv and round-1.txt. That round tells 12 visitors that they've moved, and 8 that they might. Its first notice says, in English:

> Your appointment R-1003 on Monday 8 February 2027 at 08:00 might move. That depends on the announcement of Ramadan's dates, and we'll write again. Your standby time is Monday 8 February 2027 at 10:00.

**When 8 February is announced as the first day, record it.**

    tmp/main sample.csv tmp/example --today 2027-02-07

The wizard carries on at the review. Press `5` and Space to record that day, and then `6`, `n`, `y` and `q`. Round 2 has only what has changed. It tells 4 visitors, including R-1003, that they've moved to their standby times, and 2 that their bookings stand.

**When 8 March is announced as the last day, finish.**

    tmp/main sample.csv tmp/example --today 2027-03-08

Press `5`, Down twice and Space, and the wizard says "Both dates are confirmed." Press `6`, `n`, `y` and `q`. Round 3 tells the last 2 visitors that they've moved, and the two final files appear. schedule.csv has 14 appointments kept and 18 moved, and notices.txt has 20 final notices.

## Using it for your own office
The first argument is your export, in UTF-8, which the wizard only reads. It has the columns `id`, `name`, `date` (Gregorian, as in 2027-02-08), `time` (as in 14:30) and `minutes`, and may have `contact`. The second argument is a folder for the wizard's work. Run the same command again to carry on.

| Step | What you do |
|-|-|
| 1 Dates | Move with the arrows or Page Up and Page Down. `f` marks a possible first day, and `l` a possible last day. |
| 2 Ramadan hours | Type the working days, opening hours, prayer breaks, staffed counters, days closed for Eid, the reach ("Days to look around"), and any other closed days, such as `2027-02-22, 2027-03-07 to 2027-03-08`. |
| 3 Ordinary hours | Type the same timetable for the rest of the year. |
| 4 Review | Left and Right choose a list. Up and Down choose an appointment, and show what each possibility means for it. `t` lets you type a time for one that must move. |
| 5 Confirm | Space records an announced day, or withdraws it. The two days can be weeks apart. |
| 6 Notices | Read the notices that are due, and what each visitor was last told. `n` issues them as a round, if you then press `y`. Once both days are confirmed, Right shows the final notices. |

Enter goes on, Esc goes back, and Ctrl-Q quits. Outside the two forms and the field for a time, `1` to `6` jump to a step and `q` quits too. From step 4 on, `w` makes a writing, and tells nobody.

| File | What it has | When it's written |
|-|-|-|
| plan.json | It has all that you've entered, and the wizard's record of the writings and rounds. | The wizard saves it by itself. |
| changes.csv | It has every appointment, its replacement time, and what happens to it under each possibility. | Each writing replaces it. |
| round-1.txt and round-1.csv, then round-2 and so on | The text has a round's notices, and the sheet has a row for each. | Each round adds a pair, which is never changed. |
| schedule.csv | It has every appointment as kept, moved or unplaced. | Each writing replaces it, once both days are confirmed. |
| notices.txt | It has a final notice for each affected visitor. It's the full record, and needn't be sent after rounds. | It's written with schedule.csv. |

Apart from plan.json, the files change only when you press `w`, give a typed time or issue a round, or when the wizard starts and finishes a round that was cut short.

### Telling the visitors
The review counts the notices that are due. Issue a round after planning, after each announcement, and after any other change. A notice has one of four kinds:

| Kind | What it says |
|-|-|
| `moved` | The appointment must move, and this is its time. |
| `unplaced` | It must move, and has no time. |
| `might move` | That depends on the announcement, we'll write again, and this is its standby time, if any. |
| `stands` | It's kept whatever is announced. Only someone who has had another notice gets this. |

**Once a round has said `moved` or `unplaced`, that booking is given up for good,** even if you then correct an announcement or the hours. So check those before you press `y`.

### When a visitor phones for a time
If their appointment must move, choose it in the review, press `t`, and type a start such as `2027-02-17 13:00`. It may be at any minute from tomorrow on, however far from the booking, and the length stays the same. Enter gives it in place of any time that they had, and makes a writing. Esc cancels. A time that's only proposed for someone else makes way, but one that's held doesn't. If the time can't be given, the field stays open and says why.

**Issue a round after typing times.** A typed time doesn't give up the booking, so until a round has said `moved`, a cancellation can put the visitor back.

### When the hours or the bookings change
To change the hours, go back to step 2 or 3. To change the bookings, replace the export and start the wizard again, since it reads the export only at the start. Until the next writing, the review then warns you if a given time no longer works, if a move is no longer needed, or if appointments that aren't over have gone from the export.

After the first writing, a change to a timetable or to Eid's length applies from tomorrow, and the days that have begun keep the hours under which they were last written. A closed day counts even if it's past, so that those who were turned away get new times.

A changed export leaves those days alone too. No change to other rows, or to their order, takes away a kept booking or a given time on such a day. It doesn't put back a visitor who was moved or left unplaced, once the day of their booking or given time has begun, and the review says "too late to put back". A canceled booking's counter is free for others. A row that's new, has a new start or has grown longer comes after the others, and must move if it doesn't fit.

NOTES.md has the finer rules, such as who gets which time.

## Limits
**The folder**
- A rehearsal in the real folder is real, even with `--today`. Its times are held and its rounds count as told, so rehearse in a copy.
- If you restore an older plan.json, the wizard believes it without warning, and forgets what has been given and told since. The later rounds' files stay as they are.
- A folder from an earlier version carries on, but leave its changes.csv in place until you next write. That's the only full record of the export that it was written for.

**The export**
- The wizard takes the export for the truth, so don't write with one that's out of date. It may give away the times of those who are missing. A booking that's shown at an earlier start counts as new, and what a round told that visitor is forgotten.
- A new booking can take a future time that a visitor has been told. The review warns you, and that visitor is due another notice.
- The wizard can't know who was served before the first writing, so a first plan that's made in mid-season may move visitors who have already come.
- It can't know that a walk-in was served either. One who is added to a day that has begun, and doesn't fit, gets a new time and a notice.

**The notices**
- A corrected contact gets no notice, though the last one went to the old contact.
- Someone who's left unplaced once all their days have passed gets no notice either.
- A typed time that stops working is replaced near the booking, and not near the typed time. If the replacement is what the last round told that visitor, no notice is due, though they were given another time on the phone.
- The sheets put an apostrophe before some ids and contacts, as in `'0500000001`, so that a spreadsheet won't change them. A program that sends notices from a sheet has to take it off. The text files don't have it.

**The hours and times**
- Overlapping opening hours are accepted. So `10:00-15:00, 9:00-11:30` opens at nine in the morning, even if you meant the evening.
- One timetable serves the whole month, with the same counters all day, so enter each break wide enough for every day.
- The only Ramadan that the wizard knows is the marked one, so later years have ordinary hours. Its dates are Gregorian only, even in the notices.
- The wizard doesn't always find the arrangement that places the most visitors.

## What's proved
The compiler proves the statements in this section for any appointments, hours and dates. Run `stet prove --thorough` to check them.

**Every plan, under each remaining possibility**
- The plan has every appointment exactly once, as kept, moved or unplaced.
- No visit overlaps a prayer break, or falls outside opening hours, on a day off, on a closed day or in Eid.
- In no minute are there more visitors than staffed counters.
- A replacement time is as long as the booking, and keeps the two rules above under every possibility, even if everyone on standby takes theirs.
- An appointment loses its time only if a round has given it up, the office is closed for some of it, appointments earlier in the export have all the counters, or it's barred from a counter to protect a day that has begun. After an announcement is corrected, a given-up booking's counter may be kept empty to protect someone's time (see NOTES.md). All these rules count it as taken.

**The times that are proposed**
- No replacement overlaps another appointment with the same name and contact. Those with no contact aren't compared.
- A new time is after today and within the reach. A time that was typed, or written earlier, is held without those limits.
- A standby time that's tomorrow or later is never on a day before its booking, whether it's new, typed or written earlier.
- "No time found" is true of the plan as it stands. On each of those days, every time on the five-minute grid lacks a counter under some possibility, or overlaps another of the visitor's appointments. That doesn't say that rearranging the others couldn't make room.

**The times that have been written**
- A visitor who needs the time that they were given has it, unless the office is closed then, or a booking that stays or a time that was given no later is in its way, or it would be a standby time that the rule above forbids. While a change to the hours or closed days is unwritten, that leaves out any time today or earlier that only the change would bring back. A time that's today or earlier counts as the latest given if its own row has changed since the last writing.
- So long as the bookings and all that's entered in steps 1 to 3 stay the same, a visitor who needs a time that was written before any announcement always has it. It outlasts announcements, even mistaken or withdrawn ones, the passing days, times typed for others and further writings. That leaves out a visitor for whom you then type a time, and a clock that's put back to before a change of hours, or to before a standby that's on an earlier day than its booking.
- A time that was written after an announcement is just as safe while that announcement stands. It can be lost if you withdraw or change the announcement, and then write.
- The last two rules hold through rounds too, and for the times that rounds give, unless you withdraw or change an announcement that stood at a round. That case is only tested.

**The times that are called off**
- A writing that keeps a visitor at their booking leaves them no other time for it, under any possibility that remains. If nothing has been announced, the time is forgotten altogether.
- A time that isn't forgotten is remembered only for the possibilities that an announcement has ruled out, and under which the booking can't stay. Unless one of those remains again, any time that a plan proposes for that visitor is a new one.
- A writing also forgets the time for an earlier start of that appointment, but that's only tested.

**The times that are typed**
- A typed time that can be read is accepted exactly when the appointment must move, the day is after today, and under every remaining possibility it has a counter and overlaps none of the visitor's other appointments. Only the bookings that may stay and the times that are held for others count against it.
- If a typed time is accepted, it's that visitor's time in the plan from which the files are written. If it's refused, nothing changes but the field, and `w`'s files aren't written.
- A typed time costs nobody else their booking, or a time that the review shows as held.
- A typed time is held as firmly as a time that the wizard chose: all that's said above of written times covers it.

**The rounds**
- What's due is exactly the appointments that aren't over, and whose kind or time differs from their last notice's. Deciding that one is over, and comparing two notices, are only tested.
- After a round, the last notice of every appointment that isn't over says what the round's plan says. It's only tested that the plan is still the same afterwards.
- No round repeats a visitor's last notice, or has two for one appointment.
- `moved` and its time, `unplaced` and `stands` are true under every remaining possibility. After `might move`, the visitor either keeps the booking or has the notice's standby time, if any. It's only tested that `might move` goes just to those whose booking is in doubt.
- A round gives up the bookings that it calls `moved` or `unplaced`. It gives up none that might stay, and undoes none. A booking that's given up is never kept.
- A round's text is saved only after its writing has reported success. It's only tested that a writing reports every failure. Saving a round's two files never replaces a file.

**The days that have begun**
- Once files have been written, today and earlier days are planned under the timetables and Eid length of the last writing.
- From then on, whatever timetables and Eid length are entered, the same bookings on those days keep their times. It's only tested that the replacement times on those days stand too.
- Nobody is newly barred from a counter unless their booking or their given time is today or earlier. It's only tested that the right ones are barred, so that a changed export leaves those days alone.

**The dates, the screen and the files**
- No plan is made while an entered break overlaps none of its timetable's opening hours.
- The possibilities are exactly the months that the marked and announced days allow.
- The plan and the notices behind the screens are always those for the dates and closed days that are entered now, the entered hours from tomorrow on, the appointments that were read at the start, and the day in the title bar.
- The files are made from that same plan, for the date at the moment that you press `w`, `y` or Enter on a typed time. They're written only after its times have been saved as held.
- A final schedule and final notices are prepared when both days of one of those months are announced, and only then.
- The list of final notices has exactly one for each appointment that is moved or unplaced, or whose visitor was warned of a move, and no others. Each has that appointment's real outcome.

The proofs start from the appointments and hours as they've been read, and end at the plan and the list of notices. They're about calls that return, so they don't rule out a panic. They take the record of what was written and told as it stands. Carrying it from one run to the next, filling it in for an older folder, and matching it to a changed appointments file, are only tested.

## What's only tested
Tests check the statements in this section, on examples and on generated cases. Run them with `stet test --thorough --scripts`.
- A new time is the nearest one, and goes to the right visitor first. The wizard is compared with a slow, plain planner on generated offices, which have evening hours, several breaks and visitors with several appointments. That goes on through generated seasons with mistaken announcements, rounds, typed times, restarts, and changes to the hours and bookings.
- The files have the right text. In those seasons, each row and notice is read back and compared with the plain planner's answer.
- No change to the export's other rows, or to its order, costs anyone a time that's today or past, or puts them back at such a booking. In generated seasons, rows are canceled, added, reordered, lengthened, renamed and rebooked after each writing.
- A time that was called off stays off through a whole generated season, with restarts and changes of every kind.
- The review's warnings count every visitor to whom the last file gave a time that they no longer have, or whom it listed as unplaced though they can now stay. The count of appointments that are missing from the export is exact.
- A failed writing, even of a typed time, leaves the held times as they are in changes.csv. Each call to the disk is made to fail in turn.
- After a failure or a crash, each notice is in a round's files or still due, and never both. Each call to the disk is made to fail in turn, and at each change to it the wizard is killed and the power is cut.
- The program takes a round through the same steps as its proof does, in season.stet.
- Correcting an announcement after a round takes away no time that was given before it.
- The wizard reads the export, the forms, a typed time and an announcement correctly. The export's ids are proved unique, though, and its years 1900 or later.
- It knows today's date and each date's weekday, draws the screens, and saves its work, even through crashes and power cuts.
- `t` opens its field for the selected appointment, a refused time has the right reason, and a break outside the opening hours stops the wizard at the right form.
- The example above runs as shown.
- The built program takes 100,000 appointments through a whole season, with and without rounds, with a typed time and a changed export. test/season.py does that, and checks the files. A plan of that size takes about a second, and a round or a typed time two or three.

## Where things are
All of these are in src/.

| Job | Files |
|-|-|
| The plan | office.stet and dates.stet say when the office is open, and plan.stet and diary.stet keep the rules. propose.stet chooses the times, and typed.stet fits in one that's typed. |
| What has gone out | history.stet has three parts: the given times in offers.stet, the last writing in writing.stet, and what the rounds said in told.stet. reserve.stet decides which given-up counters can't be freed. |
| Planning again | replan.stet goes from that history to today's plan. export.stet compares the export with the last one written, and begun.stet protects the days that have begun. |
| The screens | app.stet is the wizard's state, and view.stet draws it, with a module for each step. |
| The files | documents.stet and notices.stet make their text, and folder.stet saves them. older.stet lists what each earlier version's folder lacks, and fills it in. |
| The proofs | Most claims are beside their code. season.stet has those about a round, a whole season and past bookings, and proofs/ has the lemmas. |
| The tests | Each module's are beside it. Those in sessions/ run the whole program on the fake machine in main.fakes. model/ has the plain planner, with the tests that use it in agreement.tests and those that deliberately don't in harms.tests. |
