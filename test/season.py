#!/usr/bin/env python3
# Takes the built program through a season of 100,000 appointments on a real terminal: plan, the first
# day's announcement, mistaken and then corrected, the last day's, and a cut to the counters. Then does
# the season again with rounds, types a time, and changes the export. Checks its files against the rules,
# by its own reckoning.
import collections
import csv
import datetime
import fcntl
import os
import pty
import random
import select
import shutil
import struct
import subprocess
import termios

COUNT = 100_000
RAMADAN_COUNTERS, ORDINARY_COUNTERS = 170, 150
CLOSED = "2027-02-22"
DOWN, RIGHT, CLEAR = "\x1b[B", "\x1b[C", "\x15"
day = datetime.date.fromisoformat


def write_bookings():
    rng = random.Random(1448)
    days = [day("2027-01-31") + datetime.timedelta(n) for n in range(49) if n % 7 < 5]
    with open("bookings.csv", "w") as out:
        out.write("id,name,contact,date,time,minutes\n")
        for n in range(COUNT):
            start = rng.randrange(450, 850, 5)
            out.write(f"R{n},Visitor {n},v{n}@example.com,{rng.choice(days)},")
            out.write(f"{start // 60}:{start % 60:02},{rng.choice([10, 15, 20, 30])}\n")


def run_wizard(today, keys):
    """Types the keys, which have to end by writing the files, and quits."""
    terminal, program_side = pty.openpty()
    fcntl.ioctl(terminal, termios.TIOCSWINSZ, struct.pack("HHHH", 24, 80, 0, 0))
    program = subprocess.Popen(
        [os.environ["PROGRAM"], "bookings.csv", "work", "--today", today],
        stdin=program_side, stdout=program_side, stderr=program_side,
        env={**os.environ, "TERM": "xterm"}, start_new_session=True,
    )

    def wait_for(text):
        seen = b""
        while text not in seen:
            assert select.select([terminal], [], [], 120)[0], f"no {text} in {seen[-2000:]}"
            seen += os.read(terminal, 65536)

    try:
        wait_for(b"Ramadan Office Hours")
        os.write(terminal, keys.encode())
        wait_for(b"Wrote")
        os.write(terminal, b"q")
        wait_for(b"\x1b[?1049l")  # It has left the alternate screen.
        assert program.wait(60) == 0
    finally:
        program.kill()


def read_sheet(name):
    with open(f"work/{name}", encoding="utf-8-sig", newline="") as sheet:
        rows = list(csv.DictReader(sheet))
    assert sorted(row["id"] for row in rows) == sorted(f"R{n}" for n in range(COUNT))
    return {row["id"]: row for row in rows}


def staffed(date, minute, first, last):
    if date.weekday() in (4, 5) or date == day(CLOSED) or 1 <= (date - day(last)).days <= 4:
        return 0
    if day(first) <= date <= day(last):
        return RAMADAN_COUNTERS if 600 <= minute < 725 or 755 <= minute < 900 else 0
    return ORDINARY_COUNTERS if 450 <= minute < 725 or 745 <= minute < 870 else 0


def check_visits(visits, first, last):
    """Checks that each (date, time, minutes) fits in this Ramadan, and returns the crowd in each minute."""
    present = collections.Counter()
    for (date, time, minutes), count in collections.Counter(visits).items():
        start = int(time[:2]) * 60 + int(time[3:])
        for minute in range(start, start + int(minutes)):
            present[day(date), minute] += count
    assert all(count <= staffed(*when, first, last) for when, count in present.items())
    return present


write_bookings()
mark_dates = f"f{RIGHT}f{DOWN * 4}l\x1b[Dl\r"
hours = f"\r\r\r{CLEAR}{RAMADAN_COUNTERS}\r\r\r{CLOSED}\r" + f"\r\r\r{CLEAR}{ORDINARY_COUNTERS}\r"
first_plan = mark_dates + hours
run_wizard("2027-01-07", first_plan + "w")
assert sorted(os.listdir("work")) == ["changes.csv", "plan.json"]

draft = read_sheet("changes.csv")
assert {row["verdict"] for row in draft.values()} == {"keep", "must move", "might move"}
crowds = {}
for first, last in [("2027-02-08", "2027-03-08"), ("2027-02-08", "2027-03-09"), ("2027-02-09", "2027-03-09")]:
    column = f"if {first} to {last}"
    staying = [(r["booked_date"], r["booked_time"], r["minutes"]) for r in draft.values() if r[column] == "kept"]
    offered = [(r["new_date"], r["new_time"], r["minutes"]) for r in draft.values() if r["new_date"]]
    crowds[first, last] = check_visits(staying + offered, first, last)

# Nobody is left without a time while one within their reach is free.
wanted = {
    (day(row["booked_date"]) + datetime.timedelta(offset), int(row["minutes"]))
    for row in draft.values() if row["verdict"] != "keep" and not row["new_date"]
    for offset in range(-7 if row["verdict"] == "must move" else 0, 8)
}
for date, minutes in wanted:
    for start in range(0, 1440, 5):
        assert any(
            present[date, minute] >= staffed(date, minute, *month)
            for month, present in crowds.items() for minute in range(start, start + minutes)
        )

run_wizard("2027-02-07", f"5{DOWN} w")
assert "if 2027-02-08 to 2027-03-09" not in read_sheet("changes.csv")["R0"]
run_wizard("2027-02-08", "5 w")
assert not os.path.exists("work/notices.txt")
run_wizard("2027-03-08", f"5{DOWN * 3} \rw")

final = read_sheet("schedule.csv")
placed = [(r["final_date"], r["final_time"], r["minutes"]) for r in final.values() if r["status"] != "unplaced"]
check_visits(placed, "2027-02-08", "2027-03-09")
for id, row in draft.items():
    promised = row["if 2027-02-08 to 2027-03-09"]
    if promised != "unplaced":
        when = "booked" if promised == "kept" else "new"
        assert (final[id]["final_date"], final[id]["final_time"]) == (row[f"{when}_date"], row[f"{when}_time"])

with open("work/notices.txt", encoding="utf-8") as notices:
    notified = [line.split()[2] for line in notices if line.startswith("Your appointment")]
assert sorted(notified) == sorted(id for id, row in draft.items() if row["verdict"] != "keep")
assert {row["status"] for row in final.values()} == {"kept", "moved", "unplaced"}

# Half the counters go, and nobody who has been served is moved.
hours = f"2\r\r\r{CLEAR}{RAMADAN_COUNTERS // 2}\r\r\r\r" + f"\r\r\r{CLEAR}{ORDINARY_COUNTERS // 2}\r"
run_wizard("2027-03-08", hours + "w")
changed = [row for id, row in read_sheet("schedule.csv").items() if row != final[id]]
assert changed
for row in changed:
    before = final[row["id"]]
    assert max(before["booked_date"], before["final_date"]) > "2027-03-08" or before["status"] == "unplaced"

# The same announcements, each with a round. That includes the mistaken one.
shutil.rmtree("work")
told = {}
for number, (today, keys) in enumerate(
    [("2027-01-07", first_plan), ("2027-02-07", f"5{DOWN} "), ("2027-02-08", "5 "), ("2027-03-08", f"5{DOWN * 3} ")], 1
):
    run_wizard(today, keys + "6ny")
    with open(f"work/round-{number}.csv", encoding="utf-8-sig", newline="") as sheet:
        rows = list(csv.DictReader(sheet))
    with open(f"work/round-{number}.txt", encoding="utf-8") as text:
        assert [line.strip() for line in text if line.startswith("Your")] == [row["english"] for row in rows]
    assert rows == sorted(rows, key=lambda row: (row["booked_date"], row["booked_time"], int(row["id"][1:])))

    for row in rows:
        news, last = (row["kind"], row["new_date"], row["new_time"]), told.get(row["id"], ("", "", ""))
        assert news != last == (row["last_kind"], row["last_date"], row["last_time"])
        assert last[0] not in ("moved", "unplaced") or news[0] in ("moved", "unplaced")
        # Only a time that was found for the wrong dates can stop working, when they're corrected.
        assert last[0] != "moved" or (number == 3 and draft[row["id"]]["new_date"] == "")
        assert draft[row["id"]]["new_date"] == "" or news[0] == "stands" or news[1:] == (
            draft[row["id"]]["new_date"], draft[row["id"]]["new_time"]
        )
        told[row["id"]] = news

    for id, row in read_sheet("changes.csv").items():
        kind = {"keep": "stands", "must move": "moved" if row["new_date"] else "unplaced"}.get(row["verdict"], "might move")
        last = told.get(id, ("stands", "", ""))
        assert last == (kind, row["new_date"], row["new_time"]) or max(row["booked_date"], row["new_date"], last[1]) < today

final = read_sheet("schedule.csv")
check_visits(
    [(r["final_date"], r["final_time"], r["minutes"]) for r in final.values() if r["status"] != "unplaced"],
    "2027-02-08", "2027-03-09",
)

# The first of those who must move phones. That can only help those who have no time.
run_wizard("2027-03-08", "t2027-04-04 13:07\r")
caller = min((r for r in final.values() if r["status"] != "kept"), key=lambda r: (r["booked_date"], r["booked_time"], int(r["id"][1:])))
typed = read_sheet("schedule.csv")
assert typed[caller["id"]] == {**caller, "status": "moved", "final_date": "2027-04-04", "final_time": "13:07"}
assert all(typed[id] == row or row == caller or row["status"] == "unplaced" for id, row in final.items())
assert not os.path.exists("work/round-5.txt")

# The export is reversed, and every tenth row gets a new start. That disturbs nobody else whose day has begun.
with open("bookings.csv", newline="") as sheet:
    header, *rows = csv.reader(sheet)
for row in rows[::10]:
    row[4] = "10:21"
with open("bookings.csv", "w", newline="") as sheet:
    csv.writer(sheet).writerows([header] + rows[::-1])

run_wizard("2027-03-08", "w")
reordered = read_sheet("schedule.csv")
check_visits(
    [(r["final_date"], r["final_time"], r["minutes"]) for r in reordered.values() if r["status"] != "unplaced"],
    "2027-02-08", "2027-03-09",
)
for id, before in typed.items():
    if int(id[1:]) % 10 == 0:
        continue
    if before["status"] != "unplaced" and before["final_date"] <= "2027-03-08":
        assert reordered[id] == before
    if before["status"] != "kept" and before["booked_date"] <= "2027-03-08":
        assert reordered[id]["status"] != "kept"
