// A fake terminal and disk, on which the tests in sessions/ run the real main. Time is simulated,
// so waiting takes no time.
import sockets { FakeSignals }
import system { FakeDisk, FakeEnv, FakeLog, FakeStdin, FakeStdout }
import unix { FakeTerminal }
import ./keystrokes { typing }

pub const bookings = """
  id,name,contact,date,time,minutes
  A1,Noura,0500000001,2027-02-15,08:00,30
  A2,Omar,0500000002,2027-02-15,11:00,30
  """

fn disk_with_bookings() -> FakeDisk {
  var disk = FakeDisk.new()
  disk.write_file("bookings.csv", bookings)
  disk
}

with Env = FakeEnv { vars: Map(), arguments: ["bookings.csv", "work", "--today", "2027-01-07"] },
  Fs, Disk, FileInfo, FileControl = disk_with_bookings(),
  Log = FakeLog.new(),
  Signals = FakeSignals.new(),
  Stdin = FakeStdin { input: [], stays_open: true },
  Stdout, Console = FakeStdout.new(),
  Terminal = FakeTerminal.new()

// For a test that times its own keys.
pub fn run_wizard() -> u8 { main() }

// Runs the wizard, types these keys and quits.
pub fn session(keys: Str) -> u8 {
  Stdout.out.clear()
  Stdin.after(1s, keys)
  Stdin.after(3s, "\x11")
  main()
}

// Such as "02-08". The sessions after this are all on that day.
pub fn set_day(today: Str) {
  Env.arguments = ["bookings.csv", "work", "--today", "2027-{today}"]
}

pub fn session_on(today: Str, keys: Str) -> u8 {
  set_day(today)
  session(keys)
}

// A run that can't start mustn't leave its keys for the next.
pub fn try_session(keys: Str) {
  with Stdin = FakeStdin { input: [], stays_open: true } { _ = session(keys) }
}

// The whole screen after these keys. Only the cells that change are sent, so a resize redraws it.
pub fn screen_after(keys: Str) -> Text {
  Terminal.columns = 81
  Terminal.after(1500ms, 80, 24)
  _ = session(keys)
  Stdout.out.utf8_lossy().split_text("\x1b[2J").last() else panic("a split has a part")
}

// The review, at another start on the same day.
pub fn reopen() -> Text {
  expect session("") == 0 and Stdout.out.contains("Must move")
  Stdout.out.utf8_lossy()
}

// The count in that review whose label has these words, or none if it has no such count.
pub fn review_count(words: Str) -> Int? {
  review = reopen()
  rest = try review.cut_text(words).1
  count = rest.cut_text(": ").1 else panic("a label ends in a colon")
  count.cut(' ').0.to_int() else panic("a count follows its label")
}

// Sets the Ramadan counters on this day, and writes the files. The review has to have no warning.
pub fn write_with_counters(today: Str, counters: Int) {
  expect session_on(today, typing(:counters, "{counters}")) == 0
  expect session("") == 0
    and Stdout.out.contains("Must move")
    and not Stdout.out.contains("given out")
  expect session("w") == 0
}
