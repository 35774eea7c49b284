// These tests run the real main on a fake terminal. Time is simulated, so waiting takes no time.
import sockets { FakeSignals }
import system { FakeDisk, FakeEnv, FakeLog, FakeStdin, FakeStdout }
import unix { FakeTerminal }
import ./wizard { mark_dates, to_review }

const bookings = """
  id,name,contact,date,time,minutes
  A1,Noura,0500000001,2027-02-15,08:00,30
  A2,Omar,0500000002,2027-02-15,11:00,30
  """

fn disk_with_bookings() -> FakeDisk {
  var disk = FakeDisk.new()
  disk.write_file("bookings.csv", bookings)
  disk
}

with Env = FakeEnv { vars: Map(), arguments: ["bookings.csv", "work", "--today", "2027-01-07"] },
  Fs, Disk, FileInfo, FileControl = disk_with_bookings(),
  Log = FakeLog.new(),
  Signals = FakeSignals.new(),
  Stdin = FakeStdin { input: [], stays_open: true },
  Stdout, Console = FakeStdout.new(),
  Terminal = FakeTerminal.new()

test "q quits, and the terminal is put back" {
  // If the q were lost, the program would rightly keep running.
  run_as_written()
  Stdin.after(2s, "q")
  expect main() == 0 and Terminal.mode is :normal
  expect Stdout.out.contains("Ramadan Office Hours")
}

test "Ctrl-C isn't a success, but the work is saved" {
  run_as_written()
  Stdin.after(100ms, "{mark_dates}\x03")
  expect main() == 130 and folder.load("work").setup.dates.months().size == 3
}

test "the terminal is put back after SIGTERM" {
  run_as_written()  // If the signal were lost, the program would rightly keep running.
  Signals.after(1s, :term)
  _ = main()
  expect Terminal.mode is :normal and Signals.exit_signal == :term
}

test "it says so if there's no terminal" {
  Terminal.attached = false
  expect main() == 1 and Log.lines.any(line => line.contains("can't use the terminal"))
}

test "a bad row stops it before the screen opens" {
  run_as_written()
  Fs.write_file("bookings.csv", bookings.replace("11:00", "11"))
  expect main() == 1 and Log.lines.any(line => line.contains("line 3: the time isn't like 14:30"))
}

// Runs the wizard, types these keys and quits.
fn session(keys: Str) -> u8 {
  Stdout.out.clear()
  Stdin.after(1s, keys)
  Stdin.after(3s, "\x11")
  main()
}

test "the next run carries on at the review" {
  run_as_written()
  expect session("{to_review}\r ") == 0
  expect session("") == 0
    and Stdout.out.contains("Must move 1")
    and not Stdout.out.contains("Tue 9 Feb to")
}

test "a damaged plan is reported, and left alone" {
  run_as_written()
  Fs.write_file("work/plan.json", "\{\}")
  expect session(to_review) == 1 and Log.lines.any(line => line.contains("plan.json is damaged"))
  expect Fs.files["work/plan.json"] == "\{\}"
}

test "a second wizard can't open the same folder" {
  run_as_written()
  _first = folder.lock("work")
  expect session("") == 1 and Log.lines.any(line => line.contains("another wizard has it open"))
}

test "work that can't be saved is reported on the screen, and at the end" {
  run_as_written()
  Fs.free_bytes = 0
  expect session(mark_dates) == 1 and Stdout.out.contains("Not saved")
  expect Log.lines.any(line => line.contains("the last changes aren't saved"))
}
