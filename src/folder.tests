import sim
import system { FakeDisk }
import ./documents { Final }
import ./fixtures { booked, slot }
import ./propose { Reach }

with Fs, Disk, FileInfo, FileControl = FakeDisk.new()

// Each writing's number is in all four of its files. In the plan, it's the reach.
fn publish_writing(writing: Reach) {
  publish(
    "work",
    Saved { setup: Setup { ..Setup.new(), reach: writing }, history: Frozen.of(History.new()) },
    Documents {
      changes: "{writing}",
      final: Final { schedule: "{writing}", notices: "{writing}" },
    },
  )
}

fn writing_of(name: Str) -> Int? { (try Fs.files.get("work/{name}")).to_int() }

test "after any crash, no file is newer than the saved plan, and the files agree" {
  io.make_folders("work")
  publish_writing(1)
  simulate(() => sim.with_crashes(() => {
    publish_writing(2) catch _ {}
  }))

  Disk.restart(Sim.below(9))

  changes = writing_of(changes_file) else panic("the changes are always there")
  expect changes <= load("work").setup.reach
  for name in [schedule_file, notices_file] {
    expect not Fs.files.has("work/{name}") or writing_of(name) == changes
  }
}

test "what's saved reads back" (setup: Setup, history: History) {
  io.make_folders("work")
  saved = Saved { setup, history: Frozen.of(history) }
  save("work", saved)
  expect load("work") == saved
}

test "times that were saved before they had ranks are still held" {
  history = json.decode_saved<History>("""
    \{"by_id": \{"A1": \{
      "booked": \{"date": "2027-02-08", "span": \{"start": 480, "end": 510}},
      "replacement": \{"date": "2027-02-08", "span": \{"start": 600, "end": 630}}
    }}}
    """)
  expect history.offers.given_to(booked(["02-08 08:00"])[0]) == slot("02-08 10:00")
}
