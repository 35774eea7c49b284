// The folder in which the wizard keeps its work, for the weeks between planning and the
// announcements.
import io
import json { Json }
import ./offers { Offers }
import ./setup { Setup }

const plan_file = "plan.json"

pub data Saved { setup: Setup, given: Frozen<Offers> }

Saved is Json { is_saved = true }

pub data Unusable { message: LogLine }

Unusable is Shown {
  fn text(self) -> LogLine { @message }
}

// Creates the folder if it's new, and keeps a second wizard out of it until the result is dropped.
pub fn lock(folder: Path) -> io.Lock {
  io.make_folders(folder)
  io.lock("{folder}/", 0s) catch io.Error { reason: :busy, .. } {
    fail Unusable { message: "another wizard has it open" }
  }
}

pub fn load(folder: Path) -> Saved {
  bytes = io.read("{folder}/{plan_file}") catch io.Error { reason: :missing, .. } {
    return Saved { setup: Setup.new(), given: Frozen.of(Offers.new()) }
  }

  json.decode<Saved>(bytes) catch e { fail Unusable { message: "plan.json is damaged: {e}" } }
}

pub fn save(folder: Path, saved: Saved) { io.save("{folder}/{plan_file}", json.encode(saved)) }
