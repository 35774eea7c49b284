// The folder in which the wizard keeps its work, for the weeks between planning and the
// announcements.
import io
import json { Json }
import ./appointments { Appointment }
import ./documents { Documents }
import ./history { History }
import ./notices
import ./older
import ./setup { Setup }
import ./told { Round }

const plan_file = "plan.json"
pub const changes_file = "changes.csv"
pub const schedule_file = "schedule.csv"
pub const notices_file = "notices.txt"

// `unfinished` is a round that's saved before its files are, and until both are there.
pub data Saved { setup: Setup, history: Frozen<History>, unfinished: Frozen<Round>? = none }

Saved is Json {
  is_saved = true
  history as "given"
}

pub data Unusable { message: LogLine }

Unusable is Shown {
  fn text(self) -> LogLine { @message }
}

// Creates the folder if it's new. The lock keeps a second wizard out until it's dropped. `booked`
// was read from `source`.
pub fn open(folder: Path, source: Path, booked: [Appointment]) -> (io.Lock, Saved) {
  io.make_folders(folder)
  lock = io.lock("{folder}/", 0s) catch io.Error { reason: :busy, .. } {
    fail Unusable { message: "another wizard has it open" }
  }

  check_is_safe(folder, source)
  var saved = load(folder)
  if needs_upgrade(folder, saved.history) {
    // Staff may have moved that file, and the folder still has to open.
    changes = io.read("{folder}/{changes_file}").utf8_lossy() catch _ { "" }
    saved.history.edit_value(history => older.upgrade(edit history, saved.setup, changes, booked))
  }

  (lock, saved)
}

// Whether the folder's last writing was by an older version.
fn needs_upgrade(folder: Path, history: History) -> Bool {
  older.lacks_a_full_writing(history)
    and (older.shows_a_writing(history) or io.stat("{folder}/{changes_file}")?.kind == :file)
}

// The wizard replaces and removes its own files, so it mustn't take anything else for one of them.
fn check_is_safe(folder: Path, source: Path) {
  is_new = not io.exists("{folder}/{plan_file}")
  for name in [changes_file, schedule_file, notices_file] {
    if io.is_same_file(source, "{folder}/{name}") {
      fail Unusable { message: "the appointments file would be overwritten" }
    }

    if is_new and io.exists("{folder}/{name}") {
      fail Unusable { message: "it has a file {name} that isn't from this plan" }
    }
  }
}

pub fn load(folder: Path) -> Saved {
  bytes = io.read("{folder}/{plan_file}") catch io.Error { reason: :missing, .. } {
    return Saved { setup: Setup.new(), history: Frozen.of(History.new()) }
  }

  json.decode<Saved>(bytes) catch e { fail Unusable { message: "plan.json is damaged: {e}" } }
}

pub fn save(folder: Path, saved: Saved) { io.save("{folder}/{plan_file}", json.encode(saved)) }

// A failure after which no file gives the new times. plan.json may have been replaced.
pub data NothingWritten { cause: io.Error }

// `saved` has to hold the times that the documents give. After a plain io.Error, some of them may
// have been written.
pub fn publish(folder: Path, saved: Saved, written: Documents) {
  // Otherwise a crash could leave a time in a file that the next run would give to someone else.
  claim before replace_documents(_, _) { save(folder, saved) returned _ }

  save(folder, saved) catch cause { fail NothingWritten { cause } }
  replace_documents(folder, written) catch cause {
    if not may_have_changes(folder, written.changes) { fail NothingWritten { cause } }
    fail cause
  }
}

// A save can fail after it has replaced its file, so only the file itself can tell.
fn may_have_changes(folder: Path, changes: Str) -> Bool {
  found = io.read("{folder}/{changes_file}") catch e {
    return e.reason is not :missing | :is_folder
  }

  found == changes.bytes
}

// The earlier final files go first, so that none is left to contradict the new ones.
fn replace_documents(folder: Path, written: Documents) {
  io.remove("{folder}/{notices_file}")
  io.remove("{folder}/{schedule_file}")
  io.save("{folder}/{changes_file}", written.changes)
  if written.final is some(final) {
    io.save("{folder}/{schedule_file}", final.schedule)
    io.save("{folder}/{notices_file}", final.notices)
  }
}

pub fn text_file(round: Int) -> Text { "round-{round}.txt" }

pub fn sheet_file(round: Int) -> Text { "round-{round}.csv" }

// The first number after `last` whose files would replace nothing.
pub fn free_round(folder: Path, last: Int) -> Int {
  var number = last + 1
  while is_taken(folder, text_file(number)) or is_taken(folder, sheet_file(number)) { number += 1 }
  number
}

fn is_taken(folder: Path, name: Str) -> Bool { io.stat_no_follow("{folder}/{name}") is not none }

pub fn save_text(folder: Path, round: Round) {
  claim never uses files except [io.save_new]

  io.save_new("{folder}/{text_file(round.number)}", notices.round_document(round))
}

// Whether a round that was interrupted got as far as its text.
pub fn has_text(folder: Path, round: Round) -> Bool {
  path: Path = "{folder}/{text_file(round.number)}"
  if io.stat(path)?.kind != :file or io.read(path) != notices.round_document(round).bytes {
    return false
  }

  // Its name has to outlast a power cut, if the record that it was told does.
  io.sync_parent(path)
  true
}

// An earlier try may have saved it already.
pub fn save_sheet(folder: Path, round: Round) {
  claim never uses files except [io.save_new, io.sync_parent]

  path: Path = "{folder}/{sheet_file(round.number)}"
  io.save_new(path, documents.round_sheet(round)) catch io.Error { reason: :exists, .. } {
    io.sync_parent(path)
  }
}
