// What stripping again and moving share, which is copying a stored dump through the stripper.
import error
import io
import server/attachments { File }
import server/http { SignedIn }
import server/saved_state
import ./intake { Intake }
import ./memory
import ./note_rules { Rule, is_forbidden }
import ./state { Dump, State }
import ./stored_file { Reader }
import ./stripped_file { StrippedFile }

// With a time limit, `cpu` is for each stretch of work. With none, it would be for the whole.
pub const route_limits = http.Options { time_limit: 24h, cpu: 5s }

// Writes a copy of `original` that's stripped by `used`, and then makes the change `save`. Either
// check can fail to stop it. `check_record` runs after each read, and `check_loss` before the new
// file is made and before each of its chunks is written.
pub fn rewrite(
  caller: SignedIn<Text>,
  original: File,
  app: Str,
  used: [Rule],
  check_record: fn() fails error.Error,
  check_loss: fn(Intake) fails error.Error,
  save: saved_state.EditWith<State, StrippedFile, Dump>,
) -> Dump {
  // The store's file is the only one that's written, and it gets one stream from its first byte.
  claim never uses files except [attachments.create, saved_state.Store, io.sync]
  claim before Reader.new(file) { file == original and Reader.new never called }
  claim Intake.start.calls.size <= 1
  claim before attachments.create { Intake.next never called and attachments.create never called }

  budget = memory.budget_for(:rewrites)
  size = original.blob.size
  var reader = Reader(original, budget)
  var intake = Intake.start(used, size, budget, () => read_next(edit reader, check_record))
  check_loss(intake)
  stripped_file.write(
    caller,
    app,
    size,
    used,
    edit intake,
    () => read_next(edit reader, check_record),
    check_loss,
    save,
  )
}

// Whether the whole of a file has been stripped by these rules.
pub spec fn has_stripped_all_by(used: [Rule]) -> Bool {
  any Intake.next(stream) returned none { stream.has_stripped_by(used) }
}

// Whether this is the number of that file's notes that the rules name.
pub spec fn is_count_of_lost_notes(used: [Rule], notes_lost: Size?) -> Bool {
  any Intake.start returned stream {
    notes = stream.stripper.original.notes
    kept = notes.filter(note => not is_forbidden(used, note))
    notes.size - kept.size == notes_lost
  }
}

// The check stops a job at its next chunk if the rules change, so it doesn't copy what they now
// name.
pub fn read_next(edit reader: Reader, check_record: fn() fails error.Error) -> List<u8>? {
  chunk = reader.next()
  check_record()
  chunk
}

// Returns the record with its rewritten file, and with that file's losses added to its counts.
pub fn updated_record(dump: Dump, new: StrippedFile, rules_version: Int) -> Dump {
  // A file that has lost nothing is an exact copy, unless the read went wrong.
  is_copy = new.notes_lost == 0 and new.bytes_masked == 0
  if is_copy and new.file.sha256 != dump.file.sha256 { fail stored_file.unreadable() }

  var updated = new.put_in(dump, rules_version)
  updated.notes_kept -= new.notes_lost
  updated.notes_stripped += new.notes_lost
  updated.bytes_masked += new.bytes_masked
  updated
}

pub fn rules_changed(action: error.Sentence) -> error.Error {
  error.conflict("the rules changed meanwhile, so {action} it again", code: "rules_changed")
}
