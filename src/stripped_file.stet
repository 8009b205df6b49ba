// Writes a stripped dump's file, and puts it in its record. Uploads, strips and moves all do that
// here, and main.stet leaves them no other way.
import error
import server/attachments { File }
import server/http { SignedIn }
import server/saved_state
import ./drafts
import ./incoming { Source }
import ./intake { Intake }
import ./note_rules { Rule }
import ./state { DraftId, Dump, Label, State }
import ./store_layout
import ./tally { Tally }

// A file that's whole and synced, and what stripping took from it. A record that had the file
// without its draft could lose it to a sweep, so only the two methods below give it either.
pub type StrippedFile {
  pub readonly file: File,
  pub readonly draft: DraftId,
  pub readonly notes_kept: Size,
  pub readonly notes_lost: Size,
  pub readonly bytes_masked: Size,
}

// Where a dump came from, which never changes.
pub data Origin { build: Label, signature: Label, machine: Text }

pub fn StrippedFile.new_record(
  self,
  origin: Origin,
  received_at: Moment,
  rules_version: Int,
) -> Dump {
  Dump {
    build: origin.build,
    signature: origin.signature,
    machine: origin.machine,
    received_at,
    rules_version,
    notes_kept: @notes_kept,
    notes_stripped: @notes_lost,
    bytes_masked: @bytes_masked,
    file: @file,
    draft: @draft,
  }
}

// Returns a stored dump's record with this file in place of its own, and the same counts.
pub fn StrippedFile.put_in(self, dump: Dump, rules_version: Int) -> Dump {
  Dump { ..dump, rules_version, file: @file, draft: @draft }
}

// Stores what `intake` makes of `source` as a file of `app`, and then makes the change `save`. The
// file is deleted unless that change saves it. `used` are the rules that `intake` was started with.
// `check` runs after each chunk has been made, and can fail to keep that chunk off the disk.
pub fn write<T: Copy + Owned>(
  caller: SignedIn<Text>,
  app: Str,
  max_size: Size,
  used: [Rule],
  edit intake: Intake,
  source: Source,
  check: fn(Intake) fails error.Error,
  save: saved_state.EditWith<State, StrippedFile, T>,
) -> T {
  (notes_kept, notes_lost) = (intake.stripper.notes_kept, intake.notes_lost())
  var is_new_file = true
  tally = Tally(used)

  // allow(unused-provider): The source creates no file.
  drafts.create(
    caller,
    app,
    max_size,
    () => {
      // The store is given each of the stream's chunks, just as it came.
      claim Intake.next.calls.size <= 1
      claim if succeeds { last Intake.next returned next and next == result }

      // It gives up on a source that keeps giving it nothing, however sound the dump is.
      claim if succeeds and result is some(chunk) { not chunk.is_empty() }

      claim if succeeds {
        after Intake.next returned _ { hand_over called }
      }

      if replace(edit is_new_file, false) { store_layout.sync_unfinished_marks() }
      chunk = intake.next(source)
      check(intake)
      hand_over(chunk, intake, tally)
    },
    (state, tx, (file, draft)) => {
      bytes_masked = tally.collect(edit state)
      save(edit state, edit tx, StrippedFile { file, draft, notes_kept, notes_lost, bytes_masked })
    },
  )
}

// Every chunk's last step on its way to the store, so a caller's claim can say what comes before
// it.
fn hand_over(take chunk: List<u8>?, intake: Intake, tally: Tally) -> List<u8>? {
  claim if succeeds { result == chunk }

  if chunk is none { tally.post(intake.bytes_masked()) }
  chunk
}
