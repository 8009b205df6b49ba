// The route by which an engineer strips a stored dump again, by its application's current rules.
import error
import io
import server/attachments { File }
import server/http { SignedIn }
import server/rules
import server/saved_state
import server/verbs { Verbs }
import ./dumps { DumpView }
import ./intake { Intake, would_change }
import ./note_rules { is_forbidden }
import ./state { database, sync_unfinished_marks, App, Dump, Name, State }
import ./stored_file { Reader }
import ./tally { Tally }

pub fn add_routes(edit router: http.Router<Text>) {
  // With a time limit, `cpu` is for each stretch of work. With none, it would be for the whole.
  options = http.Options { time_limit: 24h, cpu: 5s }
  router.with(options, group => group.write("POST /apps/:app/dumps/:id/strip", strip))
}

// A dump and its application's rules, as they were when the request began.
data Job { app: Text, id: Text, dump: Dump, stripped_by: App }

data NewFile { file: File, notes_lost: Size, bytes_masked: Size }
  where notes_lost > 0 or bytes_masked > 0

fn strip(caller: SignedIn<Text>, app: Name, id: Str) -> DumpView {
  (dump, stripped_by) = dumps.find_with_rules(database.state(), app, id)
  job = Job { app, id, dump, stripped_by }
  stripped = job.run(caller) catch e {
    if e.status != 503 { fail e }

    // The file may be gone because its dump was deleted, or was given another.
    latest = job.latest_record(database.state())
    if latest.file == dump.file { fail e }
    latest
  }

  dumps.view(app, id, stripped)
}

fn Job.run(self, caller: SignedIn<Text>) -> Dump {
  // A dump keeps its file only if the job's rules would change nothing in it.
  claim before Job.save(_, _, new_file) { new_file is not none or Job.is_needed returned false }
  claim never uses files except [Job.rewrite, saved_state.Store]

  if @is_needed() { return @rewrite(caller) }
  database.change(rules.caller(caller), (state, _) => @save(edit state, none))
}

// A dump with nothing to lose is still read to its end, so damage to it is found.
fn Job.is_needed(self) -> Bool {
  claim before Reader.new(file) { file == @dump.file and Reader.new never called }
  claim if succeeds {
    last would_change(used, _, _) returned answer
      and used == @stripped_by.rules
      and answer == result
  }

  var old_file = Reader(@dump.file)
  would_change(@stripped_by.rules, @dump.file.blob.size, () => @read(edit old_file))
}

fn Job.rewrite(self, caller: SignedIn<Text>) -> Dump {
  // A dump is changed only once the whole of its file has been stripped by the job's rules.
  claim before Job.save {
    any Intake.next(stream) returned none { stream.has_stripped_by(@stripped_by.rules) }
  }

  // Its record loses just the notes that they name.
  claim before Job.save(_, _, new_file) {
    any Intake.start returned stream {
      notes = stream.stripper.original.notes
      kept = notes.filter(note => not is_forbidden(@stripped_by.rules, note))
      notes.size - kept.size == new_file?.notes_lost
    }
  }

  // The store's file is the only one that's written, and it gets one stream from its first byte.
  claim never uses files except [attachments.create, saved_state.Store, io.sync]
  claim before Reader.new(file) { file == @dump.file and Reader.new never called }
  claim Intake.start.calls.size <= 1
  claim before attachments.create { Intake.next never called and attachments.create never called }

  var old_file = Reader(@dump.file)
  var intake = Intake.start(@stripped_by.rules, @dump.file.blob.size, () => @read(edit old_file))
  notes_lost = intake.notes_lost()

  var is_new_file = true
  tally = Tally(@stripped_by.rules)
  attachments.create(
    rules.caller(caller),
    @app,
    database.upload_folder(),
    @dump.file.blob.size,
    () => {
      // The store is given each of the stream's chunks, just as it came.
      claim Intake.next.calls.size <= 1
      claim if succeeds { last Intake.next returned next and next == result }

      if replace(edit is_new_file, false) { sync_unfinished_marks() }
      chunk = intake.next(() => @read(edit old_file))
      if chunk is none { tally.post(intake.bytes_masked()) }
      chunk
    },
    database,
    (state, _, file) => {
      bytes_masked = tally.collect(edit state)

      // The search found something to change, so one of the two reads went wrong.
      if notes_lost == 0 and bytes_masked == 0 { fail stored_file.unreadable() }
      @save(edit state, NewFile { file, notes_lost, bytes_masked })
    },
  )
}

// Stops the job at its next chunk if the rules change, so that it doesn't copy what they now name.
fn Job.read(self, edit old_file: Reader) -> List<u8>? {
  chunk = old_file.next()
  _ = @latest_record(database.state())
  chunk
}

// Returns the dump's record as it is now. Fails if it's gone, or the rules have changed.
fn Job.latest_record(self, state: State) -> Dump {
  claim if succeeds {
    state.dumps.row((@app, @id)) == result and state.apps.row(@app) == @stripped_by
  }

  (dump, current) = dumps.find_with_rules(state, @app, @id)
  if current != @stripped_by {
    fail error.conflict("the rules changed meanwhile, so strip it again", code: "rules_changed")
  }

  dump
}

fn Job.save(self, edit state: State, new_file: NewFile?) -> Dump {
  // The change that saves it finds the file that was read, and the rules that were used.
  claim before State.replace_dump(tables, app, id, stripped) {
    app == @app
      and id == @id
      and tables.apps.row(app) == @stripped_by
      and tables.dumps.row((app, id))?.file == @dump.file
      and stripped.file == (new_file?.file else @dump.file)
  }

  // If it has another file, a request under these same rules has already done the job.
  var dump = @latest_record(state)
  if dump.file != @dump.file { return dump }

  dump.rules_version = @stripped_by.rules_version
  if new_file is some(new) {
    dump.file = new.file
    dump.notes_kept -= new.notes_lost
    dump.notes_stripped += new.notes_lost
    dump.bytes_masked += new.bytes_masked
  }

  state.replace_dump(@app, @id, dump)
  dump
}
