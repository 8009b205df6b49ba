// The route by which an engineer strips a stored dump again, by its application's current rules.
import error
import server/attachments { File }
import server/http { SignedIn }
import server/rules
import server/verbs { Verbs }
import ./dumps { DumpView }
import ./intake { Intake }
import ./state { database, sync_unfinished_marks, App, Dump, Name, State }
import ./stored_file { Reader }

pub fn add_routes(edit router: http.Router<Text>) {
  // With a time limit, `cpu` is for each stretch of work. With none, it would be for the whole.
  options = http.Options { time_limit: 24h, cpu: 5s }
  router.with(options, group => group.write("POST /apps/:app/dumps/:id/strip", strip))
}

// A dump and its application's rules, as they were when the request began.
data Job { app: Text, id: Text, dump: Dump, stripped_by: App }

fn strip(caller: SignedIn<Text>, app: Name, id: Str) -> DumpView {
  (dump, stripped_by) = dumps.find_with_rules(database.state(), app, id)
  job = Job { app, id, dump, stripped_by }
  stripped = job.run(caller) catch e {
    if e.status != 503 { fail e }

    // The file may be gone because its dump was deleted, or was given another.
    job.newer_record(database.state()) else fail e
  }

  dumps.view(app, id, stripped)
}

fn Job.run(self, caller: SignedIn<Text>) -> Dump {
  var old_file = Reader(@dump.file)
  var intake = Intake.start(@stripped_by.rules, @dump.file.blob.size, () => @read(edit old_file))
  notes_lost = intake.stripper.original.notes.size - intake.stripper.kept.notes.size

  // Such a dump keeps its file, which is still read to its end, in case it's damaged.
  if notes_lost == 0 {
    while intake.next(() => @read(edit old_file)) is not none {}
    return database.change(rules.caller(caller), (state, _) => @save(edit state, @dump.file, 0))
  }

  var is_new_file = true
  attachments.create(
    rules.caller(caller),
    @app,
    database.upload_folder(),
    @dump.file.blob.size,
    () => {
      if replace(edit is_new_file, false) { sync_unfinished_marks() }
      intake.next(() => @read(edit old_file))
    },
    database,
    (state, _, file) => @save(edit state, file, notes_lost),
  )
}

// Stops the job at its next chunk if the rules change, so that it doesn't copy what they now name.
fn Job.read(self, edit old_file: Reader) -> List<u8>? {
  chunk = old_file.next()
  _ = @newer_record(database.state())
  chunk
}

// Returns the dump's record if another request has done the job meanwhile, as any that gives it a
// new file under these rules has. Fails if the dump is gone, or the rules have changed.
fn Job.newer_record(self, state: State) -> Dump? {
  (dump, current) = dumps.find_with_rules(state, @app, @id)
  if current != @stripped_by {
    fail error.conflict("the rules changed meanwhile, so strip it again", code: "rules_changed")
  }

  if dump.file == @dump.file { none } else { dump }
}

fn Job.save(self, edit state: State, file: File, notes_lost: Int) -> Dump {
  if @newer_record(state) is some(newer) { return newer }

  stripped = Dump {
    ..@dump,
    rules_version: @stripped_by.rules_version,
    notes_kept: @dump.notes_kept - notes_lost,
    notes_stripped: @dump.notes_stripped + notes_lost,
    file,
  }

  state.replace_dump(@app, @id, stripped)
  stripped
}
