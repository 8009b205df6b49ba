// Strips a stored dump again by the current rules, where it is or on its way to another
// application. The route for the first is here, and moves.stet has the other.
import error
import io
import server/attachments
import server/http { SignedIn }
import server/rules
import server/saved_state
import server/verbs { Verbs }
import ./dumps { DumpView }
import ./intake { Intake, would_change }
import ./memory
import ./note_rules { Rule, is_forbidden }
import ./state { database, App, Dump, Name, State }
import ./stored_file { Reader }
import ./stripped_file { StrippedFile }

// With a time limit, `cpu` is for each stretch of work. With none, it would be for the whole.
pub const job_limits = http.Options { time_limit: 24h, cpu: 5s }

pub fn add_routes(edit router: http.Router<Text>) {
  router.with(job_limits, group => group.write("POST /apps/:app/dumps/:id/strip", strip))
}

pub data Home { name: Text, app: App }

// A dump, where it is and where it's to end up, as they all were when the job began.
pub data Job { id: Text, dump: Dump, from: Home, to: Home, may_strip: Bool }

fn Job.is_move(self) -> Bool { @from.name != @to.name }

// A move mustn't let out what the old application holds back, or bring in what the new one forbids.
fn Job.rules(self) -> List<Rule> {
  claim every rule: Rule {
    result.has(rule)
      == (@to.app.rules.has(rule) or (@from.name != @to.name and @from.app.rules.has(rule)))
  }

  if @is_move() { @from.app.rules + @to.app.rules } else { @to.app.rules }
}

fn Job.check_loss(self, notes_lost: Size, bytes_masked: Size) {
  claim succeeds == (@may_strip or (notes_lost == 0 and bytes_masked == 0))

  if not @may_strip and (notes_lost > 0 or bytes_masked > 0) {
    fail error.conflict(
      "a rule would strip or mask part of this dump for good, so the move needs `strip`",
      code: "would_strip",
    )
  }
}

fn strip(caller: SignedIn<Text>, app: Name, id: Str) -> DumpView {
  (dump, current) = dumps.find_with_rules(database.state(), app, id)
  home = Home { name: app, app: current }
  job = Job { id, dump, from: home, to: home, may_strip: true }
  stripped = job.run(caller) catch e {
    if e.status != 503 { fail e }

    // The file may be gone because its dump was deleted, or was given another.
    latest = job.latest_record(database.state())
    if latest.file == dump.file { fail e }
    latest
  }

  dumps.view(app, id, stripped)
}

pub fn Job.run(self, caller: SignedIn<Text>) -> Dump {
  // A dump keeps its file only if it stays, and the job's rules would change nothing in it.
  claim before Job.save(_, _, new_file) {
    new_file is not none or (not @is_move() and Job.is_needed returned false)
  }

  claim never uses files except [Job.rewrite, saved_state.Store]
  claim never uses http.ServerTransport  // So what it reads isn't sent to the client.

  // A file counts against the application that it was stored for, so a move always makes a new one.
  if @is_move() or @is_needed() { return @rewrite(caller) }
  database.change(rules.caller(caller), (state, _) => @save(edit state, none))
}

// A dump with nothing to lose is still read to its end, so damage to it is found.
fn Job.is_needed(self) -> Bool {
  claim before Reader.new(file) { file == @dump.file and Reader.new never called }
  claim if succeeds {
    last would_change(used) returned answer and used == @rules() and answer == result
  }

  budget = memory.budget_for(:rewrites)
  var old_file = Reader(@dump.file, budget)
  would_change(@rules(), @dump.file.blob.size, budget, () => @read(edit old_file))
}

fn Job.rewrite(self, caller: SignedIn<Text>) -> Dump {
  // A dump is changed only once the whole of its file has been stripped by the job's rules.
  claim before Job.save {
    any Intake.next(stream) returned none { stream.has_stripped_by(@rules()) }
  }

  // Its record loses just the notes that they name.
  claim before Job.save(_, _, new_file) {
    any Intake.start returned stream {
      notes = stream.stripper.original.notes
      kept = notes.filter(note => not is_forbidden(@rules(), note))
      notes.size - kept.size == new_file?.notes_lost
    }
  }

  // The store's file is the only one that's written, and it gets one stream from its first byte.
  claim never uses files except [attachments.create, saved_state.Store, io.sync]
  claim before Reader.new(file) { file == @dump.file and Reader.new never called }
  claim Intake.start.calls.size <= 1
  claim before attachments.create { Intake.next never called and attachments.create never called }

  // It counts against the limits of the application that the dump ends up under.
  claim before attachments.create(_, owner) { owner == @to.name }

  budget = memory.budget_for(:rewrites)
  var old_file = Reader(@dump.file, budget)
  var intake = Intake.start(@rules(), @dump.file.blob.size, budget, () => @read(edit old_file))
  @check_loss(intake.notes_lost(), intake.bytes_masked())
  stripped_file.write(
    caller,
    @to.name,
    @dump.file.blob.size,
    @rules(),
    edit intake,
    () => @read(edit old_file),
    so_far => @check_loss(so_far.notes_lost(), so_far.bytes_masked()),
    (state, _, new) => @save(edit state, new),
  )
}

// Stops the job at its next chunk if the rules change, so that it doesn't copy what they now name.
fn Job.read(self, edit old_file: Reader) -> List<u8>? {
  chunk = old_file.next()
  _ = @latest_record(database.state())
  chunk
}

// Returns the dump's record as it is now. Fails if it's gone, or the rules have changed.
pub fn Job.latest_record(self, state: State) -> Dump {
  claim if succeeds {
    state.dumps.row((@from.name, @id)) == result and @has_same_rules(state)
  }

  (dump, current) = dumps.find_with_rules(state, @from.name, @id)
  if current != @from.app or state.apps.get(@to.name) != @to.app {
    action: error.Sentence = if @is_move() { "move" } else { "strip" }
    fail error.conflict("the rules changed meanwhile, so {action} it again", code: "rules_changed")
  }

  dump
}

spec fn Job.has_same_rules(self, state: State) -> Bool {
  state.apps.row(@from.name) == @from.app and state.apps.row(@to.name) == @to.app
}

fn Job.save(self, edit state: State, new_file: StrippedFile?) -> Dump {
  // The change that saves it finds the file that was read, and the rules that were used.
  claim before State.replace_dump(tables, app, id, stripped) {
    app == @from.name
      and app == @to.name
      and id == @id
      and @has_same_rules(tables)
      and tables.dumps.row((app, id))?.file == @dump.file
      and stripped.file == (new_file?.file else @dump.file)
  }

  // For a move, a repeat's file will do too, since it has the same hash.
  claim before State.move_dump(tables, from, to, id, moved) {
    from == @from.name
      and to == @to.name
      and id == @id
      and @has_same_rules(tables)
      and tables.dumps.row((from, id))?.file.sha256 == @dump.file.sha256
      and if new_file is some(new) { moved.file == new.file }
  }

  // A move that may not strip the dump leaves it with the very same bytes.
  claim before State.move_dump(tables, from, _, id, moved) {
    @may_strip or tables.dumps.row((from, id))?.file.sha256 == moved.file.sha256
  }

  claim if succeeds and @is_move() { state.dumps.row((@to.name, @id)) == result }

  var dump = @latest_record(state)
  if @is_move() {
    if dump.file.sha256 != @dump.file.sha256 { fail error.unavailable("the dump has changed") }
  } else if dump.file != @dump.file {
    return dump  // A request under these same rules has already done the job.
  }

  dump.rules_version = @to.app.rules_version
  if new_file is some(new) {
    @check_loss(new.notes_lost, new.bytes_masked)

    // A file that has lost nothing is an exact copy, unless the read went wrong.
    is_copy = new.notes_lost == 0 and new.bytes_masked == 0
    if is_copy and new.file.sha256 != dump.file.sha256 { fail stored_file.unreadable() }

    dump = new.put_in(dump, @to.app.rules_version)
    dump.notes_kept -= new.notes_lost
    dump.notes_stripped += new.notes_lost
    dump.bytes_masked += new.bytes_masked
  }

  if @is_move() {
    state.move_dump(@from.name, @to.name, @id, dump)
  } else {
    state.replace_dump(@to.name, @id, dump)
  }

  dump
}
