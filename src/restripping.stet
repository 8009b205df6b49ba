// The route by which an engineer strips a stored dump again, by its application's current rules.
import server/attachments
import server/http { SignedIn }
import server/rules
import server/saved_state
import server/verbs { Verbs }
import ./dumps { DumpView }
import ./intake { would_change }
import ./memory
import ./rewriting { has_stripped_all_by, is_count_of_lost_notes, read_next, route_limits }
import ./state { database, App, Dump, Name, State }
import ./stored_file { Reader }
import ./stripped_file { StrippedFile }

pub fn add_routes(edit router: http.Router<Text>) {
  router.with(route_limits, group => group.write("POST /apps/:app/dumps/:id/strip", strip))
}

// A dump and its application's rules, as they were when the request began.
data Strip { app: Text, id: Text, dump: Dump, rule_set: App }

fn strip(caller: SignedIn<Text>, app: Name, id: Str) -> DumpView {
  (dump, rule_set) = dumps.find_with_rules(database.state(), app, id)
  job = Strip { app, id, dump, rule_set }
  stripped = job.run(caller) catch e {
    if e.status != 503 { fail e }

    // A dump that has a new file under the same rules has been stripped by them, so there's nothing
    // left to do. That's so even if this request's own save put it there, and couldn't tell.
    latest = job.latest_record(database.state())
    if latest.file == dump.file { fail e }
    latest
  }

  dumps.view(app, id, stripped)
}

fn Strip.run(self, caller: SignedIn<Text>) -> Dump {
  // A dump keeps its file only if the rules would change nothing in it.
  claim before Strip.save(_, _, new_file) { new_file is not none or Strip.is_needed returned false }

  claim never uses files except [Strip.rewrite, saved_state.Store]
  claim never uses http.ServerTransport  // So what it reads isn't sent to the client.

  if @is_needed() { return @rewrite(caller) }
  database.change(rules.caller(caller), (state, _) => @save(edit state, none))
}

// A dump with nothing to lose is still read to its end, so damage to it is found.
fn Strip.is_needed(self) -> Bool {
  claim before Reader.new(file) { file == @dump.file and Reader.new never called }
  claim if succeeds {
    last would_change(used) returned answer and used == @rule_set.rules and answer == result
  }

  budget = memory.budget_for(:rewrites)
  var reader = Reader(@dump.file, budget)
  would_change(@rule_set.rules, @dump.file.blob.size, budget, () => {
    read_next(edit reader, () => @check_record())
  })
}

fn Strip.rewrite(self, caller: SignedIn<Text>) -> Dump {
  claim before Strip.save { has_stripped_all_by(@rule_set.rules) }
  claim before Strip.save(_, _, new) { is_count_of_lost_notes(@rule_set.rules, new?.notes_lost) }
  claim before rewriting.rewrite(_, file) { file == @dump.file and rewriting.rewrite never called }
  claim before attachments.create(_, owner) { owner == @app }
  claim never uses files except [rewriting.rewrite, saved_state.Store]

  rewriting.rewrite(
    caller,
    @dump.file,
    @app,
    @rule_set.rules,
    check_record: () => @check_record(),
    check_loss: _ => {},
    save: (state, _, new) => @save(edit state, new),
  )
}

fn Strip.check_record(self) { _ = @latest_record(database.state()) }

// Returns the dump's record as it is now. Fails if it's gone, or the rules have changed.
fn Strip.latest_record(self, state: State) -> Dump {
  claim if succeeds {
    state.dumps.row((@app, @id)) == result and state.apps.row(@app) == @rule_set
  }

  (dump, current) = dumps.find_with_rules(state, @app, @id)
  if current != @rule_set { fail rewriting.rules_changed("strip") }
  dump
}

fn Strip.save(self, edit state: State, new_file: StrippedFile?) -> Dump {
  // The change that saves it finds the file that was read, and the rules that were used.
  claim before State.replace_dump(tables, app, id, stripped) {
    app == @app
      and id == @id
      and tables.apps.row(app) == @rule_set
      and tables.dumps.row((app, id))?.file == @dump.file
      and stripped.file == (new_file?.file else @dump.file)
  }

  dump = @latest_record(state)
  if dump.file != @dump.file { return dump }  // Another request has done the job, as in `strip`.

  rules_version = @rule_set.rules_version
  stripped = if new_file is some(new) {
    rewriting.updated_record(dump, new, rules_version)
  } else {
    Dump { ..dump, rules_version }
  }

  state.replace_dump(@app, @id, stripped)
  stripped
}
