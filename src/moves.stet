// The route by which an engineer moves a dump to another application.
import error
import json { Json }
import server/attachments
import server/http { SignedIn }
import server/saved_state
import server/verbs { Verbs }
import ./dumps { DumpView }
import ./note_rules { Rule }
import ./rewriting { has_stripped_all_by, is_count_of_lost_notes, route_limits }
import ./state { database, App, Dump, Name, State }
import ./stripped_file { StrippedFile }

pub fn add_routes(edit router: http.Router<Text>) {
  router.with(route_limits, group => group.write("POST /apps/:app/dumps/:id/move", move))
}

data Destination is Json { to: Name, strip: Bool = false }

data Home { app: Text, rule_set: App }

// A dump, where it is and where it's to end up, as they all were when the move began.
data Move { id: Text, dump: Dump, from: Home, to: Home, may_strip: Bool }

fn move(caller: SignedIn<Text>, app: Name, id: Str, destination: Destination) -> DumpView {
  claim before Move.run(job, _) {
    job.from.app == app
      and job.id == id
      and job.to.app == destination.to
      and job.to.app != app
      and job.may_strip == destination.strip
  }

  to = destination.to
  loop {
    job = plan(database.state(), app, id, to, destination.strip)
    if to == app { return dumps.view(app, id, job.dump) }

    moved = job.run(caller) catch e {
      // If the store can't tell whether it saved the move, 404 would be the wrong answer.
      if e.status != 503 or not e.had_no_effect() { fail e }

      // A dump that has a new file has still to be moved, so the move begins again with that.
      if job.latest_record(database.state()).file == job.dump.file { fail e }
      continue
    }

    return dumps.view(to, id, moved)
  }
}

fn plan(state: State, app: Str, id: Str, to: Str, may_strip: Bool) -> Move {
  (dump, old_rules) = dumps.find_with_rules(state, app, id)
  new_rules =
    state.apps.get(to) else fail error.new(404, "`to` names no application", code: "unknown_app")
  Move {
    id,
    dump,
    from: Home { app, rule_set: old_rules },
    to: Home { app: to, rule_set: new_rules },
    may_strip,
  }
}

// A file counts against the application that it was stored for, so a move always makes a new one.
fn Move.run(self, caller: SignedIn<Text>) -> Dump {
  claim before Move.save { has_stripped_all_by(@rules()) }
  claim before Move.save(_, _, new) { is_count_of_lost_notes(@rules(), new.notes_lost) }
  claim before rewriting.rewrite(_, file) { file == @dump.file and rewriting.rewrite never called }
  claim before attachments.create(_, owner) { owner == @to.app }
  claim never uses files except [rewriting.rewrite, saved_state.Store]
  claim never uses http.ServerTransport  // So what it reads isn't sent to the client.

  rewriting.rewrite(
    caller,
    @dump.file,
    @to.app,
    @rules(),
    check_record: () => { _ = @latest_record(database.state()) },
    check_loss: so_far => @check_loss(so_far.notes_lost(), so_far.bytes_masked()),
    save: (state, _, new) => @save(edit state, new),
  )
}

// A move mustn't let out what the old application holds back, or bring in what the new one forbids.
fn Move.rules(self) -> List<Rule> {
  claim every rule: Rule {
    result.has(rule) == (@from.rule_set.rules.has(rule) or @to.rule_set.rules.has(rule))
  }

  @from.rule_set.rules + @to.rule_set.rules
}

// This is asked at three points:
// - Once the tables have been read, so a lost note is refused before any file is made for it.
// - After each chunk, so a masked byte is refused without copying the rest.
// - In the change that saves the move. The others only stop it early, and the proof that it keeps
//   every byte rests on this one.
fn Move.check_loss(self, notes_lost: Size, bytes_masked: Size) {
  claim succeeds == (@may_strip or (notes_lost == 0 and bytes_masked == 0))

  if not @may_strip and (notes_lost > 0 or bytes_masked > 0) {
    fail error.conflict(
      "a rule would strip or mask part of this dump for good, so the move needs `strip`",
      code: "would_strip",
    )
  }
}

// Returns the dump's record as it is now. Fails if it's gone, or either's rules have changed.
fn Move.latest_record(self, state: State) -> Dump {
  claim if succeeds {
    state.dumps.row((@from.app, @id)) == result and @has_same_rules(state)
  }

  (dump, current) = dumps.find_with_rules(state, @from.app, @id)
  if current != @from.rule_set or state.apps.get(@to.app) != @to.rule_set {
    fail rewriting.rules_changed("move")
  }

  dump
}

spec fn Move.has_same_rules(self, state: State) -> Bool {
  state.apps.row(@from.app) == @from.rule_set and state.apps.row(@to.app) == @to.rule_set
}

fn Move.save(self, edit state: State, new: StrippedFile) -> Dump {
  // The change that saves it finds the bytes that were read, and the rules that were used.
  claim before State.move_dump(tables, from, to, id, moved) {
    from == @from.app
      and to == @to.app
      and id == @id
      and @has_same_rules(tables)
      and tables.dumps.row((from, id))?.file.sha256 == @dump.file.sha256
      and moved.file == new.file
  }

  // A move that may not strip the dump leaves it with the very same bytes.
  claim before State.move_dump(tables, from, _, id, moved) {
    @may_strip or tables.dumps.row((from, id))?.file.sha256 == moved.file.sha256
  }

  claim if succeeds { state.dumps.row((@to.app, @id)) == result }

  // After a repeat, the copy is still good. After a strip it isn't, and `move` begins again.
  dump = @latest_record(state)
  if dump.file.sha256 != @dump.file.sha256 { fail error.unavailable("the dump has changed") }

  @check_loss(new.notes_lost, new.bytes_masked)
  moved = rewriting.updated_record(dump, new, @to.rule_set.rules_version)
  state.move_dump(@from.app, @to.app, @id, moved)
  moved
}
