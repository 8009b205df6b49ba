// These tests break each rule in `State.rules` on purpose. The routes never do, so nothing else
// would notice if a rule were weakened or removed.
import ./note_rules { Rule }

// Returns whether the rules allow this edit to a State that has one application.
fn is_allowed(make_edit: fn(edit State)) -> Bool {
  var before = State {}
  before.apps.put("editor", App { rules: [Rule { note_type: 6 }], rules_version: 2 })
  is_allowed_from(before, make_edit)
}

fn is_allowed_from(before: State, make_edit: fn(edit State)) -> Bool {
  var after = copy before, tx = saved_state.fake_tx("ann", Moment.epoch())
  make_edit(edit after)
  saved_state.run_rules(before, after, edit tx)
  tx.broken_rule is none
}

test "new rules get a new version" {
  expect is_allowed(state => state.apps.put("editor", App { rules: [], rules_version: 3 }))
  expect not is_allowed(state => state.apps.put("editor", App { rules: [], rules_version: 2 }))
  expect not is_allowed(state => state.apps.remove("editor"))
}

fn dump_under(rules_version: Int) -> Dump {
  Dump {
    build: "1.0",
    signature: "SIGSEGV",
    machine: "rig-1",
    received_at: Moment.epoch(),
    rules_version,
    notes_kept: 2,
    notes_stripped: 1,
    bytes_masked: 3,
    file: attachments.fake_file(),
  }
}

test "a dump is saved only under the rules that stripped it" {
  expect is_allowed(state => state.dumps.insert(("editor", "a"), dump_under(2)))
  expect not is_allowed(state => state.dumps.insert(("editor", "a"), dump_under(1)))
  expect not is_allowed(state => state.dumps.insert(("shell", "a"), dump_under(2)))
}

test "a dump can't be under two applications" {
  var state = State {}
  state.insert_dump("editor", "a", dump_under(1))
  expect state.dumps.has_conflict(("viewer", "a"), dump_under(1))
  expect not state.dumps.has_conflict(("viewer", "b"), dump_under(1))

  state.move_dump("editor", "viewer", "a", dump_under(1))
  expect state.dumps.all().keys() == [("viewer", "a")]
}

// Returns whether the rules let a dump that was stored under older ones be edited like this. They
// have to say the same if it's moved as well.
fn allows_dump_edit(make_edit: fn(edit Dump)) -> Bool {
  var before = State {}, dump = dump_under(2)
  before.apps.put("editor", App { rules: [], rules_version: 2 })
  before.apps.put("viewer", App { rules: [], rules_version: 2 })
  before.insert_dump("editor", "a", dump_under(1))
  expect is_allowed_from(before, state => state.remove_dump("editor", "a"))

  make_edit(edit dump)
  may_replace = is_allowed_from(before, state => state.replace_dump("editor", "a", dump))
  expect is_allowed_from(before, state => state.move_dump("editor", "viewer", "a", dump))
    == may_replace
  may_replace
}

test "a stored dump changes only by losing notes or being masked" {
  expect allows_dump_edit(_ => {})
  smaller = attachments.fake_file("fewer notes")
  expect allows_dump_edit(it => it = Dump { ..it, notes_kept: 1, notes_stripped: 2, file: smaller })
  expect not allows_dump_edit(it => it = Dump { ..it, notes_kept: 1, file: smaller })
  expect not allows_dump_edit(it => it = Dump { ..it, notes_kept: 3, notes_stripped: 0 })
  expect not allows_dump_edit(dump => dump.file = attachments.fake_file("other bytes"))
  masked = attachments.fake_file("TOKEN=***")
  expect allows_dump_edit(it => it = Dump { ..it, bytes_masked: 4, file: masked })
  expect not allows_dump_edit(dump => dump.bytes_masked -= 1)
  expect not allows_dump_edit(it => it = Dump {
    ..it,
    notes_kept: 3,
    notes_stripped: 0,
    bytes_masked: 4,
  })

  expect not allows_dump_edit(dump => dump.build = "2.0")
  expect not allows_dump_edit(dump => dump.signature = "SIGBUS")
  expect not allows_dump_edit(dump => dump.machine = "rig-2")
  expect not allows_dump_edit(dump => dump.received_at += 1s)
  expect not allows_dump_edit(dump => dump.notes_kept += 1)
  expect not allows_dump_edit(dump => dump.notes_stripped += 1)
}
