// The route by which a machine's reporter uploads a dump.
import error
import io
import multipart
import server/api_keys
import server/attachments
import server/http { Request, Response, SignedIn }
import server/saved_state { Tx }
import server/verbs { Verbs }
import ./drafts
import ./dumps
import ./intake { Intake }
import ./memory
import ./rooms { Party }
import ./state { database, App, Dump, Label, Name, State }
import ./store_layout { sync_unfinished_marks }
import ./tally { Tally }

const max_upload_size = 4 << 30

pub fn add_routes(edit router: http.Router<Text>) {
  options = http.Options {
    caller_kinds: ["team_key"],
    max_body: max_upload_size,
    stream_body: true,
    cpu: 5s,  // Refusing two full tables can take 0.4 s at a stretch, and more on a busy machine.
  }

  router.with(options, group => group.write_stream("POST /apps/:app/dumps", upload))
}

fn upload(caller: SignedIn<Text>, edit out: http.Stream, request: Request, app: Name) {
  // A dump is recorded only once its whole upload has been stripped by the rules of `stripped_by`.
  claim before add_dump(_, _, name, stripped_by, dump) {
    name == app
      and dump.rules_version == stripped_by.rules_version
      and any Intake.next(stream) returned none { stream.has_stripped_by(stripped_by.rules) }
  }

  // It's filed under the machine whose key the caller has.
  claim before add_dump(_, _, _, _, dump) {
    any api_keys.team_of(_, sender) returned team {
      identical(sender, caller) and team == dump.machine
    }
  }

  // The store's file is the only one that's written, and it gets one stream from its first byte.
  claim never uses files except [attachments.create, saved_state.Store, io.sync]
  claim Intake.start.calls.size <= 1
  claim before attachments.create { Intake.next never called and attachments.create never called }

  // The rules that are checked are the ones that the stream is stripped by.
  claim before next_for_store(name, stripped_by) {
    name == app and any Intake.start(used) returned _ { used == stripped_by.rules }
  }

  machine =
    api_keys.team_of(database.members(), caller) else fail error.new(401, code: "key_revoked")

  budget = memory.budget_for(Party.of_machine(machine))
  _room = budget.wait_for(:buffers, memory.upload_bytes)

  // Without this refusal, a misspelled name would have its dumps stored with nothing stripped.
  current = database.state().apps.get(app)
    else fail error.new(404, "this application has no rules yet", code: "unknown_app")

  var form =
    multipart.form(request.header("content-type"), max_files: 1, max_bytes: max_upload_size)
  var field_bytes: Size = 0
  part = form.next_file(() => receive(edit out, request, edit field_bytes))
  _ = error.check_field(
    "dump",
    if part?.field_name == "dump" { part } else { none },
    "has to be a file",
  )
  (build, signature) = (label_in(edit form, "build"), label_in(edit form, "signature"))

  var intake = Intake.start(current.rules, max_upload_size, budget, () => {
    var bytes: Size = 0
    form.next_chunk(() => receive(edit out, request, edit bytes))
  })

  notes_kept = intake.stripper.notes_kept
  notes_stripped = intake.notes_lost()

  // The file is synced before its row is saved, and is deleted if the row never is.
  var is_new_file = true
  tally = Tally(current.rules)

  // allow(unused-provider): The source creates no file.
  response = drafts.create(
    caller,
    app,
    max_upload_size,
    () => {
      // The store is given each of the stream's chunks, just as it came.
      claim Intake.next.calls.size <= 1
      claim if succeeds { last Intake.next returned next and next == result }

      // It gives up on a source that keeps giving it nothing, however sound the dump is.
      claim if succeeds and result is some(chunk) { not chunk.is_empty() }

      // The rules are looked up after the wait for the chunk, since one may be set during it.
      claim if succeeds {
        after Intake.next returned _ {
          any saved_state.Database<State>.state returned tables { tables.apps.row(app) == current }
        }
      }

      if replace(edit is_new_file, false) { sync_unfinished_marks() }
      chunk = next_for_store(app, current, edit intake, edit form, edit out, request)
      if chunk is none { tally.post(intake.bytes_masked()) }
      chunk
    },
    (state, tx, written) => {
      rules_version = current.rules_version
      bytes_masked = tally.collect(edit state)
      add_dump(edit state, edit tx, app, current, Dump {
        build,
        signature,
        machine,
        received_at: tx.now,
        rules_version,
        notes_kept,
        notes_stripped,
        bytes_masked,
        file: written.file,
        draft: written.draft,
      })
    },
  )

  out.send(response)
}

// `earlier` counts what the form has taken without giving any of the dump. That's its text fields,
// of which it keeps up to 1 MiB, and for which the upload took no room.
fn receive(edit out: http.Stream, request: Request, edit earlier: Size) -> List<u8>? {
  if earlier > memory.small_fields_bytes { rooms.refuse_if_short_of(memory.large_fields_margin) }
  chunk = try out.next_chunk(request)
  earlier += chunk.size
  chunk
}

fn label_in(edit form: multipart.Reader, name: Str) -> Label {
  text = error.check_field(name, form.field_so_far(name), "has to come before the dump")
  error.check_field(name, Label.of(text), "must have 1 to 1,000 bytes")
}

// Returns the stripped dump's next bytes, unless the rules have changed.
fn next_for_store(
  app: Str,
  stripped_by: App,
  edit intake: Intake,
  edit form: multipart.Reader,
  edit out: http.Stream,
  request: Request,
) -> List<u8>? {
  // Much may arrive that gives the store nothing, such as the rest of the form, and a file that was
  // stripped by old rules mustn't stay on the disk meanwhile.
  chunk = intake.next(() => {
    var bytes: Size = 0
    form.next_chunk(() => {
      arrived = receive(edit out, request, edit bytes)
      check_rules(database.state(), app, stripped_by)
      arrived
    })
  })

  // This chunk may have arrived earlier, with the head.
  check_rules(database.state(), app, stripped_by)
  chunk
}

fn check_rules(state: State, app: Str, stripped_by: App) {
  claim succeeds == (state.apps.row(app) == stripped_by)

  if state.apps.read(app, it => it == stripped_by) != true {
    fail error.conflict(
      "the rules changed during the upload, so send it again",
      code: "rules_changed",
    )
  }
}

fn add_dump(edit state: State, edit tx: Tx, app: Str, stripped_by: App, dump: Dump) -> Response {
  // The application has those very rules in the change that adds the record.
  claim before State.insert_dump(tables, name, _, inserted) {
    name == app and identical(inserted, dump) and tables.apps.row(app) == stripped_by
  }

  // A repeat gives a stored dump its own file, which has the same hash, and changes no count.
  claim before State.replace_dump(tables, name, id, renewed) {
    name == app
      and tables.apps.row(app) == stripped_by
      and tables.dumps.row((app, id)) is some(first)
      and first.report_key(app) == dump.report_key(app)
      and renewed
        == Dump { ..first, rules_version: dump.rules_version, file: dump.file, draft: dump.draft }
  }

  // An upload is never answered and then thrown away.
  claim if succeeds { State.insert_dump called or State.replace_dump called }

  check_rules(state, app, stripped_by)

  // A reporter that got no reply sends the dump again. The stored file may have been damaged since,
  // and only reading all of it could tell, so the new one always takes its place.
  oldest_alike = state.dumps.all_with_key(it => it.report, dump.report_key(app)).limit(1).to_list()
  if oldest_alike.first() is some(((_, first_id), first)) {
    renewed = Dump {
      ..first,
      rules_version: dump.rules_version,
      file: dump.file,
      draft: dump.draft,
    }

    state.replace_dump(app, first_id, renewed)
    return http.json_of(200, dumps.view(app, first_id, renewed))
  }

  memory.check_room_for_record(state, app, dump)
  id = tx.new_id()
  state.insert_dump(app, id, dump)
  http.json_of(201, dumps.view(app, id, dump))
}
