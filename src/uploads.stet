// The route by which a machine's reporter uploads a dump.
import error
import io
import multipart
import server/api_keys
import server/attachments
import server/http { Request, Response, SignedIn }
import server/saved_state { Tx }
import server/verbs { Verbs }
import ./dumps
import ./intake { Intake }
import ./memory
import ./rooms { Party }
import ./state { database, App, Dump, Label, Name, State }
import ./stripped_file { Origin, StrippedFile }

const max_upload_size = 4 << 30

pub fn add_routes(edit router: http.Router<Text>) {
  options = http.Options {
    caller_kinds: ["team_key"],
    max_body: max_upload_size,
    stream_body: true,
    cpu: 5s,  // Refusing two full tables can take 0.4 s at a stretch, and more on a busy machine.
  }

  router.with(options, group => group.write_stream("POST /apps/:app/dumps", upload))
}

fn upload(caller: SignedIn<Text>, edit out: http.Stream, request: Request, app: Name) {
  // A dump is recorded only once its whole upload has been stripped by the rules of `stripped_by`.
  claim before add_dump(_, _, name, stripped_by, _, _) {
    name == app
      and any Intake.next(stream) returned none { stream.has_stripped_by(stripped_by.rules) }
  }

  // It's filed under the machine whose key the caller has.
  claim before add_dump(_, _, _, _, from, _) {
    any api_keys.team_of(_, sender) returned team {
      identical(sender, caller) and team == from.machine
    }
  }

  // The store's file is the only one that's written, and it gets one stream from its first byte.
  claim never uses files except [attachments.create, saved_state.Store, io.sync]
  claim Intake.start.calls.size <= 1
  claim before attachments.create { Intake.next never called and attachments.create never called }

  // The store gets a chunk only if the application still has the rules that stripped it. They're
  // looked up after the wait for the chunk, since one may be set during it.
  claim before stripped_file.hand_over {
    any check_rules(_, _, stripped_by) returned _ {
      after Intake.next returned _ {
        any saved_state.Database<State>.state returned tables {
          tables.apps.row(app) == stripped_by
        }
      }
    }
  }

  claim before check_rules(_, name, stripped_by) {
    name == app and any Intake.start(used) returned _ { used == stripped_by.rules }
  }

  machine =
    api_keys.team_of(database.members(), caller) else fail error.new(401, code: "key_revoked")

  budget = memory.budget_for(Party.of_machine(machine))
  _room = budget.wait_for(:buffers, memory.upload_bytes)

  // Without this refusal, a misspelled name would have its dumps stored with nothing stripped.
  current = database.state().apps.get(app)
    else fail error.new(404, "this application has no rules yet", code: "unknown_app")

  var form =
    multipart.form(request.header("content-type"), max_files: 1, max_bytes: max_upload_size)
  var field_bytes: Size = 0
  part = form.next_file(() => receive(edit out, request, edit field_bytes))
  _ = error.check_field(
    "dump",
    if part?.field_name == "dump" { part } else { none },
    "has to be a file",
  )
  (build, signature) = (label_in(edit form, "build"), label_in(edit form, "signature"))

  var intake = Intake.start(current.rules, max_upload_size, budget, () => {
    var bytes: Size = 0
    form.next_chunk(() => receive(edit out, request, edit bytes))
  })

  origin = Origin { build, signature, machine }
  response = stripped_file.write(
    caller,
    app,
    max_upload_size,
    current.rules,
    edit intake,
    () => {
      // Much may arrive that gives the store nothing, such as the rest of the form, and a file that
      // was stripped by old rules mustn't stay on the disk meanwhile.
      var bytes: Size = 0
      form.next_chunk(() => {
        arrived = receive(edit out, request, edit bytes)
        check_rules(database.state(), app, current)
        arrived
      })
    },
    _ => check_rules(database.state(), app, current),
    (state, tx, new) => add_dump(edit state, edit tx, app, current, origin, new),
  )

  out.send(response)
}

// `earlier` counts what the form has taken without giving any of the dump. That's its text fields,
// of which it keeps up to 1 MiB, and for which the upload took no room.
fn receive(edit out: http.Stream, request: Request, edit earlier: Size) -> List<u8>? {
  if earlier > memory.small_fields_bytes { rooms.refuse_if_short_of(memory.large_fields_margin) }
  chunk = try out.next_chunk(request)
  earlier += chunk.size
  chunk
}

fn label_in(edit form: multipart.Reader, name: Str) -> Label {
  text = error.check_field(name, form.field_so_far(name), "has to come before the dump")
  error.check_field(name, Label.of(text), "must have 1 to 1,000 bytes")
}

fn check_rules(state: State, app: Str, stripped_by: App) {
  claim succeeds == (state.apps.row(app) == stripped_by)

  if state.apps.read(app, it => it == stripped_by) != true {
    fail error.conflict(
      "the rules changed during the upload, so send it again",
      code: "rules_changed",
    )
  }
}

fn add_dump(
  edit state: State,
  edit tx: Tx,
  app: Str,
  stripped_by: App,
  origin: Origin,
  new: StrippedFile,
) -> Response {
  // The application has those very rules in the change that adds the record.
  claim before State.insert_dump(tables, name, _, inserted) {
    name == app
      and tables.apps.row(app) == stripped_by
      and inserted.rules_version == stripped_by.rules_version
      and (inserted.build, inserted.signature, inserted.machine)
        == (origin.build, origin.signature, origin.machine)
      and (inserted.notes_kept, inserted.notes_stripped, inserted.bytes_masked)
        == (new.notes_kept, new.notes_lost, new.bytes_masked)
      and inserted.file == new.file
      and inserted.draft == new.draft
      and inserted.received_at == (old tx).now
  }

  // A repeat gives a stored dump its own file, which has the same hash, and changes no count.
  claim before State.replace_dump(tables, name, id, renewed) {
    name == app
      and tables.apps.row(app) == stripped_by
      and tables.dumps.row((app, id)) is some(first)
      and first.report_key(app)
        == (app, origin.machine, origin.build, origin.signature, new.file.sha256)
      and renewed == Dump {
        ..first,
        rules_version: stripped_by.rules_version,
        file: new.file,
        draft: new.draft,
      }
  }

  // An upload is never answered and then thrown away.
  claim if succeeds { State.insert_dump called or State.replace_dump called }

  check_rules(state, app, stripped_by)
  dump = new.new_record(origin, tx.now, stripped_by.rules_version)

  // A reporter that got no reply sends the dump again. The stored file may have been damaged since,
  // and only reading all of it could tell, so the new one always takes its place.
  oldest_alike = state.dumps.all_with_key(it => it.report, dump.report_key(app)).limit(1).to_list()
  if oldest_alike.first() is some(((_, first_id), first)) {
    renewed = new.put_in(first, stripped_by.rules_version)
    state.replace_dump(app, first_id, renewed)
    return http.json_of(200, dumps.view(app, first_id, renewed))
  }

  memory.check_room_for_record(state, app, dump)
  id = tx.new_id()
  state.insert_dump(app, id, dump)
  http.json_of(201, dumps.view(app, id, dump))
}
