// The route by which a machine's reporter uploads a dump.
import error
import io
import server/api_keys
import server/attachments
import server/http { Request, Response, SignedIn }
import server/saved_state { Tx }
import server/verbs { Verbs }
import ./dumps
import ./incoming { Source }
import ./intake { Intake }
import ./memory
import ./rooms { Budget, Party, Room }
import ./state { database, App, Dump, Name, State }
import ./stripped_file { Origin, StrippedFile }
import ./upload_form { UploadForm }

const max_upload_size = 4 << 30

pub fn add_routes(edit router: http.Router<Text>) {
  options = http.Options {
    caller_kinds: ["team_key"],
    max_body: max_upload_size,
    stream_body: true,
    cpu: 5s,  // Refusing two full tables can take 0.4 s at a stretch, and more on a busy machine.
  }

  router.with(options, group => group.write_stream("POST /apps/:app/dumps", upload))
}

fn upload(caller: SignedIn<Text>, edit out: http.Stream, request: Request, app: Name) {
  // It's filed under the application in the path, and the machine whose key the caller has.
  claim before store_dump(_, admitted, _, _) {
    admitted.app == app and any api_keys.team_of(_, sender) returned team {
      identical(sender, caller) and team == admitted.machine
    }
  }

  // The store's file is the only one that's written.
  claim never uses files except [attachments.create, saved_state.Store, io.sync]
  claim store_dump.calls.size <= 1

  (admitted, _room) = admit(caller, app)
  var form = UploadForm.open(request, max_upload_size, () => out.next_chunk(request))
  response = store_dump(caller, admitted, edit form, () => out.next_chunk(request))
  out.send(response)
}

// An upload that has been let in. `stripped_by` is what its application had at that moment.
data Upload { app: Text, machine: Text, stripped_by: App, budget: Budget }

// Waits until there's memory for the upload, which it has for as long as the Room is kept.
fn admit(caller: SignedIn<Text>, app: Str) -> (Upload, Room) {
  machine =
    api_keys.team_of(database.members(), caller) else fail error.new(401, code: "key_revoked")

  budget = memory.budget_for(Party.of_machine(machine))
  room = budget.wait_for(:buffers, memory.upload_bytes)

  // Without this refusal, a misspelled name would have its dumps stored with nothing stripped.
  stripped_by = database.state().apps.get(app)
    else fail error.new(404, "this application has no rules yet", code: "unknown_app")

  (Upload { app, machine, stripped_by, budget }, room)
}

fn store_dump(
  caller: SignedIn<Text>,
  admitted: Upload,
  edit form: UploadForm,
  body: Source,
) -> Response {
  // A dump is recorded only once its whole upload has been stripped by the rules of `stripped_by`.
  claim before add_dump(_, _, app, stripped_by, from, _) {
    app == admitted.app
      and stripped_by == admitted.stripped_by
      and from.machine == admitted.machine
      and any Intake.next(stream) returned none { stream.has_stripped_by(stripped_by.rules) }
  }

  // The store gets one stream, by those rules and from its first byte.
  claim before Intake.start(used) {
    used == admitted.stripped_by.rules and Intake.start never called
  }

  claim before attachments.create { Intake.next never called and attachments.create never called }

  // It gets a chunk only if the application still has those rules. They're looked up after the wait
  // for the chunk, since one may be set during it.
  claim before stripped_file.hand_over {
    after Intake.next returned _ {
      any saved_state.Database<State>.state returned tables {
        tables.apps.row(admitted.app) == admitted.stripped_by
      }
    }
  }

  Upload { app, machine, stripped_by, budget } = admitted
  origin = Origin { build: form.build, signature: form.signature, machine }
  var intake = Intake.start(stripped_by.rules, max_upload_size, budget, () => form.next(body))
  stripped_file.write(
    caller,
    app,
    max_upload_size,
    stripped_by.rules,
    edit intake,
    () => form.next(() => receive_unless_rules_change(admitted, body)),
    _ => check_rules(database.state(), app, stripped_by),
    (state, tx, new) => add_dump(edit state, edit tx, app, stripped_by, origin, new),
  )
}

// Much may arrive that gives the store no chunk, such as the rest of the form, and a file that was
// stripped by old rules mustn't stay on the disk meanwhile.
fn receive_unless_rules_change(admitted: Upload, body: Source) -> List<u8>? {
  arrived = body()
  check_rules(database.state(), admitted.app, admitted.stripped_by)
  arrived
}

fn check_rules(state: State, app: Str, stripped_by: App) {
  claim succeeds == (state.apps.row(app) == stripped_by)

  if state.apps.read(app, it => it == stripped_by) != true {
    fail error.conflict(
      "the rules changed during the upload, so send it again",
      code: "rules_changed",
    )
  }
}

fn add_dump(
  edit state: State,
  edit tx: Tx,
  app: Str,
  stripped_by: App,
  origin: Origin,
  new: StrippedFile,
) -> Response {
  // The application has those very rules in the change that adds the record.
  claim before State.insert_dump(tables, name, _, inserted) {
    name == app
      and tables.apps.row(app) == stripped_by
      and inserted.rules_version == stripped_by.rules_version
      and (inserted.build, inserted.signature, inserted.machine)
        == (origin.build, origin.signature, origin.machine)
      and (inserted.notes_kept, inserted.notes_stripped, inserted.bytes_masked)
        == (new.notes_kept, new.notes_lost, new.bytes_masked)
      and inserted.file == new.file
      and inserted.draft == new.draft
      and inserted.received_at == (old tx).now
  }

  // A repeat gives a stored dump its own file, which has the same hash, and changes no count.
  claim before State.replace_dump(tables, name, id, renewed) {
    name == app
      and tables.apps.row(app) == stripped_by
      and tables.dumps.row((app, id)) is some(first)
      and first.report_key(app)
        == (app, origin.machine, origin.build, origin.signature, new.file.sha256)
      and renewed == Dump {
        ..first,
        rules_version: stripped_by.rules_version,
        file: new.file,
        draft: new.draft,
      }
  }

  // An upload is never answered and then thrown away.
  claim if succeeds { State.insert_dump called or State.replace_dump called }

  check_rules(state, app, stripped_by)
  dump = new.new_record(origin, tx.now, stripped_by.rules_version)

  // A reporter that got no reply sends the dump again. The stored file may have been damaged since,
  // and only reading all of it could tell, so the new one always takes its place.
  oldest_alike = state.dumps.all_with_key(it => it.report, dump.report_key(app)).limit(1).to_list()
  if oldest_alike.first() is some(((_, first_id), first)) {
    renewed = new.put_in(first, stripped_by.rules_version)
    state.replace_dump(app, first_id, renewed)
    return http.json_of(200, dumps.view(app, first_id, renewed))
  }

  memory.check_room_for_record(state, app, dump)
  id = tx.new_id()
  state.insert_dump(app, id, dump)
  http.json_of(201, dumps.view(app, id, dump))
}
