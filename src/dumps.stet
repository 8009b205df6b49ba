// The routes by which engineers get at stored dumps.
import error
import json { Json }
import server/attachments
import server/http { Request, Response, SignedIn }
import server/saved_state
import server/verbs { Verbs }
import ./intake { would_change }
import ./memory
import ./note_rules { has_masks, is_forbidden, must_strip }
import ./paging { PageSize }
import ./state { database, App, Dump, Label, Name, State }
import ./stored_file { Reader }

pub fn add_routes(edit router: http.Router<Text>) {
  router.read("GET /apps/:app/dumps", list)
  router.read("GET /apps/:app/dumps/:id", show)
  router.write("DELETE /apps/:app/dumps/:id", delete)

  // A download may have to compare a full table of notes with the most rules, as an upload does.
  // A search for secrets takes longer, but the count starts again at each read of the file.
  router.with(http.Options { cpu: 5s }, group => {
    group.stream("GET /apps/:app/dumps/:id/file", send_file)
  })
}

pub data DumpView {
  id: Text,
  app: Text,
  build: Text,
  signature: Text,
  machine: Text,
  received_at: Moment,
  rules_version: Int,
  notes_kept: Int,
  notes_stripped: Int,
  bytes_masked: Int,
  size: Int,
  sha256: Text,
}

pub DumpView is Json

pub fn view(app: Str, id: Str, dump: Dump) -> DumpView {
  DumpView {
    id,
    app,
    build: dump.build,
    signature: dump.signature,
    machine: dump.machine,
    received_at: dump.received_at,
    rules_version: dump.rules_version,
    notes_kept: dump.notes_kept,
    notes_stripped: dump.notes_stripped,
    bytes_masked: dump.bytes_masked,
    size: dump.file.blob.size,
    sha256: dump.file.sha256,
  }
}

// A filter that's dropped would list every dump, and a script may delete what it lists. So an empty
// one is refused, and so is any name but these.
data Search { build: Label?, signature: Label?, from: Text = "", limit: PageSize = 50 }
Search is http.Query { null_is_none = false }

fn refuse_unknown_names(request: Request) {
  query = request.target().cut('?').1 else return
  for part in query.split('&') {
    name = part.cut('=').0.percent_decode()
    if not part.is_empty() and name is not some("build" | "signature" | "from" | "limit") {
      fail error.bad_request("a query can have only build, signature, from and limit")
    }
  }
}

data DumpPage is Json { dumps: List<DumpView>, next: Text? }

// The newest come first.
fn list(_: SignedIn<Text>, request: Request, app: Name, search: Search) -> DumpPage {
  refuse_unknown_names(request)
  database.read(request, state => {
    if not state.apps.has(app) { fail error.not_found() }

    found = match (search.build, search.signature) {
      (none, none) => state.dumps.all_with_key(it => it.app, app)
      (some(build), none) => state.dumps.all_with_key(it => it.build, (app, build))
      (none, some(signature)) => state.dumps.all_with_key(it => it.signature, (app, signature))
      (some(build), some(signature)) =>
        state.dumps.all_with_key(it => it.build_and_signature, (app, build, signature))
    }

    page =
      found.reversed().page(search.from, search.limit, ((_, id), dump) => some(view(app, id, dump)))
    DumpPage { dumps: page.items, next: page.next }
  })
}

fn show(_: SignedIn<Text>, request: Request, app: Name, id: Str) -> DumpView {
  view(app, id, error.found(database.read(request, state => state.dumps.get((app, id)))))
}

// Returns a dump, and the rules that its application has at the same moment.
pub fn find_with_rules(state: State, app: Str, id: Str) -> (Dump, App) {
  claim if succeeds {
    state.dumps.row((app, id)) == result.0 and state.apps.row(app) == result.1
  }

  (error.found(state.dumps.get((app, id))), error.found(state.apps.get(app)))
}

fn needs_stripping(dump: Dump, current: App) -> Bool {
  // A dump was stripped by the rules of its version. Under any others, its own file decides.
  claim if dump.rules_version == current.rules_version { succeeds and not result }
  claim if succeeds and dump.rules_version != current.rules_version and has_masks(current.rules) {
    last would_change(used) returned answer and used == current.rules and answer == result
  }

  claim before Reader.new(file) { file == dump.file and Reader.new never called }
  claim never uses http.ServerTransport  // So what it reads isn't sent to the client.

  // With no mask, its table is enough.
  claim if succeeds
      and dump.rules_version != current.rules_version
      and not has_masks(current.rules) {
    any stored_file.read_head(file) returned head {
      file == dump.file and result == any note in head.notes { is_forbidden(current.rules, note) }
    }
  }

  if dump.rules_version == current.rules_version { return false }

  budget = memory.budget_for(:downloads)
  if has_masks(current.rules) {
    var stored = Reader(dump.file, budget)
    return would_change(current.rules, dump.file.blob.size, budget, () => stored.next())
  }

  stored_file.read_head(dump.file, budget).notes.any(note => must_strip(current.rules, note))
}

fn send_file(_: SignedIn<Text>, edit out: http.Stream, request: Request, app: Name, id: Str) {
  // The record and the rules are from one moment, which is after the request began.
  claim before check_sendable(dump, current) {
    last saved_state.Database<State>.state returned tables
      and tables.dumps.row((app, id)) == dump
      and tables.apps.row(app) == current
  }

  claim before attachments.send(_, _, file, _, _, _) {
    last check_sendable(dump, _) returned _ and file == dump.file
  }

  loop {
    (dump, current) = find_with_rules(database.state(), app, id)
    {
      check_sendable(dump, current)

      // That reads the whole file, and a rule that was set meanwhile has to hold it back too.
      if database.state().apps.get(app) != current { continue }

      return attachments.send(
        request,
        database.upload_folder(),
        dump.file,
        "application/octet-stream",
        "{app}-{id}.cdmp",
        edit out,
      )
    } catch e {
      // Any refusal was about the old file, so a dump that has a new one is tried again. But a
      // reply that has begun can't be taken back.
      is_replaced = database.state().dumps.get((app, id))?.file != dump.file
      if not is_replaced or out.status() != 0 { fail e }
    }
  }
}

// Fails if the dump is held back, or its file is damaged.
fn check_sendable(dump: Dump, current: App) {
  claim if succeeds {
    needs_stripping(dump, current) returned false and stored_file.check_whole(dump.file) returned _
  }

  if needs_stripping(dump, current) {
    fail error.conflict(
      "this dump has something that a rule would strip or mask",
      code: "needs_stripping",
    )
  }

  // The store finds damage only as it sends, which is too late to change the status.
  stored_file.check_whole(dump.file, memory.budget_for(:downloads))
}

fn delete(caller: SignedIn<Text>, request: Request, app: Name, id: Str) -> Response {
  database.write(request, caller, (state, _) => {
    if not state.dumps.has((app, id)) { fail error.not_found() }
    state.remove_dump(app, id)
    http.empty(204)
  })
}
