// The routes by which engineers get at stored dumps.
import error
import json { Json }
import server/attachments
import server/http { Request, SignedIn }
import server/verbs { Verbs }
import ./state { database, Dump, Name }

pub fn add_routes(edit router: http.Router<Text>) {
  router.stream("GET /apps/:app/dumps/:id/file", download)
}

pub data DumpView {
  id: Text,
  app: Text,
  build: Text,
  signature: Text,
  machine: Text,
  received_at: Moment,
  rules_version: Int,
  notes_kept: Int,
  notes_stripped: Int,
  size: Int,
  sha256: Text,
}

pub DumpView is Json

pub fn view(app: Str, id: Str, dump: Dump) -> DumpView {
  DumpView {
    id,
    app,
    build: dump.build,
    signature: dump.signature,
    machine: dump.machine,
    received_at: dump.received_at,
    rules_version: dump.rules_version,
    notes_kept: dump.notes_kept,
    notes_stripped: dump.notes_stripped,
    size: dump.file.blob.size,
    sha256: dump.file.sha256,
  }
}

fn find(request: Request, app: Str, id: Str) -> Dump {
  error.found(database.read(request, state => state.dumps.get((app, id))))
}

fn download(_: SignedIn<Text>, edit out: http.Stream, request: Request, app: Name, id: Str) {
  file = find(request, app, id).file
  name = "{app}-{id}.cdmp"
  attachments.send(
    request,
    database.upload_folder(),
    file,
    "application/octet-stream",
    name,
    edit out,
  )
}
