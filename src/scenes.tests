// Helpers for the tests that run the real server on a simulated network, disk and clock.
import io
import json
import multipart
import system
import tasks
import server/attachments
import server/scenarios {
  Reply, TestClient, anonymous, as_user, read_file_bytes, remove_file, stored_rows, wait,
  write_file,
}
import ./main
import ./samples { dump, note }

const admin_settings: [Str] = ["ADMIN_NAME=admin", "ADMIN_PASSWORD=admin password"]

pub fn with_server(scene: fn()) { scenarios.run(main.main, settings: admin_settings, scene) }

// Starts the server with a quota or a memory limit that a test can fill.
pub fn with_small_server(
  quota: attachments.Options = main.quota,
  memory_limit: Size = system.no_limit,
  scene: fn(),
) {
  scenarios.run(() => serve(quota, memory_limit), settings: admin_settings, scene)
}

fn serve(quota: attachments.Options, memory_limit: Size) -> u8 {
  main.serve(quota, memory_limit) catch e { panic("{e}") }
  0
}

pub fn log_in(name: Str) -> TestClient {
  as_user(name)
    .with_login(anonymous().post("/login", "name={name}&password={name}+password", :form))
}

pub fn add_engineer(admin: TestClient, name: Str) -> Reply {
  admin.post(
    "/engineers",
    json.object().put("name", name).put("password", "{name} password").finish(),
  )
}

pub fn issue_key(engineer: TestClient, machine: Str) -> Reply {
  engineer.post(
    "/machines/{machine}/keys",
    json.object().put("password", "{engineer.name} password").finish(),
  )
}

pub fn with_key(machine: Str, issued: Reply) -> TestClient {
  as_user(machine).with_login(issued, token_at: "key")
}

// Adds the application "editor", whose ENV notes are stripped. Returns an engineer and a machine.
pub fn set_up() -> (TestClient, TestClient) {
  admin = log_in("admin")
  expect admin.put("/apps/editor", `{"rules":[{"owner":"ENV"}]}`).status() == 200
  (admin, with_key("rig-1", issue_key(admin, "rig-1")))
}

pub const secret = "TOKEN=hunter2"

// A dump as a reporter sends it, and as the editor's rules leave it.
pub fn crash(memory: Str = "the stack") -> List<u8> {
  dump([note("ENV", 1, secret), note("CORE", 1, "registers")], [copy memory.bytes], gap: "--")
}

pub fn stripped_crash(memory: Str = "the stack") -> List<u8> {
  dump([note("CORE", 1, "registers")], [copy memory.bytes])
}

// A dump of 172 bytes, if its environment has 3.
pub fn plain_crash(environment: Str = "A=1") -> List<u8> {
  dump([note("CORE", 1, "regs"), note("ENV", 2, environment)], [copy "CI_TOKEN=abc\0".bytes])
}

// Adds "editor" and "viewer" with no rules, and stores that dump under the first, as build 1.
// Returns an engineer, the machine and the dump's record.
pub fn set_up_plain_crash() -> (TestClient, TestClient, Reply) {
  admin = log_in("admin")
  for app in ["editor", "viewer"] { _ = admin.put("/apps/{app}", `{"rules":[]}`) }
  rig = with_key("rig-1", issue_key(admin, "rig-1"))
  stored = send_dump(rig, plain_crash(), build: "1")
  expect stored.status() == 201 and stored.int_at("size") == 172
  (admin, rig, stored)
}

pub fn send_form(machine: TestClient, app: Str, parts: [multipart.Part]) -> Reply {
  form = multipart.encode(parts) catch e { panic("the test has a bad form: {e}") }
  machine.with_header("content-type", form.content_type)
    .call_with_bytes("POST", "/apps/{app}/dumps", form.body)
}

pub fn send_dump(
  machine: TestClient,
  file: [u8],
  app: Str = "editor",
  build: Str = "1.0",
  signature: Str = "SIGSEGV",
) -> Reply {
  send_form(machine, app, [
    :field("build", build),
    :field("signature", signature),
    :file("dump", "core", "", file),
  ])
}

// An upload as it goes over the wire, for a test that chooses when each of its bytes arrives.
pub fn raw_upload(machine: TestClient, file: [u8], last_field: Str = "") -> List<u8> {
  part = "--edge\r\ncontent-disposition: form-data; name="
  body = concat([
    "{part}build\r\n\r\n1.0\r\n{part}signature\r\n\r\nSIGSEGV\r\n{part}dump; filename=core\r\n\r\n",
    file,
    "\r\n{part}log\r\n\r\n{last_field}\r\n--edge--\r\n",
  ])

  var head = "POST /apps/editor/dumps HTTP/1.1\r\nhost: localhost\r\n"
  for (name, value) in machine.headers { head.add("{name}: {value}\r\n") }
  head.add("content-type: multipart/form-data; boundary=edge\r\n")
  concat([head, "content-length: {body.size}\r\n\r\n", body])
}

pub fn path_of(record: Reply) -> Text {
  "/apps/{record.text_at("app")}/dumps/{record.text_at("id")}"
}

// Returns a record's version, size, notes kept, notes stripped and bytes masked.
pub fn numbers_in(record: Reply) -> List<Int> {
  ["rules_version", "size", "notes_kept", "notes_stripped", "bytes_masked"].map(
    name => record.int_at(name)
  )
}

pub fn download(engineer: TestClient, record: Reply) -> Reply {
  engineer.get("{path_of(record)}/file")
}

pub fn is_held_back(reply: Reply) -> Bool {
  reply.status() == 409 and reply.text_at("error") == "needs_stripping"
}

pub fn strip_again(engineer: TestClient, record: Reply) -> Reply {
  engineer.post("{path_of(record)}/strip", "")
}

pub fn move_to(app: Str, engineer: TestClient, record: Reply, strip: Bool = false) -> Reply {
  body = json.object().put("to", app)
  engineer.post(
    "{path_of(record)}/move",
    (if strip { body.put("strip", true) } else { body }).finish(),
  )
}

// Runs `meanwhile` a little after the request has begun, when a long dump has been partly read.
pub fn during(request: concurrent fn() -> Reply, meanwhile: concurrent fn()) -> Reply {
  (reply, _) = tasks.all(request, () => {
    wait(10ms)
    meanwhile()
  })

  reply
}

pub fn ids_of(records: [Reply]) -> List<Text> { records.map(record => record.text_at("id")) }

pub fn ids_under(app: Str, engineer: TestClient, query: Str = "") -> List<Text> {
  page = engineer.get("/apps/{app}/dumps{query}")
  List.filled_by(page.int_at("dumps.size"), place => page.text_at("dumps.{place}.id"))
}

// From here on, the helpers rely on what store_layout.stet says of the store's files.

pub fn count_unfinished_marks() -> Int {
  names = io.list_names("data/blobs/-unfinished") catch e { panic("{e}") }
  names.size
}

// This counts empty and unfinished files too, but not the store's own or the placeholder.
pub fn count_dump_files() -> Int {
  names = io.list_names("data/blobs") catch e { panic("{e}") }
  names.count(name => not name.starts_with("-")) - 1
}

fn file_of(id: Str) -> Text {
  row = stored_rows("dumps").first_where(it => it.key.contains(id)) else panic("no such dump")
  name = json.parse(row.value).at("file").at("blob").at("blob$").text() catch e { panic("{e}") }
  "data/blobs/{name}"
}

// A place is counted round the file, so any number will do.
pub type Damage = change_byte(Size) | cut_short(Size) | remove

pub fn damage_dump(id: Str, how: Damage) {
  path = file_of(id)
  var bytes = read_file_bytes(path) else panic("there's no such file")
  match how {
    :change_byte(at) => bytes[at % bytes.size] ^= 1
    :cut_short(at) => bytes.truncate(at % bytes.size)
    :remove => return remove_file(path)
  }

  write_file(path, bytes)
}
