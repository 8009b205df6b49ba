// Runs main against a client that writes raw HTTP, and so can stop at any byte of an upload.
import fake_net
import json
import system { FakeDisk, FakeEnv }
import tasks
import server/fakes { FakeSignal }
import ./main
import ./samples { dump, note }

with fake_net,
  Signal = FakeSignal { at_ms: 5_000 },
  Env = FakeEnv {
    vars: Map.of_pairs([("ADMIN_NAME", "admin"), ("ADMIN_PASSWORD", "admin password")]),
  },
  Fs, Disk, FileInfo, FileControl = FakeDisk.new()

fn request(line: Str, token: Str, content_type: Str, body: Str) -> Text {
  authorization = if token == "" { "" } else { "authorization: Bearer {token}\r\n" }
  "{line} HTTP/1.1\r\nhost: localhost\r\nconnection: close\r\n{authorization}"
    + "content-type: {content_type}\r\ncontent-length: {body.size}\r\n\r\n{body}"
}

fn send(text: Str) -> Text {
  fakes.send_request(8080, text, half_close: false, read_delay_ms: 0).0
}

// Sends JSON, and returns one field of the reply.
fn call(line: Str, token: Str, body: Str, field: Str) -> Text {
  reply = send(request(line, token, "application/json", body))
  json.parse(reply.cut_text("\r\n\r\n").1 else "").at(field).text()
}

// Sets up an application and a key, and sends all of an upload but its last `unsent` bytes.
fn upload(file: Str, unsent: Size) -> Text {
  _ = tasks.sleep(1s)  // The server starts meanwhile.
  token = call("POST /login", "", `{"name":"admin","password":"admin password"}`, "token")
  _ = call("PUT /apps/editor", token, `{"rules":[{"owner":"ENV"}]}`, "name")
  key = call("POST /machines/rig/keys", token, `{"password":"admin password"}`, "key")

  part = "--edge\r\ncontent-disposition: form-data; name="
  form = "{part}build\r\n\r\n1.0\r\n{part}signature\r\n\r\nSIGSEGV\r\n"
    + "{part}dump; filename=core\r\n\r\n{file}\r\n--edge--"
  whole = request("POST /apps/editor/dumps", key, "multipart/form-data; boundary=edge", form)
  send(whole[..whole.size - unsent])
}

test "SIGTERM stores nothing of an upload that has stalled, even in its last boundary" {
  // With five entries, every offset and table size has ASCII bytes, so the dump can go as text.
  (kept, env) = (note("CORE", 1, "registers"), note("ENV", 1, "TOKEN=hunter2"))
  file = dump([env, env, kept, env, env]).into_text() else panic("it's ASCII")
  unsent = each(0, 1, 10, 15, 30, 100, 350)
  (_, reply) = tasks.all(() => main.main(), () => upload(file, unsent))

  copies = Fs.files.values().filter(bytes => bytes.starts_with("CDMP"))
  has_record = Fs.files.values().any(bytes => bytes.contains("SIGSEGV"))
  if unsent == 0 {
    expect reply.starts_with("HTTP/1.1 201") and has_record

    // server/attachments puts a trailer of its own after a file's bytes.
    expect copies.size == 1 and copies[0].starts_with(dump([kept]))
  } else {
    expect not reply.starts_with("HTTP/1.1 2") and not has_record and copies.is_empty()
  }
}
