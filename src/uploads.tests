import codec
import multipart
import sha256
import tasks
import server/scenarios { count_files_containing, count_writes_containing, stored_rows, wait }
import ./samples { dump, note }
import ./scenes {
  crash, download, issue_key, plain_crash, secret, send_dump, send_form, set_up, set_up_plain_crash,
  stripped_crash, with_key, with_server,
}

with scenarios

test "a dump is stored stripped, and the secret never reaches the disk" {
  with_server(() => {
    (admin, rig) = set_up()
    reply = send_dump(rig, crash())
    expect reply.status() == 201 and reply.text_at("machine") == "rig-1"
    expect reply.int_at("notes_kept") == 1 and reply.int_at("notes_stripped") == 1
    expect reply.int_at("size") == stripped_crash().size
    expect reply.text_at("sha256") == codec.hex(sha256.sha256(stripped_crash()))
    expect download(admin, reply).bytes() == stripped_crash()
    expect count_writes_containing("registers") > 0 and count_writes_containing(secret) == 0
  })
}

test "a dump is stored however large its stripped note is" {
  with_server(() => {
    (admin, rig) = set_up()
    notes = [note("ENV", 1, "e".repeat(16 << 20)), note("CORE", 1, "registers")]
    reply = send_dump(rig, dump(notes, [copy "the stack".bytes]))
    expect reply.status() == 201 and download(admin, reply).bytes() == stripped_crash()
  })
}

test "each application has its own rules" {
  with_server(() => {
    (admin, rig) = set_up()
    expect send_dump(rig, crash(), app: "shell").text_at("error") == "unknown_app"
    _ = admin.put("/apps/shell", `{"rules":[{"owner":"CORE"}]}`)
    stored = download(admin, send_dump(rig, crash(), app: "shell"))
    expect stored.contains(secret) and not stored.contains("registers")
  })
}

test "a dump that turns out to be cut short is refused, and leaves nothing behind" {
  with_server(() => {
    (_, rig) = set_up()
    file = crash("x".repeat(300_000))
    reply = send_dump(rig, file[..file.size - 3])
    expect reply.status() == 422 and reply.text_at("field") == "segments[0]"
    expect count_writes_containing("registers") > 0
    wait(1m)
    expect stored_rows("dumps").is_empty() and count_files_containing("registers") == 0
  })
}

test "a form has a build and a signature, and then one dump" {
  with_server(() => {
    (_, rig) = set_up()
    bytes = crash()
    build: multipart.Part = :field("build", "1.0")
    signature: multipart.Part = :field("signature", "SIGSEGV")
    file: multipart.Part = :file("dump", "core", "", bytes)
    expect send_form(rig, "editor", [build, signature]).text_at("field") == "dump"
    expect send_form(rig, "editor", [build, signature, :file("log", "log", "", bytes)])
        .text_at("field")
      == "dump"
    expect send_form(rig, "editor", [build, file, signature]).text_at("field") == "signature"
    expect send_form(rig, "editor", [:field("build", ""), signature, file]).text_at("field")
      == "build"
    expect send_form(rig, "editor", [build, signature, file, build]).status() == 400
    expect send_form(rig, "editor", [build, signature, file, file]).status() == 413
    expect rig.post("/apps/editor/dumps", "\{}").status() == 415
    expect stored_rows("dumps").is_empty()
  })
}

test "a rule that's added during an upload turns that upload away" {
  with_server(() => {
    (admin, rig) = set_up()
    (reply, _) = tasks.all(
      () => send_dump(rig.with_slow_body(4s), crash()),
      () => {
        wait(3s)
        admin.put("/apps/editor", `{"rules":[{"type":1}]}`)
      },
    )

    expect reply.status() == 409 and reply.text_at("error") == "rules_changed"
    wait(1m)
    expect stored_rows("dumps").is_empty() and count_files_containing("registers") == 0
    expect send_dump(rig, crash()).int_at("notes_stripped") == 2
  })
}

test "a key that's revoked during an upload stores nothing" {
  with_server(() => {
    (admin, _) = set_up()
    issued = issue_key(admin, "rig-2")
    rig = with_key("rig-2", issued)
    (reply, _) = tasks.all(
      () => send_dump(rig.with_slow_body(4s), crash()),
      () => {
        wait(3s)
        admin.delete("/machines/rig-2/keys/{issued.text_at("id")}")
      },
    )

    expect reply.status() == 401 and send_dump(rig, crash()).status() == 401
    expect stored_rows("dumps").is_empty()
  })
}

test "a report that's sent twice at once is stored once" {
  with_server(() => {
    (_, rig) = set_up()
    replies = simulate(only: [], () => tasks.map_index(2, _ => send_dump(rig, crash())))
    expect replies.map(reply => reply.status()).sorted() == [200, 201]
    expect replies[0].body == replies[1].body
    wait(1m)
    expect stored_rows("dumps").size == 1 and count_files_containing("registers") == 1
  })
}

test "the same bytes from another machine, build or crash are another report" {
  with_server(() => {
    (admin, rig) = set_up()
    expect send_dump(rig, crash()).status() == 201
    expect send_dump(rig, crash(), build: "2.0").status() == 201
    expect send_dump(rig, crash(), signature: "SIGBUS").status() == 201
    expect send_dump(with_key("rig-2", issue_key(admin, "rig-2")), crash()).status() == 201
  })
}

test "a signature's limit is in bytes" {
  with_server(() => {
    (_, rig, _) = set_up_plain_crash()
    longest = "é".repeat(500)
    expect send_dump(rig, plain_crash(), signature: longest).status() == 201
    refusal = send_dump(rig, plain_crash(), signature: "{longest}s")
    expect refusal.status() == 400 and refusal.text_at("field") == "signature"
  })
}
