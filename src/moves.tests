// Moving a dump, through the whole server. move_faults.tests has the crashes and the races.
import codec
import sha256
import tasks
import server/attachments
import server/scenarios {
  Reply, TestClient, count_files_containing, count_writes_containing, start, wait,
}
import ./samples { dump, note }
import ./scenes {
  add_engineer, count_dump_files, crash, damage_dump, download, ids_of, ids_under, issue_key,
  log_in, move_to, path_of, send_dump, set_up, set_up_plain_crash, strip_again, stripped_crash,
  with_key, with_server, with_small_server,
}

with scenarios

fn upload(rig: TestClient, app: Str, signature: Str) -> Reply {
  notes = [note("CORE", 1, "regs"), note("ENV", 1, "HOME=/x")]
  send_dump(rig, dump(notes, [copy "TOKEN=abc\0".bytes]), app, "1", signature)
}

fn stored_file() -> List<u8> { dump([note("CORE", 1, "regs")], [copy "TOKEN=***\0".bytes]) }

// `a` is under "ed", and was uploaded between the two that are under "viewer".
data Scene { admin: TestClient, rig: TestClient, b: Reply, a: Reply, c: Reply }

fn with_dumps(run: fn(Scene)) {
  with_server(() => {
    admin = log_in("admin")
    for app in ["ed", "viewer"] {
      expect admin.put("/apps/{app}", `{"rules":[{"owner":"ENV"},{"mask":"TOKEN="}]}`).status()
        == 200
    }

    expect admin.put("/apps/tools", `{"rules":[]}`).status() == 200
    rig = with_key("rig-1", issue_key(admin, "rig-1"))
    (b, a, c) = (upload(rig, "viewer", "b"), upload(rig, "ed", "a"), upload(rig, "viewer", "c"))
    run(Scene { admin, rig, b, a, c })
  })
}

fn Scene.has(self, record: Reply) -> Bool {
  @admin.get(path_of(record)).body == record.body
    and download(@admin, record).bytes() == stored_file()
    and record.text_at("sha256") == codec.hex(sha256.sha256(stored_file()))
}

test "a moved dump keeps its record, and is listed by when it was uploaded" {
  with_dumps(it => {
    moved = move_to("viewer", it.admin, it.a)
    expect moved.status() == 200
    expect moved.body == it.a.body.replace(`"app":"ed"`, `"app":"viewer"`)
    expect ["size", "notes_kept", "notes_stripped", "bytes_masked"].map(name => moved.int_at(name))
      == [114, 1, 1, 3]

    if each(false, true) { start([]) }
    for query in ["", "?build=1"] {
      expect ids_under("viewer", it.admin, query) == ids_of([it.c, it.a, it.b])
      expect ids_under("ed", it.admin, query).is_empty()
    }

    for query in ["?signature=a", "?build=1&signature=a"] {
      expect ids_under("viewer", it.admin, query) == ids_of([it.a])
    }

    expect it.has(moved)
  })
}

test "under the old application, a moved dump gets 404" {
  with_dumps(it => {
    moved = move_to("viewer", it.admin, it.a)
    for reply in [
      it.admin.get(path_of(it.a)),
      download(it.admin, it.a),
      strip_again(it.admin, it.a),
      move_to(each("ed", "viewer", "tools"), it.admin, it.a),
      it.admin.delete(path_of(it.a)),
    ] {
      expect reply.status() == 404
    }

    expect it.has(moved)
  })
}

test "a moved dump's repeats go to the new application, where an alike dump stays beside it" {
  with_dumps(it => {
    a = move_to("viewer", it.admin, it.a)
    repeat = upload(it.rig, "viewer", "a")
    expect repeat.status() == 200 and repeat.body == a.body

    fresh = upload(it.rig, "ed", "a")
    expect fresh.status() == 201 and fresh.text_at("id") != a.text_at("id")
    d = move_to("viewer", it.admin, fresh)
    expect d.status() == 200 and ids_under("viewer", it.admin) == ids_of([d, it.c, a, it.b])
    expect upload(it.rig, "viewer", "a").body == a.body

    // Rules that are looser bring nothing back.
    in_tools = move_to("tools", it.admin, a)
    expect in_tools.body == a.body.replace(`"app":"viewer"`, `"app":"tools"`) and it.has(in_tools)
    expect it.admin.delete(path_of(in_tools)).status() == 204 and it.has(d)
  })
}

test "a move that's refused, or is to where the dump already is, changes nothing" {
  with_dumps(it => {
    a = move_to("viewer", it.admin, it.a)
    tag = download(it.admin, a).header("etag")

    unknown = move_to("nope", it.admin, a)
    expect unknown.status() == 404 and unknown.text_at("error") == "unknown_app"
    expect it.admin.get("/apps/nope").status() == 404 and it.has(a)
    for body in [`{}`, `{"to":"a b"}`, `{"to":""}`, `{"to":null}`, `{"to":1}`, ""] {
      expect it.admin.post("{path_of(a)}/move", body).status() == 400 and it.has(a)
    }

    expect move_to("tools", it.rig, a).status() == 401 and it.has(a)

    same = move_to("viewer", it.admin, a)
    expect same.status() == 200 and same.body == a.body and it.has(a)
    expect download(it.admin, a).header("etag") == tag
  })
}

test "a damaged dump gets 503, and stays where it is" {
  with_dumps(it => {
    damage_dump(
      it.c.text_at("id"),
      each(:change_byte(110), :change_byte(0), :cut_short(110), :remove),
    )
    expect move_to("ed", it.admin, it.c).status() == 503
    expect ids_under("viewer", it.admin) == ids_of([it.c, it.b])
    expect ids_under("ed", it.admin) == ids_of([it.a])
    expect move_to("viewer", it.admin, it.c).body == it.c.body
  })
}

test "of two engineers who move a dump at once, one gets 200 and the other 404" {
  with_dumps(it => {
    _ = add_engineer(it.admin, "ann")
    ann = log_in("ann")
    (first, second) = simulate(
      only: [],
      () => tasks.all(() => move_to("ed", it.admin, it.b), () => move_to("tools", ann, it.b)),
    )

    expect [first.status(), second.status()].sorted() == [200, 404]
    moved = if first.status() == 200 { first } else { second }
    for app in ["ed", "viewer", "tools"] {
      expect ids_under(app, ann).has(it.b.text_at("id")) == (app == moved.text_at("app"))
    }

    expect it.has(moved)
  })
}

// In these, the two applications' rules differ.

test "a dump loses what the new application's rules name, though both are at the same version" {
  with_dumps(it => {
    whole = upload(it.rig, "tools", "a")
    writes = (count_writes_containing("HOME=/x"), count_writes_containing("TOKEN=abc"))
    moved = move_to("ed", it.admin, whole, strip: true)
    expect moved.text_at("id") == whole.text_at("id") and it.has(moved)
    for name in ["rules_version", "notes_kept", "notes_stripped", "bytes_masked"] {
      expect moved.int_at(name) == it.a.int_at(name)
    }

    wait(1s)
    expect (count_writes_containing("HOME=/x"), count_writes_containing("TOKEN=abc")) == writes
    expect count_files_containing("HOME=/x") == 0 and count_files_containing("TOKEN=abc") == 0
  })
}

test "a move doesn't let out what the old application holds back" {
  with_dumps(it => {
    _ = it.admin.put("/apps/ed", `{"rules":[{"owner":"CORE"},{"mask":"TOK"}]}`)
    expect download(it.admin, it.a).status() == 409
    expect move_to("ed", it.admin, it.a).body == it.a.body

    expect would_strip(move_to("tools", it.admin, it.a))
    moved = move_to("tools", it.admin, it.a, strip: true)
    expect download(it.admin, moved).bytes() == dump([], [copy "TOK******\0".bytes])
    expect ["rules_version", "notes_kept", "notes_stripped", "bytes_masked"].map(
      name => moved.int_at(name)
    ) == [1, 0, 2, 6]
  })
}

test "after a move, only the new application's rules can hold a dump back" {
  with_dumps(it => {
    _ = it.admin.put("/apps/ed", `{"rules":[]}`)
    moved = move_to("tools", it.admin, strip_again(it.admin, it.a))
    _ = it.admin.put("/apps/ed", `{"rules":[{"owner":"CORE"}]}`)
    expect it.has(moved)

    // This is version 2, which the dump had under "ed".
    _ = it.admin.put("/apps/tools", `{"rules":[{"owner":"CORE"}]}`)
    expect download(it.admin, moved).status() == 409
  })
}

// In these, a move would take something from the dump.

fn small_dump() -> List<u8> { dump([note("CORE", 1, "regs")], [copy "the end\0".bytes]) }

// "ed" and "tools" have no rules, and the dump is under "ed".
fn with_wrong_app(run: fn(TestClient, Reply)) {
  with_server(() => {
    admin = log_in("admin")
    for app in ["ed", "tools"] { _ = admin.put("/apps/{app}", `{"rules":[]}`) }
    _ = admin.put("/apps/wrong", `{"rules":[{"owner":"CORE"},{"mask":"the "}]}`)
    run(admin, send_dump(with_key("rig-1", issue_key(admin, "rig-1")), small_dump(), "ed"))
  })
}

fn would_strip(reply: Reply) -> Bool {
  reply.status() == 409 and reply.text_at("error") == "would_strip"
}

test "a move strips a dump only if it's told to" {
  with_wrong_app((admin, stored) => {
    expect stored.int_at("size") == 112
    move = "{path_of(stored)}/move"
    expect would_strip(admin.post(move, `{"to":"wrong"}`))
    expect would_strip(admin.post(move, `{"to":"wrong","strip":false}`))
    for value in [`"yes"`, `"true"`, "1", "null", "[true]"] {
      for to in ["wrong", "ed", "nope"] {
        expect admin.post(move, "\{\"to\":\"{to}\",\"strip\":{value}\}").status() == 400
      }
    }

    unknown = admin.post(move, `{"to":"nope"}`)
    expect unknown.status() == 404 and unknown.text_at("error") == "unknown_app"
    expect admin.get(path_of(stored)).body == stored.body
    expect download(admin, stored).bytes() == small_dump()

    in_tools = move_to("tools", admin, stored)
    expect in_tools.status() == 200 and in_tools.text_at("sha256") == stored.text_at("sha256")
    stripped = admin.post("{path_of(in_tools)}/move", `{"to":"wrong","strip":true}`)
    expect stripped.status() == 200
    expect ["size", "notes_kept", "notes_stripped", "bytes_masked"].map(
      name => stripped.int_at(name)
    ) == [56, 0, 1, 3]
    expect move_to("ed", admin, stripped).status() == 200
  })
}

test "a dump that's held back moves unchanged once its rule is removed" {
  with_wrong_app((admin, stored) => {
    _ = admin.put("/apps/ed", `{"rules":[{"mask":"the "}]}`)
    expect would_strip(move_to("tools", admin, stored))
    same = move_to("ed", admin, stored)
    expect same.status() == 200 and same.body == stored.body

    _ = admin.put("/apps/ed", `{"rules":[]}`)
    moved = move_to("tools", admin, stored)
    expect moved.status() == 200 and download(admin, moved).bytes() == small_dump()
  })
}

test "a moved dump takes up the new application's room, and frees the old one's" {
  // Either of these has room for one dump.
  (small_quota, refusal) = each(
    (attachments.Options { max_bytes_per_owner: stripped_crash().size + 1 }, 403),
    (attachments.Options { max_files_per_owner: 1 }, 507),
  )

  with_small_server(small_quota, () => {
    (admin, rig) = set_up()
    _ = admin.put("/apps/viewer", `{"rules":[{"owner":"ENV"}]}`)
    first = move_to("viewer", admin, send_dump(rig, crash()))
    expect first.status() == 200
    if each(false, true) { start([]) }

    second = send_dump(rig, crash(), build: "2.0")
    upload = send_dump(rig, crash(), "viewer", build: "2.0")
    expect second.status() == 201 and upload.status() == refusal

    move = move_to("viewer", admin, second)
    expect move.status() == refusal and move.body == upload.body
    wait(1s)
    expect download(admin, second).bytes() == stripped_crash() and count_dump_files() == 2
    expect move_to("editor", admin, second).status() == 200

    expect admin.delete("/apps/viewer/dumps/{first.text_at("id")}").status() == 204
    expect move_to("viewer", admin, second).status() == 200
  })
}

test "case counts in a move's body, both in its names and in the application's" {
  with_server(() => {
    (admin, _, stored) = set_up_plain_crash()
    misspelled = admin.post("{path_of(stored)}/move", `{"to": "viewer", "Strip": true}`)
    expect misspelled.status() == 400 and misspelled.text_at("error") == "unknown_name"
    expect misspelled.text_at("field") == "Strip"

    unknown = move_to("VIEWER", admin, stored)
    expect unknown.status() == 404 and unknown.text_at("error") == "unknown_app"
    expect admin.get(path_of(stored)).body == stored.body
  })
}
