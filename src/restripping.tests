// A token is found in stored dumps, so they're held back, and then stripped again.
import codec
import sha256
import server/scenarios { Reply, TestClient, anonymous, count_files_containing, start }
import ./samples { dump, note }
import ./scenes {
  damage_dump, download, ids_of, ids_under, is_held_back, numbers_in, path_of, send_dump, set_up,
  strip_again, with_server,
}

with scenarios

const old_rules = `{"rules":[{"owner":"ENV"}]}`
const new_rules = `{"rules":[{"owner":"ENV"},{"owner":"CORE","type":6}]}`

fn crash_with_auxv(auxv: Str) -> List<u8> {
  dump(
    [note("CORE", 1, "regs"), note("CORE", 6, auxv), note("ENV", 1, "A=b")],
    [copy "stack".bytes],
  )
}

fn crash_without_auxv() -> List<u8> { dump([note("CORE", 1, "regs")], [copy "stack".bytes]) }

fn clean_file() -> List<u8> { dump([note("CORE", 1, "regs")]) }

// `leaky` and `twin` differ only in the note that the new rules name, and `clean` has no such note.
data Scene { admin: TestClient, rig: TestClient, leaky: Reply, twin: Reply, clean: Reply }

// The dumps are stored under the old rules, which are version 1.
fn with_dumps(run: fn(Scene)) {
  with_server(() => {
    (admin, rig) = set_up()
    leaky = send_dump(rig, crash_with_auxv("auxv-token"))
    twin = send_dump(rig, crash_with_auxv("auxv-other"))
    clean = send_dump(rig, clean_file())
    expect [leaky, twin, clean].all(reply => reply.status() == 201)
    expect numbers_in(leaky) == [1, 171, 2, 1, 0] and clean.int_at("size") == 80
    run(Scene { admin, rig, leaky, twin, clean })
  })
}

// Sets the new rules, removes them and sets them again, so they're version 4.
fn Scene.set_new_rules(self) {
  for rules in [new_rules, old_rules, new_rules] { _ = @admin.put("/apps/editor", rules) }
  if each(false, true) { start([]) }
}

test "a rule holds back just the dumps that have its note, and only while it stands" {
  with_dumps(it => {
    listed = it.admin.get("/apps/editor/dumps")
    expect it.admin.put("/apps/editor", new_rules).int_at("rules_version") == 2
    expect is_held_back(download(it.admin, it.leaky)) and is_held_back(download(it.admin, it.twin))
    expect download(it.admin, it.clean).bytes() == clean_file()
    expect it.admin.get("/apps/editor/dumps").body == listed.body

    _ = it.admin.put("/apps/editor", old_rules)
    expect download(it.admin, it.leaky).bytes().size == 171

    _ = it.admin.put("/apps/editor", new_rules)
    expect is_held_back(download(it.admin, it.leaky))
    start([])
    expect is_held_back(download(it.admin, it.leaky))
  })
}

test "only an engineer can strip a dump, and only under its own application" {
  with_dumps(it => {
    it.set_new_rules()
    _ = it.admin.put("/apps/shell", new_rules)
    for outsider in [anonymous(), it.rig] { expect strip_again(outsider, it.leaky).status() == 401 }

    id = it.leaky.text_at("id")
    for path in ["editor/dumps/unknown", "shell/dumps/{id}", "unknown/dumps/{id}"] {
      expect it.admin.post("/apps/{path}/strip", "").status() == 404
    }

    expect it.admin.get(path_of(it.leaky)).body == it.leaky.body
  })
}

test "a dump that's stripped again keeps its record, and its note is gone from the disk" {
  with_dumps(it => {
    it.set_new_rules()
    stripped = strip_again(it.admin, it.leaky)
    expect stripped.status() == 200 and numbers_in(stripped) == [4, 109, 1, 2, 0]
    for name in ["id", "build", "signature", "machine", "received_at"] {
      expect stripped.text_at(name) == it.leaky.text_at(name)
    }

    expect download(it.admin, it.leaky).bytes() == crash_without_auxv()
    expect stripped.text_at("sha256") == codec.hex(sha256.sha256(crash_without_auxv()))
    expect count_files_containing("auxv-token") == 0
    expect strip_again(it.admin, it.leaky).body == stripped.body
  })
}

test "a download of the old file can't be resumed with part of the new one" {
  with_dumps(it => {
    tag = download(it.admin, it.leaky).header("etag")
    it.set_new_rules()
    _ = strip_again(it.admin, it.leaky)
    resumer = it.admin.with_header("range", "bytes=100-").with_header("if-range", tag)
    expect download(resumer, it.leaky).bytes() == crash_without_auxv()
  })
}

test "a dump with nothing to lose keeps its very file" {
  with_dumps(it => {
    it.set_new_rules()
    tag = download(it.admin, it.clean).header("etag")
    expect strip_again(it.admin, it.clean).body
      == it.clean.body.replace(`"rules_version":1`, `"rules_version":4`)
    expect download(it.admin, it.clean).header("etag") == tag
  })
}

test "two dumps that become alike both stay, and the older one answers a repeat" {
  with_dumps(it => {
    it.set_new_rules()
    older = strip_again(it.admin, it.leaky)
    expect strip_again(it.admin, it.twin).text_at("sha256") == older.text_at("sha256")
    expect ids_under("editor", it.admin) == ids_of([it.clean, it.twin, it.leaky])
    repeat = send_dump(it.rig, crash_with_auxv("auxv-other"))
    expect repeat.status() == 200 and repeat.body == older.body

    start([])
    expect it.admin.delete(path_of(older)).status() == 204
    expect download(it.admin, it.twin).bytes() == crash_without_auxv()
    last = send_dump(it.rig, crash_with_auxv("auxv-token"))
    expect last.status() == 200 and last.text_at("id") == it.twin.text_at("id")
  })
}

test "a damaged file can't be stripped, and a repeat mends it" {
  with_dumps(it => {
    it.set_new_rules()
    if each(false, true) { _ = strip_again(it.admin, it.clean) }
    damage_dump(it.clean.text_at("id"), :change_byte(78))
    expect download(it.admin, it.clean).status() == 503
    expect strip_again(it.admin, it.clean).status() == 503

    mended = send_dump(it.rig, clean_file())
    expect mended.status() == 200 and mended.text_at("id") == it.clean.text_at("id")
    expect download(it.admin, it.clean).bytes() == clean_file()
    start([])
    expect download(it.admin, it.clean).bytes() == clean_file()
  })
}
