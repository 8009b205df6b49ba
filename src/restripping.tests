import codec
import sha256
import server/scenarios { anonymous, count_files_containing, start }
import ./samples { dump, note }
import ./scenes {
  damage_dump, download, is_held_back, numbers_in, send_dump, set_up, strip_again, with_server,
}

with scenarios

const old_rules = `{"rules":[{"owner":"ENV"}]}`
const new_rules = `{"rules":[{"owner":"ENV"},{"owner":"CORE","type":6}]}`

fn crash_with_auxv(auxv: Str) -> List<u8> {
  dump(
    [note("CORE", 1, "regs"), note("CORE", 6, auxv), note("ENV", 1, "A=b")],
    [copy "stack".bytes],
  )
}

test "a token that's found in stored dumps is held back, and then stripped" {
  with_server(() => {
    (admin, rig) = set_up()
    e_file = dump([note("CORE", 1, "regs")])
    d = send_dump(rig, crash_with_auxv("auxv-token"))
    d2 = send_dump(rig, crash_with_auxv("auxv-other"))
    e = send_dump(rig, e_file)
    (d_id, d2_id, e_id) = (d.text_at("id"), d2.text_at("id"), e.text_at("id"))
    expect [d, d2, e].all(reply => reply.status() == 201)
    expect numbers_in(d) == [1, 171, 2, 1, 0] and e.int_at("size") == 80

    // A rule holds back just the dumps that have its note, and only while it stands.
    listed = admin.get("/apps/editor/dumps")
    expect admin.put("/apps/editor", new_rules).int_at("rules_version") == 2
    expect is_held_back(download(admin, d)) and is_held_back(download(admin, d2))
    expect download(admin, e).bytes() == e_file
    expect admin.get("/apps/editor/dumps").body == listed.body
    _ = admin.put("/apps/editor", old_rules)
    freed = download(admin, d)
    expect freed.bytes().size == 171
    _ = admin.put("/apps/editor", new_rules)
    expect is_held_back(download(admin, d))
    start([])
    expect is_held_back(download(admin, d))

    // Only an engineer can strip a dump, and only under its own application.
    _ = admin.put("/apps/shell", new_rules)
    expect strip_again(anonymous(), d).status() == 401 and strip_again(rig, d).status() == 401
    for path in ["editor/dumps/unknown", "shell/dumps/{d_id}", "unknown/dumps/{d_id}"] {
      expect admin.post("/apps/{path}/strip", "").status() == 404
    }

    expect admin.get("/apps/editor/dumps/{d_id}").body == d.body

    stripped = strip_again(admin, d)
    stripped_file = dump([note("CORE", 1, "regs")], [copy "stack".bytes])
    expect stripped.status() == 200 and numbers_in(stripped) == [4, 109, 1, 2, 0]
    for name in ["id", "build", "signature", "machine", "received_at"] {
      expect stripped.text_at(name) == d.text_at(name)
    }

    // A download of the old file can't be resumed with part of the new one.
    resumer = admin.with_header("range", "bytes=100-").with_header("if-range", freed.header("etag"))
    expect download(resumer, d).bytes() == stripped_file
    expect download(admin, d).bytes() == stripped_file
    expect stripped.text_at("sha256") == codec.hex(sha256.sha256(stripped_file))
    expect count_files_containing("auxv-token") == 0
    expect strip_again(admin, d).body == stripped.body

    // A dump with nothing to lose keeps its very file. Two that become alike both stay.
    tag = download(admin, e).header("etag")
    expect strip_again(admin, e).body == e.body.replace(`"rules_version":1`, `"rules_version":4`)
    expect download(admin, e).header("etag") == tag
    expect strip_again(admin, d2).text_at("sha256") == stripped.text_at("sha256")
    page = admin.get("/apps/editor/dumps")
    expect List.filled_by(page.int_at("dumps.size"), i => page.text_at("dumps.{i}.id"))
      == [e_id, d2_id, d_id]
    repeat = send_dump(rig, crash_with_auxv("auxv-other"))
    expect repeat.status() == 200 and repeat.body == stripped.body

    // A damaged file can't be stripped, and a repeat mends it.
    damage_dump(e_id, :change_byte(78))
    expect download(admin, e).status() == 503 and strip_again(admin, e).status() == 503
    mended = send_dump(rig, e_file)
    expect mended.status() == 200 and mended.text_at("id") == e_id
    expect download(admin, e).bytes() == e_file
    start([])
    expect download(admin, e).bytes() == e_file

    expect admin.delete("/apps/editor/dumps/{d_id}").status() == 204
    expect download(admin, d2).bytes() == stripped_file
    last = send_dump(rig, crash_with_auxv("auxv-token"))
    expect last.status() == 200 and last.text_at("id") == d2_id
  })
}
