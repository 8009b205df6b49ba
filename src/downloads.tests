// A download gives the whole dump, or doesn't begin because the dump is held back or damaged.
import codec
import sha256
import server/scenarios { Reply, TestClient }
import ./samples { dump }
import ./scenes {
  crash, damage_dump, download, during, ids_under, is_held_back, path_of, plain_crash, send_dump,
  set_up, set_up_plain_crash, stripped_crash, with_server,
}

with scenarios

test "a stored note can't be downloaded once a rule names it" {
  with_server(() => {
    (admin, rig) = set_up()
    stored = send_dump(rig, crash())
    expect admin.put("/apps/editor", `{"rules":[{"owner":"CORE","type":1}]}`).status() == 200

    reply = download(admin, stored)
    expect not reply.contains("registers")
    expect is_held_back(reply)
  })
}

test "a dump that's held back is still listed, shown and deletable, and holds back no other" {
  with_server(() => {
    (admin, rig) = set_up()
    _ = admin.put("/apps/shell", `{"rules":[{"owner":"ENV"}]}`)
    (held, other) = (send_dump(rig, crash()), send_dump(rig, crash(), app: "shell"))
    _ = admin.put("/apps/editor", `{"rules":[{"owner":"CORE"}]}`)
    expect download(admin, held).status() == 409
    expect download(admin, other).bytes() == stripped_crash()

    path = path_of(held)
    expect ids_under("editor", admin) == [held.text_at("id")]
    expect admin.get(path).body == held.body and admin.delete(path).status() == 204
  })
}

test "a rule that's set while a download's file is being checked holds the dump back" {
  with_server(() => {
    (admin, rig) = set_up()
    stored = send_dump(rig, crash(".".repeat(6 << 20)))
    reply = during(
      () => download(admin, stored),
      () => {
        expect admin.put("/apps/editor", `{"rules":[{"owner":"CORE"}]}`).status() == 200
      },
    )

    expect is_held_back(reply)
  })
}

fn resume(engineer: TestClient, stored: Reply, tag: Str) -> Reply {
  download(engineer.with_header("range", "bytes=1000-1999").with_header("if-range", tag), stored)
}

test "a dump whose last byte is damaged gets 503, until a repeat mends it" {
  with_server(() => {
    (admin, rig) = set_up()
    file = dump([], [List.filled(each(70_000, 3 << 20), u8(0))])
    stored = send_dump(rig, file)
    tag = download(admin, stored).header("etag")

    damage_dump(stored.text_at("id"), :change_byte(file.size - 1))
    expect download(admin, stored).end is :status(503)
    expect resume(admin, stored, tag).status() == 503
    expect admin.get(path_of(stored)).body == stored.body

    expect send_dump(rig, file).status() == 200
    mended = download(admin, stored)
    expect mended.status() == 200
    expect codec.hex(sha256.sha256(mended.bytes())) == stored.text_at("sha256")
  })
}

// The store checks a file in blocks of 64 KiB, and keeps their sums in a trailer.
type Block = Int where 0 <= it <= 20

// Rules that were set after the upload, which decide how much is read to see if it's held back.
type LaterRule = no_rule | note_rule | mask_rule

test "wherever a dump of any size is damaged, no download of it begins" (
  blocks: Block,
  spare_bytes: u16,
  damaged_block: Block,
  at: u16,
  later_rule: LaterRule,
) {
  set_time_limit(2m)
  with_server(() => {
    (admin, rig) = set_up()
    file = dump([], [List.filled((blocks << 16) + 2_000 + Int(spare_bytes), u8(7))])
    stored = send_dump(rig, file)
    _ = admin.put("/apps/editor", match later_rule {
      :no_rule => `{"rules":[{"owner":"ENV"}]}`
      :note_rule => `{"rules":[{"type":6}]}`
      :mask_rule => `{"rules":[{"mask":"PW="}]}`
    })

    tag = download(admin, stored).header("etag")
    expect resume(admin, stored, tag).bytes() == file[1000..2000]

    place = (damaged_block << 16) + Int(at)
    in_trailer = file.size + Int(at) % 20
    damage_dump(
      stored.text_at("id"),
      each(:change_byte(place), :cut_short(place), :change_byte(in_trailer)),
    )

    expect download(admin, stored).end is :status(503)
    expect resume(admin, stored, tag).end is :status(503)
  })
}

test "a range is ignored unless it comes with the dump's tag" {
  with_server(() => {
    (admin, _, stored) = set_up_plain_crash()
    ranged = admin.with_header("range", "bytes=100-")
    whole = download(ranged, stored)
    expect whole.status() == 200 and whole.bytes() == plain_crash()

    rest = download(ranged.with_header("if-range", whole.header("etag")), stored)
    expect rest.status() == 206 and rest.bytes() == plain_crash()[100..]
  })
}

test "a HEAD is held back as a download is" {
  with_server(() => {
    (admin, _, stored) = set_up_plain_crash()
    for (rules, status) in [("", 200), (`{"owner":"ENV"}`, 409), ("", 200)] {
      _ = admin.put("/apps/editor", "\{\"rules\":[{rules}]\}")
      expect admin.call("HEAD", "{path_of(stored)}/file", "").status() == status
    }
  })
}
