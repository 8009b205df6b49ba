// A repeat is a good copy of a stored dump, so it mends a file that the disk has damaged.
import codec
import sha256
import tasks
import server/scenarios { Reply, TestClient, count_files_containing, start, wait }
import ./samples { dump }
import ./scenes {
  Damage, count_dump_files, crash, damage_dump, download, path_of, send_dump, set_up,
  stripped_crash, with_server,
}

with scenarios

test "a repeat mends a stored file that's changed, cut short or removed" {
  with_server(() => {
    (admin, rig) = set_up()
    first = send_dump(rig, crash())
    how: Damage = each(:change_byte(110), :cut_short(110), :remove)
    damage_dump(first.text_at("id"), how)
    expect download(admin, first).status() == 503

    repeat = send_dump(rig, crash())
    expect repeat.status() == 200 and repeat.body == first.body
    expect download(admin, first).status() == 200
    expect download(admin, first).bytes() == stripped_crash()
  })
}

test "whatever fails, a mending repeat leaves the damaged file or the good one, and no other" {
  set_time_limit(5m)
  with_server(() => {
    (admin, rig) = set_up()
    first = send_dump(rig, crash("mended"))
    is_removed = each(true, false)
    damage_dump(first.text_at("id"), if is_removed { :remove } else { :change_byte(0) })
    reply = simulate(() => send_dump(rig, crash("mended")))

    start([])
    expect count_files_containing("mended") == count_dump_files()
    expect admin.get(path_of(first)).body == first.body
    stored = download(admin, first)
    if stored.status() == 503 {
      expect reply.end is not :status(200)
      expect count_dump_files() == if is_removed { 0 } else { 1 }
    } else {
      expect stored.bytes() == stripped_crash("mended") and count_dump_files() == 1
    }
  })
}

test "a download that meets a repeat gives the whole dump" {
  set_time_limit(2m)
  with_server(() => {
    (admin, rig) = set_up()
    memory = "stack ".repeat(40_000)
    first = send_dump(rig, crash(memory))

    // Under a newer version, the download reads the file's head before it sends the file.
    if each(true, false) {
      _ = admin.put("/apps/editor", `{"rules":[{"owner":"ENV","type":1}]}`)
    }

    (repeat, _) = simulate(
      only: [],
      () => tasks.all(
        () => send_dump(rig, crash(memory)),
        () => tasks.each_index(12, i => {
          wait(1ms * i)
          expect download(admin, first).bytes() == stripped_crash(memory)
        }),
      ),
    )

    expect repeat.status() == 200
  })
}

fn resume(engineer: TestClient, stored: Reply, tag: Str) -> Reply {
  download(engineer.with_header("range", "bytes=1000-1999").with_header("if-range", tag), stored)
}

test "a dump whose last byte is damaged gets 503, until a repeat mends it" {
  with_server(() => {
    (admin, rig) = set_up()
    file = dump([], [List.filled(each(70_000, 3 << 20), u8(0))])
    stored = send_dump(rig, file)
    tag = download(admin, stored).header("etag")

    damage_dump(stored.text_at("id"), :change_byte(file.size - 1))
    expect download(admin, stored).end is :status(503)
    expect resume(admin, stored, tag).status() == 503
    expect admin.get(path_of(stored)).body == stored.body

    expect send_dump(rig, file).status() == 200
    mended = download(admin, stored)
    expect mended.status() == 200
    expect codec.hex(sha256.sha256(mended.bytes())) == stored.text_at("sha256")
  })
}

// The store checks a file in blocks of 64 KiB, and keeps their sums in a trailer.
type Block = Int where 0 <= it <= 20

// Rules that were set after the upload, which decide how much is read to see if it's held back.
type LaterRule = no_rule | note_rule | mask_rule

test "wherever a dump of any size is damaged, no download of it begins" (
  blocks: Block,
  spare_bytes: u16,
  damaged_block: Block,
  at: u16,
  later_rule: LaterRule,
) {
  set_time_limit(2m)
  with_server(() => {
    (admin, rig) = set_up()
    file = dump([], [List.filled((blocks << 16) + 2_000 + Int(spare_bytes), u8(7))])
    stored = send_dump(rig, file)
    _ = admin.put("/apps/editor", match later_rule {
      :no_rule => `{"rules":[{"owner":"ENV"}]}`
      :note_rule => `{"rules":[{"type":6}]}`
      :mask_rule => `{"rules":[{"mask":"PW="}]}`
    })

    tag = download(admin, stored).header("etag")
    expect resume(admin, stored, tag).bytes() == file[1000..2000]

    place = (damaged_block << 16) + Int(at)
    in_trailer = file.size + Int(at) % 20
    damage_dump(
      stored.text_at("id"),
      each(:change_byte(place), :cut_short(place), :change_byte(in_trailer)),
    )

    expect download(admin, stored).end is :status(503)
    expect resume(admin, stored, tag).end is :status(503)
  })
}
