// A repeat is a good copy of a stored dump, so it mends a file that the disk has damaged.
import tasks
import server/scenarios { count_files_containing, start, wait }
import ./scenes {
  Damage, count_dump_files, crash, damage_dump, download, path_of, plain_crash, send_dump, set_up,
  set_up_plain_crash, strip_again, stripped_crash, with_server,
}

with scenarios

test "a repeat mends a stored file that's changed, cut short or removed" {
  with_server(() => {
    (admin, rig) = set_up()
    first = send_dump(rig, crash())
    how: Damage = each(:change_byte(110), :cut_short(110), :remove)
    damage_dump(first.text_at("id"), how)
    expect download(admin, first).status() == 503

    repeat = send_dump(rig, crash())
    expect repeat.status() == 200 and repeat.body == first.body
    expect download(admin, first).status() == 200
    expect download(admin, first).bytes() == stripped_crash()
  })
}

test "whatever fails, a mending repeat leaves the damaged file or the good one, and no other" {
  set_time_limit(5m)
  with_server(() => {
    (admin, rig) = set_up()
    first = send_dump(rig, crash("mended"))
    is_removed = each(true, false)
    damage_dump(first.text_at("id"), if is_removed { :remove } else { :change_byte(0) })
    reply = simulate(() => send_dump(rig, crash("mended")))

    start([])
    expect count_files_containing("mended") == count_dump_files()
    expect admin.get(path_of(first)).body == first.body
    stored = download(admin, first)
    if stored.status() == 503 {
      expect reply.end is not :status(200)
      expect count_dump_files() == if is_removed { 0 } else { 1 }
    } else {
      expect stored.bytes() == stripped_crash("mended") and count_dump_files() == 1
    }
  })
}

test "a download that meets a repeat gives the whole dump" {
  set_time_limit(2m)
  with_server(() => {
    (admin, rig) = set_up()
    memory = "stack ".repeat(40_000)
    first = send_dump(rig, crash(memory))

    // Under a newer version, the download reads the file's head before it sends the file.
    if each(true, false) {
      _ = admin.put("/apps/editor", `{"rules":[{"owner":"ENV","type":1}]}`)
    }

    (repeat, _) = simulate(
      only: [],
      () => tasks.all(
        () => send_dump(rig, crash(memory)),
        () => tasks.each_index(12, i => {
          wait(1ms * i)
          expect download(admin, first).bytes() == stripped_crash(memory)
        }),
      ),
    )

    expect repeat.status() == 200
  })
}

test "the younger of two alike dumps is mended only once the older is deleted" {
  with_server(() => {
    (admin, rig, first) = set_up_plain_crash()
    file = plain_crash("A=2")
    second = send_dump(rig, file, build: "1")
    _ = admin.put("/apps/editor", `{"rules":[{"owner":"ENV"}]}`)
    (older, younger) = (strip_again(admin, first), strip_again(admin, second))
    expect older.int_at("size") == 117 and older.text_at("sha256") == younger.text_at("sha256")

    damage_dump(younger.text_at("id"), :change_byte(110))
    repeat = send_dump(rig, file, build: "1")
    expect repeat.status() == 200 and repeat.body == older.body
    kept = download(admin, older)
    expect kept.status() == 200 and download(admin, younger).status() == 503

    expect admin.delete(path_of(older)).status() == 204
    mended = send_dump(rig, file, build: "1")
    expect mended.status() == 200 and mended.body == younger.body
    expect download(admin, younger).bytes() == kept.bytes()
  })
}
