// Whatever meets a dump while it's being stripped again, it ends up wholly old or wholly new.
import tasks
import server/scenarios {
  Reply, TestClient, count_files_containing, count_writes_containing, power_loss, send_sigterm,
  set_disk_fault, start, stored_rows, wait, write_file,
}
import ./samples { dump, note }
import ./scenes {
  count_dump_files, damage_dump, download, during, move_to, path_of, send_dump, set_up, strip_again,
  with_server,
}

with scenarios

const auxv_rule = `{"rules":[{"owner":"AUXV"}]}`

fn old_file() -> List<u8> {
  dump([note("AUXV", 6, "swordfish"), note("CORE", 1, "registers")])
}

fn new_file() -> List<u8> { dump([note("CORE", 1, "registers")]) }

// Returns an engineer, and the record of a dump that was stored before the AUXV rule.
fn store_and_set_rule(file: [u8]) -> (TestClient, Reply) {
  (admin, rig) = set_up()
  stored = send_dump(rig, file)
  expect stored.status() == 201 and admin.put("/apps/editor", auxv_rule).status() == 200
  (admin, stored)
}

// Returns whether the dump is the new one, once it has checked that its one file fits its record.
fn is_stripped(admin: TestClient, stored: Reply) -> Bool {
  _ = admin.put("/apps/editor", `{"rules":[]}`)
  record = admin.get(path_of(stored))
  expect count_dump_files() == 1 and count_files_containing("registers") == 1
  if record.body == stored.body {
    expect download(admin, stored).bytes() == old_file()
    return false
  }

  expect record.int_at("notes_kept") == 1 and record.int_at("notes_stripped") == 1
  expect record.int_at("rules_version") == 2 and record.int_at("size") == new_file().size
  expect download(admin, stored).bytes() == new_file() and count_files_containing("swordfish") == 0
  true
}

test "whatever fails, stripping leaves the old file and record or the new ones, and no spare" {
  set_time_limit(5m)
  with_server(() => {
    (admin, stored) = store_and_set_rule(old_file())
    reply = simulate(() => strip_again(admin, stored))

    start([])
    was_stripped = is_stripped(admin, stored)
    if reply.end is :status(200) { expect was_stripped }

    _ = admin.put("/apps/editor", auxv_rule)
    expect strip_again(admin, stored).int_at("notes_stripped") == 1
    power_loss()
    start([])
    expect download(admin, stored).bytes() == new_file() and count_dump_files() == 1
  })
}

// The store makes a file and its mark before either can be synced, so a cut may keep just the file.
test "the empty file that a power cut can leave is gone after the next start" {
  with_server(() => {
    (admin, stored) = store_and_set_rule(old_file())
    power_loss()
    write_file("data/blobs/ce12c50a5f858e498d6fd8f9cfea599f", [])
    start([])
    expect not is_stripped(admin, stored)
  })
}

// This takes several reads. The AUXV rule has a note to strip from it, or has none.
fn long_file() -> List<u8> {
  padding = note("CORE", 2, ".".repeat(6 << 20))
  dump([note(each("AUXV", "LINUX"), 6, "swordfish"), padding, note("CORE", 1, "registers")])
}

test "if the rules change meanwhile, the dump stays as it was, and no more of it is copied" {
  with_server(() => {
    file = long_file()
    (admin, stored) = store_and_set_rule(file)
    writes = count_writes_containing("registers")
    reply = during(
      () => strip_again(admin, stored),
      () => {
        expect admin.put("/apps/editor", `{"rules":[{"type":1}]}`).status() == 200
      },
    )

    expect reply.status() == 409 and reply.text_at("error") == "rules_changed"
    expect count_writes_containing("registers") == writes and count_dump_files() == 1
    _ = admin.put("/apps/editor", `{"rules":[]}`)
    expect admin.get(path_of(stored)).body == stored.body
    expect download(admin, stored).bytes() == file
  })
}

test "a dump that's deleted while it's read gets 404, and isn't taken for damaged" {
  with_server(() => {
    (admin, stored) = store_and_set_rule(long_file())
    reply = during(
      () => strip_again(admin, stored),
      () => { expect admin.delete(path_of(stored)).status() == 204 },
    )
    expect reply.status() == 404 and stored_rows("dumps").is_empty() and count_dump_files() == 0
  })
}

test "SIGTERM lets stripping finish, or on a slow disk leaves the dump as it was" {
  with_server(() => {
    padding = note("CORE", 2, ".".repeat(6 << 20))
    file = dump([note("AUXV", 6, "swordfish"), padding])
    (admin, stored) = store_and_set_rule(file)
    is_slow = each(true, false)
    if is_slow { set_disk_fault(:slow(30s)) }
    reply = during(() => strip_again(admin, stored), send_sigterm)

    set_disk_fault(:ok)
    start([])
    _ = admin.put("/apps/editor", `{"rules":[]}`)
    expect count_dump_files() == 1 and (reply.end is :status(200)) == not is_slow
    expect admin.get(path_of(stored)).body == if is_slow { stored.body } else { reply.body }
    expect download(admin, stored).bytes() == if is_slow { file } else { dump([padding]) }
  })
}

test "damage at the far end of a long file gets 503, and leaves no half-written copy" {
  with_server(() => {
    file = long_file()
    (admin, stored) = store_and_set_rule(file)
    damage_dump(stored.text_at("id"), :change_byte(file.size - 1))
    expect strip_again(admin, stored).status() == 503 and count_dump_files() == 1
    expect admin.get(path_of(stored)).body == stored.body
  })
}

test "of two dumps with the same bytes, only the damaged one gets 503" {
  with_server(() => {
    (admin, rig) = set_up()
    twins = ["1.0", "2.0"].map(build => send_dump(rig, old_file(), build: build))
    _ = admin.put("/apps/editor", auxv_rule)
    damaged = each(0, 1)
    damage_dump(twins[damaged].text_at("id"), each(:change_byte(130), :cut_short(130), :remove))
    for i, twin in twins {
      expect download(admin, twin).status() == if i == damaged { 503 } else { 409 }
      expect strip_again(admin, twin).status() == if i == damaged { 503 } else { 200 }
    }
  })
}

test "a dump that's deleted as it's stripped isn't brought back" {
  with_server(() => {
    (admin, stored) = store_and_set_rule(each(old_file(), new_file()))
    head_start = each(0ms, 1ms, 5ms)
    (reply, _) = simulate(
      only: [],
      () => tasks.all(
        () => strip_again(admin, stored),
        () => {
          wait(head_start)
          expect admin.delete(path_of(stored)).status() == 204
        },
      ),
    )

    expect reply.status() is 200 | 404
    wait(1m)
    expect stored_rows("dumps").is_empty() and count_dump_files() == 0
  })
}

test "a dump that several engineers strip at once loses its note once, and is never given whole" {
  set_time_limit(2m)
  with_server(() => {
    (admin, stored) = store_and_set_rule(old_file())
    apart = each(0ms, 1ms, 3ms)
    (replies, _) = simulate(
      only: [],
      () => tasks.all(
        () => tasks.map_index(3, i => {
          wait(apart * i)
          strip_again(admin, stored)
        }),
        () => tasks.each_index(6, i => {
          wait(1ms * i)
          reply = download(admin, stored)
          expect reply.status() == 409 or reply.bytes() == new_file()
        }),
      ),
    )

    expect replies.all(reply => reply.status() == 200 and reply.body == replies[0].body)
    expect is_stripped(admin, stored)
  })
}

test "damage to any byte of the file gets 503, and changes nothing" {
  with_server(() => {
    (admin, rig) = set_up()
    _ = admin.put("/apps/editor", `{"rules":[]}`)
    file = each(old_file(), new_file())

    // The store's own 20 bytes follow the dump's.
    stored = List.filled_by(file.size + 20, at => send_dump(rig, file, build: "{at}"))
    _ = admin.put("/apps/editor", auxv_rule)
    _ = admin.put("/apps/viewer", `{"rules":[{"mask":"KEY="}]}`)
    for at, record in stored {
      damage_dump(record.text_at("id"), :change_byte(at))
      expect strip_again(admin, record).status() == 503 and download(admin, record).status() == 503
      expect move_to("viewer", admin, record).status() == 503
      expect admin.get(path_of(record)).body == record.body
    }

    expect count_dump_files() == stored.size
  })
}
