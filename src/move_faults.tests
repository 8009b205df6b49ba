// Whatever meets a dump while it's being moved, it ends up whole under one application.
import tasks
import server/scenarios {
  Reply, TestClient, count_files_containing, count_writes_containing, power_loss, send_sigterm,
  set_disk_fault, start, stored_rows, wait,
}
import ./samples { SampleNote, dump, note }
import ./scenes {
  add_engineer, count_dump_files, damage_dump, download, during, ids_under, log_in, move_to,
  path_of, send_dump, set_up, strip_again, with_server,
}

with scenarios

// With this much padding, a dump takes several reads.
const long = 6 << 20

fn dump_with_auxv_and_key(secret: Str, padding: Size = 0) -> List<u8> {
  dump([note("AUXV", 6, "auxv")], ["KEY={secret}\0{".".repeat(padding)}the heap".into_bytes()])
}

// Stores a dump under "editor", and adds "viewer", whose rules mask it.
fn store(padding: Size = 0) -> (TestClient, TestClient, Reply) {
  (admin, rig) = set_up()
  expect admin.put("/apps/viewer", `{"rules":[{"mask":"KEY="}]}`).status() == 200
  (admin, rig, send_dump(rig, dump_with_auxv_and_key("swordfish", padding)))
}

fn record_under(app: Str, admin: TestClient, stored: Reply) -> Reply {
  admin.get("/apps/{app}/dumps/{stored.text_at("id")}")
}

// Returns whether the dump has moved, once it has checked that its one record fits its one file.
fn has_moved(admin: TestClient, stored: Reply, padding: Size = 0) -> Bool {
  expect ids_under("editor", admin) + ids_under("viewer", admin) == [stored.text_at("id")]
  expect count_dump_files() == 1 and count_files_containing("the heap") == 1
  if record_under("editor", admin, stored).body == stored.body {
    expect download(admin, stored).bytes() == dump_with_auxv_and_key("swordfish", padding)
    return false
  }

  moved = record_under("viewer", admin, stored)
  expect moved.int_at("bytes_masked") == 9 and count_files_containing("swordfish") == 0
  expect download(admin, moved).bytes() == dump_with_auxv_and_key("*********", padding)
  true
}

test "whatever fails, a dump is whole under the old application or the new, with no spare file" {
  set_time_limit(5m)
  with_server(() => {
    (admin, _, stored) = store()
    reply = simulate(() => move_to("viewer", admin, stored, strip: true))

    start([])
    was_moved = has_moved(admin, stored)

    // The library answers 500, 504 or 507 for a request that the simulation stops or cancels.
    if reply.end is :status(status) {
      expect status is 500 | 503 | 504 | 507 or (status == 200 and was_moved)
    }

    expect move_to("viewer", admin, stored, strip: true).status()
      == if was_moved { 404 } else { 200 }
    power_loss()
    start([])
    expect has_moved(admin, stored)
  })
}

test "a full disk gets 507, and the dump stays" {
  with_server(() => {
    (admin, _, stored) = store()
    set_disk_fault(:full)
    expect move_to("viewer", admin, stored, strip: true).status() == 507
    set_disk_fault(:ok)
    expect not has_moved(admin, stored)
  })
}

test "damage at the far end of a long dump gets 503, and leaves no half-written copy" {
  with_server(() => {
    (admin, _, stored) = store(long)
    damage_dump(stored.text_at("id"), :change_byte(stored.int_at("size") - 1))
    expect move_to("viewer", admin, stored, strip: true).status() == 503 and count_dump_files() == 1
    expect record_under("editor", admin, stored).body == stored.body
  })
}

test "a secret at the far end of a long dump stops a move, which leaves no half-written copy" {
  with_server(() => {
    (admin, _, stored) = store(long)
    _ = admin.put("/apps/viewer", `{"rules":[{"mask":"the hea"}]}`)
    reply = move_to("viewer", admin, stored)
    expect reply.status() == 409 and reply.text_at("error") == "would_strip"
    expect not has_moved(admin, stored, long)
  })
}

test "SIGTERM lets a move finish, or on a slow disk leaves the dump where it was" {
  with_server(() => {
    (admin, _, stored) = store(long)
    is_slow = each(true, false)
    if is_slow { set_disk_fault(:slow(30s)) }
    reply = during(() => move_to("viewer", admin, stored, strip: true), send_sigterm)

    set_disk_fault(:ok)
    start([])
    expect (reply.end is :status(200)) == not is_slow
    expect has_moved(admin, stored, long) == not is_slow
  })
}

test "if either application's rules change meanwhile, the dump stays, and no more is copied" {
  with_server(() => {
    (admin, _, stored) = store(long)
    app = each("editor", "viewer")
    writes = count_writes_containing("the heap")
    reply = during(
      () => move_to("viewer", admin, stored, strip: true),
      () => {
        expect admin.put("/apps/{app}", `{"rules":[{"mask":"the "}]}`).status() == 200
      },
    )

    expect reply.status() == 409 and reply.text_at("error") == "rules_changed"
    expect count_writes_containing("the heap") == writes
    _ = admin.put("/apps/{app}", `{"rules":[]}`)
    expect not has_moved(admin, stored, long)
  })
}

test "an engineer who's removed meanwhile moves nothing" {
  with_server(() => {
    (admin, _, stored) = store(long)
    ann_id = add_engineer(admin, "ann").text_at("id")
    ann = log_in("ann")
    reply = during(
      () => move_to("viewer", ann, stored, strip: true),
      () => { expect admin.delete("/engineers/{ann_id}").status() == 204 },
    )

    wait(1s)
    expect reply.status() == 401 and not has_moved(admin, stored, long)
  })
}

// Tries each way for the two to overlap, from `other` well before the move to well after it.
fn race(admin: TestClient, stored: Reply, other: concurrent fn() -> Reply) -> (Reply, Reply) {
  delay = 1ms * each(0..50)
  replies = tasks.all(
    () => {
      wait(25ms)
      move_to("viewer", admin, stored, strip: true)
    },
    () => {
      wait(delay)
      other()
    },
  )

  wait(1s)  // The store may delete a spare file just after the reply.
  replies
}

test "a dump that's deleted as it's moved isn't brought back" {
  with_server(() => {
    (admin, _, stored) = store()
    (move, deletion) = race(admin, stored, () => admin.delete(path_of(stored)))
    if deletion.status() == 204 {
      expect move.status() == 404 and stored_rows("dumps").is_empty() and count_dump_files() == 0
    } else {
      expect deletion.status() == 404 and move.status() == 200 and has_moved(admin, stored)
    }
  })
}

test "a repeat doesn't stop a move, and is a new dump if it comes too late" {
  with_server(() => {
    (admin, rig, stored) = store()
    (move, repeat) = race(admin, stored, () => send_dump(rig, dump_with_auxv_and_key("swordfish")))
    if repeat.status() == 201 {
      expect admin.delete(path_of(repeat)).status() == 204
      wait(1s)
    } else {
      expect repeat.body == stored.body
    }

    expect move.status() == 200 and has_moved(admin, stored)
  })
}

test "a dump that's stripped as it's moved loses its note once" {
  with_server(() => {
    (admin, _, stored) = store()
    _ = admin.put("/apps/editor", `{"rules":[{"owner":"AUXV"}]}`)
    (move, strip) = race(admin, stored, () => strip_again(admin, stored))
    expect strip.status() is 200 | 404 and move.status() == 200
    expect move.int_at("notes_stripped") == 1 and move.int_at("bytes_masked") == 9
    expect download(admin, move).bytes() == dump([], [copy "KEY=*********\0the heap".bytes])
    expect stored_rows("dumps").size == 1 and count_dump_files() == 1
  })
}

test "a download during a move gets the whole dump, or 404" {
  with_server(() => {
    (admin, _, stored) = store()
    (move, reply) = race(admin, stored, () => download(admin, stored))
    expect reply.status() == 404 or reply.bytes() == dump_with_auxv_and_key("swordfish")
    expect move.status() == 200 and has_moved(admin, stored)
  })
}

test "engineers who pass a dump around leave it whole, and bring back nothing that it lost" {
  set_time_limit(3m)
  with_server(() => {
    (admin, _, stored) = store()
    _ = admin.put("/apps/tools", `{"rules":[{"owner":"AUXV"}]}`)
    (apps, id) = (["editor", "viewer", "tools"], stored.text_at("id"))
    moves = simulate(only: [], () => tasks.map_index(6, i => {
      (from, to) = (apps[i % 3], apps[(i + 1 + i / 3) % 3])
      List.filled_by(6, _ => {
        reply = admin.post("/apps/{from}/dumps/{id}/move", "\{\"to\":\"{to}\",\"strip\":true\}")
        expect reply.status() is 200 | 404 and stored_rows("dumps").size == 1
        wait(5ms)
        reply
      })
    }))

    visited = moves
      .flat_map(replies => replies.filter(reply => reply.status() == 200))
      .map(reply => reply.text_at("app"))
    notes: List<SampleNote> = if visited.has("tools") { [] } else { [note("AUXV", 6, "auxv")] }
    secret = if visited.has("viewer") { "*********" } else { "swordfish" }
    [home] = apps.filter(app => ids_under(app, admin) == [id]) else panic("it has one home")
    wait(1s)
    expect download(admin, record_under(home, admin, stored)).bytes()
      == dump(notes, ["KEY={secret}\0the heap".into_bytes()])
    expect count_dump_files() == 1
  })
}
