// Tries a kill, a power cut and a failing disk at each write and sync of a request.
// The checks come after a start, and drafts.tests has those of a server that keeps running.
import tasks
import server/scenarios {
  Reply, TestClient, count_files_containing, count_writes_containing, kill, power_loss, start,
  stored_rows, wait,
}
import ./scenes {
  count_dump_files, crash, download, path_of, secret, send_dump, set_up, stripped_crash,
  with_server,
}

with scenarios

// Returns whether the dump with this memory is stored. It has one record and one file, or neither.
fn has_record_and_file(admin: TestClient, uploaded: Reply, memory: Str) -> Bool {
  record = admin.get(path_of(uploaded))
  is_listed = admin.get("/apps/editor/dumps").contains(uploaded.text_at("id"))
  expect count_dump_files() == stored_rows("dumps").size
  if record.status() == 404 {
    expect not is_listed and download(admin, uploaded).status() == 404
    expect count_files_containing(memory) == 0
    return false
  }

  expect is_listed and record.body == uploaded.body
  expect download(admin, uploaded).bytes() == stripped_crash(memory)
  expect count_files_containing(memory) == 1
  true
}

test "whatever fails, a deleted dump loses its record and its file, or neither" {
  set_time_limit(5m)
  with_server(() => {
    (admin, rig) = set_up()
    doomed = send_dump(rig, crash("doomed"))

    // Deleting the last dump leaves the store with no file but the placeholder.
    spared = if each(true, false) { some(send_dump(rig, crash("spared"))) } else { none }
    reply = simulate(() => admin.delete(path_of(doomed)))

    start([])
    was_stored = has_record_and_file(admin, doomed, "doomed")
    if reply.end is :status(204) { expect not was_stored }

    expect admin.delete(path_of(doomed)).status() == if was_stored { 204 } else { 404 }
    power_loss()
    start([])
    expect not has_record_and_file(admin, doomed, "doomed")
    if spared is some(other) { expect has_record_and_file(admin, other, "spared") }
  })
}

test "whatever fails, a repeat keeps the first record and leaves no second file" {
  set_time_limit(5m)
  with_server(() => {
    (admin, rig) = set_up()
    first = send_dump(rig, crash("repeated"))
    reply = simulate(() => send_dump(rig, crash("repeated")))

    if reply.end is :status(status) and status < 500 {
      expect status == 200 and reply.body == first.body
    }

    start([])
    expect has_record_and_file(admin, first, "repeated") and stored_rows("dumps").size == 1
    expect count_writes_containing(secret) == 0
  })
}

test "a deletion or a repeat that has just been answered outlasts a kill or a power cut" {
  with_server(() => {
    (admin, rig) = set_up()
    first = send_dump(rig, crash("answered"))
    is_deletion = each(true, false)
    reply = if is_deletion {
      admin.delete(path_of(first))
    } else {
      send_dump(rig, crash("answered"))
    }

    expect reply.status() == if is_deletion { 204 } else { 200 }

    if each(true, false) { kill() } else { power_loss() }
    start([])
    expect has_record_and_file(admin, first, "answered") == not is_deletion
  })
}

test "a repeat that races with a deletion is deleted with the first, or stored afresh" {
  with_server(() => {
    (admin, rig) = set_up()
    first = send_dump(rig, crash("raced"))
    (repeat, deleted) = simulate(
      only: [],
      () => tasks.all(
        () => send_dump(rig, crash("raced")),
        () => {
          wait(each(0ms, 5ms))
          admin.delete(path_of(first))
        },
      ),
    )

    expect deleted.status() == 204 and download(admin, first).status() == 404
    expect repeat.status() is 200 | 201
    expect has_record_and_file(admin, repeat, "raced") == (repeat.status() == 201)
  })
}

// shutdown.tests does this with a dump of several writes, which has too many faults to try them
// all.
test "whatever fails, a small dump is stored whole or not at all" {
  set_time_limit(5m)
  with_server(() => {
    (admin, rig) = set_up()
    reply = simulate(() => send_dump(rig, crash("fragile")))

    start([])
    count = stored_rows("dumps").size
    expect count_dump_files() == count
    expect count_files_containing("fragile") == count and count_writes_containing(secret) == 0
    if reply.end is :status(201) { expect has_record_and_file(admin, reply, "fragile") }

    retry = send_dump(rig, crash("fragile"))
    expect retry.status() == if count == 1 { 200 } else { 201 }
    expect has_record_and_file(admin, retry, "fragile")
  })
}

// Without `sync_unfinished_marks`, such a cut loses the file's mark, and no start ever deletes it.
test "a power cut just after the file is synced leaves no dump without a record" {
  with_server(() => {
    (_, rig) = set_up()
    replay = "crash(Disk.sync_yielding, 3), power_loss(crash, 1)"
    _ = simulate(replay: replay, () => send_dump(rig, crash("fragile")))

    start([])
    expect count_writes_containing("fragile") > 0
    expect stored_rows("dumps").is_empty() and count_files_containing("fragile") == 0
  })
}
