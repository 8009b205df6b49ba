// However an upload is interrupted, it leaves the whole stripped dump and its record, or neither.
import tasks
import server/scenarios {
  Reply, TestClient, count_files_containing, count_writes_containing, kill, power_loss,
  send_sigterm, start, wait,
}
import ./scenes { count_dump_files, crash, secret, send_dump, set_up, stripped_crash, with_server }

with scenarios

// This is long enough that the file takes several writes.
fn memory() -> Text { "stack ".repeat(40_000) }

// Returns whether the dump is stored, once it has checked that no part of it is there without the
// rest.
fn has_whole_dump(admin: TestClient, reply: Reply) -> Bool {
  listed = admin.get("/apps/editor/dumps")
  count = listed.int_at("dumps.size")
  expect count <= 1 and count_files_containing("registers") == count and count_dump_files() == count
  expect count_writes_containing(secret) == 0
  if reply.end is :status(201) { expect count == 1 }
  if count == 0 { return false }

  expect admin.get("/apps/editor/dumps/{listed.text_at("dumps.0.id")}/file").bytes()
    == stripped_crash(memory())
  true
}

// Sends a dump slowly, and stops the server once some of it has been written.
fn interrupt_upload(rig: TestClient, duration: Duration, stop: concurrent fn()) -> Reply {
  (reply, _) = tasks.all(
    () => send_dump(rig.with_slow_body(duration), crash(memory())),
    () => {
      wait(duration * 3 / 4)
      expect count_writes_containing("registers") > 0
      stop()
    },
  )

  start([])
  reply
}

test "SIGTERM lets an upload that's nearly done finish" {
  with_server(() => {
    (admin, rig) = set_up()
    reply = interrupt_upload(rig, 4s, send_sigterm)
    expect reply.status() == 201 and has_whole_dump(admin, reply)
  })
}

test "an upload that's cut off leaves nothing, and can be sent again" {
  with_server(() => {
    (admin, rig) = set_up()
    how = each("SIGTERM", "kill", "power loss")
    reply = interrupt_upload(rig, 60s, () => match how {
      "SIGTERM" => send_sigterm()
      "kill" => kill()
      else => power_loss()
    })

    expect not has_whole_dump(admin, reply)
    expect has_whole_dump(admin, send_dump(rig, crash(memory())))
  })
}

test "a reporter that hangs up leaves nothing" {
  with_server(() => {
    (admin, rig) = set_up()
    reply = send_dump(rig.with_slow_body(40s).with_timeout(30s), crash(memory()))
    expect count_writes_containing("registers") > 0 and not has_whole_dump(admin, reply)
  })
}

// This tries a crash, a power loss, a full disk and a failed sync at each write and sync in turn.
test "whatever fails, a dump is stored whole or not at all, and a retry stores it once" {
  set_time_limit(5m)
  with_server(() => {
    (admin, rig) = set_up()
    reply = simulate(() => send_dump(rig, crash(memory())))

    // drafts.tests checks what's left if the server keeps running.
    start([])
    was_stored = has_whole_dump(admin, reply)

    retry = send_dump(rig, crash(memory()))
    expect retry.status() == if was_stored { 200 } else { 201 }
    power_loss()
    start([])
    expect has_whole_dump(admin, retry)
  })
}
