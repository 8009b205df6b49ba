// Changes an application's rules while an upload is on its way, mostly by pausing it at a chosen
// byte.
import tasks
import server/scenarios {
  Reply, TestClient, count_files_containing, count_writes_containing, stored_rows, wait,
  write_bytes,
}
import ./samples { dump, note }
import ./scenes { crash, download, raw_upload, send_dump, set_up, stripped_crash, with_server }

with scenarios

// The editor's first rules keep all but the last of these notes. The padding fills several chunks.
fn request_from(rig: TestClient) -> List<u8> {
  padding = note("CORE", 2, ".".repeat(300_000))
  notes = [note("CORE", 1, "registers"), padding, note("AUXV", 6, "KEY=swordfish"), padding]
  file = dump(notes + [note("ENV", 1, "e".repeat(50))], gap: "-".repeat(50))
  raw_upload(rig, file, last_field: "the reporter's log ".repeat(10))
}

fn place_of(text: Str, request: [u8]) -> Size {
  request.find_bytes(text) else panic("the request has that text")
}

fn send(bytes: [u8]) -> Reply { write_bytes("rig", bytes, 1s) }

fn is_turned_away(reply: Reply) -> Bool {
  reply.bytes().starts_with("HTTP/1.1 409") and reply.bytes().contains("rules_changed")
}

const new_rules = `{"rules":[{"owner":"AUXV"}]}`

test "a note that arrives after its rule is set never reaches the disk" {
  with_server(() => {
    (admin, rig) = set_up()
    request = request_from(rig)

    // The pause is in the form, in the table, among the other notes, or in the note itself.
    pause = place_of(each("SIGSEGV", "AUXV", "registers", "KEY=", "swordfish"), request)
    _ = send(request[..pause])
    expect admin.put("/apps/editor", new_rules).status() == 200

    expect is_turned_away(send(request[pause..]))
    expect count_writes_containing("swordfish") == 0 and stored_rows("dumps").is_empty()
  })
}

test "a note that came before its rule is deleted without waiting for the upload's end" {
  with_server(() => {
    (admin, rig) = set_up()
    request = request_from(rig)
    pause = request.size - 1_000
    _ = send(request[..pause])
    expect count_files_containing("swordfish") == 1
    expect admin.put("/apps/editor", new_rules).status() == 200

    expect is_turned_away(send(request[pause..pause + 100]))
    expect count_files_containing("swordfish") == 0 and stored_rows("dumps").is_empty()
  })
}

test "a note that came before its rule is deleted, even if only the form's last field is to come" {
  with_server(() => {
    (admin, rig) = set_up()
    request = request_from(rig)
    pause = place_of("the reporter's log", request)
    _ = send(request[..pause])
    expect count_files_containing("swordfish") == 1
    expect admin.put("/apps/editor", new_rules).status() == 200

    reply = send(request[pause..pause + 100])
    expect count_files_containing("swordfish") == 0 and is_turned_away(reply)
  })
}

// This reaches back through the form's end, a field, a stripped note and two gaps, to a kept note.
type Unsent = Int where 1 <= it <= 500

test "whatever is still to come, an upload's next byte after a new rule deletes it" (
  unsent: Unsent,
) {
  set_time_limit(2m)
  with_server(() => {
    (admin, rig) = set_up()
    request = request_from(rig)
    pause = request.size - unsent
    _ = send(request[..pause])
    expect count_files_containing("swordfish") == 1
    expect admin.put("/apps/editor", new_rules).status() == 200

    reply = send(request[pause..pause + 1])
    expect count_files_containing("swordfish") == 0 and is_turned_away(reply)
  })
}

test "an upload carries on if the same rules are sent again, or another application's change" {
  with_server(() => {
    (admin, rig) = set_up()
    request = request_from(rig)
    pause = place_of("KEY=", request)
    _ = send(request[..pause])
    expect admin.put("/apps/editor", `{"rules":[{"owner":"ENV"}]}`).status() == 200
    expect admin.put("/apps/shell", new_rules).status() == 200

    expect send(request[pause..]).bytes().starts_with("HTTP/1.1 201")
    expect count_files_containing("swordfish") == 1
  })
}

test "an upload that ends as a rule is set is stripped by the version that it names, or refused" {
  with_server(() => {
    (admin, rig) = set_up()
    head_start = each(0ms, 1ms, 5ms)
    (reply, _) = simulate(
      only: [],
      () => tasks.all(
        () => {
          wait(head_start)
          send_dump(rig, crash())
        },
        () => admin.put("/apps/editor", `{"rules":[{"type":1}]}`),
      ),
    )

    if reply.status() == 409 {
      expect stored_rows("dumps").is_empty() and count_files_containing("registers") == 0
    } else {
      expected = if reply.int_at("rules_version") == 1 {
        // It was stored just before the rule, so it's held back for as long as that stands.
        expect download(admin, reply).status() == 409
        expect admin.put("/apps/editor", `{"rules":[]}`).status() == 200
        stripped_crash()
      } else {
        dump([], [copy "the stack".bytes])
      }

      expect download(admin, reply).bytes() == expected
    }
  })
}
