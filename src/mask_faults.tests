// Masking against crashes, changes of the rules and other callers.
import tasks
import server/scenarios {
  TestClient, count_files_containing, count_writes_containing, set_disk_fault, start, stored_rows,
  wait, write_bytes,
}
import ./samples { dump }
import ./scenes {
  count_dump_files, download, path_of, raw_upload, send_dump, set_up, strip_again, with_server,
}

with scenarios

const mask_rule = `{"rules":[{"mask":"KEY="}]}`

fn dump_with_key(secret: Str, padding: Size = 0) -> List<u8> {
  dump([], ["the stack{".".repeat(padding)}KEY={secret}\0the heap".into_bytes()])
}

fn set_mask(admin: TestClient) { expect admin.put("/apps/editor", mask_rule).status() == 200 }

test "whatever fails, a masked upload has its count or isn't stored, and its secret isn't written" {
  set_time_limit(5m)
  with_server(() => {
    (admin, rig) = set_up()
    set_mask(admin)
    reply = simulate(() => send_dump(rig, dump_with_key("swordfish")))

    start([])
    count = stored_rows("dumps").size
    expect count_dump_files() == count and (count == 1 or reply.end is not :status(201))

    // A repeat shows the count that the first upload saved.
    retry = send_dump(rig, dump_with_key("swordfish"))
    expect retry.status() == (if count == 1 { 200 } else { 201 })
      and retry.int_at("bytes_masked") == 9
    expect download(admin, retry).bytes() == dump_with_key("*********")
    expect count_writes_containing("swordfish") == 0
  })
}

test "whatever fails, masking again leaves the old file and count or the new ones, and no spare" {
  set_time_limit(5m)
  with_server(() => {
    (admin, rig) = set_up()
    stored = send_dump(rig, dump_with_key("swordfish"))
    set_mask(admin)
    reply = simulate(() => strip_again(admin, stored))

    start([])
    _ = admin.put("/apps/editor", `{"rules":[]}`)
    record = admin.get(path_of(stored))
    expect count_dump_files() == 1
    if record.body == stored.body {
      expect reply.end is not :status(200)
      expect download(admin, stored).bytes() == dump_with_key("swordfish")
    } else {
      expect record.int_at("bytes_masked") == 9 and count_files_containing("swordfish") == 0
      expect download(admin, stored).bytes() == dump_with_key("*********")
    }
  })
}

test "whatever fails during a search, the download doesn't give the secret" {
  set_time_limit(5m)
  with_server(() => {
    (admin, rig) = set_up()
    stored = send_dump(rig, dump_with_key("swordfish", padding: 300_000))
    set_mask(admin)
    reply = simulate(() => download(admin, stored))

    // The library answers 500 or 507 for a request that the simulation stops outright.
    if reply.end is :status(status) { expect status is 409 | 500 | 503 | 507 }
  })
}

test "a full disk gets 507 whether or not there's a mask" {
  with_server(() => {
    (admin, rig) = set_up()
    if each(true, false) { set_mask(admin) }
    set_disk_fault(:full)
    expect send_dump(rig, dump_with_key("swordfish")).status() == 507
  })
}

test "a secret that arrives after its mask is set never reaches the disk" {
  with_server(() => {
    (admin, rig) = set_up()
    if each(true, false) { _ = admin.put("/apps/editor", `{"rules":[{"mask":"PW="}]}`) }
    request = raw_upload(rig, dump_with_key("swordfish", padding: 300_000))
    pause = request.find_bytes(each("the stack", "Y=", "swordfish")) else panic("it's there")
    _ = write_bytes("rig", request[..pause], 1s)
    set_mask(admin)

    reply = write_bytes("rig", request[pause..], 1s).bytes()
    expect reply.starts_with("HTTP/1.1 409") and reply.contains("rules_changed")
    expect count_writes_containing("swordfish") == 0 and count_dump_files() == 0
  })
}

// The later delays fall between the stream's end and the change that saves it.
test "an upload or a strip that meets a new mask is done by the old ones, or gets 409" {
  set_time_limit(3m)
  with_server(() => {
    (admin, rig) = set_up()
    stored = send_dump(rig, dump_with_key("swordfish"))
    set_mask(admin)
    is_upload = each(true, false)
    delay = 1ms * each(0..30)
    (reply, _) = tasks.all(
      () => if is_upload {
        send_dump(rig, dump_with_key("swordfish"))
      } else {
        strip_again(admin, stored)
      },
      () => {
        wait(delay)
        admin.put("/apps/editor", `{"rules":[{"mask":"the "}]}`)
      },
    )

    if reply.status() == 409 {
      expect reply.text_at("error") == "rules_changed"
      expect count_dump_files() == 1 and admin.get(path_of(stored)).body == stored.body
    } else {
      counts = (reply.int_at("rules_version"), reply.int_at("bytes_masked"))
      expect counts is (2, 9) | (3, 22)
    }
  })
}

test "uploads and strips at the same time each get their own count, and a strip counts once" {
  set_time_limit(3m)
  with_server(() => {
    (admin, rig) = set_up()
    stored = send_dump(rig, dump_with_key("swordfish"))
    set_mask(admin)
    _ = simulate(only: [], () => tasks.each_index(9, i => {
      size = i / 3
      match i % 3 {
        0 => expect send_dump(rig, dump_with_key("x".repeat(size))).int_at("bytes_masked") == size
        1 => expect strip_again(admin, stored).int_at("bytes_masked") == 9
        else => {
          reply = download(admin, stored)
          expect reply.status() == 409 or reply.bytes() == dump_with_key("*********")
        }
      }
    }))

    expect admin.get(path_of(stored)).int_at("bytes_masked") == 9

    // The store may delete a spare file just after the reply.
    wait(1s)
    expect count_dump_files() == 4 and count_files_containing("swordfish") == 0
  })
}
