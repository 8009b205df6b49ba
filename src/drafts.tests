// However a request ends, a server that keeps running soon has just the stored dumps' files.
import server/scenarios { start, stored_rows, wait }
import ./scenes {
  count_dump_files, count_unfinished_marks, crash, download, ids_under, move_to, send_dump, set_up,
  strip_again, stripped_crash, with_server,
}

with scenarios

type Writer = upload | repeat | strip | move

test "within a minute of any failure, and with no restart, only stored dumps have files" {
  set_time_limit(5m)
  with_server(() => {
    (admin, rig) = set_up()
    stored = send_dump(rig, crash())
    writer = each(Writer.all)
    _ = admin.put("/apps/viewer", `{"rules":[]}`)
    if writer is :strip { _ = admin.put("/apps/editor", `{"rules":[{"mask":"the "}]}`) }

    _ = simulate(except: [:crash, :power_loss], () => match writer {
      :upload => send_dump(rig, crash("another stack"))
      :repeat => send_dump(rig, crash())
      :strip => strip_again(admin, stored)
      :move => move_to("viewer", admin, stored)
    })

    wait(1m)
    expect count_unfinished_marks() == 0
    file_count = count_dump_files()

    // A save whose outcome was unknown may show up only now, and has to have kept its file.
    start([])
    expect file_count == stored_rows("dumps").size
    _ = admin.put("/apps/editor", `{"rules":[]}`)
    for app in ["editor", "viewer"] {
      for id in ids_under(app, admin) {
        expect admin.get("/apps/{app}/dumps/{id}/file").status() == 200
      }
    }
  })
}

test "a sweep spares an upload that's still on its way, and a dump whose mark was left" {
  with_server(() => {
    (admin, rig) = set_up()
    replay = "error(FileControl.remove_in, 1, failed(other))"
    memory = "slow ".repeat(1_000)
    (marked, slow) = simulate(replay: replay, () => {
      first = send_dump(rig, crash())
      expect count_unfinished_marks() == 1
      second = send_dump(rig.with_slow_body(45s).with_timeout(1m), crash(memory))
      expect count_unfinished_marks() == 0
      (first, second)
    })

    expect download(admin, slow).bytes() == stripped_crash(memory)
    expect download(admin, marked).bytes() == stripped_crash()
  })
}
