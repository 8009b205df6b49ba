// What the server does when memory is short. The scripts in test/ try the real figures.
import runtime
import tasks
import server/scenarios { start }
import ./scenes {
  add_engineer, count_dump_files, crash, download, issue_key, log_in, move_to, path_of, send_dump,
  set_up, strip_again, with_key, with_server, with_small_server,
}

with scenarios

test "uploads stop at the records' share of memory, which repeats, strips and moves don't need" {
  // This is room for five of these records.
  with_small_server(memory_limit: 21_000, () => {
    (admin, rig) = set_up()
    _ = admin.put("/apps/viewer", `{"rules":[]}`)
    rigs = List.filled_by(9, i => with_key("box-{i}", issue_key(admin, "box-{i}")))
    replies =
      tasks.map_index(9, i => send_dump(rigs[i], crash("stack {i}"), ["editor", "viewer"][i % 2]))
    stored = replies.filter(reply => reply.status() == 201)
    expect stored.size == 5 and replies.count(reply => reply.status() == 507) == 4

    if each(false, true) { start([]) }
    expect send_dump(rig, crash()).status() == 507 and count_dump_files() == 5
    first = replies.find_where(reply => reply.status() == 201) else panic("five were stored")
    app = stored[0].text_at("app")
    expect send_dump(rigs[first], crash("stack {first}"), app).status() == 200

    _ = admin.put("/apps/{app}", `{"rules":[{"type":1}]}`)
    expect strip_again(admin, stored[0]).int_at("notes_kept") == 0
    _ = admin.put("/apps/tools", `{"rules":[]}`)
    expect move_to("tools", admin, stored[0]).status() == 200

    expect admin.delete("/apps/tools/dumps/{stored[0].text_at("id")}").status() == 204
    expect send_dump(rig, crash()).status() == 201
  })
}

test "with room for one at a time, uploads, strips, moves and downloads all get their turns" {
  set_time_limit(2m)
  with_small_server(memory_limit: 4 << 20, () => {
    (admin, rig) = set_up()
    _ = admin.put("/apps/viewer", `{"rules":[{"mask":"PW="}]}`)
    stored = List.filled_by(3, i => send_dump(rig, crash("stack {i}")))
    _ = admin.put("/apps/editor", `{"rules":[{"owner":"ENV"},{"mask":"KEY="}]}`)
    replies = simulate(only: [], () => tasks.map_index(6, i => match i {
      0 => strip_again(admin, stored[0])
      1 => move_to("viewer", admin, stored[1])
      2 => download(admin, stored[2])
      else => send_dump(rig, crash("stack {i}"))
    }))

    expect replies.map(reply => reply.status()) == [200, 200, 200, 201, 201, 201]
  })
}

// No uploads can fill a server this far, but lowering its limit can.
test "with memory past the store's own limit, an engineer can still hold a secret back" {
  with_server(() => {
    (admin, rig) = set_up()
    _ = add_engineer(admin, "ann")
    (ann, stored, key) = (log_in("ann"), send_dump(rig, crash()), issue_key(admin, "rig-2"))

    runtime.simulate_memory_shortage(true)
    expect send_dump(rig, crash("another stack")).status() == 507

    // At this point the store takes only rules that are no longer than the old ones.
    expect ann.put("/apps/editor", `{"rules":[{"type":1}]}`).status() == 200
    expect download(ann, stored).status() == 409
    expect ann.delete("/machines/rig-2/keys/{key.text_at("id")}").status() == 204
    expect ann.delete(path_of(stored)).status() == 204
  })
}
