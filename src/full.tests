import runtime
import server/scenarios
import ./scenes {
  add_engineer, crash, download, issue_key, log_in, path_of, send_dump, set_up, with_server,
}

with scenarios

// No uploads can fill a server this far, but lowering its limit can.
test "with memory past the store's own limit, an engineer can still hold a secret back" {
  with_server(() => {
    (admin, rig) = set_up()
    _ = add_engineer(admin, "ann")
    (ann, stored, key) = (log_in("ann"), send_dump(rig, crash()), issue_key(admin, "rig-2"))

    runtime.simulate_memory_shortage(true)
    expect send_dump(rig, crash("another stack")).status() == 507

    // At this point the store takes only rules that are no longer than the old ones.
    expect ann.put("/apps/editor", `{"rules":[{"type":1}]}`).status() == 200
    expect download(ann, stored).status() == 409
    expect ann.delete("/machines/rig-2/keys/{key.text_at("id")}").status() == 204
    expect ann.delete(path_of(stored)).status() == 204
  })
}
