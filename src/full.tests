import runtime
import server/scenarios
import ./scenes {
  add_engineer, crash, download, issue_key, log_in, send_dump, set_up, strip_again, with_server,
}

with scenarios

// A data folder from an older build may be this full.
test "with memory past the store's own limit, an engineer can still hold a secret back" {
  with_server(() => {
    (admin, rig) = set_up()
    _ = add_engineer(admin, "ann")
    (ann, stored, key) = (log_in("ann"), send_dump(rig, crash()), issue_key(admin, "rig-2"))

    runtime.simulate_memory_shortage(true)
    expect send_dump(rig, crash("another stack")).status() == 507
    expect ann.put("/apps/editor", `{"rules":[{"owner":"ENV"},{"mask":"the "}]}`).status() == 200
    expect download(ann, stored).status() == 409
    expect ann.delete("/machines/rig-2/keys/{key.text_at("id")}").status() == 204
    expect ann.delete("/apps/editor/dumps/{stored.text_at("id")}").status() == 204
  })
}
