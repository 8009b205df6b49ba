import server/scenarios { count_writes_containing }
import ./scenes { issue_key, log_in, with_key, with_server }

with scenarios

test "a machine is listed until its last key is revoked" {
  with_server(() => {
    admin = log_in("admin")
    ids = ["rig-1", "rig-1", "rig-2"].map(name => issue_key(admin, name).text_at("id"))
    expect admin.get("/machines").int_at("machines.0.keys.size") == 2
    expect admin.delete("/machines/rig-2/keys/{ids[0]}").status() == 404

    expect admin.delete("/machines/rig-1/keys/{ids[0]}").status() == 204
    expect admin.get("/machines").text_at("machines.0.keys.0.id") == ids[1]
    expect admin.delete("/machines/rig-1/keys/{ids[1]}").status() == 204
    listed = admin.get("/machines")
    expect listed.int_at("machines.size") == 1 and listed.text_at("machines.0.name") == "rig-2"
  })
}

test "a key takes a password, is shown once, and doesn't act as an engineer" {
  with_server(() => {
    admin = log_in("admin")
    expect admin.post("/machines/rig-1/keys", `{"password":"a wrong guess"}`).status() == 403

    issued = issue_key(admin, "rig-1")
    key = issued.text_at("key")
    expect not admin.get("/machines").contains(key) and count_writes_containing(key) == 0
    expect with_key("rig-1", issued).put("/apps/editor", `{"rules":[]}`).status() == 401
  })
}
