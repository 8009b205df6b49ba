import server/scenarios { anonymous }
import ./scenes { add_engineer, with_server }

with scenarios

test "an admin adds and removes an engineer" {
  with_server(() => {
    admin = scenes.log_in("admin")
    id = add_engineer(admin, "ann").text_at("id")
    expect add_engineer(admin, "ann").status() == 409
    ann = scenes.log_in("ann")
    expect ann.get("/apps").status() == 200

    first = admin.get("/engineers?limit=1")
    expect first.text_at("engineers.0.name") == "admin"
    expect admin.get("/engineers?from={first.text_at("next")}").text_at("engineers.0.id") == id

    expect admin.delete("/engineers/{id}").status() == 204
    expect ann.get("/apps").status() == 401
    expect admin.delete("/engineers/{first.text_at("engineers.0.id")}").status() == 403
  })
}

test "a session ends at a logout or a new password" {
  with_server(() => {
    (first, second) = (scenes.log_in("admin"), scenes.log_in("admin"))
    expect first.post("/logout", "").status() == 204 and first.get("/apps").status() == 401

    change = `{"password":"admin password","new_password":"a better password"}`
    expect second.post("/password", change).status() == 200 and second.get("/apps").status() == 401
    expect anonymous().post("/login", `{"name":"admin","password":"admin password"}`).status()
      == 401
    expect anonymous().post("/login", `{"name":"admin","password":"a better password"}`).status()
      == 200
  })
}
