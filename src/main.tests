// These tests find the routes by themselves, so they cover any that are added later.
import server/access_test { Customer }
import server/request_search
import server/scenarios { TestClient, anonymous, served_routes }
import ./scenes { add_engineer, crash, issue_key, log_in, send_dump, set_up, with_key, with_server }

with scenarios

// Returns the routes that let this client past their check of the caller.
fn routes_open_to(client: TestClient, dump_id: Str) -> List<Text> {
  var open = List<Text>()

  // Logging out goes last, since it ends the client's session.
  for (method, pattern) in served_routes()
      .sorted_by(route => (route.1 == "/logout", route.1[..], route.0[..])) {
    path = pattern.replace(":app", "editor").replace(":machine", "rig-1").replace(":id", dump_id)
    if client.call(method, path, "").status() is not 401 | 403 { open.push("{method} {pattern}") }
  }

  open
}

test "only a machine may upload, and only an engineer may do anything else" {
  with_server(() => {
    (admin, rig) = set_up()
    id = send_dump(rig, crash()).text_at("id")

    removed_id = add_engineer(admin, "bo").text_at("id")
    removed = log_in("bo")
    _ = admin.delete("/engineers/{removed_id}")
    revoked = issue_key(admin, "rig-2")
    _ = admin.delete("/machines/rig-2/keys/{revoked.text_at("id")}")

    public: List<Text> = ["GET /healthz", "POST /login"]
    for outsider in [anonymous(), removed, with_key("rig-2", revoked)] {
      expect routes_open_to(outsider, id) == public
    }

    expect routes_open_to(rig, id) == ["POST /apps/:app/dumps"] + public

    _ = add_engineer(admin, "ann")
    for_engineer = routes_open_to(log_in("ann"), id)
    expect routes_open_to(admin, id).filter(route => not for_engineer.has(route))
      == ["GET /engineers", "POST /engineers", "DELETE /engineers/:id"]
    expect not for_engineer.has("POST /apps/:app/dumps")
  })
}

fn set_up_team(name: Str) -> Customer {
  (admin, rig) = set_up()
  _ = add_engineer(admin, name)
  _ = send_dump(rig, crash(name))
  Customer { people: [admin, log_in(name), rig] }
}

test "no sequence of requests breaks a rule, panics or gets a 500" (seed: request_search.Seed) {
  set_time_limit(5m)
  request_search.run(with_server, seed, set_up_team)
}
