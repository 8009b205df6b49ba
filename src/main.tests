// These tests find the routes by themselves, so they cover any that are added later.
import net
import server/access_test { Customer }
import server/request_search
import server/scenarios { TestClient, anonymous, served_routes }
import ./scenes {
  add_engineer, crash, issue_key, log_in, move_to, send_dump, set_up, strip_again, with_key,
  with_server,
}

with scenarios

// The simulated network gives out this port first.
const reading_port: net.Port = 40_001

// Returns the routes that let this client past their check of the caller.
fn routes_open_to(client: TestClient, dump_id: Str) -> List<Text> {
  var open = List<Text>()

  // Logging out goes last, since it ends the client's session.
  for (method, pattern) in served_routes()
      .sorted_by(route => (route.1 == "/logout", route.1[..], route.0[..])) {
    path = pattern.replace(":app", "editor").replace(":machine", "rig-1").replace(":id", dump_id)
    caller = if pattern == "/file" { client.with_port(reading_port) } else { client }
    if caller.call(method, path, "").status() is not 401 | 403 { open.push("{method} {pattern}") }
  }

  open
}

test "only a machine may upload, and only an engineer may do anything else" {
  with_server(() => {
    (admin, rig) = set_up()
    id = send_dump(rig, crash()).text_at("id")

    removed_id = add_engineer(admin, "bo").text_at("id")
    removed = log_in("bo")
    _ = admin.delete("/engineers/{removed_id}")
    revoked = issue_key(admin, "rig-2")
    _ = admin.delete("/machines/rig-2/keys/{revoked.text_at("id")}")

    public: List<Text> = ["GET /healthz", "POST /login"]
    for outsider in [anonymous(), removed, with_key("rig-2", revoked)] {
      expect routes_open_to(outsider, id) == public
    }

    expect routes_open_to(rig, id) == ["POST /apps/:app/dumps"] + public

    _ = add_engineer(admin, "ann")
    for_engineer = routes_open_to(log_in("ann"), id)
    expect routes_open_to(admin, id).filter(route => not for_engineer.has(route))
      == ["GET /engineers", "POST /engineers", "DELETE /engineers/:id"]
    expect not for_engineer.has("POST /apps/:app/dumps")
  })
}

test "only the server itself can read through its second port, and the first has no such route" {
  with_server(() => {
    (admin, rig) = set_up()
    expect strip_again(admin, send_dump(rig, crash())).status() == 200
    guesser = anonymous().with_header("authorization", "Bearer {"0".repeat(64)}")
    for client in [anonymous(), guesser, admin, rig] {
      expect client.with_port(reading_port).get("/file").status() == 401
      expect client.get("/file").status() == 404
    }
  })
}

fn set_up_team(name: Str) -> Customer {
  (admin, rig) = set_up()
  _ = add_engineer(admin, name)
  _ = send_dump(rig, crash(name))
  _ = admin.put("/apps/viewer", `{"rules":[{"mask":"the "}]}`)
  _ = move_to("viewer", admin, send_dump(rig, crash("the stack of {name}")), strip: true)
  Customer { people: [admin, log_in(name), rig] }
}

test "no sequence of requests breaks a rule, panics or gets a 500" (seed: request_search.Seed) {
  set_time_limit(5m)
  request_search.run(with_server, seed, set_up_team)
}
