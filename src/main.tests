// These tests find the routes by themselves, so they cover any that are added later.
import net
import tasks
import server/access_test { Customer }
import server/request_search
import server/scenarios { TestClient, anonymous, served_routes, start, wait }
import ./scenes {
  add_engineer, admin_settings, count_dump_files, crash, download, issue_key, log_in, move_to,
  send_dump, set_up, strip_again, stripped_crash, with_key, with_server,
}

with scenarios

// The simulated network gives out this port first.
const reading_port: net.Port = 40_001

// Returns the routes that let this client past their check of the caller.
fn routes_open_to(client: TestClient, dump_id: Str) -> List<Text> {
  var open = List<Text>()

  // Logging out goes last, since it ends the client's session.
  for (method, pattern) in served_routes()
      .sorted_by(route => (route.1 == "/logout", route.1[..], route.0[..])) {
    path = pattern.replace(":app", "editor").replace(":machine", "rig-1").replace(":id", dump_id)
    caller = if pattern == "/file" { client.with_port(reading_port) } else { client }
    if caller.call(method, path, "").status() is not 401 | 403 { open.push("{method} {pattern}") }
  }

  open
}

test "only a machine may upload, and only an engineer may do anything else" {
  with_server(() => {
    (admin, rig) = set_up()
    id = send_dump(rig, crash()).text_at("id")

    removed_id = add_engineer(admin, "bo").text_at("id")
    removed = log_in("bo")
    _ = admin.delete("/engineers/{removed_id}")
    revoked = issue_key(admin, "rig-2")
    _ = admin.delete("/machines/rig-2/keys/{revoked.text_at("id")}")

    public: List<Text> = ["GET /healthz", "POST /login"]
    for outsider in [anonymous(), removed, with_key("rig-2", revoked)] {
      expect routes_open_to(outsider, id) == public
    }

    expect routes_open_to(rig, id) == ["POST /apps/:app/dumps"] + public

    _ = add_engineer(admin, "ann")
    for_engineer = routes_open_to(log_in("ann"), id)
    expect routes_open_to(admin, id).filter(route => not for_engineer.has(route))
      == ["GET /engineers", "POST /engineers", "DELETE /engineers/:id"]
    expect not for_engineer.has("POST /apps/:app/dumps")
  })
}

test "only the server itself can read through its second port, and the first has no such route" {
  with_server(() => {
    (admin, rig) = set_up()
    expect strip_again(admin, send_dump(rig, crash())).status() == 200
    guesser = anonymous().with_header("authorization", "Bearer {"0".repeat(64)}")
    for client in [anonymous(), guesser, admin, rig] {
      expect client.with_port(reading_port).get("/file").status() == 401
      expect client.get("/file").status() == 404
    }
  })
}

fn serve_with(files: attachments.Options = quota, memory_limit: Size = system.no_limit) -> u8 {
  serve(files, memory_limit) catch e { panic("{e}") }
  0
}

test "a moved dump takes up the new application's room, and frees the old one's" {
  // Either of these has room for one dump.
  (small_quota, refusal) = each(
    (attachments.Options { max_bytes_per_owner: stripped_crash().size + 1 }, 403),
    (attachments.Options { max_files_per_owner: 1 }, 507),
  )

  scenarios.run(() => serve_with(small_quota), settings: admin_settings, () => {
    (admin, rig) = set_up()
    _ = admin.put("/apps/viewer", `{"rules":[{"owner":"ENV"}]}`)
    first = move_to("viewer", admin, send_dump(rig, crash()))
    expect first.status() == 200
    if each(false, true) { start([]) }

    second = send_dump(rig, crash(), build: "2.0")
    upload = send_dump(rig, crash(), "viewer", build: "2.0")
    expect second.status() == 201 and upload.status() == refusal

    move = move_to("viewer", admin, second)
    expect move.status() == refusal and move.body == upload.body
    wait(1s)
    expect download(admin, second).bytes() == stripped_crash() and count_dump_files() == 2
    expect move_to("editor", admin, second).status() == 200

    expect admin.delete("/apps/viewer/dumps/{first.text_at("id")}").status() == 204
    expect move_to("viewer", admin, second).status() == 200
  })
}

test "uploads stop at the records' share of memory, which repeats, strips and moves don't need" {
  // This is room for five of these records.
  scenarios.run(() => serve_with(memory_limit: 21_000), settings: admin_settings, () => {
    (admin, rig) = set_up()
    _ = admin.put("/apps/viewer", `{"rules":[]}`)
    rigs = List.filled_by(9, i => with_key("box-{i}", issue_key(admin, "box-{i}")))
    replies =
      tasks.map_index(9, i => send_dump(rigs[i], crash("stack {i}"), ["editor", "viewer"][i % 2]))
    stored = replies.filter(reply => reply.status() == 201)
    expect stored.size == 5 and replies.count(reply => reply.status() == 507) == 4

    if each(false, true) { start([]) }
    expect send_dump(rig, crash()).status() == 507 and count_dump_files() == 5
    first = replies.find_where(reply => reply.status() == 201) else panic("five were stored")
    app = stored[0].text_at("app")
    expect send_dump(rigs[first], crash("stack {first}"), app).status() == 200

    _ = admin.put("/apps/{app}", `{"rules":[{"type":1}]}`)
    expect strip_again(admin, stored[0]).int_at("notes_kept") == 0
    _ = admin.put("/apps/tools", `{"rules":[]}`)
    expect move_to("tools", admin, stored[0]).status() == 200

    expect admin.delete("/apps/tools/dumps/{stored[0].text_at("id")}").status() == 204
    expect send_dump(rig, crash()).status() == 201
  })
}

test "with room for one at a time, uploads, strips, moves and downloads all get their turns" {
  set_time_limit(2m)
  scenarios.run(() => serve_with(memory_limit: 4 << 20), settings: admin_settings, () => {
    (admin, rig) = set_up()
    _ = admin.put("/apps/viewer", `{"rules":[{"mask":"PW="}]}`)
    stored = List.filled_by(3, i => send_dump(rig, crash("stack {i}")))
    _ = admin.put("/apps/editor", `{"rules":[{"owner":"ENV"},{"mask":"KEY="}]}`)
    replies = simulate(only: [], () => tasks.map_index(6, i => match i {
      0 => strip_again(admin, stored[0])
      1 => move_to("viewer", admin, stored[1])
      2 => download(admin, stored[2])
      else => send_dump(rig, crash("stack {i}"))
    }))

    expect replies.map(reply => reply.status()) == [200, 200, 200, 201, 201, 201]
  })
}

fn set_up_team(name: Str) -> Customer {
  (admin, rig) = set_up()
  _ = add_engineer(admin, name)
  _ = send_dump(rig, crash(name))
  _ = admin.put("/apps/viewer", `{"rules":[{"mask":"the "}]}`)
  _ = move_to("viewer", admin, send_dump(rig, crash("the stack of {name}")), strip: true)
  Customer { people: [admin, log_in(name), rig] }
}

test "no sequence of requests breaks a rule, panics or gets a 500" (seed: request_search.Seed) {
  set_time_limit(5m)
  request_search.run(with_server, seed, set_up_team)
}
