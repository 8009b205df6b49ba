// Helpers for the tests that run the real server on a simulated network, disk and clock.
import json
import server/scenarios { Reply, TestClient, anonymous, as_user }
import ./main

pub fn with_server(scene: fn()) {
  scenarios.run(main.main, settings: ["ADMIN_NAME=admin", "ADMIN_PASSWORD=admin password"], scene)
}

pub fn log_in(name: Str) -> TestClient {
  as_user(name)
    .with_login(anonymous().post("/login", "name={name}&password={name}+password", :form))
}

pub fn issue_key(engineer: TestClient, machine: Str) -> Reply {
  engineer.post(
    "/machines/{machine}/keys",
    json.object().put("password", "{engineer.name} password").finish(),
  )
}

pub fn with_key(machine: Str, issued: Reply) -> TestClient {
  as_user(machine).with_login(issued, token_at: "key")
}
