import server/scenarios { anonymous }
import ./scenes { log_in, with_server }

with scenarios

test "rules get a new version only when they change" {
  with_server(() => {
    admin = log_in("admin")
    rules = `[{"owner":"ENV"},{"type":6},{"owner":"CORE","type":4294967295}]`
    for _ in 0..2 {
      reply = admin.put("/apps/editor", "\{\"rules\":{rules}}")
      expect reply.json_at("rules") == rules and reply.int_at("rules_version") == 1
    }

    expect admin.put("/apps/editor", `{"rules":[]}`).int_at("rules_version") == 2
  })
}

test "applications are listed by name, with their rules" {
  with_server(() => {
    admin = log_in("admin")
    for name in ["shell", "editor"] { _ = admin.put("/apps/{name}", `{"rules":[{"type":6}]}`) }
    first = admin.get("/apps?limit=1")
    expect first.json_at("apps") == `[{"name":"editor","rules":[{"type":6}],"rules_version":1}]`
    expect admin.get("/apps?from={first.text_at("next")}").json_at("apps.0")
      == admin.get("/apps/shell").body
    expect admin.get("/apps/browser").status() == 404
  })
}

test "a rule that couldn't mean what its writer intended is refused" {
  with_server(() => {
    admin = log_in("admin")
    for rule in [
      `{}`,
      `{"owner":""}`,
      `{"owner":"123456789012345678901234567890123"}`,
      `{"owner":"CORE\u0000"}`,
      `{"type":-1}`,
      `{"type":4294967296}`,
      `{"owner":"CORE","kind":6}`,
      `{"mask":null}`,
      `{"mask":""}`,
      `{"mask":"TOKEN=","type":6}`,
      "\{\"mask\":\"{"é".repeat(51)}\"\}",
    ] {
      expect admin.put("/apps/editor", "\{\"rules\":[{rule}]}").status() == 400
    }

    // Leaving the list out mustn't be taken for an empty one.
    expect admin.put("/apps/editor", `{}`).status() == 400
    expect admin.put("/apps/editor", `{"rules":null}`).status() == 400
  })
}

test "masks count toward the 200 rules, and the longest fit even if every byte is escaped" {
  with_server(() => {
    admin = log_in("admin")
    rules = List.filled(200, "\{\"mask\":\"{`\u0001`.repeat(100)}\"\}").join(",")
    expect admin.put("/apps/editor", "\{\"rules\":[{rules},\{\"type\":6\}]}").status() == 400
    expect admin.put("/apps/editor", "\{\"rules\":[{rules}]}").status() == 200
    expect admin.get("/apps/editor").json_at("rules") == "[{rules}]"
  })
}

test "a stranger can't set rules" {
  with_server(() => {
    expect anonymous().put("/apps/editor", `{"rules":[]}`).status() == 401
  })
}
