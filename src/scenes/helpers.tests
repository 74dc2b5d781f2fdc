// Helpers for the tests that run the real server on a simulated network, disk and clock.
import json
import server/scenarios { Reply, TestClient, anonymous, as_user }
import /src/main

pub fn with_server(scene: fn()) {
  scenarios.run(main.main, settings: ["ADMIN_NAME=admin", "ADMIN_PASSWORD=admin password"], scene)
}

pub fn try_log_in(name: Str, password: Str) -> Reply {
  anonymous().post("/login", json.object().put("name", name).put("password", password).finish())
}

pub fn log_in(name: Str) -> TestClient {
  as_user(name).with_login(try_log_in(name, "{name} password"))
}

pub fn invite(admin: TestClient, name: Str, role: Str) -> Reply {
  admin.post("/accounts", json.object().put("name", name).put("role", role).finish())
}

pub fn accept(invitation: Reply, password: Str) -> Reply {
  code = invitation.text_at("code")
  anonymous().post("/join", json.object().put("code", code).put("password", password).finish())
}

pub data Person { id: Text, client: TestClient }

pub fn joined(admin: TestClient, name: Str, role: Str) -> Person {
  invitation = invite(admin, name, role)
  expect accept(invitation, "{name} password").status() == 204
  Person { id: invitation.text_at("id"), client: log_in(name) }
}

pub fn link(engineer: TestClient, id: Str, below: Str?) -> Reply {
  drains_to = if below is some(name) { json.quote(name) } else { "null" }
  engineer.put("/segments/{id}", "\{\"drains_to\":{drains_to}}")
}
