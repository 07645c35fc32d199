// Helpers for tests that run the real server on a simulated network, disk and clock. A scene starts
// on Monday 2027-03-01, in week 2027-W09, just after 09:00 UTC.
import json
import server/scenarios { Reply, TestClient, as_user }
import ./main

const admin_token = "the-admin-token-for-tests"

pub fn with_server(scene: fn()) {
  scenarios.run(main.main, settings: ["ADMIN_TOKEN={admin_token}"], scene)
}

pub fn admin() -> TestClient {
  as_user("admin").with_header("authorization", "Bearer {admin_token}")
}

// Returns a client who signs in with the key in `reply`.
pub fn holder_of(reply: Reply) -> TestClient {
  as_user(reply.text_at("name")).with_header("authorization", "Bearer {reply.text_at("key")}")
}

pub fn add_account(name: Str, role: Str) -> TestClient {
  holder_of(admin().post("/accounts", json.object().put("name", name).put("role", role).finish()))
}
