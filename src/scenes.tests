// Helpers for tests that run the real server on a simulated network, disk and clock. A scene starts
// on Monday 2027-03-01, in week 2027-W09, just after 09:00 UTC.
import server/scenarios { TestClient, as_user }
import ./main

const admin_token = "the-admin-token-for-tests"

pub fn with_server(scene: fn()) {
  scenarios.run(main.main, settings: ["ADMIN_TOKEN={admin_token}"], scene)
}

pub fn admin() -> TestClient {
  as_user("admin").with_header("authorization", "Bearer {admin_token}")
}
