// Helpers for the tests that run the real server beside an empty database, on a simulated network
// and clock. That clock starts on 2027-03-01.
import json
import keys { FakeKeys }
import server/scenarios { TestClient, as_user }
import ./family { Family }

const admin_token: Str = "the admin's token for tests"

// The test database accepts any client, so its password is empty.
pub fn server_keys() -> FakeKeys {
  FakeKeys.with_keys([("DATABASE_URL", "".bytes), ("ADMIN_TOKEN", admin_token.bytes)])
}

pub fn with_token(name: Str, token: Str) -> TestClient {
  as_user(name).with_header("authorization", "Bearer {token}")
}

pub fn admin() -> TestClient { with_token("admin", admin_token) }

pub fn add_account(name: Str, role: Str = "client") -> TestClient {
  body = json.object().text("name", name).text("role", role).finish()
  with_token(name, admin().post("/accounts", body).text_at("token"))
}

// Returns the new case's path.
pub fn open_case(client: TestClient, family: Family) -> Text {
  "/cases/{client.post("/cases", json.encode(family)).int_at("id")}"
}
