// Helpers for the tests that run the real server beside an empty database, on a simulated network
// and clock. That clock starts on 2027-03-01.
import json
import keys { FakeKeys }
import server/scenarios { Reply, TestClient, as_user }
import ./case_report { CaseReport }
import ./family { Family }
import ./law { Rule }
import ./screening { Outcome, Report }
import ./searches { NeededSearch }

const admin_token: Str = "the admin's token for tests"

// The test database accepts any client, so its password is empty.
pub fn server_keys() -> FakeKeys {
  FakeKeys.with_keys([("DATABASE_URL", "".bytes), ("ADMIN_TOKEN", admin_token.bytes)])
}

pub fn with_token(name: Str, token: Str) -> TestClient {
  as_user(name).with_header("authorization", "Bearer {token}")
}

pub fn admin() -> TestClient { with_token("admin", admin_token) }

pub fn add_account(name: Str, role: Str = "client") -> TestClient {
  body = json.object().text("name", name).text("role", role).finish()
  with_token(name, admin().post("/accounts", body).text_at("token"))
}

// Returns the new case's path.
pub fn open_case(client: TestClient, family: Family) -> Text {
  "/cases/{client.post("/cases", json.encode(family)).int_at("id")}"
}

pub fn rule_set(rules: [Rule]) -> Text {
  json.object().text("name", "Veldra").put("rules", rules).finish()
}

pub fn read_case(client: TestClient, path: Str) -> Family {
  json.decode<Family>(client.get(path).body)
}

pub fn read_case_report(client: TestClient, path: Str, country: Str = "arvenia") -> CaseReport {
  json.decode<CaseReport>(client.get("{path}/screenings/{country}").body)
}

// This leaves out `on_file_elsewhere`.
pub fn read_report(client: TestClient, path: Str, country: Str = "arvenia") -> Report {
  read_case_report(client, path, country).report.value
}

pub fn outcome_in_arvenia(family: Family) -> Outcome {
  ann = add_account("ann")
  read_report(ann, open_case(ann, family)).outcome
}

pub fn on_file(user: TestClient, path: Str) -> Text {
  user.get("{path}/screenings/arvenia").json_at("on_file_elsewhere")
}

pub fn listed(needed: [NeededSearch]) -> List<Text> {
  needed.map(entry => "{entry.person} {entry.kind} {entry.country} {entry.gaps}")
}

// The code and the field of a 422, or else just the status.
pub fn refusal(reply: Reply) -> Text {
  if reply.status() != 422 { return "{reply.status()}" }
  "{reply.text_at("code")} at {reply.text_at("field")}"
}
