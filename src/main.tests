// These tests run the real server beside an empty database, on a simulated network and clock.
import server/db { Schema }
import server/scenarios { anonymous }
import server/test_db
import ./serving { add_account, server_keys }

with scenarios
with Keys, KeyChecks = server_keys()

fn with_server(scene: fn()) { test_db.run(main, database.Migrations.steps, scene) }

test "only an adviser adds accounts" {
  with_server(() => {
    body = `{"name":"eve","role":"adviser"}`
    expect anonymous().post("/accounts", body).status() == 401
    expect add_account("ann").post("/accounts", body).status() == 403
    expect add_account("ida", "adviser").post("/accounts", body).status() == 201
  })
}
