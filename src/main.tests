// These tests run the real server beside an empty database, on a simulated network and clock.
import keys { FakeKeys }
import server/db { Schema }
import server/scenarios { TestClient, anonymous, as_user }
import server/test_db

with scenarios

const admin_token: Str = "the admin's token for tests"

// The test database accepts any client, so its password is empty.
with Keys, KeyChecks =
  FakeKeys.with_keys([("DATABASE_URL", "".bytes), ("ADMIN_TOKEN", admin_token.bytes)])

fn with_server(scene: fn()) { test_db.run(main, database.Migrations.steps, scene) }

fn with_token(name: Str, token: Str) -> TestClient {
  as_user(name).with_header("authorization", "Bearer {token}")
}

fn admin() -> TestClient { with_token("admin", admin_token) }

// ## Groups and members

test "the admin adds groups, each with a name of its own" {
  with_server(() => {
    expect anonymous().post("/groups", `{"name":"Volta"}`).status() == 401
    added = admin().post("/groups", `{"name":"Volta"}`)
    expect added.status() == 201 and added.json_at("correlation_threshold") == "0.99"
    expect admin().post("/groups", `{"name":"Volta"}`).status() == 409
    expect admin().post("/groups", `{"name":" "}`).status() == 400
  })
}
