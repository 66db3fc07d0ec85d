// These tests run the real server beside an empty database, on a simulated network and clock.
import keys { FakeKeys }
import server/db { Schema }
import server/scenarios { TestClient, anonymous, as_user }
import server/test_db

with scenarios

const admin_token: Str = "the secretary's token for tests"

// The test database accepts any client, so its password is empty.
with Keys, KeyChecks =
  FakeKeys.with_keys([("DATABASE_URL", "".bytes), ("ADMIN_TOKEN", admin_token.bytes)])

fn with_server(scene: fn()) { test_db.run(main, database.Migrations.steps, scene) }

fn with_token(name: Str, token: Str) -> TestClient {
  as_user(name).with_header("authorization", "Bearer {token}")
}

fn secretary() -> TestClient { with_token("secretary", admin_token) }

// ## Members

test "the secretary adds members, who need a name" {
  with_server(() => {
    expect secretary().post("/members", `{"name":"Amina"}`).status() == 201
    expect secretary().post("/members", `{"name":"  "}`).status() == 400
    expect anonymous().post("/members", `{"name":"Brian"}`).status() == 401
  })
}
