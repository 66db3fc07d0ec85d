// These tests run the real server beside an empty database, on a simulated network and clock.
import json
import keys { FakeKeys }
import server/db { Schema }
import server/scenarios { Reply, TestClient, anonymous, as_user }
import server/test_db

with scenarios

const admin_token: Str = "the secretary's token for tests"

// The test database accepts any client, so its password is empty.
with Keys, KeyChecks =
  FakeKeys.with_keys([("DATABASE_URL", "".bytes), ("ADMIN_TOKEN", admin_token.bytes)])

fn with_server(scene: fn()) { test_db.run(main, database.Migrations.steps, scene) }

fn with_token(name: Str, token: Str) -> TestClient {
  as_user(name).with_header("authorization", "Bearer {token}")
}

fn secretary() -> TestClient { with_token("secretary", admin_token) }

data Person { id: Int, client: TestClient }

fn add_member(name: Str) -> Person {
  id = secretary().post("/members", json.object().put("name", name).finish()).int_at("id")
  token = secretary().post("/members/{id}/token", "").text_at("token")
  Person { id, client: with_token(name, token) }
}

// Returns the status of a refusal, and its code.
fn refusal(reply: Reply) -> Text { "{reply.status()} {reply.text_at("code")}" }

// ## Members

test "the secretary adds members, who need a name" {
  with_server(() => {
    expect secretary().post("/members", `{"name":"Amina"}`).status() == 201
    expect secretary().post("/members", `{"name":"  "}`).status() == 400
    expect anonymous().post("/members", `{"name":"Brian"}`).status() == 401
  })
}

test "a member signs in with their latest token, until it's revoked" {
  with_server(() => {
    amina = add_member("Amina")
    expect amina.client.get("/members").json_at("items") == `[{"id":1,"name":"Amina"}]`
    expect anonymous().get("/members").status() == 401
    expect amina.client.post("/members", `{"name":"Brian"}`).status() == 403
    expect amina.client.post("/members/1/token", "").status() == 403
    expect amina.client.delete("/members/1/token").status() == 403
    expect secretary().post("/members/2/token", "").status() == 404

    renewed = with_token("Amina", secretary().post("/members/1/token", "").text_at("token"))
    expect amina.client.get("/members").status() == 401
    expect renewed.get("/members").status() == 200
    expect secretary().delete("/members/1/token").status() == 204
    expect renewed.get("/members").status() == 401
  })
}

// ## Seasons

test "the secretary starts a season, in which three contests count unless they say otherwise" {
  with_server(() => {
    amina = add_member("Amina").client
    expect secretary().post("/seasons", `{"name":"2027"}`).status() == 201
    expect secretary().post("/seasons", `{"name":"2028","best_of":2}`).status() == 201
    expect secretary().post("/seasons", `{"name":"2029","best_of":0}`).status() == 400
    expect refusal(secretary().post("/seasons", `{"name":"2027"}`)) == "409 name_taken"
    expect amina.post("/seasons", `{"name":"2029"}`).status() == 403

    listed = amina.get("/seasons")
    expect listed.int_at("items.size") == 2
    expect listed.int_at("items.0.best_of") == 3 and listed.int_at("items.1.best_of") == 2
  })
}
