// These tests run the real server beside an empty database, on a simulated network and clock.
import json
import keys { FakeKeys }
import server/db { Schema }
import server/scenarios { TestClient, anonymous, as_user }
import server/test_db

with scenarios

const admin_token: Str = "the admin's token for tests"

// The test database accepts any client, so its password is empty.
with Keys, KeyChecks =
  FakeKeys.with_keys([("DATABASE_URL", "".bytes), ("ADMIN_TOKEN", admin_token.bytes)])

fn with_server(scene: fn()) { test_db.run(main, database.Migrations.steps, scene) }

fn with_token(name: Str, token: Str) -> TestClient {
  as_user(name).with_header("authorization", "Bearer {token}")
}

fn admin() -> TestClient { with_token("admin", admin_token) }

data Person { id: Int, http: TestClient }

fn join(name: Str) -> Person {
  id = admin().post("/members", json.object().put("name", name).finish()).int_at("id")
  Person { id, http: with_token(name, admin().post("/members/{id}/token", "").text_at("token")) }
}

test "only the admin hands out tokens, and a new token ends the last one" {
  with_server(() => {
    ann = join("ann")
    expect ann.http.get("/members").text_at("items.0.name") == "ann"
    expect anonymous().get("/members").status() == 401
    expect ann.http.post("/members", `{"name":"bo"}`).status() == 403
    expect ann.http.post("/members/{ann.id}/token", "").status() == 403
    expect admin().post("/members/{ann.id}/token", "").status() == 201
    expect ann.http.get("/members").status() == 401
  })
}
