// These tests run the real server beside an empty database, on a simulated network and clock.
import json
import keys { FakeKeys }
import server/db { Schema }
import server/scenarios { TestClient, anonymous, as_user }
import server/test_db

with scenarios

const admin_token: Str = "the admin's token for tests"

// The test database accepts any client, so its password is empty.
with Keys, KeyChecks =
  FakeKeys.with_keys([("DATABASE_URL", "".bytes), ("ADMIN_TOKEN", admin_token.bytes)])

fn with_server(scene: fn()) { test_db.run(main, database.Migrations.steps, scene) }

// ## Accounts

data Person { id: Int, api: TestClient }

fn with_token(name: Str, token: Str) -> TestClient {
  as_user(name).with_header("authorization", "Bearer {token}")
}

fn admin() -> TestClient { with_token("admin", admin_token) }

fn add_person(name: Str, role: Role) -> Person {
  body = json.object().put("name", name).put("role", role).finish()
  id = admin().post("/accounts", body).int_at("id")
  Person { id, api: with_token(name, admin().post("/accounts/{id}/token", "").text_at("token")) }
}

test "only the admin adds accounts and hands out tokens, and a new token ends the last one" {
  with_server(() => {
    dana = add_person("dana", :designer)
    path = "/accounts/{dana.id}/token"
    expect anonymous().post(path, "").status() == 401
    expect dana.api.post(path, "").status() == 403
    expect dana.api.post("/accounts", `{"name":"eve","role":"admin"}`).status() == 403
    expect admin().post(path, "").status() == 201
    expect dana.api.post(path, "").status() == 401
  })
}
