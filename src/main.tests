// These tests run the real server beside an empty database, on a simulated network and clock.
import json
import keys { FakeKeys }
import server/db { Schema }
import server/scenarios { TestClient, anonymous, as_user }
import server/test_db
import ./plant { Light, Soil, Trait }

with scenarios

const admin_token: Str = "the admin's token for tests"

// The test database accepts any client, so its password is empty.
with Keys, KeyChecks =
  FakeKeys.with_keys([("DATABASE_URL", "".bytes), ("ADMIN_TOKEN", admin_token.bytes)])

fn with_server(scene: fn()) { test_db.run(main, database.Migrations.steps, scene) }

// ## Accounts

data Person { id: Int, api: TestClient }

fn with_token(name: Str, token: Str) -> TestClient {
  as_user(name).with_header("authorization", "Bearer {token}")
}

fn admin() -> TestClient { with_token("admin", admin_token) }

fn add_person(name: Str, role: Role) -> Person {
  body = json.object().put("name", name).put("role", role).finish()
  id = admin().post("/accounts", body).int_at("id")
  Person { id, api: with_token(name, admin().post("/accounts/{id}/token", "").text_at("token")) }
}

test "only the admin adds accounts and hands out tokens, and a new token ends the last one" {
  with_server(() => {
    dana = add_person("dana", :designer)
    path = "/accounts/{dana.id}/token"
    expect anonymous().post(path, "").status() == 401
    expect dana.api.post(path, "").status() == 403
    expect dana.api.post("/accounts", `{"name":"eve","role":"admin"}`).status() == 403
    expect admin().post(path, "").status() == 201
    expect dana.api.post(path, "").status() == 401
  })
}

// ## The catalog

fn plant_json(
  name: Str,
  spacing_cm: Int,
  lights: [Light] = [:full_sun, :full_shade],
  soils: [Soil] = [:loam, :clay],
  traits: [Trait] = [],
) -> Text {
  json.object()
    .put("name", name)
    .put("spacing_cm", spacing_cm)
    .put("lights", lights)
    .put("soils", soils)
    .put("traits", traits)
    .finish()
}

fn Person.add_plant(self, body: Str) -> Int { @api.post("/plants", body).int_at("id") }

test "designers keep the catalog, and clients read it" {
  with_server(() => {
    (dana, cleo) = (add_person("dana", :designer), add_person("cleo", :client))
    id = dana.add_plant(plant_json("Daphne", 100, traits: [:toxic]))
    expect dana.api.patch("/plants/{id}", `{"is_available":false}`).status() == 204
    expect cleo.api.patch("/plants/{id}", `{"is_available":true}`).status() == 403
    expect cleo.api.post("/plants", plant_json("Box", 50)).status() == 403

    listed = cleo.api.get("/plants")
    expect listed.int_at("items.size") == 1
    expect listed.json_at("items.0.is_available") == "false"
    expect listed.json_at("items.0.traits") == `["toxic"]`
  })
}

test "a plant needs a name of its own, a spacing and known traits" {
  with_server(() => {
    dana = add_person("dana", :designer)
    id = dana.add_plant(plant_json("Daphne", 100))
    expect dana.api.post("/plants", plant_json(" daphne", 50)).text_at("code") == "name_taken"
    expect dana.api.post("/plants", plant_json(" ", 50)).status() == 400
    expect dana.api.post("/plants", plant_json("Box", 0)).status() == 400
    expect dana.api.patch("/plants/{id}", `{"traits":["Toxic"]}`).status() == 400
    expect dana.api.patch("/plants/{id}", `{"name":"Yew"}`).status() == 400
    expect dana.api.patch("/plants/99", `{"spacing_cm":5}`).status() == 404
  })
}
