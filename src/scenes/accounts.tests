// Accounts and their tokens.
import keys
import sql
import server/db { Schema }
import server/scenarios { anonymous }
import server/test_db
import ../access { Role }
import ../database
import ./helpers {
  Person, add_person, admin, is_saved, plant_json, practice, secrets, with_saved_data, with_server,
  with_token,
}

with scenarios
with Keys, keys.KeyChecks = secrets()

test "only the admin adds accounts and hands out tokens, and a new token ends the last one" {
  with_server(() => {
    dana = add_person("dana", :designer)
    path = "/accounts/{dana.id}/token"
    expect anonymous().post(path, "").status() == 401
    expect dana.api.post(path, "").status() == 403
    expect dana.api.post("/accounts", `{"name":"eve","role":"admin"}`).status() == 403
    expect admin().post(path, "").status() == 201
    expect dana.api.post(path, "").status() == 401
  })
}

test "the admin's token is a setting, so a request to replace it is refused" {
  with_server(() => {
    refusal = admin().post("/accounts/1/token", "")
    expect refusal.status() == 409 and refusal.text_at("code") == "token_is_setting"
    expect admin().get("/plants").status() == 200
  })
}

test "whoever's token is asked for, they're left with just one that works" {
  with_server(() => {
    people = [Person { id: 1, api: admin() }] + Role.all.map(role => add_person(role.name, role))
    for person in people {
      reply = admin().post("/accounts/{person.id}/token", "")
      is_replaced = reply.status() == 201
      expect person.api.get("/plants").status() == if is_replaced { 401 } else { 200 }
      if is_replaced {
        expect with_token("new", reply.text_at("token")).get("/plants").status() == 200
      }
    }
  })
}

test "a second admin hands out tokens, but can't replace the first's or reach a plan" {
  with_server(() => {
    (the, second) = (practice(), add_person("ada", :admin))
    plan = the.three_beds()
    proposal = the.propose(the.box, [the.holly])

    id = second.api.post("/accounts", `{"name":"drew","role":"designer"}`).int_at("id")
    drew = with_token("drew", second.api.post("/accounts/{id}/token", "").text_at("token"))
    expect drew.post("/plants", plant_json("Rose", 50)).status() == 201

    refusal = second.api.post("/accounts/1/token", "")
    expect refusal.status() == 409 and refusal.text_at("code") == "token_is_setting"
    expect second.api.get("/plans").json_at("items") == "[]"
    expect second.plan(plan).status() == 404
    expect second.decide("accept", proposal).status() == 403
  })
}

test "the database holds no token for the first admin, which would outlast their setting" {
  with_server(() => {
    dana = add_person("dana", :designer)
    expect not is_saved("update account set token_hash = sha256('spare') where id = 1")
    expect is_saved("update account set token_hash = sha256('spare') where id = {dana.id}")
  })
}

test "a token that an earlier build stored for the first admin is removed" {
  spare: Sql = "update account set token_hash = sha256('spare')"
  with_saved_data(spare, database.Migrations.steps[..3], () => {
    expect test_db.rows("select id from account where token_hash is not null").is_empty()
  })
}
