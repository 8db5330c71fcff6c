// What a client excludes.
import json
import keys
import server/scenarios
import ./helpers { add_person, bed, practice, secrets, with_server }

with scenarios
with Keys, keys.KeyChecks = secrets()

test "a client sets their exclusions, and their designer can only read them" {
  with_server(() => {
    the = practice()
    path = "/plans/{the.draft([bed("Front", [])])}/exclusions"
    expect the.cleo.exclude(traits: [:thorny]).status() == 204
    expect the.cleo.exclude([the.lavender], [:toxic]).status() == 204
    expect the.cleo.exclude([99]).text_at("code") == "unknown_plant"
    expect the.dana.exclude().status() == 403

    expected = json.object().put("plant_ids", [the.lavender]).put("traits", ["toxic"]).finish()
    expect the.cleo.api.get("/exclusions").body == expected
    expect the.dana.api.get(path).body == expected
    expect add_person("drew", :designer).api.get(path).status() == 404
    expect add_person("carl", :client).api.get("/exclusions").body == `{"plant_ids":[],"traits":[]}`
  })
}
