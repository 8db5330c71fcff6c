// What a client excludes.
import json
import keys
import server/scenarios
import ./helpers { add_person, bed, practice, proposal_of, secrets, with_server }

with scenarios
with Keys, keys.KeyChecks = secrets()

test "a client sets their exclusions, and their designer can only read them" {
  with_server(() => {
    the = practice()
    path = "/plans/{the.draft([bed("Front", [])])}/exclusions"
    expect the.cleo.exclude(traits: [:thorny]).status() == 204
    expect the.cleo.exclude([the.lavender], [:toxic]).status() == 204
    expect the.cleo.exclude([99]).text_at("code") == "unknown_plant"
    expect the.dana.exclude().status() == 403

    expected = json.object().put("plant_ids", [the.lavender]).put("traits", ["toxic"]).finish()
    expect the.cleo.api.get("/exclusions").body == expected
    expect the.dana.api.get(path).body == expected
    expect add_person("drew", :designer).api.get(path).status() == 404
    expect add_person("carl", :client).api.get("/exclusions").body == `{"plant_ids":[],"traits":[]}`
  })
}

test "any designer's correction can lift an exclusion, and a later one leaves the plant list alone" {
  with_server(() => {
    (the, drew) = (practice(), add_person("drew", :designer))
    plan = the.three_beds()
    _ = the.cleo.exclude(traits: [:toxic])
    expect the.dana.substitute(the.box, [the.yew]).text_at("plans.0.outcome") == "no_substitute"

    yew_path = "/plants/{the.yew}"
    expect drew.api.patch(yew_path, `{"traits":["invasive"]}`).status() == 204
    report = the.dana.substitute(the.box, [the.yew])
    expect report.text_at("plans.0.outcome") == "proposed"
    expect the.cleo.decide("accept", proposal_of(report)).status() == 204
    expect the.cleo.plant_list(plan) == "32 Lavender, 37 Yew"

    before = the.cleo.api.get("/plans/{plan}/plant-list").body
    expect drew.api.patch(yew_path, `{"traits":["toxic"],"is_available":false}`).status() == 204
    expect the.cleo.api.get("/plans/{plan}/plant-list").body == before
  })
}
