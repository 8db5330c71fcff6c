// A plan's installer, and its plant list.
import keys
import server/scenarios
import ./helpers { add_person, bed, plant_json, practice, secrets, with_server }

with scenarios
with Keys, keys.KeyChecks = secrets()

test "an installer's list is of what the client has approved" {
  with_server(() => {
    (the, ivan) = (practice(), add_person("ivan", :installer))
    plan =
      the.draft([bed("Front", [(the.yew, 4.0), (the.box, 0.8)]), bed("Back", [(the.box, 0.8)])])
    _ = the.dana.assign(plan, ivan)
    expect ivan.api.get("/plans/{plan}/plant-list").text_at("code") == "not_approved"
    _ = the.cleo.decide("accept", the.proposal(plan))
    expect ivan.plant_list(plan) == "8 Box, 12 Yew"

    proposal = the.propose(the.box, [the.holly])
    for party in [ivan, the.dana, the.cleo] { expect party.plant_list(plan) == "8 Box, 12 Yew" }
    expect not ivan.plan(plan).contains("Holly")
    expect ivan.api.get("/revisions/{proposal}/conflicts").status() == 404
    expect ivan.decide("accept", proposal).status() == 403

    _ = the.cleo.decide("accept", proposal)
    expect ivan.plant_list(plan) == "4 Holly, 12 Yew"
  })
}

test "the plant list is sorted by its names' bytes" {
  with_server(() => {
    the = practice()
    abelia = the.dana.add_plant(plant_json("abelia", 100))
    maple = the.dana.add_plant(plant_json("Érable", 200))
    plan = the.approved([bed("Front", [the.yew, abelia, maple, the.box].map(id => (id, 4.0)))])
    expect the.cleo.plant_list(plan) == "16 Box, 12 Yew, 4 abelia, 1 Érable"
  })
}

test "an installer sees a plan only while it's assigned to them" {
  with_server(() => {
    (the, ivan) = (practice(), add_person("ivan", :installer))
    plan = the.approved([bed("Front", [(the.box, 4.0)])])
    path = "/plans/{plan}/plant-list"
    expect add_person("drew", :designer).assign(plan, ivan).status() == 404
    expect the.dana.assign(plan, the.cleo).text_at("code") == "unknown_account"
    expect ivan.api.get(path).status() == 404
    expect the.dana.assign(plan, ivan).status() == 204
    expect ivan.api.get(path).status() == 200
    expect the.dana.api.delete("/plans/{plan}/installer").status() == 204
    expect ivan.api.get(path).status() == 404
  })
}
