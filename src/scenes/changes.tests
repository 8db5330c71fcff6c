// What a proposal is shown to change.
import keys
import server/scenarios { anonymous }
import ../access { Role }
import ./helpers { add_person, bed, practice, secrets, with_server }

with scenarios
with Keys, keys.KeyChecks = secrets()

test "a proposal's changes are from its base, however many substitutions it took" {
  with_server(() => {
    the = practice()
    plan = the.three_beds(each(true, false))
    _ = the.propose(the.box, [the.holly])
    proposal = the.propose(the.holly, [the.yew])
    expect the.cleo.changed_beds(proposal) == "Front: 16 Box to 12 Yew; Back: 36 Box to 25 Yew"
    expect the.cleo.changed_plants(proposal) == "Box 52 to 0, Yew 0 to 37"

    shown = the.cleo.changes(proposal)
    expect shown.int_at("plants.1.plant_id") == the.yew
    expect shown.json_at("beds.1.added") == the.cleo.plan(plan).json_at("proposed.beds.1.patches")
    expect the.dana.changes(proposal).body == shown.body
  })
}

test "changes have the same readers and refusals as conflicts" {
  with_server(() => {
    (the, ivan) = (practice(), add_person("ivan", :installer))
    plan = the.three_beds()
    _ = the.dana.assign(plan, ivan)
    approved = the.cleo.plan(plan).int_at("approved.id")
    (stale, open) = (the.propose(the.box, [the.holly]), the.propose(the.holly, [the.yew]))
    expect ivan.changes(open).status() == 404
    expect the.cleo.changes(stale).text_at("code") == "not_proposed"
    expect anonymous().get("/revisions/{open}/changes").status() == 401

    for person in [the.dana, the.cleo, ivan] + Role.all.map(role => add_person(role.name, role)) {
      for id in [approved, stale, open, 99] {
        expect person.changes(id).status() == person.api.get("/revisions/{id}/conflicts").status()
      }
    }
  })
}

test "each patch that's combined is shown as removed, even if it equals another" {
  with_server(() => {
    the = practice()
    _ = the.approved([bed("Front", [(the.box, 0.25), (the.box, 0.25), (the.holly, 1.0)])])
    proposal = the.propose(the.box, [the.holly])
    expect the.cleo.changed_beds(proposal) == "Front: 1 Box, 1 Box, 2 Holly to 3 Holly"
    expect the.cleo.changes(proposal).json_at("beds.0.added.0.area_m2") == "1.50"
    expect the.cleo.changed_plants(proposal) == "Box 2 to 0, Holly 2 to 3"

    accepted = the.cleo.decide_beds("accept", proposal, ["Front"])
    expect accepted.int_at("approved_id") == proposal and accepted.json_at("proposed_id") == "null"
  })
}
