// Substitutes that stop suiting while their proposal waits.
import keys
import server/scenarios
import ../access { Role }
import ../choice
import ./helpers { add_person, bed, conflicts_of, practice, secrets, with_server }

with scenarios
with Keys, keys.KeyChecks = secrets()

test "a substitute that has stopped suiting can't be accepted, even inside a later proposal" {
  with_server(() => {
    the = practice()
    plan = the.approved([bed("Front", [(the.box, 4.0), (the.yew, 4.0)])])
    _ = the.dana.substitute(the.box, [the.lavender])

    reason = each(choice.Objection.all)
    the.rule_out(the.lavender, reason)
    expect the.cleo.decide("accept", the.proposal(plan)).text_at("code") == "unsuitable_substitute"

    later = the.propose(the.yew, [the.holly])
    expect the.cleo.decide("accept", later).text_at("code") == "unsuitable_substitute"
    expect the.dana.api.get("/revisions/{later}/conflicts").text_at("items.0.reason") == reason.name

    _ = the.dana.substitute(the.lavender, [the.holly])
    expect the.cleo.decide("accept", the.proposal(plan)).status() == 204
    expect the.cleo.planting(plan, "approved") == "13 Holly"
  })
}

test "a new exclusion doesn't hold up a revision over what's already approved" {
  with_server(() => {
    the = practice()
    plan = the.draft([bed("Front", [(the.box, 4.0), (the.lavender, 4.0)])])
    _ = the.dana.substitute(the.box, [the.yew])
    expect the.cleo.decide("accept", the.proposal(plan)).status() == 204

    _ = the.cleo.exclude(traits: [:toxic])
    expect conflicts_of(the.dana.substitute(the.lavender, [the.yew, the.holly])) == ""
    expect the.cleo.decide("accept", the.proposal(plan)).status() == 204
    expect the.cleo.planting(plan, "approved") == "12 Yew, 7 Holly"
  })
}

test "only a proposal's designer and client see its conflicts" {
  with_server(() => {
    (the, ivan) = (practice(), add_person("ivan", :installer))
    plan = the.approved([bed("Front", [(the.box, 4.0)])])
    _ = the.dana.assign(plan, ivan)
    proposal = the.propose(the.box, [the.yew])
    _ = the.cleo.exclude([the.yew])
    for party in [the.dana, the.cleo] {
      expect party.conflicts(proposal) == "Front: {the.yew} is excluded_plant"
    }

    for other in [ivan] + Role.all.map(role => add_person(role.name, role)) {
      expect other.api.get("/revisions/{proposal}/conflicts").status() == 404
    }
  })
}

test "a substitute that's approved in one bed is still checked when it's new in another" {
  with_server(() => {
    the = practice()
    plan =
      the.approved([bed("Sunny", [(the.box, 4.0)]), bed("Shady", [(the.box, 4.0)], :full_shade)])
    _ = the.dana.substitute(the.box, [the.lavender])
    expect the.cleo.decide("accept", the.proposal(plan)).status() == 204

    _ = the.dana.api.patch("/plants/{the.lavender}", `{"lights":["full_sun","full_shade"]}`)
    proposal = the.propose(the.box, [the.lavender])
    shown = the.cleo.plan(plan)
    expect shown.json_at("proposed.beds.1.patches") == shown.json_at("approved.beds.0.patches")

    _ = the.cleo.exclude([the.lavender])
    expect the.cleo.conflicts(proposal) == "Shady: {the.lavender} is excluded_plant"
    expect the.cleo.decide("accept", proposal).text_at("code") == "unsuitable_substitute"
    expect the.cleo.planting(plan, "approved") == "25 Lavender; 16 Box"
  })
}

test "an approved substitute can't grow once it's excluded, even if it needs no more plants" {
  with_server(() => {
    the = practice()
    (added_area, grown) = each((4.0, "23 Yew"), (0.01, "12 Yew"))
    plan = the.approved([bed("Front", [(the.box, 4.0), (the.lavender, added_area)])])
    _ = the.dana.substitute(the.box, [the.yew])
    expect the.cleo.decide("accept", the.proposal(plan)).status() == 204

    proposal = the.propose(the.lavender, [the.yew])
    _ = the.cleo.exclude(traits: [:toxic])
    expect the.cleo.conflicts(proposal) == "Front: {the.yew} is excluded_trait"
    expect the.cleo.decide("accept", proposal).text_at("code") == "unsuitable_substitute"

    _ = the.cleo.exclude()
    expect the.cleo.conflicts(proposal) == ""
    expect the.cleo.decide("accept", proposal).status() == 204
    expect the.cleo.planting(plan, "approved") == grown
  })
}

test "in a plan that was never approved, substitutes are checked again and drawn patches aren't" {
  with_server(() => {
    the = practice()
    plan = the.draft([bed("Front", [(the.yew, 4.0)]), bed("Back", [(the.box, 4.0)])])
    proposal = the.propose(the.box, [the.yew])
    _ = the.cleo.exclude([the.yew])
    expect the.cleo.conflicts(proposal) == "Back: {the.yew} is excluded_plant"
    expect the.cleo.decide("accept", proposal).text_at("code") == "unsuitable_substitute"
  })
}
