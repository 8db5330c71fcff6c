// Swapping a plant in one bed.
import keys
import server/scenarios
import ../choice
import ./helpers {
  Person, add_person, admin, all_statuses, history, plant_json, practice, secrets, with_server,
}

with scenarios
with Keys, keys.KeyChecks = secrets()

test "a swap proposes a change to one bed of one plan, which waits for the client" {
  with_server(() => {
    the = practice()
    (plan, other) = (the.three_beds(), the.three_beds())
    reply = the.dana.swap(plan, "Back", the.box, the.yew)
    expect reply.status() == 200

    proposal = reply.int_at("revision_id")
    expect the.cleo.changed_beds(proposal) == "Back: 36 Box to 25 Yew"
    expect the.cleo.plant_list(plan) == "52 Box, 32 Lavender"
    expect the.cleo.plan(other).json_at("proposed") == "null"
    expect the.cleo.decide("accept", proposal).status() == 204
    expect the.cleo.plant_list(plan) == "16 Box, 32 Lavender, 25 Yew"
  })
}

test "a swap of a waiting substitute leaves another bed's as it was counted" {
  with_server(() => {
    the = practice()
    plan = the.three_beds()
    substitution = the.propose(the.box, [the.holly])
    _ = the.dana.api.patch("/plants/{the.holly}", `{"spacing_cm":100}`)
    front = the.cleo.plan(plan).json_at("proposed.beds.0")

    proposal = the.dana.swap(plan, "Back", the.holly, the.yew).int_at("revision_id")
    expect the.cleo.planting(plan, "proposed") == "13 Lavender, 7 Holly; 25 Yew; 19 Lavender"
    expect the.cleo.plan(plan).json_at("proposed.beds.0") == front
    expect the.cleo.plan(plan).json_at("proposed.beds.1.patches.0.replaces") == `["Holly"]`
    stale = the.cleo.decide("accept", substitution)
    expect stale.status() == 409 and stale.text_at("code") == "not_proposed"

    rest = the.cleo.decide_beds("accept", proposal, ["Back"]).int_at("proposed_id")
    expect the.cleo.plant_list(plan) == "16 Box, 32 Lavender, 25 Yew"
    expect the.cleo.changed_beds(rest) == "Front: 16 Box to 7 Holly"
  })
}

test "a swap combines the two plants' patches" {
  with_server(() => {
    the = practice()
    plan = the.three_beds()
    proposal = the.dana.swap(plan, "Front", the.box, the.lavender).int_at("revision_id")
    expect the.cleo.planting(plan, "proposed") == "38 Lavender; 36 Box; 19 Lavender"
    expect the.cleo.plan(plan).json_at("proposed.beds.0.patches.0.area_m2") == "6.00"
    expect the.cleo.changed_plants(proposal) == "Box 52 to 36, Lavender 32 to 57"
  })
}

test "rejecting a swap brings the drawing back, and a drawing that's turned down has no beds" {
  with_server(() => {
    the = practice()
    plan = the.three_beds(is_approved: false)
    proposal = the.dana.swap(plan, "Side", the.lavender, the.sage).int_at("revision_id")
    expect the.cleo.planting(plan, "proposed") == "16 Box, 13 Lavender; 36 Box; 15 Sage"
    expect the.cleo.decide("reject", proposal).status() == 204
    expect the.cleo.planting(plan, "proposed") == "16 Box, 13 Lavender; 36 Box; 19 Lavender"

    expect the.cleo.decide("reject", the.proposal(plan)).status() == 204
    refusal = the.dana.swap(plan, "Side", the.lavender, the.sage)
    expect refusal.status() == 400 and refusal.text_at("code") == "unknown_bed"
  })
}

test "a swap is refused for its caller, its plants or its bed, in order, and changes nothing" {
  with_server(() => {
    (the, ivan) = (practice(), add_person("ivan", :installer))
    plan = the.three_beds()
    _ = the.dana.assign(plan, ivan)
    proposal = the.propose(the.box, [the.holly])
    fern = the.dana.add_plant(plant_json("Fern", 30, lights: [:full_shade]))
    before = history(plan)

    wrong: List<(Str, Int, Int, Int, Str)> = [
      ("Pond", the.holly, the.holly, 400, "own_substitute"),
      ("Pond", 999_999, 999_999, 400, "own_substitute"),
      ("Pond", the.holly, 999_999, 400, "unknown_plant"),
      ("Back", 999_999, the.yew, 400, "unknown_plant"),
      ("back", the.holly, the.yew, 400, "unknown_bed"),
      ("Back ", the.holly, the.yew, 400, "unknown_bed"),
      ("", the.holly, fern, 400, "unknown_bed"),
      ("Back", the.box, the.yew, 409, "not_in_bed"),
      ("Side", the.holly, fern, 409, "not_in_bed"),
      ("Back", the.holly, fern, 409, "unsuitable_substitute"),
    ]
    for (name, dropped, chosen, status, code) in wrong {
      refusal = the.dana.swap(plan, name, dropped, chosen)
      expect refusal.status() == status and refusal.text_at("code") == code
    }

    expect the.dana.api.post("/plans/{plan}/swap", `{"bed":"Back"}`).status() == 400
    expect the.dana.swap(plan + 1, "Back", the.holly, the.yew).status() == 404
    (boss, drew) = (Person { id: 1, api: admin() }, add_person("drew", :designer))
    for (other, status) in [(the.cleo, 403), (ivan, 403), (boss, 403), (drew, 404)] {
      expect other.swap(plan, "Back", the.holly, the.yew).status() == status
      expect other.swap(plan, "Pond", the.holly, the.holly).status() == status
    }

    expect history(plan) == before and the.proposal(plan) == proposal
  })
}

test "a swap never puts in a plant that's unsuited or excluded, even one that's unavailable too" {
  with_server(() => {
    the = practice()
    plan = the.three_beds(each(true, false))
    reason = each(choice.Objection.all.filter(one => one != :unavailable))
    the.rule_out(the.lavender, reason)
    if each(false, true) { the.make_unavailable(the.lavender) }

    // It makes no difference that the bed was drawn with some of it.
    before = history(plan)
    refusal = the.dana.swap(plan, "Front", the.box, the.lavender)
    expect refusal.status() == 409 and refusal.text_at("code") == "unsuitable_substitute"
    expect refusal.contains(reason.name)
    expect history(plan) == before
    expect the.dana.swap(plan, "Front", the.lavender, the.yew).status() == 200
  })
}

test "a swapped plant that's unavailable, or stops suiting, can't be accepted until it's replaced" {
  with_server(() => {
    the = practice()
    (plan, reason) = (the.three_beds(), each(choice.Objection.all))
    if reason == :unavailable { the.make_unavailable(the.yew) }
    proposal = the.dana.swap(plan, "Front", the.box, the.yew).int_at("revision_id")
    the.rule_out(the.yew, reason)
    expect the.cleo.conflicts(proposal) == "Front: {the.yew} is {reason}"
    expect the.cleo.decide("accept", proposal).text_at("code") == "unsuitable_substitute"

    // A swap doesn't choose again or mind another bed's conflict, but a substitution chooses again.
    expect the.dana.swap(plan, "Front", the.box, the.holly).text_at("code") == "not_in_bed"
    expect the.dana.swap(plan, "Back", the.box, the.lavender).status() == 200
    expect the.cleo.planting(plan, "proposed") == "13 Lavender, 12 Yew; 57 Lavender; 19 Lavender"
    expect the.cleo.decide("accept", the.propose(the.box, [the.holly])).status() == 204
    expect the.cleo.planting(plan, "approved") == "13 Lavender, 7 Holly; 57 Lavender; 19 Lavender"
  })
}

test "swapping back leaves a changed bed with a substitute in it, until the bed is withdrawn" {
  with_server(() => {
    the = practice()
    plan = the.three_beds()
    _ = the.dana.swap(plan, "Back", the.box, the.holly)
    proposal = the.dana.swap(plan, "Back", the.holly, the.box).int_at("revision_id")
    expect the.cleo.changed_beds(proposal) == "Back: 36 Box to 36 Box"
    expect the.cleo.changed_plants(proposal) == ""

    the.make_unavailable(the.box)
    expect the.cleo.conflicts(proposal) == "Back: {the.box} is unavailable"
    refusal = the.cleo.decide_beds("accept", proposal, ["Back"])
    expect refusal.status() == 409 and refusal.text_at("code") == "unsuitable_substitute"

    withdrawn = the.dana.decide_beds("withdraw", proposal, ["Back"])
    expect withdrawn.status() == 200 and withdrawn.json_at("proposed_id") == "null"
    expect the.cleo.plant_list(plan) == "52 Box, 32 Lavender"
  })
}

test "whatever fails, a swap leaves the other bed's change waiting, and a retry does it once" {
  set_time_limit(5m)
  with_server(() => {
    the = practice()
    plan = the.three_beds()
    _ = the.propose(the.box, [the.holly])
    dana = the.dana.with_key()
    reply = simulate(() => dana.swap(plan, "Back", the.holly, the.yew))
    saved: List<Text> = ["approved", "superseded", "proposed"]
    statuses = all_statuses()
    if statuses != saved {
      expect statuses == ["approved", "proposed"]
      expect reply.end is not :status(200)
    }

    proposal = dana.swap(plan, "Back", the.holly, the.yew).int_at("revision_id")
    expect all_statuses() == saved
    expect the.cleo.changed_beds(proposal) == "Front: 16 Box to 7 Holly; Back: 36 Box to 25 Yew"
  })
}
