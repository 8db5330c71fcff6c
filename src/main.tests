// These tests run the real server beside an empty database, on a simulated network and clock.
import server/scenarios { anonymous, wait }
import ./choice
import ./scenes/helpers {
  Person, add_person, admin, all_statuses, bed, conflicts_of, history, plant_json, practice,
  practice_with_sage, secrets, with_server,
}

with scenarios
with Keys, KeyChecks = secrets()

// ## What changes while a proposal waits

test "a substitute that has stopped suiting can't be accepted, even inside a later proposal" {
  with_server(() => {
    the = practice()
    plan = the.approved([bed("Front", [(the.box, 4.0), (the.yew, 4.0)])])
    _ = the.dana.substitute(the.box, [the.lavender])

    reason = each(choice.Objection.all)
    the.rule_out(the.lavender, reason)
    expect the.cleo.decide("accept", the.proposal(plan)).text_at("code") == "unsuitable_substitute"

    later = the.dana.substitute(the.yew, [the.holly]).int_at("plans.0.revision_id")
    expect the.cleo.decide("accept", later).text_at("code") == "unsuitable_substitute"
    expect the.dana.api.get("/revisions/{later}/conflicts").text_at("items.0.reason") == reason.name

    _ = the.dana.substitute(the.lavender, [the.holly])
    expect the.cleo.decide("accept", the.proposal(plan)).status() == 204
    expect the.cleo.planting(plan, "approved") == "8 Holly"
  })
}

test "a new exclusion doesn't hold up a revision over what's already approved" {
  with_server(() => {
    the = practice()
    plan = the.draft([bed("Front", [(the.box, 4.0), (the.lavender, 4.0)])])
    _ = the.dana.substitute(the.box, [the.yew])
    expect the.cleo.decide("accept", the.proposal(plan)).status() == 204

    _ = the.cleo.exclude(traits: [:toxic])
    expect conflicts_of(the.dana.substitute(the.lavender, [the.yew, the.holly])) == ""
    expect the.cleo.decide("accept", the.proposal(plan)).status() == 204
    expect the.cleo.planting(plan, "approved") == "7 Yew, 4 Holly"
  })
}

test "only a proposal's designer and client see its conflicts" {
  with_server(() => {
    (the, ivan) = (practice(), add_person("ivan", :installer))
    plan = the.approved([bed("Front", [(the.box, 4.0)])])
    _ = the.dana.assign(plan, ivan)
    proposal = the.dana.substitute(the.box, [the.yew]).int_at("plans.0.revision_id")
    _ = the.cleo.exclude([the.yew])
    for party in [the.dana, the.cleo] {
      expect party.conflicts(proposal) == "Front: {the.yew} is excluded_plant"
    }

    for other in [ivan] + Role.all.map(role => add_person(role.name, role)) {
      expect other.api.get("/revisions/{proposal}/conflicts").status() == 404
    }
  })
}

test "a substitute that's approved in one bed is still checked when it's new in another" {
  with_server(() => {
    the = practice()
    plan =
      the.approved([bed("Sunny", [(the.box, 4.0)]), bed("Shady", [(the.box, 4.0)], :full_shade)])
    _ = the.dana.substitute(the.box, [the.lavender])
    expect the.cleo.decide("accept", the.proposal(plan)).status() == 204

    _ = the.dana.api.patch("/plants/{the.lavender}", `{"lights":["full_sun","full_shade"]}`)
    proposal = the.dana.substitute(the.box, [the.lavender]).int_at("plans.0.revision_id")
    shown = the.cleo.plan(plan)
    expect shown.json_at("proposed.beds.1.patches") == shown.json_at("approved.beds.0.patches")

    _ = the.cleo.exclude([the.lavender])
    expect the.cleo.conflicts(proposal) == "Shady: {the.lavender} is excluded_plant"
    expect the.cleo.decide("accept", proposal).text_at("code") == "unsuitable_substitute"
    expect the.cleo.planting(plan, "approved") == "25 Lavender; 16 Box"
  })
}

test "an approved substitute can't grow once it's excluded, even if it needs no more plants" {
  with_server(() => {
    the = practice()
    (added_area, grown) = each((4.0, "13 Yew"), (0.01, "7 Yew"))
    plan = the.approved([bed("Front", [(the.box, 4.0), (the.lavender, added_area)])])
    _ = the.dana.substitute(the.box, [the.yew])
    expect the.cleo.decide("accept", the.proposal(plan)).status() == 204

    proposal = the.dana.substitute(the.lavender, [the.yew]).int_at("plans.0.revision_id")
    _ = the.cleo.exclude(traits: [:toxic])
    expect the.cleo.conflicts(proposal) == "Front: {the.yew} is excluded_trait"
    expect the.cleo.decide("accept", proposal).text_at("code") == "unsuitable_substitute"

    _ = the.cleo.exclude()
    expect the.cleo.conflicts(proposal) == ""
    expect the.cleo.decide("accept", proposal).status() == 204
    expect the.cleo.planting(plan, "approved") == grown
  })
}

test "in a plan that was never approved, substitutes are checked again and drawn patches aren't" {
  with_server(() => {
    the = practice()
    plan = the.draft([bed("Front", [(the.yew, 4.0)]), bed("Back", [(the.box, 4.0)])])
    proposal = the.dana.substitute(the.box, [the.yew]).int_at("plans.0.revision_id")
    _ = the.cleo.exclude([the.yew])
    expect the.cleo.conflicts(proposal) == "Back: {the.yew} is excluded_plant"
    expect the.cleo.decide("accept", proposal).text_at("code") == "unsuitable_substitute"
  })
}

// ## Seeing the changes

test "a proposal's changes are from its base, however many substitutions it took" {
  with_server(() => {
    (the, _) = practice_with_sage()
    plan = the.three_beds(each(true, false))
    _ = the.propose(the.box, [the.holly])
    proposal = the.propose(the.holly, [the.yew])
    expect the.cleo.changed_beds(proposal) == "Front: 16 Box to 12 Yew; Back: 36 Box to 25 Yew"
    expect the.cleo.changed_plants(proposal) == "Box 52 to 0, Yew 0 to 37"

    shown = the.cleo.changes(proposal)
    expect shown.int_at("plants.1.plant_id") == the.yew
    expect shown.json_at("beds.1.added") == the.cleo.plan(plan).json_at("proposed.beds.1.patches")
    expect the.dana.changes(proposal).body == shown.body
  })
}

test "changes have the same readers and refusals as conflicts" {
  with_server(() => {
    (the, ivan) = (practice_with_sage().0, add_person("ivan", :installer))
    plan = the.three_beds()
    _ = the.dana.assign(plan, ivan)
    approved = the.cleo.plan(plan).int_at("approved.id")
    (stale, open) = (the.propose(the.box, [the.holly]), the.propose(the.holly, [the.yew]))
    expect ivan.changes(open).status() == 404
    expect the.cleo.changes(stale).text_at("code") == "not_proposed"
    expect anonymous().get("/revisions/{open}/changes").status() == 401

    for person in [the.dana, the.cleo, ivan] + Role.all.map(role => add_person(role.name, role)) {
      for id in [approved, stale, open, 99] {
        expect person.changes(id).status() == person.api.get("/revisions/{id}/conflicts").status()
      }
    }
  })
}

test "each patch that's combined is shown as removed, even if it equals another" {
  with_server(() => {
    (the, _) = practice_with_sage()
    _ = the.approved([bed("Front", [(the.box, 0.25), (the.box, 0.25), (the.holly, 1.0)])])
    proposal = the.propose(the.box, [the.holly])
    expect the.cleo.changed_beds(proposal) == "Front: 1 Box, 1 Box, 2 Holly to 3 Holly"
    expect the.cleo.changes(proposal).json_at("beds.0.added.0.area_m2") == "1.50"
    expect the.cleo.changed_plants(proposal) == "Box 2 to 0, Holly 2 to 3"

    accepted = the.cleo.decide_beds("accept", proposal, ["Front"])
    expect accepted.int_at("approved_id") == proposal and accepted.json_at("proposed_id") == "null"
  })
}

// ## Deciding bed by bed

test "an accepted bed is approved as it was counted, and the other goes on waiting" {
  with_server(() => {
    (the, ivan) = (practice_with_sage().0, add_person("ivan", :installer))
    plan = the.three_beds()
    _ = the.dana.assign(plan, ivan)
    proposal = the.propose(the.box, [the.holly])
    _ = the.dana.api.patch("/plants/{the.holly}", `{"spacing_cm":100}`)
    shown = the.cleo.plan(plan)

    wait(1h)
    accepted = the.cleo.decide_beds("accept", proposal, ["Front"])
    expect accepted.status() == 200
    expect ivan.plant_list(plan) == "36 Box, 7 Holly, 32 Lavender"
    expect the.cleo.decide_beds("accept", proposal, ["Back"]).text_at("code") == "not_proposed"

    now = the.cleo.plan(plan)
    for (at, source) in [(0, "proposed"), (1, "approved"), (2, "approved")] {
      expect now.json_at("approved.beds.{at}") == shown.json_at("{source}.beds.{at}")
    }

    expect now.json_at("proposed.beds") == shown.json_at("proposed.beds")
    expect now.text_at("approved.created_at") == shown.text_at("proposed.created_at")
    expect now.text_at("approved.accepted_at") > shown.text_at("proposed.created_at")
    expect ivan.plan(plan).json_at("proposed") == "null"
    expect ivan.has_plan_with(the.box) and ivan.has_plan_with(the.holly)

    rest = accepted.int_at("proposed_id")
    expect the.cleo.changed_beds(rest) == "Back: 36 Box to 15 Holly"
    expect the.cleo.changed_plants(rest) == "Box 36 to 0, Holly 7 to 22"
    rejected = the.cleo.decide_beds("reject", rest, ["Back"])
    expect rejected.json_at("proposed_id") == "null"
    for reply in [accepted, rejected] {
      expect reply.int_at("approved_id") == now.int_at("approved.id")
    }

    expect ivan.plant_list(plan) == "36 Box, 7 Holly, 32 Lavender"
  })
}

test "only a named bed's conflict stops an acceptance, and what's left can be chosen again" {
  with_server(() => {
    (the, _) = practice_with_sage()
    plan = the.three_beds()
    proposal = the.propose(the.box, [the.holly, the.yew])
    _ = the.dana.api.patch("/plants/{the.holly}", `{"lights":["full_sun"]}`)
    before = history(plan)
    for beds in [["Front", "Back"][..], ["Back"][..]] {
      refusal = the.cleo.decide_beds("accept", proposal, beds)
      expect refusal.status() == 409 and refusal.text_at("code") == "unsuitable_substitute"
      expect refusal.contains("/revisions/{proposal}/conflicts")
    }

    expect the.cleo.decide_beds("accept", proposal, ["Back", "Pond"]).text_at("code")
      == "unknown_bed"
    expect history(plan) == before

    rest = the.cleo.decide_beds("accept", proposal, ["Front"]).int_at("proposed_id")
    the.make_unavailable(the.holly)
    expect the.cleo.conflicts(rest) == "Back: {the.holly} is unavailable"
    report = the.dana.substitute(the.box, [the.holly, the.yew])
    expect report.int_at("plans.0.beds.size") == 1
    expect report.text_at("plans.0.beds.0.name") == "Back"
    expect the.cleo.planting(plan, "proposed") == "13 Lavender, 7 Holly; 25 Yew; 19 Lavender"
  })
}

test "however a bed's substitute stops suiting, it can be turned down but not accepted" {
  with_server(() => {
    (the, sage) = practice_with_sage()
    plan = the.three_beds()
    _ = the.propose(the.box, [the.holly])
    proposal = the.propose(the.lavender, [sage])
    the.rule_out(the.holly, each(choice.Objection.all))
    refusal = the.cleo.decide_beds("accept", proposal, ["Side", "Front"])
    expect refusal.text_at("code") == "unsuitable_substitute"

    verb = each("reject", "withdraw")
    rest = the.who_may(verb).decide_beds(verb, proposal, ["Front"]).int_at("proposed_id")
    last = the.cleo.decide_beds("accept", rest, ["Side"]).int_at("proposed_id")
    expect the.cleo.plant_list(plan) == "52 Box, 13 Lavender, 15 Sage"
    expect the.cleo.changed_beds(last) == "Back: 36 Box to 15 Holly"
  })
}

test "beds that are rejected or withdrawn go back, and the rest can be accepted whole" {
  with_server(() => {
    (the, sage) = practice_with_sage()
    plan = the.three_beds()
    first = the.cleo.plan(plan).int_at("approved.id")
    _ = the.propose(the.box, [the.holly])
    proposal = the.propose(the.lavender, [sage])

    rejected = the.cleo.decide_beds("reject", proposal, ["Back"])
    expect rejected.status() == 200 and rejected.int_at("approved_id") == first
    expect the.cleo.decide("reject", proposal).text_at("code") == "not_proposed"
    withdrawn = the.dana.decide_beds("withdraw", rejected.int_at("proposed_id"), ["Side"])
    expect withdrawn.status() == 200 and withdrawn.int_at("approved_id") == first
    expect the.cleo.plant_list(plan) == "52 Box, 32 Lavender"

    expect the.cleo.decide("accept", withdrawn.int_at("proposed_id")).status() == 204
    expect the.cleo.plant_list(plan) == "36 Box, 7 Holly, 19 Lavender, 10 Sage"
  })
}

test "a never-approved plan's beds go back to its drawing, which is proposed again after the last" {
  with_server(() => {
    (the, _) = practice_with_sage()
    plan = the.three_beds(is_approved: false)
    drawing = the.cleo.plan(plan)
    proposal = the.propose(the.box, [the.holly])
    named: List<List<Str>> = [["Front"], ["Front", "Back"], ["Side"], ["Pond"], []]
    for beds in named {
      refusal = the.cleo.decide_beds("accept", proposal, beds)
      expect refusal.status() == 409 and refusal.text_at("code") == "not_approved"
    }

    rejected = the.cleo.decide_beds("reject", proposal, ["Front"])
    expect rejected.json_at("approved_id") == "null"
    expect the.cleo.planting(plan, "proposed") == "16 Box, 13 Lavender; 15 Holly; 19 Lavender"

    rest = rejected.int_at("proposed_id")
    restored = the.dana.decide_beds("withdraw", rest, ["Back"]).int_at("proposed_id")
    expect restored == the.proposal(plan)
    expect not [drawing.int_at("proposed.id"), proposal, rest].has(restored)
    expect the.cleo.plan(plan).json_at("proposed.beds") == drawing.json_at("proposed.beds")
    expect the.cleo.changes(restored).body == `{"beds":[],"plants":[]}`
    expect the.cleo.decide_beds("reject", restored, ["Back"]).text_at("code") == "unchanged_bed"
  })
}

test "naming every changed bed does just what the whole decision does" {
  with_server(() => {
    (the, verb) = (practice_with_sage().0, each("accept", "reject", "withdraw"))
    is_approved = verb == "accept" or each(true, false)
    plans = List.filled_by(2, _ => the.three_beds(is_approved))
    _ = the.dana.substitute(the.box, [the.holly])
    expect the.who_may(verb).decide(verb, the.proposal(plans[0])).status() == 204
    reply = the.who_may(verb).decide_beds(verb, the.proposal(plans[1]), ["Back", "Front"])
    expect history(plans[0]) == history(plans[1])
    expect (reply.json_at("proposed_id") == "null") == is_approved
  })
}

test "a decision on beds is refused for a wrong name or caller, and changes nothing" {
  with_server(() => {
    (the, ivan) = (practice_with_sage().0, add_person("ivan", :installer))
    plan = the.three_beds()
    _ = the.dana.assign(plan, ivan)
    (stale, proposal) = (the.propose(the.box, [the.yew]), the.propose(the.yew, [the.holly]))
    before = history(plan)

    verb = each("accept", "reject", "withdraw")
    wrong: List<(List<Str>, Str)> = [
      ([], "no_beds"),
      (["Front", "Pond"], "unknown_bed"),
      (["front"], "unknown_bed"),
      (["Front "], "unknown_bed"),
      ([""], "unknown_bed"),
      (["Front", "Side"], "unchanged_bed"),
      (["Front", "Front"], "duplicate_bed"),
      (["Front", "Back", "Front"], "duplicate_bed"),
    ]
    for (beds, code) in wrong {
      refusal = the.who_may(verb).decide_beds(verb, proposal, beds)
      expect refusal.status() == 400 and refusal.text_at("code") == code
      closed = the.who_may(verb).decide_beds(verb, stale, beds)
      expect closed.status() == 409 and closed.text_at("code") == "not_proposed"
    }

    expect the.who_may(verb).api.post("/revisions/{proposal}/beds/{verb}", `{}`).status() == 400

    // Only someone in the right role is told that it isn't theirs, whatever they name.
    (role, partner) = if verb == "withdraw" {
      (Role.designer, the.cleo)
    } else {
      (Role.client, the.dana)
    }

    (boss, eve) = (Person { id: 1, api: admin() }, add_person("eve", role))
    for (other, status) in [(partner, 403), (ivan, 403), (boss, 403), (eve, 404)] {
      expect other.decide(verb, proposal).status() == status
      expect other.decide_beds(verb, proposal, ["Front"]).status() == status
      expect other.decide_beds(verb, proposal, []).status() == status
    }

    expect history(plan) == before and the.proposal(plan) == proposal
  })
}

test "whatever fails, a bed's acceptance and what's left waiting are saved together, and once" {
  set_time_limit(5m)
  with_server(() => {
    (the, _) = practice_with_sage()
    plan = the.three_beds()
    proposal = the.propose(the.box, [the.holly])
    cleo = Person { id: the.cleo.id, api: the.cleo.api.with_header("idempotency-key", "k") }
    reply = simulate(() => cleo.decide_beds("accept", proposal, ["Front"]))
    saved: List<Text> = ["retired", "superseded", "approved", "proposed"]
    statuses = all_statuses()
    if statuses != saved {
      expect statuses == ["approved", "proposed"]
      expect reply.end is not :status(200)
    }

    rest = cleo.decide_beds("accept", proposal, ["Front"]).int_at("proposed_id")
    expect all_statuses() == saved
    expect the.cleo.plant_list(plan) == "36 Box, 7 Holly, 32 Lavender"
    expect the.cleo.changed_beds(rest) == "Back: 36 Box to 15 Holly"
  })
}

// ## Swapping a plant in one bed

test "a swap proposes a change to one bed of one plan, which waits for the client" {
  with_server(() => {
    (the, _) = practice_with_sage()
    (plan, other) = (the.three_beds(), the.three_beds())
    reply = the.dana.swap(plan, "Back", the.box, the.yew)
    expect reply.status() == 200

    proposal = reply.int_at("revision_id")
    expect the.cleo.changed_beds(proposal) == "Back: 36 Box to 25 Yew"
    expect the.cleo.plant_list(plan) == "52 Box, 32 Lavender"
    expect the.cleo.plan(other).json_at("proposed") == "null"
    expect the.cleo.decide("accept", proposal).status() == 204
    expect the.cleo.plant_list(plan) == "16 Box, 32 Lavender, 25 Yew"
  })
}

test "a swap of a waiting substitute leaves another bed's as it was counted" {
  with_server(() => {
    (the, _) = practice_with_sage()
    plan = the.three_beds()
    substitution = the.propose(the.box, [the.holly])
    _ = the.dana.api.patch("/plants/{the.holly}", `{"spacing_cm":100}`)
    front = the.cleo.plan(plan).json_at("proposed.beds.0")

    proposal = the.dana.swap(plan, "Back", the.holly, the.yew).int_at("revision_id")
    expect the.cleo.planting(plan, "proposed") == "13 Lavender, 7 Holly; 25 Yew; 19 Lavender"
    expect the.cleo.plan(plan).json_at("proposed.beds.0") == front
    expect the.cleo.plan(plan).json_at("proposed.beds.1.patches.0.replaces") == `["Holly"]`
    stale = the.cleo.decide("accept", substitution)
    expect stale.status() == 409 and stale.text_at("code") == "not_proposed"

    rest = the.cleo.decide_beds("accept", proposal, ["Back"]).int_at("proposed_id")
    expect the.cleo.plant_list(plan) == "16 Box, 32 Lavender, 25 Yew"
    expect the.cleo.changed_beds(rest) == "Front: 16 Box to 7 Holly"
  })
}

test "a swap combines the two plants' patches" {
  with_server(() => {
    (the, _) = practice_with_sage()
    plan = the.three_beds()
    proposal = the.dana.swap(plan, "Front", the.box, the.lavender).int_at("revision_id")
    expect the.cleo.planting(plan, "proposed") == "38 Lavender; 36 Box; 19 Lavender"
    expect the.cleo.plan(plan).json_at("proposed.beds.0.patches.0.area_m2") == "6.00"
    expect the.cleo.changed_plants(proposal) == "Box 52 to 36, Lavender 32 to 57"
  })
}

test "rejecting a swap brings the drawing back, and a drawing that's turned down has no beds" {
  with_server(() => {
    (the, sage) = practice_with_sage()
    plan = the.three_beds(is_approved: false)
    proposal = the.dana.swap(plan, "Side", the.lavender, sage).int_at("revision_id")
    expect the.cleo.planting(plan, "proposed") == "16 Box, 13 Lavender; 36 Box; 15 Sage"
    expect the.cleo.decide("reject", proposal).status() == 204
    expect the.cleo.planting(plan, "proposed") == "16 Box, 13 Lavender; 36 Box; 19 Lavender"

    expect the.cleo.decide("reject", the.proposal(plan)).status() == 204
    refusal = the.dana.swap(plan, "Side", the.lavender, sage)
    expect refusal.status() == 400 and refusal.text_at("code") == "unknown_bed"
  })
}

test "a swap is refused for its caller, its plants or its bed, in order, and changes nothing" {
  with_server(() => {
    (the, ivan) = (practice_with_sage().0, add_person("ivan", :installer))
    plan = the.three_beds()
    _ = the.dana.assign(plan, ivan)
    proposal = the.propose(the.box, [the.holly])
    fern = the.dana.add_plant(plant_json("Fern", 30, lights: [:full_shade]))
    before = history(plan)

    wrong: List<(Str, Int, Int, Int, Str)> = [
      ("Pond", the.holly, the.holly, 400, "own_substitute"),
      ("Pond", 999_999, 999_999, 400, "own_substitute"),
      ("Pond", the.holly, 999_999, 400, "unknown_plant"),
      ("Back", 999_999, the.yew, 400, "unknown_plant"),
      ("back", the.holly, the.yew, 400, "unknown_bed"),
      ("Back ", the.holly, the.yew, 400, "unknown_bed"),
      ("", the.holly, fern, 400, "unknown_bed"),
      ("Back", the.box, the.yew, 409, "not_in_bed"),
      ("Side", the.holly, fern, 409, "not_in_bed"),
      ("Back", the.holly, fern, 409, "unsuitable_substitute"),
    ]
    for (name, dropped, chosen, status, code) in wrong {
      refusal = the.dana.swap(plan, name, dropped, chosen)
      expect refusal.status() == status and refusal.text_at("code") == code
    }

    expect the.dana.api.post("/plans/{plan}/swap", `{"bed":"Back"}`).status() == 400
    expect the.dana.swap(plan + 1, "Back", the.holly, the.yew).status() == 404
    (boss, drew) = (Person { id: 1, api: admin() }, add_person("drew", :designer))
    for (other, status) in [(the.cleo, 403), (ivan, 403), (boss, 403), (drew, 404)] {
      expect other.swap(plan, "Back", the.holly, the.yew).status() == status
      expect other.swap(plan, "Pond", the.holly, the.holly).status() == status
    }

    expect history(plan) == before and the.proposal(plan) == proposal
  })
}

test "a swap never puts in a plant that's unsuited or excluded, even one that's unavailable too" {
  with_server(() => {
    (the, _) = practice_with_sage()
    plan = the.three_beds(each(true, false))
    reason = each(choice.Objection.all.filter(one => one != :unavailable))
    the.rule_out(the.lavender, reason)
    if each(false, true) { the.make_unavailable(the.lavender) }

    // It makes no difference that the bed was drawn with some of it.
    before = history(plan)
    refusal = the.dana.swap(plan, "Front", the.box, the.lavender)
    expect refusal.status() == 409 and refusal.text_at("code") == "unsuitable_substitute"
    expect refusal.contains(reason.name)
    expect history(plan) == before
    expect the.dana.swap(plan, "Front", the.lavender, the.yew).status() == 200
  })
}

test "a swapped plant that's unavailable, or stops suiting, can't be accepted until it's replaced" {
  with_server(() => {
    (the, _) = practice_with_sage()
    (plan, reason) = (the.three_beds(), each(choice.Objection.all))
    if reason == :unavailable { the.make_unavailable(the.yew) }
    proposal = the.dana.swap(plan, "Front", the.box, the.yew).int_at("revision_id")
    the.rule_out(the.yew, reason)
    expect the.cleo.conflicts(proposal) == "Front: {the.yew} is {reason}"
    expect the.cleo.decide("accept", proposal).text_at("code") == "unsuitable_substitute"

    // A swap doesn't choose again or mind another bed's conflict, but a substitution chooses again.
    expect the.dana.swap(plan, "Front", the.box, the.holly).text_at("code") == "not_in_bed"
    expect the.dana.swap(plan, "Back", the.box, the.lavender).status() == 200
    expect the.cleo.planting(plan, "proposed") == "13 Lavender, 12 Yew; 57 Lavender; 19 Lavender"
    expect the.cleo.decide("accept", the.propose(the.box, [the.holly])).status() == 204
    expect the.cleo.planting(plan, "approved") == "13 Lavender, 7 Holly; 57 Lavender; 19 Lavender"
  })
}

test "whatever fails, a swap leaves the other bed's change waiting, and a retry does it once" {
  set_time_limit(5m)
  with_server(() => {
    (the, _) = practice_with_sage()
    plan = the.three_beds()
    _ = the.propose(the.box, [the.holly])
    dana = Person { id: the.dana.id, api: the.dana.api.with_header("idempotency-key", "k") }
    reply = simulate(() => dana.swap(plan, "Back", the.holly, the.yew))
    saved: List<Text> = ["approved", "superseded", "proposed"]
    statuses = all_statuses()
    if statuses != saved {
      expect statuses == ["approved", "proposed"]
      expect reply.end is not :status(200)
    }

    proposal = dana.swap(plan, "Back", the.holly, the.yew).int_at("revision_id")
    expect all_statuses() == saved
    expect the.cleo.changed_beds(proposal) == "Front: 16 Box to 7 Holly; Back: 36 Box to 25 Yew"
  })
}
