// Deciding on a proposal bed by bed.
import keys
import server/scenarios { wait }
import ../access { Role }
import ../choice
import ./helpers {
  Person, add_person, admin, all_statuses, history, practice, secrets, with_server,
}

with scenarios
with Keys, keys.KeyChecks = secrets()

test "an accepted bed is approved as it was counted, and the other goes on waiting" {
  with_server(() => {
    (the, ivan) = (practice(), add_person("ivan", :installer))
    plan = the.three_beds()
    _ = the.dana.assign(plan, ivan)
    proposal = the.propose(the.box, [the.holly])
    _ = the.dana.api.patch("/plants/{the.holly}", `{"spacing_cm":100}`)
    shown = the.cleo.plan(plan)

    wait(1h)
    accepted = the.cleo.decide_beds("accept", proposal, ["Front"])
    expect accepted.status() == 200
    expect ivan.plant_list(plan) == "36 Box, 7 Holly, 32 Lavender"
    expect the.cleo.decide_beds("accept", proposal, ["Back"]).text_at("code") == "not_proposed"

    now = the.cleo.plan(plan)
    for (at, source) in [(0, "proposed"), (1, "approved"), (2, "approved")] {
      expect now.json_at("approved.beds.{at}") == shown.json_at("{source}.beds.{at}")
    }

    expect now.json_at("proposed.beds") == shown.json_at("proposed.beds")
    expect now.text_at("approved.created_at") == shown.text_at("proposed.created_at")
    expect now.text_at("approved.accepted_at") > shown.text_at("proposed.created_at")
    expect ivan.plan(plan).json_at("proposed") == "null"
    expect ivan.has_plan_with(the.box) and ivan.has_plan_with(the.holly)

    rest = accepted.int_at("proposed_id")
    expect the.cleo.changed_beds(rest) == "Back: 36 Box to 15 Holly"
    expect the.cleo.changed_plants(rest) == "Box 36 to 0, Holly 7 to 22"
    rejected = the.cleo.decide_beds("reject", rest, ["Back"])
    expect rejected.json_at("proposed_id") == "null"
    for reply in [accepted, rejected] {
      expect reply.int_at("approved_id") == now.int_at("approved.id")
    }

    expect ivan.plant_list(plan) == "36 Box, 7 Holly, 32 Lavender"
  })
}

test "only a named bed's conflict stops an acceptance, and what's left can be chosen again" {
  with_server(() => {
    the = practice()
    plan = the.three_beds()
    proposal = the.propose(the.box, [the.holly, the.yew])
    _ = the.dana.api.patch("/plants/{the.holly}", `{"lights":["full_sun"]}`)
    before = history(plan)
    for beds in [["Front", "Back"][..], ["Back"][..]] {
      refusal = the.cleo.decide_beds("accept", proposal, beds)
      expect refusal.status() == 409 and refusal.text_at("code") == "unsuitable_substitute"
      expect refusal.contains("/revisions/{proposal}/conflicts")
    }

    expect the.cleo.decide_beds("accept", proposal, ["Back", "Pond"]).text_at("code")
      == "unknown_bed"
    expect history(plan) == before

    rest = the.cleo.decide_beds("accept", proposal, ["Front"]).int_at("proposed_id")
    the.make_unavailable(the.holly)
    expect the.cleo.conflicts(rest) == "Back: {the.holly} is unavailable"
    report = the.dana.substitute(the.box, [the.holly, the.yew])
    expect report.int_at("plans.0.beds.size") == 1
    expect report.text_at("plans.0.beds.0.name") == "Back"
    expect the.cleo.planting(plan, "proposed") == "13 Lavender, 7 Holly; 25 Yew; 19 Lavender"
  })
}

test "however a bed's substitute stops suiting, it can be turned down but not accepted" {
  with_server(() => {
    the = practice()
    plan = the.three_beds()
    _ = the.propose(the.box, [the.holly])
    proposal = the.propose(the.lavender, [the.sage])
    the.rule_out(the.holly, each(choice.Objection.all))
    refusal = the.cleo.decide_beds("accept", proposal, ["Side", "Front"])
    expect refusal.text_at("code") == "unsuitable_substitute"

    verb = each("reject", "withdraw")
    rest = the.who_may(verb).decide_beds(verb, proposal, ["Front"]).int_at("proposed_id")
    last = the.cleo.decide_beds("accept", rest, ["Side"]).int_at("proposed_id")
    expect the.cleo.plant_list(plan) == "52 Box, 13 Lavender, 15 Sage"
    expect the.cleo.changed_beds(last) == "Back: 36 Box to 15 Holly"
  })
}

test "beds that are rejected or withdrawn go back, and the rest can be accepted whole" {
  with_server(() => {
    the = practice()
    plan = the.three_beds()
    first = the.cleo.plan(plan).int_at("approved.id")
    _ = the.propose(the.box, [the.holly])
    proposal = the.propose(the.lavender, [the.sage])

    rejected = the.cleo.decide_beds("reject", proposal, ["Back"])
    expect rejected.status() == 200 and rejected.int_at("approved_id") == first
    expect the.cleo.decide("reject", proposal).text_at("code") == "not_proposed"
    withdrawn = the.dana.decide_beds("withdraw", rejected.int_at("proposed_id"), ["Side"])
    expect withdrawn.status() == 200 and withdrawn.int_at("approved_id") == first
    expect the.cleo.plant_list(plan) == "52 Box, 32 Lavender"

    expect the.cleo.decide("accept", withdrawn.int_at("proposed_id")).status() == 204
    expect the.cleo.plant_list(plan) == "36 Box, 7 Holly, 19 Lavender, 10 Sage"
  })
}

test "a never-approved plan's beds go back to its drawing, which is proposed again after the last" {
  with_server(() => {
    the = practice()
    plan = the.three_beds(is_approved: false)
    drawing = the.cleo.plan(plan)
    proposal = the.propose(the.box, [the.holly])
    named: List<List<Str>> = [["Front"], ["Front", "Back"], ["Side"], ["Pond"], []]
    for beds in named {
      refusal = the.cleo.decide_beds("accept", proposal, beds)
      expect refusal.status() == 409 and refusal.text_at("code") == "not_approved"
    }

    rejected = the.cleo.decide_beds("reject", proposal, ["Front"])
    expect rejected.json_at("approved_id") == "null"
    expect the.cleo.planting(plan, "proposed") == "16 Box, 13 Lavender; 15 Holly; 19 Lavender"

    rest = rejected.int_at("proposed_id")
    restored = the.dana.decide_beds("withdraw", rest, ["Back"]).int_at("proposed_id")
    expect restored == the.proposal(plan)
    expect not [drawing.int_at("proposed.id"), proposal, rest].has(restored)
    expect the.cleo.plan(plan).json_at("proposed.beds") == drawing.json_at("proposed.beds")
    expect the.cleo.changes(restored).body == `{"beds":[],"plants":[]}`
    expect the.cleo.decide_beds("reject", restored, ["Back"]).text_at("code") == "unchanged_bed"
  })
}

test "naming every changed bed does just what the whole decision does" {
  with_server(() => {
    (the, verb) = (practice(), each("accept", "reject", "withdraw"))
    is_approved = verb == "accept" or each(true, false)
    plans = List.filled_by(2, _ => the.three_beds(is_approved))
    _ = the.dana.substitute(the.box, [the.holly])
    expect the.who_may(verb).decide(verb, the.proposal(plans[0])).status() == 204
    reply = the.who_may(verb).decide_beds(verb, the.proposal(plans[1]), ["Back", "Front"])
    expect history(plans[0]) == history(plans[1])
    expect (reply.json_at("proposed_id") == "null") == is_approved
  })
}

test "a bed that's only in a new order can't be named, and is approved with the last changed bed" {
  with_server(() => {
    the = practice()
    plan = the.three_beds()
    _ = the.dana.swap(plan, "Front", the.box, the.holly)
    _ = the.dana.swap(plan, "Front", the.lavender, the.sage)
    expect the.cleo.decide("accept", the.proposal(plan)).status() == 204
    expect the.cleo.planting(plan, "approved") == "7 Holly, 10 Sage; 36 Box; 19 Lavender"

    _ = the.dana.swap(plan, "Front", the.holly, the.box)
    _ = the.dana.swap(plan, "Front", the.box, the.holly)
    proposal = the.dana.swap(plan, "Back", the.box, the.yew).int_at("revision_id")
    expect the.cleo.changed_beds(proposal) == "Back: 36 Box to 25 Yew"
    refusal = the.cleo.decide_beds("accept", proposal, ["Front"])
    expect refusal.status() == 400 and refusal.text_at("code") == "unchanged_bed"

    accepted = the.cleo.decide_beds("accept", proposal, ["Back"])
    expect accepted.int_at("approved_id") == proposal and accepted.json_at("proposed_id") == "null"
    expect the.cleo.planting(plan, "approved") == "10 Sage, 7 Holly; 25 Yew; 19 Lavender"
  })
}

test "a decision on beds is refused for a wrong name or caller, and changes nothing" {
  with_server(() => {
    (the, ivan) = (practice(), add_person("ivan", :installer))
    plan = the.three_beds()
    _ = the.dana.assign(plan, ivan)
    (stale, proposal) = (the.propose(the.box, [the.yew]), the.propose(the.yew, [the.holly]))
    before = history(plan)

    verb = each("accept", "reject", "withdraw")
    wrong: List<(List<Str>, Str)> = [
      ([], "no_beds"),
      (["Front", "Pond"], "unknown_bed"),
      (["front"], "unknown_bed"),
      (["Front "], "unknown_bed"),
      ([""], "unknown_bed"),
      (["Front", "Side"], "unchanged_bed"),
      (["Front", "Front"], "duplicate_bed"),
      (["Front", "Back", "Front"], "duplicate_bed"),
    ]
    for (beds, code) in wrong {
      refusal = the.who_may(verb).decide_beds(verb, proposal, beds)
      expect refusal.status() == 400 and refusal.text_at("code") == code
      closed = the.who_may(verb).decide_beds(verb, stale, beds)
      expect closed.status() == 409 and closed.text_at("code") == "not_proposed"
    }

    expect the.who_may(verb).api.post("/revisions/{proposal}/beds/{verb}", `{}`).status() == 400

    // Only someone in the right role is told that it isn't theirs, whatever they name.
    (role, partner) = if verb == "withdraw" {
      (Role.designer, the.cleo)
    } else {
      (Role.client, the.dana)
    }

    (boss, eve) = (Person { id: 1, api: admin() }, add_person("eve", role))
    for (other, status) in [(partner, 403), (ivan, 403), (boss, 403), (eve, 404)] {
      expect other.decide(verb, proposal).status() == status
      expect other.decide_beds(verb, proposal, ["Front"]).status() == status
      expect other.decide_beds(verb, proposal, []).status() == status
    }

    expect history(plan) == before and the.proposal(plan) == proposal
  })
}

test "whatever fails, a bed's acceptance and what's left waiting are saved together, and once" {
  set_time_limit(5m)
  with_server(() => {
    the = practice()
    plan = the.three_beds()
    proposal = the.propose(the.box, [the.holly])
    cleo = the.cleo.with_key()
    reply = simulate(() => cleo.decide_beds("accept", proposal, ["Front"]))
    saved: List<Text> = ["retired", "superseded", "approved", "proposed"]
    statuses = all_statuses()
    if statuses != saved {
      expect statuses == ["approved", "proposed"]
      expect reply.end is not :status(200)
    }

    rest = cleo.decide_beds("accept", proposal, ["Front"]).int_at("proposed_id")
    expect all_statuses() == saved
    expect the.cleo.plant_list(plan) == "36 Box, 7 Holly, 32 Lavender"
    expect the.cleo.changed_beds(rest) == "Back: 36 Box to 15 Holly"
  })
}
