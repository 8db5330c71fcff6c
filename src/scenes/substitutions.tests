// Replacing a plant across a designer's plans.
import json
import keys
import server/scenarios { Reply }
import server/test_db
import ../choice
import ./helpers {
  Practice, add_person, all_statuses, bed, conflicts_of, practice, proposal_of, secrets,
  with_server,
}

with scenarios
with Keys, keys.KeyChecks = secrets()

test "each bed of each plan gets the first substitute that suits it and its client" {
  with_server(() => {
    (the, carl) = (practice(), add_person("carl", :client))
    beds = [
      bed("Sunny", [(the.box, 2.0), (the.lavender, 2.0)]),
      bed("Shady", [(the.box, 4.0)], light: :full_shade),
      bed("Heavy", [(the.box, 1.5)], soil: :clay),
    ]
    (cleos, carls) = (the.approved(beds), the.dana.send_plan(carl, beds).int_at("id"))
    untouched = the.approved([bed("Hedge", [(the.yew, 4.0)])])
    _ = carl.exclude(traits: [:toxic])
    expect the.dana.api.get("/plans?plant_id={the.box}").int_at("items.size") == 2

    report = the.dana.substitute(the.box, [the.lavender, the.yew, the.holly])
    expect the.cleo.planting(cleos, "proposed") == "25 Lavender; 12 Yew; 5 Yew"
    expect carl.planting(carls, "proposed") == "25 Lavender; 7 Holly; 3 Holly"
    expect the.cleo.plan(untouched).json_at("proposed") == "null"

    expect report.int_at("plans.size") == 2
    expect proposal_of(report) == the.proposal(cleos)
    expect report.int_at("plans.1.beds.1.substitute_id") == the.holly
    expect report.text_at("plans.1.beds.1.passed_over.0.reason") == "wrong_light"
    expect report.text_at("plans.1.beds.1.passed_over.1.reason") == "excluded_trait"
  })
}

test "a bed that no substitute suits keeps its plant, and the designer is told" {
  with_server(() => {
    the = practice()
    plan =
      the.approved([bed("Sunny", [(the.box, 4.0)]), bed("Shady", [(the.box, 4.0)], :full_shade)])
    the.make_unavailable(the.yew)
    first = the.dana.substitute(the.box, [the.yew, the.lavender])
    expect first.json_at("plans.0.beds.1.substitute_id") == "null"
    expect first.text_at("plans.0.beds.1.passed_over.0.reason") == "unavailable"
    expect the.cleo.planting(plan, "proposed") == "25 Lavender; 16 Box"

    expect the.dana.substitute(the.box, [the.lavender]).text_at("plans.0.outcome")
      == "no_substitute"
    expect the.proposal(plan) == proposal_of(first)
  })
}

test "a second substitution builds on the open proposal, which then can't be accepted" {
  with_server(() => {
    the = practice()
    plan = the.approved([bed("Front", [(the.box, 4.0), (the.yew, 4.0)])])
    stale = the.propose(the.box, [the.lavender])
    expect the.dana.substitute(the.box, [the.holly]).text_at("plans.0.outcome")
      == "already_proposed"
    _ = the.dana.substitute(the.yew, [the.holly])
    expect the.cleo.decide("accept", stale).text_at("code") == "not_proposed"
    expect the.cleo.planting(plan, "approved") == "16 Box, 12 Yew"
    expect the.cleo.planting(plan, "proposed") == "25 Lavender, 7 Holly"
  })
}

test "a plan doesn't grow as one substitute follows another" {
  with_server(() => {
    the = practice()
    plan = the.approved([bed("Front", [(the.box, 4.0)])])
    chain = [the.box, the.lavender, the.yew, the.holly]
    for at in 1..chain.size {
      _ = the.dana.substitute(chain[at - 1], [chain[at]])
      expect the.cleo.decide("accept", the.proposal(plan)).status() == 204
    }

    expect the.cleo.plan(plan).json_at("approved.beds.0.patches.0.replaces") == `["Yew"]`
  })
}

test "a substitution reaches only the designer's own plans, or those that she names" {
  with_server(() => {
    (the, drew) = (practice(), add_person("drew", :designer))
    beds = [bed("Front", [(the.box, 4.0)])]
    (named, other) = (the.draft(beds), the.draft(beds))
    expect drew.substitute(the.box, [the.holly]).int_at("plans.size") == 0
    expect drew.substitute(the.box, [the.holly], only: [named]).text_at("code") == "unknown_plan"
    expect the.cleo.substitute(the.box, [the.holly]).status() == 403
    expect the.dana.substitute(the.box, [the.holly], only: []).int_at("plans.size") == 0
    expect the.dana.substitute(the.box, [the.holly, the.box]).text_at("code") == "own_substitute"
    expect the.dana.substitute(the.box, [the.holly, 99]).text_at("code") == "unknown_plant"
    expect the.dana.substitute(the.box, []).status() == 400

    _ = the.dana.substitute(the.box, [the.yew], only: [named])
    expect the.cleo.planting(named, "proposed") == "12 Yew"
    expect the.cleo.planting(other, "proposed") == "16 Box"
  })
}

test "whatever its outcome, a substitution reports the conflicts of the proposal that it leaves" {
  with_server(() => {
    the = practice()
    beds = [bed("Front", [(the.box, 4.0)]), bed("Back", [(the.lavender, 4.0)])]
    plan = the.new_plan(beds, is_approved: each(false, true))
    expect conflicts_of(the.dana.substitute(the.box, [the.yew])) == ""
    _ = the.cleo.exclude([the.yew])

    for (substitute, outcome) in [
      (the.yew, "no_substitute"),
      (the.holly, "proposed"),
      (the.holly, "already_proposed"),
    ] {
      report = the.dana.substitute(the.lavender, [substitute])
      expect report.text_at("plans.0.outcome") == outcome
      expect conflicts_of(report) == "Front: {the.yew} is excluded_plant"
      expect conflicts_of(report) == the.dana.conflicts(the.proposal(plan))
    }

    expect conflicts_of(the.dana.substitute(the.yew, [the.holly])) == ""

    // A plan with no proposal has no conflicts, even if an approved substitute is now excluded.
    expect the.cleo.decide("accept", the.proposal(plan)).status() == 204
    _ = the.cleo.exclude([the.holly, the.yew])
    expect the.dana.substitute(the.holly, [the.yew]).json_at("plans.0.conflicts") == "[]"
  })
}

test "whatever fails, a substitution revises all of its plans or none, and a retry does it once" {
  set_time_limit(5m)
  with_server(() => {
    the = practice()
    for _ in 0..2 { _ = the.draft([bed("Front", [(the.box, 4.0)])]) }
    dana = the.dana.with_key()
    _ = simulate(() => dana.substitute(the.box, [the.yew]))
    expect test_db.rows("select id from revision").size is 2 | 4

    expect dana.substitute(the.box, [the.yew]).text_at("plans.1.outcome") == "proposed"
    expect test_db.rows("select id from revision").size == 4
  })
}

// ## A plant that has been replaced already

test "a substitution reports a plan where a substitute for its plant waits, and any conflict" {
  with_server(() => {
    the = practice()
    beds = [bed("Back", [(the.box, 9.0)])]
    plan = the.new_plan(beds, is_approved: each(true, false))
    _ = the.propose(the.box, [the.holly])
    proposal = if each(true, false) {
      the.dana.swap(plan, "Back", the.holly, the.yew).int_at("revision_id")
    } else {
      the.propose(the.holly, [the.yew])
    }

    for conflicts in ["", "Back: {the.yew} is unavailable"] {
      report = the.dana.substitute(the.holly, [the.sage])
      expect report.int_at("plans.size") == 1
      expect report.text_at("plans.0.outcome") == "already_proposed"
      expect proposal_of(report) == proposal
      expect report.json_at("plans.0.beds") == "[]"
      expect conflicts_of(report) == conflicts
      the.make_unavailable(the.yew)
    }

    expect the.proposal(plan) == proposal and the.cleo.planting(plan, "proposed") == "25 Yew"
    expect not the.dana.has_plan_with(the.holly)
    expect add_person("drew", :designer).substitute(the.holly, [the.sage]).int_at("plans.size") == 0
    _ = the.propose(the.yew, [the.sage])
    expect the.cleo.planting(plan, "proposed") == "45 Sage"
  })
}

test "a substitution leaves out a plan where its plant's substitute is approved already" {
  with_server(() => {
    the = practice()
    _ = the.three_beds()
    _ = the.propose(the.box, [the.holly])
    expect the.cleo.decide("accept", the.propose(the.holly, [the.yew])).status() == 204

    // Yew waits again once Front's Lavender has joined it, but not in place of Holly.
    _ = the.propose(the.lavender, [each(the.sage, the.yew)])
    expect the.dana.substitute(the.holly, [the.sage]).body == `{"plans":[]}`
  })
}

// ## Choosing again

// Describes what a report's first bed passed over, as in "4 is unavailable, 3 is wrong_soil".
fn passed_over(report: Reply) -> Text {
  shown = json.parse(report.json_at("plans.0.beds.0.passed_over"))
  shown.root()
    .items()
    .map(one => "{one.at("plant_id").int()} is {one.at("reason").text()}")
    .join(", ")
}

// Returns an approved plan with Box and Holly, whose Box waits to become Holly, now excluded.
fn Practice.waiting_on_excluded_holly(self) -> Int {
  plan = @approved([bed("Front", [(@box, 4.0), (@holly, 1.0)])])
  _ = @dana.substitute(@box, [@holly, @yew])
  expect @cleo.planting(plan, "proposed") == "8 Holly"
  expect @cleo.plan(plan).json_at("proposed.beds.0.patches.0.area_m2") == "5.00"
  _ = @cleo.exclude(traits: [:thorny])
  plan
}

test "sending a substitution again moves on to the next choice, and the approved patch comes back" {
  with_server(() => {
    the = practice()
    plan = the.waiting_on_excluded_holly()
    report = the.dana.substitute(the.box, [the.holly, the.yew])
    expect report.text_at("plans.0.outcome") == "proposed"
    expect passed_over(report) == "{the.holly} is excluded_trait"
    expect conflicts_of(report) == ""

    shown = the.cleo.plan(plan)
    expect the.cleo.planting(plan, "proposed") == "2 Holly, 12 Yew"
    expect shown.json_at("proposed.beds.0.patches.0") == shown.json_at("approved.beds.0.patches.1")
    expect shown.json_at("proposed.beds.0.patches.1.area_m2") == "4.00"
    expect shown.json_at("proposed.beds.0.patches.1.replaces") == `["Box"]`

    expect the.cleo.plant_list(plan) == "16 Box, 2 Holly"
    expect the.cleo.decide("accept", proposal_of(report)).status() == 204
    expect the.cleo.plant_list(plan) == "2 Holly, 12 Yew"
  })
}

test "if no other choice suits, the proposal stays, and the report says why" {
  with_server(() => {
    the = practice()
    plan = the.waiting_on_excluded_holly()
    before = the.cleo.plan(plan).body
    the.make_unavailable(the.yew)
    report = the.dana.substitute(the.box, [the.holly, the.yew])
    expect report.text_at("plans.0.outcome") == "no_substitute"
    expect passed_over(report) == "{the.holly} is excluded_trait, {the.yew} is unavailable"
    expect conflicts_of(report) == "Front: {the.holly} is excluded_trait"
    expect the.cleo.plan(plan).body == before
  })
}

test "choosing again leaves a bed's other waiting substitute, whether or not the plan is approved" {
  with_server(() => {
    the = practice()
    beds = [bed("Front", [(the.box, 4.0), (the.lavender, 2.0)])]
    plan = the.new_plan(beds, is_approved: each(false, true))
    _ = the.dana.substitute(the.box, [the.holly, the.yew])
    _ = the.dana.substitute(the.lavender, [the.sage])
    the.make_unavailable(the.holly)
    _ = the.dana.substitute(the.box, [the.holly, the.yew])
    expect the.cleo.planting(plan, "proposed") == "10 Sage, 12 Yew"
  })
}

test "a waiting substitute that still suits stays, whatever the new list says" {
  with_server(() => {
    the = practice()
    plan =
      the.approved([bed("Sunny", [(the.box, 4.0)]), bed("Shaded", [(the.box, 4.0)], :part_shade)])
    first = the.propose(the.box, [the.holly, the.yew])
    same = the.dana.substitute(the.box, [the.yew, the.holly])
    expect same.text_at("plans.0.outcome") == "already_proposed"
    expect proposal_of(same) == first
    expect conflicts_of(same) == ""

    _ = the.dana.api.patch("/plants/{the.holly}", `{"lights":["full_sun"]}`)
    report = the.dana.substitute(the.box, [the.yew, the.holly])
    expect report.int_at("plans.0.beds.size") == 1
    expect report.text_at("plans.0.beds.0.name") == "Shaded"
    expect the.cleo.planting(plan, "proposed") == "7 Holly; 12 Yew"
  })
}

test "a substitute that two substitutions went into is left, and reported as a conflict" {
  with_server(() => {
    the = practice()
    plan = the.approved([bed("Front", [(the.box, 4.0), (the.lavender, 2.0)])])
    _ = the.dana.substitute(the.box, [the.holly])
    mixed = the.propose(the.lavender, [the.holly])
    the.make_unavailable(the.holly)
    report = the.dana.substitute(the.box, [the.holly, the.yew])
    expect report.text_at("plans.0.outcome") == "already_proposed"
    expect proposal_of(report) == mixed
    expect conflicts_of(report) == "Front: {the.holly} is unavailable"
    expect the.cleo.planting(plan, "proposed") == "10 Holly"
  })
}

test "choosing again can bring back an approved patch that was swapped out and is now excluded" {
  with_server(() => {
    the = practice()
    plan = the.approved([bed("Front", [(the.box, 4.0), (the.holly, 2.0), (the.lavender, 2.0)])])
    for (dropped, chosen) in [
      (the.holly, the.yew),
      (the.yew, the.sage),
      (the.lavender, the.box),
      (the.box, the.holly),
    ] {
      expect the.dana.swap(plan, "Front", dropped, chosen).status() == 200
    }

    expect the.cleo.planting(plan, "proposed") == "10 Sage, 10 Holly"
    _ = the.cleo.exclude([the.holly])
    report = the.dana.substitute(the.box, [the.yew])
    expect the.cleo.planting(plan, "proposed") == "10 Sage, 4 Holly, 12 Yew"
    expect conflicts_of(report) == "" and the.cleo.conflicts(proposal_of(report)) == ""
    expect the.cleo.decide("accept", proposal_of(report)).status() == 204
  })
}

test "however a substitute stops suiting, sending it again ends as if it had never suited" {
  with_server(() => {
    the = practice()
    beds = [
      bed("Front", [
        (the.holly, 0.5),
        (the.box, 1.5),
        (the.lavender, 2.0),
        (the.box, 2.5),
        (the.holly, 1.0),
      ]),
      bed("Back", [(the.box, 3.0), (the.yew, 1.0)]),
    ]
    is_approved = each(false, true)
    plans = List.filled_by(2, _ => the.new_plan(beds, is_approved))
    _ = the.dana.substitute(the.lavender, [the.sage])
    _ = the.dana.substitute(the.box, [the.holly, the.yew], only: [plans[0]])
    the.rule_out(the.holly, each(choice.Objection.all))

    _ = the.dana.substitute(the.box, [the.holly, the.yew])
    patches = plans.map(plan => {
      shown = json.parse(the.cleo.plan(plan).json_at("proposed.beds"))
      shown.root()
        .items()
        .map(one => one.at("patches").items().map(patch => copy patch.json()).sorted())
    })

    expect patches[0] == patches[1]
    expect the.cleo.decide("accept", the.proposal(plans[0])).status() == 204
  })
}

// ## Limits

test "a substitution takes 200 plans, and saves nothing if there's one more" {
  set_time_limit(5m)
  with_server(() => {
    the = practice()
    beds = [bed("Front", [(the.box, 4.0), (the.lavender, 4.0)])]
    first_200 = List.filled_by(200, _ => the.draft(beds))
    extra = the.draft([bed("Front", [(the.box, 4.0)])])

    // Neither another designer's plan nor one without the plant counts toward the limit.
    _ = add_person("drew", :designer).send_plan(the.cleo, beds)
    report = the.dana.substitute(the.lavender, [the.holly])
    expect report.int_at("plans.size") == 200
    expect test_db.rows("select id from revision where status = 'superseded'").size == 200

    before = test_db.rows("select id, status from revision order by id")
    for named in [none, some(first_200 + [extra])] {
      refusal = the.dana.substitute(the.box, [the.yew], only: named)
      expect refusal.status() == 400 and refusal.text_at("code") == "too_many_plans"
    }

    expect test_db.rows("select id, status from revision order by id") == before

    // Naming some at a time works, as the refusal says.
    expect the.dana.substitute(the.box, [the.yew], only: first_200).int_at("plans.size") == 200
    expect the.cleo.planting(first_200[199], "proposed") == "7 Holly, 12 Yew"
    expect the.cleo.planting(extra, "proposed") == "16 Box"

    // A plan counts until its substitution is accepted, since its drawing has the plant.
    expect the.dana.substitute(the.box, [the.yew]).text_at("code") == "too_many_plans"
    expect the.cleo.decide("accept", the.proposal(first_200[0])).status() == 204
    again = the.dana.substitute(the.box, [the.yew])
    expect json.parse(again.body).at("plans").items().map(one => one.at("outcome").text())
      == List<Text>.filled(199, "already_proposed") + ["proposed"]
  })
}

// Returns the ids of a report's plans.
fn reported(report: Reply) -> List<Int> {
  json.parse(report.body).at("plans").items().map(one => one.at("plan_id").int())
}

test "a plan that's only reported counts toward the limit, and obeys the list of plans" {
  set_time_limit(5m)
  with_server(() => {
    the = practice()
    beds = [bed("Front", [(the.box, 4.0), (the.lavender, 2.0)])]
    settled = the.draft(beds)
    waiting = List.filled_by(199, _ => the.draft(beds))
    _ = the.dana.substitute(the.box, [the.holly])
    _ = the.dana.substitute(the.holly, [the.yew])
    _ = the.cleo.decide("accept", the.proposal(settled))
    _ = the.dana.substitute(the.lavender, [the.sage], only: [settled])
    with_holly = List.filled_by(2, _ => the.draft([bed("Front", [(the.holly, 4.0)])]))

    before = all_statuses()
    expect the.dana.substitute(the.holly, [the.sage]).text_at("code") == "too_many_plans"
    expect all_statuses() == before

    expect reported(the.dana.substitute(the.holly, [the.sage], only: [waiting[7]])) == [waiting[7]]
    most = waiting + [with_holly[0]]
    expect reported(the.dana.substitute(the.holly, [the.sage], only: most + [settled])) == most
  })
}

test "a substitution takes 20 substitutes and a plan 100 beds, and neither takes one more" {
  with_server(() => {
    the = practice()
    beds = List.filled_by(101, at => bed("Bed {at}", [(the.box, 4.0)], :full_shade))
    expect the.dana.send_plan(the.cleo, beds).status() == 400
    plan = the.draft(beds[..100])

    expect the.dana.substitute(the.box, List.filled(20, the.lavender) + [the.yew]).status() == 400
    expect the.dana.substitute(the.box, List.filled(19, the.lavender) + [the.yew]).status() == 200
    expect the.cleo.planting(plan, "proposed") == "12 Yew" + "; 12 Yew".repeat(99)
  })
}
