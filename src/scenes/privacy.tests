// Keeping plans apart: what one garden's people can reach, or tell, of another's.
import keys
import sql
import server/access_test { Customer }
import server/db { Schema }
import server/scenarios { TestClient, anonymous }
import server/test_db
import server/two_worlds
import ../database
import ./helpers {
  Practice, add_person, admin, bed, naming, plant_json, practice, proposal_of, secrets, swapping,
  with_saved_data, with_server,
}

with scenarios
with Keys, keys.KeyChecks = secrets()

// ## Every route, as another garden's people

// The access test knows whose a row is by its id, so no two tables here have the same ids.
const ids_apart: Sql = """
  select setval('account_id_seq', 1000), setval('plan_id_seq', 2000),
    setval('revision_id_seq', 3000)
  """

fn with_catalog(scene: fn()) {
  with_saved_data(ids_apart, database.Migrations.steps, () => {
    keeper = add_person("keeper", :designer)
    for name in ["Box", "Yew"] { _ = keeper.add_plant(plant_json(name, 50)) }
    scene()
  })
}

fn set_up_garden(name: Str) -> Customer {
  (designer, client) =
    (add_person("{name} designer", :designer), add_person("{name} client", :client))
  installer = add_person("{name} installer", :installer)

  (box, yew) = (1, 2)  // from with_catalog
  beds = ["border", "hedge", "bank", "lawn", "path"].map(word => bed("{name} {word}", [(box, 4.0)]))
  approved = designer.send_plan(client, beds, "{name} garden")
  _ = designer.assign(approved.int_at("id"), installer)
  _ = client.decide("accept", approved.int_at("revision_id"))

  draft = designer.send_plan(client, beds, "{name} draft").int_at("id")
  _ = designer.redraw(draft, beds)
  report = designer.substitute(box, [yew], only: [approved.int_at("id")])
  var proposal = proposal_of(report)
  for (person, verb, word) in [
    (client, "accept", "bank"),
    (client, "reject", "lawn"),
    (designer, "withdraw", "path"),
  ] {
    proposal = person.decide_beds(verb, proposal, ["{name} {word}"]).int_at("proposed_id")
  }

  proposal = designer.swap(approved.int_at("id"), "{name} bank", yew, box).int_at("revision_id")
  _ = client.exclude([box, yew], [:thorny, :toxic])  // so that the proposal has a conflict
  for shown in ["changes", "conflicts"] { _ = client.api.get("/revisions/{proposal}/{shown}") }
  _ = designer.api.get("/plans?after={designer.api.get("/plans?limit=1").text_at("next")}")
  others = [designer.api, installer.api]
  Customer {
    people: [designer.api, client.api, installer.api],
    never_changes: [
      (others, "select * from revision where status = 'approved' order by id"),
      (others, "select * from exclusions order by client_id"),
      ([installer.api], "select * from revision order by id"),
    ],
  }
}

test "no route lets one garden's people see or change another's" {
  set_time_limit(5m)
  access_test.run(
    with_catalog,
    set_up_garden,
    [
      :shared("/plants/*"),
      // The test would take a new plant for its garden's own, though any client may exclude it.
      :untested("POST /plants"),
      // It's one practice, so any designer may work with any client or installer.
      :shared_input("POST /plans", "client_id"),
      :shared_input("PUT /plans/:id/installer", "installer_id"),
      :untested("/accounts/*"),  // Only the admin can call these.
    ],
    read_rows: test_db.rows,
  )
}

// ## Two worlds that differ in a secret

// The test of two worlds can't make these requests up, since a bed's name has to be its revision's.
fn try_deciding_beds(outsiders: [TestClient], revision: Int) {
  for outsider in outsiders {
    for verb in ["accept", "reject", "withdraw"] {
      _ = outsider.post("/revisions/{revision}/beds/{verb}", naming(["Front"]))
    }
  }
}

// Nor can it make up a swap. These would find whether a bed has a plant, and whether one is
// excluded.
fn Practice.try_swapping(self, outsiders: [TestClient], plan: Int) {
  for outsider in outsiders {
    for (dropped, chosen) in [(@box, @holly), (@yew, @holly), (@holly, @yew)] {
      _ = outsider.post("/plans/{plan}/swap", swapping("Front", dropped, chosen))
    }
  }
}

test "a plan's installer can't tell that a substitution is waiting" {
  set_time_limit(5m)
  two_worlds.run(with_server, worlds => {
    (the, ivan) = (practice(), add_person("ivan", :installer))
    plan = the.approved([bed("Front", [(the.box, 4.0)])])
    _ = the.dana.assign(plan, ivan)
    report =
      worlds.secretly(the.cleo.api, [ivan.api], () => the.dana.substitute(the.box, [the.holly]))
    hidden = proposal_of(report)
    for verb in ["accept", "reject", "withdraw"] { _ = ivan.decide(verb, hidden) }
    try_deciding_beds([ivan.api], hidden)
    the.try_swapping([ivan.api], plan)
    worlds.also_get([
      "/plans?plant_id={the.box}",
      "/plans?plant_id={the.holly}",
      "/revisions/{hidden}/conflicts",
      "/revisions/{hidden}/changes",
    ])
  })
}

test "nobody else can tell what's in a plan, or whether it's approved" {
  set_time_limit(5m)
  two_worlds.run(with_server, worlds => {
    (the, drew) = (practice(), add_person("drew", :designer))
    (carl, dismissed) = (add_person("carl", :client), add_person("ivan", :installer))
    _ = drew.send_plan(the.cleo, [bed("Side", [(the.box, 1.0)])])  // He works for Cleo too.
    plan = the.draft([bed("Front", [(the.box, 4.0)])])
    _ = the.dana.assign(plan, dismissed)
    _ = the.dana.api.delete("/plans/{plan}/installer")

    // Both worlds get as many revisions, since their ids come from one counter.
    substituted = the.proposal(plan) + 1
    outsiders = [drew.api, carl.api, dismissed.api, admin(), anonymous()]
    _ = worlds.secretly_either(
      the.cleo.api,
      outsiders,
      () => the.cleo.decide("accept", the.propose(the.box, [the.yew])),
      () => the.dana.substitute(the.box, [the.holly]),
    )
    _ = drew.substitute(the.yew, [the.lavender])
    _ = drew.substitute(the.yew, [the.lavender], only: [plan])
    try_deciding_beds(outsiders, substituted)
    the.try_swapping(outsiders, plan)
    worlds.also_get(["/plans?plant_id={the.yew}", "/plans?plant_id={the.holly}"])
  })
}

test "nobody but a client's designers can tell what they exclude" {
  set_time_limit(5m)
  two_worlds.run(with_server, worlds => {
    (the, drew) = (practice(), add_person("drew", :designer))
    (carl, ivan) = (add_person("carl", :client), add_person("ivan", :installer))
    own = drew.send_plan(carl, [bed("Side", [(the.box, 1.0)])]).int_at("id")
    plan = the.approved([bed("Front", [(the.box, 4.0)])])
    _ = the.dana.assign(plan, ivan)
    proposal = the.propose(the.box, [the.yew])
    outsiders = [drew.api, carl.api, ivan.api, admin()]
    _ = worlds.secretly(the.cleo.api, outsiders, () => the.cleo.exclude([the.holly], [:toxic]))
    _ = drew.substitute(the.box, [the.yew, the.holly])
    _ = drew.swap(own, "Side", the.yew, the.holly)
    try_deciding_beds(outsiders, proposal)
    the.try_swapping(outsiders, plan)
  })
}
