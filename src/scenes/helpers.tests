// What the scenes in this folder share. A scene runs the real server beside an empty database, on a
// simulated network and clock.
import json
import keys { FakeKeys }
import sql
import server/db { Db, Schema }
import server/scenarios { Call, Reply, TestClient, as_user, set_peer }
import server/test_db
import ../access { Role }
import ../choice
import ../conflicts { Conflict }
import ../database
import ../main
import ../plant { Light, Soil, Trait }
import ../plant_list

// ## The server

const admin_token: Str = "the admin's token for tests"

// Each file of scenes provides these. The test database accepts any client, so its password is
// empty.
pub fn secrets() -> FakeKeys {
  FakeKeys.with_keys([("DATABASE_URL", "".bytes), ("ADMIN_TOKEN", admin_token.bytes)])
}

pub fn with_server(scene: fn()) { test_db.run(main.main, database.Migrations.steps, scene) }

// Starts the server on a database that has had these migrations, and then `saved`.
pub fn with_saved_data(saved: Sql, migrations: [db.Step], scene: fn()) {
  test_db.run(main.main, migrations, inserts: [saved], scene)
}

// ## People

pub data Person { id: Int, api: TestClient }

pub fn with_token(name: Str, token: Str) -> TestClient {
  as_user(name).with_header("authorization", "Bearer {token}")
}

pub fn admin() -> TestClient { with_token("admin", admin_token) }

pub fn add_person(name: Str, role: Role) -> Person {
  body = json.object().put("name", name).put("role", role).finish()
  id = admin().post("/accounts", body).int_at("id")
  sign_in(name, id)
}

// Gives an account a new token.
pub fn sign_in(name: Str, id: Int) -> Person {
  Person { id, api: with_token(name, admin().post("/accounts/{id}/token", "").text_at("token")) }
}

// Returns the same person, sending one idempotency key with every request.
pub fn Person.with_key(self) -> Person {
  Person { id: @id, api: @api.with_header("idempotency-key", "k") }
}

// ## Requests

pub fn plant_json(
  name: Str,
  spacing_cm: Int,
  lights: [Light] = [:full_sun, :part_shade, :full_shade],
  soils: [Soil] = [:loam, :clay],
  traits: [Trait] = [],
) -> Text {
  json.object()
    .put("name", name)
    .put("spacing_cm", spacing_cm)
    .put("lights", lights)
    .put("soils", soils)
    .put("traits", traits)
    .finish()
}

pub fn Person.add_plant(self, body: Str) -> Int { @api.post("/plants", body).int_at("id") }

pub data SentPatch is json.Json { plant_id: Int, area_m2: F64 }
pub data SentBed is json.Json { name: Text, light: Light, soil: Soil, patches: List<SentPatch> }

data SentDrawing is json.Json { beds: List<SentBed> }

pub fn bed(
  name: Str,
  patches: [(Int, F64)],
  light: Light = :full_sun,
  soil: Soil = :loam,
) -> SentBed {
  SentBed {
    name,
    light,
    soil,
    patches: patches.map(((plant_id, area_m2)) => SentPatch { plant_id, area_m2 }),
  }
}

pub fn Person.send_plan(self, client: Person, beds: [SentBed], name: Str = "Garden") -> Reply {
  @api.post(
    "/plans",
    json.object().put("name", name).put("client_id", client.id).put("beds", beds).finish(),
  )
}

fn redrawing(beds: [SentBed]) -> Text { json.encode(SentDrawing { beds }) }

pub fn Person.redraw(self, plan: Int, beds: [SentBed]) -> Reply {
  @api.put("/plans/{plan}/beds", redrawing(beds))
}

pub fn Person.plan(self, id: Int) -> Reply { @api.get("/plans/{id}") }

pub fn Person.has_plan_with(self, plant_id: Int) -> Bool {
  @api.get("/plans?plant_id={plant_id}").int_at("items.size") > 0
}

// Returns the beds that the route shows, and fails if it shows anything that a drawing doesn't
// have.
pub fn Person.drawing(self, plan: Int) -> List<SentBed> {
  reply = @api.get("/plans/{plan}/drawing")
  expect reply.status() == 200
  json.decode_strict<SentDrawing>(reply.body).beds
}

pub fn Person.assign(self, plan: Int, installer: Person) -> Reply {
  @api.put("/plans/{plan}/installer", json.object().put("installer_id", installer.id).finish())
}

pub fn Person.exclude(self, plant_ids: [Int] = [], traits: [Trait] = []) -> Reply {
  @api.put("/exclusions", json.object().put("plant_ids", plant_ids).put("traits", traits).finish())
}

pub fn substituting(plant_id: Int, substitute_ids: [Int], only: List<Int>? = none) -> Text {
  body = json.object().put("plant_id", plant_id).put("substitute_ids", substitute_ids)
  if only is some(ids) { body.put("plan_ids", ids).finish() } else { body.finish() }
}

pub fn Person.substitute(
  self,
  plant_id: Int,
  substitute_ids: [Int],
  only: List<Int>? = none,
) -> Reply {
  @api.post("/substitutions", substituting(plant_id, substitute_ids, only))
}

pub fn swapping(name: Str, plant_id: Int, substitute_id: Int) -> Text {
  json.object()
    .put("bed", name)
    .put("plant_id", plant_id)
    .put("substitute_id", substitute_id)
    .finish()
}

pub fn Person.swap(self, plan: Int, name: Str, plant_id: Int, substitute_id: Int) -> Reply {
  @api.post("/plans/{plan}/swap", swapping(name, plant_id, substitute_id))
}

pub fn Person.changes(self, revision: Int) -> Reply { @api.get("/revisions/{revision}/changes") }

pub fn Person.decide(self, verb: Str, revision: Int) -> Reply {
  @api.post("/revisions/{revision}/{verb}", "")
}

pub fn naming(beds: [Str]) -> Text { json.object().put("beds", beds).finish() }

pub fn Person.decide_beds(self, verb: Str, revision: Int, beds: [Str]) -> Reply {
  @api.post("/revisions/{revision}/beds/{verb}", naming(beds))
}

// ## Reading replies

fn describe_patches(patches: json.Node) -> Text {
  patches.items()
    .map(patch => "{patch.at("count").int()} {patch.at("plant_name").text()}")
    .join(", ")
}

// Describes a plan's "approved" or "proposed" beds, as in "16 Box, 4 Holly; 7 Yew".
pub fn Person.planting(self, plan: Int, which: Str) -> Text {
  shown = json.parse(@plan(plan).json_at("{which}.beds"))
  shown.root().items().map(one => describe_patches(one.at("patches"))).join("; ")
}

pub fn Person.plant_list(self, plan: Int) -> Text {
  lines = json.decode<List<plant_list.Line>>(@api.get("/plans/{plan}/plant-list").json_at("plants"))
  lines.map(line => "{line.count} {line.plant_name}").join(", ")
}

// Describes what's removed and added, as in "Front: 16 Box to 7 Holly; Back: 36 Box to 15 Holly".
pub fn Person.changed_beds(self, revision: Int) -> Text {
  shown = json.parse(@changes(revision).body)
  beds = shown.at("beds").items().map(one => {
    (removed, added) = (describe_patches(one.at("removed")), describe_patches(one.at("added")))
    "{one.at("name").text()}: {removed} to {added}"
  })

  beds.join("; ")
}

// Describes the totals that differ, as in "Box 52 to 0, Holly 0 to 22".
pub fn Person.changed_plants(self, revision: Int) -> Text {
  shown = json.parse(@changes(revision).body)
  shown.at("plants")
    .items()
    .map(one => "{one.at("plant_name").text()} {one.at("before").int()} to {one.at("after").int()}")
    .join(", ")
}

fn describe_conflicts(items: Str) -> Text {
  json.decode<List<Conflict>>(items)
    .map(found => "{found.bed}: {Int(found.plant_id)} is {found.reason}")
    .join(", ")
}

// Describes why a revision can't be accepted, as in "Front: 3 is excluded_trait".
pub fn Person.conflicts(self, revision: Int) -> Text {
  describe_conflicts(@api.get("/revisions/{revision}/conflicts").json_at("items"))
}

// Returns the id of the proposal that a substitution reported for its first plan.
pub fn proposal_of(report: Reply) -> Int { report.int_at("plans.0.revision_id") }

// Describes the conflicts that a substitution reported for its first plan.
pub fn conflicts_of(report: Reply) -> Text {
  describe_conflicts(report.json_at("plans.0.conflicts"))
}

// ## A practice

// A designer, her client and some shrubs. Box is the one that the nursery drops.
pub data Practice {
  dana: Person,
  cleo: Person,
  box: Int,
  lavender: Int,
  yew: Int,
  holly: Int,
  sage: Int,
}

// 4 m² takes 16 Box, 25 Lavender, 12 Yew, 7 Holly or 20 Sage. All suit loam in sun or part shade,
// and all but Lavender suit clay and full shade too.
pub fn practice() -> Practice {
  dana = add_person("dana", :designer)
  Practice {
    cleo: add_person("cleo", :client),
    box: dana.add_plant(plant_json("Box", 50)),
    lavender: dana.add_plant(plant_json("Lavender", 40, [:full_sun, :part_shade], [:loam])),
    yew: dana.add_plant(plant_json("Yew", 60, traits: [:toxic])),
    holly: dana.add_plant(plant_json("Holly", 80, traits: [:thorny])),
    sage: dana.add_plant(plant_json("Sage", 45)),
    dana,
  }
}

// The shrubs that generated inputs choose from. They're few, so that steps often name the same one.
pub table Shrub | title: Str {
  box           | "Box"
  lavender      | "Lavender"
  yew           | "Yew"
  holly         | "Holly"
}

pub fn Practice.id(self, shrub: Shrub) -> Int { [@box, @lavender, @yew, @holly][Int(shrub)] }

// Returns the id of a new plan for Cleo.
pub fn Practice.draft(self, beds: [SentBed]) -> Int { @dana.send_plan(@cleo, beds).int_at("id") }

// Returns the id of a new plan that Cleo has approved.
pub fn Practice.approved(self, beds: [SentBed]) -> Int {
  plan = @draft(beds)
  expect @cleo.decide("accept", @proposal(plan)).status() == 204
  plan
}

pub fn Practice.new_plan(self, beds: [SentBed], is_approved: Bool) -> Int {
  if is_approved { @approved(beds) } else { @draft(beds) }
}

pub fn Practice.three_drawn_beds(self) -> List<SentBed> {
  [
    bed("Front", [(@box, 4.0), (@lavender, 2.0)]),
    bed("Back", [(@box, 9.0)], :part_shade),
    bed("Side", [(@lavender, 3.0)]),
  ]
}

// Returns the id of a new plan whose list has 52 Box and 32 Lavender.
pub fn Practice.three_beds(self, is_approved: Bool = true) -> Int {
  @new_plan(@three_drawn_beds(), is_approved)
}

pub fn Practice.proposal(self, plan: Int) -> Int { @cleo.plan(plan).int_at("proposed.id") }

// Makes a substitution that reaches one of Dana's plans, and returns the id of its proposal.
pub fn Practice.propose(
  self,
  plant_id: Int,
  substitute_ids: [Int],
  only: List<Int>? = none,
) -> Int {
  proposal_of(@dana.substitute(plant_id, substitute_ids, only))
}

// Returns who may accept, reject or withdraw.
pub fn Practice.who_may(self, verb: Str) -> Person {
  if verb == "withdraw" { @dana } else { @cleo }
}

pub fn Practice.make_unavailable(self, plant_id: Int) {
  expect @dana.api.patch("/plants/{plant_id}", `{"is_available":false}`).status() == 204
}

// Makes a plant stop suiting Cleo's beds of sunny loam.
pub fn Practice.rule_out(self, plant_id: Int, reason: choice.Objection) {
  path = "/plants/{plant_id}"
  _ = @cleo.exclude(traits: [:allergenic])
  _ = match reason {
    :unavailable => @dana.api.patch(path, `{"is_available":false}`)
    :wrong_light => @dana.api.patch(path, `{"lights":["full_shade"]}`)
    :wrong_soil => @dana.api.patch(path, `{"soils":["chalk"]}`)
    :excluded_plant => @cleo.exclude([plant_id])
    :excluded_trait => @dana.api.patch(path, `{"traits":["allergenic"]}`)
  }
}

// Gives Dana so many plans with Box, on so slow a database, that replacing it takes several
// seconds.
pub fn Practice.make_substitution_long(self) {
  for _ in 0..20 { _ = @draft([bed("Front", [(@box, 4.0)])]) }
  set_peer("sql", :slow(50ms))
}

// ## Every change to a plan, and every write

// What can be done to a plan whose open proposal has Yew in place of Box.
pub type Act =
  | accept
  | reject
  | withdraw
  | accept_front
  | reject_front
  | withdraw_back
  | redraw
  | replace_box
  | replace_yew
  | replace_lavender
  | swap_front
  | swap_back

// Returns the ids of such a plan and its proposal.
pub fn Practice.waiting(self, is_approved: Bool) -> (Int, Int) {
  beds = [bed("Front", [(@box, 4.0), (@lavender, 2.0)]), bed("Back", [(@box, 1.0)])]
  plan = @new_plan(beds, is_approved)
  (plan, @propose(@box, [@yew], only: [plan]))
}

pub fn Practice.act(self, act: Act, plan: Int, proposal: Int) -> Int {
  reply = match act {
    :accept | :reject => @cleo.decide(act.name, proposal)
    :withdraw => @dana.decide(act.name, proposal)
    :accept_front => @cleo.decide_beds("accept", proposal, ["Front"])
    :reject_front => @cleo.decide_beds("reject", proposal, ["Front"])
    :withdraw_back => @dana.decide_beds("withdraw", proposal, ["Back"])
    :redraw => @dana.redraw(plan, [bed("Front", [(@yew, 6.0)])])
    :replace_box => @dana.substitute(@box, [@yew, @holly], only: [plan])
    :replace_yew => @dana.substitute(@yew, [@holly], only: [plan])
    :replace_lavender => @dana.substitute(@lavender, [@holly], only: [plan])
    :swap_front => @dana.swap(plan, "Front", @yew, @holly)
    :swap_back => @dana.swap(plan, "Back", @yew, @holly)
  }

  reply.status()
}

// Returns a request that works for each route that writes, on plans of its own that have no Box.
pub fn Practice.every_write(self, installer: Person) -> List<Call> {
  beds = [bed("Front", [(@lavender, 4.0)])]
  plan = @draft(beds)
  (accepted, rejected, withdrawn) =
    (@proposal(@draft(beds)), @proposal(@draft(beds)), @proposal(@draft(beds)))
  new_plan = json.object().put("name", "Park").put("client_id", @cleo.id).put("beds", beds).finish()
  assignment = json.object().put("installer_id", installer.id).finish()
  [
    admin().new_request("POST", "/accounts", `{"name":"carl","role":"client"}`),
    admin().new_request("POST", "/accounts/{installer.id}/token", ""),
    @dana.api.new_request("POST", "/plants", plant_json("Rose", 50)),
    @dana.api.new_request("PATCH", "/plants/{@holly}", `{"spacing_cm":90}`),
    @dana.api.new_request("POST", "/plans", new_plan),
    @dana.api.new_request("PUT", "/plans/{plan}/beds", redrawing(beds)),
    @dana.api.new_request("POST", "/substitutions", substituting(@lavender, [@holly], only: [
      plan,
    ])),
    @one_swap(),
    @dana.api.new_request("PUT", "/plans/{plan}/installer", assignment),
    @dana.api.new_request("DELETE", "/plans/{plan}/installer", ""),
    @dana.api.new_request("POST", "/revisions/{withdrawn}/withdraw", ""),
    @cleo.api.new_request("POST", "/revisions/{accepted}/accept", ""),
    @cleo.api.new_request("POST", "/revisions/{rejected}/reject", ""),
    @bed_decision("accept"),
    @bed_decision("reject"),
    @bed_decision("withdraw"),
    @cleo.api.new_request("PUT", "/exclusions", `{"plant_ids":[],"traits":["invasive"]}`),
  ]
}

// Returns a request that decides on one of two changed beds, in a plan of its own.
fn Practice.bed_decision(self, verb: Str) -> Call {
  plan = @approved([bed("Front", [(@lavender, 4.0)]), bed("Back", [(@lavender, 4.0)])])
  proposal = @propose(@lavender, [@holly], only: [plan])
  @who_may(verb).api.new_request("POST", "/revisions/{proposal}/beds/{verb}", naming(["Front"]))
}

// Returns a request that swaps a plant, in a plan of its own.
fn Practice.one_swap(self) -> Call {
  plan = @approved([bed("Front", [(@lavender, 4.0)])])
  @dana.api.new_request("POST", "/plans/{plan}/swap", swapping("Front", @lavender, @holly))
}

// ## The database, behind the server's back

// Sends a statement as another program would, and returns whether it was saved.
pub fn is_saved(statement: sql.Statement) -> Bool {
  with db.Pool = db.new_pool(), Db = test_db.of_scene() {
    db.transaction(tx => tx.execute(statement)) catch _ { return false }
  }

  true
}

pub fn all_statuses() -> List<Text> {
  test_db.rows("select status from revision order by id").map(row => row[0] else "")
}

// Returns the status and the beds of each of a plan's revisions.
pub fn history(plan: Int) -> List<List<Text?>> {
  test_db.rows("select plan_id, status, layout from revision order by id")
    .filter(row => row[0] == "{plan}")
    .map(row => copy row[1..])
}

// Another program keeps writes waiting for this long, as a large substitution may.
pub fn hold_up_writes(time: Duration, only_revisions: Bool = false) {
  set_peer("sql", :slow(20ms))  // so that its statements take some time
  with db.Pool = db.new_pool(), Db = test_db.of_scene() {
    db.transaction(tx => {
      tx.execute("lock table revision in exclusive mode")
      if not only_revisions {
        tx.execute("lock table account, plant, plan, exclusions in exclusive mode")
      }

      until = Clock.monotonic() + time
      while Clock.monotonic() < until { _ = tx.one<Int>("select 1") }
    })
  }
}
