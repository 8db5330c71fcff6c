// The routes for drawing plans and looking at them.
import error
import json { Json }
import sql { Row }
import unicode
import server/db { Page, Tx }
import server/http { Created }
import server/owned
import server/row
import server/verbs { Verbs }
import ./access { Designer, Plans, Reviser, User }
import ./accounts
import ./bed { Area, Bed, Patch }
import ./catalog
import ./names { Name }
import ./plant { Light, PlantId, Soil }
import ./revisions { Revision }

pub fn add_routes(edit router: http.Router<Text>) {
  router.with(http.Options { max_body: 256 << 10 }, drawings => {
    drawings.change("POST /plans", add_plan)
    drawings.change("PUT /plans/:id/beds", redraw)
  })

  router.read("GET /plans", list_plans)
  router.query("GET /plans/:id", show_plan)
  router.query("GET /plans/:id/drawing", show_drawing)
}

pub data Plan is Json, Row {
  id: Int,
  name: Text,
  designer_id: Int,
  client_id: Int,
  installer_id: Int?,
}

// Fails with 404 unless the user is one of the plan's people.
pub fn find(edit tx: Tx, user: User, id: Int) -> Plan {
  error.found(tx.find<Plan>(access.plans_seen_by(user), id))
}

// A handler calls one of these before it reads a plan's revisions. Otherwise someone else's plan
// would look like one with no revisions, and wouldn't get 404.
pub fn check_visible(edit tx: Tx, user: User, id: Int) { _ = find(edit tx, user, id) }

pub fn check_own(edit tx: Tx, designer: Designer, id: Int) {
  _ = error.found(tx.find<Plan>(access.plans_by(designer), id))
}

// ## Drawing

const max_beds = 100
const max_patches = 1_000

data DrawnPatch is Json { plant_id: PlantId, area_m2: Area }
data DrawnBed is Json { name: Name, light: Light, soil: Soil, patches: List<DrawnPatch> }
type Drawing = List<DrawnBed> where 1 <= it.size <= max_beds

// Checks a drawing, and counts its plants.
fn beds_of(edit tx: Tx, drawing: Drawing) -> List<Bed> {
  if Set.of(drawing.map(drawn => unicode.name_key(drawn.name))).size < drawing.size {
    fail error.bad_request("Two beds have the same name.", code: "duplicate_bed")
  }

  plant_ids = drawing.flat_map(drawn => drawn.patches.map(patch => patch.plant_id))
  if plant_ids.size > max_patches {
    fail error.bad_request("A plan has at most {max_patches} patches.", code: "too_many_patches")
  }

  plants = catalog.look_up(edit tx, plant_ids)
  drawing.map(drawn => {
    patches = drawn.patches.map(patch => Patch(plants.get(patch.plant_id), patch.area_m2))
    Bed.new(drawn.name, drawn.light, drawn.soil, patches) else fail error.bad_request(
      "A bed's patches add up to too large an area.",
      code: "bed_too_large",
    )
  })
}

data NewPlan is Json { name: Name, client_id: Int, beds: Drawing }
data Drawn is Json { id: Int, revision_id: Int }

fn add_plan(reviser: Reviser, edit tx: Tx, new: NewPlan) -> Created<Drawn> {
  accounts.check_role(edit tx, reviser.designer, new.client_id, :client)
  beds = beds_of(edit tx, new.beds)
  id = insert_plan(edit tx, reviser.designer, new)
  Created(Drawn { id, revision_id: revisions.propose(edit tx, reviser, id, beds) })
}

fn insert_plan(edit tx: Tx, designer: Designer, new: NewPlan) -> Int {
  row.required(tx.execute_one<Int>("""
    insert into {access.plans_by(designer)} (name, designer_id, client_id)
    values ({new.name}, {designer.id}, {new.client_id})
    returning id
    """))
}

data WholeDrawing is Json { beds: Drawing }

// Once a plan is approved only substitutions and swaps revise it, so its beds keep their areas.
fn redraw(reviser: Reviser, edit tx: Tx, id: Int, new: WholeDrawing) -> Drawn {
  check_own(edit tx, reviser.designer, id)
  own = access.revisions_seen_by(reviser.designer.user())
  if revisions.current(edit tx, own, id, :approved) is not none {
    fail error.conflict("An approved plan can't be redrawn.", code: "already_approved")
  }

  beds = beds_of(edit tx, new.beds)
  Drawn { id, revision_id: revisions.propose(edit tx, reviser, id, beds) }
}

// The reply can be sent to `redraw` as it is.
fn show_drawing(designer: Designer, edit tx: Tx, id: Int) -> WholeDrawing {
  check_own(edit tx, designer, id)
  WholeDrawing { beds: revisions.last_drawing(edit tx, designer, id).beds.map(as_drawn) }
}

fn as_drawn(saved: Bed) -> DrawnBed {
  patches = saved.patches.map(one => DrawnPatch { plant_id: one.plant_id, area_m2: one.area_m2 })
  DrawnBed { name: saved.name, light: saved.light, soil: saved.soil, patches }
}

// ## Looking

// The user's plans that have this plant in their open proposal or their base. A drawing only counts
// while there's a proposal that the user can see.
pub fn using(user: User, plant_id: PlantId) -> sql.Rows<Plans> {
  seen = access.revisions_seen_by(user)
  access.plans_seen_by(user).where("""
    exists (
      select 1 from {seen}
      where revision.plan_id = plan.id
        and revision.status in ('proposed', 'approved')
        and {plant_id} = any(revision.plant_ids || (
          select base.plant_ids from {revisions.bases(seen)} base
          where base.plan_id = plan.id order by base.id desc limit 1)))
    """)
}

// The user's plans whose open proposal has a patch that replaces this plant. That patch may be
// approved already.
pub fn replacing(user: User, name: Name) -> sql.Rows<Plans> {
  access.plans_seen_by(user).where("""
    (select jsonb_path_exists(
        revision.layout,
        '$.beds[*].patches[*].replaces[*] ? (@ == $name)',
        jsonb_build_object('name', {name}::text))
      from {access.revisions_seen_by(user)}
      where revision.plan_id = plan.id and revision.status = 'proposed' and not revision.is_drawing)
    """)
}

data Filter is http.Query { plant_id: Int? = none }

fn list_plans(user: User, filter: Filter, paging: owned.Wanted<100>) -> Page<Plan> {
  rows = if filter.plant_id is some(id) {
    using(user, PlantId(id))
  } else {
    access.plans_seen_by(user)
  }

  db.page<Plan>(rows, "id", paging.page())
}

data PlanView { plan: Plan, approved: Revision?, proposed: Revision? }
PlanView is Json { writes_null = true }

fn show_plan(user: User, edit tx: Tx, id: Int) -> PlanView {
  plan = find(edit tx, user, id)
  visible = access.revisions_seen_by(user)
  approved = revisions.current(edit tx, visible, id, :approved)
  proposed = revisions.current(edit tx, visible, id, :proposed)
  PlanView { plan, approved, proposed }
}
