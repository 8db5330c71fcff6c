// A revision is one version of all of a plan's beds. They're never edited: a change to a plan is a
// new revision, which waits for the client.
import json { Json }
import sql { Row }
import server/db { Tx }
import server/row
import ./access { Designer, Reviser, Revisions }
import ./bed { Bed }

// A plan has at most one revision that's proposed, and one that's approved.
pub type Status =
  | proposed
  | approved
  | rejected
  | withdrawn
  | superseded  // A later proposal took its place, or only some of its beds were decided on.
  | retired     // It was approved, until the client accepted a later one.

pub Status is Json
pub Status is Row

pub data Layout { beds: List<Bed> }
pub Layout is Json { is_saved = true }

pub data Revision is Json {
  id: Int,
  plan_id: Int,
  status: Status,
  created_at: Moment,
  accepted_at: Moment?,
  beds: List<Bed>,
}

data Stored is Row {
  id: Int,
  plan_id: Int,
  status: Status,
  created_at: Moment,
  accepted_at: Moment?,
  layout: json.AsText<Layout>,
}

fn Stored.revision(take self) -> Revision {
  Revision {
    id: @id,
    plan_id: @plan_id,
    status: @status,
    created_at: @created_at,
    accepted_at: @accepted_at,
    beds: @layout.value.beds,
  }
}

pub fn find(edit tx: Tx, rows: sql.Rows<Revisions>, id: Int) -> Revision? {
  stored = try tx.find<Stored>(rows, id)
  stored.revision()
}

// Returns the plan's approved or proposed revision.
pub fn current(edit tx: Tx, rows: sql.Rows<Revisions>, plan_id: Int, status: Status) -> Revision? {
  stored =
    try tx.one<Stored>("select * from {rows} where plan_id = {plan_id} and status = {status}")
  stored.revision()
}

pub fn current_id(edit tx: Tx, rows: sql.Rows<Revisions>, plan_id: Int, status: Status) -> Int? {
  tx.one<Int>("select id from {rows} where plan_id = {plan_id} and status = {status}")
}

// A designer's change starts from the plan's open proposal, if it has one, so that the client has a
// single revision to decide on, with every change in it. There's none if the drawing was turned
// down.
pub fn latest(edit tx: Tx, designer: Designer, plan_id: Int) -> Revision? {
  claim if succeeds {
    (result is not none and current(plan_id: plan_id, status: :proposed) returned result)
      or (current(plan_id: plan_id, status: :proposed) returned none
        and current(plan_id: plan_id, status: :approved) returned result)
  }

  own = access.revisions_seen_by(designer.user())
  current(edit tx, own, plan_id, :proposed) else current(edit tx, own, plan_id, :approved)
}

// A plan's base is what its waiting substitutions and swaps were made on: its approved revision, or
// else its last drawing. An approved plan can't be redrawn, so that's the plan's newest of these
// rows.
pub fn bases(rows: sql.Rows<Revisions>) -> sql.Rows<Revisions> {
  rows.where("status = 'approved' or is_drawing")
}

pub fn base(edit tx: Tx, rows: sql.Rows<Revisions>, plan_id: Int) -> Revision {
  newest(edit tx, bases(rows), plan_id)
}

// Returns the drawing that the designer last sent, or a copy of it that was proposed again.
pub fn last_drawing(edit tx: Tx, designer: Designer, plan_id: Int) -> Revision {
  newest(edit tx, access.revisions_seen_by(designer.user()).where("is_drawing"), plan_id)
}

// `rows` has to have the plan's drawings.
fn newest(edit tx: Tx, rows: sql.Rows<Revisions>, plan_id: Int) -> Revision {
  stored = tx.one<Stored>("select * from {rows} where plan_id = {plan_id} order by id desc limit 1")
    else panic("a plan starts with a drawing, and no revision is deleted")
  stored.revision()
}

// Makes `beds` the plan's proposal, in place of any that it has, and returns the new revision's id.
pub fn propose(edit tx: Tx, reviser: Reviser, plan_id: Int, take beds: List<Bed>) -> Int {
  replace_proposal(edit tx, access.proposals_by(reviser), plan_id, beds, created_at: none)
}

// Does the same for `beds` that are each either `whole`'s or its base's. The part keeps the time of
// the whole, or an installer could tell from it that other beds were left waiting.
pub fn propose_part(
  edit tx: Tx,
  proposals: sql.Writable<Revisions, sql.Everyone>,
  whole: Revision,
  beds: List<Bed>,
) -> Revision {
  claim if succeeds {
    result.beds == beds
      and result.plan_id == whole.plan_id
      and replace_proposal(plan_id: whole.plan_id, beds: beds) returned result.id
  }

  id = replace_proposal(edit tx, proposals, whole.plan_id, beds, whole.created_at)
  Revision { ..whole, id, beds }
}

fn replace_proposal(
  edit tx: Tx,
  proposals: sql.Writable<Revisions, sql.Everyone>,
  plan_id: Int,
  take beds: List<Bed>,
  created_at: Moment?,
) -> Int {
  plant_ids = Set.of(beds.flat_map(one => one.patches.map(patch => patch.plant_id)))
  layout = json.AsText(Layout { beds })
  tx.execute("update {proposals} set status = 'superseded' where plan_id = {plan_id}")
  row.required(tx.execute_one<Int>("""
    insert into {proposals} (plan_id, status, layout, plant_ids, created_at)
    values ({plan_id}, 'proposed', {layout}, {plant_ids}::bigint[], coalesce({created_at}, now()))
    returning id
    """))
}

// Makes a copy of `closed`, one of `rows`, the proposal of its plan, which mustn't have one.
pub fn propose_again(
  edit tx: Tx,
  proposals: sql.Writable<Revisions, sql.Everyone>,
  rows: sql.Rows<Revisions>,
  closed: Revision,
) {
  tx.must_change("""
    insert into {proposals} (plan_id, status, layout, plant_ids)
    select plan_id, 'proposed', layout, plant_ids from {rows} where id = {closed.id}
    """)
}
