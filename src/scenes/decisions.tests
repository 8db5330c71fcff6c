// Deciding on a whole proposal.
import keys
import sql
import server/db { Schema }
import server/scenarios
import server/test_db
import ../database
import ./helpers {
  add_person, admin, all_statuses, bed, is_saved, practice, secrets, sign_in, with_saved_data,
  with_server,
}

with scenarios
with Keys, keys.KeyChecks = secrets()

test "only a plan's own client accepts or rejects it" {
  with_server(() => {
    the = practice()
    plan = the.draft([bed("Front", [(the.box, 4.0)])])
    proposal = the.proposal(plan)
    for verb in ["accept", "reject"] {
      expect the.dana.decide(verb, proposal).status() == 403
      expect admin().post("/revisions/{proposal}/{verb}", "").status() == 403
      expect add_person("carl", :client).decide(verb, proposal).status() == 404
    }

    expect add_person("drew", :designer).decide("withdraw", proposal).status() == 404
    expect the.cleo.decide("accept", proposal).status() == 204
    expect the.dana.plan(plan).int_at("approved.id") == proposal
    expect the.dana.plan(plan).json_at("proposed") == "null"
  })
}

test "an approved plan changes only when its client accepts the revision" {
  with_server(() => {
    the = practice()
    plan = the.approved([bed("Front", [(the.box, 4.0)])])
    before = the.cleo.plan(plan).json_at("approved")
    _ = the.dana.api.patch("/plants/{the.box}", `{"spacing_cm":10,"is_available":false}`)
    for (person, verb) in [(the.cleo, "reject"), (the.dana, "withdraw"), (the.cleo, "accept")] {
      _ = the.dana.substitute(the.box, [the.yew])
      expect the.cleo.plan(plan).json_at("approved") == before
      expect person.decide(verb, the.proposal(plan)).status() == 204
    }

    expect the.cleo.planting(plan, "approved") == "12 Yew"
  })
}

test "whatever fails, an acceptance leaves its plan with one approved revision" {
  set_time_limit(5m)
  with_server(() => {
    the = practice()
    plan = the.approved([bed("Front", [(the.box, 4.0)])])
    proposal = the.propose(the.box, [the.yew])
    cleo = the.cleo.with_key()
    reply = simulate(() => cleo.decide("accept", proposal))
    statuses = all_statuses()
    if statuses != ["retired", "approved"] {
      expect statuses == ["approved", "proposed"]
      expect reply.end is not :status(204)
    }

    expect cleo.decide("accept", proposal).status() == 204
    expect the.cleo.planting(plan, "approved") == "12 Yew"
  })
}

// ## The drawing that comes back

test "withdrawing a substitution brings the drawing back, as a new proposal" {
  with_server(() => {
    the = practice()
    plan = the.draft([bed("Front", [(the.box, 4.0), (the.lavender, 2.0)])])
    drawn = the.proposal(plan)
    substituted = the.propose(the.box, [the.holly])
    expect the.dana.decide("withdraw", substituted).status() == 204

    expect the.cleo.plan(plan).json_at("approved") == "null"
    expect the.cleo.plan(plan).json_at("proposed") != "null"
    expect the.cleo.planting(plan, "proposed") == "16 Box, 13 Lavender"
    for closed in [drawn, substituted] { expect the.cleo.decide("accept", closed).status() == 409 }
    expect the.cleo.decide("accept", the.proposal(plan)).status() == 204
    expect the.cleo.plant_list(plan) == "16 Box, 13 Lavender"
  })
}

test "rejecting substitutions brings back the last drawing as it was, and that can be rejected" {
  with_server(() => {
    the = practice()
    plan = the.draft([bed("Front", [(the.box, 4.0), (the.lavender, 2.0)])])
    beds = [bed("Front", [(the.box, 9.0), (the.lavender, 2.0)])]
    _ = the.dana.redraw(plan, beds)
    _ = the.dana.substitute(the.box, [the.holly])
    _ = the.dana.substitute(the.lavender, [the.sage])
    _ = the.dana.api.patch("/plants/{the.box}", `{"spacing_cm":30}`)
    expect the.cleo.decide("reject", the.proposal(plan)).status() == 204

    expect the.cleo.plan(plan).json_at("proposed") != "null"
    expect the.cleo.planting(plan, "proposed") == "36 Box, 13 Lavender"
    expect the.cleo.plan(plan).int_at("proposed.beds.0.patches.0.spacing_cm") == 50
    expect the.cleo.decide("reject", the.proposal(plan)).status() == 204
    expect the.cleo.plan(plan).json_at("proposed") == "null"
  })
}

test "whatever fails, a rejection and its drawing's return are saved together, and only once" {
  set_time_limit(5m)
  with_server(() => {
    the = practice()
    (plan, proposal) = the.waiting(false)
    cleo = the.cleo.with_key()
    _ = simulate(() => cleo.decide("reject", proposal))
    expect all_statuses() is ["superseded", "proposed"] | ["superseded", "rejected", "proposed"]

    expect cleo.decide("reject", proposal).status() == 204
    expect all_statuses() == ["superseded", "rejected", "proposed"]
    expect the.cleo.planting(plan, "proposed") == "16 Box, 13 Lavender; 4 Box"
  })
}

test "a drawing that an earlier build saved comes back too" {
  waiting: Sql = """
    insert into account (name, role) values ('dana', 'designer'), ('cleo', 'client');
    insert into plan (name, designer_id, client_id) values ('Garden', 2, 3);
    insert into revision (plan_id, status, plant_ids, layout) values (1, 'proposed', array[1],
      '\{"beds": [\{"name": "Front", "light": "full_sun", "soil": "loam", "patches": [\{"plant_id": 1,
        "plant_name": "Box", "area_m2": 4.00, "spacing_cm": 50, "count": 16, "replaces": []}]}]}');
    update revision set status = 'superseded';
    insert into revision (plan_id, status, plant_ids, layout) values (1, 'proposed', array[2],
      '\{"beds": [\{"name": "Front", "light": "full_sun", "soil": "loam", "patches": [\{"plant_id": 2,
        "plant_name": "Holly", "area_m2": 4.00, "spacing_cm": 80, "count": 7, "replaces": ["Box"]}]}]}')
    """
  with_saved_data(waiting, database.Migrations.steps[..17], () => {
    (dana, cleo) = (sign_in("dana", 2), sign_in("cleo", 3))
    expect dana.drawing(1) == [bed("Front", [(1, 4.0)])]
    expect cleo.decide("reject", 2).status() == 204
    expect cleo.planting(1, "proposed") == "16 Box"
  })
}

// ## What the database refuses, whoever asks

test "the database refuses to change an approved plan without its client" {
  with_server(() => {
    the = practice()
    plan = the.approved([bed("Front", [(the.box, 4.0)])])
    _ = the.draft([bed("Back", [(the.box, 4.0)])])
    before = the.cleo.plan(plan).body
    expect not is_saved("update revision set layout = '[]' where status = 'approved'")
    expect not is_saved("update revision set layout = '[]' where status = 'proposed'")
    expect not is_saved("update revision set status = 'retired' where status = 'approved'")
    expect not is_saved("update revision set status = 'withdrawn' where status = 'approved'")
    expect not is_saved("delete from revision where status = 'approved'")
    expect not is_saved("""
      insert into revision (plan_id, status, layout, plant_ids)
      select plan_id, 'approved', layout, plant_ids from revision where status = 'proposed'
      """)
    expect the.cleo.plan(plan).body == before

    for person in [the.dana, the.cleo] {
      expect (person.id == the.cleo.id) == is_saved("""
        update revision set status = 'approved', accepted_by = {person.id} where status = 'proposed'
        """)
    }
  })
}

test "the database refuses to hand a plan to someone else, who could then approve it" {
  with_server(() => {
    (the, drew) = (practice(), add_person("drew", :designer))
    _ = the.approved([bed("Front", [(the.box, 4.0)])])
    expect not is_saved("update plan set client_id = designer_id")
    expect not is_saved("update plan set designer_id = {drew.id}")
    expect not is_saved("""
      with gone as (delete from plan returning *)
      insert into plan (id, name, designer_id, client_id)
      select id, name, designer_id, designer_id from gone
      """)
    expect is_saved("update plan set name = 'Orchard'")
  })
}

type PlanTakenOut {}

test "however a plan's row is taken out and another put in, its revisions keep their client" {
  with_server(() => {
    (the, carl) = (practice(), add_person("carl", :client))
    _ = the.approved([bed("Front", [(the.box, 4.0)])])
    expect is_saved("""
      insert into plan (id, name, designer_id, client_id)
      values (2, 'Spare', {the.dana.id}, {carl.id})
      """)
    out: sql.Fragment<PlanTakenOut> = match each(0..2) {
      0 => "update plan set id = 3 where id = 1"
      else => "delete from plan where id = 1"
    }

    _ = if each(false, true) {
      is_saved(
        "with gone as ({out} returning id) update plan set id = 1 from gone where plan.id = 2"
      )
    } else {
      is_saved("""
        with gone as ({out} returning id)
        insert into plan (id, name, designer_id, client_id)
        select 1, 'Copy', {the.dana.id}, {carl.id} from gone
        """)
    }

    expect test_db.rows("select client_id from revision join plan on plan.id = plan_id")
      == [[some("{the.cleo.id}")]]
  })
}

test "the database refuses to revive a revision, or to approve two of a plan's at once" {
  with_server(() => {
    the = practice()
    plan = the.approved([bed("Front", [(the.box, 4.0)])])
    for (person, verb) in [(the.cleo, "reject"), (the.dana, "withdraw"), (the.cleo, "accept")] {
      _ = the.dana.substitute(the.box, [the.yew])
      _ = person.decide(verb, the.proposal(plan))
    }

    _ = the.dana.substitute(the.yew, [the.holly])
    _ = the.dana.substitute(the.holly, [the.box])
    expect not is_saved("""
      update revision set status = 'approved', accepted_by = {the.cleo.id} where status = 'proposed'
      """)

    _ = the.cleo.decide("accept", the.proposal(plan))
    for ended in ["rejected", "withdrawn", "superseded", "retired"] {
      expect not is_saved("""
        update revision set status = 'proposed'
        where id = (select min(id) from revision where status = {ended})
        """)
    }
  })
}

test "the database refuses to turn down a substitution unless a drawing comes back" {
  with_server(() => {
    _ = practice().waiting(false)

    // Revision 1 is the drawing, 2 is the substitution, and there's no 0.
    ending = each("rejected", "withdrawn")
    for copied in [0, 2, 1] {
      expect (copied == 1) == is_saved("""
        with closed as (update revision set status = {ending} where id = 2 returning plan_id)
        insert into revision (plan_id, status, layout, plant_ids)
        select closed.plan_id, 'proposed', layout, plant_ids from closed, revision
        where revision.id = {copied}
        """)
    }
  })
}
