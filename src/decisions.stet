// The routes that end a proposal. Each names a revision and not a plan, so a client can't accept
// something that took the place of what they were looking at.
import error
import json { Json }
import sql
import server/db { Tx }
import server/http
import server/verbs { Verbs }
import ./access { Decider, Reviser, Revisions, User }
import ./changes { Changes }
import ./conflicts
import ./recheck { Conflict }
import ./revisions { Revision }

pub fn add_routes(edit router: http.Router<Text>) {
  router.query("GET /revisions/:id/conflicts", list_conflicts)
  router.query("GET /revisions/:id/changes", show_changes)
  router.change("POST /revisions/:id/accept", accept)
  router.change("POST /revisions/:id/reject", reject)
  router.change("POST /revisions/:id/withdraw", withdraw)
}

fn open_proposal(edit tx: Tx, user: User, id: Int) -> Revision {
  revision = error.found(revisions.find(edit tx, access.revisions_seen_by(user), id))
  if revision.status != :proposed {
    fail error.conflict("That revision is {revision.status}.", code: "not_proposed")
  }

  revision
}

data Conflicts is Json { items: List<Conflict> }

fn list_conflicts(user: User, edit tx: Tx, id: Int) -> Conflicts {
  proposal = open_proposal(edit tx, user, id)
  Conflicts { items: conflicts.find(edit tx, user, proposal) }
}

fn base_of(edit tx: Tx, user: User, proposal: Revision) -> Revision {
  revisions.base(edit tx, access.revisions_seen_by(user), proposal.plan_id)
}

fn show_changes(user: User, edit tx: Tx, id: Int) -> Changes {
  proposal = open_proposal(edit tx, user, id)
  changes.of(base_of(edit tx, user, proposal).beds, proposal.beds)
}

fn accept(decider: Decider, edit tx: Tx, id: Int) {
  user = decider.client.user()
  proposal = open_proposal(edit tx, user, id)
  if not conflicts.find(edit tx, user, proposal).is_empty() {
    fail error.conflict(
      "A substitute no longer suits. See /revisions/{id}/conflicts.",
      code: "unsuitable_substitute",
    )
  }

  approve(edit tx, decider, proposal)
}

fn approve(edit tx: Tx, decider: Decider, proposal: Revision) {
  own = access.revisions_to_decide(decider)
  tx.execute("""
    update {own} set status = 'retired' where plan_id = {proposal.plan_id} and status = 'approved'
    """)
  tx.must_change("""
    update {own} set status = 'approved', accepted_by = {decider.client.id}, accepted_at = now()
    where id = {proposal.id}
    """)
}

fn reject(decider: Decider, edit tx: Tx, id: Int) {
  user = decider.client.user()
  proposal = open_proposal(edit tx, user, id)
  own = access.revisions_to_decide(decider)
  tx.must_change("update {own} set status = 'rejected' where id = {id}")
  restore_drawing(edit tx, user, own, proposal.plan_id)
}

fn withdraw(reviser: Reviser, edit tx: Tx, id: Int) {
  user = reviser.designer.user()
  proposal = open_proposal(edit tx, user, id)
  own = access.proposals_by(reviser)
  tx.must_change("update {own} set status = 'withdrawn' where id = {id}")
  restore_drawing(edit tx, user, own, proposal.plan_id)
}

// Follows a proposal's being turned down. If the plan's base is superseded, it's a drawing that
// only substitutions took the place of, so nobody has decided on it yet.
fn restore_drawing(
  edit tx: Tx,
  user: User,
  own: sql.Writable<Revisions, sql.Everyone>,
  plan_id: Int,
) {
  seen = access.revisions_seen_by(user)
  base = revisions.base(edit tx, seen, plan_id)
  if base.status == :superseded { revisions.propose_again(edit tx, own, seen, base) }
}
