// Reading an open proposal, and the routes that show its changes and its conflicts.
import error
import json { Json }
import server/db { Tx }
import server/http
import server/verbs { Verbs }
import ./access { User }
import ./catalog
import ./changes { Changes }
import ./conflicts { Conflict }
import ./exclusions
import ./revisions { Revision }

pub fn add_routes(edit router: http.Router<Text>) {
  router.query("GET /revisions/:id/conflicts", list_conflicts)
  router.query("GET /revisions/:id/changes", show_changes)
}

// Fails with 404 unless the user can see the revision, and with 409 if it's closed.
pub fn find_open(edit tx: Tx, user: User, id: Int) -> Revision {
  revision = error.found(revisions.find(edit tx, access.revisions_seen_by(user), id))
  if revision.status != :proposed {
    fail error.conflict("That revision is {revision.status}.", code: "not_proposed")
  }

  revision
}

pub fn base_of(edit tx: Tx, user: User, proposal: Revision) -> Revision {
  revisions.base(edit tx, access.revisions_seen_by(user), proposal.plan_id)
}

fn show_changes(user: User, edit tx: Tx, id: Int) -> Changes {
  proposal = find_open(edit tx, user, id)
  changes.of(base_of(edit tx, user, proposal).beds, proposal.beds)
}

pub fn conflicts_of(edit tx: Tx, user: User, proposal: Revision) -> List<Conflict> {
  // The proposal is judged by its own plan's approved beds and its own client's exclusions.
  claim if succeeds {
    any revisions.current(_, _, plan_id, status) returned standing {
      plan_id == proposal.plan_id
        and status == :approved
        and any exclusions.of_plan(_, _, asked_id) returned theirs {
          asked_id == proposal.plan_id and any catalog.look_up(_, _) returned found {
            result.is_empty()
              == conflicts.is_acceptable(proposal.beds, standing?.beds else [], found.by_id, theirs)
          }
        }
    }
  }

  approved = revisions.current(edit tx, access.revisions_seen_by(user), proposal.plan_id, :approved)
  approved_beds = approved?.beds else []
  plants = catalog.look_up(edit tx, conflicts.plants_to_check(proposal.beds, approved_beds))
  excluded = exclusions.of_plan(edit tx, user, proposal.plan_id)
  conflicts.of(proposal.beds, approved_beds, plants.by_id, excluded)
}

data Conflicts is Json { items: List<Conflict> }

fn list_conflicts(user: User, edit tx: Tx, id: Int) -> Conflicts {
  proposal = find_open(edit tx, user, id)
  Conflicts { items: conflicts_of(edit tx, user, proposal) }
}
