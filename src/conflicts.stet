// Reads what's needed to check a proposal's substitutes again.
import server/db { Tx }
import ./access { User }
import ./catalog
import ./exclusions
import ./recheck { Conflict }
import ./revisions { Revision }

pub fn find(edit tx: Tx, user: User, proposal: Revision) -> List<Conflict> {
  // The proposal is judged by its own plan's approved beds and its own client's exclusions.
  claim if succeeds {
    any revisions.current(_, _, plan_id, status) returned standing {
      plan_id == proposal.plan_id
        and status == :approved
        and any exclusions.of_plan(_, _, asked_id) returned theirs {
          asked_id == proposal.plan_id and any catalog.look_up(_, _) returned found {
            result.is_empty()
              == recheck.is_acceptable(proposal.beds, standing?.beds else [], found.by_id, theirs)
          }
        }
    }
  }

  approved = revisions.current(edit tx, access.revisions_seen_by(user), proposal.plan_id, :approved)
  approved_beds = approved?.beds else []
  plants = catalog.look_up(edit tx, recheck.plants_to_check(proposal.beds, approved_beds))
  excluded = exclusions.of_plan(edit tx, user, proposal.plan_id)
  recheck.conflicts(proposal.beds, approved_beds, plants.by_id, excluded)
}
