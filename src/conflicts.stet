// A substitute suits its bed when it's proposed. But the catalog or the client's exclusions may
// change while the proposal waits, so it's checked again before it's accepted.
import json { Json }
import server/db { Tx }
import ./access { User }
import ./bed { Bed }
import ./catalog
import ./choice { Objection }
import ./exclusions
import ./plant { PlantId }
import ./revisions { Revision }

pub data Conflict is Json { bed: Text, plant_id: PlantId, reason: Objection }

// Returns the substitutes in a proposed bed, apart from patches that are approved as they stand.
fn new_substitutes(proposed: Bed, approved: [Bed]) -> List<PlantId> {
  proposed.patches
    .filter(patch => not patch.replaces.is_empty())
    .filter(patch => not approved.any(one => one.name == proposed.name and one.patches.has(patch)))
    .map(patch => patch.plant_id)
}

pub fn find(edit tx: Tx, user: User, proposal: Revision) -> List<Conflict> {
  approved = revisions.current(edit tx, access.revisions_seen_by(user), proposal.plan_id, :approved)
  approved_beds = approved?.beds else []
  substitutes = proposal.beds.map(one => new_substitutes(one, approved_beds))
  plants = catalog.look_up(edit tx, substitutes.flat_map(ids => ids))
  excluded = exclusions.of_plan(edit tx, user, proposal.plan_id)

  var found = List<Conflict>()
  for at, one in proposal.beds {
    for plant_id in substitutes[at] {
      if choice.objection(plants.get(plant_id), one.light, one.soil, excluded) is some(reason) {
        found.push(Conflict { bed: one.name, plant_id, reason })
      }
    }
  }

  found
}
