// The route that puts one plant in place of another, in just one bed.
import error
import json { Json }
import server/db { Tx }
import server/http
import server/verbs { Verbs }
import ./access { Reviser }
import ./bed
import ./catalog
import ./choice
import ./exclusions
import ./plans
import ./plant { PlantId }
import ./revisions

pub fn add_routes(edit router: http.Router<Text>) {
  router.change("POST /plans/:id/swap", swap_plant)
}

data Swap is Json { bed: Text, plant_id: PlantId, substitute_id: PlantId }
data Swapped is Json { revision_id: Int }

fn swap_plant(reviser: Reviser, edit tx: Tx, id: Int, wanted: Swap) -> Swapped {
  // No bed gains or loses ground, and every other bed is just as it stood, with whatever was
  // waiting.
  claim before revisions.propose(_, _, revised_id, saved) {
    revised_id == id and any revisions.latest(_, _, read_id) returned some(from) {
      read_id == id
        and bed.same_ground(from.beds, saved)
        and every place, one in from.beds { one.name == wanted.bed or saved[place] == one }
    }
  }

  // The named bed gets the named plant, which fits it and isn't excluded by the plan's own client.
  claim before revisions.propose(_, _, _, saved) {
    any revisions.latest(_, _, _) returned some(from) {
      any catalog.look_up(_, _) returned found {
        any exclusions.of_plan(_, _, asked_id) returned theirs {
          asked_id == id
            and saved.size == from.beds.size
            and from.beds.find_where(one => one.name == wanted.bed) is some(place)
            and found.by_id.get(wanted.plant_id) is some(dropped)
            and found.by_id.get(wanted.substitute_id) is some(substitute)
            and bed.is_replaced(from.beds[place], saved[place], dropped, substitute)
            and choice.fits(substitute, saved[place].light, saved[place].soil, theirs)
        }
      }
    }
  }

  claim if succeeds { revisions.propose returned result.revision_id }

  plans.check_own(edit tx, reviser.designer, id)
  if wanted.substitute_id == wanted.plant_id {
    fail error.bad_request("A plant can't be its own substitute.", code: "own_substitute")
  }

  plants = catalog.look_up(edit tx, [wanted.plant_id, wanted.substitute_id])
  var beds = revisions.latest(edit tx, reviser.designer, id)?.beds else []
  at = beds.find_where(one => one.name == wanted.bed)
    else fail error.bad_request("The plan has no bed of that name.", code: "unknown_bed")
  if not beds[at].has(wanted.plant_id) {
    fail error.conflict("That bed doesn't have that plant.", code: "not_in_bed")
  }

  // The designer picks the plant, but it's still a substitute, and so has to fit the bed.
  chosen = plants.get(wanted.substitute_id)
  excluded = exclusions.of_plan(edit tx, reviser.designer.user(), id)
  if choice.misfit(chosen, beds[at].light, beds[at].soil, excluded) is some(reason) {
    fail error.conflict("That plant can't go in that bed: {reason}.", code: "unsuitable_substitute")
  }

  beds[at] = beds[at].replaced(plants.get(wanted.plant_id), chosen)
  Swapped { revision_id: revisions.propose(edit tx, reviser, id, beds) }
}
