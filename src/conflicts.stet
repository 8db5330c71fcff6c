// A substitute suits its bed when it's proposed. But the catalog or the client's exclusions may
// change while the proposal waits, so it's checked again before it's accepted. One that no longer
// suits is a conflict, unless it's already in `approved`. That's always the beds of the plan's
// approved revision, so it's only empty if the plan has none.
import json { Json }
import ./bed { Bed, Patch }
import ./choice { Exclusions, Objection, suits }
import ./plant { Plant, PlantId }

pub data Conflict is Json { bed: Text, plant_id: PlantId, reason: Objection }

spec fn suits_now(
  patch: Patch,
  home: Bed,
  plants: Map<PlantId, Plant>,
  excluded: Exclusions,
) -> Bool {
  plants.get(patch.plant_id) is some(found) and suits(found, home.light, home.soil, excluded)
}

// Whether a patch stands in the way of accepting its proposal.
pub spec fn is_in_conflict(
  patch: Patch,
  home: Bed,
  approved: [Bed],
  plants: Map<PlantId, Plant>,
  excluded: Exclusions,
) -> Bool {
  not patch.replaces.is_empty()
    and not bed.is_in(patch, home, approved)
    and not suits_now(patch, home, plants, excluded)
}

pub spec fn is_acceptable(
  proposed: [Bed],
  approved: [Bed],
  plants: Map<PlantId, Plant>,
  excluded: Exclusions,
) -> Bool {
  every one in proposed {
    every patch in one.patches { not is_in_conflict(patch, one, approved, plants, excluded) }
  }
}

// Whether every substitute suits its bed, so that there's no conflict whatever is approved.
pub spec fn all_suit(beds: [Bed], plants: Map<PlantId, Plant>, excluded: Exclusions) -> Bool {
  every one in beds {
    every patch in one.patches {
      patch.replaces.is_empty() or suits_now(patch, one, plants, excluded)
    }
  }
}

// Returns the plant of each substitute, whether it's waiting or approved.
pub fn all_substitutes(beds: [Bed]) -> List<PlantId> {
  beds.flat_map(
    one => one.patches.filter(patch => not patch.replaces.is_empty()).map(patch => patch.plant_id)
  )
}

fn has_stopped_suiting(
  patch: Patch,
  home: Bed,
  plants: Map<PlantId, Plant>,
  excluded: Exclusions,
) -> Bool {
  if patch.replaces.is_empty() { return false }
  substitute = plants.get(patch.plant_id) else panic("the caller has looked this substitute up")
  choice.objection(substitute, home.light, home.soil, excluded) is not none
}

// `plants` has to have each of `all_substitutes`.
pub fn has_any_stopped_suiting(
  beds: [Bed],
  plants: Map<PlantId, Plant>,
  excluded: Exclusions,
) -> Bool {
  claim result == not all_suit(beds, plants, excluded)

  beds.any(one => one.patches.any(patch => has_stopped_suiting(patch, one, plants, excluded)))
}

// Whether a patch is a substitute that isn't approved as it stands.
fn is_waiting(patch: Patch, home: Bed, approved: [Bed]) -> Bool {
  not patch.replaces.is_empty()
    and not approved.any(one => one.name == home.name and one.patches.has(patch))
}

fn new_substitutes(proposed: Bed, approved: [Bed]) -> List<PlantId> {
  proposed.patches
    .filter(patch => is_waiting(patch, proposed, approved))
    .map(patch => patch.plant_id)
}

pub fn plants_to_check(proposed: [Bed], approved: [Bed]) -> List<PlantId> {
  proposed.flat_map(one => new_substitutes(one, approved))
}

pub fn has_conflict(
  patch: Patch,
  home: Bed,
  approved: [Bed],
  plants: Map<PlantId, Plant>,
  excluded: Exclusions,
) -> Bool {
  claim result == is_in_conflict(patch, home, approved, plants, excluded)

  is_waiting(patch, home, approved) and has_stopped_suiting(patch, home, plants, excluded)
}

fn in_bed(
  home: Bed,
  approved: [Bed],
  plants: Map<PlantId, Plant>,
  excluded: Exclusions,
) -> List<Conflict> {
  // None is missed.
  claim every patch in home.patches {
    if is_in_conflict(patch, home, approved, plants, excluded) {
      any found in result { found.plant_id == patch.plant_id }
    }
  }

  // None is made up, so a sound proposal isn't held back.
  claim every found in result {
    found.bed == home.name and any patch in home.patches {
      patch.plant_id == found.plant_id and is_in_conflict(patch, home, approved, plants, excluded)
    }
  }

  new_substitutes(home, approved).filter_map(plant_id => {
    substitute = plants.get(plant_id) else panic("it's one of plants_to_check")
    reason = try choice.objection(substitute, home.light, home.soil, excluded)
    Conflict { bed: home.name, plant_id, reason }
  })
}

// `plants` has to have each of `plants_to_check`.
pub fn of(
  proposed: [Bed],
  approved: [Bed],
  plants: Map<PlantId, Plant>,
  excluded: Exclusions,
) -> List<Conflict> {
  claim result.is_empty() == is_acceptable(proposed, approved, plants, excluded)

  var found = List<Conflict>()
  for one in proposed { found.append(in_bed(one, approved, plants, excluded)) }

  found
}

// Whatever a substitution has put in a bed, and however the catalog and the exclusions have changed
// since, the client can't accept a plant that would die there or that they've ruled out, unless
// they had approved just that patch already.
pub proof fn no_substitute_gets_by(
  before: Bed,
  dropped: Plant,
  candidates: [Plant],
  excluded_then: Exclusions,
  proposed: [Bed],
  approved: [Bed],
  plants: Map<PlantId, Plant>,
  excluded: Exclusions,
) {
  claim if is_acceptable(proposed, approved, plants, excluded) {
    every after in proposed {
      if bed.is_substituted(before, after, dropped, candidates, excluded_then) {
        every patch in after.patches {
          before.patches.has(patch)
            or bed.is_in(patch, after, approved)
            or suits_now(patch, after, plants, excluded)
        }
      }
    }
  }
}
