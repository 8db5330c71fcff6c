// A waiting substitute may stop suiting its bed. A later substitution of the plant that it stands
// in for then takes it back out, and chooses again.
import ./bed { Bed, Patch }
import ./choice { Exclusions, suits }
import ./conflicts
import ./names { Name }
import ./plant { Plant, PlantId }

// A plan's approved beds, or else those of its last drawing.
pub data Base { beds: List<Bed>, is_approved: Bool }

pub fn Base.approved_beds(self) -> [Bed] {
  if @is_approved { @beds } else { [] }
}

// Whether a patch is a waiting substitute for `dropped` that's in conflict.
pub spec fn has_failed(
  patch: Patch,
  home: Bed,
  base: Base,
  dropped: Plant,
  plants: Map<PlantId, Plant>,
  excluded: Exclusions,
) -> Bool {
  approved = if base.is_approved { base.beds } else { [] }
  patch.replaces.has(dropped.name)
    and conflicts.is_in_conflict(patch, home, approved, plants, excluded)
}

// Whether `after` is `before`, but that failed substitutes may have given way to the base's
// patches.
spec fn is_reopened(
  before: Bed,
  after: Bed,
  base: Base,
  dropped: Plant,
  plants: Map<PlantId, Plant>,
  excluded: Exclusions,
) -> Bool {
  after.name == before.name
    and after.light == before.light
    and after.soil == before.soil
    and bed.planted_area(after) == bed.planted_area(before)
    and (every patch in after.patches {
      before.patches.has(patch) or bed.is_in(patch, before, base.beds)
    })
    and (every patch in before.patches {
      after.patches.has(patch) or has_failed(patch, before, base, dropped, plants, excluded)
    })
    and (after == before
      or any patch in before.patches { has_failed(patch, before, base, dropped, plants, excluded) })
}

// Whether `after` is what the usual rules make of `before`, once it has been reopened.
pub spec fn is_revised(
  before: Bed,
  after: Bed,
  base: Base,
  dropped: Plant,
  candidates: [Plant],
  plants: Map<PlantId, Plant>,
  excluded: Exclusions,
) -> Bool {
  if any candidate in candidates { suits(candidate, before.light, before.soil, excluded) } {
    any start: Bed {
      is_reopened(before, start, base, dropped, plants, excluded)
        and bed.is_substituted(start, after, dropped, candidates, excluded)
    }
  } else {
    after == before
  }
}

fn original_of(proposed: Bed, base: [Bed]) -> read Bed {
  base.first_where(one => one.name == proposed.name)
    else panic("a proposal has the same beds as its base")
}

// Returns the plants whose place a patch has taken since the base. A patch names each only once, so
// if it has no new name, it could have been any of them.
fn newly_replaced(patch: Patch, original: Bed) -> List<Name> {
  if original.patches.has(patch) { return [] }
  joined = original.patches.filter(one => one.plant_id == patch.plant_id)
  added = patch.replaces.filter(name => not joined.any(one => one.replaces.has(name)))
  if added.is_empty() { patch.replaces } else { added }
}

// Whether any of a bed's patches has taken this plant's place since the base. The second test
// implies the first, which is there for speed: the second searches the whole bed for each patch.
fn is_newly_replaced(name: Name, proposed: Bed, original: Bed) -> Bool {
  proposed.patches.any(
    patch => patch.replaces.has(name) and newly_replaced(patch, original).has(name)
  )
}

// Whether a waiting substitute in the bed newly replaces `dropped`.
pub fn has_waiting_substitute(proposed: Bed, base: [Bed], dropped: Plant) -> Bool {
  is_newly_replaced(dropped.name, proposed, original_of(proposed, base))
}

// Returns the base's patches that were combined into `waiting`, unless it's more than a substitute
// for `dropped`, with other substitutions mixed into it.
fn combined_into(waiting: Patch, proposed: Bed, base: [Bed], dropped: Plant) -> List<Patch>? {
  claim if result is some(both) {
    both.sum(one => one.area_m2.units) == waiting.area_m2.units
      and (any one in both { one.plant_id == dropped.id })
      and every one in both { bed.is_in(one, proposed, base) }
  }

  original = original_of(proposed, base)
  if not original.has(dropped.id) or newly_replaced(waiting, original) != [dropped.name] {
    return none
  }

  both =
    original.patches.filter(one => one.plant_id == dropped.id or one.plant_id == waiting.plant_id)
  if both.sum(one => one.area_m2.units) != waiting.area_m2.units { return none }

  // If the substitute's own patches were replaced, the areas only agree by chance, and bringing
  // those back would undo that change.
  if original.has(waiting.plant_id) and is_newly_replaced(waiting.plant_name, proposed, original) {
    return none
  }

  both
}

// Returns the bed with the base's patches in place of any substitute for `dropped` that's in
// conflict. `plants` has to have each of `conflicts.plants_to_check`.
pub fn reopened(
  proposed: Bed,
  base: Base,
  dropped: Plant,
  plants: Map<PlantId, Plant>,
  excluded: Exclusions,
) -> Bed {
  claim is_reopened(proposed, result, base, dropped, plants, excluded)
  claim if proposed.has(dropped.id) { result.has(dropped.id) }

  var patches = List<Patch>()
  for at, patch in proposed.patches {
    invariant patches.sum(one => one.area_m2.units)
      == proposed.patches[..at].sum(one => one.area_m2.units)
    invariant every one in patches {
      proposed.patches.has(one) or bed.is_in(one, proposed, base.beds)
    }

    invariant every one in proposed.patches[..at] {
      patches.has(one) or has_failed(one, proposed, base, dropped, plants, excluded)
    }

    invariant patches == proposed.patches[..at] or any one in proposed.patches[..at] {
      has_failed(one, proposed, base, dropped, plants, excluded)
    }

    invariant patches == proposed.patches[..at] or any one in patches { one.plant_id == dropped.id }

    if patch.replaces.has(dropped.name)
        and conflicts.has_conflict(patch, proposed, base.approved_beds(), plants, excluded)
        and combined_into(patch, proposed, base.beds, dropped) is some(both) {
      patches.extend(both)
    } else {
      patches.push(patch)
    }
  }

  Bed.new(proposed.name, proposed.light, proposed.soil, patches) else panic("its area is the same")
}

// Returns what a substitution makes of a bed. If no candidate suits it, nothing is taken back.
pub fn revised(
  proposed: Bed,
  base: Base,
  dropped: Plant,
  candidates: [Plant],
  plants: Map<PlantId, Plant>,
  excluded: Exclusions,
) -> Bed {
  claim is_revised(proposed, result, base, dropped, candidates, plants, excluded)
  claim result.name == proposed.name
    and result.light == proposed.light
    and result.soil == proposed.soil
  claim bed.planted_area(result) == bed.planted_area(proposed)

  // No other waiting substitute is lost, though one of the chosen plant joins the new patch.
  claim every patch in proposed.patches {
    result.patches.has(patch)
      or patch.plant_id == dropped.id
      or has_failed(patch, proposed, base, dropped, plants, excluded)
      or (result.patches.last() is some(added) and added.plant_id == patch.plant_id)
  }

  // Nothing is put in but the base's own patches, and a substitute that suits.
  claim every patch in result.patches {
    proposed.patches.has(patch)
      or bed.is_in(patch, proposed, base.beds)
      or (not patch.replaces.is_empty() and any candidate in candidates {
        candidate.id == patch.plant_id and suits(candidate, proposed.light, proposed.soil, excluded)
      })
  }

  if choice.first_suitable(candidates, proposed.light, proposed.soil, excluded) is none {
    return proposed
  }

  reopened(proposed, base, dropped, plants, excluded).substituted(dropped, candidates, excluded)
}
