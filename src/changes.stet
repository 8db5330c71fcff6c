// How a proposal differs from its plan's base. The two have the same beds, in the same order.
import json { Json }
import ./bed { Bed, Patch }
import ./plant { PlantId }
import ./plant_list

pub data BedChange { name: Text, removed: List<Patch>, added: List<Patch> }
pub data PlantChange { plant_id: PlantId, plant_name: Text, before: Int, after: Int }
pub data Changes is Json { beds: List<BedChange>, plants: List<PlantChange> }

// Whether a bed's patches differ in anything but their order.
pub spec fn differs(before: Bed, after: Bed) -> Bool {
  not is_permutation(before.patches, after.patches)
}

// Whether `lacked` has each patch as many times as `patches` has more of it than `other` does.
spec fn is_surplus(lacked: [Patch], patches: [Patch], other: [Patch]) -> Bool {
  every one: Patch {
    lacked.count_of(one) == max(patches.count_of(one) - other.count_of(one), 0)
  }
}

spec fn is_change_of(change: BedChange, before: Bed, after: Bed) -> Bool {
  change.name == after.name
    and is_surplus(change.removed, before.patches, after.patches)
    and is_surplus(change.added, after.patches, before.patches)
}

// Returns those of `patches` that `other` lacks, in their order. Equal ones count separately.
fn lacking(patches: [Patch], other: [Patch]) -> List<Patch> {
  claim is_surplus(result, patches, other)

  var unmatched = copy other, lacked = List<Patch>()
  for done, patch in patches {
    invariant is_surplus(lacked, patches[..done], other)
    invariant is_surplus(unmatched, other, patches[..done])

    if unmatched.find(patch) is some(at) { _ = unmatched.remove(at) } else { lacked.push(patch) }
  }

  lacked
}

// Returns none if the bed's patches only differ in their order, or not at all.
fn in_bed(before: Bed, after: Bed) -> BedChange? {
  claim (result is not none) == differs(before, after)
  claim if result is some(change) { is_change_of(change, before, after) }

  removed = lacking(before.patches, after.patches)
  added = lacking(after.patches, before.patches)
  if removed.is_empty() and added.is_empty() { return none }

  // This patch shows that the two beds aren't the same but for their order.
  spec unequal = if removed.is_empty() { added[0] } else { removed[0] }
  prove removed.count_of(unequal) + added.count_of(unequal) > 0
  BedChange { name: after.name, removed, added }
}

pub fn is_changed(before: Bed, after: Bed) -> Bool {
  claim result == differs(before, after)

  in_bed(before, after) is not none
}

fn in_beds(base: [Bed], proposed: [Bed]) -> List<BedChange> {
  require base.size == proposed.size

  // No changed bed is kept from the client, and none is made up.
  claim every at, one in proposed {
    if differs(base[at], one) {
      any change in result { is_change_of(change, base[at], one) }
    }
  }

  claim every change in result {
    any at, one in proposed {
      differs(base[at], one) and is_change_of(change, base[at], one)
    }
  }

  var changed = List<BedChange>()
  for at, one in proposed {
    if in_bed(base[at], one) is some(change) { changed.push(change) }
  }

  changed
}

fn in_plants(base: [Bed], proposed: [Bed]) -> List<PlantChange> {
  claim every change in result {
    change.before == plant_list.needed(base, change.plant_id)
      and change.after == plant_list.needed(proposed, change.plant_id)
      and change.before != change.after
  }

  (old_totals, new_totals) = (plant_list.totals(base), plant_list.totals(proposed))
  plant_list.of(base + proposed).filter_map(line => {
    before = old_totals.get(line.plant_id)?.count else 0
    after = new_totals.get(line.plant_id)?.count else 0
    if before == after { return none }
    PlantChange { plant_id: line.plant_id, plant_name: line.plant_name, before, after }
  })
}

pub fn of(base: [Bed], proposed: [Bed]) -> Changes {
  Changes { beds: in_beds(base, proposed), plants: in_plants(base, proposed) }
}
