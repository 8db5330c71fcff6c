// How a proposal differs from its plan's base. The two have the same beds, in the same order.
import json { Json }
import ./bed { Bed, Patch }
import ./plant { PlantId }
import ./plant_list

pub data BedChange { name: Text, removed: List<Patch>, added: List<Patch> }
pub data PlantChange { plant_id: PlantId, plant_name: Text, before: Int, after: Int }
pub data Changes is Json { beds: List<BedChange>, plants: List<PlantChange> }

// Returns those of `patches` that `other` lacks, in their order. Equal ones count separately.
fn lacking(patches: [Patch], other: [Patch]) -> List<Patch> {
  var unmatched = copy other, lacked = List<Patch>()
  for patch in patches {
    if unmatched.find(patch) is some(at) { _ = unmatched.remove(at) } else { lacked.push(patch) }
  }

  lacked
}

// Returns none if the bed's patches only differ in their order, or not at all.
fn in_bed(before: Bed, after: Bed) -> BedChange? {
  removed = lacking(before.patches, after.patches)
  added = lacking(after.patches, before.patches)
  if removed.is_empty() and added.is_empty() { return none }
  BedChange { name: after.name, removed, added }
}

fn is_changed(before: Bed, after: Bed) -> Bool { in_bed(before, after) is not none }

fn in_beds(base: [Bed], proposed: [Bed]) -> List<BedChange> {
  var changed = List<BedChange>()
  for at, one in proposed {
    if in_bed(base[at], one) is some(change) { changed.push(change) }
  }

  changed
}

fn in_plants(base: [Bed], proposed: [Bed]) -> List<PlantChange> {
  (old_totals, new_totals) = (plant_list.totals(base), plant_list.totals(proposed))
  plant_list.of(base + proposed).filter_map(line => {
    before = old_totals.get(line.plant_id)?.count else 0
    after = new_totals.get(line.plant_id)?.count else 0
    if before == after { return none }
    PlantChange { plant_id: line.plant_id, plant_name: line.plant_name, before, after }
  })
}

pub fn of(base: [Bed], proposed: [Bed]) -> Changes {
  Changes { beds: in_beds(base, proposed), plants: in_plants(base, proposed) }
}

// ## Deciding on some beds

pub type WrongName = unknown_bed | unchanged_bed | duplicate_bed

// Returns what's wrong with the first of `named` that can't be decided on.
pub fn wrong_name(base: [Bed], proposed: [Bed], named: [Text]) -> WrongName? {
  for done, name in named {
    at = proposed.find_where(one => one.name == name) else return :unknown_bed
    if not is_changed(base[at], proposed[at]) { return :unchanged_bed }
    if named[..done].has(name) { return :duplicate_bed }
  }

  none
}

pub fn names_every_change(base: [Bed], proposed: [Bed], named: [Text]) -> Bool {
  for at, one in proposed {
    if not named.has(one.name) and is_changed(base[at], one) { return false }
  }

  true
}

// Returns the base, with each named bed as it's proposed.
pub fn accepted(base: [Bed], proposed: [Bed], named: [Text]) -> List<Bed> {
  var beds = List<Bed>()
  for at, one in proposed {
    beds.push(if named.has(one.name) { one } else { base[at] })
  }

  beds
}

// Returns the base, with each changed bed that isn't named as it's proposed.
pub fn left_waiting(base: [Bed], proposed: [Bed], named: [Text]) -> List<Bed> {
  var beds = List<Bed>()
  for at, one in proposed {
    beds.push(if not named.has(one.name) and is_changed(base[at], one) { one } else { base[at] })
  }

  beds
}
