// A plain model of one plan. It's written from SPEC.md, README.md and NOTES.md, uses none of the
// server's rules, and never calls it. against_model.tests compares the two.
import ./helpers { Shrub }

// An area is in whole square meters.
pub data ModelPatch { shrub: Shrub, area: Int, spacing: Int, replaces: List<Shrub> = [] }
pub data ModelBed { is_shady: Bool, patches: List<ModelPatch> }

pub data Model {
  drawing: List<ModelBed> = [],
  approved: List<ModelBed>? = none,
  proposed: List<ModelBed>? = none,
  spacings: List<Int> = [50, 40, 60, 80],
  needs_sun: List<Shrub> = [:lavender],
  unavailable: List<Shrub> = [],
  excluded: List<Shrub> = [],
}

pub fn ModelPatch.count(self) -> Int {
  var count = 0
  while count * @spacing * @spacing < @area * 10_000 { count += 1 }
  count
}

pub fn total_of(shrub: Shrub, beds: [ModelBed]) -> Int {
  beds
    .flat_map(home => home.patches)
    .filter(patch => patch.shrub == shrub)
    .sum(patch => patch.count())
}

fn Model.allows(self, shrub: Shrub, home: ModelBed) -> Bool {
  not (@unavailable.has(shrub) or @excluded.has(shrub) or (home.is_shady and @needs_sun.has(shrub)))
}

fn ModelBed.has(self, shrub: Shrub) -> Bool { @patches.any(patch => patch.shrub == shrub) }

pub fn Model.base(self) -> List<ModelBed> { @approved else @drawing }

fn Model.has(self, shrub: Shrub) -> Bool {
  (@proposed else @approved else return false).any(home => home.has(shrub))
    or @base().any(home => home.has(shrub))
}

// ## Conflicts

fn Model.is_in_conflict(self, patch: ModelPatch, at: Int, home: ModelBed) -> Bool {
  if @approved is some(standing) and standing[at].patches.has(patch) { return false }
  not patch.replaces.is_empty() and not @allows(patch.shrub, home)
}

pub fn Model.conflicts(self) -> List<Shrub> {
  var found = List<Shrub>()
  for at, home in @proposed else [] {
    for patch in home.patches {
      if @is_in_conflict(patch, at, home) { found.push(patch.shrub) }
    }
  }

  found
}

// ## Substitutions and swaps

fn ModelPatch.newly_replaces(self, base: ModelBed) -> List<Shrub> {
  if base.patches.has(self) { return [] }
  var shrubs = copy @replaces
  for earlier in base.patches {
    if earlier.shrub == @shrub { shrubs.retain(shrub => not earlier.replaces.has(shrub)) }
  }

  if shrubs.is_empty() { @replaces } else { shrubs }
}

fn Model.is_being_replaced(self, shrub: Shrub) -> Bool {
  for at, home in @proposed else [] {
    if home.patches.any(patch => patch.newly_replaces(@base()[at]).has(shrub)) { return true }
  }

  false
}

// Returns a bed's patches, with the base's in place of a substitute that's to be chosen again.
fn Model.reopened(self, at: Int, home: ModelBed, dropped: Shrub) -> List<ModelPatch> {
  base = @base()[at]
  var patches = List<ModelPatch>()
  for patch in home.patches {
    both = base.patches.filter(one => one.shrub == dropped or one.shrub == patch.shrub)
    was_itself_dropped =
      base.has(patch.shrub) and home.patches.any(one => one.newly_replaces(base).has(patch.shrub))
    if @is_in_conflict(patch, at, home)
        and base.has(dropped)
        and patch.newly_replaces(base) == [dropped]
        and patch.area == both.sum(one => one.area)
        and not was_itself_dropped {
      patches.append(both)
    } else {
      patches.push(patch)
    }
  }

  patches
}

fn Model.replaced(self, patches: [ModelPatch], dropped: Shrub, shrub: Shrub) -> List<ModelPatch> {
  var kept = List<ModelPatch>()
  var merged = ModelPatch { shrub, area: 0, spacing: @spacings[Int(shrub)] }
  for patch in patches {
    if patch.shrub == dropped or patch.shrub == shrub {
      merged.area += patch.area
      if patch.shrub == shrub { merged.replaces.extend(patch.replaces) }
    } else {
      kept.push(patch)
    }
  }

  merged.replaces.push_unique(dropped)
  kept + [merged]
}

// Returns the plan's outcome, or none if it isn't in the report.
pub fn Model.substitute(edit self, dropped: Shrub, preferred: [Shrub]) -> Text? {
  if not @has(dropped) and not @is_being_replaced(dropped) { return none }
  var revised = copy (try (@proposed else @approved))
  var is_reported = false, is_changed = false
  for at, edit home in revised {
    patches = @reopened(at, home, dropped)
    if not patches.any(patch => patch.shrub == dropped) { continue }
    is_reported = true
    shrub = preferred.first_where(one => @allows(one, home)) else continue
    home.patches = @replaced(patches, dropped, shrub)
    is_changed = true
  }

  if not is_changed {
    return if is_reported { "no_substitute" } else { "already_proposed" }
  }

  @proposed = revised
  "proposed"
}

pub type BedAt = Int where 0 <= it <= 2
pub data ModelSwap { at: BedAt, dropped: Shrub, chosen: Shrub }

// Makes the swap, or returns the code of the refusal.
pub fn Model.swap(edit self, wanted: ModelSwap) -> Str? {
  ModelSwap { at, dropped, chosen } = wanted
  if dropped == chosen { return "own_substitute" }
  var beds = copy (@proposed else @approved else return "unknown_bed")
  if not beds[at].has(dropped) { return "not_in_bed" }
  if @excluded.has(chosen) or (beds[at].is_shady and @needs_sun.has(chosen)) {
    return "unsuitable_substitute"
  }

  beds[at].patches = @replaced(beds[at].patches, dropped, chosen)
  @proposed = beds
  none
}

// ## Changes and decisions

// Returns those of `patches` that `other` hasn't as many of.
pub fn surplus(patches: [ModelPatch], other: [ModelPatch]) -> List<ModelPatch> {
  var found = List<ModelPatch>()
  for at, patch in patches {
    if patches[..at].count(one => one == patch) >= other.count(one => one == patch) {
      found.push(patch)
    }
  }

  found
}

pub fn Model.changed(self) -> List<Int> {
  (base, proposed) = (@base(), @proposed else return [])
  [0, 1, 2].filter(at => (base[at].patches + proposed[at].patches).any(patch => {
    base[at].patches.count(one => one == patch) != proposed[at].patches.count(one => one == patch)
  }))
}

pub type Ending = accept | leave_open | reject | withdraw

pub fn Model.turn_down(edit self) {
  is_drawing_restored = @approved is none and @proposed != @drawing
  @proposed = if is_drawing_restored { some(@drawing) } else { none }
}

// Decides on the beds at these positions, or returns the code of the refusal.
pub fn Model.decide_beds(edit self, ending: Ending, named: [Int]) -> Str? {
  (proposed, changed) = (@proposed else return "not_proposed", @changed())
  if ending is :accept and @approved is none { return "not_approved" }
  if named.is_empty() { return "no_beds" }
  if named.any(at => not changed.has(at)) { return "unchanged_bed" }

  waiting = changed.filter(at => not named.has(at))
  var beds = @base()
  if ending is :accept {
    for at in named {
      if proposed[at].patches.any(patch => @is_in_conflict(patch, at, proposed[at])) {
        return "unsuitable_substitute"
      }

      beds[at] = proposed[at]
    }

    @approved = if waiting.is_empty() { proposed } else { beds }
  }

  for at in waiting { beds[at] = proposed[at] }
  if waiting.is_empty() { @turn_down() } else { @proposed = beds }
  none
}
