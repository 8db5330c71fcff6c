// A bed, how many plants each of its patches takes, and how one plant replaces another in it.
import json { Json }
import ./choice { Exclusions, suits }
import ./names { Name }
import ./plant { Light, Plant, PlantId, Soil, Spacing }

pub type SquareMeters = Decimal(2)

const max_area: SquareMeters = 1_000_000

// The planted area of a patch, or of a whole bed, so that any of a bed's patches can be combined.
pub type Area = SquareMeters where 0.01 <= it <= max_area

// The most is the largest area at the closest spacing.
pub type Count = Int where 1 <= it <= 10_000_000_000

// A patch keeps the spacing that it was counted at, so a change to the catalog doesn't alter it.
pub type Patch {
  pub readonly plant_id: PlantId,
  pub readonly plant_name: Name,
  pub readonly area_m2: Area,
  pub readonly spacing_cm: Spacing,
  pub readonly count: Count,

  // The plants whose place this one took. It's empty if the patch is as it was drawn.
  pub readonly replaces: List<Name>,
}
  // The plants cover the patch, and one fewer wouldn't. A unit of area is 100 square centimeters.
  claim @count * (@spacing_cm * @spacing_cm) >= @area_m2.units * 100
  claim (@count - 1) * (@spacing_cm * @spacing_cm) < @area_m2.units * 100

pub Patch is Json

pub fn Patch.new(planted: Plant, area_m2: Area, take replaces: List<Name> = []) -> Patch {
  Patch {
    plant_id: planted.id,
    plant_name: planted.name,
    area_m2,
    spacing_cm: planted.spacing_cm,
    count: (area_m2.units * 100).ceil_div(planted.spacing_cm * planted.spacing_cm),
    replaces,
  }
}

pub type Bed {
  pub readonly name: Name,
  pub readonly light: Light,
  pub readonly soil: Soil,
  pub readonly patches: List<Patch>,
}
  claim @patches.sum(patch => patch.area_m2.units) <= max_area.units

pub Bed is Json

// Returns none if the patches add up to more than an Area can hold.
pub fn Bed.new(name: Name, light: Light, soil: Soil, take patches: List<Patch>) -> Bed? {
  if patches.sum(patch => patch.area_m2.units) > max_area.units { return none }
  Bed { name, light, soil, patches }
}

pub fn Bed.has(self, id: PlantId) -> Bool { @patches.any(patch => patch.plant_id == id) }

pub spec fn planted_area(bed: Bed) -> Int { bed.patches.sum(patch => patch.area_m2.units) }

// How much there is to store for these patches. One that replaces several plants counts as several.
spec fn bulk(patches: [Patch]) -> Int { patches.sum(patch => max(patch.replaces.size, 1)) }

// Whether two versions of a plan have the same beds, each with its conditions and planted area.
pub spec fn same_ground(before: [Bed], after: [Bed]) -> Bool {
  after.size == before.size and every at, one in before {
    after[at].name == one.name
      and after[at].light == one.light
      and after[at].soil == one.soil
      and planted_area(after[at]) == planted_area(one)
  }
}

// Whether another version of a plan has this very patch, in this very bed.
pub spec fn is_in(patch: Patch, home: Bed, version: [Bed]) -> Bool {
  any one in version { one.name == home.name and one.patches.has(patch) }
}

// Whether each patch that's new in `after` has come back from `base`, or else is marked as a
// substitute, and so gets the second check.
pub spec fn marks_new_patches(before: [Bed], after: [Bed], base: [Bed]) -> Bool {
  after.size == before.size and every at, one in before {
    every patch in after[at].patches {
      one.patches.has(patch) or is_in(patch, one, base) or not patch.replaces.is_empty()
    }
  }
}

// Whether `after` is `before`, with one patch of `chosen` in place of its own and `dropped`'s.
pub spec fn is_replaced(before: Bed, after: Bed, dropped: Plant, chosen: Plant) -> Bool {
  others =
    before.patches.filter(patch => patch.plant_id != dropped.id and patch.plant_id != chosen.id)
  after.patches.last() is some(added)
    and after.patches == others + [added]
    and added.plant_id == chosen.id
    and added.plant_name == chosen.name
    and added.spacing_cm == chosen.spacing_cm
    and added.replaces.has(dropped.name)
}

// Whether `after` is what a substitution should make of `before`.
pub spec fn is_substituted(
  before: Bed,
  after: Bed,
  dropped: Plant,
  candidates: [Plant],
  exclusions: Exclusions,
) -> Bool {
  first = candidates.find_where(one => suits(one, before.light, before.soil, exclusions))
  if (any patch in before.patches { patch.plant_id == dropped.id }) and first is some(at) {
    is_replaced(before, after, dropped, candidates[at])
  } else {
    after == before
  }
}

// Returns the bed with `dropped` replaced by the first of `candidates` that suits it. If it hasn't
// that plant, or none of them suits it, it's returned as it is.
pub fn Bed.substituted(self, dropped: Plant, candidates: [Plant], exclusions: Exclusions) -> Bed {
  claim result.name == @name and result.light == @light and result.soil == @soil
  claim planted_area(result) == planted_area(self)
  claim is_substituted(self, result, dropped, candidates, exclusions)

  // However many substitutes follow one another, a bed doesn't grow.
  claim bulk(result.patches) <= bulk(@patches)

  // Nothing is put in that would die there, or that the client has ruled out.
  claim every patch in result.patches {
    @patches.has(patch) or any candidate in candidates {
      candidate.id == patch.plant_id and suits(candidate, @light, @soil, exclusions)
    }
  }

  if not @has(dropped.id) { return self }
  first = choice.first_suitable(candidates, @light, @soil, exclusions) else return self
  @replaced(dropped, candidates[first])
}

// Returns the bed with `chosen` in place of `dropped`, for a substitution or a swap. The caller has
// to check that it fits there.
pub fn Bed.replaced(self, dropped: Plant, chosen: Plant) -> Bed {
  require @has(dropped.id)
  claim result.name == @name and result.light == @light and result.soil == @soil
  claim is_replaced(self, result, dropped, chosen)
  claim planted_area(result) == planted_area(self)
  claim bulk(result.patches) <= bulk(@patches)

  others = @patches.filter(patch => patch.plant_id != dropped.id and patch.plant_id != chosen.id)
  matching = @patches.filter(patch => patch.plant_id == dropped.id or patch.plant_id == chosen.id)
  prove others.sum(patch => patch.area_m2.units) + matching.sum(patch => patch.area_m2.units)
    == planted_area(self)

  // What the dropped plant had replaced isn't carried on, or the list would grow without end.
  joined = matching.filter(patch => patch.plant_id != dropped.id)
  var replaces = joined.flat_map(patch => patch.replaces)
  prove replaces.size == joined.sum(patch => patch.replaces.size)
  prove replaces.size <= bulk(joined)
  prove matching.any(patch => patch.plant_id == dropped.id)
  prove bulk(joined) < bulk(matching)
  prove bulk(others) + bulk(matching) == bulk(@patches)
  replaces.push_unique(dropped.name)

  // The areas are added before the plants are counted, so the count is rounded only once.
  area = SquareMeters.units(matching.sum(patch => patch.area_m2.units))
  Bed { name: @name, light: @light, soil: @soil, patches: others + [Patch(chosen, area, replaces)] }
}
