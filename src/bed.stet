// A bed, its patches, and how many plants each patch takes.
import json { Json }
import ./plant { Light, Name, Plant, PlantId, Soil, Spacing }

pub type SquareMeters = Decimal(2)

const max_area: SquareMeters = 1_000_000

// The planted area of a patch, or of a whole bed, so that any of a bed's patches can be combined.
pub type Area = SquareMeters where 0.01 <= it <= max_area

// The most is the largest area at the closest spacing.
pub type Count = Int where 1 <= it <= 10_000_000_000

// A patch keeps the spacing that it was counted at, so a change to the catalog doesn't alter it.
pub type Patch {
  pub readonly plant_id: PlantId,
  pub readonly plant_name: Name,
  pub readonly area_m2: Area,
  pub readonly spacing_cm: Spacing,
  pub readonly count: Count,
}
  // The plants cover the patch, and one fewer wouldn't. A unit of area is 100 square centimeters.
  claim @count * (@spacing_cm * @spacing_cm) >= @area_m2.units * 100
  claim (@count - 1) * (@spacing_cm * @spacing_cm) < @area_m2.units * 100

pub Patch is Json

pub fn Patch.new(planted: Plant, area_m2: Area) -> Patch {
  Patch {
    plant_id: planted.id,
    plant_name: planted.name,
    area_m2,
    spacing_cm: planted.spacing_cm,
    count: (area_m2.units * 100).ceil_div(planted.spacing_cm * planted.spacing_cm),
  }
}

pub type Bed {
  pub readonly name: Name,
  pub readonly light: Light,
  pub readonly soil: Soil,
  pub readonly patches: List<Patch>,
}
  claim @patches.sum(patch => patch.area_m2.units) <= max_area.units

pub Bed is Json

// Returns none if the patches add up to more than an Area can hold.
pub fn Bed.new(name: Name, light: Light, soil: Soil, take patches: List<Patch>) -> Bed? {
  if patches.sum(patch => patch.area_m2.units) > max_area.units { return none }
  Bed { name, light, soil, patches }
}
