// Plants, beds and exclusions for the tests of the rules.
import ./bed { Area, Bed, Patch }
import ./choice { Exclusions }
import ./plant { Light, Plant, PlantId, Spacing }

pub const no_exclusions = Exclusions { plant_ids: [], traits: [] }

// Returns a harmless, available plant for sunny loam.
pub fn shrub(id: Int, spacing_cm: Spacing) -> Plant {
  Plant {
    id: PlantId(id),
    name: "Shrub {id}",
    spacing_cm,
    lights: [:full_sun],
    soils: [:loam],
    traits: [],
    is_available: true,
  }
}

pub fn border(patches: [(Plant, Area)], light: Light = :full_sun) -> Bed {
  Bed.new("Border", light, :loam, patches.map(((planted, area)) => Patch(planted, area)))
    else panic("a sample bed is small")
}
