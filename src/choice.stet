// Which of a designer's substitutes a bed gets.
import json { Json }
import sql { Row }
import ./plant { Light, Plant, PlantId, Soil, Trait }

// What a client won't have as a substitute, in any of their plans.
pub data Exclusions is Json, Row { plant_ids: List<PlantId>, traits: List<Trait> }

pub type Objection = unavailable | wrong_light | wrong_soil | excluded_plant | excluded_trait
pub Objection is Json

// Whether a plant would grow in the bed and isn't excluded, whether or not it's available.
pub spec fn fits(candidate: Plant, light: Light, soil: Soil, exclusions: Exclusions) -> Bool {
  candidate.lights.has(light)
    and candidate.soils.has(soil)
    and not exclusions.plant_ids.has(candidate.id)
    and every excluded in exclusions.traits { not candidate.traits.has(excluded) }
}

pub spec fn suits(candidate: Plant, light: Light, soil: Soil, exclusions: Exclusions) -> Bool {
  candidate.is_available and fits(candidate, light, soil, exclusions)
}

pub fn objection(candidate: Plant, light: Light, soil: Soil, exclusions: Exclusions) -> Objection? {
  claim (result is none) == suits(candidate, light, soil, exclusions)

  if not candidate.is_available { return :unavailable }
  misfit(candidate, light, soil, exclusions)
}

pub fn misfit(candidate: Plant, light: Light, soil: Soil, exclusions: Exclusions) -> Objection? {
  claim (result is none) == fits(candidate, light, soil, exclusions)

  if not candidate.lights.has(light) { return :wrong_light }
  if not candidate.soils.has(soil) { return :wrong_soil }
  if exclusions.plant_ids.has(candidate.id) { return :excluded_plant }
  if candidate.traits.any(own => exclusions.traits.has(own)) { return :excluded_trait }
  none
}

// Returns the position of the first candidate that suits the bed.
pub fn first_suitable(
  candidates: [Plant],
  light: Light,
  soil: Soil,
  exclusions: Exclusions,
) -> Int? {
  claim if result is some(at) {
    0 <= at < candidates.size and suits(candidates[at], light, soil, exclusions)
  }

  claim every passed in 0..(result else candidates.size) {
    not suits(candidates[passed], light, soil, exclusions)
  }

  candidates.find_where(candidate => objection(candidate, light, soil, exclusions) is none)
}
