// What's known about a plant.
import json { Json }
import sql { Row }
import unicode
import ./names { Name }

pub type Light = full_sun | part_shade | full_shade
pub Light is Json
pub Light is Row

pub type Soil = clay | loam | sand | silt | chalk | peat
pub Soil is Json
pub Soil is Row

// What a client may exclude plants for. These are cases, so that a misspelling can't let one by.
pub type Trait = toxic | thorny | allergenic | invasive | attracts_bees | strongly_scented
pub Trait is Json
pub Trait is Row

// Two plants have the same name if they have the same key. It leaves out case, how an accent was
// typed, invisible characters, and the number and kind of spaces between words.
pub fn name_key(name: Str) -> Text {
  var visible = ""
  for character in name.chars {
    if not unicode.is_default_ignorable(character) { visible.push_char(character) }
  }

  unicode.name_key(unicode.words(visible).join(" "))
}

// A plant that's already in the catalog only has to have a Name.
pub type NewName = Name where not name_key(it).is_empty(), "must have a visible character"

pub type PlantId = distinct Int
pub PlantId is Json
pub PlantId is Row

// Centimeters from one plant to the next.
pub type Spacing = Int where 1 <= it <= 10_000

pub data Plant is Json, Row {
  id: PlantId,
  name: Name,
  spacing_cm: Spacing,
  lights: List<Light>,
  soils: List<Soil>,
  traits: List<Trait>,
  is_available: Bool,
}
