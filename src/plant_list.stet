// The totals that an installer orders from.
import json { Json }
import ./bed { Bed, Patch }
import ./plant { PlantId }

pub data Line is Json { plant_id: PlantId, plant_name: Text, count: Int }

// Returns a line for each plant, by name. Each patch is planted by itself, so this adds up their
// counts, and doesn't count again from the total area.
pub fn of(beds: [Bed]) -> List<Line> {
  var lines = Map<PlantId, Line>()
  for one in beds {
    for patch in one.patches {
      blank = Line { plant_id: patch.plant_id, plant_name: patch.plant_name, count: 0 }
      lines.get_or_insert(patch.plant_id, blank).count += patch.count
    }
  }

  lines.values().sorted_by(line => line.plant_name[..])
}
