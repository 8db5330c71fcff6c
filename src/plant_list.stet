// The totals that an installer orders from.
import json { Json }
import ./bed { Bed, Patch }
import ./plant { PlantId }

pub data Line is Json { plant_id: PlantId, plant_name: Text, count: Int }

spec fn count_in(patches: [Patch], id: PlantId) -> Int {
  patches.sum(patch => if patch.plant_id == id { patch.count } else { 0 })
}

pub spec fn needed(beds: [Bed], id: PlantId) -> Int { beds.sum(one => count_in(one.patches, id)) }

spec fn is_planted(line: Line, beds: [Bed]) -> Bool {
  any one in beds {
    any patch in one.patches {
      patch.plant_id == line.plant_id and patch.plant_name == line.plant_name
    }
  }
}

// Whether ordering these lines fills every patch, with no plant left over.
pub spec fn is_list_of(lines: [Line], beds: [Bed]) -> Bool {
  lines.all_distinct(line => line.plant_id)
    and (every line in lines {
      line.count == needed(beds, line.plant_id) and is_planted(line, beds)
    })
    and every one in beds {
      every patch in one.patches {
        any line in lines { line.plant_id == patch.plant_id }
      }
    }
}

// Returns a line for each plant, by name. Each patch is planted by itself, so this adds up their
// counts, and doesn't count again from the total area.
pub fn of(beds: [Bed]) -> List<Line> {
  claim is_list_of(result, beds)

  totals(beds).values().sorted_by(line => line.plant_name[..])
}

pub fn totals(beds: [Bed]) -> Map<PlantId, Line> {
  claim every id: PlantId { (result.get(id)?.count else 0) == needed(beds, id) }
  claim every id, line in result {
    line.plant_id == id and line.count == needed(beds, id) and is_planted(line, beds)
  }

  claim every one in beds {
    every patch in one.patches { result.has(patch.plant_id) }
  }

  var lines = Map<PlantId, Line>()
  for done, one in beds {
    invariant every id, line in lines { line.plant_id == id and is_planted(line, beds) }
    invariant every id: PlantId { (lines.get(id)?.count else 0) == needed(beds[..done], id) }
    invariant every past in beds[..done] {
      every patch in past.patches { lines.has(patch.plant_id) }
    }

    for at, patch in one.patches {
      invariant every id, line in lines { line.plant_id == id and is_planted(line, beds) }
      invariant every id: PlantId {
        (lines.get(id)?.count else 0) == needed(beds[..done], id) + count_in(one.patches[..at], id)
      }

      invariant every past in beds[..done] {
        every earlier in past.patches { lines.has(earlier.plant_id) }
      }

      invariant every earlier in one.patches[..at] { lines.has(earlier.plant_id) }

      blank = Line { plant_id: patch.plant_id, plant_name: patch.plant_name, count: 0 }
      lines.get_or_insert(patch.plant_id, blank).count += patch.count
    }
  }

  lines
}
