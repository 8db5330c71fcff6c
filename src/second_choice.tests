import ./samples { border, no_exclusions, shrub }

// At this spacing, a patch's count is its area.
const box = shrub(1, 100)
const holly = shrub(2, 100)
const yew = shrub(3, 100)
const lavender = shrub(4, 100)
const sage = shrub(5, 100)

fn after(start: Bed, replacements: [(Plant, Plant)]) -> Bed {
  var changed = copy start
  for (dropped, chosen) in replacements {
    changed = changed.substituted(dropped, [chosen], no_exclusions)
  }

  changed
}

// Excludes Holly, and replaces Box from Holly, then Yew.
fn sent_again(proposed: Bed, base: Bed) -> Bed {
  plants = Map.of([box, holly, yew, lavender, sage], one => (one.id, copy one))
  approved = Base { beds: [base], is_approved: true }
  revised(proposed, approved, box, [holly, yew], plants, Exclusions {
    plant_ids: [holly.id],
    traits: [],
  })
}

test "a patch that's mixed with other substitutions is left" {
  base = border([(box, 2), (holly, 1), (lavender, 1)])
  replacements = each<List<(Plant, Plant)>>(
    [(box, holly), (lavender, holly)],
    [(lavender, box), (box, holly)],                 // It only names Box, but is larger.
    [(holly, sage), (box, holly)],                   // It only names Box, but is smaller.
    [(box, sage), (sage, holly)],                    // It has the area, but replaces Sage.
    [(holly, sage), (lavender, box), (box, holly)],  // It has the area by chance.
  )
  proposed = after(base, replacements)
  expect sent_again(proposed, base) == proposed
}

test "a plant that the base hasn't isn't chosen for again" {
  base = border([(holly, 1)])
  proposed = after(base, [(holly, box), (box, holly)])
  expect sent_again(proposed, base) == proposed
}

test "what an approved patch already replaces doesn't stop it from being chosen again" {
  earlier = each(copy lavender, copy box)
  base = after(border([(earlier, 1), (sage, 2)]), [(earlier, holly), (sage, box)])
  expect sent_again(after(base, [(box, holly)]), base) == after(base, [(box, yew)])
}

test "a substitute for another plant isn't taken for Box's, though it has long replaced both" {
  drawn = border([(box, 1), (lavender, 1), (sage, 2), (yew, 2)])
  base = after(drawn, [(box, holly), (lavender, holly), (sage, box), (yew, lavender)])
  proposed = after(base, [(lavender, holly), (box, sage)])
  expect sent_again(proposed, base) == proposed
}

test "the second choice is combined with its own patches, and takes any of the dropped plant" {
  base = border([(box, 4), (lavender, 2)])
  between = each(copy yew, copy box)
  patches = sent_again(after(base, [(box, holly), (lavender, between)]), base).patches
  expect patches.map(patch => (patch.plant_id, patch.count)) == [(yew.id, 6)]
}
