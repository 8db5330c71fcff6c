import ./samples { border, shrub }

// At this spacing, a patch's count is its area.
const box = shrub(1, 100)
const holly = shrub(2, 100)
const yew = shrub(10, 100)

const no_changes = Changes { beds: [], plants: [] }

fn counts(patches: [Patch]) -> List<Int> { patches.map(patch => Int(patch.count)) }

fn totals_of(found: Changes) -> Text {
  found.plants.map(one => "{one.plant_name}: {one.before} to {one.after}").join(", ")
}

test "patches in another order aren't a change, and nor is an empty bed" {
  base = [border([(box, 1), (holly, 2), (box, 1)]), border([])]
  expect of(base, [border([(holly, 2), (box, 1), (box, 1)]), border([])]) == no_changes
}

test "equal patches count separately, and each list is in its bed's order" {
  base = border([(box, 1), (box, 3), (box, 1), (box, 2), (box, 1)])
  found = of([base], [border([(holly, 5), (box, 1), (holly, 2)])])
  expect counts(found.beds[0].removed) == [3, 1, 2, 1]
  expect counts(found.beds[0].added) == [5, 2]
}

test "a patch that only differs in what it replaces is a change, though no total is" {
  noted =
    Bed.new("Border", :full_sun, :loam, [Patch(box, 4, [holly.name])]) else panic("it's small")
  found = of([border([(box, 4)])], [noted])
  expect found.beds.size == 1 and found.beds[0].added == noted.patches
  expect totals_of(found) == ""
}

test "totals are over the whole plan, and by name" {
  base = [border([(holly, 2), (box, 1)]), border([(box, 3)])]
  found = of(base, [border([(box, 3)]), border([(yew, 2), (box, 1)])])
  expect totals_of(found) == "Shrub 10: 0 to 2, Shrub 2: 2 to 0"
}
