import ./samples { border, no_exclusions, shrub }

test "a count is the area over the spacing squared, rounded up" {
  expect Patch(shrub(1, 50), 4).count == 16
  expect Patch(shrub(1, 50), 4.01).count == 17
  expect Patch(shrub(1, 30), 0.27).count == 3  // In floating point, this comes to just over 3.
  expect Patch(shrub(1, 10_000), 0.01).count == 1
  expect Patch(shrub(1, 1), 1_000_000).count == 10_000_000_000
}

test "a bed is no larger than one patch may be" {
  half = Patch(shrub(1, 50), 500_000)
  expect Bed.new("Park", :full_sun, :loam, [half, half]) is not none
  expect Bed.new("Park", :full_sun, :loam, [half, half, Patch(shrub(2, 50), 0.01)]) is none
}

test "a stored bed with a wrong count can't be read" {
  stored = json.encode(border([(shrub(1, 50), 4)]))
  expect json.try_decode<Bed>(stored) is not none
  expect json.try_decode<Bed>(stored.replace("16", each("15", "17"))) is none
}

fn Bed.summary(self) -> Text {
  @patches.map(patch => "{patch.count} {patch.plant_name} in {patch.area_m2}").join(", ")
}

test "a substitute is counted at its own spacing" {
  (dropped, wider) = (shrub(1, 50), shrub(2, 80))
  after = border([(dropped, 4)]).substituted(dropped, [wider], no_exclusions)
  expect after.summary() == "7 Shrub 2 in 4.00"
  expect after.patches[0].replaces == ["Shrub 1"]
}

test "matching patches are combined and rounded once, and the others are left apart" {
  (dropped, chosen, other) = (shrub(1, 50), shrub(2, 100), shrub(3, 100))
  before = border([(dropped, 1.1), (other, 0.5), (chosen, 1.1), (dropped, 1.1), (other, 0.5)])
  expect before.substituted(dropped, [chosen], no_exclusions).summary()
    == "1 Shrub 3 in 0.50, 1 Shrub 3 in 0.50, 4 Shrub 2 in 3.30"
}

test "a patch names each plant whose place it took, and not what those had replaced" {
  (first, second, between, last) = (shrub(1, 50), shrub(2, 50), shrub(3, 50), shrub(4, 50))
  after = border([(first, 1), (second, 1)])
    .substituted(first, [last], no_exclusions)
    .substituted(second, [between], no_exclusions)
    .substituted(between, [last], no_exclusions)
  expect after.patches.map(patch => copy patch.replaces) == [["Shrub 1", "Shrub 3"]]
}

test "the patches of the largest bed can be combined" {
  (dropped, chosen) = (shrub(1, 50), shrub(2, 1))
  before = border([(dropped, 500_000), (chosen, 500_000)])
  expect before.substituted(dropped, [chosen], no_exclusions).summary()
    == "10000000000 Shrub 2 in 1000000.00"
}

test "a bed is left alone if it hasn't the plant, or no substitute suits it" {
  (dropped, chosen) = (shrub(1, 50), shrub(2, 100))
  before = each(border([]), border([(chosen, 1), (chosen, 1)]), border([(dropped, 1)], :full_shade))
  expect before.substituted(dropped, [chosen], no_exclusions) == before
}
