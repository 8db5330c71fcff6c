import ./samples { border, shrub }

test "a count is the area over the spacing squared, rounded up" {
  expect Patch(shrub(1, 50), 4).count == 16
  expect Patch(shrub(1, 50), 4.01).count == 17
  expect Patch(shrub(1, 30), 0.27).count == 3  // In floating point, this comes to just over 3.
  expect Patch(shrub(1, 10_000), 0.01).count == 1
  expect Patch(shrub(1, 1), 1_000_000).count == 10_000_000_000
}

test "a bed is no larger than one patch may be" {
  half = Patch(shrub(1, 50), 500_000)
  expect Bed.new("Park", :full_sun, :loam, [half, half]) is not none
  expect Bed.new("Park", :full_sun, :loam, [half, half, Patch(shrub(2, 50), 0.01)]) is none
}

test "a stored bed with a wrong count can't be read" {
  stored = json.encode(border([(shrub(1, 50), 4)]))
  expect json.try_decode<Bed>(stored) is not none
  expect json.try_decode<Bed>(stored.replace("16", each("15", "17"))) is none
}
