import ./samples { border, shrub }

fn summary(beds: [Bed]) -> Text {
  of(beds).map(line => "{line.count} {line.plant_name}").join(", ")
}

test "a plant's patches are each rounded up before they're added, and the list is by name" {
  (first, second) = (shrub(10, 100), shrub(2, 100))
  beds = [border([(second, 0.1), (first, 2), (second, 0.1)]), border([]), border([(second, 0.1)])]
  expect summary(beds) == "2 Shrub 10, 3 Shrub 2"
}

test "a plant that was counted at two spacings has one line" {
  expect summary([border([(shrub(1, 50), 1)]), border([(shrub(1, 100), 1)])]) == "5 Shrub 1"
}

test "empty beds need no plants, and the largest plan's total fits" {
  expect summary([border([])]) == ""
  expect summary(List.filled(100, border([(shrub(1, 1), 1_000_000)]))) == "1000000000000 Shrub 1"
}
