import ./samples { no_exclusions, shrub }

test "each thing that's wrong with a substitute is an objection" {
  fine = shrub(1, 50)
  expect objection(fine, :full_sun, :loam, no_exclusions) is none
  expect objection(fine, :part_shade, :loam, no_exclusions) == :wrong_light
  expect objection(fine, :full_sun, :clay, no_exclusions) == :wrong_soil

  dropped = Plant { ..shrub(1, 50), is_available: false }
  expect objection(dropped, :full_sun, :loam, no_exclusions) == :unavailable

  fussy = Exclusions { plant_ids: [fine.id], traits: [:invasive, :toxic] }
  toxic = Plant { ..shrub(2, 50), traits: [:thorny, :toxic] }
  expect objection(fine, :full_sun, :loam, fussy) == :excluded_plant
  expect objection(toxic, :full_sun, :loam, fussy) == :excluded_trait
}

test "a plant with no known light suits no bed" {
  unknown = Plant { ..shrub(1, 50), lights: [] }
  expect objection(unknown, each(Light.all), :loam, no_exclusions) == :wrong_light
}

test "the first substitute that suits is chosen" {
  candidates = [Plant { ..shrub(1, 50), lights: [:full_shade] }, shrub(3, 50), shrub(2, 50)]
  expect first_suitable(candidates, :full_shade, :loam, no_exclusions) == 0
  expect first_suitable(candidates, :full_sun, :loam, no_exclusions) == 1
  expect first_suitable(candidates, :full_sun, :peat, no_exclusions) is none
  expect first_suitable([], :full_sun, :loam, no_exclusions) is none
}
