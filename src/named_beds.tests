import ./bed { Area }
import ./names { Name }
import ./plant { Plant }
import ./samples { border, shrub }

const box = shrub(1, 100)
const yew = shrub(10, 100)

fn called(name: Name, patches: [(Plant, Area)]) -> Bed {
  Bed.new(name, :full_sun, :loam, border(patches).patches) else panic("it's small")
}

test "a bed that's only in another order can't be named, and keeps the base's order" {
  base = [called("A", [(box, 1)]), called("B", [(box, 1), (yew, 2)]), called("C", [(box, 3)])]
  proposed = [called("A", [(yew, 1)]), called("B", [(yew, 2), (box, 1)]), called("C", [(yew, 3)])]
  expect wrong_name(base, proposed, ["A", "B"]) == :unchanged_bed
  expect names_every_change(base, proposed, ["C", "A"])
  expect accepted(base, proposed, ["A"]) == [proposed[0], base[1], base[2]]
  expect left_waiting(base, proposed, ["A"]) == [base[0], base[1], proposed[2]]
}
