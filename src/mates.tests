fn numbered(count: Size) -> List<Name> { List.filled_by(count, n => Name("c{n}")) }

test "up to ten candidates are traced one at a time, not counting repeats or the plant itself" {
  (plant, others) = (Name("Mine"), numbered(each(0, 1, 10)))
  expect choose_strategy(plant, :only(others + [plant] + others))
    == Strategy { method: :one_at_a_time, traced: others + [plant] }
}

test "with more candidates, or with every plant, only the plant's own ancestors are traced" {
  plant = Name("Mine")
  all_at_once = Strategy { method: :all_at_once, traced: [plant] }
  expect choose_strategy(plant, :only(numbered(11))) == all_at_once
  expect choose_strategy(plant, :every_plant) == all_at_once
}
