import ./helpers { at, mouse, seed }

test "baits of one kind share a mark up to 12 cm from the first, and no further" {
  row = [seed(1000, 900), mouse(1000, 900), seed(1120, 900), seed(1121, 900), seed(1000, 900)]
  expect spots_for(row) == [
    Spot { food: :seed, at: at(1000, 900), count: 3 },
    Spot { food: :mouse, at: at(1000, 900), count: 1 },
    Spot { food: :seed, at: at(1121, 900), count: 1 },
  ]
}
