import ./helpers { at, seed }

const baits = [
  Bait { food: :seed, at: at(900, 0) },
  Bait { food: :mouse, at: at(10, 0) },
  Bait { food: :seed, at: at(0, 300) },
  Bait { food: :seed, at: at(-500, 0) },
]

test "a half goes for the nearest of its own food" {
  expect nearest_in_sight(:seed, at(0, 0), baits, [], []) == 2
  expect nearest_in_sight(:mouse, at(900, 0), baits, [], []) == 1
}

test "it passes over what's eaten or hidden" {
  eaten = [Meal { bait: 2, step: 0 }]
  screen = Rect { left: -200, top: -50, right: -190, bottom: 50 }
  expect nearest_in_sight(:seed, at(0, 0), baits, eaten, []) == 3
  expect nearest_in_sight(:seed, at(0, 0), baits, eaten, [screen]) == 0
  expect nearest_in_sight(:mouse, at(-400, 0), baits, [], [screen]) is none
}

test "a tie goes to the bait that was laid first" {
  expect nearest_in_sight(:seed, at(200, -900), baits, [Meal { bait: 2, step: 0 }], []) == 0
  ring = [at(500, 0), at(300, 400), at(0, -500), at(-400, 300)].map(it => seed(it.x, it.y))
  expect nearest_in_sight(:seed, at(0, 0), ring, [Meal { bait: 0, step: 0 }], []) == 1
}

expect nearest_in_sight(:seed, at(0, 0), [], [], []) is none
