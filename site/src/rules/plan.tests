import ./helpers { at, mouse, parlor, room_of, seed }

test "each food has its own supply, and sweeping gives bait back" {
  var plan = Plan(room_of(parlor, seed: 1, mice: 2))
  plan.lay(seed(2000, 1000))
  expect plan.lay(seed(2500, 1000)) fails Refusal.none_left(:seed)
  plan.lay(mouse(2500, 1000))
  expect (plan.left(:seed), plan.left(:mouse)) == (0, 1)

  plan.sweep(at(2100, 1000), 200)
  expect plan.baits == [mouse(2500, 1000)] and plan.left(:seed) == 1
}

test "bait can't go in a wall, a table, a pool or a curtain, or off the floor" {
  var plan = Plan(room_of(parlor))
  place = each(at(200, 200), at(1000, 2000), at(5000, 2200), at(3800, 1000), at(-900, 1000))
  expect plan.lay(Bait { food: :seed, at: place }) fails Refusal.no_space

  plan.lay(seed(2000, 1000))
  plan.move(0, place)
  expect plan.baits == [seed(2000, 1000)]
}

test "the nearest bait can be picked up and moved" {
  var plan = Plan.of(room_of(parlor), [seed(2000, 1000), mouse(2200, 1000)])
  expect plan.bait_near(at(2150, 1000), 200) == 1
  expect plan.bait_near(at(2500, 1000), 200) is none
  plan.move(1, at(3000, 1200))
  expect plan.baits == [seed(2000, 1000), mouse(3000, 1200)]
}

test "any list of baits at all makes a lawful plan" (baits: List<Bait>) {
  plan = Plan.of(room_of(parlor, seed: 2, mice: 0), baits)
  expect plan.baits.size <= 2 and plan.baits.all(it => it.food == :seed and baits.has(it))
}
