import random
import ./bait { Bait }
import ./helpers { cell, cluttered, gallery_copy, mouse, scattered, seed }
import ./room { Supply }

test "a bait that has lost its space goes first, so it doesn't cost another its place" {
  var built = gallery_copy()
  laid = [seed(4600, 3300), seed(3000, 3000), mouse(1000, 2400), seed(5800, 3000), seed(7000, 1000)]
  before = Trails(Plan.of(built.room(), laid))
  built.paint(cell(11, 8), :furnishing(:wall))
  built.stock(Supply { seed: 2, mice: 1 })
  expect before.moved_to(built.room()).own.baits == laid[1..4]
}

test "any change of room takes off just the baits that a plain model does" (chance: u32) {
  var rng = random.new(chance)
  (was, now) = (cluttered(edit rng).room(), cluttered(edit rng).room())
  var before = Trails(Plan.of(was, scattered(edit rng, 80)))
  before.lay_friends_plan(Plan.of(was, scattered(edit rng, 80)))
  after = before.moved_to(now)
  expect after.own.baits == left_in(now, before.own.baits)
  expect after.on_floor().baits == left_in(now, before.on_floor().baits)
}

fn left_in(room: Room, baits: [Bait]) -> List<Bait> {
  var left = baits.filter(it => room.has_space_at(it.at))
  for index in reverse 0..left.size {
    food = left[index].food
    if left.count(it => it.food == food) > room.supply.of(food) { _ = left.remove(index) }
  }

  left
}
