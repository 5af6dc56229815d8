import ./bait { Bait }
import ./helpers { at, mouse, parlor, room_of, seed }

fn walked(steps: Int, baits: [Bait]) -> Walk {
  var walk = Walk(Plan.of(room_of(parlor), baits))
  for _ in 0..steps { walk.take_step() }
  walk
}

test "each half eats its own food, nearest first, whatever order it was laid in" {
  walk = walked(40, [seed(2900, 1000), mouse(1300, 1000), seed(2240, 1000)])

  // Together they go 24 mm a step, and bite from 200 mm away.
  expect walk.meals[..2] == [Meal { bait: 2, step: 10 }, Meal { bait: 1, step: 21 }]
  expect walk.frames[9].eagle_goal == 2 and walk.frames[10].eagle_goal == 0
  expect walk.latest().lion_goal is none
}

test "neither half eats the other's food, even when it's standing on it" {
  expect walked(5, [seed(600, 1000), mouse(1800, 1000)]).meals.is_empty()
}

test "each half is pulled toward its own goal" {
  after = walked(5, [seed(1800, 1500), mouse(600, 520)]).latest().body
  expect after.eagle.y > 1100 and after.lion.y < 900
}

test "two baits in one place are eaten one at a time" {
  walk = walked(5, [seed(1900, 1000), seed(1900, 1000)])
  expect walk.meals == [Meal { bait: 0, step: 1 }, Meal { bait: 1, step: 2 }]
}

test "seed behind a curtain is ignored until the lion has shoved the eagle through" {
  expect walked(300, [seed(5000, 1000)]).latest().body.eagle == at(1800, 1000)
  expect walked(400, [seed(5000, 1000), mouse(3000, 1000)]).meals.size == 2
}

test "seed is seen past all but walls and curtains, and reached past all but what's solid" {
  (mark, is_seen, is_reached) = each(
    ("#", false, false),
    (":", false, false),
    ("=", true, false),
    ("~", true, false),
    (",", true, true),
    ("m", true, true),
  )
  var walk = Walk(Plan.of(room_of("L..E..{mark}...BP"), [seed(3400, 200)]))
  for _ in 0..200 { walk.take_step() }
  expect (walk.frames[0].eagle_goal == 0) == is_seen
  expect (walk.meals.size == 1) == is_reached
}

test "a lion that pulls alone shoves the eagle through a curtain, but through nothing solid" {
  (mark, is_passed) = each(("#", false), ("=", false), ("~", false), (":", true))
  var walk = Walk(Plan.of(room_of("L..E.{mark}...BP"), [mouse(1850, 200)]))
  for _ in 0..200 { walk.take_step() }
  expect (walk.latest().body.eagle.x > 2000) == is_passed
}

test "a bait is eaten from 200 mm away, and not from 201" {
  // A half that pulls alone goes 12 mm a step.
  expect walked(1, [seed(2012, 1000)]).meals == [Meal { bait: 0, step: 1 }]
  expect walked(1, [seed(2013, 1000)]).meals.is_empty()
  expect walked(1, [mouse(812, 1000)]).meals == [Meal { bait: 0, step: 1 }]
  expect walked(1, [mouse(813, 1000)]).meals.is_empty()
}

test "both halves can eat on the same step" {
  walk = walked(1, [mouse(700, 1000), seed(1900, 1000)])
  expect walk.meals == [Meal { bait: 1, step: 1 }, Meal { bait: 0, step: 1 }]
  expect (walk.frames[0].meals, walk.frames[1].meals) == (0, 2)
}
