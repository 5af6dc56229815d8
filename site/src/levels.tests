import math
import random
import ./art/wriggle { snuggled }
import ./rules/body { Body }
import ./rules/floor_plan { tile }
import ./rules/geometry { Rect }
import ./rules/helpers { at, far, is_crushed, is_pressed, mouse, seed, traced }
import ./rules/motion
import ./rules/plan { Plan }
import ./rules/replay { Replay }
import ./rules/stroke { Tool }
import ./vector { Vector }

// The fewest baits that a search found to get through each room without breaking anything.
const thrifty: List<(Text, List<Bait>)> = [
  ("gallery", [far]),
  ("corner", [seed(8300, 1600), seed(1100, 4600), seed(8700, 5000)]),
  ("ballroom", [seed(2200, 600), seed(8100, 1000), seed(9000, 5100), mouse(6900, 5100)]),
  ("rotunda", [mouse(8700, 3200)]),
  (
    "fountain",
    [
      seed(7900, 5200), seed(700, 4400), seed(5800, 800), mouse(1500, 3700), mouse(8900, 2400),
      mouse(7500, 3400),
    ],
  ),
  (
    "theater",
    [
      seed(5800, 1100), seed(7600, 2200), seed(6600, 5100), seed(3100, 5000), seed(700, 5200),
      mouse(2600, 1100), mouse(5700, 1100), mouse(6800, 4700), mouse(8900, 2000), mouse(3731, 4985),
    ],
  ),
  ("scullery", [seed(4400, 4600), seed(8600, 5200), mouse(4000, 4600), mouse(4600, 1700)]),
  (
    "banquet",
    [seed(8500, 5000), mouse(4500, 1400), mouse(8000, 2200), mouse(900, 3300), mouse(4400, 5200)],
  ),
  (
    "ming",
    [
      seed(7700, 2000), seed(3200, 4900), seed(5500, 800), seed(2900, 2500), mouse(3200, 4800),
      mouse(5100, 1200), mouse(7800, 1000), mouse(2800, 2500), mouse(8000, 5400),
    ],
  ),
  (
    "apartments",
    [
      seed(8700, 1300), seed(2400, 2500), seed(7500, 3700), seed(6800, 5300), mouse(8300, 3500),
      mouse(800, 5000), mouse(2100, 2100),
    ],
  ),
]

expect levels.map(it => it.id) == thrifty.map(it => it.0)

test "every room can be done for three stars" {
  index = each(0..levels.size)
  replay = Replay.of(Plan.of(levels[index].room, thrifty[index].1))
  expect replay.ending == :asleep and replay.breakages.is_empty()
  expect not replay.walk.frames.any(frame => is_crushed(frame.body, replay.walk.plan.room))
  expect replay.walk.plan.baits.size <= levels[index].par
}

test "every room is walled all round, and has a bed of the size that's drawn" {
  room = levels[each(0..levels.size)].room
  edge = List.filled_by(24, x => [at(x * tile + 200, 200), at(x * tile + 200, 5800)])
    + List.filled_by(15, y => [at(200, y * tile + 200), at(9400, y * tile + 200)])
  for pair in edge {
    for place in pair { expect room.obstacles.any(area => area.has(place)) }
  }

  expect (room.bed.area.width(), room.bed.area.height()) == (2000, 800)
}

// The places that a pointer reports, 5 cm apart, as it's dragged along a line.
fn along(corners: [Point]) -> List<Point> {
  var places = [corners[0]].list()
  for i in 1..corners.size {
    (from, to) = (Vector.of(corners[i - 1]), Vector.of(corners[i]))
    count = ((to - from).length() / 50.0).to_int_clamped()
    for j in 1..=count {
      places.push((from + (to - from) * (F64(j) / F64(count))).rounded())
    }
  }

  places
}

fn tool_for(food: Food) -> Tool {
  if food == :seed { :seed } else { :mice }
}

test "following a room's chalk marks gets the griffin to bed without breaking anything" {
  level = levels[each(0..levels.size)]
  var plan = Plan(level.room)
  for spot in level.hint.spots { plan = traced(plan, tool_for(spot.food), [spot.at]) }
  for chalk in level.hint.lines {
    plan = traced(plan, tool_for(chalk.food), along(chalk.points))
  }

  replay = Replay.of(plan)
  expect replay.ending == :asleep and replay.breakages.is_empty()
  expect not replay.walk.frames.any(frame => is_crushed(frame.body, replay.walk.plan.room))
}

test "a griffin that only creeps along the fountain's edge gives up after twenty seconds" {
  replay = Replay.of(Plan.of(levels[4].room, [seed(8200, 5000)]))
  expect replay.ending == :sulking(:hungry) and replay.walk.last_step() == 1200
}

// A griffin with this middle and heading, unless it would be off the floor or against something.
fn standing(room: Room, middle: Vector, heading: F64) -> Body? {
  to_eagle = Vector.toward(heading) * 600.0
  griffin = try Body.between((middle + to_eagle).rounded(), (middle - to_eagle).rounded())
  is_indoors = 0.0 < middle.x < 9600.0 and 0.0 < middle.y < 6000.0
  if is_indoors and not room.obstacles.any(area => is_pressed(griffin, area, 0)) {
    griffin
  } else {
    none
  }
}

test "in every room, the flesh stands being rammed into each side and corner of all that's solid" {
  set_time_limit(120s)
  room = levels[each(0..levels.size)].room
  var presses = 0
  for area in room.obstacles {
    for x in [area.left, area.center().x, area.right] {
      for y in [area.top, area.center().y, area.bottom] {
        if at(x, y) != area.center() { presses += ram_from_all_round(room, area, at(x, y)) }
      }
    }
  }

  // Runs that touched nothing would show nothing. Most of an outer wall can't be reached.
  expect presses >= 5 * room.obstacles.size
}

// Drives a griffin at the place from eight directions, head first, tail first and broadside. It
// returns how many of those runs pressed on the area.
fn ram_from_all_round(room: Room, area: Rect, place: Point) -> Int {
  var presses = 0
  for eighth in 0..8 {
    heading = F64(eighth) * math.pi / 4.0
    push = Vector.toward(heading)
    for (turn, distance) in [(0.0, 850.0), (math.pi, 850.0), (math.pi / 2.0, 250.0)] {
      var now = standing(room, Vector.of(place) - push * distance, heading + turn) else continue
      eagle_goal = (Vector.of(now.eagle) + push * 2000.0).rounded()
      lion_goal = (Vector.of(now.lion) + push * 2000.0).rounded()
      var has_pressed = false
      for _ in 0..40 {
        now = motion.pulled(now, eagle_goal, lion_goal, room.obstacles)
        expect not is_crushed(now, room)
        has_pressed = has_pressed or is_pressed(now, area, 2)
      }

      if has_pressed { presses += 1 }
    }
  }

  presses
}

// Baits that are laid at random seldom lead far, so the griffin starts anywhere that it fits.
fn strewn(room: Room, chance: u32) -> Plan {
  var rng = random.new(chance)
  loop {
    middle = Vector { x: 9600.0 * rng.float(), y: 6000.0 * rng.float() }
    start = standing(room, middle, 2.0 * math.pi * rng.float()) else continue
    moved = Room.furnished(room.fixtures, room.vases, room.bed, start, room.supply) else continue
    baits = List.filled_by(1 + rng.below(40), _ => Bait {
      food: Food.all[rng.below(2)],
      at: at(rng.below(9600), rng.below(6000)),
    })

    return Plan.of(moved, baits)
  }
}

test "in every room, the flesh stays out of all that's solid, whatever is laid" (chance: u32) {
  set_time_limit(120s)
  for level in levels {
    for frame in Replay.of(strewn(level.room, chance)).walk.frames {
      expect not is_crushed(frame.body, level.room)
    }
  }
}

test "however it falls asleep, its wriggle takes it through no vase that's still standing" {
  room = levels[each(0..levels.size)].room
  var rng = random.new(1), sleeps = 0
  while sleeps < 50 {
    bed = room.bed.area
    middle = Vector.of(at(bed.left + rng.below(bed.width()), bed.top + rng.below(bed.height())))
    asleep = standing(room, middle, 2.0 * math.pi * rng.float()) else continue
    if not room.bed.has_on_pillow(asleep, :eagle) { continue }
    sleeps += 1
    whole = room.vases.filter(vase => not asleep.touches(vase.at, 130))
    var now = asleep
    for _ in 0..45 {
      now = snuggled(now, room, 1)
      expect not whole.any(vase => now.touches(vase.at, 130))
    }
  }
}

// A stride of 24 mm from an end toward its goal, or nothing if it has none.
fn pull(from: Point, goal: Size?, baits: [Bait]) -> (F64, F64) {
  to = baits[goal else return (0.0, 0.0)].at
  (x, y) = (F64(to.x - from.x), F64(to.y - from.y))
  distance = (x * x + y * y).sqrt()
  if distance == 0.0 { (0.0, 0.0) } else { (24.0 * x / distance, 24.0 * y / distance) }
}

test "on open floor, every step of a walk is just what the two goals pull for" (chance: u32) {
  set_time_limit(120s)
  for level in levels {
    walk = Replay.of(strewn(level.room, chance)).walk
    for step in 1..walk.frames.size {
      (before, now) = (walk.frames[step - 1], walk.frames[step].body)
      (eagle, lion) = (before.body.eagle, before.body.lion)
      if level.room.obstacles.any(area => is_pressed(before.body, area, 50)) { continue }
      (eagle_x, eagle_y) = pull(eagle, before.eagle_goal, walk.plan.baits)
      (lion_x, lion_y) = pull(lion, before.lion_goal, walk.plan.baits)

      // The ends move by as much in all as they're pulled, but for rounding half a millimeter each.
      expect (F64(now.eagle.x + now.lion.x - eagle.x - lion.x) - eagle_x - lion_x).abs() < 1.01
      expect (F64(now.eagle.y + now.lion.y - eagle.y - lion.y) - eagle_y - lion_y).abs() < 1.01

      // The spine points the way that it would if each half had gone where it liked.
      wished_x = F64(eagle.x - lion.x) + eagle_x - lion_x
      wished_y = F64(eagle.y - lion.y) + eagle_y - lion_y
      scale = 1200.0 / (wished_x * wished_x + wished_y * wished_y).sqrt()
      expect (F64(now.eagle.x - now.lion.x) - wished_x * scale).abs() < 1.01
      expect (F64(now.eagle.y - now.lion.y) - wished_y * scale).abs() < 1.01
    }
  }
}
