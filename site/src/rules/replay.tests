import ./bait { Bait }
import ./room
import ./helpers { at, facing_right, is_crushed, mouse, parlor, room_of, seed }

const hall = """
  ################
  #...j.j.v.m....#
  #L..E.....BBBBP#
  #.........BBBBP#
  #....u.........#
  ################
  """

fn played(picture: Str, baits: [Bait]) -> Replay { Replay.of(Plan.of(room_of(picture), baits)) }

fn final_bill(replay: Replay) -> Bill { replay.bill_at(replay.walk.last_step()) }

test "a griffin that's led to its pillow falls asleep, and owes nothing for vases that it missed" {
  replay = played(hall, [seed(5800, 1000)])
  expect replay.ending == :asleep
  expect final_bill(replay) == Bill { lines: [], total: 0 }
}

test "it stays awake if it's short of the pillow, or has its lion half on the floor" {
  expect played(hall, [seed(5600, 1000)]).ending == :sulking(:nothing_in_sight)
  crosswise = "BBBBP\nBBBBP\n....E\n\n\n....L"
  expect played(crosswise, [seed(1800, 200)]).ending == :sulking(:nothing_in_sight)
}

test "it won't sleep with its tail on the pillow" {
  backward = hall.replace("L..E", "E..L")
  expect played(backward, [mouse(5800, 1000)]).ending == :sulking(:wrong_way_round)
}

test "it says why it's sulking" {
  expect played(hall, []).ending == :sulking(:nothing_in_sight)
  apart = hall.replace("L..E.....", "...L..E..")
  expect played(apart, [seed(5000, 1000), mouse(600, 1000)]).ending == :sulking(:torn)
  moat = hall.replace("L..E...", "L..E..~")
  expect played(moat, [seed(5800, 1000)]).ending == :sulking(:blocked)
}

test "it falls asleep on the first step that brings it to the pillow, with seed still in sight" {
  // The pillow starts at 5,600, so the eagle has 3,650 mm to go, at 12 mm a step.
  walk = played(hall, [seed(5880, 1000)]).walk
  expect walk.last_step() == 305 and walk.latest().eagle_goal == 0
}

test "a griffin that starts in bed is asleep at once" {
  bed = room.Bed { area: room.floor, pillow: room.floor }
  bedroom = room.Room.furnished([], [], bed, facing_right(), room.Supply { seed: 1, mice: 0 })
    else panic("an empty room has space")
  replay = Replay.of(Plan.of(bedroom, [seed(5000, 0)]))
  expect replay.ending == :asleep and replay.walk.last_step() == 0
}

test "a tug of war is given up after forty steps" {
  apart = hall.replace("L..E.....", "...L..E..")
  expect played(apart, [seed(5000, 1000), mouse(600, 1000)]).walk.last_step() == 40
}

test "it walks for over a minute without giving up, if it is fed all the way" {
  // Seven rows of seed, each of which is further from the next than its seeds are apart.
  var baits = List<Bait>()
  for row in 0..7 {
    for i in 0..15 {
      baits.push(seed(if row % 2 == 0 { 2200 + 500 * i } else { 9200 - 500 * i }, 200 + 800 * row))
    }
  }

  replay = Replay.of(Plan.of(room_of("L..E\n\n\nBP", seed: 105), baits))
  expect replay.walk.meals.size == 105 and replay.walk.last_step() > 60 * steps_a_second
  expect replay.ending == :sulking(:nothing_in_sight)
}

test "each vase is charged once, from the step on which it broke" {
  // The eagle follows the row of pottery, and the lion is dragged over the pieces.
  replay = played(hall, [seed(1800, 600), seed(3500, 600)])
  expect final_bill(replay).lines.map(line => (line.kind.title, Int(line.count), line.amount))
    == [("Kitchen jug", 2, 30), ("Delft vase", 1, 120)]
  expect final_bill(replay).total == 150

  // The first jug is 400 mm off, and breaks at 280 mm, which is five strides away.
  expect replay.breakages[0].step is 5 | 6
  expect replay.bill_at(4).total == 0 and replay.bill_at(6).total == 15
}

test "a vase that's first touched on the last step is charged" {
  // The eagle eats its only seed at 2,720, which is the first place within 280 mm of the jug.
  replay = played("L..E...jBP", [seed(2920, 200)])
  expect replay.walk.last_step() == 110 and replay.breakages.map(it => Int(it.step)) == [110]
  expect replay.bill_at(109).total == 0 and replay.bill_at(110).total == 15
  expect played("L..E...jBP", [seed(2908, 200)]).breakages.is_empty()
}

test "a vase that the griffin starts on is broken from the start" {
  expect played("L.jE..BP", []).breakages.map(it => Int(it.step)) == [0]
}

type Across = Int where 400 <= it <= 6000
type Down = Int where 400 <= it <= 2400

test "whatever is laid, the flesh stays out of the walls, and bait is only eaten from close by" (
  places: [(Bool, Across, Down)],
) {
  baits = places.map(((is_seed, x, y)) => if is_seed { seed(x, y) } else { mouse(x, y) })
  walk = played(parlor, baits).walk
  for frame in walk.frames { expect not is_crushed(frame.body, walk.plan.room) }

  for meal in walk.meals {
    eaten = walk.plan.baits[meal.bait]
    eater: Half = if eaten.food == :seed { :eagle } else { :lion }
    expect walk.frames[meal.step].body.end(eater).is_within(200, eaten.at)
  }
}
