import math
import random
import ./body { Body }
import ./geometry { Rect }
import ./helpers { at, cell, cluttered, gallery_copy, scattered, seed, stance }
import ./plan { Plan }
import ./replay { Replay }
import ../art/wriggle { snuggled }
import ../levels { levels }
import ../vector { Vector }

fn walk_in(built: Layout, x: Int, y: Int) -> Replay {
  Replay.of(Plan.of(built.room(), [seed(x, y)]))
}

test "a copy of each of the ten is the very same room" {
  original = levels[each(0..levels.size)].room
  expect Layout.copy_of(original)?.room() == original
}

test "the griffin and the bed face each of four ways" {
  (facing, eagle, lion, pillow) = each<(Facing, Point, Point, Rect)>(
    (:north, at(600, 600), at(600, 1800), Rect { left: 4000, top: 400, right: 4800, bottom: 800 }),
    (:east, at(1800, 600), at(600, 600), Rect { left: 5600, top: 400, right: 6000, bottom: 1200 }),
    (
      :south,
      at(600, 1800),
      at(600, 600),
      Rect { left: 4000, top: 2000, right: 4800, bottom: 2400 },
    ),
    (:west, at(600, 600), at(1800, 600), Rect { left: 4000, top: 400, right: 4400, bottom: 1200 }),
  )
  var built = Layout.empty()
  built.place(stance(:griffin, 1, 1, facing))
  built.place(stance(:bed, 10, 1, facing))
  made = built.room()
  expect (made.start.eagle, made.start.lion, made.bed.pillow) == (eagle, lion, pillow)
  expect made.bed.area.width() * made.bed.area.height() == 2000 * 800
}

test "a piece can't overlap the other or the outer wall" {
  var built = gallery_copy()
  built.place(
    each(
      stance(:griffin, 13, 3, :east),
      stance(:griffin, 20, 5, :west),
      stance(:griffin, 5, 11, :south),
      stance(:bed, 6, 6, :north),
      stance(:bed, 0, 1, :east),
      stance(:bed, 22, 7, :south),
    )
  )
  expect built == gallery_copy()
}

test "the griffin gets through a door of one tile, but can't see through a curtain there" {
  var built = gallery_copy()
  built.place(stance(:griffin, 3, 8, :east))
  built.paint(cell(11, 7), wall)
  expect walk_in(built, 6000, 3200).walk.meals.size == 1
  built.paint(cell(11, 8), :furnishing(:curtain))
  hidden = walk_in(built, 6000, 3200)
  expect hidden.ending == :sulking(:nothing_in_sight) and hidden.walk.last_step() == 0
}

test "every layout is a room, with just what was painted on each tile" (chance: u32) {
  var rng = random.new(chance)
  built = cluttered(edit rng)
  expect Layout.copy_of(built.room()) == built
}

// This goes by the tiles themselves, since the proofs start from the room that's read from them.
test "in any room that can be made, the spine keeps 10 cm off every solid tile" (chance: u32) {
  set_time_limit(120s)
  var rng = random.new(chance)
  built = cluttered(edit rng)
  frames = Replay.of(Plan.of(built.room(), scattered(edit rng, 80))).walk.frames
  for index, laid in built.tiles {
    if laid is not :furnishing(:wall | :table | :pool) { continue }
    (left, top) = (index % 24 * 400, index / 24 * 400)
    margin = Rect { left: left - 100, top: top - 100, right: left + 500, bottom: top + 500 }
    expect not frames.any(frame => margin.meets(frame.body.eagle, frame.body.lion))
  }
}

test "the wriggle in a bed that's ringed with vases passes through none that's still standing" {
  var built = Layout.empty(), rng = random.new(1), sleeps = 0
  built.place(stance(:bed, 10, 4, each(Facing.all)))
  for index in 0..360 { built.paint(Cell.numbered(index), :vase(:ming)) }
  made = built.room()
  area = made.bed.area
  while sleeps < 100 {
    eagle = at(area.left + rng.below(area.width()), area.top + rng.below(area.height()))
    lion = (Vector.of(eagle) + Vector.toward(math.tau * rng.float()) * 1200.0).rounded()
    var now = Body.between(eagle, lion) else continue
    if not made.bed.has_on_pillow(now, :eagle) { continue }
    sleeps += 1
    whole = made.vases.filter(vase => not now.touches(vase.at, 130))
    for _ in 0..45 {
      now = snuggled(now, made, 1)
      expect not whole.any(vase => now.touches(vase.at, 130))
    }
  }
}
