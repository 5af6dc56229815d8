import random
import ./bait { Bait, Food }
import ./body { Body }
import ./floor_plan
import ./geometry { Point, Rect }
import ./grid { Cell, Facing, Piece, Stance }
import ./layout { Layout, all_tiles }
import ./plan { Plan }
import ./stroke { Stroke, Tool }
import ./room { Room, Supply }
import ../levels { levels }

pub fn at(x: Int, y: Int) -> Point { Point { x, y } }

// The lion is at the origin, and the eagle is to its right.
pub fn facing_right() -> Body {
  Body.between(at(1200, 0), at(0, 0)) else panic("a griffin is 1200 long")
}

pub fn room_of(picture: Str, seed: Size = 20, mice: Size = 20) -> Room {
  floor_plan.read_room(picture, Supply { seed, mice }) else panic("that isn't a room")
}

// A room with one of everything.
pub const parlor = """
  ################
  #....v...:.....#
  #L..E....:BBBBP#
  #........:BBBBP#
  #.==..m..#.....#
  #.==.....#..~~.#
  ################
  """

pub fn seed(x: Int, y: Int) -> Bait { Bait { food: :seed, at: at(x, y) } }
pub fn mouse(x: Int, y: Int) -> Bait { Bait { food: :mouse, at: at(x, y) } }

// The far seed wins in the Long Gallery, with or without the near and the middle ones. Once it's
// nudged, it still leads to bed, but breaks a vase.
pub const far = seed(9000, 1300)
pub const near = seed(4600, 3300)
pub const middle = seed(6500, 2400)
pub const nudged = seed(8900, 1300)

// The plan after a whole stroke through these points.
pub fn traced(take plan: Plan, tool: Tool, points: [Point]) -> Plan {
  first = points.first() else return plan
  var stroke = Stroke.begin(tool, edit plan, first)
  for point in points { stroke.drag(edit plan, point) }
  stroke.finish(edit plan, points[points.size - 1])
  plan
}

// Whether the flesh is within `gap` of any side or corner of the area. A gap of -15 is a squeeze of
// 15 mm. A spine that doesn't cross a rectangle is nearest to it at a corner, or at one of its
// ends.
pub fn is_pressed(griffin: Body, area: Rect, gap: Int) -> Bool {
  corners = [
    at(area.left, area.top), at(area.right, area.top),
    at(area.left, area.bottom), at(area.right, area.bottom),
  ]
  opposite_ends = [griffin.eagle, griffin.lion].map(
    end => at(end.x.clamp(area.left, area.right), end.y.clamp(area.top, area.bottom))
  )
  area.meets(griffin.eagle, griffin.lion)
    or corners.any(corner => griffin.touches(corner, gap))
    or opposite_ends.any(place => griffin.touches(place, gap))
}

// Whether the flesh is squeezed by 15 mm or more against anything in the room.
pub fn is_crushed(griffin: Body, room: Room) -> Bool {
  room.fixtures.any(it => it.kind is :wall | :table | :pool and is_pressed(griffin, it.area, -15))
}

pub fn cell(column: Int, row: Int) -> Cell { Cell { column, row } }

pub fn stance(piece: Piece, column: Int, row: Int, facing: Facing) -> Stance {
  Stance { piece, corner: cell(column, row), facing }
}

pub fn gallery_copy() -> Layout {
  Layout.copy_of(levels[0].room) else panic("the gallery can be copied")
}

// A room that's anything from bare to crammed, with its griffin and its bed anywhere.
pub fn cluttered(edit rng: random.Rng) -> Layout {
  var built = Layout.empty()
  for _ in 0..rng.below(300) {
    built.paint(cell(rng.below(24), rng.below(15)), all_tiles[rng.below(all_tiles.size)])
  }

  for _ in 0..3 {
    for piece in Piece.all {
      built.place(stance(piece, rng.below(24), rng.below(15), Facing.all[rng.below(4)]))
    }
  }

  built.stock(Supply { seed: rng.below(41), mice: rng.below(41) })
  built
}

pub fn scattered(edit rng: random.Rng, count: Size) -> List<Bait> {
  List.filled_by(count, _ => Bait {
    food: Food.all[rng.below(2)],
    at: at(rng.below(9600), rng.below(6000)),
  })
}
