import ./bait { Bait }
import ./body { Body }
import ./floor_plan
import ./geometry { Point }
import ./plan { Plan }
import ./stroke { Stroke, Tool }
import ./room { Room, Supply }

pub fn at(x: Int, y: Int) -> Point { Point { x, y } }

// The lion is at the origin, and the eagle is to its right.
pub fn facing_right() -> Body {
  Body.between(at(1200, 0), at(0, 0)) else panic("a griffin is 1200 long")
}

pub fn room_of(picture: Str, seed: Size = 20, mice: Size = 20) -> Room {
  floor_plan.read_room(picture, Supply { seed, mice }) else panic("that isn't a room")
}

// A room with one of everything.
pub const parlor = """
  ################
  #....v...:.....#
  #L..E....:BBBBP#
  #........:BBBBP#
  #.==..m..#.....#
  #.==.....#..~~.#
  ################
  """

pub fn seed(x: Int, y: Int) -> Bait { Bait { food: :seed, at: at(x, y) } }
pub fn mouse(x: Int, y: Int) -> Bait { Bait { food: :mouse, at: at(x, y) } }

// The plan after a whole stroke through these points.
pub fn traced(take plan: Plan, tool: Tool, points: [Point]) -> Plan {
  first = points.first() else return plan
  var stroke = Stroke.begin(tool, edit plan, first)
  for point in points { stroke.drag(edit plan, point) }
  stroke.finish(edit plan, points[points.size - 1])
  plan
}
