// One room of the palace, as it stands before any bait is laid.
import ./bait { Food }
import ./body { Body, Half }
import ./geometry { Point, Rect, is_near }

pub const floor = Rect { left: 0, top: 0, right: 9600, bottom: 6000 }

pub table Furnishing | is_solid: Bool | is_opaque: Bool {
  wall               | true           | true
  table              | true           | false
  pool               | true           | false
  curtain            | false          | true
  carpet             | false          | false
}

pub data Fixture { kind: Furnishing, area: Rect }

// Prices are in crowns.
pub table Pottery | title: Str    | price: Size {
  jug             | "Kitchen jug" | 15
  delft           | "Delft vase"  | 120
  urn             | "Greek urn"   | 450
  ming            | "Ming vase"   | 2000
}

pub const vase_radius = 130

pub data Vase { kind: Pottery, at: Point }

pub data Supply { seed: Size, mice: Size }

pub fn Supply.of(self, food: Food) -> Size {
  match food {
    :seed => @seed
    :mouse => @mice
  }
}

pub fn Supply.having(self, food: Food, count: Size) -> Supply {
  match food {
    :seed => Supply { ..self, seed: count }
    :mouse => Supply { ..self, mice: count }
  }
}

// The pillow is a part of the bed's area.
pub data Bed { area: Rect, pillow: Rect }

pub fn Bed.holds(self, griffin: Body) -> Bool {
  @area.has(griffin.eagle) and @area.has(griffin.lion)
}

// Whether the griffin is in bed with this half touching the pillow.
pub fn Bed.has_on_pillow(self, griffin: Body, half: Half) -> Bool {
  @holds(griffin) and @pillow.grown(body.radius).has(griffin.end(half))
}

pub type Room {
  pub readonly fixtures: List<Fixture>,
  pub readonly vases: List<Vase>,
  pub readonly bed: Bed,
  pub readonly start: Body,
  pub readonly supply: Supply,
  pub readonly obstacles: List<Rect>,
  pub readonly screens: List<Rect>,
}
  // These name the kinds themselves, so that a slip in the table of furnishings can't change them.
  claim @obstacles == @fixtures.filter(it => it.kind is :wall | :table | :pool).map(it => it.area)
  claim @screens == @fixtures.filter(it => it.kind is :wall | :curtain).map(it => it.area)
  claim every fixture in @fixtures {
    if fixture.kind is :wall | :table | :pool { @obstacles.has(fixture.area) }
  }
  claim every fixture in @fixtures {
    if fixture.kind is :wall | :curtain { @screens.has(fixture.area) }
  }
  claim @start.is_clear_of(@obstacles)

// A place is hidden exactly when some point of the straight line to it is in a wall or a curtain.
pub proof fn only_walls_and_curtains_hide(room: Room, eyes: Point, place: Point) {
  claim bait.is_in_sight(eyes, place, room.screens) == every fixture in room.fixtures {
    if fixture.kind is :wall | :curtain { not geometry.is_crossed(fixture.area, eyes, place) }
  }
}

// This gives none if the griffin would start in or against something solid.
pub fn Room.furnished(
  fixtures: [Fixture],
  vases: [Vase],
  bed: Bed,
  start: Body,
  supply: Supply,
) -> Room? {
  claim if result is some(room) {
    room.fixtures == fixtures
      and room.vases == vases
      and (room.bed, room.start, room.supply) == (bed, start, supply)
  }

  obstacles = fixtures.filter(it => it.kind.is_solid).map(it => it.area)
  screens = fixtures.filter(it => it.kind.is_opaque).map(it => it.area)
  if not start.is_clear_of(obstacles) { return none }
  Room { fixtures, vases, bed, start, supply, obstacles, screens }
}

// Bait can't go in or on anything solid, or inside a curtain, where it could never be seen.
pub fn Room.has_space_at(self, point: Point) -> Bool {
  claim result
    == (is_near(floor, 0, point) and every fixture in @fixtures {
      match fixture.kind {
        :wall | :table | :pool => not is_near(fixture.area, 100, point)
        :curtain => not is_near(fixture.area, 0, point)
        :carpet => true
      }
    })

  floor.has(point)
    and @obstacles.all(area => not area.grown(body.clearance).has(point))
    and @screens.all(area => not area.has(point))
}
