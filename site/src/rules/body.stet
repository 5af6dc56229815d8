// The griffin's body is a straight, stiff spine with a half of the animal at each end.
import ./geometry { Point, Rect, Share, blend, squared_gap }

part proofs/body
part proofs/touch

pub const length = 1200

// The ends are rounded to whole millimeters, so a slanting spine can't be exactly `length` long.
const rounding = 2

// How far the flesh stands out from the spine.
pub const radius = 150

// The flesh may be squeezed, but the spine never comes this close to anything solid.
pub const clearance = 100

// An end moves no more than this in x or y at one step. It's less than `clearance`, so that the
// spine can't reach a wall between one step and the next.
const longest_step = 40

pub type Half = eagle | lion

pub type Body { pub readonly eagle: Point, pub readonly lion: Point }
  claim 1198 * 1198 <= squared_gap(@eagle, @lion) <= 1202 * 1202

fn has_length(eagle: Point, lion: Point) -> Bool {
  (length - rounding) * (length - rounding)
    <= eagle.squared_distance(lion)
    <= (length + rounding) * (length + rounding)
}

// This is the only way to make a body, and it gives none if the ends are the wrong distance apart.
pub fn Body.between(eagle: Point, lion: Point) -> Body? {
  claim (result is not none) == (1198 * 1198 <= squared_gap(eagle, lion) <= 1202 * 1202)
  claim if result is some(made) { made.eagle == eagle and made.lion == lion }

  if has_length(eagle, lion) { Body { eagle, lion } } else { none }
}

pub fn Body.end(self, half: Half) -> Point {
  match half {
    :eagle => @eagle
    :lion => @lion
  }
}

pub fn Body.is_clear_of(self, obstacles: [Rect]) -> Bool {
  claim result
    == every obstacle in obstacles { not geometry.is_crossed(obstacle.grown(100), @eagle, @lion) }

  obstacles.all(obstacle => not obstacle.grown(clearance).meets(@eagle, @lion))
}

pub fn Body.is_a_step_from(self, before: Body) -> Bool {
  claim result == every (from, to) in [(before.eagle, @eagle), (before.lion, @lion)] {
    -40 <= to.x - from.x <= 40 and -40 <= to.y - from.y <= 40
  }

  is_a_step(before.eagle, @eagle) and is_a_step(before.lion, @lion)
}

fn is_a_step(from: Point, to: Point) -> Bool {
  (to.x - from.x).abs() <= longest_step and (to.y - from.y).abs() <= longest_step
}

// Takes the step to these ends if that's lawful, and otherwise stays put.
pub fn Body.stepped(self, eagle: Point, lion: Point, obstacles: [Rect]) -> Body {
  claim result.is_a_step_from(self)
  claim if @is_clear_of(obstacles) { result.is_clear_of(obstacles) }

  // A griffin that never moved would keep those too.
  claim if Body.between(eagle, lion) is some(asked)
      and asked.is_a_step_from(self)
      and asked.is_clear_of(obstacles) {
    result == asked
  } else {
    result == self
  }

  next = Body.between(eagle, lion) else return self
  if next.is_a_step_from(self) and next.is_clear_of(obstacles) { next } else { self }
}

// Whether the flesh touches a round thing, such as a vase.
pub fn Body.touches(self, center: Point, its_radius: Int) -> Bool {
  claim result == comes_within(150 + its_radius, center, self)

  reach = radius + its_radius
  proof ends_and_flanks_decide(reach, center, self)
  if center.is_within(reach, @eagle) or center.is_within(reach, @lion) { return true }

  // Both of these are multiplied by the spine's length.
  (dx, dy) = (@lion.x - @eagle.x, @lion.y - @eagle.y)
  along = dx * (center.x - @eagle.x) + dy * (center.y - @eagle.y)
  across = dx * (center.y - @eagle.y) - dy * (center.x - @eagle.x)
  squared_length = @eagle.squared_distance(@lion)
  0 <= along <= squared_length and across * across <= reach * reach * squared_length
}

// Whether any point at all of the spine is this near to `center`.
pub spec fn comes_within(reach: Int, center: Point, griffin: Body) -> Bool {
  opaque
  any share: Share {
    is_within_at(reach, center, griffin, share.part, share.whole)
  }
}

// The same for the point that's `part / whole` of the way from the eagle to the lion.
spec fn is_within_at(reach: Int, center: Point, griffin: Body, part: Int, whole: Int) -> Bool {
  x = center.x * whole - blend(griffin.eagle.x, griffin.lion.x, part, whole)
  y = center.y * whole - blend(griffin.eagle.y, griffin.lion.y, part, whole)
  0 <= part <= whole and whole > 0 and x * x + y * y <= reach * reach * whole * whole
}

// Whether the area has the point that's `part / whole` of the way along the spine, at the moment
// that's `time / duration` of the way through a step.
pub spec fn is_swept(
  area: Rect,
  before: Body,
  after: Body,
  part: Int,
  whole: Int,
  time: Int,
  duration: Int,
) -> Bool {
  x = blend(
    blend(before.eagle.x, before.lion.x, part, whole),
    blend(after.eagle.x, after.lion.x, part, whole),
    time,
    duration,
  )
  y = blend(
    blend(before.eagle.y, before.lion.y, part, whole),
    blend(after.eagle.y, after.lion.y, part, whole),
    time,
    duration,
  )
  area.left * whole * duration <= x <= area.right * whole * duration
    and area.top * whole * duration <= y <= area.bottom * whole * duration
}
