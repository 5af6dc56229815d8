// Points and rectangles on the palace floor. They're in whole millimeters, with y pointing down, so
// that every question about touching or seeing has an exact answer.

part proofs/geometry

pub data Point { x: Int, y: Int }

// The square of the distance, which needs no rounding.
pub fn Point.squared_distance(self, other: Point) -> Int {
  (@x - other.x) * (@x - other.x) + (@y - other.y) * (@y - other.y)
}

pub fn Point.is_within(self, distance: Int, other: Point) -> Bool {
  @squared_distance(other) <= distance * distance
}

// A rectangle includes its edges, so nothing slips between two that touch.
pub data Rect { left: Int, top: Int, right: Int, bottom: Int } where left <= right and top <= bottom

pub fn Rect.width(self) -> Int { @right - @left }
pub fn Rect.height(self) -> Int { @bottom - @top }
pub fn Rect.center(self) -> Point { Point { x: (@left + @right) / 2, y: (@top + @bottom) / 2 } }

pub fn Rect.has(self, point: Point) -> Bool {
  @left <= point.x <= @right and @top <= point.y <= @bottom
}

pub fn Rect.grown(self, margin: Size) -> Rect {
  claim every point: Point { result.has(point) == is_near(self, margin, point) }

  Rect {
    left: @left - margin,
    top: @top - margin,
    right: @right + margin,
    bottom: @bottom + margin,
  }
}

// Whether any point of the straight line from `from` to `to` is in the rectangle.
pub fn Rect.meets(self, from: Point, to: Point) -> Bool {
  claim result == is_crossed(self, from, to)

  proof corners_decide(self, from, to)
  if max(from.x, to.x) < @left or min(from.x, to.x) > @right { return false }
  if max(from.y, to.y) < @top or min(from.y, to.y) > @bottom { return false }

  // Otherwise the line only misses if all four corners are on one side of it.
  a = side(from, to, @left, @top)
  b = side(from, to, @right, @top)
  c = side(from, to, @left, @bottom)
  d = side(from, to, @right, @bottom)
  not (a > 0 and b > 0 and c > 0 and d > 0) and not (a < 0 and b < 0 and c < 0 and d < 0)
}

// This is positive for a place on one side of the line, and negative on the other.
fn side(from: Point, to: Point, x: Int, y: Int) -> Int {
  (to.x - from.x) * (y - from.y) - (to.y - from.y) * (x - from.x)
}

// The claims' own measure of distance, which shares no slip with `squared_distance`.
pub spec fn squared_gap(a: Point, b: Point) -> Int {
  (a.x - b.x) * (a.x - b.x) + (a.y - b.y) * (a.y - b.y)
}

// Whether the point is in the area, or no more than `margin` off it, across the room and down it.
pub spec fn is_near(area: Rect, margin: Int, point: Point) -> Bool {
  area.left - margin <= point.x <= area.right + margin
    and area.top - margin <= point.y <= area.bottom + margin
}

// A fraction of the way along a line, whose two numbers may be of any size.
pub spec data Share { part: Int, whole: Int }

// The number that's `part / whole` of the way from `from` to `to`, multiplied by `whole`.
pub spec fn blend(from: Int, to: Int, part: Int, whole: Int) -> Int {
  from * whole + (to - from) * part
}

// Whether the rectangle has the point that's `part / whole` of the way along a line.
pub spec fn has_along(rect: Rect, from: Point, to: Point, part: Int, whole: Int) -> Bool {
  0 <= part <= whole
    and whole > 0
    and rect.left * whole <= blend(from.x, to.x, part, whole) <= rect.right * whole
    and rect.top * whole <= blend(from.y, to.y, part, whole) <= rect.bottom * whole
}

// Whether the rectangle has any point at all of the line, however thin a corner it clips.
pub spec fn is_crossed(rect: Rect, from: Point, to: Point) -> Bool {
  opaque
  any share: Share { has_along(rect, from, to, share.part, share.whole) }
}
