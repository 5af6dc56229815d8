// Walls stop both bodies and sight by way of `Rect.meets`, so these show that it's exactly right.
part of geometry

// The test that `meets` makes, in numbers that can't overflow.
spec fn straddles(rect: Rect, from: Point, to: Point) -> Bool {
  (dx, dy) = (to.x - from.x, to.y - from.y)
  a = dx * (rect.top - from.y) - dy * (rect.left - from.x)
  b = dx * (rect.top - from.y) - dy * (rect.right - from.x)
  c = dx * (rect.bottom - from.y) - dy * (rect.left - from.x)
  d = dx * (rect.bottom - from.y) - dy * (rect.right - from.x)
  max(from.x, to.x) >= rect.left
    and min(from.x, to.x) <= rect.right
    and max(from.y, to.y) >= rect.top
    and min(from.y, to.y) <= rect.bottom
    and not (a > 0 and b > 0 and c > 0 and d > 0)
    and not (a < 0 and b < 0 and c < 0 and d < 0)
}

proof fn corners_decide(rect: Rect, from: Point, to: Point) {
  claim straddles(rect, from, to) == is_crossed(rect, from, to)

  if straddles(rect, from, to) { meets_imagines_nothing(rect, from, to) }
  prove every share: Share {
    if has_along(rect, from, to, share.part, share.whole) { straddles(rect, from, to) }
  } by {
    meets_overlooks_nothing(rect, from, to, share.part, share.whole)
  }
}

// One point of the line in the rectangle is enough to show that it's crossed.
pub proof fn is_crossed_at(rect: Rect, from: Point, to: Point, at: Share) {
  claim if has_along(rect, from, to, at.part, at.whole) { is_crossed(rect, from, to) }
}

// `meets` overlooks no point of the line, however thin a corner it clips.
proof fn meets_overlooks_nothing(rect: Rect, from: Point, to: Point, part: Int, whole: Int) {
  require has_along(rect, from, to, part, whole)
  claim straddles(rect, from, to)

  spans_overlap(from.x, to.x, rect.left, rect.right, part, whole)
  spans_overlap(from.y, to.y, rect.top, rect.bottom, part, whole)

  // The two corners that are furthest from the line lie on opposite sides of it.
  (x, other_x) = if to.y >= from.y { (rect.left, rect.right) } else { (rect.right, rect.left) }
  (y, other_y) = if to.x >= from.x { (rect.bottom, rect.top) } else { (rect.top, rect.bottom) }
  side_of_corner(from, to, x, y, part, whole)
  side_of_corner(from, to, other_x, other_y, part, whole)
}

proof fn spans_overlap(from: Int, to: Int, low: Int, high: Int, part: Int, whole: Int) {
  require 0 <= part <= whole and whole > 0
  require low * whole <= blend(from, to, part, whole) <= high * whole
  claim max(from, to) >= low and min(from, to) <= high
}

proof fn side_of_corner(from: Point, to: Point, x: Int, y: Int, part: Int, whole: Int) {
  require whole > 0

  spec (dx, dy) = (to.x - from.x, to.y - from.y)
  spec across = x * whole - blend(from.x, to.x, part, whole)
  spec down = y * whole - blend(from.y, to.y, part, whole)
  claim if agree(dx, down) and agree(dy, -across) { dx * (y - from.y) - dy * (x - from.x) >= 0 }
  claim if agree(dx, -down) and agree(dy, across) { dx * (y - from.y) - dy * (x - from.x) <= 0 }

  prove (dx * (y - from.y) - dy * (x - from.x)) * whole == dx * down - dy * across
}

spec fn agree(a: Int, b: Int) -> Bool { (a >= 0 and b >= 0) or (a <= 0 and b <= 0) }

// `meets` is only true if some point of the line is in the rectangle. That's the line's start, or
// else where it first comes level with the rectangle in x or in y.
proof fn meets_imagines_nothing(rect: Rect, from: Point, to: Point) {
  require straddles(rect, from, to)
  claim is_crossed(rect, from, to)

  spec (gap_x, gap_y) = (gap(from.x, rect.left, rect.right), gap(from.y, rect.top, rect.bottom))
  spec (width, height) = ((to.x - from.x).abs(), (to.y - from.y).abs())
  spec exit_x = if to.x >= from.x { rect.right - from.x } else { from.x - rect.left }
  spec exit_y = if to.y >= from.y { rect.bottom - from.y } else { from.y - rect.top }

  // The line comes level in each direction before it has gone past in the other.
  prove gap_x * height <= exit_y * width
  prove gap_y * width <= exit_x * height

  // Whichever of those happens later, the line is then level in both.
  if gap_x > 0 and gap_x * height >= gap_y * width {
    is_level(from.x, to.x, rect.left, rect.right, gap_x, width)
    is_level(from.y, to.y, rect.top, rect.bottom, gap_x, width)
  } else if gap_y > 0 {
    is_level(from.x, to.x, rect.left, rect.right, gap_y, height)
    is_level(from.y, to.y, rect.top, rect.bottom, gap_y, height)
  }

  prove has_along(rect, from, to, 0, 1)
    or has_along(rect, from, to, gap_x, width)
    or has_along(rect, from, to, gap_y, height)
}

spec fn gap(from: Int, low: Int, high: Int) -> Int { max(0, max(low - from, from - high)) }

proof fn is_level(from: Int, to: Int, low: Int, high: Int, part: Int, whole: Int) {
  spec exit = if to >= from { high - from } else { from - low }

  require whole > 0 and part >= 0 and low <= high
  require max(from, to) >= low and min(from, to) <= high
  require gap(from, low, high) * whole <= (to - from).abs() * part <= exit * whole

  claim low * whole <= blend(from, to, part, whole) <= high * whole
}
