// Vases break by way of `Body.touches`, so these show that it's exactly right. They measure from
// the eagle, so the lion is at (dx, dy) and the round thing's center is at (x, y).
part of body

// The test that `touches` makes, in numbers that can't overflow.
spec fn is_beside(reach: Int, x: Int, y: Int, dx: Int, dy: Int) -> Bool {
  (along, across, squared_length) = (dx * x + dy * y, dx * y - dy * x, dx * dx + dy * dy)
  x * x + y * y <= reach * reach
    or (x - dx) * (x - dx) + (y - dy) * (y - dy) <= reach * reach
    or (0 <= along <= squared_length and across * across <= reach * reach * squared_length)
}

// The squared distance to the point that's `part / whole` of the way along, times `whole` squared.
spec fn gap_at(x: Int, y: Int, dx: Int, dy: Int, part: Int, whole: Int) -> Int {
  (x * whole - dx * part) * (x * whole - dx * part)
    + (y * whole - dy * part) * (y * whole - dy * part)
}

proof fn ends_and_flanks_decide(reach: Int, center: Point, griffin: Body) {
  spec (x, y) = (center.x - griffin.eagle.x, center.y - griffin.eagle.y)
  spec (dx, dy) = (griffin.lion.x - griffin.eagle.x, griffin.lion.y - griffin.eagle.y)
  claim is_beside(reach, x, y, dx, dy) == comes_within(reach, center, griffin)

  // The nearest point is one of the ends, or else the foot of the perpendicular.
  spec (along, squared_length) = (dx * x + dy * y, dx * dx + dy * dy)
  is_touched_at(reach, center, griffin, Share { part: 0, whole: 1 })
  is_touched_at(reach, center, griffin, Share { part: 1, whole: 1 })
  is_touched_at(reach, center, griffin, Share { part: along, whole: squared_length })
  foot_is_within(reach, x, y, dx, dy)

  prove every share: Share {
    if is_within_at(reach, center, griffin, share.part, share.whole) {
      is_beside(reach, x, y, dx, dy)
    }
  } by {
    overlooks_nothing(reach, x, y, dx, dy, share.part, share.whole)
  }
}

proof fn is_touched_at(reach: Int, center: Point, griffin: Body, at: Share) {
  spec (x, y) = (center.x - griffin.eagle.x, center.y - griffin.eagle.y)
  spec (dx, dy) = (griffin.lion.x - griffin.eagle.x, griffin.lion.y - griffin.eagle.y)
  claim if 0 <= at.part <= at.whole
      and at.whole > 0
      and gap_at(x, y, dx, dy, at.part, at.whole) <= reach * reach * at.whole * at.whole {
    comes_within(reach, center, griffin)
  } by {
    prove is_within_at(reach, center, griffin, at.part, at.whole)
  }
}

proof fn foot_is_within(reach: Int, x: Int, y: Int, dx: Int, dy: Int) {
  spec (along, across, squared_length) = (dx * x + dy * y, dx * y - dy * x, dx * dx + dy * dy)

  require squared_length > 0

  claim if across * across <= reach * reach * squared_length {
    gap_at(x, y, dx, dy, along, squared_length) <= reach * reach * squared_length * squared_length
  }
}

proof fn overlooks_nothing(reach: Int, x: Int, y: Int, dx: Int, dy: Int, part: Int, whole: Int) {
  spec (along, squared_length) = (dx * x + dy * y, dx * dx + dy * dy)
  spec gap = gap_at(x, y, dx, dy, part, whole)

  require 0 <= part <= whole and whole > 0 and squared_length > 0
  require gap <= reach * reach * whole * whole

  claim is_beside(reach, x, y, dx, dy)

  if along < 0 {
    // The center is beyond the eagle.
    end_is_nearest(reach, x, y, dx, dy, part, whole)
  } else if along > squared_length {
    // It's beyond the lion, which is the same case seen from the other end.
    end_is_nearest(reach, x - dx, y - dy, -dx, -dy, whole - part, whole)
  } else {
    flank_is_nearest(reach, x, y, dx, dy, part, whole)
  }
}

proof fn end_is_nearest(reach: Int, x: Int, y: Int, dx: Int, dy: Int, part: Int, whole: Int) {
  spec (along, gap) = (dx * x + dy * y, gap_at(x, y, dx, dy, part, whole))

  require part >= 0 and whole > 0 and along < 0 and gap <= reach * reach * whole * whole

  claim x * x + y * y <= reach * reach
}

proof fn flank_is_nearest(reach: Int, x: Int, y: Int, dx: Int, dy: Int, part: Int, whole: Int) {
  spec (along, across, squared_length) = (dx * x + dy * y, dx * y - dy * x, dx * dx + dy * dy)
  spec gap = gap_at(x, y, dx, dy, part, whole)

  require whole > 0 and squared_length > 0 and gap <= reach * reach * whole * whole

  claim across * across <= reach * reach * squared_length

  spec offset = along * whole - squared_length * part

  // This is Pythagoras, with one side along the spine and one across it.
  prove gap * squared_length == offset * offset + across * across * (whole * whole)
  prove offset * offset >= 0
  scales(gap, reach * reach * whole * whole, squared_length)
}

proof fn scales(a: Int, b: Int, factor: Int) {
  require factor > 0
  claim (a <= b) == (a * factor <= b * factor)
}
