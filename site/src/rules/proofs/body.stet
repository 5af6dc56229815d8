part of body

// Nothing is passed through between steps.
pub proof fn never_passes_through(
  before: Body,
  after: Body,
  obstacles: [Rect],
  index: Size,
  part: Int,
  whole: Int,
  time: Int,
  duration: Int,
) {
  require before.is_clear_of(obstacles) and after.is_a_step_from(before) and index < obstacles.size
  require 0 <= part <= whole and whole > 0 and 0 <= time <= duration and duration > 0

  spec wall = obstacles[index]
  claim not is_swept(wall, before, after, part, whole, time, duration)

  geometry.is_crossed_at(wall.grown(clearance), before.eagle, before.lion, geometry.Share {
    part,
    whole,
  })

  stays_outside(
    before.eagle.x, before.lion.x, after.eagle.x, after.lion.x, wall.left, wall.right, part, whole,
    time, duration,
  )
  stays_outside(
    before.eagle.y, before.lion.y, after.eagle.y, after.lion.y, wall.top, wall.bottom, part, whole,
    time, duration,
  )
}

// The same along one axis, for a wall that runs from `low` to `high`.
proof fn stays_outside(
  eagle: Int,
  lion: Int,
  next_eagle: Int,
  next_lion: Int,
  low: Int,
  high: Int,
  part: Int,
  whole: Int,
  time: Int,
  duration: Int,
) {
  require (next_eagle - eagle).abs() <= longest_step and (next_lion - lion).abs() <= longest_step
  require 0 <= part <= whole and whole > 0 and 0 <= time <= duration and duration > 0

  spec (start, end) = (blend(eagle, lion, part, whole), blend(next_eagle, next_lion, part, whole))
  claim if start < (low - clearance) * whole {
    blend(start, end, time, duration) < low * whole * duration
  }

  claim if start > (high + clearance) * whole {
    blend(start, end, time, duration) > high * whole * duration
  }

  stays_between(start, end, time, duration)
}

proof fn stays_between(from: Int, to: Int, part: Int, whole: Int) {
  require 0 <= part <= whole
  claim min(from, to) * whole <= blend(from, to, part, whole) <= max(from, to) * whole
}
