// A griffin may fall asleep hanging over the side of its bed, so it's shown wriggling to the
// middle. It moves by the same lawful steps as on its walk.
import ../rules/body { Body }
import ../rules/geometry { Point }
import ../rules/motion
import ../rules/room { Room }
import ../vector { Vector }

pub fn snuggled(from: Body, room: Room, steps: Int) -> Body {
  claim if from.is_clear_of(room.obstacles) { result.is_clear_of(room.obstacles) }

  middle = Vector.of(room.bed.area.center())
  to_pillow = (Vector.of(room.bed.pillow.center()) - middle).with_length(1.0)
  (head, rump) = ((middle + to_pillow * 700.0).rounded(), (middle - to_pillow * 500.0).rounded())
  var now = from
  for _ in 0..steps {
    now = motion.pulled(
      now,
      unless_reached(head, now.eagle),
      unless_reached(rump, now.lion),
      room.obstacles,
    )
  }

  now
}

fn unless_reached(goal: Point, from: Point) -> Point? {
  if from.is_within(40, goal) { none } else { goal }
}
