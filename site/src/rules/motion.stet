// Works out where two pulls take the body. This only proposes a step, and `Body.stepped` decides
// whether it's lawful, so no slip here can stretch the griffin or put it through a wall.
import ./body { Body }
import ./geometry { Point, Rect }
import ../vector { Vector }

// How far a half goes in one step, in millimeters, if nothing holds it back.
const stride = 24.0

// Each round of corrections disturbs the last a little, and this many settle them.
const settling_rounds = 6

// Each half strides toward its goal, and one that has none is dead weight. The spine and the
// obstacles then have their say.
pub fn pulled(from: Body, eagle_goal: Point?, lion_goal: Point?, obstacles: [Rect]) -> Body {
  claim result.is_a_step_from(from)
  claim if from.is_clear_of(obstacles) { result.is_clear_of(obstacles) }

  (eagle, lion) = proposed_ends(from, eagle_goal, lion_goal, obstacles)
  from.stepped(eagle, lion, obstacles)
}

fn proposed_ends(
  from: Body,
  eagle_goal: Point?,
  lion_goal: Point?,
  obstacles: [Rect],
) -> (Point, Point) {
  nearby = obstacles.filter(it => it.grown(2 * body.radius).meets(from.eagle, from.lion))
  var spine = Spine { eagle: toward(from.eagle, eagle_goal), lion: toward(from.lion, lion_goal) }
  for _ in 0..settling_rounds {
    spine.restore_length()
    for obstacle in nearby { spine.back_away_from(obstacle) }
  }

  spine.restore_length()
  (spine.eagle.rounded(), spine.lion.rounded())
}

fn toward(from: Point, goal: Point?) -> Vector {
  Vector.of(from) + (Vector.of(goal else from) - Vector.of(from)).with_length(stride)
}

type Spine { eagle: Vector, lion: Vector }

// The halves weigh the same, so they give way equally.
fn Spine.restore_length(edit self) {
  middle = (@eagle + @lion) / 2.0
  to_eagle = (@eagle - @lion).with_length(F64(body.length) / 2.0)
  @eagle = middle + to_eagle
  @lion = middle - to_eagle
}

// Either end may be pressing on a side of the obstacle, and any corner may be pressing on a flank.
fn Spine.back_away_from(edit self, obstacle: Rect) {
  @back_away(@eagle.nearest_in(obstacle), 0.0)
  @back_away(@lion.nearest_in(obstacle), 1.0)
  for x in [obstacle.left, obstacle.right] {
    for y in [obstacle.top, obstacle.bottom] {
      corner = Vector.of(Point { x, y })
      @back_away(corner, corner.share_along(@eagle, @lion))
    }
  }
}

// Moves the place that's `share` of the way from eagle to lion until its flesh is clear of `point`.
// The nearer end moves more, so the body swings about a doorpost like a lever.
fn Spine.back_away(edit self, point: Vector, share: F64) {
  away = @eagle + (@lion - @eagle) * share - point
  overlap = F64(body.radius) - away.length()
  if overlap <= 0.0 { return }

  push = away.with_length(overlap / (share * share + (1.0 - share) * (1.0 - share)))
  @eagle += push * (1.0 - share)
  @lion += push * share
}
