// Puts together all that moves or changes in a room.
import math { pi }
import ./baits { color_of, draw_bait, draw_food }
import ./chalk
import ./curtains
import ./effects
import ./griffin { Mood, Pose }
import ./marks
import ./palace
import ./pen { Pen }
import ./pottery
import ./wriggle { snuggled }
import ../levels { Hint, workshop_hue }
import ../rules/bait { diet, is_eaten }
import ../rules/bill { Breakage }
import ../rules/body { Half }
import ../rules/replay { Replay }
import ../rules/room { Room, Vase }
import ../rules/walk { Frame, Walk }
import ../vector { Vector }

// A picture of a made room, with no bait in it.
pub fn draw_still(pen: Pen, room: Room) {
  palace.draw(pen, room, workshop_hue)
  for vase in room.vases { pottery.draw_vase(pen, vase) }
  griffin.draw(
    pen,
    Pose { body: room.start, looks_at: none, mood: :alert, gait: 0.0, clock: 0.0 },
    room,
  )
  curtains.draw(pen, room, room.start, 0.0)
}

// The room before the griffin is let go. `walk` has taken no steps yet.
pub fn draw_waiting(pen: Pen, walk: Walk, hint: Hint, clock: F64) {
  frame = walk.frames[0]
  for vase in walk.plan.room.vases { pottery.draw_vase(pen, vase) }
  draw_griffin(pen, walk, frame, :alert, gait: 0.0, clock: clock)
  draw_wishes(pen, frame, clock)

  // These go on top, so that nothing is hidden under the griffin while the keeper is working.
  chalk.draw_hint_and_baits(pen, hint, walk.plan.baits, clock)
}

// The room at one moment of a replay. `position` counts steps, and may be past the last.
pub fn draw_replay(pen: Pen, replay: Replay, position: F64, clock: F64) {
  walk = replay.walk
  step = position.to_int_clamped(0, walk.last_step())
  frame = frame_at(replay, position.to_int_clamped())
  mood = mood_at(replay, step)
  broken = replay.breakages.filter(it => it.step <= step)

  marks.draw_tracks(pen, walk.frames[..step + 1])
  draw_pottery(pen, walk.plan.room.vases, broken, position)
  draw_baits(pen, walk, frame)
  draw_griffin(pen, walk, frame, mood, gait: position / 24.0, clock: clock)
  for meal in walk.meals[..frame.meals] {
    effects.draw_crumbs(pen, walk.plan.baits[meal.bait], position - F64(meal.step))
  }

  match mood {
    :alert => draw_wishes(pen, frame, clock)
    :sulking => effects.draw_rain_cloud(pen, frame.body, position - F64(step), clock)
    :asleep => effects.draw_bedtime(pen, frame.body, position - F64(step), clock)
  }

  for each in broken {
    pottery.draw_price(pen, each.vase, position - F64(each.step))
  }
}

fn frame_at(replay: Replay, step: Int) -> Frame {
  walk = replay.walk
  if step <= walk.last_step() { return walk.frames[step] }
  last = walk.latest()
  if replay.ending != :asleep { return last }
  Frame { ..last, body: snuggled(last.body, walk.plan.room, step - walk.last_step()) }
}

fn mood_at(replay: Replay, step: Int) -> Mood {
  if step < replay.walk.last_step() { return :alert }
  if replay.ending == :asleep { :asleep } else { :sulking }
}

fn draw_pottery(pen: Pen, vases: [Vase], broken: [Breakage], position: F64) {
  for each in broken {
    pottery.draw_shards(pen, each.vase, position - F64(each.step))
  }

  for vase in vases {
    if not broken.any(it => it.vase == vase) { pottery.draw_vase(pen, vase) }
  }
}

// The griffin goes over its own lines of sight, and under the curtains.
fn draw_griffin(pen: Pen, walk: Walk, frame: Frame, mood: Mood, gait: F64, clock: F64) {
  if mood != :asleep { draw_gazes(pen, walk, frame, clock) }
  pose = Pose { body: frame.body, looks_at: walk.goal_place(frame, :eagle), mood, gait, clock }
  griffin.draw(pen, pose, walk.plan.room)
  curtains.draw(pen, walk.plan.room, frame.body, clock)
}

fn draw_baits(pen: Pen, walk: Walk, frame: Frame) {
  for index, bait in walk.plan.baits {
    if not is_eaten(index, walk.meals[..frame.meals]) { draw_bait(pen, bait) }
  }
}

// A dotted line runs from each half to the bait that it's heading for.
fn draw_gazes(pen: Pen, walk: Walk, frame: Frame, clock: F64) {
  for half in Half.all {
    goal = walk.goal_place(frame, half) else continue
    (from, color) = (frame.body.end(half), color_of(diet(half)))
    pen.ring(F64(goal.x), F64(goal.y), 190.0, color, 18.0)
    pen.dashed([1.0, 80.0], -160.0 * clock, () => {
      pen.stroke("M{from.x} {from.y} L{goal.x} {goal.y}", color, 32.0)
    })
  }
}

// A half that can't see any dinner dreams of it, in a bubble that's off to one side of the body.
fn draw_wishes(pen: Pen, frame: Frame, clock: F64) {
  paper = "rgb(255 255 255 / 0.92)"
  heading = (Vector.of(frame.body.eagle) - Vector.of(frame.body.lion)).angle()
  aside = Vector.toward(heading - pi / 2.0)
  for half in Half.all {
    if frame.goal(half) is not none { continue }
    thinker = Vector.of(frame.body.end(half))
    drift = 15.0 * (2.0 * clock + F64(Int(half))).sin()
    pen.upright(thinker + aside * 200.0, () => pen.disc(0.0, 0.0, 2.2, paper))
    pen.upright(thinker + aside * 270.0, () => pen.disc(0.0, 0.0, 3.2, paper))
    pen.upright(thinker + aside * (520.0 + drift), () => {
      pen.oval(-1.0, 0.0, 21.0, 18.0, paper)
      draw_food(pen, diet(half))
    })
  }
}
