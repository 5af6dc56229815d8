// The griffin from above. It faces along x, with the lion's end at -60 and the eagle's at 60.
import math { pi, tau }
import ./pen { Pen, ink, ramp, shadow }
import ../rules/body { Body }
import ../rules/geometry { Point }
import ../rules/room { Room, vase_radius }
import ../vector { Vector }

const fur = "#e3a24c"
const dark_fur = "#b9762e"
const plumage = "#8a5230"
const down = "#fffaf0"
const horn = "#ffc533"

pub type Mood = alert | sulking | asleep

// `gait` is how far it has walked, in strides, and `clock` is in seconds.
pub data Pose { body: Body, looks_at: Point?, mood: Mood, gait: F64, clock: F64 }

pub fn draw(pen: Pen, pose: Pose, room: Room) {
  (eagle, lion) = (Vector.of(pose.body.eagle), Vector.of(pose.body.lion))
  forward = (eagle - lion).with_length(1.0)
  middle = (eagle + lion) / 2.0

  // It tucks in its wings, its tail and its neck when there's no room for them.
  wing_room = min(space_around(middle, room), space_around(middle + forward * 300.0, room))
  spread = if pose.mood == :alert { ramp(wing_room, 230.0, 620.0) } else { 0.0 }
  tail_room = ramp(space_around(lion - forward * 300.0, room), 0.0, 280.0)
  neck = 42.0 + 8.0 * ramp(space_around(eagle + forward * 150.0, room), 0.0, 100.0)

  pen.at(
    middle + Vector { x: 30.0, y: 45.0 },
    forward.angle(),
    () => pen.oval(0.0, 0.0, 78.0, 19.0, shadow),
  )
  pen.at(middle, forward.angle(), () => {
    both_sides(pen, side => draw_legs(pen, pose, side))
    draw_trunk(pen, pose)
    draw_tail(pen, pose, tail_room)
    flutter = 0.9 + 0.1 * (pose.clock * 2.2 + pose.gait * tau).sin()
    both_sides(pen, _ => draw_wing(pen, spread * flutter))
    pen.moved(neck, 0.0, head_turn(pose, forward), () => draw_head(pen, pose))
  })
}

// The distance to the nearest wall, piece of furniture or vase.
fn space_around(place: Vector, room: Room) -> F64 {
  gaps = room.obstacles.map(area => (place.nearest_in(area) - place).length())
    + room.vases.map(vase => (Vector.of(vase.at) - place).length() - F64(vase_radius))
  gaps.min() else F64.infinity()
}

fn both_sides(pen: Pen, draw_side: fn(F64)) {
  for side in [1.0, -1.0] { pen.scaled(1.0, side, () => draw_side(side)) }
}

fn draw_legs(pen: Pen, pose: Pose, side: F64) {
  swing = if pose.mood == :alert { 9.0 * side * (pose.gait * tau).sin() } else { 0.0 }
  pen.moved(-44.0 + swing, 13.0, 0.12, () => {
    pen.outlined("M-12 -4 H6 Q13 -4 13 1 Q13 6 6 6 H-12 Z", fur)
    pen.stroke("M9 -0.7 h3.5 M9 2.7 h3.5", ink, 0.8)
  })

  pen.moved(40.0 - swing, 12.0, 0.3, () => {
    talons = "M-8 0 H6 M6 0 l8 -4 M6 0 l9 0.5 M6 0 l6 5"
    pen.stroke(talons, ink, 4.2)
    pen.stroke(talons, horn, 2.4)
  })
}

fn draw_trunk(pen: Pen, pose: Pose) {
  // Its haunches spread when it sits down.
  girth = if pose.mood == :sulking { 1.2 } else { 1.0 + 0.025 * (pose.clock * 2.0).sin() }
  pen.scaled(1.0, girth, () => {
    pen.outlined(
      "M10 -13 Q-20 -10 -38 -13 C-52 -21 -75 -17 -75 0 C-75 17 -52 21 -38 13 Q-20 10 10 13 Z",
      fur,
    )
    pen.stroke("M-40 -11 Q-48 -4 -60 -8 M-40 11 Q-48 4 -60 8 M-66 0 H-10", dark_fur, 1.5)
  })

  pen.outlined(
    "M48 -11 Q28 -18 2 -13 L-6 -11 L-1 -7 L-11 -4 L-4 0 L-11 4 L-1 7 L-6 11 L2 13 Q28 18 48 11 Z",
    plumage,
  )
  pen.stroke("M8 -4 q-6 4 0 8 M17 -4 q-6 4 0 8 M26 -4 q-6 4 0 8", "#c08a58", 1.2)
}

// With no room behind it, the tail curls over the back.
fn draw_tail(pen: Pen, pose: Pose, room: F64) {
  (reach, speed) = match pose.mood {
    :alert => (room, 2.4)
    :sulking => (room, 8.0)
    :asleep => (0.0, 0.6)
  }

  tip = Vector { x: -58.0 - 42.0 * reach, y: (4.0 + 9.0 * reach) * (pose.clock * speed).sin() }
  bend = Vector { x: -80.0 - 10.0 * reach, y: 14.0 * (1.0 - reach) - 0.7 * tip.y }
  curve = "M-72 0 Q{bend.x} {bend.y} {tip.x} {tip.y}"
  pen.stroke(curve, ink, 5.4)
  pen.stroke(curve, fur, 3.4)
  pen.moved(
    tip.x,
    tip.y,
    (tip - bend).angle(),
    () => pen.outlined("M-3 0 Q1 -8 13 0 Q1 8 -3 0 Z", "#6d3a1f"),
  )
}

fn draw_wing(pen: Pen, spread: F64) {
  feather = "M0 0 Q16 -6 40 -4 Q50 -2 52 0 Q50 3 40 4 Q16 5 0 0 Z"
  for layer, color in ["#6d3a1f", "#a8683a", "#ecd2a4"] {
    for index in 0..5 {
      fan = F64(index) / 4.0
      angle = pi - 0.02 - fan * (0.09 + 0.95 * spread) - 0.12 * spread
      size = [1.05, 0.74, 0.42][layer] * (1.0 - 0.2 * fan)
      pen.moved(
        32.0,
        6.0 + 3.0 * fan,
        angle,
        () => pen.scaled(size, 0.6 + 0.4 * size, () => pen.outlined(feather, color)),
      )
    }
  }
}

fn head_turn(pose: Pose, forward: Vector) -> F64 {
  if pose.mood == :sulking { return -0.95 }
  if pose.mood == :asleep { return 0.45 }
  goal = pose.looks_at else return 0.35 * (pose.clock * 0.9).sin()
  turn = (Vector.of(goal) - Vector.of(pose.body.eagle)).angle() - forward.angle()
  ((turn + pi).floor_mod(tau) - pi).clamp(-0.7, 0.7)
}

fn draw_head(pen: Pen, pose: Pose) {
  pen.outlined(
    "M2 -14 L-11 -15 L-7 -10 L-17 -8 L-11 -4 L-20 0 L-11 4 L-17 8 L-7 10 L-11 15 L2 14 Z",
    "#eee2cd",
  )
  both_sides(pen, _ => pen.outlined("M6 10 Q0 19 -9 20 Q-4 14 -3 8 Z", down))
  pen.outlined("M-5 0 C-5 -17 19 -17 21 0 C19 17 -5 17 -5 0 Z", down)
  pen.outlined("M16 -6 Q27 -6 32 0 Q27 6 16 6 Q13 0 16 -6 Z", horn)
  pen.stroke("M21 0 H30", "#c98a12", 1.0)
  is_blinking = pose.clock.floor_mod(3.7) > 3.55
  both_sides(pen, _ => {
    if pose.mood == :asleep or is_blinking {
      pen.stroke("M9 3.5 Q13 7 9 10", ink, 1.4)
    } else {
      pen.disc(10.5, 6.8, 3.4, ink)
      pen.disc(11.4, 6.0, 1.1, "white")
    }

    if pose.mood == :sulking { pen.stroke("M11.5 2 L5 11", ink, 2.2) }
  })
}
