import ./pen { Pen, ink, scatter, shadow }
import ../rules/bait { Bait, Food }
import ../vector { Vector }

// A seed and a mouse whose middles are this far apart can both be made out.
const clearance = 170

// Everything that has to do with a food, or with the half that eats it, is in that food's color.
pub table color_of(food: Food) -> Str {
  :seed  => "#ffd84d"
  :mouse => "#ff9ecb"
}

pub fn draw_bait(pen: Pen, bait: Bait) {
  tilt = scatter(bait.at.x + 7 * bait.at.y) - 0.5
  pen.upright(Vector.of(bait.at), () => pen.moved(0.0, 0.0, 0.4 * tilt, () => {
    pen.oval(1.5, 3.0, 11.0, 8.0, shadow)
    draw_food(pen, bait.food)
  }))
}

// Where to draw the baits so that a seed and a mouse don't hide each other. They step aside from
// the line between them, which two trails may share, and the mouse takes the side toward `down`.
pub fn parted(baits: [Bait], down: Vector) -> List<Bait> {
  baits.map(bait => {
    others = baits.filter(it => it.food != bait.food and it.at.is_within(clearance, bait.at))
    other = others.min_by(it => it.at.squared_distance(bait.at)) else return bait
    (seed, mouse) = if bait.food == :seed { (bait.at, other.at) } else { (other.at, bait.at) }
    gap = Vector.of(mouse) - Vector.of(seed)
    aside = if seed == mouse { down } else { Vector { x: -gap.y, y: gap.x } }
    step = F64(clearance * clearance - seed.squared_distance(mouse)).sqrt() / 2.0
    shift = aside.with_length(
      if (aside.dot(down) >= 0.0) == (bait.food == :mouse) { step } else { -step }
    )
    Bait { ..bait, at: (Vector.of(bait.at) + shift).rounded() }
  })
}

pub fn draw_food(pen: Pen, food: Food) {
  match food {
    :seed => draw_seed(pen)
    :mouse => draw_mouse(pen)
  }
}

// It's a small heap, with a few grains spilled in front.
fn draw_seed(pen: Pen) {
  pen.outlined("M-12 5 Q-7 -2 -3 -8 Q0 -11 3 -8 Q7 -2 12 5 Q0 10 -12 5 Z", color_of(:seed))
  pen.stroke(
    "M-1 -6 l1.5 1 M-5 0 l-1.5 1.5 M5 -0.5 l1 1.5 M-2.5 4.5 h1.5 M4 5 l1.5 -0.7",
    "#a8650f",
    1.5,
  )
  for (x, y) in [(-10.0, 10.0), (2.0, 11.5), (12.0, 9.5)] {
    pen.oval(x, y, 2.2, 1.4, color_of(:seed))
  }
}

// It's a clockwork mouse, with a key in its back.
fn draw_mouse(pen: Pen) {
  pen.stroke("M-9 4 q-7 2 -6 -3 t-3 -5", color_of(:mouse), 1.5)
  pen.stroke("M-3 -5 V-10", "#d9dde6", 1.6)
  pen.ring(-5.4, -11.0, 1.9, "#d9dde6", 1.3)
  pen.ring(-0.6, -11.0, 1.9, "#d9dde6", 1.3)
  pen.outlined("M-10 6 C-13 -9 5 -11 14 4 Q13 6 10 6 Z", color_of(:mouse))
  pen.outlined("M0.5 -5 a3.6 3.6 0 1 1 4.4 3.4", "#ffd9ea")
  pen.disc(8.2, 1.0, 1.1, ink)
  pen.disc(14.0, 4.0, 1.4, ink)
}
