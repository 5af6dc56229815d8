import ./pen { Pen, ink, scatter, shadow }
import ../rules/bait { Bait, Food }
import ../vector { Vector }

// Everything that has to do with a food, or with the half that eats it, is in that food's color.
pub table color_of(food: Food) -> Str {
  :seed  => "#ffd84d"
  :mouse => "#ff9ecb"
}

pub fn draw_bait(pen: Pen, bait: Bait) {
  tilt = scatter(bait.at.x + 7 * bait.at.y) - 0.5
  pen.upright(Vector.of(bait.at), () => pen.moved(0.0, 0.0, 0.4 * tilt, () => {
    pen.oval(1.5, 3.0, 11.0, 8.0, shadow)
    draw_food(pen, bait.food)
  }))
}

pub fn draw_food(pen: Pen, food: Food) {
  match food {
    :seed => draw_seed(pen)
    :mouse => draw_mouse(pen)
  }
}

// It's a small heap, with a few grains spilled in front.
fn draw_seed(pen: Pen) {
  pen.outlined("M-12 5 Q-7 -2 -3 -8 Q0 -11 3 -8 Q7 -2 12 5 Q0 10 -12 5 Z", color_of(:seed))
  pen.stroke(
    "M-1 -6 l1.5 1 M-5 0 l-1.5 1.5 M5 -0.5 l1 1.5 M-2.5 4.5 h1.5 M4 5 l1.5 -0.7",
    "#a8650f",
    1.5,
  )
  for (x, y) in [(-10.0, 10.0), (2.0, 11.5), (12.0, 9.5)] {
    pen.oval(x, y, 2.2, 1.4, color_of(:seed))
  }
}

// It's a clockwork mouse, with a key in its back.
fn draw_mouse(pen: Pen) {
  pen.stroke("M-9 4 q-7 2 -6 -3 t-3 -5", color_of(:mouse), 1.5)
  pen.stroke("M-3 -5 V-10", "#d9dde6", 1.6)
  pen.ring(-5.4, -11.0, 1.9, "#d9dde6", 1.3)
  pen.ring(-0.6, -11.0, 1.9, "#d9dde6", 1.3)
  pen.outlined("M-10 6 C-13 -9 5 -11 14 4 Q13 6 10 6 Z", color_of(:mouse))
  pen.outlined("M0.5 -5 a3.6 3.6 0 1 1 4.4 3.4", "#ffd9ea")
  pen.disc(8.2, 1.0, 1.1, ink)
  pen.disc(14.0, 4.0, 1.4, ink)
}
