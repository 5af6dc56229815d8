// Small flourishes. Each is worked out from its age in steps, so a replay can be wound either way.
import browser
import math { tau }
import ./baits { color_of }
import ./pen { Pen, gold, ink, ramp, scatter }
import ../rules/bait { Bait }
import ../rules/body { Body }
import ../vector { Vector }

pub fn draw_crumbs(pen: Pen, bait: Bait, age: F64) {
  if age > 20.0 { return }
  pen.upright(Vector.of(bait.at), () => pen.faded(1.0 - age / 20.0, () => {
    for index in 0..7 {
      crumb = Vector.toward(tau * (F64(index) + scatter(index)) / 7.0) * (8.0 + 5.0 * age.sqrt())
      pen.disc(crumb.x, crumb.y, 2.2, color_of(bait.food))
    }
  }))
}

// Words that are centered on a place, in letters that are `size` centimeters high.
pub fn write(pen: Pen, words: Str, x: F64, y: F64, size: F64, color: Str) {
  pen.context.font = "italic bold {size}px Georgia, 'Liberation Serif', serif"
  pen.context.text_align = :center
  pen.context.text_baseline = :middle
  pen.context.line_width = size / 5.0
  pen.context.stroke_style = ink
  pen.context.stroke_text(words, x, y)
  pen.context.fill_style = color
  pen.context.fill_text(words, x, y)
}

pub fn draw_rain_cloud(pen: Pen, griffin: Body, age: F64, clock: F64) {
  pen.upright(Vector.of(griffin.eagle), () => pen.faded(ramp(age, 0.0, 20.0), () => {
    for index in 0..5 {
      fall = 20.0 * (1.6 * clock + scatter(index)).floor_mod(1.0)
      pen.stroke("M{8.0 * F64(index) - 16.0} {fall - 36.0} l-1 5", "#9fd4f5", 1.8)
    }

    pen.outlined(
      "M-24 -34 a9 9 0 0 1 -1 -17 a14 14 0 0 1 25 -7 a12 12 0 0 1 21 6 a9 9 0 0 1 3 18 Z",
      "#7b8296",
    )
    write(pen, "Hmph.", 0.0, -44.0, 14.0, "white")
  }))
}

// The blanket is pulled up over the lion half, and the snores drift off the eagle.
pub fn draw_bedtime(pen: Pen, griffin: Body, age: F64, clock: F64) {
  (eagle, lion) = (Vector.of(griffin.eagle), Vector.of(griffin.lion))
  edge = -10.0 + 72.0 * ramp(age, 5.0, 40.0)
  pen.at(lion, (eagle - lion).angle(), () => pen.faded(ramp(age, 0.0, 12.0), () => {
    pen.outlined("M{edge} -25 H-10 Q-22 -25 -22 -13 V13 Q-22 25 -10 25 H{edge} Z", "#3d4fa3")
    for index in 0..8 {
      x = edge - 12.0 - 9.0 * F64(index)
      if x > -16.0 { pen.disc(x, [-13.0, 4.0, 15.0, -5.0][index % 4], 2.0, gold) }
    }

    pen.outlined("M{edge - 4.0} -26 h9 q4 26 0 52 h-9 q4 -26 0 -52 Z", "#fff6e4")
  }))

  pen.upright(eagle, () => {
    for index in 0..3 {
      rise = (0.35 * clock + F64(index) / 3.0).floor_mod(1.0)
      opacity = ramp(age, 15.0, 40.0) * ramp(rise, 0.0, 0.15) * ramp(rise, 1.0, 0.7)
      pen.faded(
        opacity,
        () => write(pen, "z", 8.0 + 28.0 * rise, -20.0 - 46.0 * rise, 16.0 + 18.0 * rise, "white"),
      )
    }
  })
}
