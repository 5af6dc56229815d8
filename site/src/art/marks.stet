// Marks on the floor that help the keeper, and that the griffin takes no notice of.
import ./baits { color_of }
import ./palace
import ./pen { Pen, gold, ink }
import ../levels { Chalk }
import ../rules/bait { diet }
import ../rules/body { Half }
import ../rules/floor_plan { tile }
import ../rules/geometry { Point, Rect }
import ../rules/replay { Replay }
import ../rules/room { floor }
import ../rules/stroke { Tool }
import ../rules/walk { Frame }
import ../vector { Vector }

// A faint line shows where each half has been.
pub fn draw_tracks(pen: Pen, frames: [Frame]) {
  for half in Half.all {
    places = frames.chunks(4).map(few => few[0].body.end(half))
    pen.faded(0.28, () => pen.stroke(through(places), color_of(diet(half)), 36.0))
  }
}

// The tracks of an earlier walk, with a red ring round each vase that it broke.
pub fn draw_attempt(pen: Pen, attempt: Replay) {
  draw_tracks(pen, attempt.walk.frames)
  for each in attempt.breakages {
    pen.upright(Vector.of(each.vase.at), () => pen.ring(0.0, -2.0, 24.0, "#ff6b5b", 2.5))
  }
}

pub fn draw_chalk_line(pen: Pen, chalk: Chalk, clock: F64) {
  color = color_of(chalk.food)
  pen.faded(0.75, () => {
    pen.dashed([110.0, 110.0], -120.0 * clock, () => pen.stroke(through(chalk.points), color, 26.0))
    draw_arrowhead(pen, chalk.points, color)
  })
}

// The ring has the color of the bait that's in hand, or else shows how far the tool reaches.
pub fn draw_cursor(pen: Pen, tool: Tool, place: Point) {
  (color, radius) = match tool {
    :seed => (color_of(:seed), 150)
    :mice => (color_of(:mouse), 150)
    :hand | :broom => ("white", stroke.reach)
  }

  pen.faded(0.7, () => pen.ring(F64(place.x), F64(place.y), F64(radius), color, 20.0))
}

// The builder's chalk lines, between the tiles that can be changed.
pub fn draw_grid(pen: Pen) {
  var lines = ""
  for x in tile..floor.right by tile { lines.add("M{x} {tile} V{floor.bottom - tile} ") }
  for y in tile..floor.bottom by tile { lines.add("M{tile} {y} H{floor.right - tile} ") }
  pen.stroke(lines, "rgb(255 255 255 / 0.16)", 10.0)
}

// The tiles of the piece that's in hand.
pub fn draw_footprint(pen: Pen, area: Rect, clock: F64) {
  pen.dashed([90.0, 70.0], -80.0 * clock, () => pen.stroke(palace.outline(area), gold, 28.0))
}

// The tiles that a click would change.
pub fn draw_target(pen: Pen, area: Rect) {
  pen.fill(palace.outline(area), "rgb(255 255 255 / 0.15)")
  pen.stroke(palace.outline(area), ink, 44.0)
  pen.stroke(palace.outline(area), "white", 22.0)
}

fn draw_arrowhead(pen: Pen, points: [Point], color: Str) {
  (before, tip) = (Vector.of(points[points.size - 2]), Vector.of(points[points.size - 1]))
  pen.at(tip, (tip - before).angle(), () => pen.outlined("M4 0 L-12 -9 L-8 0 L-12 9 Z", color))
}

fn through(places: [Point]) -> Text { "M" + places.map(place => "{place.x} {place.y}").join(" L") }
