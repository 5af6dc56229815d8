// Marks on the floor that help the keeper, and that the griffin takes no notice of.
import ./baits { color_of }
import ./palace
import ./pen { Pen, gold, ink, path_through }
import ../rules/bait { diet }
import ../rules/body { Half }
import ../rules/floor_plan { tile }
import ../rules/geometry { Point, Rect }
import ../rules/replay { Replay }
import ../rules/room { floor }
import ../rules/stroke { Tool }
import ../rules/walk { Frame }
import ../vector { Vector }

// A faint line shows where each half has been.
pub fn draw_tracks(pen: Pen, frames: [Frame]) {
  for half in Half.all {
    places = frames.chunks(4).map(few => few[0].body.end(half))
    pen.faded(0.28, () => pen.stroke(path_through(places), color_of(diet(half)), 36.0))
  }
}

// The tracks of an earlier walk, with a red ring round each vase that it broke.
pub fn draw_attempt(pen: Pen, attempt: Replay) {
  draw_tracks(pen, attempt.walk.frames)
  for each in attempt.breakages {
    pen.upright(Vector.of(each.vase.at), () => pen.ring(0.0, -2.0, 24.0, "#ff6b5b", 2.5))
  }
}

// The ring has the color of the bait that's in hand, or else shows how far the tool reaches.
pub fn draw_cursor(pen: Pen, tool: Tool, place: Point) {
  (color, radius) = match tool {
    :seed => (color_of(:seed), 150)
    :mice => (color_of(:mouse), 150)
    :hand | :broom => ("white", stroke.reach)
  }

  pen.faded(0.7, () => pen.ring(F64(place.x), F64(place.y), F64(radius), color, 20.0))
}

// The builder's chalk lines, between the tiles that can be changed.
pub fn draw_grid(pen: Pen) {
  var lines = ""
  for x in tile..floor.right by tile { lines.add("M{x} {tile} V{floor.bottom - tile} ") }
  for y in tile..floor.bottom by tile { lines.add("M{tile} {y} H{floor.right - tile} ") }
  pen.stroke(lines, "rgb(255 255 255 / 0.16)", 10.0)
}

// The tiles of the piece that's in hand.
pub fn draw_footprint(pen: Pen, area: Rect, clock: F64) {
  pen.dashed([90.0, 70.0], -80.0 * clock, () => pen.stroke(palace.outline(area), gold, 28.0))
}

// The tiles that a click would change.
pub fn draw_target(pen: Pen, area: Rect) {
  pen.fill(palace.outline(area), "rgb(255 255 255 / 0.15)")
  pen.stroke(palace.outline(area), ink, 44.0)
  pen.stroke(palace.outline(area), "white", 22.0)
}
