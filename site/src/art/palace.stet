// The parts of a room that never move.
import browser
import math { pi }
import ./pen { Pen, gold, scatter, shadow }
import ../rules/floor_plan { tile }
import ../rules/geometry { Rect }
import ../rules/room { Bed, Furnishing, Room, floor }
import ../vector { Vector }

pub fn draw(pen: Pen, room: Room, hue: Int) {
  draw_tiles(pen, hue)
  draw_carpets(pen, areas_of(room, :carpet), hue)
  draw_bed(pen, room.bed)
  draw_pools(pen, areas_of(room, :pool))
  draw_tables(pen, areas_of(room, :table))
  draw_walls(pen, areas_of(room, :wall))
}

pub fn areas_of(room: Room, kind: Furnishing) -> List<Rect> {
  room.fixtures.filter(it => it.kind == kind).map(it => it.area)
}

fn tiles_in(area: Rect) -> List<Rect> {
  var tiles = List<Rect>()
  for top in area.top..area.bottom by tile {
    for left in area.left..area.right by tile {
      tiles.push(Rect { left, top, right: left + tile, bottom: top + tile })
    }
  }

  tiles
}

fn shifted(area: Rect, by: Int) -> Rect {
  Rect {
    left: area.left + by,
    top: area.top + by,
    right: area.right + by,
    bottom: area.bottom + by,
  }
}

fn draw_tiles(pen: Pen, hue: Int) {
  pen.slab(floor, "hsl({hue} 28% 24%)")
  for index, square in tiles_in(floor) {
    is_light = (square.left + square.top) / tile % 2 == 0
    lightness = (if is_light { 33.0 } else { 28.5 }) + 1.6 * scatter(index)
    pen.slab(square, "hsl({hue} 27% {lightness}%)", inset: 5)
  }

  // Lamplight pools in the middle of the room.
  middle = floor.center()
  light = pen.context.create_radial_gradient(middle.x, middle.y, 500, middle.x, middle.y, 6000)
  light.add_color_stop(0, "rgb(255 220 160 / 0.13)")
  light.add_color_stop(1, "rgb(10 0 30 / 0.25)")
  pen.context.fill_style = light
  pen.context.fill_rect(0, 0, floor.width(), floor.height())
}

// Each layer is drawn for every wall before the next, so that walls that touch have no seam.
fn draw_walls(pen: Pen, walls: [Rect]) {
  for spread in [30, 60, 90] {
    pen.fill(walls.map(wall => outline(shifted(wall, spread))).join(" "), "rgb(10 5 20 / 0.14)")
  }

  pen.fill(walls.map(wall => outline(wall.grown(14))).join(" "), "#6b4f35")
  pen.fill(walls.map(outline).join(" "), "#c9b28a")
  for index, stone in walls.flat_map(tiles_in) {
    pen.slab(stone, "hsl(40 45% {79.0 + 5.0 * scatter(index)}%)", inset: 12, rounding: 30)
  }
}

pub fn outline(area: Rect) -> Text {
  "M{area.left} {area.top} H{area.right} V{area.bottom} H{area.left} Z"
}

// One layer of all the pools, tables or carpets. A painted one may be several rectangles, one above
// another, so a slab across each join hides the seam.
fn draw_layer(pen: Pen, areas: [Rect], color: Str, inset: Int = 0, rounding: Int = 0) {
  for area in areas {
    pen.slab(area, color, inset: inset, rounding: rounding)
    for below in areas {
      (left, right) = (max(area.left, below.left), min(area.right, below.right))
      if below.top == area.bottom and left < right {
        join = Rect { left, top: area.top, right, bottom: below.bottom }
        pen.slab(join, color, inset: inset, rounding: rounding)
      }
    }
  }
}

// A carpet is close to the floor's own color, so that nobody takes it for an obstacle.
fn draw_carpets(pen: Pen, areas: [Rect], hue: Int) {
  (wool, thread) = ("hsl({hue + 25} 34% 26%)", "hsl({hue + 25} 22% 38%)")
  draw_layer(pen, areas, wool, inset: 10)
  draw_layer(pen, areas, thread, inset: 60)
  draw_layer(pen, areas, wool, inset: 80)
  for square in areas.flat_map(tiles_in) {
    pen.at(Vector.of(square.center()), 0.0, () => {
      pen.stroke("M0 -8 L8 0 L0 8 L-8 0 Z", thread, 1.3)
      pen.disc(0.0, 0.0, 1.6, thread)
    })
  }
}

fn draw_pools(pen: Pen, areas: [Rect]) {
  for area in areas { pen.slab(shifted(area, 40), shadow, rounding: 50) }
  draw_layer(pen, areas, "#dfe3dd", rounding: 50)
  draw_layer(pen, areas, "#2a7fa3", inset: 70, rounding: 30)
  draw_layer(pen, areas, "#45a9c9", inset: 105, rounding: 40)
  for area in areas { draw_ripples(pen, area) }
}

fn draw_ripples(pen: Pen, area: Rect) {
  for index, square in tiles_in(area) {
    pen.at(Vector.of(square.center()), 0.0, () => {
      if scatter(index + area.left) > 0.72 {
        pen.fill("M0 0 L8 -3 A8.5 8.5 0 1 0 8 3 Z", "#3f8f5a")
        pen.disc(-2.0, -1.0, 2.8, "#ffd9e6")
      } else {
        pen.stroke("M-8 0 q2 -3 4 0 t4 0 t4 0 t4 0", "rgb(255 255 255 / 0.35)", 1.2)
      }
    })
  }
}

fn draw_tables(pen: Pen, areas: [Rect]) {
  for area in areas { pen.slab(shifted(area, 50), shadow, rounding: 50) }
  draw_layer(pen, areas, "#4a2a1a", rounding: 50)
  draw_layer(pen, areas, "#8a5330", inset: 24, rounding: 36)
  for area in areas { draw_plates(pen, area) }
}

fn draw_plates(pen: Pen, area: Rect) {
  for index, square in tiles_in(area) {
    pen.at(Vector.of(square.center()), 0.0, () => {
      pen.disc(0.0, 0.0, 9.5, "#c9c2b8")
      pen.disc(0.0, 0.0, 7.0, "#e9e3d8")
      pen.disc(0.0, 0.0, 3.6, ["#c8473f", "#7fa650", "#e9e3d8"][index % 3])
      pen.stroke("M-13 -6 v12 M13 -6 v12", "#c9c2b8", 1.2)
    })
  }
}

fn draw_bed(pen: Pen, bed: Bed) {
  pen.slab(shifted(bed.area, 35), shadow, rounding: 170)
  pen.slab(bed.area, gold, rounding: 170)
  pen.slab(bed.area, "#8f2444", inset: 30, rounding: 145)
  pen.slab(bed.area, "#b63558", inset: 80, rounding: 110)

  // The bed is 2 meters by 80 centimeters, and is drawn here with its pillow to the right.
  middle = Vector.of(bed.area.center())
  pen.at(middle, (Vector.of(bed.pillow.center()) - middle).angle(), () => {
    for x in [-70.0, -42.0, -14.0, 14.0] {
      pen.stroke("M{x} 0 l14 -20 l14 20 l-14 20 Z", "#9c2a4a", 1.2)
      pen.disc(x, 0.0, 1.8, gold)
    }

    pen.outlined("M52 -29 Q70 -25 90 -29 Q86 0 90 29 Q70 25 52 29 Q56 0 52 -29 Z", "#fff6e4")
    pen.moved(
      71.0,
      0.0,
      pi / 2.0,
      () => pen.fill("M-8 5 L-10 -5 L-4 0 L0 -7 L4 0 L10 -5 L8 5 Z", gold),
    )
  })
}
