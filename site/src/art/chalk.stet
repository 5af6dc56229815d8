// All that Hint draws. A line is dashed, and ends in an arrow. A spot is a cross, in a frame that's
// wide enough to go round a bait.
import math { tau }
import ./baits { color_of, draw_bait }
import ./pen { Pen, ink, path_through }
import ../levels { ChalkLine, Hint }
import ../rules/bait { Bait, Food }
import ../rules/geometry { Rect }
import ../rules/room { floor }
import ../rules/spots { Spot }
import ../vector { Vector }

const arrowhead = "M4 0 L-12 -9 L-8 0 L-12 9 Z"
const cross = "M-5.5 0 H5.5 M0 -5.5 V5.5"
const frame = "M27 0 L0 27 L-27 0 L0 -27 Z"

// A bait that's further than this from a spot, in millimeters, is clear of its frame.
const reach = 420

// A seed and a mouse whose middles are this far apart can both be made out.
const clearance = 170

// A count whose middle is in here is wholly on the board.
const counts_area = Rect {
  left: 150,
  top: 150,
  right: floor.right - 150,
  bottom: floor.bottom - 150,
}

// A seed's frame is a diamond and a mouse's is a square, so that both show on one spot.
table slant(food: Food) -> F64 {
  :seed  => 0.0
  :mouse => tau / 8.0
}

// This draws the baits too, since a spot's mark goes partly under them and partly over.
pub fn draw_hint_and_baits(pen: Pen, hint: Hint, laid: [Bait], clock: F64) {
  for line in hint.lines { draw_line(pen, line, clock) }
  baits: [Bait] = if hint.spots.is_empty() { laid } else { parted(laid, pen.down()) }
  draw_under_baits(pen, hint.spots)
  for bait in baits { draw_bait(pen, bait) }
  draw_over_baits(pen, hint.spots, baits)
}

fn draw_line(pen: Pen, line: ChalkLine, clock: F64) {
  (points, color) = (line.points, color_of(line.food))
  (before, tip) = (Vector.of(points[points.size - 2]), Vector.of(points[points.size - 1]))
  pen.faded(0.75, () => {
    pen.dashed([110.0, 110.0], -120.0 * clock, () => pen.stroke(path_through(points), color, 26.0))
    pen.at(tip, (tip - before).angle(), () => pen.outlined(arrowhead, color))
  })
}

// Where to draw the baits so that a seed and a mouse don't hide each other. They step aside from
// the line between them, which two trails may share, and the mouse takes the side toward `down`.
fn parted(baits: [Bait], down: Vector) -> List<Bait> {
  baits.map(bait => {
    others = baits.filter(it => it.food != bait.food and it.at.is_within(clearance, bait.at))
    other = others.min_by(it => it.at.squared_distance(bait.at)) else return bait
    (seed, mouse) = if bait.food == :seed { (bait.at, other.at) } else { (other.at, bait.at) }
    gap = Vector.of(mouse) - Vector.of(seed)
    aside = if seed == mouse { down } else { Vector { x: -gap.y, y: gap.x } }
    step = F64(clearance * clearance - seed.squared_distance(mouse)).sqrt() / 2.0
    shift = aside.with_length(
      if (aside.dot(down) >= 0.0) == (bait.food == :mouse) { step } else { -step }
    )
    Bait { ..bait, at: (Vector.of(bait.at) + shift).rounded() }
  })
}

// Each layer is drawn for all the marks at once, so that one's dark edge doesn't hide another.
fn draw_under_baits(pen: Pen, spots: [Spot]) {
  on_each(pen, spots, _ => pen.stroke(frame, ink, 6.0))
  on_each(pen, spots, color => pen.stroke(frame, color, 3.5))
  on_each(pen, spots, _ => pen.disc(0.0, 0.0, 8.5, ink))
  on_each(pen, spots, color => pen.stroke(cross, color, 3.0))
}

// Where a frame crosses a bait, each shows through the other.
fn draw_over_baits(pen: Pen, spots: [Spot], baits: [Bait]) {
  crossed = spots.filter(spot => baits.any(it => it.at.is_within(reach, spot.at)))
  pen.faded(0.6, () => on_each(pen, crossed, color => pen.stroke(frame, color, 3.5)))

  var taken = spots.map(it => Vector.of(it.at)) + baits.map(it => Vector.of(it.at))
  for spot in spots.filter(it => it.count > 1) {
    place = clearest_corner(spot, taken)
    taken.push(place)
    pen.upright(place, () => {
      pen.disc(0.0, 0.0, 15.0, ink)
      pen.write("{spot.count}", color_of(spot.food), 22.0)
    })
  }
}

fn on_each(pen: Pen, spots: [Spot], draw: fn(Str)) {
  for spot in spots {
    pen.at(Vector.of(spot.at), slant(spot.food), () => draw(color_of(spot.food)))
  }
}

// A count goes just off the corner of its frame that's furthest from anything else.
fn clearest_corner(spot: Spot, taken: [Vector]) -> Vector {
  corners = [0.0, 0.25, 0.5, 0.75]
    .map(turn => Vector.of(spot.at) + Vector.toward(slant(spot.food) + turn * tau) * 400.0)
    .map(it => it.nearest_in(counts_area))
  corners.max_by(corner => taken.map(it => (it - corner).length()).min() else 0.0)
    else panic("a frame has corners")
}
