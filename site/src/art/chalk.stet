// Hint's marks for single baits. Each is a cross, in a frame that's wide enough to go round a bait.
import math { tau }
import ./baits { color_of }
import ./pen { Pen, ink }
import ../levels { Chalk }
import ../rules/bait { Bait, Food }
import ../rules/geometry { Rect }
import ../rules/room { floor }
import ../rules/spots { Spot, spots_for }
import ../vector { Vector }

const cross = "M-5.5 0 H5.5 M0 -5.5 V5.5"
const frame = "M27 0 L0 27 L-27 0 L0 -27 Z"

// A bait that's further than this from a spot, in millimeters, is clear of its frame.
const reach = 420

// A count whose middle is in here is wholly on the board.
const counts_area = Rect {
  left: 150,
  top: 150,
  right: floor.right - 150,
  bottom: floor.bottom - 150,
}

// A seed's frame is a diamond and a mouse's is a square, so that both show on one spot.
table slant(food: Food) -> F64 {
  :seed  => 0.0
  :mouse => tau / 8.0
}

pub fn spots_in(hint: [Chalk]) -> List<Spot> {
  singles = hint.filter(it => not it.is_line)
  spots_for(singles.flat_map(it => it.points.map(at => Bait { food: it.food, at })))
}

// Each layer is drawn for all the marks at once, so that one's dark edge doesn't hide another.
pub fn draw_under_baits(pen: Pen, spots: [Spot]) {
  on_each(pen, spots, _ => pen.stroke(frame, ink, 6.0))
  on_each(pen, spots, color => pen.stroke(frame, color, 3.5))
  on_each(pen, spots, _ => pen.disc(0.0, 0.0, 8.5, ink))
  on_each(pen, spots, color => pen.stroke(cross, color, 3.0))
}

// Where a frame crosses a bait, each shows through the other.
pub fn draw_over_baits(pen: Pen, spots: [Spot], baits: [Bait]) {
  crossed = spots.filter(spot => baits.any(it => it.at.is_within(reach, spot.at)))
  pen.faded(0.6, () => on_each(pen, crossed, color => pen.stroke(frame, color, 3.5)))

  var taken = spots.map(it => Vector.of(it.at)) + baits.map(it => Vector.of(it.at))
  for spot in spots.filter(it => it.count > 1) {
    place = clearest_corner(spot, taken)
    taken.push(place)
    pen.upright(place, () => {
      pen.disc(0.0, 0.0, 15.0, ink)
      pen.write("{spot.count}", color_of(spot.food), 22.0)
    })
  }
}

fn on_each(pen: Pen, spots: [Spot], draw: fn(Str)) {
  for spot in spots {
    pen.at(Vector.of(spot.at), slant(spot.food), () => draw(color_of(spot.food)))
  }
}

// A count goes just off the corner of its frame that's furthest from anything else.
fn clearest_corner(spot: Spot, taken: [Vector]) -> Vector {
  corners = [0.0, 0.25, 0.5, 0.75]
    .map(turn => Vector.of(spot.at) + Vector.toward(slant(spot.food) + turn * tau) * 400.0)
    .map(it => it.nearest_in(counts_area))
  corners.max_by(corner => taken.map(it => (it - corner).length()).min() else 0.0)
    else panic("a frame has corners")
}
