import math { pi }
import ./palace { areas_of }
import ./pen { Pen, gold, ink, ramp }
import ../rules/body { Body }
import ../rules/geometry { Point, Rect }
import ../rules/room { Room }
import ../vector { Vector }

const pleat_width = 70

// Curtains hang above the griffin, and part where it pushes through.
pub fn draw(pen: Pen, room: Room, griffin: Body, clock: F64) {
  for area in areas_of(room, :curtain) {
    (top, bottom) = rail_of(area)
    along = (bottom - top).with_length(1.0)
    for offset in 0..max(area.width(), area.height()) / pleat_width {
      place = top + along * (F64(offset * pleat_width) + 45.0)
      sway = 2.5 * (1.5 * clock + 0.9 * F64(offset)).sin()
      color = if offset % 2 == 0 { "#c42b45" } else { "#92183a" }
      pen.at(parted(place, griffin), along.angle() + pi / 2.0, () => {
        pen.oval(sway, 0.0, 12.5, 6.0, ink)
        pen.oval(sway, 0.0, 11.5, 5.0, color)
      })
    }

    pen.stroke("M{top.x} {top.y} L{bottom.x} {bottom.y}", gold, 24.0)
    for end in [top, bottom] { pen.disc(end.x, end.y, 45.0, gold) }
  }
}

fn rail_of(area: Rect) -> (Vector, Vector) {
  middle = area.center()
  if area.height() > area.width() {
    (Vector.of(Point { ..middle, y: area.top }), Vector.of(Point { ..middle, y: area.bottom }))
  } else {
    (Vector.of(Point { ..middle, x: area.left }), Vector.of(Point { ..middle, x: area.right }))
  }
}

fn parted(place: Vector, griffin: Body) -> Vector {
  (eagle, lion) = (Vector.of(griffin.eagle), Vector.of(griffin.lion))
  away = place - (eagle + (lion - eagle) * place.share_along(eagle, lion))
  place + away.with_length(170.0 * ramp(away.length(), 420.0, 0.0))
}
