import math { tau }
import ./effects
import ./pen { Pen, gold, ramp, scatter, shadow }
import ../rules/room { Pottery, Vase }
import ../vector { Vector }

table glaze(kind: Pottery) -> Str {
  :jug   => "#c9855a"
  :delft => "#f2f6ff"
  :urn   => "#e8763a"
  :ming  => "#57d1a8"
}

table decoration(kind: Pottery) -> Str {
  :jug   => "#f0d9b0"
  :delft => "#2c55c4"
  :urn   => "#2b1c22"
  :ming  => gold
}

table silhouette(kind: Pottery) -> Str {
  :jug   => "M-8 -13 H6 L5 -8 Q15 0 7 12 H-7 Q-14 1 -5 -8 Z"
  :delft => "M-6 -19 H6 Q2 -13 6 -9 Q19 0 6 13 H-6 Q-19 0 -6 -9 Q-2 -13 -6 -19 Z"
  :urn   => "M-8 -20 H8 L4 -14 Q20 -8 3 9 L7 13 H-7 L-3 9 Q-20 -8 -4 -14 Z"
  :ming  => "M-5 -23 H5 L3.5 -18 C19 -17 13 -1 7 13 H-7 C-13 -1 -19 -17 -3.5 -18 Z"
}

table pattern(kind: Pottery) -> Str {
  :jug   => "M-9 1 H9"
  :delft => "M-8 -5 H8 M-7 8 H7 M-9 1.5 q2.2 -4 4.5 0 t4.5 0 t4.5 0 t4.5 0 M-3 -16 H3"
  :urn   => "M-9 -9 H9 M-8 -2 v-3 h4 v3 h4 v-3 h4 v3 h4 v-3 M-6 2 H6"
  :ming  => "M-9 -13 H9 M-6 10 H6 M4 -9 C-10 -10 -8 -2 0 -2 S7 6 -4 6 M-4 -21.5 H4"
}

table handles(kind: Pottery) -> Str {
  :jug => "M6 -9 Q17 -8 10 3"
  :urn => "M5 -16 Q15 -19 11 -8 M-5 -16 Q-15 -19 -11 -8"
  else => ""
}

pub fn draw_vase(pen: Pen, vase: Vase) {
  kind = vase.kind
  pen.upright(Vector.of(vase.at), () => {
    pen.oval(3.0, 11.0, 13.0, 5.5, shadow)
    pen.stroke(handles(kind), glaze(kind), 2.4)
    pen.outlined(silhouette(kind), glaze(kind))
    pen.stroke(pattern(kind), decoration(kind), 1.7)
    pen.stroke("M-6 -7 Q-8.5 -4 -7.5 0", "rgb(255 255 255 / 0.6)", 1.4)
  })
}

// `age` is the number of steps since it broke.
pub fn draw_shards(pen: Pen, vase: Vase, age: F64) {
  flight = 1.0 - (-age / 6.0).exp()
  pen.upright(Vector.of(vase.at), () => {
    for index in 0..9 {
      luck = scatter(vase.at.x + 3 * vase.at.y + index)
      place = Vector.toward(tau * (F64(index) + luck) / 9.0) * (8.0 + 24.0 * luck) * flight
      pen.moved(place.x, place.y, 9.0 * luck * flight, () => {
        pen.outlined("M-5 -3 L6 -4 L3 1 L-1 6 Z", glaze(vase.kind))
        if index % 2 == 0 { pen.stroke("M-2 -1 L2 -1.5", decoration(vase.kind), 1.5) }
      })
    }
  })
}

pub fn draw_price(pen: Pen, vase: Vase, age: F64) {
  if age >= 45.0 { return }
  pen.upright(Vector.of(vase.at), () => pen.faded(ramp(age, 45.0, 30.0), () => {
    effects.write(pen, "−{vase.kind.price.with_commas()}", 0.0, -22.0 - 0.5 * age, 28.0, "#ff8a7a")
  }))
}
