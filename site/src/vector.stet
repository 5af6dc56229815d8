import ./rules/geometry { Point, Rect }

// A position or a direction in millimeters, for the sums that whole numbers are too coarse for.
pub data Vector { x: F64 = 0.0, y: F64 = 0.0 }
pub Vector is vector

pub fn Vector.of(point: Point) -> Vector { Vector { x: F64(point.x), y: F64(point.y) } }

pub fn Vector.rounded(self) -> Point {
  Point { x: @x.round().to_int_clamped(), y: @y.round().to_int_clamped() }
}

pub fn Vector.dot(self, other: Vector) -> F64 { @x * other.x + @y * other.y }
pub fn Vector.length(self) -> F64 { @dot(self).sqrt() }

// The same direction at another length. A vector of zero has no direction, and stays zero.
pub fn Vector.with_length(self, length: F64) -> Vector {
  if @length() == 0.0 { self } else { self * (length / @length()) }
}

pub fn Vector.angle(self) -> F64 { @y.atan2(@x) }

pub fn Vector.toward(angle: F64) -> Vector { Vector { x: angle.cos(), y: angle.sin() } }

pub fn Vector.nearest_in(self, rect: Rect) -> Vector {
  Vector {
    x: @x.clamp(F64(rect.left), F64(rect.right)),
    y: @y.clamp(F64(rect.top), F64(rect.bottom)),
  }
}

// How far along the line from `from` to `to` its nearest point is, from 0 to 1.
pub fn Vector.share_along(self, from: Vector, to: Vector) -> F64 {
  line = to - from
  ((self - from).dot(line) / line.dot(line)).clamp(0.0, 1.0)
}
