import ./body { Body }
import ./geometry { Point }

pub fn at(x: Int, y: Int) -> Point { Point { x, y } }

// The lion is at the origin, and the eagle is to its right.
pub fn facing_right() -> Body {
  Body.between(at(1200, 0), at(0, 0)) else panic("a griffin is 1200 long")
}
