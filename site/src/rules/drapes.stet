// Which way the curtains in a room's picture hang.
import ./floor_plan { furnishing_mark, tile }
import ./geometry { Rect }

const thickness = 80

table Way | x: Int | y: Int {
  across  | 1      | 0
  down    | 0      | 1
}

// A line of curtain tiles, and how many of its two ends are at a wall.
data Line { length: Int = 1, walls: Int = 0 }

// The cloth of each curtain, which runs along the middle of its tiles.
pub fn hang(rows: [Str]) -> List<Rect> {
  inset = (tile - thickness) / 2
  var found = List<Rect>()
  for y, row in rows {
    for x in 0..row.size {
      for way in Way.all {
        if not hangs(rows, x, y, way) or hangs(rows, x - way.x, y - way.y, way) { continue }
        var length = 1
        while hangs(rows, x + length * way.x, y + length * way.y, way) { length += 1 }
        (left, top) = (x * tile + inset * way.y, y * tile + inset * way.x)
        (width, height) = if way == :across {
          (length * tile, thickness)
        } else {
          (thickness, length * tile)
        }

        found.push(Rect { left, top, right: left + width, bottom: top + height })
      }
    }
  }

  found
}

// In a doorway a curtain goes from wall to wall. Elsewhere it joins the curtains beside it, or else
// stands out from a wall.
fn hangs(rows: [Str], x: Int, y: Int, way: Way) -> Bool {
  if not has_at(rows, x, y, furnishing_mark(:curtain)) { return false }
  along = line_through(rows, x, y, way)
  athwart = line_through(rows, x, y, if way == :across { :down } else { :across })
  if along.walls == 2 or athwart.walls == 2 { return along.walls == 2 }
  if along.length > 1 or athwart.length > 1 { return along.length > 1 }
  if along.walls == athwart.walls { way == :across } else { along.walls > athwart.walls }
}

fn line_through(rows: [Str], x: Int, y: Int, way: Way) -> Line {
  var line = Line {}
  for sign in [-1, 1] {
    var reach = sign
    while has_at(rows, x + reach * way.x, y + reach * way.y, furnishing_mark(:curtain)) {
      line.length += 1
      reach += sign
    }

    if has_at(rows, x + reach * way.x, y + reach * way.y, furnishing_mark(:wall)) {
      line.walls += 1
    }
  }

  line
}

fn has_at(rows: [Str], x: Int, y: Int, mark: Str) -> Bool {
  0 <= y < rows.size and 0 <= x < rows[y].size and mark.has(rows[y][x])
}
