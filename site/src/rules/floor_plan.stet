// Reads a room from a picture made of characters, one for each tile of the floor.
//
//   #  wall       =  table      ~  pool       :  curtain    ,  carpet     .  bare floor
//   j  jug        v  Delft      u  urn        m  Ming
//   E  eagle      L  lion       B  bed        P  pillow
import ./body { Body }
import ./drapes
import ./geometry { Point, Rect }
import ./room { Bed, Fixture, Furnishing, Pottery, Room, Supply, Vase }

pub const tile = 400

pub table furnishing_mark(kind: Furnishing) -> Str {
  :wall    => "#"
  :table   => "="
  :pool    => "~"
  :curtain => ":"
  :carpet  => ","
}

pub table pottery_mark(kind: Pottery) -> Str {
  :jug   => "j"
  :delft => "v"
  :urn   => "u"
  :ming  => "m"
}

// This gives none unless the picture has one bed with a pillow, and a griffin that fits.
pub fn read_room(picture: Str, supply: Supply) -> Room? {
  rows = picture.lines()
  bed = Bed { area: try only(areas(rows, "BP")), pillow: try only(areas(rows, "P")) }
  start = try Body.between(try only(places(rows, "E")), try only(places(rows, "L")))
  fixtures =
    Furnishing.all.flat_map(kind => areas_of(kind, rows).map(area => Fixture { kind, area }))
  vases =
    Pottery.all.flat_map(kind => places(rows, pottery_mark(kind)).map(at => Vase { kind, at }))
  Room.furnished(fixtures, vases, bed, start, supply)
}

fn only<T: Copy>(items: [T]) -> T? {
  if items.size == 1 { items[0] } else { none }
}

// A curtain hangs along the middle of its tiles, and everything else fills them.
fn areas_of(kind: Furnishing, rows: [Str]) -> List<Rect> {
  if kind == :curtain { drapes.hang(rows) } else { areas(rows, furnishing_mark(kind)) }
}

// The middle of each tile that has one of the marks.
fn places(rows: [Str], marks: Str) -> List<Point> {
  var found = List<Point>()
  for y, row in rows {
    for x, mark in row.bytes {
      if marks.has(mark) {
        found.push(Point { x: x * tile + tile / 2, y: y * tile + tile / 2 })
      }
    }
  }

  found
}

// Covers the marked tiles with rectangles, by joining each run in a row to a like one above it.
fn areas(rows: [Str], marks: Str) -> List<Rect> {
  var found = List<Rect>()
  for y, row in rows {
    for (left, right) in runs(row, marks) {
      (top, bottom) = (y * tile, (y + 1) * tile)
      match found.find_where(it => it.left == left and it.right == right and it.bottom == top) {
        some(above) => found[above] = Rect { ..found[above], bottom }
        none => found.push(Rect { left, top, right, bottom })
      }
    }
  }

  found
}

// The left and right edge of each run of marked tiles.
fn runs(row: Str, marks: Str) -> List<(Int, Int)> {
  var found = List<(Int, Int)>()
  for x, mark in row.bytes {
    if not marks.has(mark) { continue }
    if x > 0 and marks.has(row[x - 1]) {
      found[found.size - 1].1 += tile
    } else {
      found.push((x * tile, (x + 1) * tile))
    }
  }

  found
}
