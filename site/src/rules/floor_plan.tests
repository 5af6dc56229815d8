import ./helpers { at, parlor, room_of }

test "a picture gives the griffin, the bed and the vases" {
  read = room_of(parlor)
  expect (read.start.eagle, read.start.lion) == (at(1800, 1000), at(600, 1000))
  expect read.bed.area == Rect { left: 4000, top: 800, right: 6000, bottom: 1600 }
  expect read.bed.pillow == Rect { left: 5600, top: 800, right: 6000, bottom: 1600 }
  expect read.vases
    == [Vase { kind: :delft, at: at(2200, 600) }, Vase { kind: :ming, at: at(2600, 1800) }]
}

test "a table blocks only the way, a curtain only the view, and a wall both" {
  read = room_of(parlor)
  dining_table = Rect { left: 800, top: 1600, right: 1600, bottom: 2400 }
  curtain = Rect { left: 3760, top: 400, right: 3840, bottom: 1600 }
  wall = Rect { left: 3600, top: 1600, right: 4000, bottom: 2400 }
  expect read.obstacles.has(dining_table) and not read.screens.has(dining_table)
  expect read.screens.has(curtain) and not read.obstacles.has(curtain)
  expect read.obstacles.has(wall) and read.screens.has(wall)
}

test "a picture with no bed, or a griffin that doesn't fit, is refused" {
  picture = each("L..E", "L.E.BP", "L.#E.BP", "L..E.BP.BP")
  expect read_room(picture, Supply { seed: 1, mice: 1 }) is none
}

test "the rectangles cover each marked tile once, and no other" (grid: [[Bool; 4]; 4]) {
  picture = grid.map(row => row.map(is_wall => if is_wall { "#" } else { "." }).join("")).join("\n")
  found = areas(picture.lines(), "#")
  for y, row in grid {
    for x, is_wall in row {
      covering = found.count(area => area.has(at(x * 400 + 200, y * 400 + 200)))
      expect covering == if is_wall { 1 } else { 0 }
    }
  }
}
