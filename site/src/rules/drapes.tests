import ./helpers { at }

fn cloths(rows: [Str]) -> List<(Int, Int, Int, Int)> {
  hang(rows).map(it => (it.left, it.top, it.right, it.bottom))
}

test "a curtain over a single tile hangs from wall to wall, whichever way the wall runs" {
  expect cloths(["#:#"]) == [(400, 160, 800, 240)]
  expect cloths(["#", ":", "#"]) == [(160, 400, 240, 800)]
}

test "a doorway that's deeper than it's wide is still hung from wall to wall" {
  expect cloths(["##", "::", "##"]) == [(160, 400, 240, 800), (560, 400, 640, 800)]
}

test "away from a doorway, a curtain follows its tiles, or stands out from a wall" {
  expect cloths([":", ":"]) == [(160, 0, 240, 800)]
  expect cloths(["::", ":."]) == [(0, 160, 800, 240), (160, 0, 240, 800)]
  expect cloths([":", "#"]) == [(160, 0, 240, 400)]
  expect cloths([":"]) == [(0, 160, 400, 240)]
}

type Mark = bare | wall | curtain

test "whatever is round it, a doorway's curtain has no gap" (grid: [[Mark; 5]; 5]) {
  (width, is_upright) = (each(1..=3), each(false, true))
  var marks = grid
  for i in 0..width + 2 {
    mark: Mark = if 1 <= i <= width { :curtain } else { :wall }
    if is_upright { marks[i][2] = mark } else { marks[2][i] = mark }
  }

  picture = marks.map(row => row.map(it => [".", "#", ":"][Int(it)]).join("")).join("\n")
  found = hang(picture.lines())
  far = 400 * (width + 1)
  posts = if is_upright { [at(1000, 400), at(1000, far)] } else { [at(400, 1000), at(far, 1000)] }
  expect found.any(cloth => posts.all(post => cloth.has(post)))

  // Every curtain tile has some cloth, and no other tile has any.
  for y, row in marks {
    for x, mark in row {
      expect found.any(cloth => cloth.has(at(x * 400 + 200, y * 400 + 200))) == (mark == :curtain)
    }
  }
}
