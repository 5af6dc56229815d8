import ./helpers { at }

const square = Rect { left: 10, top: 10, right: 20, bottom: 20 }

expect at(1, 2).is_within(5, at(4, 6)) and not at(1, 2).is_within(5, at(4, 7))
expect square.grown(3) == Rect { left: 7, top: 7, right: 23, bottom: 23 }

test "a line meets a rectangle that it crosses, ends in or only grazes" {
  expect square.meets(at(0, 15), at(30, 15))
  expect square.meets(at(0, 0), at(12, 12))
  expect square.meets(at(15, 15), at(15, 15))
  expect square.meets(at(0, 20), at(20, 0))
}

test "a line misses a rectangle that it stops short of, or whose corner it passes" {
  expect not square.meets(at(0, 15), at(9, 15))
  expect not square.meets(at(0, 19), at(19, 0))
  expect not square.meets(at(41, 0), at(0, 41))
}
