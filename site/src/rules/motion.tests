import ./helpers { at, facing_right }

fn after(steps: Int, eagle_goal: Point?, lion_goal: Point?, walls: [Rect] = []) -> Body {
  var now = facing_right()
  for _ in 0..steps { now = pulled(now, eagle_goal, lion_goal, walls) }
  now
}

fn ends(of: Body) -> (Point, Point) { (of.eagle, of.lion) }

test "pulling together goes twice as fast as dragging" {
  expect ends(after(10, at(9000, 0), at(9000, 0))) == (at(1440, 0), at(240, 0))
  expect ends(after(10, at(9000, 0), none)) == (at(1320, 0), at(120, 0))
  expect ends(after(10, none, at(-9000, 0))) == (at(1080, 0), at(-120, 0))
}

test "pulling both halves to one side slides the body sideways" {
  expect ends(after(10, at(1200, 9000), at(0, 9000))) == (at(1200, 240), at(0, 240))
}

test "pulling the halves to opposite sides turns the body on the spot" {
  turned = after(200, at(600, 9000), at(600, -9000))
  expect turned.eagle.is_within(20, at(600, 600)) and turned.lion.is_within(20, at(600, -600))
}

test "a tug of war goes nowhere, and nor does a body with no goals" {
  expect after(10, at(9000, 0), at(-9000, 0)) == facing_right()
  expect after(10, none, none) == facing_right()
}

test "a wall stops the flesh, however thin it is" {
  wall = Rect { left: 2000, top: -5000, right: 2000, bottom: 5000 }
  expect after(100, at(9000, 0), at(9000, 0), walls: [wall]).eagle.is_within(2, at(1850, 0))
}

test "the body slides round a doorpost and through a narrow door" {
  posts = [
    Rect { left: 2000, top: -5000, right: 2400, bottom: 200 },
    Rect { left: 2000, top: 600, right: 2400, bottom: 5000 },
  ]
  expect after(300, at(9000, 2400), none, walls: posts).lion.x > 2400
}

type Near = Int where -3000 <= it <= 3000

test "a half that pulls alone gets nearer its goal" (x: Near, y: Near) {
  (start, goal) = (facing_right(), at(x, y))
  if not goal.is_within(100, start.eagle) {
    expect after(1, goal, none).eagle.squared_distance(goal) < start.eagle.squared_distance(goal)
  }

  if not goal.is_within(100, start.lion) {
    expect after(1, none, goal).lion.squared_distance(goal) < start.lion.squared_distance(goal)
  }
}
