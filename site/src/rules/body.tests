import ./helpers { at, facing_right, is_pressed }

test "a body is 1.2 meters long, to within two millimeters" {
  expect Body.between(at(0, 0), at(720, 960)) is not none
  expect Body.between(at(0, 0), at(1202, 0)) is not none
  expect Body.between(at(0, 0), at(1203, 0)) is none
  expect Body.between(at(0, 0), at(1197, 0)) is none
}

test "a step is refused if it's a leap, a stretch or too near a wall" {
  start = facing_right()
  wall = Rect { left: 1330, top: -500, right: 1340, bottom: 500 }
  expect start.stepped(at(1229, 0), at(29, 0), [wall]).eagle == at(1229, 0)
  expect start.stepped(at(1230, 0), at(30, 0), [wall]) == start
  expect start.stepped(at(1220, 0), at(0, 0), [wall]) == start
  expect start.stepped(at(3200, 0), at(2000, 0), [wall]) == start
}

test "the flanks touch things, as well as the ends" {
  start = facing_right()
  expect start.touches(at(600, 250), 100) and not start.touches(at(600, 251), 100)
  expect start.touches(at(1450, 0), 100) and not start.touches(at(1451, 0), 100)
  expect start.touches(at(-150, 200), 100) and not start.touches(at(-200, 200), 100)
}

test "a slanting body touches things on either flank" {
  slanting = Body.between(at(0, 0), at(720, 960)) else panic("that's 1200 long")

  // These are 250 mm and 255 mm from the middle of the spine.
  expect slanting.touches(at(560, 330), 100) and not slanting.touches(at(564, 327), 100)
  expect slanting.touches(at(160, 630), 100) and not slanting.touches(at(156, 633), 100)
}

test "the tests' measure of a squeeze notices every side and every corner" {
  // The flesh is 15 mm into each of these, and 14 mm into it once it has shrunk by 1 mm all round.
  slanting = Body.between(at(0, 0), at(720, 960)) else panic("that's 1200 long")
  rising = Body.between(at(0, 960), at(720, 0)) else panic("that's 1200 long")
  (griffin, left, top) = each(
    (slanting, 855, 460),
    (slanting, -1135, -500),
    (slanting, 220, 1095),
    (slanting, -500, -1135),
    (slanting, 468, -601),
    (slanting, -748, 561),
    (rising, 468, 561),
    (rising, -748, -601),
  )
  area = Rect { left, top, right: left + 1000, bottom: top + 1000 }
  shrunk = Rect { left: left + 1, top: top + 1, right: left + 999, bottom: top + 999 }
  expect is_pressed(griffin, area, -15) and not is_pressed(griffin, shrunk, -15)
}
