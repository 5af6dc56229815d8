import ./helpers { at, mouse, parlor, room_of, seed, traced }

fn empty() -> Plan { Plan(room_of(parlor)) }

test "a click lays one bait, and a second click in the same place lays no more" {
  once = traced(empty(), :mice, [at(2500, 1000)])
  expect once.baits == [mouse(2500, 1000)]
  expect traced(once, :mice, [at(2550, 1000)]) == once
  expect traced(once, :seed, [at(2550, 1000)]).baits.size == 2
}

test "a drag from the beak lays an even trail, however fast it is" {
  quick = traced(empty(), :seed, [at(1800, 1000), at(3300, 1000)])
  expect quick.baits == [seed(2360, 1000), seed(2920, 1000), seed(3300, 1000)]
  slow = traced(empty(), :seed, List.filled_by(151, i => at(1800 + 10 * i, 1000)))
  expect slow == quick
}

test "a trail skips what's solid, and stops when the supply runs out" {
  across_table = traced(empty(), :mice, [at(600, 2000), at(2280, 2000)])
  expect across_table.baits == [mouse(600, 2000), mouse(1720, 2000), mouse(2280, 2000)]

  var plan = Plan(room_of(parlor, seed: 2))
  var stroke = Stroke.begin(:seed, edit plan, at(600, 600))
  stroke.finish(edit plan, at(3000, 600))
  expect plan.baits == [seed(600, 600), seed(1160, 600)] and stroke.refusal == :none_left(:seed)
}

test "the broom takes everything that it passes, and the hand carries one bait" {
  laid = Plan.of(room_of(parlor), [seed(2000, 600), mouse(2500, 700), seed(2500, 1200)])
  expect traced(laid, :broom, [at(1000, 600), at(3300, 600)]).baits == [seed(2500, 1200)]
  expect traced(laid, :hand, [at(2450, 750), at(3000, 1400)]).baits[1] == mouse(3050, 1350)
  expect traced(laid, :hand, [at(2450, 750)]) == laid
  expect traced(laid, :hand, [at(600, 600), at(2000, 600), at(3000, 1400)]) == laid
}

// The hand is within reach of a bait when it's this far off both across and down.
type Miss = Int where -155 <= it <= 155
type Shift = Int where -2000 <= it <= 2000

test "wherever a bait is taken hold of, it goes as far as the hand has, if there's space there" (
  across: Miss,
  down: Miss,
  shifts: List<(Shift, Shift)>,
) {
  laid = Plan.of(room_of(parlor), [mouse(600, 600), seed(2500, 1400)])
  pressed = at(2500 + across, 1400 + down)
  var plan = copy laid
  var stroke = Stroke.begin(:hand, edit plan, pressed)
  var hand = pressed, expected = at(2500, 1400)
  for (x, y) in shifts {
    hand = at(pressed.x + x, pressed.y + y)
    stroke.drag(edit plan, hand)
    if laid.room.has_space_at(at(2500 + x, 1400 + y)) { expected = at(2500 + x, 1400 + y) }
    expect plan.baits[1].at == expected
  }

  stroke.finish(edit plan, hand)
  expect plan.baits == [mouse(600, 600), seed(expected.x, expected.y)]
}
