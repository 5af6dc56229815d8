import ./helpers { at, mouse, seed }

expect write([seed(2360, 1000), mouse(600, 520)]) == "s2360x1000-m600x520"

test "what's written reads back the same" (places: [(Food, u16, u16)]) {
  baits = places.map(((food, x, y)) => Bait { food, at: at(x, y) })
  expect read(write(baits)) == baits
}

test "damaged text is refused" {
  expect read(each("s", "s12", "s12x", "q1x2", "s1x2-", "s1x2x3", "é", "s1x99999999999999999999"))
    is none
}
