import ./bait { Bait }
import ./helpers { mouse, room_of, seed }
import ./plan { Plan }

fn stars(picture: Str, baits: [Bait], par: Int) -> Stars {
  stars_for(Replay.of(Plan.of(room_of(picture), baits)), par)
}

test "each star needs the one before, and bait that's never eaten still counts" {
  expect stars("L..E..BBBBP", [], 1) == 0
  expect stars("L..E.jBBBBP", [seed(4200, 200)], 1) == 1
  expect stars("L..E..BBBBP", [seed(4200, 200), mouse(9000, 200)], 1) == 2
  expect stars("L..E..BBBBP", [seed(4200, 200)], 1) == 3
}
