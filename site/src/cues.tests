import ./rules/helpers { mouse, room_of, seed }
import ./rules/plan { Plan }

test "each thing is heard once and in order, however the replay is cut into frames" {
  // These are over 7 steps apart, since the sounds of one frame are played together.
  baits = [seed(1800, 200), mouse(2000, 200), seed(4600, 200)]
  replay = Replay.of(Plan.of(room_of("L..E..jBBBBP"), baits))
  frame = each(1, 3, 7)
  var heard = List<Cue>()
  for step in 0..400 by frame { heard.append(cues_between(replay, step, step + frame)) }
  expect heard == [:peck, :crash, :squeak, :lullaby]
}

test "a griffin with nothing to chase grumbles" {
  expect cues_between(Replay.of(Plan(room_of("L..E.BP"))), 0, 1) == [:grumble]
}
