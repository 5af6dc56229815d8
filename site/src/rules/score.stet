import ./bill
import ./replay { Replay }

pub const most_stars = 3

pub type Stars = Int where 0 <= it <= most_stars

// The first star is for bed, the second for a clean bill as well, and the third for doing all that
// with no more than `par` baits laid.
pub fn stars_for(replay: Replay, par: Int) -> Stars {
  // These look at the walk itself, and not at the list of breakages that the code goes by.
  spec plan = replay.walk.plan
  spec is_clean = every vase in plan.room.vases {
    every frame in replay.walk.frames { not bill.is_touched(vase, frame) }
  }

  claim (result >= 1) == (replay.ending == :asleep)
  claim (result >= 2) == (replay.ending == :asleep and is_clean)
  claim (result == 3) == (replay.ending == :asleep and is_clean and plan.baits.size <= par)

  if replay.ending != :asleep { return 0 }
  if not replay.breakages.is_empty() { return 1 }
  if replay.walk.plan.baits.size > par { 2 } else { 3 }
}
