import ./replay { Replay }

pub const most_stars = 3

pub type Stars = Int where 0 <= it <= most_stars

// The first star is for bed, the second for a clean bill as well, and the third for doing all that
// with no more than `par` baits laid.
pub fn stars_for(replay: Replay, par: Int) -> Stars {
  if replay.ending != :asleep { return 0 }
  if not replay.breakages.is_empty() { return 1 }
  if replay.walk.plan.baits.size > par { 2 } else { 3 }
}
