// A whole walk, from the moment that the griffin is let go until it lies down or gives up.
import ./bill { Bill, Breakage }
import ./body { Half }
import ./plan { Plan }
import ./walk { Walk }

pub const steps_a_second = 60

// The griffin gives up if it has hardly moved in this many steps.
const stall_steps = 40
const stall_distance = 30

// It also gives up if it has gone this long without a bite, which is more than it takes to drag
// itself across the largest room.
const hungry_steps = 20 * steps_a_second

pub type Sulk = nothing_in_sight | torn | blocked | hungry | wrong_way_round
pub type Ending = asleep | sulking(Sulk)

pub type Replay {
  pub readonly walk: Walk,
  pub readonly ending: Ending,
  pub readonly breakages: List<Breakage>,
}

pub fn Replay.of(plan: Plan) -> Replay {
  claim terminates
  claim result.walk.plan == plan
  claim (result.ending == :asleep) == is_on_pillow(result.walk, :eagle)

  var walk = Walk(plan)
  loop {
    decreases (plan.baits.size - walk.meals.size, hungry_steps - walk.steps_since_meal())

    if ending_of(walk) is some(ending) {
      return Replay { walk, ending, breakages: bill.find_breakages(plan.room.vases, walk.frames) }
    }

    walk.take_step()
    proof pigeonhole_in_range(walk.meals, meal => Int(meal.bait), 0, plan.baits.size)
  }
}

// The bill for all that has been broken by this step.
pub fn Replay.bill_at(self, step: Int) -> Bill {
  bill.bill_for(@breakages.filter(it => it.step <= step))
}

pub fn Replay.bill(self) -> Bill { bill.bill_for(@breakages) }

fn is_on_pillow(walk: Walk, half: Half) -> Bool {
  walk.plan.room.bed.has_on_pillow(walk.latest().body, half)
}

// This gives none while the walk goes on.
fn ending_of(walk: Walk) -> Ending? {
  if is_on_pillow(walk, :eagle) { return :asleep }
  sulk = try reason_to_sulk(walk)
  :sulking(if is_on_pillow(walk, :lion) { :wrong_way_round } else { sulk })
}

fn reason_to_sulk(walk: Walk) -> Sulk? {
  now = walk.latest()
  if now.eagle_goal is none and now.lion_goal is none { return :nothing_in_sight }
  if walk.steps_since_meal() >= hungry_steps { return :hungry }
  if not has_stalled(walk) { return none }
  if is_tug_of_war(walk) { :torn } else { :blocked }
}

fn has_stalled(walk: Walk) -> Bool {
  if walk.steps_since_meal() < stall_steps { return false }
  now = walk.latest().body
  earlier = walk.frames[walk.last_step() - stall_steps].body
  now.eagle.is_within(stall_distance, earlier.eagle)
    and now.lion.is_within(stall_distance, earlier.lion)
}

// Whether the halves are pulling more than a right angle apart.
fn is_tug_of_war(walk: Walk) -> Bool {
  now = walk.latest()
  seed = walk.goal_place(now, :eagle) else return false
  mouse = walk.goal_place(now, :lion) else return false
  (eagle, lion) = (now.body.eagle, now.body.lion)
  (seed.x - eagle.x) * (mouse.x - lion.x) + (seed.y - eagle.y) * (mouse.y - lion.y) < 0
}
