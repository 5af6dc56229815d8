// A whole walk, from the moment that the griffin is let go until it lies down or gives up.
import ./bill { Bill, Breakage }
import ./body { Half }
import ./geometry { is_near, squared_gap }
import ./plan { Plan }
import ./walk { Walk }

pub const steps_a_second = 60

// The griffin gives up if it has hardly moved in this many steps.
const stall_steps = 40
const stall_distance = 30

// It also gives up if it has gone this long without a bite, which is more than it takes to drag
// itself across the largest room.
const hungry_steps = 20 * steps_a_second

pub type Sulk = nothing_in_sight | torn | blocked | hungry | wrong_way_round
pub type Ending = asleep | sulking(Sulk)

pub type Replay {
  pub readonly walk: Walk,
  pub readonly ending: Ending,
  pub readonly breakages: List<Breakage>,
}
  // The walk stops at the first step on which the griffin is in bed or has cause to sulk.
  claim every step in 0..@walk.frames.size - 1 { goes_on(@walk, step) }
  claim not goes_on(@walk, @walk.frames.size - 1)

  // It's asleep exactly when it's in bed, and otherwise the reason that's given is true.
  claim (@ending == :asleep) == lies_with(:eagle, @walk, @walk.frames.size - 1)
  claim if @ending is :sulking(why) { is_so(why, @walk, @walk.frames.size - 1) }

  // What's broken is what this very walk touched, from its first frame to its last.
  claim bill.are_breakages(@breakages, @walk.plan.room.vases, @walk.frames)

pub fn Replay.of(plan: Plan) -> Replay {
  claim terminates
  claim result.walk.plan == plan

  var walk = Walk(plan)
  loop {
    decreases (plan.baits.size - walk.meals.size, hungry_steps - walk.steps_since_meal())
    invariant every step in 0..walk.frames.size - 1 { goes_on(walk, step) }

    if ending_of(walk) is some(ending) {
      return Replay { walk, ending, breakages: bill.find_breakages(plan.room.vases, walk.frames) }
    }

    walk.take_step()
    proof pigeonhole_in_range(walk.meals, meal => Int(meal.bait), 0, plan.baits.size)
  }
}

// The bill for all that has been broken by this step.
pub fn Replay.bill_at(self, step: Int) -> Bill {
  claim bill.is_bill_for(result, @breakages.filter(it => it.step <= step))
  claim if step >= @walk.frames.size - 1 { bill.is_bill_for(result, @breakages) }

  bill.bill_for(@breakages.filter(it => it.step <= step))
}

fn is_on_pillow(walk: Walk, half: Half) -> Bool {
  walk.plan.room.bed.has_on_pillow(walk.latest().body, half)
}

// This gives none while the walk goes on.
fn ending_of(walk: Walk) -> Ending? {
  if is_on_pillow(walk, :eagle) { return :asleep }
  sulk = try reason_to_sulk(walk)
  :sulking(if is_on_pillow(walk, :lion) { :wrong_way_round } else { sulk })
}

fn reason_to_sulk(walk: Walk) -> Sulk? {
  now = walk.latest()
  if now.eagle_goal is none and now.lion_goal is none { return :nothing_in_sight }
  if walk.steps_since_meal() >= hungry_steps { return :hungry }
  if not has_stalled(walk) { return none }
  if is_tug_of_war(walk) { :torn } else { :blocked }
}

fn has_stalled(walk: Walk) -> Bool {
  if walk.steps_since_meal() < stall_steps { return false }
  now = walk.latest().body
  earlier = walk.frames[walk.last_step() - stall_steps].body
  now.eagle.is_within(stall_distance, earlier.eagle)
    and now.lion.is_within(stall_distance, earlier.lion)
}

// Whether the halves are pulling more than a right angle apart.
fn is_tug_of_war(walk: Walk) -> Bool {
  now = walk.latest()
  seed = walk.goal_place(now, :eagle) else return false
  mouse = walk.goal_place(now, :lion) else return false
  (eagle, lion) = (now.body.eagle, now.body.lion)
  (seed.x - eagle.x) * (mouse.x - lion.x) + (seed.y - eagle.y) * (mouse.y - lion.y) < 0
}

// The rest states the rules for the claims, in its own numbers, and uses none of the code above.

spec fn goes_on(walk: Walk, step: Int) -> Bool {
  not lies_with(:eagle, walk, step)
    and not sees_nothing(walk, step)
    and not has_fasted(1200, walk, step)
    and not is_stuck(walk, step)
}

spec fn is_so(why: Sulk, walk: Walk, step: Int) -> Bool {
  if lies_with(:lion, walk, step) { return why == :wrong_way_round }
  match why {
    :nothing_in_sight => sees_nothing(walk, step)
    :torn => is_stuck(walk, step) and pulls_apart(walk, step)
    :blocked => is_stuck(walk, step) and not pulls_apart(walk, step)
    :hungry => has_fasted(1200, walk, step)
    :wrong_way_round => false
  }
}

// Whether both ends are on the bed, and this half's is no more than 15 cm off the pillow.
spec fn lies_with(half: Half, walk: Walk, step: Int) -> Bool {
  frame = walk.frames.get(step) else return false
  bed = walk.plan.room.bed
  is_near(bed.area, 0, frame.body.eagle)
    and is_near(bed.area, 0, frame.body.lion)
    and is_near(bed.pillow, 150, if half == :eagle { frame.body.eagle } else { frame.body.lion })
}

spec fn sees_nothing(walk: Walk, step: Int) -> Bool {
  walk.frames.get(step) is some(frame) and frame.eagle_goal is none and frame.lion_goal is none
}

// Whether it has taken this many steps, up to and including `step`, and eaten on none of them.
spec fn has_fasted(steps: Int, walk: Walk, step: Int) -> Bool {
  step >= steps and every meal in walk.meals { meal.step <= step - steps or meal.step > step }
}

// Whether 40 steps without a bite have left both ends within 3 cm of where they were.
spec fn is_stuck(walk: Walk, step: Int) -> Bool {
  now = walk.frames.get(step) else return false
  earlier = walk.frames.get(step - 40) else return false
  has_fasted(40, walk, step)
    and squared_gap(now.body.eagle, earlier.body.eagle) <= 30 * 30
    and squared_gap(now.body.lion, earlier.body.lion) <= 30 * 30
}

spec fn pulls_apart(walk: Walk, step: Int) -> Bool {
  now = walk.frames.get(step) else return false
  eagle_goal = now.eagle_goal else return false
  lion_goal = now.lion_goal else return false
  seed = walk.plan.baits.get(eagle_goal) else return false
  mouse = walk.plan.baits.get(lion_goal) else return false
  (eagle, lion) = (now.body.eagle, now.body.lion)
  (seed.at.x - eagle.x) * (mouse.at.x - lion.x) + (seed.at.y - eagle.y) * (mouse.at.y - lion.y) < 0
}
