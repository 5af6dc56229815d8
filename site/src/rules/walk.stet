// Lets the griffin loose on a plan, and records all that it does, a step at a time.
import ./bait { Meal, diet, is_choice, nearest_in_sight }
import ./body { Body, Half }
import ./geometry { Point, squared_gap }
import ./motion
import ./plan { Plan }
import ./room { Fixture }

// A half eats the bait that it's heading for once it's this near.
const bite_reach = 200

// `meals` is how many baits have gone so far, and a goal is a position in the plan's baits.
pub data Frame { body: Body, meals: Size, eagle_goal: Size?, lion_goal: Size? }

pub fn Frame.goal(self, half: Half) -> Size? {
  match half {
    :eagle => @eagle_goal
    :lion => @lion_goal
  }
}

pub type Walk {
  pub readonly plan: Plan,
  pub readonly frames: List<Frame>,
  pub readonly meals: List<Meal>,
}
  claim @frames.size > 0 and @frames[0].body == @plan.room.start

  // At every step, each half's goal is the nearest uneaten bait of its own kind that it can see.
  claim every frame in @frames {
    frame.meals <= @meals.size and has_right_goals(frame, @plan, @meals[..frame.meals])
  }

  // The meals that a frame counts are just those that were eaten by its step.
  claim @frames[@frames.size - 1].meals == @meals.size
  claim every step, frame in @frames {
    every i, meal in @meals { (i < frame.meals) == (meal.step <= step) }
  }

  // The record is never rewritten.
  claim every method {
    (old @frames).is_prefix_of(@frames) and (old @meals).is_prefix_of(@meals)
  }

  // Every bait that's eaten is one of the plan's, and none is eaten twice.
  claim every meal in @meals { meal.bait < @plan.baits.size }
  claim @meals.all_distinct(meal => Int(meal.bait))

  // A bait is eaten on a step only if it's in the jaws of the half that was heading for it, and
  // always then.
  claim every meal in @meals {
    1 <= meal.step < @frames.size
      and is_in_jaws(meal.bait, @plan, @frames[meal.step - 1], @frames[meal.step].body)
  }
  claim every step in 1..@frames.size {
    every index in 0..@plan.baits.size {
      if is_in_jaws(index, @plan, @frames[step - 1], @frames[step].body) {
        any meal in @meals { meal.bait == index and meal.step == step }
      }
    }
  }

  // The body is always clear of all that's solid, and never jumps.
  claim every frame in @frames { frame.body.is_clear_of(@plan.room.obstacles) }
  claim every i in 1..@frames.size { @frames[i].body.is_a_step_from(@frames[i - 1].body) }

spec fn has_right_goals(frame: Frame, plan: Plan, meals: [Meal]) -> Bool {
  frame.meals == meals.size
    and is_choice(frame.eagle_goal, :seed, frame.body.eagle, plan.baits, meals, plan.room.screens)
    and is_choice(frame.lion_goal, :mouse, frame.body.lion, plan.baits, meals, plan.room.screens)
}

// Whether a half was heading for this bait before a step, and is within 20 cm of it afterward.
spec fn is_in_jaws(index: Int, plan: Plan, before: Frame, now: Body) -> Bool {
  laid = plan.baits.get(index) else return false
  match laid.food {
    :seed => before.eagle_goal == index and squared_gap(now.eagle, laid.at) <= 200 * 200
    :mouse => before.lion_goal == index and squared_gap(now.lion, laid.at) <= 200 * 200
  }
}

pub fn Walk.new(plan: Plan) -> Walk {
  claim result.plan == plan and result.frames.size == 1

  meals = List<Meal>()
  Walk { plan, frames: [look_around(plan.room.start, plan, meals)], meals }
}

pub fn Walk.last_step(self) -> Size { @frames.size - 1 }
pub fn Walk.latest(self) -> Frame { @frames[@last_step()] }

pub fn Walk.steps_since_meal(self) -> Int { @last_step() - (@meals.last()?.step else 0) }

// Where the bait is that this half is heading for.
pub fn Walk.goal_place(self, frame: Frame, half: Half) -> Point? {
  @plan.baits[try frame.goal(half)].at
}

// Each half pulls toward its goal, eats it if it's then within reach, and looks around again.
pub fn Walk.take_step(edit self) {
  claim @plan == old @plan and @frames.size == old @frames.size + 1

  // Only a bait that a half was heading for can be eaten.
  claim every i in (old @meals.size)..@meals.size {
    old @latest().eagle_goal == @meals[i].bait or old @latest().lion_goal == @meals[i].bait
  }

  before = @latest()
  (eagle_goal, lion_goal) = (@goal_place(before, :eagle), @goal_place(before, :lion))
  now = motion.pulled(before.body, eagle_goal, lion_goal, @plan.room.obstacles)
  if before.eagle_goal is some(goal) and now.eagle.is_within(bite_reach, @plan.baits[goal].at) {
    @meals.push(Meal { bait: goal, step: @frames.size })
  }

  if before.lion_goal is some(goal) and now.lion.is_within(bite_reach, @plan.baits[goal].at) {
    @meals.push(Meal { bait: goal, step: @frames.size })
  }

  @frames.push(look_around(now, @plan, @meals))
}

fn look_around(now: Body, plan: Plan, meals: [Meal]) -> Frame {
  claim result.body == now and result.meals == meals.size and has_right_goals(result, plan, meals)

  Frame {
    body: now,
    meals: meals.size,
    eagle_goal: nearest_in_sight(diet(:eagle), now.eagle, plan.baits, meals, plan.room.screens),
    lion_goal: nearest_in_sight(diet(:lion), now.lion, plan.baits, meals, plan.room.screens),
  }
}

// No point of the spine is in a wall, a table or a pool, at this step or on the way to the next.
pub proof fn keeps_out_of_solids(
  walk: Walk,
  fixture: Fixture,
  step: Size,
  part: Int,
  whole: Int,
  time: Int,
  duration: Int,
) {
  require walk.plan.room.fixtures.has(fixture) and fixture.kind is :wall | :table | :pool
  require step < walk.frames.size
  require 0 <= part <= whole and whole > 0 and 0 <= time <= duration and duration > 0

  spec before = walk.frames[step].body
  spec after = walk.frames[min(step + 1, walk.frames.size - 1)].body
  claim not body.is_swept(fixture.area, before, after, part, whole, time, duration)

  if walk.plan.room.obstacles.find(fixture.area) is some(index) {
    body.never_passes_through(
      before, after, walk.plan.room.obstacles, index, part, whole, time, duration,
    )
  }
}
