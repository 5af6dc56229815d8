// What one press, drag and release does to a plan.
import ./bait { Bait, Food, diet }
import ./body { Half }
import ./geometry { Point }
import ./plan { Plan, Refusal }
import ../vector { Vector }

// A drag lays a bait each time that it gets this far from the last.
const spacing = 560

// A bait this near to another of its kind, or to the half that eats it, would only be wasted.
const crowding = 240

// How near the hand or the broom has to come to a bait.
pub const reach = 220

pub type Tool = seed | mice | hand | broom

// A bait that's carried was at `from` when the hand was `pressed` near it.
type Baiting = laying(Food) | carrying(bait: Size, from: Point, pressed: Point) | sweeping | nothing

// `refusal` is the last reason that a bait couldn't be laid.
pub type Stroke { doing: Baiting, last: Point, pub readonly refusal: Refusal? = none }

pub fn Stroke.begin(tool: Tool, edit plan: Plan, at: Point) -> Stroke {
  claim if tool == :hand { plan == old plan }
  claim if result.doing is :carrying(bait, from, pressed) {
    plan.baits.get(bait)?.at == from and pressed == at
  }

  doing: Baiting = match tool {
    :seed => :laying(:seed)
    :mice => :laying(:mouse)
    :hand => match plan.bait_near(at, reach) {
      some(bait) => :carrying(bait, plan.baits[bait].at, at)
      none => :nothing
    }
    :broom => :sweeping
  }

  var stroke = Stroke { doing, last: at }
  stroke.act(edit plan, at)
  stroke
}

// A quick drag is reported as a few long jumps, so this fills in what lies between.
pub fn Stroke.drag(edit self, edit plan: Plan, to: Point) {
  // A bait that's carried goes just as far as the hand has, or stays put if there's no space there.
  claim if old @doing is :carrying(bait, from, pressed) {
    @doing == old @doing and every place: Point {
      if place.x - from.x == to.x - pressed.x and place.y - from.y == to.y - pressed.y {
        plan.baits[bait].at
          == if plan.room.has_space_at(place) { place } else { (old plan).baits[bait].at }
      }
    }
  }

  interval = match @doing {
    :laying(_) => spacing
    :sweeping => reach / 4
    :carrying(bait, from, pressed) => {
      return plan.move(bait, Point { x: from.x + to.x - pressed.x, y: from.y + to.y - pressed.y })
    }
    :nothing => return
  }

  while not @last.is_within(interval, to) {
    from = Vector.of(@last)
    @act(edit plan, (from + (Vector.of(to) - from).with_length(F64(interval))).rounded())
  }
}

// A trail always reaches to where it was let go.
pub fn Stroke.finish(edit self, edit plan: Plan, at: Point) {
  @drag(edit plan, at)
  @act(edit plan, at)
}

fn Stroke.act(edit self, edit plan: Plan, at: Point) {
  @last = at
  match @doing {
    :laying(food) if not is_crowded(plan, food, at) => {
      plan.lay(Bait { food, at }) catch refusal { @refusal = refusal }
    }
    :sweeping => plan.sweep(at, reach)
    else => {}
  }
}

fn is_crowded(plan: Plan, food: Food, at: Point) -> Bool {
  plan.baits.any(other => other.food == food and other.at.is_within(crowding, at))
    or Half.all.any(
      half => diet(half) == food and plan.room.start.end(half).is_within(crowding, at)
    )
}
