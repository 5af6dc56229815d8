// The baits that the keeper has laid in a room. Nothing else can put bait in front of the griffin.
import ./bait { Bait, Food }
import ./geometry { Point, squared_gap }
import ./room { Room }

pub type Refusal = none_left(Food) | no_space

pub type Plan { pub readonly room: Room, pub readonly baits: List<Bait> }
  claim @baits.count(it => it.food == :seed) <= @room.supply.seed
  claim @baits.count(it => it.food == :mouse) <= @room.supply.mice
  claim every laid in @baits { @room.has_space_at(laid.at) }

  // So no edit can change the supply, either.
  claim every method { @room == old @room }

pub fn Plan.new(room: Room) -> Plan {
  claim result.room == room and result.baits.is_empty()

  Plan { room, baits: [] }
}

// Baits from outside, as from a link, may be unlawful. Those are left out.
pub fn Plan.of(room: Room, baits: [Bait]) -> Plan {
  claim result.room == room
  claim every laid in result.baits { baits.has(laid) }

  // A link or a saved game loses no bait of a lawful plan, and keeps their order.
  claim if are_lawful(baits, room) { result.baits == baits }

  var plan = Plan(room)
  for index, each in baits {
    invariant if are_lawful(baits, room) { plan.baits == baits[..index] }

    proof counts_itself(baits, index)
    _ = plan.lay(each) catch _ { continue }
  }

  plan
}

spec fn are_lawful(baits: [Bait], room: Room) -> Bool {
  baits.count(it => it.food == :seed) <= room.supply.seed
    and baits.count(it => it.food == :mouse) <= room.supply.mice
    and every laid in baits { room.has_space_at(laid.at) }
}

proof fn counts_itself(baits: [Bait], index: Size) {
  require index < baits.size
  claim every food: Food {
    if baits[index].food == food {
      baits[..index].count(it => it.food == food) < baits.count(it => it.food == food)
    }
  }
}

pub fn Plan.left(self, food: Food) -> Int {
  claim result >= 0
  claim result + @baits.count(it => it.food == food)
    == if food == :seed { @room.supply.seed } else { @room.supply.mice }

  @room.supply.of(food) - @baits.count(it => it.food == food)
}

pub fn Plan.lay(edit self, laid: Bait) {
  claim succeeds == (old @left(laid.food) > 0 and @room.has_space_at(laid.at))
  claim if succeeds { @baits == old @baits + [laid] } else { @baits == old @baits }

  if @left(laid.food) == 0 { fail Refusal.none_left(laid.food) }
  if not @room.has_space_at(laid.at) { fail Refusal.no_space }
  @baits.push(laid)
}

// Moves a bait, unless there's no space for it there.
pub fn Plan.move(edit self, index: Size, to: Point) {
  require index < @baits.size
  claim @baits.size == old @baits.size
  claim every i, laid in old @baits {
    @baits[i] == if i == index and @room.has_space_at(to) { Bait { ..laid, at: to } } else { laid }
  }

  if @room.has_space_at(to) { @baits[index].at = to }
}

// Returns every bait within `reach` of the point to the supply.
pub fn Plan.sweep(edit self, point: Point, reach: Int) {
  claim @baits == (old @baits).filter(it => squared_gap(it.at, point) > reach * reach)

  @baits.retain(it => not it.at.is_within(reach, point))
}

// The position of the bait that's nearest to the point, if any is within `reach`.
pub fn Plan.bait_near(self, point: Point, reach: Int) -> Size? {
  nearest = try @baits.min_by(it => it.at.squared_distance(point))
  if nearest.at.is_within(reach, point) { @baits.find(nearest) } else { none }
}
