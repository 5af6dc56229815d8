// Whose baits are on the floor.
import ./plan { Plan }
import ./room { Room }

// Only `own` is ever saved. A friend's plan, from a link, may lie over it, and `is_as_sent` says
// that there's one which hasn't been changed.
pub type Trails {
  pub readonly own: Plan,
  pub readonly friends_plan: Plan? = none,
  pub readonly is_as_sent: Bool = false,
}
  // The keeper's very own plan is never taken for a friend's.
  claim @friends_plan != some(@own)

  // Nothing that's done with a friend's plan changes the keeper's own.
  claim every method {
    if (old @friends_plan) is not none { @own == old @own }
  }

pub fn Trails.new(own: Plan) -> Trails {
  claim result.own == own and result.friends_plan is none

  Trails { own }
}

pub fn Trails.on_floor(self) -> Plan {
  claim if @friends_plan is some(theirs) { result == theirs } else { result == @own }

  @friends_plan else @own
}

pub fn Trails.lay_friends_plan(edit self, theirs: Plan) {
  claim @on_floor() == theirs and @own == old @own

  @friends_plan = if theirs == @own { none } else { theirs }
  @is_as_sent = @friends_plan is not none
}

pub fn Trails.change_to(edit self, changed: Plan) {
  claim @on_floor() == changed
  claim if (old @friends_plan) is none { @own == changed }

  if @friends_plan is none { @own = changed } else { @lay_friends_plan(changed) }
  @is_as_sent = false
}

// The trails once another tab has saved `own`.
pub fn Trails.over(self, own: Plan) -> Trails {
  claim result.own == own and result.on_floor() == (@friends_plan else own)

  if @friends_plan == some(own) { Trails(own) } else { Trails { ..self, own } }
}

// The trails once their room has been changed. Each plan loses the baits that have no space, and
// then the last laid of any that are over the supply.
pub fn Trails.moved_to(self, room: Room) -> Trails {
  claim result.own == Plan.of(room, @own.baits)
  claim result.on_floor() == Plan.of(room, @on_floor().baits)

  own = Plan.of(room, @own.baits)
  theirs = Plan.of(room, @on_floor().baits)
  if theirs == own { Trails(own) } else { Trails { own, friends_plan: theirs } }
}
