// Whose baits are on the floor.
import ./plan { Plan }
import ./room { Room }

// Only `own` is ever saved. A friend's plan, from a link, may lie over it, and `is_as_sent` says
// that there's one which hasn't been changed.
pub type Trails {
  pub readonly own: Plan,
  pub readonly borrowed: Plan? = none,
  pub readonly is_as_sent: Bool = false,
}
  // The keeper's very own plan is never taken for a friend's.
  claim @borrowed != some(@own)

  // Nothing that's done with a friend's plan changes the keeper's own.
  claim every method {
    if (old @borrowed) is not none { @own == old @own }
  }

pub fn Trails.new(own: Plan) -> Trails {
  claim result.own == own and result.borrowed is none

  Trails { own }
}

pub fn Trails.on_floor(self) -> Plan {
  claim if @borrowed is some(theirs) { result == theirs } else { result == @own }

  @borrowed else @own
}

pub fn Trails.borrow(edit self, theirs: Plan) {
  claim @on_floor() == theirs and @own == old @own

  @borrowed = if theirs == @own { none } else { theirs }
  @is_as_sent = @borrowed is not none
}

pub fn Trails.change_to(edit self, changed: Plan) {
  claim @on_floor() == changed
  claim if (old @borrowed) is none { @own == changed }

  if @borrowed is none { @own = changed } else { @borrow(changed) }
  @is_as_sent = false
}

// The trails once another tab has saved `own`.
pub fn Trails.over(self, own: Plan) -> Trails {
  claim result.own == own and result.on_floor() == (@borrowed else own)

  if @borrowed == some(own) { Trails(own) } else { Trails { ..self, own } }
}

// The trails once their room has been changed. Each plan loses the baits that have no space, and
// then the last laid of any that are over the supply.
pub fn Trails.moved_to(self, room: Room) -> Trails {
  claim result.own == Plan.of(room, @own.baits)
  claim result.on_floor() == Plan.of(room, @on_floor().baits)

  own = Plan.of(room, @own.baits)
  theirs = Plan.of(room, @on_floor().baits)
  if theirs == own { Trails(own) } else { Trails { own, borrowed: theirs } }
}
