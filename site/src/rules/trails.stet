// Whose baits are on the floor.
import ./plan { Plan }

// Only `own` is ever saved. A friend's plan, from a link, may lie over it.
pub type Trails { pub readonly own: Plan, pub readonly borrowed: Plan? = none }
  // The keeper's very own plan is never taken for a friend's.
  claim @borrowed != some(@own)

  // Nothing that's done with a friend's plan changes the keeper's own.
  claim every method {
    if (old @borrowed) is not none { @own == old @own }
  }

pub fn Trails.new(own: Plan) -> Trails {
  claim result.own == own and result.borrowed is none

  Trails { own }
}

pub fn Trails.on_floor(self) -> Plan { @borrowed else @own }

pub fn Trails.borrow(edit self, theirs: Plan) {
  claim @on_floor() == theirs and @own == old @own

  @borrowed = if theirs == @own { none } else { theirs }
}

pub fn Trails.change_to(edit self, changed: Plan) {
  claim @on_floor() == changed
  claim if (old @borrowed) is none { @own == changed }

  @own = changed
  @borrowed = none
}
