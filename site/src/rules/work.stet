// All that one step of Undo brings back.
import ./bait { Food }
import ./layout { Layout }
import ./made_room { MadeRoom, Name }
import ./plan { Plan }
import ./trails { Trails }

// `made` is none in the palace's ten rooms.
pub data Work { trails: Trails, made: MadeRoom? = none }

// New baits on the floor, a new layout, or a new supply of one food.
pub type Change = trails(Plan) | layout(Layout) | supply(food: Food, count: Size)

pub fn Work.changed_by(self, change: Change) -> Work {
  match change {
    :trails(changed) => {
      var work = copy self
      if changed != @trails.on_floor() { work.trails.change_to(changed) }
      work
    }
    :layout(built) => @rebuilt(built)
    :supply(food, count) => {
      var built = copy @made?.layout else return self
      built.stock(built.supply.having(food, count))
      @rebuilt(built)
    }
  }
}

// The work once the room has been changed. The ten never are.
pub fn Work.rebuilt(self, built: Layout) -> Work {
  claim if @made is none or @made?.layout == built { result == self }
  claim if @made is some(was) and was.layout != built {
    result.made == MadeRoom(was.name, built)
      and result.trails.own == Plan.of(built.room(), @trails.own.baits)
      and result.trails.on_floor() == Plan.of(built.room(), @trails.on_floor().baits)
  }

  was = @made else return self
  if was.layout == built { return self }
  Work { trails: @trails.moved_to(built.room()), made: was.rebuilt(built) }
}

pub fn Work.renamed(self, name: Name) -> Work {
  claim result.made == @made.map(it => it.renamed(name))
  claim result.trails.own == @trails.own and result.trails.on_floor() == @trails.on_floor()

  was = @made else return self
  if was.name == name { return self }

  // The latest step is no longer a link's, so the next link mustn't take its place.
  var trails = copy @trails
  trails.change_to(@trails.on_floor())
  Work { trails, made: was.renamed(name) }
}

pub fn Work.hear_of(edit self, friends_record: Plan) {
  if edit @made is some(room) { room.hear_of(friends_record) }
}

// Records and stars outlast any step of Undo or Redo that leaves the room's layout as it is.
pub fn Work.keep_results_of(edit self, earlier: Work) {
  claim @trails == old @trails
  claim @made?.name == (old @made)?.name and @made?.layout == (old @made)?.layout
  claim if earlier.made is some(was) and @made is some(now) and was.layout == now.layout {
    now.record == was.record and now.friends_record == was.friends_record and now.stars == was.stars
  }

  if earlier.made is some(was) and @made is some(now) and was.layout == now.layout {
    @made = was.renamed(now.name)
  }
}
