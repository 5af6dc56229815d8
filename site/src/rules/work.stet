// All that one step of Undo brings back.
import ./made_room { MadeRoom }
import ./trails { Trails }

// `made` is none in the palace's ten rooms.
pub data Work { trails: Trails, made: MadeRoom? = none }

// A record and stars outlast any step of Undo or Redo that leaves the room's layout as it is.
pub fn Work.keep_results_of(edit self, earlier: Work) {
  claim @trails == old @trails
  claim @made?.name == (old @made)?.name and @made?.layout == (old @made)?.layout
  claim if earlier.made is some(was) and @made is some(now) and was.layout == now.layout {
    now.record == was.record and now.stars == was.stars
  }

  if earlier.made is some(was) and @made is some(now) and was.layout == now.layout {
    @made = was.renamed(now.name)
  }
}
