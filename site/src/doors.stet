// Going from one room to another. Each way in, but `visit`, saves which room is open.
import ./friends
import ./hint
import ./keeper
import ./levels { levels }
import ./my_rooms
import ./places { Place }
import ./playback
import ./progress
import ./rules/made_room { MadeRoom }
import ./rules/plan { Plan }
import ./rules/trails { Trails }
import ./rules/work { Work }

// Made rooms take a moment to load, and until then the page can't return to one.
pub var is_returning =
  not progress.last_room().is_empty() and levels.all(level => level.id != progress.last_room())

task return_to_made_room {
  run while @is_returning and not my_rooms.is_loading

  enter(:mine(progress.last_room()))
}

// Enters a room as the keeper does, leaving any replay and going to the top of the page.
pub fn go_to(place: Place) {
  playback.forget()
  enter(place)
  Window.scroll("html", 0, 0)
}

pub fn enter(next: Place) {
  if next == keeper.place and not @is_returning { return }
  @is_returning = false
  arrive(next, friends.load_with_record(next) else return)
  places.save_as_last(next)
}

// Enters a friend's room, with no bait laid.
pub fn visit(theirs: MadeRoom) {
  @is_returning = false
  arrive(:friends_room, Work { trails: Trails(Plan(theirs.layout.room())), made: theirs })
}

fn arrive(next: Place, found: Work) {
  friends.leave_record_behind()
  keeper.open(next, found)
  hint.reset()
}
