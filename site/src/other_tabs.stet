// Follows what other tabs do to the room that's open here.
import widgets/toasts
import ./doors
import ./friends
import ./history
import ./keeper
import ./levels { levels }
import ./my_rooms { SavedRoom }
import ./progress
import ./rules/plan { Plan }

// What the browser has for this room, which is only the trails in one of the ten.
type Stored = trails(Plan) | room(SavedRoom?)

live stored: Stored = match keeper.place {
  :palace(index) => :trails(progress.saved_plan(levels[index]))
  :mine(id) => :room(my_rooms.saved(id))
  :friends_room => :room(none)
}

// Otherwise a stroke or an Undo that began from the old room or trails would save over the new.
task follow_changes {
  restart on @stored

  trails = copy history.work.trails
  if @stored == :trails(trails.own) or @stored == :room(SavedRoom.of_work(history.work)) { return }
  theirs = friends.load_with_record(keeper.place) else return
  own = theirs.trails.own
  followed =
    (if own.room == trails.own.room { trails } else { trails.moved_to(own.room) }).over(own)
  keeper.start_from(theirs)

  // A friend's trails stay on the floor, with the other tab's one Undo away.
  history.step(it => it.trails = copy followed)
}

task leave_deleted_room {
  run while keeper.place is :mine(id) and my_rooms.saved(id) is none

  toasts.show("“{keeper.level.title}” was deleted in another tab.")
  doors.go_to(:palace(0))
}
