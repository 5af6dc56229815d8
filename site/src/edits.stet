// The keeper's changes to the open room. Every function here saves, and no other code saves a
// change to that room, its trails or its stars.
import ./history { Field }
import ./keeper
import ./my_rooms { SavedRoom }
import ./places
import ./presses/gesture
import ./progress
import ./rules/plan { Plan }
import ./rules/score { Stars }
import ./rules/trails { Trails }
import ./rules/work { Change, Work }

pub fn apply(change: Change) { take_step(it => it = it.changed_by(change)) }

// Ends the gesture that's under way, and keeps what it did.
pub fn apply_draft() { apply(copy gesture.draft else return) }

pub fn clear() { apply(:trails(Plan(history.work.trails.own.room))) }

// Makes these the keeper's own trails, with no friend's over them.
pub fn settle_on(own: Plan) { take_step(it => it.trails = Trails(own)) }

pub fn adjust(field: Field, change: fn(Work) -> Work) {
  gesture.call_off()
  saving(() => history.adjust(field, change))
}

// In the middle of a gesture, that's all that Undo takes back.
pub fn undo() {
  if gesture.is_under_way { gesture.call_off() } else { saving(() => history.go_back()) }
}

pub fn redo() {
  if not gesture.is_under_way { saving(() => history.go_forward()) }
}

// Takes note of a walk of the keeper's own. That isn't a step of Undo.
pub fn award(laid: Plan, stars: Stars) {
  if keeper.place is :palace(_) { return progress.award(keeper.level, stars) }
  saving(() => history.amend(it => if edit it.made is some(room) { room.score(laid) }))
}

fn take_step(change: fn(edit Work)) {
  keeper.end_open_edit()
  saving(() => history.step(change))
}

// Nothing is written unless the room or the keeper's own trails change. Otherwise work on a
// friend's could put them back over what another tab has only just saved.
fn saving(change: fn()) {
  before = copy history.work
  change()
  if history.work.trails.own == before.trails.own and history.work.made == before.made { return }
  match keeper.place {
    :palace(_) => progress.save_plan(keeper.level, history.work.trails.own)
    :mine(id) => if SavedRoom.of_work(history.work) is some(room) {
      my_rooms.save(id, room)

      // Another tab may have opened a room since, but a reload should show the work just done.
      places.save_as_last(keeper.place)
    }
    :friends_room => {}
  }
}
