// A link can bring three things that are a friend's. None is saved just by being opened.
//
// - Their trails, `Trails.friends_plan`, lie over the keeper's own until they're kept or put away.
// - Their record, `MadeRoom.friends_record`, is the one to beat in a room that the keeper has
//   saved.
// - Their room, `Place.friends_room`, is one that the keeper hasn't saved. There the link's record
//   is the room's ordinary `record`, since there's none of the keeper's to protect.
import ./edits
import ./history
import ./keeper
import ./my_rooms { SavedRoom }
import ./places { Place }
import ./progress
import ./rules/bait { Bait }
import ./rules/plan { Plan }
import ./rules/work { Work }

pub live has_trails = history.work.trails.friends_plan is not none
pub live is_visiting = keeper.place == :friends_room

// This ignores a draft, so that the message doesn't go, and shift the board, during a stroke.
pub live record = history.work.made?.friends_record

// The friend's record in each saved room, as it stood when the keeper left.
var records_left = Map<Text, Plan?>()

// What was on the floor is one Undo away.
pub fn lay_trails(baits: [Bait]) {
  claim my_rooms.save never called and progress.save_plan never called

  keeper.end_open_edit()
  theirs = Plan.of(keeper.level.room, baits)
  if theirs == keeper.plan { return }

  // A link takes the place of one that hasn't been changed, so that a single Undo is still enough.
  if history.work.trails.is_as_sent { history.go_back() }
  history.mark()
  history.amend(it => it.trails.lay_friends_plan(theirs))
}

// Takes note of a link's record. That isn't a step of Undo.
pub fn hear_of(theirs: Plan) {
  claim my_rooms.save never called

  keeper.end_open_edit()
  history.amend(it => it.hear_of(theirs))
}

pub fn leave_record_behind() {
  if keeper.place is :mine(id) { @records_left[id] = @record }
}

// A friend's record isn't saved with its room, so it has to be put back whenever that's loaded.
pub fn load_with_record(place: Place) -> Work? {
  var found = try places.load(place)
  if record_in(place) is some(theirs) { found.hear_of(theirs) }
  found
}

fn record_in(place: Place) -> Plan? {
  :mine(id) = place else return none
  if place == keeper.place { @record } else { try @records_left.get(id) }
}

// Saves a friend's room as one of the keeper's own, if there's space for it.
pub fn keep_room() {
  if @is_visiting
      and SavedRoom.of_work(history.work) is some(room)
      and my_rooms.add(room) is some(id) {
    keeper.adopt_room(id)
    places.save_as_last(keeper.place)
  }
}

// Saves a friend's trails as the keeper's own, and their room too if it's theirs.
pub fn keep_trails() {
  keep_room()
  if not @is_visiting { edits.settle_on(history.work.trails.on_floor()) }
}

pub fn put_own_back() { edits.settle_on(copy history.work.trails.own) }
