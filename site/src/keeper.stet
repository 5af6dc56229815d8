// What the keeper is working on: the room, the baits that are laid in it, and the tool in hand.
// Nothing here saves.
import ./history
import ./levels { level_of, levels, made_room_story }
import ./places { Place }
import ./presses/gesture
import ./progress
import ./rules/stroke { Tool }
import ./rules/work { Work }

pub var place = places.first_place()
pub var tool = Tool.seed
pub var is_building = false

// The work as it would be if a change to the room that's under way were let go. A draft of the
// trails is quicker to show as it is.
live shown = if gesture.draft is some(change) and change is not :trails(_) {
  history.work.changed_by(change)
} else {
  history.work
}

pub live made = @shown.made

// The baits that are on the floor.
pub live plan = if gesture.draft is some(:trails(draft)) { draft } else { @shown.trails.on_floor() }

pub live level = match @place {
  :palace(index) => levels[index]
  :mine(_) | :friends_room => level_of(@made else panic("a made room is open"), @story)
}

live story = made_room_story(
  @is_building,
  @place == :friends_room,
  history.work.made?.friends_record is not none,
)

pub live best_stars = @made?.stars else progress.best_stars(@level)
pub live lacks_record = @made is some(room) and room.to_beat() is none
pub live can_build = @place is :mine(_)
pub live has_own = not history.work.trails.own.baits.is_empty()

pub fn open(next: Place, found: Work) {
  start_from(found)
  @place = next
  @is_building = false
}

// The friend's room that's open has been saved under this id.
pub fn adopt_room(id: Text) { @place = :mine(id) }

// Replaces the work, and forgets its steps of Undo.
pub fn start_from(fresh: Work) {
  gesture.call_off()
  history.start_from(fresh)
}

pub fn pick(chosen: Tool) { @tool = chosen }

pub fn set_building(is_wanted: Bool) {
  end_open_edit()
  @is_building = is_wanted and @can_build
}

// A gesture is taken back, since it's only a draft. An adjustment has been saved already, so it
// stays, and becomes a step of Undo.
pub fn end_open_edit() {
  gesture.call_off()
  history.finish_adjusting()
}
