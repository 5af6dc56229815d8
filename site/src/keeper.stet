// What the keeper is working on: the room, the baits that are laid in it, and the tool in hand.
import widgets/toasts
import ./history { Field }
import ./levels { level_of, levels, made_room_story }
import ./my_rooms { SavedRoom }
import ./places { Place }
import ./progress
import ./rules/bait { Food }
import ./rules/building { BuildStroke, BuildTool }
import ./rules/geometry { Point }
import ./rules/layout { Layout }
import ./rules/plan { Plan, Refusal }
import ./rules/score { Stars }
import ./rules/stroke { Stroke, Tool }
import ./rules/trails { Trails }
import ./rules/work { Work }

// A stroke, or a drag of a supply's slider, that's under way. It works on a draft, which is dropped
// if it's called off.
data Gesture { pointer: Int, doing: Doing }

type Doing =
  | baiting(stroke: Stroke, draft: Plan)
  | building(BuildStroke)
  | stocking(food: Food, draft: Layout)

pub var place = places.first_place()
pub var tool = Tool.seed
pub var is_building = false

var gesture: Gesture? = none

// The work as it would be if the change to the room that's under way were let go.
live shown = match @gesture?.doing {
  some(:building(stroke)) => history.work.rebuilt(stroke.draft)
  some(:stocking(_, draft)) => history.work.rebuilt(draft)
  else => history.work
}

pub live made = @shown.made

pub live level = match @place {
  :palace(index) => levels[index]
  :mine(_) | :friends_room => level_of(@made else panic("a made room is open"), @story)
}

live story = made_room_story(
  @is_building,
  @place == :friends_room,
  history.work.made?.friends_record is not none,
)

// The baits that are on the floor.
pub live plan = if @gesture?.doing is some(:baiting(_, draft)) {
  draft
} else {
  @shown.trails.on_floor()
}

pub live best_stars = @made?.stars else progress.best_stars(@level)
pub live lacks_record = @made is some(room) and room.to_beat() is none

pub live can_build = @place is :mine(_)
pub live has_own = not history.work.trails.own.baits.is_empty()

pub fn open(next: Place, found: Work) {
  start_from(found)
  @place = next
  @is_building = false
}

// The friend's room that's open has been saved under this id.
pub fn adopt_room(id: Text) { @place = :mine(id) }

pub fn start_from(fresh: Work) {
  @gesture = none
  history.start_from(fresh)
}

pub fn settle_on(own: Plan) {
  call_off()
  saving(() => history.step(it => it.trails = Trails(own)))
}

// Takes note of a walk of the keeper's own. That isn't a step of Undo.
pub fn award(laid: Plan, stars: Stars) {
  if @place is :palace(_) { return progress.award(@level, stars) }
  saving(() => history.amend(it => if edit it.made is some(room) { room.score(laid) }))
}

pub fn pick(chosen: Tool) { @tool = chosen }

pub fn set_building(is_wanted: Bool) {
  call_off()
  @is_building = is_wanted and @can_build
}

// One pointer draws at a time, and the others are ignored until it's done.
pub fn heeds(pointer: Int) -> Bool { (@gesture?.pointer else pointer) == pointer }

pub fn press(pointer: Int, at: Point) {
  if @gesture is not none { return }
  history.finish_adjusting()
  var draft = copy @plan
  stroke = Stroke.begin(@tool, edit draft, at)
  @gesture = Gesture { pointer, doing: :baiting(stroke, draft) }
}

pub fn press_to_build(pointer: Int, in_hand: BuildTool, at: Point) {
  history.finish_adjusting()
  if @gesture is none and history.work.made is some(room) {
    @gesture = Gesture { pointer, doing: :building(BuildStroke.begin(in_hand, room.layout, at)) }
  }
}

pub fn drag(pointer: Int, to: Point) {
  if edit @gesture is some(held) and held.pointer == pointer {
    match edit held.doing {
      :baiting(stroke, draft) => stroke.drag(edit draft, to)
      :building(stroke) => stroke.drag(to)
      :stocking(_, _) => {}
    }
  }
}

pub fn lift(pointer: Int, at: Point) {
  if @gesture?.pointer != pointer { return }
  var held = @gesture.take() else return
  match edit held.doing {
    :baiting(stroke, draft) => {
      stroke.finish(edit draft, at)
      if stroke.refusal is some(refusal) { explain(refusal, has_laid_any: draft != @plan) }
      change_to(draft)
    }
    :building(stroke) => {
      stroke.drag(at)
      if stroke.is_blocked { toasts.show("The griffin and its bed can't overlap.") }
      rebuild(stroke.draft)
    }
    :stocking(_, draft) => rebuild(draft)
  }
}

// The board loses the focus just after a slider is pressed, which mustn't end that drag.
pub fn leave_board() {
  if @gesture?.doing is not some(:stocking(_, _)) { call_off() }
}

pub fn press_slider(pointer: Int, food: Food) {
  claim my_rooms.save never called

  history.finish_adjusting()
  if @gesture is none and history.work.made is some(room) {
    @gesture = Gesture { pointer, doing: :stocking(food, room.layout) }
  }
}

pub fn slide(food: Food, count: Size) {
  claim my_rooms.save never called

  if edit @gesture is some(held)
      and edit held.doing is :stocking(stocked, draft)
      and stocked == food {
    draft.stock(draft.supply.having(food, count))
  }
}

pub fn lift_slider(food: Food) {
  if slider_draft(food) is some(draft) { rebuild(draft) }
}

pub fn call_off_slider(food: Food) {
  claim my_rooms.save never called

  if slider_draft(food) is not none { call_off() }
}

fn slider_draft(food: Food) -> Layout? {
  if @gesture?.doing is some(:stocking(stocked, draft)) and stocked == food { draft } else { none }
}

pub fn rebuild(built: Layout) {
  call_off()
  saving(() => history.step(it => it = it.rebuilt(built)))
}

pub fn adjust(field: Field, change: fn(Work) -> Work) {
  @gesture = none
  saving(() => history.adjust(field, change))
}

// Takes back a stroke or a drag that's under way, and ends any adjustment.
pub fn call_off() {
  @gesture = none
  history.finish_adjusting()
}

fn explain(refusal: Refusal, has_laid_any: Bool) {
  match refusal {
    :none_left(:seed) => toasts.show("That's all the seed. Sweep some up to use it again.")
    :none_left(:mouse) => toasts.show("That's all the mice. Sweep some up to use them again.")
    :no_space => if not has_laid_any { toasts.show("Bait has to go on open floor.") }
  }
}

fn change_to(changed: Plan) {
  if changed == @plan { return }
  saving(() => history.step(it => it.trails.change_to(changed)))
}

// Nothing is written unless the room or the keeper's own trails change. Otherwise work on a
// friend's could put them back over what another tab has only just saved.
fn saving(change: fn()) {
  before = copy history.work
  change()
  if history.work.trails.own == before.trails.own and history.work.made == before.made { return }
  match @place {
    :palace(_) => progress.save_plan(@level, history.work.trails.own)
    :mine(id) => if SavedRoom.of_work(history.work) is some(room) {
      my_rooms.save(id, room)

      // Another tab may have opened a room since, but a reload should show the work just done.
      places.save_as_last(@place)
    }
    :friends_room => {}
  }
}

pub fn clear() {
  call_off()
  change_to(Plan(@level.room))
}

pub fn undo() {
  if @gesture is not none { call_off() } else { saving(() => history.go_back()) }
}

pub fn redo() {
  if @gesture is none { saving(() => history.go_forward()) }
}
