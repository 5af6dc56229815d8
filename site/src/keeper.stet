// What the keeper is working on: the room, the baits that are laid in it, and the tool in hand.
import widgets/toasts
import ./history { Field }
import ./levels { level_of, levels, made_room_story }
import ./my_rooms { SavedRoom }
import ./places { Place }
import ./progress
import ./rules/bait { Bait, Food }
import ./rules/building { BuildStroke, BuildTool }
import ./rules/geometry { Point }
import ./rules/layout { Layout }
import ./rules/made_room { MadeRoom }
import ./rules/plan { Plan, Refusal }
import ./rules/score { Stars }
import ./rules/stroke { Stroke, Tool }
import ./rules/trails { Trails }
import ./rules/work { Work }

// A stroke, or a drag of a supply's slider, that's under way. It works on a draft, which is dropped
// if it's called off.
data Gesture { pointer: Int, doing: Doing }

type Doing =
  | baiting(stroke: Stroke, draft: Plan)
  | building(BuildStroke)
  | stocking(food: Food, draft: Layout)

pub var place = places.first_place()
pub var tool = Tool.seed
pub var is_building = false

// The first room starts with its chalk marks showing, since they explain the game.
pub var shows_hint = @place == :palace(0)

// Made rooms take a moment to load, and until then the page can't return to one.
pub var is_returning =
  not progress.last_room().is_empty() and levels.all(level => level.id != progress.last_room())

var gesture: Gesture? = none

// The friend's record in each saved room, as it stood when the keeper left.
var friends_records_left = Map<Text, Plan?>()

// The work as it would be if the change to the room that's under way were let go.
live shown = match @gesture?.doing {
  some(:building(stroke)) => history.work.rebuilt(stroke.draft)
  some(:stocking(_, draft)) => history.work.rebuilt(draft)
  else => history.work
}

pub live made = @shown.made

pub live level = match @place {
  :palace(index) => levels[index]
  :mine(_) | :friends_room => level_of(@made else panic("a made room is open"), @story)
}

live story = made_room_story(@is_building, @place == :friends_room, @friends_record is not none)

// The baits that are on the floor.
pub live plan = if @gesture?.doing is some(:baiting(_, draft)) {
  draft
} else {
  @shown.trails.on_floor()
}

pub live best_stars = @made?.stars else progress.best_stars(@level)
pub live lacks_record = @made is some(room) and room.to_beat() is none

// This waits for a stroke to end, so that the message doesn't go, and shift the board, during one.
pub live friends_record = history.work.made?.friends_record

pub live can_build = @place is :mine(_)
pub live has_friends_trails = history.work.trails.friends_plan is not none
pub live has_own = not history.work.trails.own.baits.is_empty()

task return_to_made_room {
  run while @is_returning and not my_rooms.is_loading

  enter(:mine(progress.last_room()))
}

pub fn enter(next: Place) {
  if next == @place and not @is_returning { return }
  @is_returning = false
  arrive(next, saved_at(next) else return)
  places.save_as_last(@place)
}

// Nothing that's done in a friend's room is saved, until it's kept.
pub fn visit(theirs: MadeRoom) {
  @is_returning = false
  arrive(:friends_room, Work { trails: Trails(Plan(theirs.layout.room())), made: theirs })
}

// Adds a friend's room to the keeper's own, if there's space for it.
pub fn keep_room() {
  if @place == :friends_room and as_saved() is some(room) and my_rooms.add(room) is some(id) {
    @place = :mine(id)
    places.save_as_last(@place)
  }
}

fn arrive(next: Place, found: Work) {
  if @place is :mine(id) { @friends_records_left[id] = @friends_record }
  start_from(found)
  @place = next
  @is_building = false
  @shows_hint = next == :palace(0)
}

fn saved_at(wanted: Place) -> Work? {
  var found = try places.load(wanted)
  if wanted is :mine(id)
      and friends_record_in(id) is some(theirs)
      and edit found.made is some(room) {
    room.hear_of(theirs)
  }

  found
}

// A friend's record isn't saved with its room, so it has to be put back whenever that's read.
fn friends_record_in(id: Text) -> Plan? {
  if @place == :mine(id) { @friends_record } else { try @friends_records_left.get(id) }
}

fn start_from(fresh: Work) {
  @gesture = none
  history.start_from(fresh)
}

// What the browser has for this room, which is only the trails in one of the ten.
type Stored = trails(Plan) | room(SavedRoom?)

live stored: Stored = match @place {
  :palace(index) => :trails(progress.saved_plan(levels[index]))
  :mine(id) => :room(my_rooms.saved(id))
  :friends_room => :room(none)
}

fn as_saved() -> SavedRoom? { SavedRoom.of(try history.work.made, history.work.trails.own) }

// Another tab may change this room or its trails. A stroke or an Undo that began from the old ones
// would then save over its work.
task follow_other_tabs {
  restart on @stored

  if @stored == :trails(history.work.trails.own) or @stored == :room(as_saved()) { return }
  theirs = saved_at(@place) else return
  own = theirs.trails.own
  is_rebuilt = own.room != history.work.trails.own.room
  followed = (if is_rebuilt {
    history.work.trails.moved_to(own.room)
  } else {
    history.work.trails
  }).over(own)

  start_from(theirs)

  // A friend's trails stay on the floor, with the other tab's one Undo away.
  history.step(it => it.trails = copy followed)
}

// Lays someone else's baits. What was on the floor is one Undo away.
pub fn lay_friends_trails(baits: [Bait]) {
  call_off()
  theirs = Plan.of(@level.room, baits)
  if theirs == @plan { return }

  // A link takes the place of one that hasn't been changed, so that a single Undo is still enough.
  if history.work.trails.is_as_sent { history.go_back() }
  history.mark()
  history.amend(it => it.trails.lay_friends_plan(theirs))
}

// Makes a friend's trails the keeper's own, in place of any that were saved.
pub fn keep_friends_trails() {
  keep_room()
  if @place != :friends_room { settle_on(history.work.trails.on_floor()) }
}

pub fn put_own_back() { settle_on(copy history.work.trails.own) }

fn settle_on(own: Plan) {
  call_off()
  saving(() => history.step(it => it.trails = Trails(own)))
}

// Takes note of a walk of the keeper's own. That isn't a step of Undo.
pub fn award(laid: Plan, stars: Stars) {
  if @place is :palace(_) { return progress.award(@level, stars) }
  saving(() => history.amend(it => if edit it.made is some(room) { room.score(laid) }))
}

// Takes note of a link's record. That's neither saved nor a step of Undo.
pub fn hear_of(theirs: Plan) {
  claim my_rooms.save never called

  call_off()
  history.amend(it => if edit it.made is some(room) { room.hear_of(theirs) })
}

pub fn switch_hint() { @shows_hint = not @shows_hint and not @lacks_record }

pub fn hide_hint() { @shows_hint = false }

pub fn pick(chosen: Tool) { @tool = chosen }

pub fn set_building(is_wanted: Bool) {
  call_off()
  @is_building = is_wanted and @can_build
}

// One pointer draws at a time, and the others are ignored until it's done.
pub fn heeds(pointer: Int) -> Bool { (@gesture?.pointer else pointer) == pointer }

pub fn press(pointer: Int, at: Point) {
  if @gesture is not none { return }
  history.finish_adjusting()
  var draft = copy @plan
  stroke = Stroke.begin(@tool, edit draft, at)
  @gesture = Gesture { pointer, doing: :baiting(stroke, draft) }
}

pub fn press_to_build(pointer: Int, in_hand: BuildTool, at: Point) {
  history.finish_adjusting()
  if @gesture is none and history.work.made is some(room) {
    @gesture = Gesture { pointer, doing: :building(BuildStroke.begin(in_hand, room.layout, at)) }
  }
}

pub fn drag(pointer: Int, to: Point) {
  if edit @gesture is some(held) and held.pointer == pointer {
    match edit held.doing {
      :baiting(stroke, draft) => stroke.drag(edit draft, to)
      :building(stroke) => stroke.drag(to)
      :stocking(_, _) => {}
    }
  }
}

pub fn lift(pointer: Int, at: Point) {
  if @gesture?.pointer != pointer { return }
  var held = @gesture.take() else return
  match edit held.doing {
    :baiting(stroke, draft) => {
      stroke.finish(edit draft, at)
      if stroke.refusal is some(refusal) { explain(refusal, has_laid_any: draft != @plan) }
      change_to(draft)
    }
    :building(stroke) => {
      stroke.drag(at)
      if stroke.is_blocked { toasts.show("The griffin and its bed can't overlap.") }
      rebuild(stroke.draft)
    }
    :stocking(_, draft) => rebuild(draft)
  }
}

// The board loses the focus just after a slider is pressed, which mustn't end that drag.
pub fn leave_board() {
  if @gesture?.doing is not some(:stocking(_, _)) { call_off() }
}

pub fn press_slider(pointer: Int, food: Food) {
  claim my_rooms.save never called

  history.finish_adjusting()
  if @gesture is none and history.work.made is some(room) {
    @gesture = Gesture { pointer, doing: :stocking(food, room.layout) }
  }
}

pub fn slide(food: Food, count: Size) {
  claim my_rooms.save never called

  if edit @gesture is some(held)
      and edit held.doing is :stocking(stocked, draft)
      and stocked == food {
    draft.stock(draft.supply.having(food, count))
  }
}

pub fn lift_slider(food: Food) {
  if slider_draft(food) is some(draft) { rebuild(draft) }
}

pub fn call_off_slider(food: Food) {
  claim my_rooms.save never called

  if slider_draft(food) is not none { call_off() }
}

fn slider_draft(food: Food) -> Layout? {
  if @gesture?.doing is some(:stocking(stocked, draft)) and stocked == food { draft } else { none }
}

pub fn rebuild(built: Layout) {
  call_off()
  saving(() => history.step(it => it = it.rebuilt(built)))
}

pub fn adjust(field: Field, change: fn(Work) -> Work) {
  @gesture = none
  saving(() => history.adjust(field, change))
}

// Takes back a stroke or a drag that's under way, and ends any adjustment.
pub fn call_off() {
  @gesture = none
  history.finish_adjusting()
}

fn explain(refusal: Refusal, has_laid_any: Bool) {
  match refusal {
    :none_left(:seed) => toasts.show("That's all the seed. Sweep some up to use it again.")
    :none_left(:mouse) => toasts.show("That's all the mice. Sweep some up to use them again.")
    :no_space => if not has_laid_any { toasts.show("Bait has to go on open floor.") }
  }
}

fn change_to(changed: Plan) {
  if changed == @plan { return }
  saving(() => history.step(it => it.trails.change_to(changed)))
}

// Nothing is written unless the room or the keeper's own trails change. Otherwise work on a
// friend's could put them back over what another tab has only just saved.
fn saving(change: fn()) {
  before = copy history.work
  change()
  if history.work.trails.own == before.trails.own and history.work.made == before.made { return }
  match @place {
    :palace(_) => progress.save_plan(@level, history.work.trails.own)
    :mine(id) => if as_saved() is some(room) {
      my_rooms.save(id, room)

      // Another tab may have opened a room since, but a reload should show the work just done.
      places.save_as_last(@place)
    }
    :friends_room => {}
  }
}

pub fn clear() {
  call_off()
  change_to(Plan(@level.room))
}

pub fn undo() {
  if @gesture is not none { call_off() } else { saving(() => history.go_back()) }
}

pub fn redo() {
  if @gesture is none { saving(() => history.go_forward()) }
}
