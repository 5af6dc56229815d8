// What the keeper is working on: the room, the baits that are laid in it, and the tool in hand.
import extra/undo
import widgets/toasts
import ./levels { level_of, levels }
import ./my_rooms { SavedRoom }
import ./progress
import ./rules/bait { Bait, Food }
import ./rules/building { BuildStroke, BuildTool }
import ./rules/geometry { Point }
import ./rules/layout { Layout }
import ./rules/made_room { MadeRoom }
import ./rules/plan { Plan, Refusal }
import ./rules/score { Stars }
import ./rules/stroke { Stroke, Tool }
import ./rules/trails { Trails }
import ./rules/work { Work }

// A stroke, or a drag of a supply's slider, that's under way. It works on a draft, which is dropped
// if it's called off.
data Gesture { pointer: Int, doing: Doing }

type Doing =
  | baiting(stroke: Stroke, draft: Plan)
  | building(BuildStroke)
  | stocking(food: Food, draft: Layout)

// Typing a name, or moving a slider by the keys, is saved as it goes but is one step of Undo. Each
// value is tried on the work as it was before, so passing a low number takes off no bait.
pub type Field = name | supply(Food)
data Adjustment { field: Field, before: Work }

// One of the palace's ten rooms, one that the keeper has saved, or one that's only from a link.
pub type Place = palace(Size) | mine(id: Text) | friends_room

fn first_level() -> Size {
  levels.find_where(level => level.id == progress.last_room()) else 0
}

pub var place = Place.palace(first_level())
pub var tool = Tool.seed
pub var is_building = false

// The first room starts with its chalk marks showing, since they explain the game.
pub var shows_hint = @place == :palace(0)

// Made rooms take a moment to load, and until then the page can't return to one.
pub var is_returning =
  not progress.last_room().is_empty() and levels.all(level => level.id != progress.last_room())

var work = Work { trails: Trails(progress.saved_plan(levels[first_level()])) }
var gesture: Gesture? = none
var adjustment: Adjustment? = none
var history = undo.History<Work>.new(max_steps: 200)

// The friend's record in each saved room, as it stood when the keeper left.
var friends_records_left = Map<Text, Plan?>()

// The work as it would be if the change to the room that's under way were let go.
live shown = match @gesture?.doing {
  some(:building(stroke)) => @work.rebuilt(stroke.draft)
  some(:stocking(_, draft)) => @work.rebuilt(draft)
  else => @work
}

pub live made = @shown.made

pub live level = match @place {
  :palace(index) => levels[index]
  :mine(_) | :friends_room => level_of(@made else panic("a made room is open"), story())
}

// The baits that are on the floor.
pub live plan = if @gesture?.doing is some(:baiting(_, draft)) {
  draft
} else {
  @shown.trails.on_floor()
}

pub live best_stars = @made?.stars else progress.best_stars(@level)
pub live lacks_record = @made is some(room) and room.to_beat() is none

// This waits for a stroke to end, so that the message doesn't go, and shift the board, during one.
pub live friends_record = @work.made?.friends_record

pub live can_build = @place is :mine(_)
pub live has_friends_trails = @work.trails.friends_plan is not none
pub live has_own = not @work.trails.own.baits.is_empty()
pub live adjusting = @adjustment?.field
live has_adjusted = @adjustment is some(open) and open.before != @work
pub live can_undo = @history.can_undo() or @has_adjusted
pub live can_redo = @history.can_redo() and not @has_adjusted

fn story() -> Str {
  if @is_building {
    "Paint the tiles, and put the griffin and its bed where you like."
  } else if @place == :friends_room {
    "A friend made this room, and it has been won. Can you do it with as few baits?"
  } else if @friends_record is not none {
    "A room of your own. Your friend's record isn't saved, so after a reload, open their link again."
  } else {
    "A room of your own. Win it with as few baits as you can, and then challenge a friend."
  }
}

task return_to_made_room {
  run while @is_returning and not my_rooms.is_loading

  enter(:mine(progress.last_room()))
}

pub fn enter(next: Place) {
  if next == @place and not @is_returning { return }
  @is_returning = false
  arrive(next, saved_at(next) else return)
  remember_place()
}

// Nothing that's done in a friend's room is saved, until it's kept.
pub fn visit(theirs: MadeRoom) {
  @is_returning = false
  arrive(:friends_room, Work { trails: Trails(Plan(theirs.layout.room())), made: theirs })
}

// Adds a friend's room to the keeper's own, if there's space for it.
pub fn keep_room() {
  if @place == :friends_room and as_saved() is some(room) and my_rooms.add(room) is some(id) {
    @place = :mine(id)
    remember_place()
  }
}

fn arrive(next: Place, found: Work) {
  if @place is :mine(id) { @friends_records_left[id] = @friends_record }
  start_from(found)
  @place = next
  @is_building = false
  @shows_hint = next == :palace(0)
}

fn remember_place() {
  match @place {
    :palace(index) => progress.save_room(levels[index].id)
    :mine(id) => progress.save_room(id)
    :friends_room => {}
  }
}

fn saved_at(wanted: Place) -> Work? {
  match wanted {
    :palace(index) => Work { trails: Trails(progress.saved_plan(levels[index])) }
    :mine(id) => {
      var found = try (try my_rooms.saved(id)).opened()
      if friends_record_in(id) is some(theirs) and edit found.made is some(room) {
        room.hear_of(theirs)
      }

      found
    }
    :friends_room => none
  }
}

// A friend's record isn't saved with its room, so it has to be put back whenever that's read.
fn friends_record_in(id: Text) -> Plan? {
  if @place == :mine(id) { @friends_record } else { try @friends_records_left.get(id) }
}

fn start_from(fresh: Work) {
  call_off()
  @history.clear()
  @work = fresh
}

// What the browser has for this room, which is only the trails in one of the ten.
type Stored = trails(Plan) | room(SavedRoom?)

live stored: Stored = match @place {
  :palace(index) => :trails(progress.saved_plan(levels[index]))
  :mine(id) => :room(my_rooms.saved(id))
  :friends_room => :room(none)
}

fn as_saved() -> SavedRoom? { SavedRoom.of(try @work.made, @work.trails.own) }

// Another tab may change this room or its trails. A stroke or an Undo that began from the old ones
// would then save over its work.
task follow_other_tabs {
  restart on @stored

  if @stored == :trails(@work.trails.own) or @stored == :room(as_saved()) { return }
  theirs = saved_at(@place) else return
  own = theirs.trails.own
  is_rebuilt = own.room != @work.trails.own.room
  followed = (if is_rebuilt { @work.trails.moved_to(own.room) } else { @work.trails }).over(own)
  start_from(theirs)

  // A friend's trails stay on the floor, with the other tab's one Undo away.
  @history.change(edit @work, it => it.trails = copy followed)
}

// Lays someone else's baits. What was on the floor is one Undo away.
pub fn lay_friends_trails(baits: [Bait]) {
  call_off()
  theirs = Plan.of(@level.room, baits)
  if theirs == @plan { return }

  // A link takes the place of one that hasn't been changed, so that a single Undo is still enough.
  if @work.trails.is_as_sent { step(() => @history.undo(edit @work)) }
  @history.record(@work)
  @work.trails.lay_friends_plan(theirs)
}

// Makes a friend's trails the keeper's own, in place of any that were saved.
pub fn keep_friends_trails() {
  keep_room()
  if @place != :friends_room { settle_on(@work.trails.on_floor()) }
}

pub fn put_own_back() { settle_on(copy @work.trails.own) }

fn settle_on(own: Plan) {
  call_off()
  saving(() => @history.change(edit @work, it => it.trails = Trails(own)))
}

// Takes note of a walk of the keeper's own. That isn't a step of Undo.
pub fn award(laid: Plan, stars: Stars) {
  if @place is :palace(_) { return progress.award(@level, stars) }
  saving(() => if edit @work.made is some(room) { room.score(laid) })
}

// Takes note of a link's record. That's neither saved nor a step of Undo.
pub fn hear_of(theirs: Plan) {
  claim my_rooms.save never called

  call_off()
  if edit @work.made is some(room) { room.hear_of(theirs) }
}

pub fn switch_hint() { @shows_hint = not @shows_hint and not @lacks_record }

pub fn hide_hint() { @shows_hint = false }

pub fn pick(chosen: Tool) { @tool = chosen }

pub fn set_building(is_wanted: Bool) {
  call_off()
  @is_building = is_wanted and @can_build
}

// One pointer draws at a time, and the others are ignored until it's done.
pub fn heeds(pointer: Int) -> Bool { (@gesture?.pointer else pointer) == pointer }

pub fn press(pointer: Int, at: Point) {
  if @gesture is not none { return }
  finish_adjusting()
  var draft = copy @plan
  stroke = Stroke.begin(@tool, edit draft, at)
  @gesture = Gesture { pointer, doing: :baiting(stroke, draft) }
}

pub fn press_to_build(pointer: Int, in_hand: BuildTool, at: Point) {
  finish_adjusting()
  if @gesture is none and @work.made is some(room) {
    @gesture = Gesture { pointer, doing: :building(BuildStroke.begin(in_hand, room.layout, at)) }
  }
}

pub fn drag(pointer: Int, to: Point) {
  if edit @gesture is some(held) and held.pointer == pointer {
    match edit held.doing {
      :baiting(stroke, draft) => stroke.drag(edit draft, to)
      :building(stroke) => stroke.drag(to)
      :stocking(_, _) => {}
    }
  }
}

pub fn lift(pointer: Int, at: Point) {
  if @gesture?.pointer != pointer { return }
  var held = @gesture.take() else return
  match edit held.doing {
    :baiting(stroke, draft) => {
      stroke.finish(edit draft, at)
      if stroke.refusal is some(refusal) { explain(refusal, has_laid_any: draft != @plan) }
      change_to(draft)
    }
    :building(stroke) => {
      stroke.drag(at)
      if stroke.is_blocked { toasts.show("The griffin and its bed can't overlap.") }
      rebuild(stroke.draft)
    }
    :stocking(_, draft) => rebuild(draft)
  }
}

// The board loses the focus just after a slider is pressed, which mustn't end that drag.
pub fn leave_board() {
  if @gesture?.doing is not some(:stocking(_, _)) { call_off() }
}

pub fn press_slider(pointer: Int, food: Food) {
  claim my_rooms.save never called

  finish_adjusting()
  if @gesture is none and @work.made is some(room) {
    @gesture = Gesture { pointer, doing: :stocking(food, room.layout) }
  }
}

pub fn slide(food: Food, count: Size) {
  claim my_rooms.save never called

  if edit @gesture is some(held)
      and edit held.doing is :stocking(stocked, draft)
      and stocked == food {
    draft.stock(draft.supply.having(food, count))
  }
}

pub fn lift_slider(food: Food) {
  if slider_draft(food) is some(draft) { rebuild(draft) }
}

pub fn call_off_slider(food: Food) {
  claim my_rooms.save never called

  if slider_draft(food) is not none { call_off() }
}

fn slider_draft(food: Food) -> Layout? {
  if @gesture?.doing is some(:stocking(stocked, draft)) and stocked == food { draft } else { none }
}

pub fn rebuild(built: Layout) {
  call_off()
  saving(() => @history.change(edit @work, it => it = it.rebuilt(built)))
}

pub fn adjust(field: Field, change: fn(Work) -> Work) {
  if @adjusting != field { call_off() }
  before = @adjustment?.before else @work
  @adjustment = Adjustment { field, before }
  saving(() => @work = change(before))
}

pub fn finish_adjusting() {
  if @adjustment.take() is some(done) and done.before != @work { @history.record(done.before) }
}

// Takes back a stroke or a drag that's under way, and ends any adjustment.
pub fn call_off() {
  @gesture = none
  finish_adjusting()
}

fn explain(refusal: Refusal, has_laid_any: Bool) {
  match refusal {
    :none_left(:seed) => toasts.show("That's all the seed. Sweep some up to use it again.")
    :none_left(:mouse) => toasts.show("That's all the mice. Sweep some up to use them again.")
    :no_space => if not has_laid_any { toasts.show("Bait has to go on open floor.") }
  }
}

fn change_to(changed: Plan) {
  if changed == @plan { return }
  @history.record(@work)
  saving(() => @work.trails.change_to(changed))
}

// Nothing is written unless the room or the keeper's own trails change. Otherwise work on a
// friend's could put them back over what another tab has only just saved.
fn saving(change: fn()) {
  before = copy @work
  change()
  if @work.trails.own == before.trails.own and @work.made == before.made { return }
  match @place {
    :palace(_) => progress.save_plan(@level, @work.trails.own)
    :mine(id) => if as_saved() is some(room) {
      my_rooms.save(id, room)

      // Another tab may have opened a room since, but a reload should show the work just done.
      remember_place()
    }
    :friends_room => {}
  }
}

pub fn clear() {
  call_off()
  change_to(Plan(@level.room))
}

pub fn undo() {
  if @gesture is not none { call_off() } else { step(() => @history.undo(edit @work)) }
}

pub fn redo() {
  if @gesture is none { step(() => @history.redo(edit @work)) }
}

fn step(through_history: fn()) {
  finish_adjusting()
  before = copy @work
  saving(() => {
    through_history()
    @work.keep_results_of(before)
  })
}
