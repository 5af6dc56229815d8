// What the keeper is working on: the room, the baits that are laid in it, and the tool in hand.
import extra/undo
import widgets/toasts
import ./levels { levels }
import ./progress
import ./rules/bait { Bait }
import ./rules/geometry { Point }
import ./rules/plan { Plan, Refusal }
import ./rules/stroke { Stroke, Tool }
import ./rules/trails { Trails }

// A stroke that's under way. It works on a draft, which is dropped if it's called off.
data Gesture { pointer: Int, stroke: Stroke, draft: Plan }

pub var level_index = progress.last_room()
pub live level = levels[@level_index]
pub var tool = Tool.seed

// The first room starts with its chalk marks showing, since they explain the game.
pub var shows_hint = @level_index == 0

var trails = Trails(progress.saved_plan(@level))
var gesture: Gesture? = none
var history = undo.History<Trails>.new(max_steps: 200)

// The baits that are on the floor.
pub live plan = @gesture?.draft else @trails.on_floor()

pub live is_borrowed = @trails.borrowed is not none
pub live has_own = not @trails.own.baits.is_empty()
pub live can_undo = @history.can_undo()
pub live can_redo = @history.can_redo()

pub fn enter(index: Int) {
  if index == @level_index { return }
  @level_index = index
  @shows_hint = index == 0
  load()
  progress.save_room(@level)
}

// Starts afresh from what's saved for this room.
fn load() {
  @gesture = none
  @history.clear()
  @trails = Trails(progress.saved_plan(@level))
}

// Another tab may change this room's trails. A stroke or an Undo that began from the old ones would
// then save over its work.
task follow_other_tabs {
  restart on progress.saved_plan(@level)

  if progress.saved_plan(@level) == @trails.own { return }
  followed = @trails.over(progress.saved_plan(@level))
  load()

  // A friend's trails stay on the floor, with the other tab's one Undo away.
  @history.change(edit @trails, it => it = copy followed)
}

// Lays someone else's baits. What was on the floor is one Undo away.
pub fn borrow(baits: [Bait]) {
  call_off()
  theirs = Plan.of(@level.room, baits)
  if theirs == @plan { return }

  // A link takes the place of one that hasn't been changed, so that a single Undo is still enough.
  if @trails.is_as_sent { @history.undo(edit @trails) }
  @history.record(@trails)
  @trails.borrow(theirs)
}

// Makes a friend's trails the keeper's own, in place of any that were saved.
pub fn keep_borrowed() { settle_on(@trails.on_floor()) }

pub fn put_own_back() { settle_on(copy @trails.own) }

fn settle_on(own: Plan) {
  call_off()
  saving(() => @history.change(edit @trails, it => it = Trails(own)))
}

pub fn switch_hint() { @shows_hint = not @shows_hint }

pub fn pick(chosen: Tool) { @tool = chosen }

// One pointer draws at a time, and the others are ignored until it's done.
pub fn heeds(pointer: Int) -> Bool { (@gesture?.pointer else pointer) == pointer }

pub fn press(pointer: Int, at: Point) {
  if @gesture is not none { return }
  var draft = copy @plan
  stroke = Stroke.begin(@tool, edit draft, at)
  @gesture = Gesture { pointer, stroke, draft }
}

pub fn drag(pointer: Int, to: Point) {
  if edit @gesture is some(held) and held.pointer == pointer {
    held.stroke.drag(edit held.draft, to)
  }
}

pub fn lift(pointer: Int, at: Point) {
  if @gesture?.pointer != pointer { return }
  var held = @gesture.take() else return
  held.stroke.finish(edit held.draft, at)
  if held.stroke.refusal is some(refusal) { explain(refusal, has_laid_any: held.draft != @plan) }
  change_to(held.draft)
}

// Takes back a stroke that's under way.
pub fn call_off() { @gesture = none }

fn explain(refusal: Refusal, has_laid_any: Bool) {
  match refusal {
    :none_left(:seed) => toasts.show("That's all the seed. Sweep some up to use it again.")
    :none_left(:mouse) => toasts.show("That's all the mice. Sweep some up to use them again.")
    :no_space => if not has_laid_any { toasts.show("Bait has to go on open floor.") }
  }
}

fn change_to(changed: Plan) {
  if changed == @plan { return }
  @history.record(@trails)
  saving(() => @trails.change_to(changed))
}

// Nothing is written unless the keeper's own trails change. Otherwise work on a friend's could put
// them back over what another tab has only just saved.
fn saving(change: fn()) {
  before = copy @trails.own
  change()
  if @trails.own != before { progress.save_plan(@level, @trails.own) }
}

pub fn clear() {
  call_off()
  change_to(Plan(@level.room))
}

pub fn undo() {
  if @gesture is not none { call_off() } else { saving(() => @history.undo(edit @trails)) }
}

pub fn redo() {
  if @gesture is none { saving(() => @history.redo(edit @trails)) }
}
