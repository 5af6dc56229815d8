// What the keeper is working on: the room, the baits that are laid in it, and the tool in hand.
import extra/undo
import widgets/toasts
import ./levels { levels }
import ./progress
import ./rules/bait { Bait }
import ./rules/geometry { Point }
import ./rules/plan { Plan, Refusal }
import ./rules/stroke { Stroke, Tool }

// A stroke that's under way. `before` is the plan to go back to if it's called off.
data Gesture { pointer: Int, stroke: Stroke, before: Plan }

pub var level_index = progress.last_room()
pub live level = levels[@level_index]
pub var plan = progress.saved_plan(@level)
pub var tool = Tool.seed

// The first room starts with its chalk marks showing, since they explain the game.
pub var shows_hint = @level_index == 0

// The plans that came from links, any of which an Undo may bring back.
var borrowed: List<Plan> = []

var gesture: Gesture? = none
var history = undo.History<Plan>.new(max_steps: 200)

pub live is_borrowed = @borrowed.has(@plan)
pub live can_undo = @history.can_undo()
pub live can_redo = @history.can_redo()

pub fn enter(index: Int) {
  if index == @level_index { return }
  @gesture = none
  @history.clear()
  @level_index = index
  @shows_hint = index == 0
  @plan = progress.saved_plan(@level)
  progress.save_room(@level)
}

// Lays someone else's baits. The keeper's own are one Undo away, and stay saved until a change.
pub fn borrow(baits: [Bait]) {
  call_off()
  theirs = Plan.of(@level.room, baits)
  if theirs == @plan { return }

  // One link takes the place of another, or Undo would save that one over the keeper's own.
  if not @is_borrowed { @history.record(@plan) }
  @plan = theirs
  @borrowed.push(@plan)
}

pub fn switch_hint() { @shows_hint = not @shows_hint }

pub fn pick(chosen: Tool) { @tool = chosen }

// One pointer draws at a time, so a second finger is ignored.
pub fn press(pointer: Int, at: Point) {
  if @gesture is not none { return }
  before = copy @plan
  @gesture = Gesture { pointer, stroke: Stroke.begin(@tool, edit @plan, at), before }
}

pub fn drag(pointer: Int, to: Point) {
  if edit @gesture is some(held) and held.pointer == pointer { held.stroke.drag(edit @plan, to) }
}

pub fn lift(pointer: Int, at: Point) {
  if @gesture?.pointer != pointer { return }
  var held = @gesture.take() else return
  held.stroke.finish(edit @plan, at)
  if held.stroke.refusal is some(refusal) { explain(refusal, has_laid_any: @plan != held.before) }
  remember(held.before)
}

// Takes back a stroke that's under way.
pub fn call_off() {
  if @gesture.take() is some(held) { @plan = held.before }
}

fn explain(refusal: Refusal, has_laid_any: Bool) {
  match refusal {
    :none_left(:seed) => toasts.show("That's all the seed. Sweep some up to use it again.")
    :none_left(:mouse) => toasts.show("That's all the mice. Sweep some up to use them again.")
    :no_space => if not has_laid_any { toasts.show("Bait has to go on open floor.") }
  }
}

fn remember(before: Plan) {
  if @plan == before { return }
  @history.record(before)
  save()
}

fn save() { progress.save_plan(@level, @plan) }

pub fn clear() {
  call_off()
  remember(replace(edit @plan, Plan(@level.room)))
}

pub fn undo() {
  if @gesture is not none { call_off() } else if @history.undo(edit @plan) { save() }
}

pub fn redo() {
  if @gesture is none and @history.redo(edit @plan) { save() }
}
