// The open room's work, and its steps of Undo. Nothing here saves.
import extra/undo
import ./places
import ./rules/bait { Food }
import ./rules/work { Work }

// Typing a name, or moving a slider by the keys, is an adjustment. It changes the work as it goes,
// but becomes a single step once it's finished.
pub type Field = name | supply(Food)
data Adjustment { field: Field, before: Work }

pub var work = places.load(places.first_place()) else panic("each of the ten can be loaded")
var steps = undo.History<Work>.new(max_steps: 200)
var adjustment: Adjustment? = none

pub live adjusting = @adjustment?.field
live has_adjusted = @adjustment is some(open) and open.before != @work
pub live can_undo = @steps.can_undo() or @has_adjusted
pub live can_redo = @steps.can_redo() and not @has_adjusted

pub fn start_from(fresh: Work) {
  @adjustment = none
  @steps.clear()
  @work = fresh
}

// Makes a change as one step, unless it leaves the work as it was.
pub fn step(change: fn(edit Work)) { @steps.change(edit @work, change) }

// Adds a step that comes back to the work as it is now.
pub fn mark() { @steps.record(@work) }

// Makes a change that isn't a step.
pub fn amend(change: fn(edit Work)) { change(edit @work) }

// Each value is tried on the work as it was before, so passing a low number takes off no bait.
pub fn adjust(field: Field, change: fn(Work) -> Work) {
  if @adjusting != field { finish_adjusting() }
  before = @adjustment?.before else @work
  @adjustment = Adjustment { field, before }
  @work = change(before)
}

pub fn finish_adjusting() {
  if @adjustment.take() is some(done) and done.before != @work { @steps.record(done.before) }
}

pub fn go_back() { travel(() => @steps.undo(edit @work)) }

pub fn go_forward() { travel(() => @steps.redo(edit @work)) }

fn travel(through_steps: fn()) {
  finish_adjusting()
  before = copy @work
  through_steps()
  @work.keep_results_of(before)
}
