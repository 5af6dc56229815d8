// The one press that's changing the room or its trails. It only makes a draft, which the page shows
// until edits.stet saves it or it's called off. Nothing here saves.
//
// A press has two owners. Its control reads the browser's events, and says when it begins, moves,
// is lifted or is called off. What it does belongs to this file, or in a replay to playback.stet.
//
//   The press is on     Its control is              What it does is
//   the board           cursor.stet                 a `Gesture` that's stroking
//   a supply's slider   views/slider.stet's `Grip`  a `Gesture` that's stocking, by supply.stet
//   a replay's board    cursor.stet                 playback.stet's `tapping`
//   a replay's slider   views/slider.stet's `Grip`  playback.stet's `Winding`
//
// anchor.stet takes no part in that, and only holds the board still meanwhile.
import widgets/toasts
import ./board_stroke { BoardStroke }
import ../history
import ../rules/bait { Food }
import ../rules/geometry { Point }
import ../rules/work { Change }

pub type Control = board | slider(Food)
pub type Doing = stroking(BoardStroke) | stocking(food: Food, count: Size)
data Gesture { pointer: Int, doing: Doing }

var held: Gesture? = none

pub live is_under_way = @held is not none

pub live draft: Change? = @held.map(it => match it.doing {
  :stroking(stroke) => stroke.change()
  :stocking(food, count) => :supply(food, count)
})

pub fn is_held_by(pointer: Int) -> Bool { @held?.pointer == pointer }

pub fn is_on(control: Control) -> Bool {
  match @held?.doing else return false {
    :stroking(_) => control == :board
    :stocking(food, _) => control == :slider(food)
  }
}

// One pointer works at a time, and the others are ignored until it's done.
pub fn heeds(pointer: Int) -> Bool { not @is_under_way or is_held_by(pointer) }

pub fn begin(pointer: Int, take doing: Doing) {
  if @is_under_way { return }
  history.finish_adjusting()
  @held = Gesture { pointer, doing }
}

pub fn drag_stroke(to: Point) {
  if edit @held is some(it) and edit it.doing is :stroking(stroke) { stroke.drag(to) }
}

pub fn finish_stroke(at: Point) {
  if edit @held is some(it) and edit it.doing is :stroking(stroke) {
    stroke.finish(at)
    if stroke.excuse(history.work.trails.on_floor()) is some(words) { toasts.show(words) }
  }
}

pub fn slide(food: Food, count: Size) {
  if is_on(:slider(food)) and edit @held is some(it) { it.doing = :stocking(food, count) }
}

pub fn call_off() { @held = none }

// A control calls off only its own gesture. The board loses the focus just after a slider is
// pressed, for instance, and that drag has to go on.
pub fn call_off_on(control: Control) {
  if is_on(control) { call_off() }
}
