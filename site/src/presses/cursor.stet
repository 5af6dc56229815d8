// Where the keeper's hand is on the board. A pointer moves it, and so do the arrow keys, with Space
// as their button. This turns their events into a press, its drags and a lift, and passes those on.
import page
import ./anchor
import ./board_stroke { BoardStroke, begin_baiting }
import ./gesture
import ../edits
import ../history
import ../keeper
import ../playback
import ../rules/building { BuildStroke }
import ../rules/floor_plan { tile }
import ../rules/geometry { Point }
import ../rules/grid { Cell, Facing, columns, rows }
import ../rules/room { floor }
import ../vector { Vector }
import ../workshop

// No real pointer has this id.
const keyboard = -100

pub var place: Point? = none

pub fn pointer_down(event: PointerEvent) {
  if event.button != 0 { return }
  at = place_under(event)
  if gesture.heeds(event.id) { anchor.set(event, at) }
  press(event.id, at)
}

pub fn pointer_move(event: PointerEvent) {
  if not gesture.heeds(event.id) { return }
  @place = if event.touch { none } else { place_of(event) }
  drag(event.id, place_of(event))
}

pub fn pointer_up(event: PointerEvent) {
  lift(event.id, place_of(event))
  anchor.release(event.id)
}

pub fn pointer_cancel(event: PointerEvent) {
  if gesture.heeds(event.id) { keeper.end_open_edit() }
  anchor.release(event.id)
}

pub fn pointer_leave(event: PointerEvent) {
  if gesture.heeds(event.id) { @place = none }
}

pub fn lose_focus() {
  gesture.call_off_on(:board)
  history.finish_adjusting()
}

fn place_of(event: PointerEvent) -> Point { anchor.place_if_still(event) else place_under(event) }

fn place_under(event: PointerEvent) -> Point {
  from_middle = Vector { x: event.x - event.width / 2.0, y: event.y - event.height / 2.0 }
  scale = F64(floor.width()) / max(event.width, event.height)
  moved(floor.center(), from_middle * scale, is_turned: event.height > event.width)
}

// `by` is a direction on the screen, where the palace may have had a quarter turn clockwise.
fn moved(from: Point, by: Vector, is_turned: Bool) -> Point {
  along_floor = if is_turned { Vector { x: by.y, y: -by.x } } else { by }
  (Vector.of(from) + along_floor).nearest_in(floor).rounded()
}

fn press(pointer: Int, at: Point) {
  playback.press_board(pointer)
  if playback.replay is none { gesture.begin(pointer, :stroking(stroke_from(at))) }
}

fn stroke_from(at: Point) -> BoardStroke {
  if keeper.is_building and keeper.made is some(room) {
    :building(BuildStroke.begin(workshop.tool, room.layout, at))
  } else {
    begin_baiting(keeper.tool, keeper.plan, at)
  }
}

fn drag(pointer: Int, to: Point) {
  if gesture.is_held_by(pointer) { gesture.drag_stroke(to) }
}

fn lift(pointer: Int, at: Point) {
  playback.lift_from_board(pointer)

  // A gesture ends when its pointer lifts, wherever it began, since a pen can stray from a slider.
  if gesture.is_held_by(pointer) {
    gesture.finish_stroke(at)
    edits.apply_draft()
  }
}

table direction(key: Str) -> Vector? {
  "ArrowLeft"  => Vector { x: -1.0 }
  "ArrowRight" => Vector { x: 1.0 }
  "ArrowUp"    => Vector { y: -1.0 }
  "ArrowDown"  => Vector { y: 1.0 }
  else         => none
}

pub fn key_down(event: KeyEvent) {
  if event.ctrl or event.alt or event.meta { return }
  from = @place else keeper.level.room.start.eagle
  if direction(event.key) is some(way) {
    event.prevent_default()
    if keeper.is_building and event.shift { return face(way) }
    to = if keeper.is_building {
      next_tile(from, way)
    } else {
      moved(from, way * if event.shift { 50.0 } else { 200.0 }, is_turned: is_board_turned())
    }

    @place = to
    drag(keyboard, to)
  } else if event.key == " " {
    event.prevent_default()
    @place = from
    if not event.repeat { press(keyboard, from) }
  }
}

// The builder's hand goes from the middle of one tile to the next, and stops at the outer wall.
fn next_tile(from: Point, way: Vector) -> Point {
  cell = Cell.at(moved(from, way * F64(tile), is_turned: is_board_turned()))
  Cell { column: cell.column.clamp(1, columns - 2), row: cell.row.clamp(1, rows - 2) }.area()
    .center()
}

fn face(way: Vector) {
  ahead = moved(floor.center(), way, is_turned: is_board_turned())
  workshop.face(Facing.from(floor.center(), ahead))
}

fn is_board_turned() -> Bool {
  board = page.rect("#floor") else return false
  board.height > board.width
}

pub fn key_up(event: KeyEvent) {
  if event.key == " " and @place is some(at) { lift(keyboard, at) }
}
