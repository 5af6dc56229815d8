import browser
import ../art/marks
import ../art/palace
import ../art/pen { Pen, fit_to_screen }
import ../art/scene
import ../presses/cursor
import ../hint
import ../keeper
import ../playback
import ../rules/building { in_hand, indoors }
import ../rules/grid { Cell }
import ../rules/room { Room }
import ../rules/walk { Walk }
import ../workshop

live waiting = Walk(keeper.plan)

pub view Board() {
  <div class="board">
    <canvas class="palace" aria-hidden="true" on.mount={await keep_palace_drawn(element)}></canvas>
    <canvas
      class="action"
      class.grabbing={
        if keeper.is_building { workshop.stance is not none } else { keeper.tool == :hand }
      }
      class.watching={playback.replay is not none}
      id="floor"
      role="application"
      tabindex="0"
      aria-label="The floor of {keeper.level.title}. The arrow keys move your hand, and Space uses it."
      on.mount={await animate(element)}
      on.pointerdown={cursor.pointer_down(event)}
      on.pointermove={cursor.pointer_move(event)}
      on.pointerup={cursor.pointer_up(event)}
      on.pointerleave={cursor.pointer_leave(event)}
      on.keydown={cursor.key_down(event)}
      on.keyup={cursor.key_up(event)}
      on.blur={cursor.lose_focus()}
      on.pointercancel={cursor.pointer_cancel(event)}
    ></canvas>
  </div>
}

// The palace has a canvas to itself, since it only has to be drawn again if it or its size changes.
fn keep_palace_drawn(canvas: HTMLCanvasElement) {
  var drawn: (Room, Int)? = none
  loop {
    wanted = (keeper.level.room, keeper.level.hue)
    if (fit_to_screen(canvas) or drawn != wanted) and Pen.on_blank(canvas) is some(pen) {
      palace.draw(pen, keeper.level.room, keeper.level.hue)
      drawn = wanted
    }

    _ = await Window.next_frame()
  }
}

fn animate(canvas: HTMLCanvasElement) {
  loop {
    now = await Window.next_frame()

    // The clock only drives idle movement, such as the tail's swish.
    clock = if Window.matches_media("(prefers-reduced-motion: reduce)") {
      0.0
    } else {
      now / 1000.0
    }

    _ = fit_to_screen(canvas)
    pen = Pen.on_blank(canvas) else return
    match playback.replay {
      some(replay) => scene.draw_replay(pen, replay, playback.position, clock)
      none => draw_plan(pen, clock)
    }
  }
}

fn draw_plan(pen: Pen, clock: F64) {
  if playback.last_attempt is some(attempt) { marks.draw_attempt(pen, attempt) }
  if keeper.is_building { marks.draw_grid(pen) }
  scene.draw_waiting(pen, @waiting, hint.marks, clock)
  if keeper.is_building { return draw_builders_hand(pen, clock) }
  if cursor.place is some(place) { marks.draw_cursor(pen, keeper.tool, place) }
}

fn draw_builders_hand(pen: Pen, clock: F64) {
  if workshop.stance is some(stance) { marks.draw_footprint(pen, stance.area(), clock) }
  cell = Cell.at(cursor.place else return)
  match workshop.stance {
    some(stance) => if not stance.covers(cell) {
      marks.draw_target(pen, indoors(in_hand(stance, cell)).area())
    }
    none => marks.draw_target(pen, cell.area())
  }
}
