import browser
import ../art/marks
import ../art/palace
import ../art/pen { Pen, fit_to_screen }
import ../art/scene
import ../keeper
import ../playback
import ../rules/geometry { Point }
import ../rules/room { floor }
import ../rules/walk { Walk }
import ../vector { Vector }

live waiting = Walk(keeper.plan)

pub view Board() {
  <div class="board">
    <canvas
      class="palace"
      key={keeper.level.id}
      aria-hidden="true"
      on.mount={await keep_palace_drawn(element)}
    ></canvas>
    <canvas
      class="action tool-{keeper.tool.name}"
      class.watching={playback.replay is not none}
      role="img"
      aria-label={keeper.level.title}
      on.mount={await animate(element)}
      on.pointerdown={if event.button == 0 { press(event) }}
      on.pointermove={keeper.drag(event.id, place_of(event))}
      on.pointerup={keeper.lift(event.id, place_of(event))}
      on.pointercancel={keeper.call_off()}
    ></canvas>
  </div>
}

// During a replay, a press only goes back to the trails, so that a stray one lays nothing.
fn press(event: PointerEvent) {
  if playback.replay is none { keeper.press(event.id, place_of(event)) } else { playback.close() }
}

fn place_of(event: PointerEvent) -> Point {
  across = F64(floor.width()) * event.x / event.width
  down = F64(floor.height()) * event.y / event.height
  Vector { x: across, y: down }.nearest_in(floor).rounded()
}

// A button that's let go in another window is never reported.
task call_off_on_leaving {
  loop {
    await Window.wait_for(["blur"])
    keeper.call_off()
  }
}

// The palace has a canvas to itself, since it only has to be drawn again if its size changes.
fn keep_palace_drawn(canvas: HTMLCanvasElement) {
  loop {
    if fit_to_screen(canvas) and Pen.on_blank(canvas) is some(pen) {
      palace.draw(pen, keeper.level.room, keeper.level.hue)
    }

    _ = await Window.next_frame()
  }
}

fn animate(canvas: HTMLCanvasElement) {
  loop {
    clock = await Window.next_frame() / 1000.0
    _ = fit_to_screen(canvas)
    pen = Pen.on_blank(canvas) else return
    match playback.replay {
      some(replay) => scene.draw_replay(pen, replay, playback.position, clock)
      none => draw_plan(pen, clock)
    }
  }
}

fn draw_plan(pen: Pen, clock: F64) {
  if playback.last_attempt is some(attempt) { marks.draw_attempt(pen, attempt) }
  if keeper.shows_hint {
    for chalk in keeper.level.hint { marks.draw_chalk(pen, chalk, clock) }
  }

  scene.draw_waiting(pen, @waiting, clock)
}
