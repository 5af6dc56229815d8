import browser
import ../art/griffin { Pose }
import ../art/palace
import ../art/pen { Pen, fit_to_screen }
import ../art/pottery
import ../levels { Level }

pub view Board(level: Level) {
  <div class="board">
    <canvas
      class="palace"
      key={level.id}
      aria-hidden="true"
      on.mount={await keep_palace_drawn(element, level)}
    ></canvas>
    <canvas
      class="action"
      role="img"
      aria-label={level.title}
      on.mount={await animate(element, level)}
    ></canvas>
  </div>
}

// The palace has a canvas to itself, since it only has to be drawn again if its size changes.
fn keep_palace_drawn(canvas: HTMLCanvasElement, level: Level) {
  loop {
    if fit_to_screen(canvas) and Pen.on_blank(canvas) is some(pen) {
      palace.draw(pen, level.room, level.hue)
    }

    _ = await Window.next_frame()
  }
}

fn animate(canvas: HTMLCanvasElement, level: Level) {
  loop {
    clock = await Window.next_frame() / 1000.0
    _ = fit_to_screen(canvas)
    pen = Pen.on_blank(canvas) else return
    for vase in level.room.vases { pottery.draw_vase(pen, vase) }
    griffin.draw(
      pen,
      Pose { body: level.room.start, looks_at: none, mood: :alert, gait: 0.0, clock },
      level.room,
    )
  }
}
