import browser
import ../art/palace
import ../art/pen { Pen, fit_to_screen }
import ../levels { Level }

pub view Board(level: Level) {
  <div class="board">
    <canvas
      class="palace"
      key={level.id}
      aria-hidden="true"
      on.mount={await keep_palace_drawn(element, level)}
    ></canvas>
  </div>
}

// The palace has a canvas to itself, since it only has to be drawn again if its size changes.
fn keep_palace_drawn(canvas: HTMLCanvasElement, level: Level) {
  loop {
    if fit_to_screen(canvas) and Pen.on_blank(canvas) is some(pen) {
      palace.draw(pen, level.room, level.hue)
    }

    _ = await Window.next_frame()
  }
}
