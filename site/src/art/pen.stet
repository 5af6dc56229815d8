// A few words for drawing on a canvas. The palace is drawn in millimeters, and the things in it in
// centimeters around their own middles.
import browser
import math { tau }
import ../rules/geometry { Point, Rect }
import ../rules/room { floor }
import ../vector { Vector }

pub const ink = "#2b1c22"
pub const gold = "#e0b04f"
pub const shadow = "rgb(10 5 20 / 0.3)"

// On a tall screen the palace is given a quarter turn clockwise.
pub data Pen { context: CanvasRenderingContext2D, is_turned: Bool }

// Gives the canvas a pixel for each of the screen's, and returns whether that changed its size.
pub fn fit_to_screen(canvas: HTMLCanvasElement) -> Bool {
  width = (F64(canvas.client_width) * window.device_pixel_ratio).round().to_int_clamped()
  height = (F64(canvas.client_height) * window.device_pixel_ratio).round().to_int_clamped()
  if canvas.width == width and canvas.height == height { return false }
  canvas.width = width
  canvas.height = height
  true
}

// Wipes the canvas, and makes the palace floor fill it, or else just a part of that.
pub fn Pen.on_blank(canvas: HTMLCanvasElement, part: Rect = floor) -> Pen? {
  context = try canvas.get_context("2d")
  context.reset_transform()
  context.clear_rect(0, 0, canvas.width, canvas.height)
  is_turned = canvas.height > canvas.width
  if is_turned {
    context.translate(canvas.width, 0)
    context.rotate(tau / 4.0)
  }

  scale = F64(max(canvas.width, canvas.height)) / F64(part.width())
  context.scale(scale, scale)
  context.translate(-part.left, -part.top)
  context.line_cap = :round
  context.line_join = :round
  Pen { context, is_turned }
}

// Draws a thing in centimeters, with its origin at a place in the palace.
pub fn Pen.at(self, place: Vector, angle: F64, draw: fn()) {
  @moved(place.x, place.y, angle, () => @scaled(10.0, 10.0, draw))
}

// The same, for a thing that's seen from the side and has to stand the right way up.
pub fn Pen.upright(self, place: Vector, draw: fn()) {
  @at(place, if @is_turned { -tau / 4.0 } else { 0.0 }, draw)
}

// The direction in the palace that's down on the screen.
pub fn Pen.down(self) -> Vector {
  if @is_turned { Vector { x: 1.0 } } else { Vector { y: 1.0 } }
}

pub fn Pen.moved(self, x: F64, y: F64, angle: F64, draw: fn()) {
  @context.save()
  @context.translate(x, y)
  @context.rotate(angle)
  draw()
  @context.restore()
}

pub fn Pen.scaled(self, x: F64, y: F64, draw: fn()) {
  @context.save()
  @context.scale(x, y)
  draw()
  @context.restore()
}

pub fn Pen.faded(self, opacity: F64, draw: fn()) {
  @context.save()
  @context.global_alpha = @context.global_alpha * opacity.clamp(0.0, 1.0)
  draw()
  @context.restore()
}

pub fn Pen.dashed(self, dashes: [F64], offset: F64, draw: fn()) {
  @context.save()
  @context.set_line_dash(dashes)
  @context.line_dash_offset = offset
  draw()
  @context.restore()
}

// These three take a path as SVG writes one.
pub fn Pen.fill(self, path: Str, color: Str) {
  @context.fill_style = color
  @context.fill(Path2D(path))
}

pub fn Pen.stroke(self, path: Str, color: Str, width: F64) {
  @context.stroke_style = color
  @context.line_width = width
  @context.stroke(Path2D(path))
}

pub fn Pen.outlined(self, path: Str, color: Str) {
  @fill(path, color)
  @stroke(path, ink, 1.1)
}

pub fn Pen.oval(self, x: F64, y: F64, across: F64, down: F64, color: Str) {
  @context.fill_style = color
  @context.begin_path()
  @context.ellipse(x, y, across, down, 0, 0, tau)
  @context.fill()
}

pub fn Pen.disc(self, x: F64, y: F64, radius: F64, color: Str) {
  @oval(x, y, radius, radius, color)
}

pub fn Pen.ring(self, x: F64, y: F64, radius: F64, color: Str, width: F64) {
  @context.stroke_style = color
  @context.line_width = width
  @context.begin_path()
  @context.arc(x, y, radius, 0, tau)
  @context.stroke()
}

// Writes a few bold characters, centered on the origin.
pub fn Pen.write(self, text: Str, color: Str, size: F64) {
  @context.fill_style = color
  @context.font = "bold {size}px sans-serif"
  @context.text_align = :center
  @context.fill_text(text, 0, 0.36 * size)
}

// Fills a rectangle, less `inset` on each side.
pub fn Pen.slab(self, area: Rect, color: Str, inset: Int = 0, rounding: Int = 0) {
  @context.fill_style = color
  @context.begin_path()
  @context.round_rect(
    area.left + inset,
    area.top + inset,
    area.width() - 2 * inset,
    area.height() - 2 * inset,
    rounding,
  )
  @context.fill()
}

pub fn path_through(places: [Point]) -> Text {
  "M" + places.map(place => "{place.x} {place.y}").join(" L")
}

// A number from 0 to 1 that looks random, but is the same in every frame.
pub fn scatter(seed: Int) -> F64 { ((F64(seed) * 12.9898).sin() * 43758.5453).floor_mod(1.0) }

// Goes from 0 to 1 as `value` goes from `low` to `high`, gently at both ends.
pub fn ramp(value: F64, low: F64, high: F64) -> F64 {
  share = ((value - low) / (high - low)).clamp(0.0, 1.0)
  share * share * (3.0 - 2.0 * share)
}
