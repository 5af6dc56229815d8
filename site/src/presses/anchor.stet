// Holds the board still under a pointer that's down on it, so that one click paints one tile.
import page
import ../rules/geometry { Point }

// How things stood when the pointer came down.
data Anchor { pointer: Int, in_window: (F64, F64), at: Point, page_height: F64 }

var anchor: Anchor? = none

// This is the `min-height` of `.page`. A press can take words off the page, and if that made it
// shorter it might scroll, and move the board.
pub live least_page_height = @anchor?.page_height else 0.0

pub fn set(event: PointerEvent, at: Point) {
  @anchor = Anchor {
    pointer: event.id,
    in_window: (event.client_x, event.client_y),
    at,
    page_height: page.rect(".page")?.height else panic("the board is on the page"),
  }
}

pub fn release(pointer: Int) {
  if @anchor?.pointer == pointer { @anchor = none }
}

// A pointer that hasn't moved is still where it was pressed, even if the board has shifted. This
// gives none for any other.
pub fn place_if_still(event: PointerEvent) -> Point? {
  down = try @anchor
  is_still = down.pointer == event.id and down.in_window == (event.client_x, event.client_y)
  if is_still { down.at } else { none }
}
