// Whether the open room's chalk marks are showing.
import ./keeper
import ./levels { Hint }

pub var is_on = starts_on()

// What there is to draw.
pub live marks = if @is_on { keeper.level.hint } else { Hint {} }

// The first room starts with its marks showing, since they explain the game.
fn starts_on() -> Bool { keeper.place == :palace(0) }

pub fn reset() { @is_on = starts_on() }

pub fn switch() { @is_on = not @is_on and not keeper.lacks_record }

pub fn hide() { @is_on = false }
