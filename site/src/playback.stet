// The replay that's being watched, and how far it has got.
import ./cues { cues_between }
import ./edits
import ./friends
import ./keeper
import ./rules/replay { Replay, steps_a_second }
import ./rules/score { Stars }
import ./sound

// The replay runs on a little after the last step, so that the pieces can settle.
const settling_steps = 45

// This is none while the keeper is laying bait.
pub var replay: Replay? = none

// The replay that was last closed in this room, whose tracks are still on the floor.
pub var last_attempt: Replay? = none

// This counts steps, and is between two of them on most frames.
pub var position = 0.0
pub var is_playing = false
pub var is_fast = false

// This is settled at the release, since another tab may make a friend's trails the keeper's own.
var earns_stars = false

pub live last_step = @replay?.walk.last_step() else 0
pub live length = @last_step + settling_steps
pub live step = @position.to_int_clamped(0, @length)
pub live has_ended = @replay is not none and @step >= @last_step

// The stars aren't given away until the replay has shown why.
pub live stars: Stars = if @has_ended and @replay is some(replay) {
  score.stars_for(replay, keeper.level.par)
} else {
  0
}

pub fn release_or_close() {
  sound.wake()
  if @replay is none { release() } else { close() }
}

fn release() {
  keeper.set_building(false)
  @replay = Replay.of(keeper.plan)
  @earns_stars = not friends.has_trails
  @winding = none
  @position = 0.0
  @is_playing = true
}

// Opening a link changes no stars and no record, even if its trails are the keeper's own.
pub fn release_for_link() {
  release()
  @earns_stars = false
}

pub fn close() {
  if @replay is none { return }
  @last_attempt = @replay.take()
  @is_playing = false

  // The page may have scrolled down to the outcome.
  Window.scroll_into_view("floor")
}

pub fn forget() {
  close()
  @last_attempt = none
}

// A walk means nothing once its room has been changed, here or in another tab.
task forget_old_walks {
  restart on keeper.level.room

  if @last_attempt?.walk.plan.room != keeper.level.room { @last_attempt = none }
  if @replay is some(replay) and replay.walk.plan.room != keeper.level.room { forget() }
}

pub fn play_or_pause() {
  if @step == @length { @position = 0.0 }
  @is_playing = not @is_playing
  sound.wake()
}

pub fn seek(to: Int) {
  wind_to(F64(to))
  @is_playing = false
}

fn advance(steps: F64) {
  before = @step
  wind_to(@position + steps)
  if @replay is some(replay) {
    for cue in cues_between(replay, before, @step) { sound.play(cue) }
  }
}

fn wind_to(new_position: F64) {
  @position = new_position.clamp(0.0, F64(@length))
  if @earns_stars and @has_ended and @replay is some(replay) {
    @earns_stars = false
    edits.award(replay.walk.plan, @stars)
  }
}

pub fn switch_speed() { @is_fast = not @is_fast }

task play {
  run while @is_playing

  var last_frame = await Window.next_frame()
  while @step < @length {
    now = await Window.next_frame()

    // A hidden tab gets no frames, so a long gap counts as a short one.
    seconds = min(now - last_frame, 125.0) / 1000.0
    last_frame = now
    speed = if @is_fast { 3.0 } else { 1.0 }
    advance(speed * seconds * F64(steps_a_second))
  }

  // On a phone, the outcome is below the board.
  Window.scroll_into_view(if @stars > 0 { "onward" } else { "verdict" })
  @is_playing = false
}

// The rest is about presses during a replay, which never change the room or its trails.

// The pointer that was last pressed on the board, if that was during a replay.
var tapping: Int? = none

pub fn press_board(pointer: Int) {
  @tapping = if @replay is none { none } else { pointer }
}

// A tap goes back to the trails. That waits for it to be let go, since the browser may yet take it
// over to scroll or zoom.
pub fn lift_from_board(pointer: Int) {
  if @tapping != pointer { return }
  @tapping = none
  close()
}

// A drag of the replay's slider may turn out to be a scroll, so it earns nothing until it's let go.
data Winding { from: F64, was_playing: Bool, furthest: Int = 0 }

var winding: Winding? = none

pub fn slide(to: Int) {
  claim edits.award never called

  begun = @winding else Winding { from: @position, was_playing: @is_playing }
  @winding = Winding { ..begun, furthest: max(begun.furthest, to) }
  @position = F64(to)
  @is_playing = false
}

// A drag that has shown the end earns its stars, wherever it's let go.
pub fn lift_slider() {
  done = @winding.take() else return
  for place in [F64(done.furthest), @position] { wind_to(place) }
}

pub fn call_off_slider() {
  undone = @winding.take() else return
  @position = undone.from
  @is_playing = undone.was_playing
}
