import icons { Icon }
import ./slider { Slider }
import ../keeper
import ../playback
import ../rules/replay { Replay, steps_a_second }
import ../sharing

pub view ReplayBar(replay: Replay) {
  <div class="bar">
    <button
      class="icon"
      aria-label={if playback.is_playing { "Pause" } else { "Play" }}
      on.click={playback.play_or_pause()}
    >
      <Icon name={if playback.is_playing { icons.pause } else { icons.play }}/>
    </button>
    <div class="track">
      <Slider
        aria-label="Replay"
        aria-valuetext="{seconds(playback.step)} seconds"
        max={playback.length}
        position={playback.step}
        on.slide={playback.slide(value)}
        on.lift={playback.lift_slider()}
        on.call_off={playback.call_off_slider()}
        on.step={playback.seek(value)}
      />
      for i, breakage in replay.breakages key i {
        if breakage.step <= playback.step {
          <i class="crash" style.left="{100.0 * F64(breakage.step) / F64(playback.length)}%"></i>
        }
      }
    </div>
    <span class="time">"{seconds(playback.step)} s"</span>
    <button class="ghost" aria-pressed={playback.is_fast} on.click={playback.switch_speed()}>
      <Icon name={icons.fast_forward}/>"Fast"
    </button>
    if not keeper.lacks_record {
      <button class="ghost" on.click={sharing.share_walk(replay.walk.plan.baits)}>
        <Icon name={icons.link}/>"Share"
      </button>
    }
  </div>
}

fn seconds(step: Int) -> Text {
  (F64(min(step, playback.last_step)) / F64(steps_a_second)).to_fixed(1)
}
