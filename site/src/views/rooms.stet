import ../keeper
import ../levels { levels }
import ../playback
import ../progress
import ../rules/score { most_stars }

pub fn go_to_room(index: Int) {
  playback.forget()
  keeper.enter(index)
  Window.scroll("html", 0, 0)
}

pub view RoomPicker() {
  <nav aria-label="Rooms">
    for index, level in levels {
      stars = progress.best_stars(level)
      <button
        class="plain"
        aria-label={level.title}
        aria-describedby="stars-{level.id}"
        data-tip={level.title}
        aria-current={if index == keeper.level_index { "true" }}
        on.click={go_to_room(index)}
      >
        <span>{index + 1}</span>
        <span
          class="stars"
          id="stars-{level.id}"
          role="img"
          aria-label={stars.with_noun("star", "stars")}
        >
          for star in 0..most_stars { <span class.won={star < stars}>"★"</span> }
        </span>
      </button>
    }
  </nav>
}
