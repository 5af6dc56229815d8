import ../keeper
import ../levels { levels }
import ../playback

pub fn go_to_room(index: Int) {
  playback.forget()
  keeper.enter(index)
}

pub view RoomPicker() {
  <nav aria-label="Rooms">
    for index, level in levels {
      <button
        class="plain"
        aria-label={level.title}
        title={level.title}
        aria-current={if index == keeper.level_index { "true" }}
        on.click={go_to_room(index)}
      >
        {index + 1}
      </button>
    }
  </nav>
}
