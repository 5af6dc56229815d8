import icons { Icon }
import ./room_list { RoomList }
import ../doors { go_to }
import ../keeper
import ../levels { levels }
import ../progress
import ../rules/score { Stars, most_stars }

pub view RoomPicker() {
  var shows_mine = false

  <nav aria-label="Rooms">
    for index, level in levels {
      <button
        class="plain"
        aria-label={level.title}
        aria-describedby="stars-{level.id}"
        data-tip={level.title}
        aria-current={if keeper.place == :palace(index) { "true" }}
        on.click={go_to(:palace(index))}
      >
        <span>{index + 1}</span>
        <StarRow id={level.id} stars={progress.best_stars(level)}/>
      </button>
    }
    <button
      class="plain mine"
      aria-label="My rooms"
      data-tip="My rooms"
      aria-current={if keeper.place is :mine(_) { "true" }}
      on.click={@shows_mine = true}
    >
      <Icon name={icons.hammer}/>
    </button>
  </nav>
  if @shows_mine { <RoomList on.close={@shows_mine = false}/> }
}

pub view StarRow(id: Str, stars: Stars) {
  <span class="stars" id="stars-{id}" role="img" aria-label={stars.with_noun("star", "stars")}>
    for star in 0..most_stars { <span class.won={star < stars}>"★"</span> }
  </span>
}
