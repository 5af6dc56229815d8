// The last door, which lists the keeper's own rooms, and the way to make another.
import browser
import icons { Icon }
import widgets/dialog
import widgets/menus
import ./rooms { StarRow }
import ../art/pen { Pen }
import ../art/scene
import ../doors { go_to }
import ../keeper
import ../my_rooms { Entry, most_rooms }
import ../rules/layout { Layout }
import ../workshop

pub view MakeRoom(on.made) {
  <menus.Menu disabled={my_rooms.is_loading}>
    view label() { <Icon name={icons.plus}/>"Make a room" }
    <menus.MenuItem on.click={if workshop.make_empty() { on.made() }}>
      "An empty room"
    </menus.MenuItem>
    <menus.MenuItem on.click={if workshop.make_copy() { on.made() }}>
      "A copy of this room"
    </menus.MenuItem>
  </menus.Menu>
}

pub view RoomList(on.close) {
  <dialog.Dialog class="my-rooms" aria-label="The rooms that you've made" on.close={on.close()}>
    <header>
      <h2>"My rooms " <small>"{my_rooms.entries.size} of {most_rooms}"</small></h2>
      <MakeRoom on.made={on.close()}/>
      <button on.click={on.close()}>"Close"</button>
    </header>
    if my_rooms.entries.is_empty() {
      <p class="empty">"There are none yet. Make a room, win it, and challenge a friend."</p>
    }
    <ul tabindex="-1">
      for entry in my_rooms.entries { <Card entry={entry} on.leave={on.close()}/> }
    </ul>
  </dialog.Dialog>
}

view Card(entry: Entry, on.leave) {
  fn play() {
    go_to(:mine(entry.id))
    on.leave()
  }

  fn change() {
    workshop.open(entry.id)
    on.leave()
  }

  <li>
    <button
      class="plain open"
      aria-label="Play {entry.name}"
      aria-describedby="stars-{entry.id}"
      aria-current={if keeper.place == :mine(entry.id) { "true" }}
      on.click={play()}
    >
      <canvas
        key={entry.layout}
        width="480"
        height="300"
        on.mount={draw_picture(element, entry.layout)}
      ></canvas>
      <strong>{entry.name}</strong>
    </button>
    <StarRow id={entry.id} stars={entry.stars}/>
    <button class="ghost icon" aria-label="Rename or change {entry.name}" on.click={change()}>
      <Icon name={icons.pencil}/>
    </button>
    <button
      class="ghost icon"
      aria-label="Delete {entry.name}"
      on.click={workshop.ask_to_delete(entry.id, entry.name)}
    >
      <Icon name={icons.trash_2}/>
    </button>
  </li>
}

fn draw_picture(canvas: HTMLCanvasElement, built: Layout) {
  if Pen.on_blank(canvas) is some(pen) { scene.draw_still(pen, built.room()) }
}
