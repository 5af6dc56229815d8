// A link holds a room and its baits, as in #gallery/s2360x1000-m600x520. The same baits always
// give the same walk, so that's all that a friend needs to watch it. rules/room_link.stet has the
// link to a made room.
import browser
import router
import widgets/toasts
import ./doors
import ./friends
import ./hint
import ./keeper
import ./levels { levels }
import ./my_rooms
import ./playback
import ./rules/bait { Bait }
import ./rules/made_room { MadeRoom }
import ./rules/room_link { Sent }
import ./rules/trail_text

// The clipboard is behind a port of our own, since that's the only way for a test to deny it.
pub port Copier {
  write(text: Str) within forever -> copied | refused
}

pub data BrowserCopier {}

pub BrowserCopier is Copier {
  fn write(self, text: Str) -> Copier.write {
    if await Clipboard.write(text) { :copied } else { :refused }
  }
}

// A made room from a link, which waits here until the keeper's own have loaded.
var arrived: Sent? = none

// A link that the browser wouldn't copy, which is shown until it's dismissed.
pub var uncopied: Text? = none

pub fn share_walk(baits: [Bait]) {
  fragment = match keeper.made {
    some(room) => room_link.write(room, baits) else return
    none => "{keeper.level.id}/{trail_text.write(baits)}"
  }

  copy_link(fragment, "Whoever opens it will see this walk.")
}

pub fn share_room() {
  fragment = room_link.write(keeper.made else return, none) else return
  copy_link(fragment, "Whoever opens it can play this room.")
}

action copy_link(fragment: Text, promise: Text) {
  skip if running

  link = "{window.origin}{window.location.pathname}#{fragment}"
  if await Copier.write(link) is :copied {
    toasts.show("Link copied. {promise}", kind: :success)
  } else {
    @uncopied = link
  }
}

pub fn dismiss() { @uncopied = none }

task open_link {
  restart on router.fragment()

  if router.fragment().is_empty() { return }
  if router.fragment().starts_with(room_link.prefix) {
    @arrived = room_link.read(router.fragment())
    if @arrived is none {
      toasts.show("That link is damaged, so its room can't be shown.", kind: :error)
    }
  } else if read_link(router.fragment()) is some((index, baits)) {
    playback.forget()
    doors.enter(:palace(index))
    show(baits)
  } else {
    toasts.show("That link is damaged, so its trails can't be shown.", kind: :error)
  }

  // Otherwise a reload would bring the link's baits back over the keeper's own.
  router.replace("/")
}

task open_made_room {
  run while @arrived is not none and not my_rooms.is_loading

  sent = @arrived.take() else return
  playback.forget()
  if saved_twin(sent.room) is some(id) {
    doors.enter(:mine(id))
    friends.hear_of(sent.room.record else panic("a link that's read has a record"))
  } else if sent.trails is none or not is_open_already(sent.room) {
    doors.visit(sent.room)
  }

  keeper.set_building(false)
  hint.hide()
  show(sent.trails)
}

fn show(trails: [Bait]?) {
  if trails is some(baits) {
    friends.lay_trails(baits)
    playback.release_for_link()
  } else if friends.has_trails {
    friends.put_own_back()
  }

  // This scrolls at once. `Window.scroll` would be lost when the address changes.
  window.scroll_to(0, 0)
}

// Of the keeper's rooms with this layout, one with this name comes first, then the one that's open.
fn saved_twin(room: MadeRoom) -> Text? {
  my_rooms.entries
    .filter(it => it.layout == room.layout)
    .min_by(it => (it.name != room.name, keeper.place != :mine(it.id)))?.id
}

// Whether this friend's room is the one that's open, with a record that's as good.
fn is_open_already(room: MadeRoom) -> Bool {
  open = keeper.made else return false
  friends.is_visiting
    and (open.name, open.layout) == (room.name, room.layout)
    and open.par() <= room.par()
}

fn read_link(fragment: Str) -> (Size, List<Bait>)? {
  (id, some(baits)) = fragment.cut('/') else return none
  (try levels.find_where(level => level.id == id), try trail_text.read(baits))
}
