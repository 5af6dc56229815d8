// A link holds a room and its baits, as in #gallery/s2360x1000-m600x520. The same baits always
// give the same walk, so that's all that a friend needs to watch it.
import browser
import router
import widgets/toasts
import ./keeper
import ./levels { levels }
import ./playback
import ./rules/bait { Bait }
import ./rules/trail_text

pub action copy_link(baits: List<Bait>) {
  skip if running

  page = "{window.origin}{window.location.pathname}"
  link = "{page}#{keeper.level.id}/{trail_text.write(baits)}"
  if await Clipboard.write(link) {
    toasts.show("Link copied. Whoever opens it will see this walk.", kind: :success)
  } else {
    toasts.show("This browser wouldn't copy the link. Here it is: {link}", duration: 0s)
  }
}

task open_link {
  restart on router.fragment()

  if router.fragment().is_empty() { return }
  if read_link(router.fragment()) is some((index, baits)) {
    playback.forget()
    keeper.enter(:palace(index))
    keeper.borrow(baits)
    playback.release()

    // This scrolls at once. `Window.scroll` would be lost when the address changes below.
    window.scroll_to(0, 0)
  } else {
    toasts.show("That link is damaged, so its trails can't be shown.", kind: :error)
  }

  // Otherwise a reload would bring the link's baits back over the keeper's own.
  router.replace("/")
}

fn read_link(fragment: Str) -> (Size, List<Bait>)? {
  (id, some(baits)) = fragment.cut('/') else return none
  (try levels.find_where(level => level.id == id), try trail_text.read(baits))
}
