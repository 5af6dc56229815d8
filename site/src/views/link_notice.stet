// Says that the room or the trails on the floor are a friend's, and offers the ways out of that.
import ../friends
import ../keeper
import ../playback

pub view LinkNotice() {
  fn keep() {
    playback.close()
    friends.keep_trails()
  }

  fn put_back() {
    playback.close()
    friends.put_own_back()
  }

  <section
    class="link-notice"
    aria-label={if friends.is_visiting { "A friend's room" } else { "A friend's trails" }}
  >
    <p role="status">
      {news(friends.is_visiting, friends.has_trails, keeper.is_building)}
      if friends.has_trails and keeper.has_own and not keeper.is_building {
        " " <strong>"Keeping them replaces yours."</strong>
      }
    </p>
    if friends.is_visiting {
      <button class="small" on.click={friends.keep_room()}>"Keep this room"</button>
    }
    if friends.has_trails and not keeper.is_building {
      <button class="small" on.click={keep()}>"Keep these trails"</button>
      <button class="small" on.click={put_back()}>"Put mine back"</button>
    }
  </section>
}

// The workshop's tools leave a phone just one line for this.
table news(is_visiting: Bool, has_friends_trails: Bool, is_building: Bool) -> Str {
  true  | false | _     => "This is a friend's room, and isn't saved. A reload or leaving drops it, with your trails and stars."
  true  | true  | _     => "This friend's room isn't saved. Nor are their trails, which earn no stars."
  false | _     | true  => "These trails came from a link, and aren't saved."
  false | _     | false => "These trails came from a link, aren't saved and earn no stars."
}
