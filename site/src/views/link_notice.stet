// Says that the trails on the floor are a friend's, and offers the two ways out of that.
import ../keeper
import ../playback

pub view LinkNotice() {
  fn keep() {
    playback.close()
    keeper.keep_borrowed()
  }

  fn put_back() {
    playback.close()
    keeper.put_own_back()
  }

  <section class="link-notice" aria-label="A friend's trails">
    <p role="status">
      "These trails came from a link, aren't saved and earn no stars."
      if keeper.has_own { " " <strong>"Keeping them replaces yours."</strong> }
    </p>
    <button class="small" on.click={keep()}>"Keep these trails"</button>
    <button class="small" on.click={put_back()}>"Put mine back"</button>
  </section>
}
