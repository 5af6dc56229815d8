// A link that the browser wouldn't copy, for the keeper to copy by hand.
import browser
import widgets/dialog
import ../sharing

pub view UncopiedLink(link: Str) {
  <dialog.Dialog class="uncopied" aria-labelledby="uncopied-title" on.close={sharing.dismiss()}>
    <header>
      <h2 id="uncopied-title">"Copy this link"</h2>
      <button on.click={sharing.dismiss()}>"Close"</button>
    </header>
    <p>"This browser wouldn't copy it for you."</p>
    <textarea
      aria-label="Link"
      readonly
      autofocus
      value={link}
      on.mount={element.select()}
    ></textarea>
  </dialog.Dialog>
}
