import icons { Icon }
import widgets/dialog
import widgets/shortcuts
import ../commands { commands }
import ../rules/room { Pottery }

pub view Help() {
  var is_open = false

  <button
    class="ghost icon"
    aria-label="How to play"
    data-tip="How to play"
    on.click={@is_open = true}
  >
    <Icon name={icons.circle_question_mark}/>
  </button>
  if @is_open {
    <dialog.Dialog class="help" aria-label="The keeper's handbook" on.close={@is_open = false}>
      <header>
        <h2>"The keeper's handbook"</h2>
        <button on.click={@is_open = false}>"Close"</button>
      </header>
      <div class="pages"><Lore/><Keys/></div>
    </dialog.Dialog>
  }
}

view Lore() {
  <section>
    <h3>"The animal"</h3>
    <ul>
      <li>
        "The eagle half wants seed, and the lion half wants mice. Each heads for the nearest piece that it can see, whatever order you laid them in."
      </li>
      <li>"A half that sees nothing gets dragged or shoved by the other."</li>
      <li>
        "Pull both halves one way, and it slides. Pull them past each other, and it turns. Pull them apart, and it sulks."
      </li>
      <li>"It sleeps once both halves are on the bed, with its head at the pillow."</li>
    </ul>
    <h3>"The palace"</h3>
    <ul>
      <li>
        "Walls block its way and its view. Tables and water block only its way, and curtains only its view."
      </li>
      <li>"Pottery breaks at a touch. In crowns: {price_list()}."</li>
    </ul>
    <h3>"Links"</h3>
    <ul>
      <li>
        "Share copies a link to a walk. The trails in a friend's link stay the friend's as you change them, unless they match your own exactly. They aren't saved and earn no stars, and a reload or another room drops them."
      </li>
      <li>
        "“Keep these trails” saves them in place of yours, and they earn stars from the next release. “Put mine back” returns to your own. Undo takes back either."
      </li>
    </ul>
  </section>
}

fn price_list() -> Text {
  Pottery.all.map(kind => "{kind.title} {kind.price.with_commas()}").join(", ")
}

view Keys() {
  <section>
    <h3>"Keys"</h3>
    <shortcuts.Sheet commands={commands}/>
    <p>
      "On the board, the arrow keys move your hand, finely with Shift. Tap Space to click, or hold it to drag."
    </p>
  </section>
}
