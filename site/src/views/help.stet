import icons { Icon }
import widgets/dialog
import widgets/shortcuts
import ../commands { build_command, building_commands, commands }
import ../rules/room { Pottery }

pub view Help() {
  var is_open = false

  <button
    class="ghost icon"
    aria-label="How to play"
    data-tip="How to play"
    on.click={@is_open = true}
  >
    <Icon name={icons.circle_question_mark}/>
  </button>
  if @is_open {
    <dialog.Dialog class="help" aria-label="The keeper's handbook" on.close={@is_open = false}>
      <header>
        <h2>"The keeper's handbook"</h2>
        <button on.click={@is_open = false}>"Close"</button>
      </header>
      <div class="pages"><Lore/><Keys/></div>
    </dialog.Dialog>
  }
}

view Lore() {
  <section>
    <h3>"The animal"</h3>
    <ul>
      <li>
        "The eagle half wants seed, and the lion half wants mice. Each heads for the nearest piece that it can see, whatever order you laid them in."
      </li>
      <li>"A half that sees nothing gets dragged or shoved by the other."</li>
      <li>
        "Pull both halves one way, and it slides. Pull them past each other, and it turns. Pull them apart, and it sulks."
      </li>
      <li>"It sleeps once both halves are on the bed, with its head at the pillow."</li>
    </ul>
    <h3>"The palace"</h3>
    <ul>
      <li>
        "Walls block its way and its view. Tables and water block only its way, and curtains only its view."
      </li>
      <li>"Pottery breaks at a touch. In crowns: {price_list()}."</li>
    </ul>
    <h3>"Hint"</h3>
    <ul>
      <li>
        "A dashed line is a trail to drag. A yellow diamond marks the spot for a seed, and a pink square for a mouse. A number beside one says how many go there."
      </li>
    </ul>
    <h3>"Links"</h3>
    <ul>
      <li>
        "Share copies a link to a walk. The trails in a friend's link stay the friend's as you change them, unless they match your own exactly. They aren't saved and earn no stars, and a reload or another room drops them."
      </li>
      <li>
        "“Keep these trails” saves them in place of yours, and they earn stars from the next release. “Put mine back” returns to your own. Undo takes back either."
      </li>
    </ul>
    <WorkshopLore/>
  </section>
}

view WorkshopLore() {
  <h3>"The workshop"</h3>
  <ul>
    <li>
      "“Make a room” starts an empty one, or a copy of the one you're in. Yours are saved as you work, behind the last door, “My rooms”, where you can play, rename, change or delete them. You can have thirty."
    </li>
    <li>
      "Click or drag to paint the tiles. To move the griffin or the bed, pick it, and drag it or click where it should go. The arrows face it, and it clears the tiles that it lands on. Paint skips both, and the outer wall."
    </li>
    <li>
      "A name has 1 to 40 characters, and there can be up to 40 each of seed and mice. A change takes off baits that have lost their space, and then the last laid of any over the supply. Undo brings back all that it took."
    </li>
    <li>
      "A room's record is your walk with the fewest baits that reached bed and broke nothing. It sets the third star's limit, and Hint chalks it. Any change but the name drops the record and the stars, which don't count toward the palace's thirty."
    </li>
  </ul>
  <h3>"Sending a room"</h3>
  <ul>
    <li>
      "Once there's a record, “Share this room” copies a link to the room, and a replay's Share adds the trails."
    </li>
    <li>
      "You can play a friend's room for stars, but a reload or leaving drops it all. “Keep this room” adds it to yours, with your trails and stars, and lets you change it. Keeping their trails keeps the room too."
    </li>
    <li>"If you already have a room with the same layout and supply, the link opens that one."</li>
  </ul>
  <h3>"When a friend beats your record"</h3>
  <ul>
    <li>
      "If that link's record has fewer baits than the one to beat, or there's none, the friend's takes over. It sets the third star's limit, Hint chalks it, and both kinds of Share pass it on. A tie changes nothing."
    </li>
    <li>
      "Win with your own trails and as few baits, breaking nothing, and the record is yours. A friend's trails have to be kept first. Any change but the name drops their record, and Undo brings it back."
    </li>
    <li>
      "A link never changes what you've saved, so you keep your stars, and a friend's record lasts only until a reload. Open their link again to bring it back."
    </li>
  </ul>
}

fn price_list() -> Text {
  Pottery.all.map(kind => "{kind.title} {kind.price.with_commas()}").join(", ")
}

view Keys() {
  <section>
    <h3>"Keys"</h3>
    <shortcuts.Sheet commands={commands}/>
    <p>
      "On the board, the arrow keys move your hand, finely with Shift. Tap Space to click, or hold it to drag."
    </p>
    <h3>"Keys in the workshop"</h3>
    <shortcuts.Sheet commands={[build_command].list() + building_commands}/>
    <p>
      "There the arrows move your hand a tile at a time, and Shift with an arrow faces the griffin or the bed."
    </p>
  </section>
}
