import icons { Icon }
import widgets/dialog
import widgets/shortcuts

import ./keyboard
import ./session

pub view Help() {
  <button class="ghost icon" aria-label="How to play" on.click={session.show_help(true)}>
    <Icon name={icons.info}/>
  </button>
  if session.is_help_open {
    <dialog.Dialog class="help" aria-label="Controls" on.close={session.show_help(false)}>
      <div class="columns">
        <div>
          // Otherwise the button would get the focus, and a small screen would scroll down to it.
          <h3 tabindex="-1" autofocus>"Mouse or finger"</h3>
          <p><b>"Tap the wire"</b>" to clamp it, or drag it to pull by hand."</p>
          <p>
            <b>"Drag a clamp"</b>
            " to move it, with Shift for up and down. Double-tap it to release it."
          </p>
          <p>
            <b>"The wheel"</b>
            " twists the selected clamp like a doorknob. With Shift, it rolls it about the wire."
          </p>
          <p>
            <b>"Drag the skin"</b>
            " to carry the tent, clamps and all. The tighter it's wound, the slower you have to go."
          </p>
          <p><b>"The Tent slider"</b>" raises and lowers the whole tent, and keeps its fold."</p>
          <p>
            <b>"Drag the grass"</b>" to look around. To zoom, pinch, or use the wheel with Ctrl."
          </p>
          <h3>"Swapping the bag"</h3>
          <p>
            "Until the tent is packed, you can choose another bag and keep your fold. "
            "If you swap once the clock has started, the bout sets no best time."
          </p>
          <h3>"In the wind"</h3>
          <p>
            "A gust wears down the grip. Stand still, use four clamps, or hold the tent at 25 cm. "
            "Three coils need one of those when it's breezy, and two in a gale. "
            "Fold the tent before lowering it, and add the extra clamps after folding, "
            "or it won't coil."
          </p>
        </div>
        <div>
          <h3>"Keyboard"</h3>
          <p>"The arrows move the selected clamp. With Shift, they carry the tent."</p>
          <shortcuts.Sheet commands={keyboard.clamp_commands}/>
        </div>
        <div>
          <h3>"Keys for the view"</h3>
          <shortcuts.Sheet commands={keyboard.view_commands}/>
        </div>
      </div>
      <button class="primary" on.click={session.show_help(false)}>"Back to the tent"</button>
    </dialog.Dialog>
  }
}
