import icons { Icon }
import widgets/dialog
import widgets/shortcuts

import ./keyboard

pub view Help() {
  var is_open = false

  <button class="ghost icon" aria-label="How to play" on.click={@is_open = true}>
    <Icon name={icons.info}/>
  </button>
  if @is_open {
    <dialog.Dialog class="help" aria-label="Controls" on.close={@is_open = false}>
      <div class="columns">
        <div>
          // Otherwise the button would get the focus, and a small screen would scroll down to it.
          <h3 tabindex="-1" autofocus>"Mouse or finger"</h3>
          <p><b>"Tap the wire"</b>" to clamp it, or drag it to pull by hand."</p>
          <p>
            <b>"Drag a clamp"</b>
            " to move it, with Shift for up and down. Double-tap it to release it."
          </p>
          <p>
            <b>"The wheel"</b>
            " twists the selected clamp like a doorknob. With Shift, it rolls it about the wire."
          </p>
          <p>
            <b>"Drag the skin"</b>
            " to carry the tent, clamps and all. The tighter it's wound, the slower you have to go."
          </p>
          <p><b>"The Tent slider"</b>" raises and lowers the whole tent, and keeps its fold."</p>
          <p>
            <b>"Drag the grass"</b>" to look around. To zoom, pinch, or use the wheel with Ctrl."
          </p>
        </div>
        <div>
          <h3>"Keyboard"</h3>
          <p>"The arrows move the selected clamp. With Shift, they carry the tent."</p>
          <shortcuts.Sheet commands={keyboard.clamp_commands}/>
        </div>
        <div>
          <h3>"Keys for the view"</h3>
          <shortcuts.Sheet commands={keyboard.view_commands}/>
        </div>
      </div>
      <button class="primary" on.click={@is_open = false}>"Back to the tent"</button>
    </dialog.Dialog>
  }
}
