// The line of advice under the tent, and the meter that shows the grip failing.
import ./rules/advice { advice_for, words_for }
import ./session

live current = advice_for(session.bout)
live grip_percent = (session.bout.tent.clamps.grip() * 100.0).round().to_int_clamped(0, 100)

pub view Coach() {
  <div
    class="coach"
    class.alarmed={@current is :slipping | :too_wide | :too_thick}
    class.pleased={@current == :carry}
  >
    <p role="status">{session.demonstration?.part.caption else words_for(@current)}</p>
    if session.clamp_count > 1 {
      <div class="grip" role="meter" aria-label="Grip" aria-valuenow={@grip_percent}>
        "Grip"
        <div class="bar"><div style.width="{@grip_percent}%"></div></div>
      </div>
    }
  </div>
}
