// The line of advice under the tent, and the meter that shows the grip failing.
import ./rules/advice { advice_for, words_for }
import ./rules/warning { warning_for }
import ./session

live current = advice_for(session.bout)

// The lesson has its own words for the wind.
live warning = if session.lesson is none { warning_for(session.bout) } else { none }
live is_at_risk = @warning?.defense is not none
live grip_percent = (session.bout.tent.clamps.grip() * 100.0).round().to_int_clamped(0, 100)

pub view Coach() {
  <div
    class="coach"
    class.alarmed={@is_at_risk or @current is :slipping | :too_wide | :too_thick}
    class.pleased={@current == :carry and not @is_at_risk}
  >
    <div role="status">
      if @warning is some(warning) { <p><b>{warning.words()}</b></p> }
      if not @is_at_risk {
        <p>{session.lesson?.caption() else words_for(@current)}</p>
      }
    </div>
    if session.clamp_count > 1 {
      <div class="grip" role="meter" aria-label="Grip" aria-valuenow={@grip_percent}>
        "Grip"
        <div class="bar"><div style.width="{@grip_percent}%"></div></div>
      </div>
    }
  </div>
}
