// A slider that a finger can scroll from. The browser sets a slider as soon as a finger lands on
// it, so that value is held back until the finger turns out to be tapping, or dragging sideways.

// A finger shows which way it's going once it has gone this many pixels. By then, the browser has
// settled whether it scrolls.
const slop = 16.0

type Finger = away | landed(x: F64, y: F64, may_tap: Bool) | sliding | scrolling

// This runs while the panel is on the move. A finger that lands then is there to stop it.
pub action note_scrolling() {
  restart if running

  await sleep(150ms)
}

pub view Slider(label: Str, least: F64, most: F64, step: F64 = 1.0, setting: F64, on.slide: F64) {
  var finger = Finger.away
  var held_back: F64? = none

  fn offer(asked: F64) {
    if @finger is :away | :sliding { on.slide(asked) } else { @held_back = asked }
  }

  fn let_through() {
    @finger = :sliding
    if @held_back.take() is some(asked) { on.slide(asked) }
  }

  fn land(event: PointerEvent) {
    @held_back = none
    @finger = if event.touch or event.pen {
      :landed(event.client_x, event.client_y, not note_scrolling.running)
    } else {
      :away
    }
  }

  fn follow(event: PointerEvent) {
    :landed(x, y, _) = copy @finger else return
    (across, down) = ((event.client_x - x).abs(), (event.client_y - y).abs())
    if across.hypot(down) < slop { return }
    if across > down { let_through() } else { @finger = :scrolling }
  }

  fn lift() {
    if @finger is :landed(_, _, true) { let_through() }
    @finger = :away
  }

  // Once the browser is scrolling it sends no pointer events, but a touch still sets the slider.
  <input
    type="range"
    aria-label={label}
    min={least}
    max={most}
    step={step}
    value={setting}
    on.input={offer(value)}
    on.keydown={keep_arrows(event)}
    on.pointerdown={land(event)}
    on.pointermove={follow(event)}
    on.pointerup={lift()}
    on.pointercancel={if @finger != :away { @finger = :scrolling }}
    on.touchstart={if @finger == :away { @finger = :scrolling }}
    on.touchend={@finger = :away}
    on.touchcancel={@finger = :away}
  />
}

// An arrow key that works a slider mustn't move the clamp as well.
fn keep_arrows(event: KeyEvent) {
  if event.key.starts_with("Arrow") { event.stop_propagation() }
}
