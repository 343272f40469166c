// Turns presses and drags on the canvas into moves.
import extra/gestures

import ./picture/picking { Target, target_at }
import ./rules/hoop { Spot, spots }
import ./rules/vector { Vector, up }
import ./session
import ./viewpoint
import ./rules/clamps { Color }

// A press that strays fewer pixels than this is a tap.
const tap_slop = 5.0

// What a drag does. It's settled at the press, so that it can't change under the player's hand.
type Effect = move_clamp(Color) | pull(Spot) | carry(clamp_count: Int)

// A pointer that's down on the tent. Others are ignored until it lifts.
data Grab { id: Int, target: Target, effect: Effect, x: F64, y: F64, is_drag: Bool = false }

var grab: Grab? = none
var taps = gestures.Taps.new()
var last_target: Target? = none

// Pointers that are down on the grass turn the camera.
var lookers = gestures.Pointers.new()

// Where the mouse rests, while no button is down.
var resting: (F64, F64)? = none

pub live hovered: Target? = if @resting is some((x, y)) { find(x, y) } else { none }
pub live is_grabbing = @grab is not none

fn find(x: F64, y: F64) -> Target? {
  if session.bout.is_packed { return none }
  tent = session.bout.tent
  target_at(tent, session.skin.web(tent.wire.hoop), viewpoint.camera, x, y)
}

pub fn press(event: PointerEvent) {
  if event.button != 0 or @grab is not none { return }
  @resting = none
  if @lookers.count() == 0 and find(event.x, event.y) is some(target) {
    @grab = Grab { id: event.id, target, effect: effect_of(target), x: event.x, y: event.y }
    if target is :clamp(color) { session.select(color) }
  } else {
    @lookers.press(event)
  }
}

fn effect_of(target: Target) -> Effect {
  match target {
    :clamp(color) => :move_clamp(color)
    :wire(spot) if not session.is_bundle => :pull(spot)
    :skin if session.clamp_count == 0 => :pull(front_spot())
    else => :carry(session.clamp_count)
  }
}

pub fn move(event: PointerEvent) {
  if @grab is some(grab) {
    if grab.id != event.id { return }
    if grab.is_drag or (event.x - grab.x).hypot(event.y - grab.y) >= tap_slop {
      drag(grab, event)
      @grab = Grab { ..grab, x: event.x, y: event.y, is_drag: true }
    }
  } else if @lookers.move(event) is some(motion) {
    viewpoint.turn(motion.dx, motion.dy, motion.scale)
  } else if not event.touch and @lookers.count() == 0 {
    @resting = (event.x, event.y)
  }
}

fn drag(grab: Grab, event: PointerEvent) {
  tent = session.bout.tent
  match grab.effect {
    :move_clamp(color) => {
      clamp = tent.clamps.on_wire.get(color) else return
      session.nudge(color, offset: travel(grab, event, clamp.goal.position))
    }
    :pull(spot) => {
      from = tent.hand?.goal else tent.wire.hoop.point(spot)
      session.play(:pull(spot, from + travel(grab, event, from)))
    }
    :carry(clamp_count) => {
      // A tent that has burst out of a clamp is out of the player's hands too.
      if session.clamp_count < clamp_count { return }
      session.play(:carry(travel(grab, event, tent.wire.hoop.center())))
    }
  }
}

fn front_spot() -> Spot {
  (hoop, camera) = (session.bout.tent.wire.hoop, viewpoint.camera)
  spots.min_by(spot => camera.project(hoop.point(spot)).depth) else 0
}

// How far a point has to move to keep up with the pointer: level, or with Shift, up and down.
fn travel(grab: Grab, event: PointerEvent, point: Vector) -> Vector {
  camera = viewpoint.camera
  if event.shift {
    pixels_a_centimeter = camera.project(point).y - camera.project(point + up * 0.01).y

    // From overhead a rise hardly shows, and keeping up with the pointer would fling the point.
    return up * (0.01 * (grab.y - event.y) / max(pixels_a_centimeter, 0.6))
  }

  camera.point_under(event.x, event.y, point.y) - camera.point_under(grab.x, grab.y, point.y)
}

pub fn lift(event: PointerEvent) {
  if @grab is some(grab) and grab.id == event.id and not grab.is_drag { tap(grab.target, event) }
  cancel(event)
}

fn tap(target: Target, event: PointerEvent) {
  // Both halves of a double tap have to land on the same thing.
  if @last_target != target { @taps = gestures.Taps.new() }
  @last_target = target
  if target is :wire(spot) { session.play(:clamp(spot)) }
  if target is :clamp(color) and @taps.is_double(event) { session.play(:release(color)) }
}

pub fn cancel(event: PointerEvent) {
  @lookers.cancel(event)
  if @grab?.id == event.id { drop() }
}

pub fn leave() { @resting = none }

fn drop() {
  @grab = none
  if session.bout.tent.hand is not none { session.play(:let_go) }
}

// A button that's let go while another window has the focus is never reported.
task drop_on_blur {
  loop {
    await Window.wait_for(["blur"])
    @lookers = gestures.Pointers.new()
    drop()
  }
}

type Turn = zoom(scale: F64) | roll(angle: F64) | twist(angle: F64)

// The wheel twists the selected clamp, and rolls it if it goes sideways or Shift is held.
// With Ctrl, which is how a trackpad reports a pinch, it zooms.
fn turn_of(wheel: PointerEvent) -> Turn {
  if wheel.ctrl { return :zoom(gestures.wheel(wheel).scale) }
  angle = ((wheel.dx + wheel.dy) * 0.15).to_radians()
  if wheel.shift or wheel.dx.abs() > 2.0 * wheel.dy.abs() { :roll(angle) } else { :twist(angle) }
}

pub fn scroll(event: PointerEvent) {
  match (turn_of(event), session.selected) {
    (:zoom(scale), _) => viewpoint.turn(0.0, 0.0, scale)
    (:roll(angle), some(color)) => session.nudge(color, roll: angle)
    (:twist(angle), some(color)) => session.nudge(color, twist: angle)
    else => return
  }

  event.prevent_default()
}
