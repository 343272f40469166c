// The keys, which can do all that the pointer can to the clamps.
import widgets/shortcuts { Command }

import ./rules/vector { Vector, up }
import ./session
import ./viewpoint

// One press goes this many meters, which is gentle enough for a key that's held down.
const stride = 0.03
const notch = 15.0.to_radians()

pub type Action = add | next | release | twist(F64) | roll(F64) | raise(F64)

// Only these go on for as long as their key is held.
fn Action.is_gradual(self) -> Bool { self is :twist(_) | :roll(_) | :raise(_) }

pub const commands: List<Command<Action>> = [
  Command { id: :add, label: "Add a clamp", keys: "c" },
  Command { id: :next, label: "Select the next clamp", keys: "n" },
  Command { id: :release, label: "Release it", keys: "x" },
  Command { id: :twist(notch), label: "Twist it", keys: "d" },
  Command { id: :twist(-notch), label: "Twist it back", keys: "a" },
  Command { id: :roll(notch), label: "Roll it", keys: "e" },
  Command { id: :roll(-notch), label: "Roll it back", keys: "q" },
  Command { id: :raise(stride), label: "Raise it", keys: "w" },
  Command { id: :raise(-stride), label: "Lower it", keys: "s" },
]

var listener = shortcuts.Listener()

pub fn press(event: KeyEvent) {
  if @listener.press(event, commands) is some(chosen) {
    if not event.repeat or chosen.is_gradual() { perform(chosen) }
  } else if direction_of(event.key) is some(direction) and not (event.alt or event.meta) {
    event.prevent_default()
    if event.shift {
      session.play(:carry(direction * stride))
    } else if session.selected is some(color) {
      session.nudge(color, offset: direction * stride)
    }
  }
}

fn perform(chosen: Action) {
  if chosen == :add and session.can_add_clamp { session.add_clamp() }
  if chosen == :next { session.select_next() }
  color = session.selected else return
  match chosen {
    :add | :next => return
    :release => session.play(:release(color))
    :twist(angle) => session.nudge(color, twist: angle)
    :roll(angle) => session.nudge(color, roll: angle)
    :raise(meters) => session.nudge(color, offset: up * meters)
  }
}

// The arrows go by the picture, whichever way the camera faces.
fn direction_of(key: Str) -> Vector? {
  right = viewpoint.camera.right
  match key {
    "ArrowLeft" => -right
    "ArrowRight" => right
    "ArrowUp" => up.cross(right)
    "ArrowDown" => right.cross(up)
    else => none
  }
}
