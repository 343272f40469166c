// The keys, which can do all that the pointer can, except pull the wire by hand.
import widgets/shortcuts { Command }

import ./rules/mark { Way }
import ./rules/vector { Vector, up }
import ./session
import ./viewpoint

// One press goes this many meters, which is gentle enough for a key that's held down.
const stride = 0.03
const hoist_stride = 0.05
const notch = 15.0.to_radians()

// One press turns the view as much as a drag of this many pixels, or zooms it by this factor.
const glance = 10.0
const zoom_step = 1.05

pub type Action =
  | add
  | next
  | release
  | twist(F64)
  | roll(F64)
  | raise(F64)
  | hoist(F64)
  | move_mark(Way)
  | look(dx: F64, dy: F64)
  | zoom(scale: F64)

// Only these go on for as long as their key is held.
fn Action.is_gradual(self) -> Bool {
  self is :twist(_) | :roll(_) | :raise(_) | :hoist(_) | :move_mark(_) | :look(_, _) | :zoom(_)
}

pub const clamp_commands: List<Command<Action>> = [
  Command { id: :move_mark(:onward), label: "Move the white ring", keys: "." },
  Command { id: :move_mark(:back), label: "Move it back", keys: "," },
  Command { id: :add, label: "Add a clamp", keys: "c" },
  Command { id: :next, label: "Select the next clamp", keys: "n" },
  Command { id: :release, label: "Release it", keys: "x" },
  Command { id: :twist(notch), label: "Twist it", keys: "d" },
  Command { id: :twist(-notch), label: "Twist it back", keys: "a" },
  Command { id: :roll(notch), label: "Roll it", keys: "e" },
  Command { id: :roll(-notch), label: "Roll it back", keys: "q" },
  Command { id: :raise(stride), label: "Raise it", keys: "w" },
  Command { id: :raise(-stride), label: "Lower it", keys: "s" },
  Command { id: :hoist(hoist_stride), label: "Raise the whole tent", keys: "shift+w" },
  Command { id: :hoist(-hoist_stride), label: "Lower the whole tent", keys: "shift+s" },
]

pub const view_commands: List<Command<Action>> = [
  Command { id: :look(glance, 0.0), label: "Walk round to the left", keys: "j" },
  Command { id: :look(-glance, 0.0), label: "Walk round to the right", keys: "l" },
  Command { id: :look(0.0, glance), label: "Look from higher", keys: "i" },
  Command { id: :look(0.0, -glance), label: "Look from lower", keys: "k" },
  Command { id: :zoom(zoom_step), label: "Zoom in", keys: "plus" },
  Command { id: :zoom(1.0 / zoom_step), label: "Zoom out", keys: "-" },
]

// On many keyboards, a plus takes Shift.
const commands = clamp_commands
  + view_commands
  + [Command { id: Action.zoom(zoom_step), label: "Zoom in", keys: "shift+plus" }]

var listener = shortcuts.Listener()

pub fn press(event: KeyEvent) {
  if @listener.press(event, commands) is some(chosen) {
    if not event.repeat or chosen.is_gradual() { perform(chosen) }
  } else if direction_of(event.key) is some(direction) and not (event.alt or event.meta) {
    event.prevent_default()
    if event.shift {
      session.play(:carry(direction * stride))
    } else if session.selected is some(color) {
      session.nudge(color, offset: direction * stride)
    }
  }
}

fn perform(chosen: Action) {
  match (chosen, session.selected) {
    (:move_mark(way), _) if session.can_add_clamp => session.play(:move_mark(way))
    (:add, _) if session.can_add_clamp => session.add_clamp()
    (:next, _) => session.select_next()
    (:release, some(color)) => session.play(:release(color))
    (:twist(angle), some(color)) => session.nudge(color, twist: angle)
    (:roll(angle), some(color)) => session.nudge(color, roll: angle)
    (:raise(meters), some(color)) => session.nudge(color, offset: up * meters)
    (:hoist(meters), _) => session.play(:hoist(meters))
    (:look(dx, dy), _) => viewpoint.turn(dx, dy, 1.0)
    (:zoom(scale), _) => viewpoint.turn(0.0, 0.0, scale)
    else => return
  }
}

// The arrows go by the picture, whichever way the camera faces.
fn direction_of(key: Str) -> Vector? {
  right = viewpoint.camera.right
  match key {
    "ArrowLeft" => -right
    "ArrowRight" => right
    "ArrowUp" => up.cross(right)
    "ArrowDown" => right.cross(up)
    else => none
  }
}
