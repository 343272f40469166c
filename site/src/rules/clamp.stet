// One clamp, which holds a point of the wire and the way that it faces.
import ./hoop { Spot }
import ./spring { Frame }
import ./vector { Vector, across, limited, turned, up }
import ./wire { Push, Wire, step_seconds }

// A clamp closes this share of the way to its goal in each step, but no faster than its top speeds,
// which are in meters and radians a second.
const eagerness = 14.0 * step_seconds
const top_speed = 3.5
const top_turn_speed = 3.0

// When the whole tent is raised or lowered, it goes no faster than this, however suddenly it's
// asked.
const hoist_speed = 0.6

const hold_stiffness = 4_000.0
const hold_damping = 6.0
const turn_stiffness = 80.0

// Past these loads, in newtons and newton meters, the wire starts to work loose.
const force_limit = 110.0
const torque_limit = 30.0

// Haste loosens it too, the more so the tighter it's wound. This is in joules times meters a
// second.
const haste_limit = 75.0

// How fast the wire works loose for each unit of overload, and how fast the grip comes back.
const slip_rate = 3.0
const recovery_rate = 0.7

// Where a clamp is. Rolling turns it about the wire, and twisting turns it like a doorknob.
pub data Pose { position: Vector, roll: F64 = 0.0, twist: F64 = 0.0 }

pub type Clamp {
  pub readonly spot: Spot,
  pub readonly pose: Pose,
  pub goal: Pose,
  // How the wire lay when it was clamped, and the direction that then led out of the hoop.
  pub readonly first_frame: Frame,
  pub readonly outward: Vector,
  // The share of the clamp's strength that's in use.
  pub readonly load: F64 = 0.0,
  // How far the wire has worked loose. It escapes at 1.
  pub readonly slip: F64 = 0.0,
  // The part of the goal's height that's still to be reached at a hoist's pace.
  pub readonly hoist_left: F64 = 0.0,
}

pub fn Clamp.new(wire: Wire, spot: Spot) -> Clamp {
  claim result.spot == spot

  pose = Pose { position: wire.hoop.point(spot) }
  first_frame = wire.frames[spot]
  outward = across(pose.position - wire.hoop.center(), first_frame.tangent).normalize()
  Clamp { spot, pose, goal: pose, first_frame, outward: outward else first_frame.stripe }
}

// Where a direction that's fixed in the clamp has got to, after its rolling and twisting.
pub fn Clamp.turn(self, direction: Vector) -> Vector {
  turned(turned(direction, @first_frame.tangent, @pose.roll), @outward, @pose.twist)
}

pub fn Clamp.hoist(edit self, meters: F64) {
  claim @spot == old @spot

  @goal.position += up * meters
  @hoist_left += meters
}

// How far it goes in the next step.
pub fn Clamp.travel(self) -> Vector {
  to_go = @goal.position - up * @hoist_left - @pose.position
  limited(to_go * eagerness, top_speed * step_seconds) + up * @hoist_step()
}

fn Clamp.hoist_step(self) -> F64 {
  most = hoist_speed * step_seconds
  (@hoist_left * eagerness).clamp(-most, most)
}

// Moves the clamp on by one step, and returns what it does to the wire. The wear is the wind's, in
// grips a second.
pub fn Clamp.step(edit self, wire: Wire, stored_energy: F64, wear: F64) -> Push {
  claim @spot == old @spot and result.spot == @spot
  claim identical(@goal, old @goal)

  travel = @travel()
  @pose.position += travel
  @hoist_left -= @hoist_step()
  @pose.roll += turn_toward(@pose.roll, @goal.roll)
  @pose.twist += turn_toward(@pose.twist, @goal.twist)

  push = @push(wire)
  haste = travel.length() / step_seconds * stored_energy / haste_limit
  load = max(haste, max(push.force.length() / force_limit, push.torque.length() / torque_limit))
  @bear(load, wear)
  push
}

fn turn_toward(angle: F64, goal: F64) -> F64 {
  most = top_turn_speed * step_seconds
  ((goal - angle) * eagerness).clamp(-most, most)
}

fn Clamp.push(self, wire: Wire) -> Push {
  offset = @pose.position - wire.hoop.point(@spot)
  force = offset * hold_stiffness - wire.velocity(@spot) * hold_damping
  frame = wire.frames[@spot]
  misalignment = frame.tangent.cross(@turn(@first_frame.tangent))
    + frame.stripe.cross(@turn(@first_frame.stripe))

  // A clamp gives way before it can stretch or kink the wire.
  Push {
    spot: @spot,
    force: limited(force, 1.5 * force_limit),
    torque: limited(misalignment * turn_stiffness, 1.5 * torque_limit),
  }
}

// The grip can't come back while the wind is working at it.
fn Clamp.bear(edit self, load: F64, wear: F64) {
  @load += (load - @load) * eagerness
  recovery = if wear > 0.0 { 0.0 } else { recovery_rate }
  change = if @load > 1.0 { (@load - 1.0) * slip_rate } else { -recovery }
  @slip = max(0.0, @slip + (change + wear) * step_seconds)
}
