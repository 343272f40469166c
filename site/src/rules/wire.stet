// The hoop in motion, as an elastic rod. Its joints have mass, and its segments can spin.
import ./contact
import ./hoop { Hoop, Spot, is_clean_move, next, previous, segment_count }
import ./spring { Frame, segment_length }
import ./vector { Vector, across, up, zero }

// The wire is stiff, so a longer step than this would blow up.
pub const step_seconds = 1.0 / 1440.0

const joint_mass = 0.035
const spin_inertia = 0.0002

// The skin catches the air, so the tent falls slowly and soon stops swinging.
const gravity = 2.5
const air_drag = 1.8
const spin_drag = 30.0

// Neighboring joints drag on each other, which calms ripples and leaves large motions alone.
const ripple_drag = 120.0

// A segment comes up against a stop when it has stretched or shrunk by this much.
const most_give = 0.07 * segment_length

// What something outside does to one segment.
pub data Push { spot: Spot, force: Vector, torque: Vector = zero }

pub type Wire {
  pub readonly hoop: Hoop,
  pub readonly frames: List<Frame>,
  velocities: List<Vector>,
  spins: List<F64>,
}

pub fn Wire.open() -> Wire {
  hoop = Hoop.open()
  Wire {
    frames: List.filled_by(segment_count, spot => Frame {
      tangent: tangent(hoop, spot),
      stripe: up,
    }),
    velocities: List.filled(segment_count, zero),
    spins: List.filled(segment_count, 0.0),
    hoop,
  }
}

fn tangent(hoop: Hoop, spot: Spot) -> Vector {
  span = hoop.segment(spot).span()
  span / span.length()
}

pub fn Wire.velocity(self, spot: Spot) -> Vector {
  (@velocities[spot] + @velocities[next(spot)]) / 2.0
}

pub fn Wire.energy_at(self, joint: Spot) -> F64 {
  spring.joint_energy(@frames[previous(joint)], @frames[joint])
}

// Even the open hoop is bent, so each of its joints holds this many joules.
const resting_joint_energy = Wire.open().energy_at(0)

// The joules that the wire holds, beyond those of the open hoop.
pub fn Wire.stored_energy(self) -> F64 {
  var total = 0.0
  for joint in 0..segment_count { total += @energy_at(joint) - resting_joint_energy }
  max(0.0, total)
}

// Moves the whole wire and sets it flying. If the hoop refuses the move, it flies from where it is.
pub fn Wire.throw(edit self, offset: Vector, velocity: Vector) {
  claim is_clean_move(old @hoop, @hoop)

  @velocities.fill(velocity)
  _ = @hoop.move_to(@hoop.joints.map(joint => joint + offset))
}

pub fn Wire.step(edit self, pushes: [Push]) {
  claim is_clean_move(old @hoop, @hoop)

  (forces, torques) = @loads(pushes)
  for i in 0..segment_count {
    @velocities[i] += forces[i] * (step_seconds / joint_mass)
    spin_up = torques[i].dot(@frames[i].tangent) / spin_inertia - spin_drag * @spins[i]
    @spins[i] += spin_up * step_seconds
  }

  // Stopping one segment jolts its neighbors, which may then need stopping too.
  for _ in 0..8 {
    if not @stop_stretching() { break }
  }

  proposal = List.filled_by(segment_count, i => @hoop.joints[i] + @velocities[i] * step_seconds)
  if @hoop.move_to(proposal) {
    @turn_frames()
  } else {
    // The wire has hit itself too hard for its sleeve, so it stops dead and the sleeve parts it.
    @velocities.fill(zero)
    @spins.fill(0.0)
  }
}

// A kink that snaps through hits harder than the springs can take, and stiffer ones would need a
// shorter step. So this takes away any speed that would carry a segment past its stop, and returns
// whether there was any.
fn Wire.stop_stretching(edit self) -> Bool {
  var has_braked = false
  for spot in 0..segment_count {
    growth = (@velocities[next(spot)] - @velocities[spot]) * step_seconds
    span = @hoop.segment(spot).span() + growth
    stretch = span.length() - segment_length
    if stretch.abs() <= most_give { continue }

    excess = stretch - stretch.clamp(-most_give, most_give)
    braking = span.normalize_or_zero() * (excess / 2.0 / step_seconds)
    @velocities[spot] += braking
    @velocities[next(spot)] -= braking
    has_braked = true
  }

  has_braked
}

// The force on each joint, and the torque on each segment.
fn Wire.loads(self, pushes: [Push]) -> (List<Vector>, List<Vector>) {
  var forces = List.filled_by(segment_count, joint => @outside_force(joint))
  var torques = List.filled(segment_count, zero)
  contact.add_self_contact(@hoop, edit forces)

  for push in pushes {
    forces[push.spot] += push.force / 2.0
    forces[next(push.spot)] += push.force / 2.0
    torques[push.spot] += push.torque
  }

  for joint in 0..segment_count {
    torque = spring.joint_torque(@frames[previous(joint)], @frames[joint])
    torques[previous(joint)] += torque
    torques[joint] -= torque
  }

  // A torque across a segment acts as a pair of opposite forces on its ends.
  for spot in 0..segment_count {
    (along, length) = (@frames[spot].tangent, @hoop.segment(spot).span().length())
    on_end = torques[spot].cross(along) / length - along * spring.tension(length)
    forces[next(spot)] += on_end
    forces[spot] -= on_end
  }

  (forces, torques)
}

fn Wire.outside_force(self, joint: Spot) -> Vector {
  velocity = @velocities[joint]
  ripple = velocity * 2.0 - @velocities[previous(joint)] - @velocities[next(joint)]
  slowing = up * gravity + velocity * air_drag + ripple * ripple_drag
  contact.ground_force(@hoop.joints[joint], velocity) - slowing * joint_mass
}

fn Wire.turn_frames(edit self) {
  for spot in 0..segment_count {
    along = tangent(@hoop, spot)
    carried = @frames[spot].stripe_when_facing(along)
    spun = across(carried + along.cross(carried) * (@spins[spot] * step_seconds), along)
    @frames[spot] = Frame { tangent: along, stripe: spun / spun.length() }
  }
}
