// The pushes that the wire gets from the ground, and from itself.
import ./hoop { Hoop, Spot, next, segment_count, share_a_joint, wire_radius }
import ./segment { closest_shares }
import ./spring { segment_length }
import ./vector { Vector, across, limited, up, zero }

// The wire is in a padded sleeve, which starts to push back well before the hoop refuses to move.
const sleeve_width = 0.04
const sleeve_stiffness = 12_000.0

// A tight curl can squeeze through that padding. The hoop would then refuse every step, for good.
// So past this depth, the sleeve has a harder core.
const padding_depth = 0.015
const core_stiffness = 60_000.0

const ground_stiffness = 8_000.0
const ground_damping = 8.0
const ground_friction = 0.3

pub fn add_self_contact(hoop: Hoop, edit forces: [Vector]) {
  middles = List.filled_by(segment_count, spot => hoop.point(spot))
  reach = 1.1 * segment_length + sleeve_width
  for a, middle in middles {
    for b in 0..a {
      if (middles[b] - middle).length_squared() < reach * reach and not share_a_joint(a, b) {
        push_apart(hoop, a, b, edit forces)
      }
    }
  }
}

fn push_apart(hoop: Hoop, a: Spot, b: Spot, edit forces: [Vector]) {
  (along_a, along_b) = closest_shares(hoop.segment(a), hoop.segment(b))
  gap = hoop.segment(b).at(along_b) - hoop.segment(a).at(along_a)
  squeeze = sleeve_width - gap.length()
  if squeeze <= 0.0 { return }

  newtons = sleeve_stiffness * squeeze + core_stiffness * max(0.0, squeeze - padding_depth)
  push = gap.normalize_or_zero() * newtons
  forces[a] -= push * (1.0 - along_a)
  forces[next(a)] -= push * along_a
  forces[b] += push * (1.0 - along_b)
  forces[next(b)] += push * along_b
}

pub fn ground_force(joint: Vector, velocity: Vector) -> Vector {
  depth = wire_radius - joint.y
  if depth <= 0.0 { return zero }

  support = max(0.0, ground_stiffness * depth - ground_damping * velocity.y)
  up * support - limited(across(velocity, up) * ground_damping, ground_friction * support)
}
