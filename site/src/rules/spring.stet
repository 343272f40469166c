// How the wire resists stretching, bending and twisting. Left alone, it would be straight.
import math { pi }

import ./hoop { open_radius, segment_count }
import ./vector { Vector }

pub const segment_length = 2.0 * open_radius * (pi / F64(segment_count)).sin()

// These are for one segment or joint, in newtons a meter and newton meters a radian.
const stretch_stiffness = 40_000.0
const bend_stiffness = 2.0 / segment_length
const twist_stiffness = 3.5 / segment_length

// The wire is a flat band, as in a real tent, so it's this much harder to bend edgeways. A round
// wire would wind up like a telephone cord, and never settle into coils.
const edge_stiffness = 4.0 / segment_length

// The way that a segment faces. The stripe points at a line painted along one edge of the band.
pub data Frame { tangent: Vector, stripe: Vector }

pub fn tension(length: F64) -> F64 { stretch_stiffness * (length - segment_length) }

// The torque that a joint puts on the segment before it. The one after it gets the opposite.
pub fn joint_torque(before: Frame, after: Frame) -> Vector {
  bending = before.tangent.cross(after.tangent) * (2.0 * bend_stiffness)
  twisting = (before.tangent + after.tangent) * (twist_stiffness * twist(before, after))
  leaning = (before.tangent.cross(after.stripe) - before.stripe.cross(after.tangent)) / 2.0
  (bending + twisting) / (1.0 + before.tangent.dot(after.tangent))
    + leaning * (edge_stiffness * edge_bend(before, after))
}

// The joules that a joint stores. `joint_torque` is the slope of this.
pub fn joint_energy(before: Frame, after: Frame) -> F64 {
  straightness = (1.0 + before.tangent.dot(after.tangent)) / 2.0
  twist_stiffness * twist(before, after).powi(2) / 2.0
    + edge_stiffness * edge_bend(before, after).powi(2) / 2.0
    - 2.0 * bend_stiffness * straightness.ln()
}

// How far the wire bends toward its stripe at a joint.
fn edge_bend(before: Frame, after: Frame) -> F64 {
  (after.tangent.dot(before.stripe) - before.tangent.dot(after.stripe)) / 2.0
}

// How far the stripe turns about the wire at a joint, beyond what the bend there accounts for.
pub fn twist(before: Frame, after: Frame) -> F64 {
  untwisted = before.stripe_when_facing(after.tangent)
  untwisted.cross(after.stripe).dot(after.tangent).atan2(untwisted.dot(after.stripe))
}

// Where the stripe ends up if the frame swings to a new tangent by the shortest way.
pub fn Frame.stripe_when_facing(self, tangent: Vector) -> Vector {
  @stripe - (@tangent + tangent) * (@stripe.dot(tangent) / (1.0 + @tangent.dot(tangent)))
}
