// A bare hand, which pulls one point of the wire along and lets it swivel.
import ./hoop { Spot }
import ./vector { Vector, limited }
import ./wire { Push, Wire }

const stiffness = 300.0
const damping = 10.0
const strength = 45.0

pub data Hand { spot: Spot, goal: Vector }

pub fn Hand.push(self, wire: Wire) -> Push {
  pull = limited((@goal - wire.hoop.point(@spot)) * stiffness, strength)
  Push { spot: @spot, force: pull - wire.velocity(@spot) * damping }
}
