// The light skin that's drawn across the hoop. It follows the wire, and doesn't pull on it.
import math { pi, tau }

import ../rules/hoop { Hoop, Spot, open_radius, segment_count }
import ../rules/vector { Vector, limited, up, zero }
import ../rules/weather { Gust }
import ./wind_art { bend_at }

// The skin is a web of rings round a crown. Each is this share of the way out to the wire.
const ring_shares = [0.0, 0.25, 0.48, 0.68, 0.85]
pub const ring_count = ring_shares.size

const dome_height = 0.62

// The cloth trails behind its resting place as if on a spring, but never by much.
const stiffness = 420.0
const damping = 11.0
const most_lag = 0.12

// The hardest gust bellies the crown out this far.
const belly = 0.3

// Each knot rests at an average of the joints, with the weights that a soap film would give them.
const weights: List<List<F64>> = ring_shares.map(share => {
  raw = List.filled_by(segment_count, step => {
    1.0 / (1.0 + share * share - 2.0 * share * (tau * F64(step) / F64(segment_count)).cos())
  })

  total = raw.sum()
  raw.map(weight => weight / total)
})

data Knot { position: Vector, velocity: Vector = zero }

pub type Skin { knots: List<Knot> }

pub fn Skin.new(hoop: Hoop) -> Skin {
  Skin { knots: resting_places(hoop).map(position => Knot { position }) }
}

// The knots, ring by ring from the crown, and then the wire's joints as one last ring.
pub fn Skin.web(self, hoop: Hoop) -> List<Vector> {
  @knots.map(knot => knot.position) + hoop.joints
}

pub fn index_of(ring: Int, spot: Spot) -> Int { ring * segment_count + spot }

pub fn Skin.follow(edit self, hoop: Hoop, seconds: F64, blowing: Gust? = none) {
  for i, place in resting_places(hoop) {
    bend = bend_at(blowing, place) * (belly * (1.0 - ring_shares[i / segment_count].powi(2)))
    rest = place + bend + up * (0.3 * bend.length())
    edit knot = @knots[i]
    pull = (rest - knot.position) * stiffness - knot.velocity * damping
    knot.velocity += pull * seconds
    knot.position = rest + limited(knot.position + knot.velocity * seconds - rest, most_lag)
  }
}

// How much of the open hoop's area is left, from 0 to 1.
pub fn openness(hoop: Hoop) -> F64 { area(hoop).length() / (pi * open_radius * open_radius) }

// Its length is the area that the hoop goes round, and it's square to the hoop.
fn area(hoop: Hoop) -> Vector {
  var total = zero
  for spot in 0..segment_count {
    total += hoop.segment(spot).start.cross(hoop.segment(spot).end)
  }

  total / 2.0
}

fn resting_places(hoop: Hoop) -> List<Vector> {
  // The dome rises on whichever side is up, and sinks as the hoop closes.
  facing = area(hoop).normalize_or_zero()
  rise = facing * (facing.y * dome_height * openness(hoop).powi(3))

  var places = List<Vector>()
  for ring, share in ring_shares {
    for spot in 0..segment_count {
      var place = rise * (1.0 - share * share).pow(0.7)
      for step, weight in weights[ring] {
        place += hoop.joints[(spot + step) % segment_count] * weight
      }

      places.push(place)
    }
  }

  places
}
