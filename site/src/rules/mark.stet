// The white ring, which marks the place for another clamp.
import ./clamps { Clamps }
import ./hoop { Hoop, Spot, next, previous, segment_count, spots }

pub type Way = onward | back

// The chosen spot is where the player has moved it to, if they have.
pub type Mark { pub readonly chosen: Spot? = none }

pub fn Mark.new() -> Mark { Mark {} }

// Unless the player has chosen a spot, it's the side away from the bag, and then as far as can be
// from the other clamps.
pub fn Mark.spot(self, hoop: Hoop, clamps: Clamps) -> Spot {
  if @chosen is some(chosen) { return chosen }
  taken = clamps.on_wire.values().map(clamp => clamp.spot)
  if taken.is_empty() { return spots.min_by(spot => hoop.point(spot).x) else 0 }
  spots.max_by(spot => taken.map(other => spots_between(spot, other)).min() else 0) else 0
}

fn spots_between(a: Spot, b: Spot) -> Int { min((a - b).abs(), segment_count - (a - b).abs()) }

// It goes along the wire, to the next point that's free.
pub fn Mark.move(edit self, way: Way, hoop: Hoop, clamps: Clamps) {
  var spot = @spot(hoop, clamps)
  for _ in 0..segment_count {
    spot = if way == :onward { next(spot) } else { previous(spot) }
    if not clamps.holds(spot) { break }
  }

  @chosen = spot
}
