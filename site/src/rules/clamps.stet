// The set of clamps, and which points of the wire they hold.
import ./clamp { Clamp, Pose }
import ./hoop { Spot }
import ./wire { Push, Wire }

// There's one clamp of each color.
pub type Color = red | blue | violet | white

pub type Clamps { pub readonly on_wire: Map<Color, Clamp> = Map() }
  // No point has two clamps, so releasing one always frees its point.
  claim every color, clamp in @on_wire {
    every other_color, other in @on_wire { color == other_color or clamp.spot != other.spot }
  }

pub fn Clamps.new() -> Clamps { Clamps {} }

pub fn Clamps.holds(self, spot: Spot) -> Bool { @on_wire.any((_, clamp) => clamp.spot == spot) }

// How much hold the loosest clamp has left, from 1 down to 0.
pub fn Clamps.grip(self) -> F64 {
  1.0 - (@on_wire.values().map(clamp => clamp.slip).max() else 0.0)
}

// Returns the color that was used, or none if the point is taken or there's no clamp left.
pub fn Clamps.attach(edit self, wire: Wire, spot: Spot) -> Color? {
  claim every color, clamp in old @on_wire { identical(@on_wire.get(color), some(clamp)) }
  claim if result is none { identical(self, old self) } else { @holds(spot) }

  if @holds(spot) { return none }
  color = try Color.all.first_where(color => not @on_wire.has(color))
  @on_wire[color] = Clamp(wire, spot)
  color
}

pub fn Clamps.release(edit self, color: Color) {
  claim released_only(color, old self, self)

  _ = @on_wire.swap_remove(color)
}

// That clamp is off and its point is free, and every other clamp is exactly as it was.
pub spec fn released_only(color: Color, before: Clamps, after: Clamps) -> Bool {
  not after.on_wire.has(color)
    and (if before.on_wire.get(color) is some(clamp) { not after.holds(clamp.spot) })
    and every other: Color {
      other == color or identical(after.on_wire.get(other), before.on_wire.get(other))
    }
}

pub fn Clamps.take_fresh_hold(edit self, color: Color, wire: Wire) {
  if edit @on_wire.get(color) is some(clamp) { clamp = Clamp(wire, clamp.spot) }
}

pub fn Clamps.aim(edit self, color: Color, goal: Pose) {
  if edit @on_wire.get(color) is some(clamp) { clamp.goal = goal }
}

pub fn Clamps.step(edit self, wire: Wire, stored_energy: F64) -> List<Push> {
  var pushes = List<Push>()
  for color in Color.all {
    if edit @on_wire.get(color) is some(clamp) { pushes.push(clamp.step(wire, stored_energy)) }
  }

  pushes
}

// Takes off a clamp that the wire has worked out of, if there is one.
pub fn Clamps.drop_slipped(edit self) -> Color? {
  claim if result is some(color) {
    released_only(color, old self, self)
  } else {
    identical(self, old self)
  }

  color = try Color.all.first_where(color => (@on_wire.get(color)?.slip else 0.0) >= 1.0)
  @release(color)
  color
}
