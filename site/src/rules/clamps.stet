// The set of clamps, and which points of the wire they hold.
import ./clamp { Clamp, Pose }
import ./hoop { Spot }
import ./wire { Push, Wire }

// There's one clamp of each color.
pub type Color = red | blue | violet | white

pub type Clamps { pub readonly on_wire: Map<Color, Clamp> = Map() }
  // No point has two clamps, so releasing one always frees its point.
  claim every color, clamp in @on_wire {
    every other_color, other in @on_wire { color == other_color or clamp.spot != other.spot }
  }

pub fn Clamps.new() -> Clamps { Clamps {} }

pub fn Clamps.holds(self, spot: Spot) -> Bool { @on_wire.any((_, clamp) => clamp.spot == spot) }

// It takes two clamps to hold the tent in any shape.
pub fn Clamps.are_too_few(self) -> Bool { @on_wire.size < 2 }

// The point that a clamp holds, or none if it's off the wire.
pub spec fn Clamps.spot_of(self, color: Color) -> Spot? { @on_wire.get(color)?.spot }

// No clamp has come off, gone on, or moved along the wire.
pub spec fn hold_the_same_points(before: Clamps, after: Clamps) -> Bool {
  every color: Color { after.spot_of(color) == before.spot_of(color) }
}

// How much hold the loosest clamp has left, from 1 down to 0.
pub fn Clamps.grip(self) -> F64 {
  1.0 - (@on_wire.values().map(clamp => clamp.slip).max() else 0.0)
}

// Returns the color that was used, or none if the point is taken or there's no clamp left.
pub fn Clamps.attach(edit self, wire: Wire, spot: Spot) -> Color? {
  claim every color, clamp in old @on_wire { identical(@on_wire.get(color), some(clamp)) }
  claim if result is none { identical(self, old self) } else { @holds(spot) }
  claim every color: Color {
    @spot_of(color) == if result == color { some(spot) } else { (old self).spot_of(color) }
  }

  if @holds(spot) { return none }
  color = try Color.all.first_where(color => not @on_wire.has(color))
  @on_wire[color] = Clamp(wire, spot)
  color
}

// That point is held, unless no clamp was spare. Every clamp that was on holds the point that it
// held, and none has gone on anywhere else.
pub spec fn added_only(spot: Spot, before: Clamps, after: Clamps) -> Bool {
  every color: Color {
    if before.on_wire.has(color) {
      after.spot_of(color) == before.spot_of(color)
    } else {
      after.holds(spot) and (after.spot_of(color) is none or after.spot_of(color) == spot)
    }
  }
}

pub fn Clamps.release(edit self, color: Color) {
  claim released_only(color, old self, self)

  _ = @on_wire.swap_remove(color)
}

// That clamp is off and its point is free, and every other clamp is exactly as it was.
pub spec fn released_only(color: Color, before: Clamps, after: Clamps) -> Bool {
  not after.on_wire.has(color)
    and (if before.on_wire.get(color) is some(clamp) { not after.holds(clamp.spot) })
    and every other: Color {
      other == color or identical(after.on_wire.get(other), before.on_wire.get(other))
    }
}

pub fn Clamps.take_fresh_hold(edit self, color: Color, wire: Wire) {
  claim hold_the_same_points(old self, self)

  if edit @on_wire.get(color) is some(clamp) { clamp = Clamp(wire, clamp.spot) }
}

pub fn Clamps.aim(edit self, color: Color, goal: Pose) {
  claim hold_the_same_points(old self, self)

  if edit @on_wire.get(color) is some(clamp) { clamp.goal = goal }
}

pub fn Clamps.hoist(edit self, color: Color, meters: F64) {
  claim hold_the_same_points(old self, self)

  if edit @on_wire.get(color) is some(clamp) { clamp.hoist(meters) }
}

pub fn Clamps.step(edit self, wire: Wire, stored_energy: F64, wear: F64) -> List<Push> {
  claim slipped_only([], old self, self)

  // Every clamp acts on its point, and nothing acts on a point that has been freed.
  claim every color: Color { is_pushed(@spot_of(color), result) }
  claim every push in result { @holds(push.spot) }

  var pushes = List<Push>()
  for done, color in Color.all {
    invariant every other: Color { Int(other) >= done or is_pushed(@spot_of(other), pushes) }

    if edit @on_wire.get(color) is some(clamp) {
      pushes.push(clamp.step(wire, stored_energy, wear))
    }
  }

  pushes
}

pub spec fn is_pushed(held: Spot?, pushes: [Push]) -> Bool {
  if held is some(spot) {
    any push in pushes { push.spot == spot }
  } else {
    true
  }
}

// Those clamps were on, and now they're off and their points are free. Every other clamp holds the
// point that it held, and is aimed where it was.
pub spec fn slipped_only(slipped: [Color], before: Clamps, after: Clamps) -> Bool {
  every color: Color {
    if slipped.has(color) {
      after.spot_of(color) is none and before.spot_of(color) is some(spot) and not after.holds(spot)
    } else {
      after.spot_of(color) == before.spot_of(color)
        and identical(after.on_wire.get(color)?.goal, before.on_wire.get(color)?.goal)
    }
  }
}

// Takes off a clamp that the wire has worked out of, if there is one.
pub fn Clamps.drop_slipped(edit self) -> Color? {
  claim if result is some(color) {
    released_only(color, old self, self)
  } else {
    identical(self, old self)
  }

  claim if result is some(color) {
    (old @on_wire).get(color) is some(clamp) and clamp.slip >= 1.0
  }

  color = try Color.all.first_where(color => (@on_wire.get(color)?.slip else 0.0) >= 1.0)
  @release(color)
  color
}
