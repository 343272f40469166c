import ./vector { turned, vector }

fn Wire.run(edit self, seconds: Int, pushes: [Push]) {
  for _ in 0..seconds * 1440 { @step(pushes) }
}

fn Wire.diameter(self, spot: Spot) -> F64 { (@hoop.point(spot) - @hoop.point(spot + 24)).length() }

fn squeeze(newtons: F64) -> List<Push> {
  [
    Push { spot: 0, force: vector(-newtons, 0.0, 0.0) },
    Push { spot: 24, force: vector(newtons, 0.0, 0.0) },
  ]
}

test "the open hoop lies still" {
  var wire = Wire.open()
  wire.run(1, [])
  expect wire.stored_energy() < 0.001
  expect (wire.hoop.point(7) - Hoop.open().point(7)).length() < 0.001
}

// These carry the hoop's weight, so that the ground's friction plays no part.
fn floating() -> List<Push> {
  List.filled_by(48, spot => Push { spot, force: up * (gravity * joint_mass) })
}

// A thin ring that's squeezed by a small force F gets narrower by 0.149 F R³ / EI.
test "a squeezed hoop gives as much as the textbook says, and springs back" {
  var wire = Wire.open()
  wire.run(1, floating())
  open = wire.diameter(0)
  wire.run(3, squeeze(0.5) + floating())
  expect (open - wire.diameter(0)).is_near(0.149 * 0.5 * 0.729 / 2.0, 0.001)
  wire.run(3, floating())
  expect wire.diameter(0).is_near(open, 0.001)
}

test "the wire resists twisting" {
  var wire = Wire.open()
  roll = wire.frames[0].tangent * 0.2
  wire.run(2, [
    Push { spot: 0, force: zero, torque: roll },
    Push { spot: 1, force: zero, torque: -roll },
  ])

  // Nearly all of the torque goes through the one joint between them, which gives T L / GJ.
  expect spring.twist(wire.frames[0], wire.frames[1]).is_near(-0.2 * 0.1177 / 3.5, 0.0005)
}

test "a joint's torque is the slope of its energy" {
  before = Frame { tangent: vector(1.0, 0.0, 0.0), stripe: up }
  bent = vector(0.8, 0.36, 0.48)
  after = Frame { tangent: bent, stripe: turned(vector(0.0, 0.8, -0.6), bent, 0.3) }
  axis = each(vector(1.0, 0.0, 0.0), up, vector(0.0, 0.0, 1.0))
  nudged = Frame { tangent: turned(before.tangent, axis, 1e-6), stripe: turned(up, axis, 1e-6) }
  drop = spring.joint_energy(before, after) - spring.joint_energy(nudged, after)
  expect (drop / 1e-6).is_near(spring.joint_torque(before, after).dot(axis), 0.001)
}
