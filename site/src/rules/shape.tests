import ./clamp { Pose }
import ./measure { measure }
import ./tent { Tent }
import ./vector { vector }

// Two opposite clamps are brought to this gap, and then one of them is turned.
fn buckled(gap: F64, twist: F64 = 0.0, roll: F64 = 0.0) -> Shape {
  var tent = Tent()
  _ = tent.clamp(24)
  _ = tent.clamp(0)
  position = vector(gap - 0.9, 0.6, 0.0)
  tent.aim(:blue, Pose { position })
  _ = tent.advance(1440)
  tent.aim(:blue, Pose { position, twist: twist.to_radians(), roll: roll.to_radians() })
  expect tent.advance(6000) == []
  shape_of(tent.wire, measure(tent.wire.hoop))
}

expect buckled(1.8) == :ring
expect buckled(0.9) == :bent
expect buckled(0.9, twist: 90.0) == :saddle
expect buckled(1.3, roll: 270.0) == :saddle
expect buckled(1.2, twist: 240.0) == :eight
expect buckled(0.66, twist: 360.0) == :coils
expect buckled(0.66, twist: -360.0) == :coils
expect buckled(1.8, roll: 450.0) == :tangle
