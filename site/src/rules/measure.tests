import ./vector { between, turned, vector }

// The open hoop, eased into the shape that `place` gives each joint.
pub fn reshaped(place: fn(Vector) -> Vector) -> Hoop {
  var hoop = Hoop.open()
  for step in 1..=40 {
    expect hoop.move_to(
      Hoop.open().joints.map(joint => between(joint, place(joint), F64(step) / 40.0))
    )
  }

  hoop
}

test "a ring measures the same however it's tilted, and wherever it is" {
  tilt = each(0.0, 0.6, 1.5)
  ring =
    reshaped(joint => turned(joint * 0.503, vector(0.6, 0.0, 0.8), tilt) + vector(1.0, 2.0, 0.0))

  // It's 90.5 cm across, and the wire adds 3.
  expect measure(ring).width == 94
  expect 3 <= measure(ring).thickness <= 4
}

test "a saddle's thickness is from its dips to its peaks" {
  saddle = reshaped(joint => vector(joint.x, joint.x * joint.z / 2.0, joint.z))

  // The highest joints are at 0.81 / 4 × sin 82.5°, which is 20.08 cm.
  expect measure(saddle).thickness == 44
}

test "an oval's width is its long way across" {
  // The furthest joints are about 2 × 1.2 × 0.9 × cos 3.75° apart, which is 215.6 cm.
  expect measure(reshaped(joint => vector(joint.x * 0.3, 0.0, joint.z * 1.2))).width == 219
}
