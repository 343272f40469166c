test "a loop of wire may pass over the far side, but can't then drop through it" {
  var hoop = Hoop.open()
  var joints = copy hoop.joints
  for step in 1..=50 {
    angle = F64(step) * 0.06
    joints[0] = vector(0.9 + 2.0 * angle.cos(), 2.0 * angle.sin(), -0.06)
    expect hoop.move_to(joints)
  }

  above = copy hoop
  joints[0].y = -joints[0].y
  expect not hoop.move_to(joints)
  expect hoop == above
}

test "the hoop can't gain or lose a segment, or be sent nowhere" {
  var hoop = Hoop.open()
  expect not hoop.move_to(Hoop.open().joints[1..])
  expect not hoop.move_to(Hoop.open().joints + [vector(1.0, 1.0, 1.0)])
  expect not hoop.move_to(Hoop.open().joints.map(joint => joint * F64.nan()))
  expect hoop == Hoop.open()
}

test "the whole hoop can be lifted" {
  var hoop = Hoop.open()
  expect hoop.move_to(Hoop.open().joints.map(joint => joint + vector(0.0, 2.0, 0.0)))
  expect hoop.center().y.is_near(2.015, 1e-9)
}
