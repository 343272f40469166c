import ./vector { vector }

fn along_x(y: F64) -> Segment {
  Segment { start: vector(-1.0, y, 0.0), end: vector(1.0, y, 0.0) }
}

fn along_z(y: F64) -> Segment {
  Segment { start: vector(0.5, y, -1.0), end: vector(0.5, y, 3.0) }
}

fn still(piece: Segment) -> Sweep { Sweep { before: piece, after: piece } }
fn lowered(from: F64, to: F64) -> Sweep { Sweep { before: along_z(from), after: along_z(to) } }

expect closest_shares(along_x(0.0), along_z(1.0)) == (0.75, 0.25)

test "a wire may come close to one that it crosses, but not touch it" {
  expect has_wall_between(still(along_x(0.0)), lowered(0.5, 0.011))
  expect not has_wall_between(still(along_x(0.0)), lowered(0.5, 0.009))
}

test "a wire can't jump through another, though it's clear before and after" {
  expect not has_wall_between(still(along_x(0.0)), lowered(0.5, -0.5))
}

test "two wires side by side may travel far together" {
  lower = Sweep { before: along_x(0.0), after: along_x(1.0) }
  upper = Sweep { before: along_x(0.02), after: along_x(1.02) }
  expect has_wall_between(lower, upper)
  expect not has_wall_between(lower, lower)
}
