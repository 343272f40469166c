import ../rules/helpers { folded_tent }
import ../rules/measure { measure }

test "a tent that only just fits is drawn with all of its wire in the bag" {
  (bag, gap, twist) = each((Bag.hamper, 0.8, 260.0), (Bag.original, 0.66, 360.0))
  hoop = folded_tent(gap: gap, twist: twist).wire.hoop
  expect bag.accepts(measure(hoop))
  for joint in stowed(hoop.joints, hoop, bag, packing_end) {
    expect across(joint - position, up).length() <= bag.radius() - 0.015
    expect 0.015 <= joint.y <= bag.height() - 0.015
  }
}
