import ../rules/helpers { folded_tent }
import ./camera { Orbit }

test "from any side, a fold fills the close-up and none of it is cut off" {
  set_time_limit(2m)
  (gap, twist) = each((0.66, 360.0), (0.8, 360.0), (0.66, 288.0), (0.66, 216.0))
  wire = folded_tent(gap: gap, twist: twist).wire
  for yaw in [0.0, 0.8, 1.5707963, 3.14159] {
    var lens = Lens()
    for _ in 0..30 { lens.follow(wire, Camera(Orbit { yaw }, 900.0, 700.0), 0.05) }
    pixels = wire.hoop.joints.map(joint => lens.camera(wire.hoop, 182.0, 182.0).project(joint))
    expect pixels.all(pixel => 0.0 < pixel.x < 182.0 and 0.0 < pixel.y < 182.0)
    expect pixels.any(a => pixels.any(b => a.distance_to(b.x, b.y) > 155.0))
    expect (turn_count(wire) == 3) == (twist == 360.0)
  }
}
