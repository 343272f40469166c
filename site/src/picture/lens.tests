import ../rules/tent { folded }
import ./camera { Orbit }

test "from any side, a fold fills the close-up and none of it is cut off" {
  set_time_limit(2m)
  (gap, twist) = each((0.66, 1.0), (0.8, 1.0), (0.66, 0.8), (0.66, 0.6))
  wire = folded(gap, twist: twist).wire
  for yaw in [0.0, 0.8, 1.5707963, 3.14159] {
    var lens = Lens()
    for _ in 0..30 { lens.follow(wire, Camera(Orbit { yaw }, 900.0, 700.0), 0.05) }
    pixels = wire.hoop.joints.map(joint => lens.camera(wire.hoop, 182.0, 182.0).project(joint))
    expect pixels.all(pixel => 0.0 < pixel.x < 182.0 and 0.0 < pixel.y < 182.0)
    expect pixels.any(a => pixels.any(b => a.distance_to(b.x, b.y) > 155.0))
    expect (turn_count(wire) == 3) == (twist == 1.0)
  }
}
