// Where the scene is seen from.
import ./picture/camera { Camera, Orbit }

var orbit = Orbit {}
var size = (900.0, 700.0)

pub live camera = Camera(@orbit, @size.0, @size.1)

pub fn resize(width: F64, height: F64) { @size = (max(width, 1.0), max(height, 1.0)) }

pub fn turn(dx: F64, dy: F64, scale: F64) { @orbit.follow(dx, dy, scale) }
