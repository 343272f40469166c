test "the focus is centered, with x to its right and y above it" {
  camera = Camera(Orbit {}, 920.0, 800.0)
  expect camera.project(focus).distance_to(460.0, 480.0) < 1e-6
  expect camera.project(focus + vector(1.0, 0.0, 0.0)).distance_to(660.0, 480.0) < 1e-6
  expect camera.project(focus + up).y < 330.0
}

test "a point is found under the pixel where it's drawn" {
  camera = Camera(Orbit { yaw: each(0.0, 2.0), pitch: each(0.35, 1.3) }, each(390.0, 900.0), 500.0)
  point = vector(-0.7, 0.6, 0.4)
  pixel = camera.project(point)
  expect (camera.point_under(pixel.x, pixel.y, 0.6) - point).length() < 1e-9
}

test "a pixel in the sky leads away from the camera" {
  expect Camera(Orbit {}, 920.0, 800.0).point_under(460.0, -5000.0, 0.0).z < -10.0
}
