test "the open tent is a dome that comes down to the wire" {
  hoop = Hoop.open()
  web = Skin(hoop).web(hoop)
  expect (web[index_of(0, 5)] - up * 0.63).length() < 0.01
  expect web[index_of(ring_count, 5)] == hoop.joints[5]
  for ring in 0..ring_count {
    expect web[index_of(ring, 5)].y > web[index_of(ring + 1, 5)].y
  }
}

test "the skin trails a hoop that jumps, and then settles, even at 20 frames a second" {
  var hoop = Hoop.open()
  var skin = Skin(hoop)
  expect hoop.move_to(Hoop.open().joints.map(joint => joint + up))
  skin.follow(hoop, 0.01)
  expect skin.web(hoop)[0].y.is_near(1.51, 0.01)
  for _ in 0..40 { skin.follow(hoop, 0.05) }
  expect skin.web(hoop)[0].y.is_near(1.63, 0.01)
}

test "a gust bellies the skin out downwind, and leaves its hem on the wire" {
  hoop = Hoop.open()
  var skin = Skin(hoop)
  gust = Gust { weather: :breezy, bearing: each(0, 3), age: 1000 }
  for _ in 0..20 { skin.follow(hoop, 0.05, blowing: gust) }
  expect skin.web(hoop)[0].dot(gust.heading()) > 0.08
  expect skin.web(hoop)[index_of(ring_count, 0)..] == hoop.joints
}
