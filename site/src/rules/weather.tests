expect (F64(second) * step_seconds).is_near(1.0, 1e-12)
expect Weather.all.map(weather => weather.next_up()) == [some(:breezy), some(:gale), none]

test "a gust swells and dies away within its two seconds" {
  swells = [-1000, 0, 180, 360, 2520, 2700].map(age => {
    Gust { weather: :gale, bearing: 0, age }.swell().to_fixed(2)
  })

  expect swells == ["0.00", "0.00", "0.50", "1.00", "1.00", "0.50"]
}

test "a gust is blowing from its first step, and not while it's only announced" {
  expect blowing(none) is none and blowing(gust_at(:gale, 3 * second - 1)) is none
  expect blowing(gust_at(:gale, 3 * second)) == Gust { weather: :gale, bearing: 0, age: 0 }
}

test "each gust blows at more than a right angle to the last" (number: u32) {
  clock = (3 + 6 * Int(number)) * second
  this = gust_at(:breezy, clock) else panic("one is due")
  following = gust_at(:breezy, clock + 6 * second) else panic("one is due")
  expect this.heading().dot(following.heading()) < 0.0
}
