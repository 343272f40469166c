import ./advice { Advice, advice_for, words_for }
import ./helpers { add_clamps, folded_bout, one_frame, release_all, run_until, wait }
import ./vector { vector, zero }
import ./weather { Weather }

fn words_at(edit bout: Bout, seconds: F64, is_carried: Bool = false) -> Text {
  run_until(edit bout, seconds, velocity: if is_carried { vector(0.0, 0.0, 1.0) } else { zero })
  warning_for(bout)?.words() else ""
}

test "in a gale, the coach names one unused defense after another, until the coils are safe" {
  set_time_limit(2m)
  var bout = folded_bout(weather: :gale)
  expect words_at(edit bout, 8.2, is_carried: true) == "A gust is coming! Stand still."
  expect words_at(edit bout, 8.7) == "A gust is coming! Lower the whole tent to 25 cm."
  bout.play(:hoist(-0.35))
  expect words_at(edit bout, 8.8) == "A gust is coming!"
  for tenth in 91..110 {
    expect words_at(edit bout, F64(tenth) / 10.0) == "A gust is blowing!"
    expect advice_for(bout) != :slipping
  }

  // The grip is still coming back, and there's nothing to ease off.
  expect words_at(edit bout, 11.1) == "" and bout.tent.clamps.grip() < 0.9
  expect advice_for(bout) != :slipping
}

test "the coach names a defense for just those coils that a gust would burst" {
  set_time_limit(5m)
  (weather, needed) = each((Weather.breezy, 1), (Weather.gale, 2))
  coils = folded_bout(weather: weather)
  for choice in 0..8 {
    in_use = Defense.all.filter(defense => (choice >> Int(defense)) % 2 == 1)
    var bout = copy coils
    if in_use.has(:hold_low) { bout.play(:hoist(-0.35)) }
    if in_use.has(:four_clamps) {
      for spot in [12, 36] { bout.play(:clamp(spot)) }
    }

    _ = words_at(edit bout, 8.8, is_carried: not in_use.has(:stand_still))
    named = warning_for(bout)?.defense
    expect (named is none) == (in_use.size >= needed)
    if named is some(defense) { expect not in_use.has(defense) }
  }
}

test "a slack tent gets the warning, and needs no defense" {
  set_time_limit(2m)
  var bout = folded_bout(weather: :gale, twist: 0.0)
  expect words_at(edit bout, 8.5, is_carried: true) == "A gust is coming!"
}

test "after a burst the coach says whether a gust was blowing, until a clamp goes on" {
  set_time_limit(2m)
  (weather, time, is_in_gust) =
    each((Weather.calm, 10.0, false), (Weather.breezy, 8.9, false), (Weather.breezy, 10.9, true))
  var bout = folded_bout(weather: weather)
  run_until(edit bout, time)
  release_all(edit bout)

  // One long frame goes past the start of the gust, or its end.
  wait(edit bout, 1.4)
  expect advice_for(bout) == if is_in_gust { :burst_in_gust } else { :burst }
  bout.play(:clamp(24))
  expect advice_for(bout) == :second_clamp and bout.tent.bursts.count == 1
}

// The coils at 8.8 s, just before a gust.
fn coils_held(weather: Weather, clamp_count: Int, height: F64) -> Bout {
  var bout = folded_bout(weather: weather)
  add_clamps(edit bout, clamp_count - 2)
  bout.play(:hoist(height - 0.6))
  run_until(edit bout, 8.8)
  bout
}

// They're carried past the bag, and not to it.
fn survives_carrying(take bout: Bout) -> Bool {
  clamp_count = bout.tent.clamps.on_wire.size
  run_until(edit bout, 11.5, velocity: vector(0.0, 0.0, 1.0))
  bout.tent.clamps.on_wire.size == clamp_count
}

test "before a gust, the coach holds back just those coils that carrying would burst" {
  set_time_limit(5m)
  bout = coils_held(each(Weather.breezy, Weather.gale), each(2, 4), each(0.25, 0.6))
  expect advice_for(bout) == if survives_carrying(bout) { :carry } else { :keep_still }
}

test "a player who waits, and sets off the moment that the coach says so, keeps the coils" {
  set_time_limit(5m)
  (weather, clamp_count, height) =
    each((Weather.breezy, 2, 0.6), (Weather.gale, 2, 0.25), (Weather.gale, 4, 0.6))
  var bout = coils_held(weather, clamp_count, height)
  while advice_for(bout) != :carry {
    if bout.seconds() < 10.4 {
      expect words_for(advice_for(bout)).contains("still until the gust has passed")
    }

    expect bout.seconds() < 11.0 and wait(edit bout, one_frame) == []
  }

  expect bout.seconds() > 10.4 and survives_carrying(bout)
}

test "a tent that doesn't fit gets its folding advice, however risky it would be to carry" {
  set_time_limit(2m)
  var bout = folded_bout(weather: :gale, twist: 300.0)
  expect is_risky_to_carry(bout) and advice_for(bout) == :keep_twisting
  bout.swap_bag(:hamper)
  expect advice_for(bout) == :keep_still
}

test "coils of less than a full turn are to keep still all through the gust that flaps them" {
  set_time_limit(5m)
  var bout = folded_bout(weather: :gale, twist: 330.0)
  bout.swap_bag(:holdall)
  bout.play(:hoist(-0.35))
  for frame in 0..90 {
    run_until(edit bout, 8.8 + F64(frame) / 60.0)
    expect words_for(advice_for(bout)).contains("still until the gust has passed")
  }
}

test "no coils that fit before a gust are told to change their fold during it" {
  set_time_limit(5m)
  var bout = folded_bout(weather: :gale, twist: each(330.0, 345.0, 390.0))
  bout.swap_bag(:holdall)
  add_clamps(edit bout, each(0, 2))
  bout.play(:hoist(-0.35))
  run_until(edit bout, 9.0)
  expect bout.bag.accepts(bout.extent)
  while bout.seconds() < 11.0 {
    expect wait(edit bout, one_frame) == []
    expect [Advice.carry, :keep_still, :blown_let_it_pass, :blown_keep_still].has(advice_for(bout))
  }
}
