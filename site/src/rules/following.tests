// A player who gets into trouble, and then does just what the coach says.
import random

import ./advice { Advice, advice_for }
import ./bout { Bout }
import ./clamp { Clamp, Pose }
import ./clamps { Color }
import ./helpers { add_clamps, clamped_bout, release_all, wait }
import ./vector { Vector, across, up, vector, zero }

// The player leaves the first clamp where it is, and works the second.
fn held(bout: Bout, index: Int) -> (Color, Clamp) {
  color = Color.all.filter(it => bout.tent.clamps.on_wire.has(it))[index]
  (color, copy bout.tent.clamps.on_wire.get(color) else panic("it's on"))
}

fn reach(bout: Bout) -> Vector {
  held(bout, 1).1.goal.position - held(bout, 0).1.goal.position
}

fn twist_of(bout: Bout) -> F64 {
  (held(bout, 0).1.goal.twist + held(bout, 1).1.goal.twist).to_degrees()
}

fn nudge(edit bout: Bout, offset: Vector = zero, twist: F64 = 0.0, roll: F64 = 0.0) {
  (color, clamp) = held(bout, 1)
  bout.play(:aim(color, Pose {
    position: clamp.goal.position + offset,
    twist: clamp.goal.twist + twist.to_radians(),
    roll: clamp.goal.roll + roll.to_radians(),
  }))
}

fn set_gap(edit bout: Bout, gap: F64) {
  nudge(edit bout, offset: reach(bout).normalize_or_zero() * (gap - reach(bout).length()))
}

fn set_height(edit bout: Bout, height: F64) { bout.play(:hoist(height - bout.tent.height())) }

// It goes a quarter turn at a time, so the coach has its say all the way round.
fn twist_toward(edit bout: Bout, degrees: F64) {
  nudge(edit bout, twist: (degrees - twist_of(bout)).clamp(-90.0, 90.0))
}

fn obey(edit bout: Bout, advice: Advice) {
  match advice {
    :first_clamp | :second_clamp | :burst | :burst_in_gust => {
      bout.play(:clamp(bout.tent.suggested_spot()))
    }
    :bring_closer => set_gap(edit bout, max(0.66, reach(bout).length() - 0.4))
    :ease_apart => set_gap(edit bout, reach(bout).length() + 0.06)
    :too_low => set_height(edit bout, 0.6)
    :wound_too_low => twist_toward(edit bout, 0.0)
    :keep_twisting | :too_much_twist => twist_toward(edit bout, 360.0)
    :fine_tune => {
      for cure in [Advice.not_level, :rolled, :keep_twisting] { obey(edit bout, cure) }
      set_gap(edit bout, 0.66)
    }
    :rolled => for (color, clamp) in [held(bout, 0), held(bout, 1)] {
      bout.play(:aim(color, Pose { ..clamp.goal, roll: 0.0 }))
    }
    :not_level => nudge(edit bout, offset: up * -reach(bout).y)
    :out_of_line => {
      sideways = up.cross(held(bout, 0).1.outward).normalize_or_zero()
      nudge(edit bout, offset: sideways * -reach(bout).dot(sideways))
    }
    :not_opposite => {
      bout.play(:release(held(bout, 1).0))
      wait(edit bout, 2.0)
    }
    :extras_block_fold | :extras_skew_coils => while bout.tent.clamps.on_wire.size > 2 {
      bout.play(:release(held(bout, 2).0))
    }
    :unsettled => {
      wait(edit bout, 1.0)
      if advice_for(bout) != :unsettled { return }
      release_all(edit bout)
      wait(edit bout, 3.0)
    }
    :stand_back | :winding | :unwinding | :slipping => {}
    :blown_let_it_pass | :blown_keep_still | :keep_still | :carry => {}
    :too_wide | :too_thick => panic("the tent is never carried to the bag")
  }
}

// Listens twice a second, until the tent is sent to the bag or half a minute is up. Returns what
// was said, without repeats.
fn follow(edit bout: Bout) -> List<Advice> {
  var heard = List<Advice>()
  for _ in 0..60 {
    advice = advice_for(bout)
    if heard.last() != advice { heard.push(advice) }
    if advice == :carry { break }
    obey(edit bout, advice)
    wait(edit bout, 0.5)
  }

  heard
}

// The two clamps have had time to lift the tent.
fn lifted() -> Bout {
  var bout = clamped_bout()
  wait(edit bout, 1.0)
  bout
}

fn squeeze(edit bout: Bout, gap: F64 = 0.66) {
  set_gap(edit bout, gap)
  wait(edit bout, 1.5)
}

fn wind_to(edit bout: Bout, degrees: F64) {
  turn = degrees - twist_of(bout)
  nudge(edit bout, twist: turn)
  wait(edit bout, 0.8 + turn.abs() / 170.0)
}

test "following the coach coils a tent that was twisted at any height" {
  set_time_limit(5m)
  var dice = random.new(each(0..8))
  var bout = lifted()
  squeeze(edit bout, gap: 0.55 + 0.3 * dice.float())
  set_height(edit bout, 0.25 + 0.35 * dice.float())
  wait(edit bout, 0.7)
  wind_to(edit bout, 400.0 * dice.float())
  heard = follow(edit bout)
  expect heard.has(:carry)
}

test "a tent that's lowered once it's well on its way to coils is only told to twist on" {
  set_time_limit(5m)
  var bout = lifted()
  (gap, degrees) = each((0.66, 170.0), (0.85, 250.0), (0.66, 330.0))
  squeeze(edit bout, gap: gap)
  wind_to(edit bout, degrees)
  set_height(edit bout, 0.25)
  wait(edit bout, 1.0)
  heard = follow(edit bout)
  expect heard.has(:carry) and not heard.has(:wound_too_low)
}

// The kept seeds below start from this, so the shared fold can't stand in for it.
fn wound_by_player() -> Bout {
  var bout = lifted()
  squeeze(edit bout)
  wind_to(edit bout, 360.0)
  bout
}

test "following the coach coils a tent again after a burst, whichever clamp stayed on" {
  set_time_limit(5m)
  var bout = wound_by_player()
  bout.play(:release(each(Color.red, Color.blue)))
  wait(edit bout, each(0.2, 1.0, 2.0, 5.0))
  heard = follow(edit bout)
  expect heard.has(:carry)
}

test "following the coach coils a tent that got extra clamps at any stage of the fold" {
  set_time_limit(5m)
  var bout = lifted()
  (gap, degrees) = each((1.8, 0.0), (0.66, 0.0), (0.66, 200.0))
  squeeze(edit bout, gap: gap)
  wind_to(edit bout, degrees)
  add_clamps(edit bout, each(1, 2))
  heard = follow(edit bout)
  expect heard.has(:carry) and bout.tent.bursts.count == 0
}

// One thing that a player might do to a tent, wisely or not.
fn meddle(edit bout: Bout, edit dice: random.Rng) {
  color = Color.all[dice.below(4)]
  match if bout.tent.is_loose() { dice.below(2) } else { dice.below(9) } {
    0 => bout.play(:clamp(bout.tent.suggested_spot()))
    1 => bout.play(:clamp(dice.below(48)))
    2 | 3 => bout.play(:release(color))
    4 => set_gap(edit bout, 0.5 + 0.5 * dice.float())
    5 => set_height(edit bout, 0.25 + 0.7 * dice.float())
    6 => nudge(edit bout, offset: vector(0.0, dice.float() - 0.5, dice.float() - 0.5) * 0.5)
    7 => nudge(edit bout, roll: (2.0 * dice.float() - 1.0).to_degrees())
    else => wind_to(edit bout, 450.0 * dice.float())
  }

  wait(edit bout, 1.0)
}

fn meddled_with(seed: Int) -> Bout {
  var dice = random.new(seed), bout = if seed % 3 == 0 { lifted() } else { wound_by_player() }
  if seed % 3 == 2 {
    for spot in [12, 36] { bout.play(:clamp(spot)) }
  }

  for _ in 0..4 { meddle(edit bout, edit dice) }
  bout
}

test "following the coach coils a tent that has been meddled with at random" {
  set_time_limit(10m)
  var bout = meddled_with(each(30..42))
  heard = follow(edit bout)
  expect heard.has(:carry)
}

test "a low tent whose clamps aren't opposite isn't wound and unwound for ever" {
  set_time_limit(5m)
  var bout = meddled_with(each(128, 317))
  heard = follow(edit bout)
  expect heard.has(:not_opposite) and heard.has(:carry)
}
