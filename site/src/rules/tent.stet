// The wire, together with everything that holds it.
import math { tau }

import ./bursts { Bursts }
import ./clamp { Pose }
import ./clamps { Clamps, Color, hold_the_same_points, slipped_only }
import ./hand { Hand }
import ./hoop { Spot, is_clean_move, is_clean_trip }
import ./mark { Mark, Way }
import ./reach { within_reach, working_height }
import ./strain { hold_of, is_strained, tightness_at }
import ./unfurling
import ./vector { Vector, across, up }
import ./weather { Gust, Weather, gust_at }
import ./wind { Buffeting, sheltered_height }
import ./wire { Wire, step_seconds }

// A clamp rolls or twists this far each way, in radians.
pub const most_turn = 1.25 * tau

pub type Tent {
  pub readonly wire: Wire,
  pub readonly clamps: Clamps,
  pub readonly hand: Hand?,
  mark: Mark = Mark(),
  // How long it has stayed strained, though it's free to open.
  seconds_stuck: F64 = 0.0,
  pub readonly bursts: Bursts = Bursts(),
}

pub fn Tent.new() -> Tent { Tent { wire: Wire.open(), clamps: Clamps(), hand: none } }

// The same wire, thrown toward the pitch with nothing holding it.
pub fn Tent.thrown_from(self, center: Vector) -> Tent {
  claim is_clean_move(@wire.hoop, result.wire.hoop)

  var wire = @wire
  wire.throw(center - wire.hoop.center(), up - across(center, up) * 1.6)
  Tent { wire, clamps: Clamps(), hand: none }
}

pub fn Tent.clamp(edit self, spot: Spot) -> Color? {
  claim clamps.added_only(spot, old @clamps, @clamps)

  // A clamp that goes on during a hoist goes along with the others.
  hoist_left = @clamps.on_wire.values().first()?.hoist_left else 0.0
  color = try @clamps.attach(@wire, spot)
  @clamps.hoist(color, hoist_left)
  @mark = Mark()
  @bursts.forget_last()
  if @clamps.on_wire.size == 2 { @begin_fold() }
  color
}

// A fold begins with the second clamp. The first may still be turned from the last fold, so both
// take a fresh hold, from which their turns are counted. Then they lift the tent off the ground.
fn Tent.begin_fold(edit self) {
  claim hold_the_same_points(old @clamps, @clamps)

  for color in Color.all {
    @clamps.take_fresh_hold(color, @wire)
    position = @clamps.on_wire.get(color)?.goal.position else continue
    @aim(color, Pose { position: position + up * max(0.0, working_height - position.y) })
  }
}

pub fn Tent.suggested_spot(self) -> Spot { @mark.spot(@wire.hoop, @clamps) }

// Only the first two clamps have their places marked unasked, since two are enough to fold it.
pub fn Tent.marked_spot(self) -> Spot? {
  if @is_loose() { @suggested_spot() } else { @mark.chosen }
}

pub fn Tent.move_mark(edit self, way: Way) { @mark.move(way, @wire.hoop, @clamps) }

pub fn Tent.release(edit self, color: Color) {
  claim clamps.released_only(color, old @clamps, @clamps)
  claim identical(@wire, old @wire) and identical(@hand, old @hand)

  @clamps.release(color)
}

pub fn Tent.aim(edit self, color: Color, goal: Pose) {
  held = copy @clamps.on_wire.get(color)?.goal.position else return
  @clamps.aim(color, Pose {
    position: within_reach(goal.position, from: held),
    roll: goal.roll.clamp(-most_turn, most_turn),
    twist: goal.twist.clamp(-most_turn, most_turn),
  })
}

// Moves all the clamps together. If one has to stop short, they all do, to keep the fold's shape.
pub fn Tent.carry(edit self, offset: Vector) {
  claim hold_the_same_points(old @clamps, @clamps)

  share = [1.0, 0.5, 0.25, 0.125].first_where(share => @has_room_for(offset * share)) else return
  for color in Color.all {
    goal = @clamps.on_wire.get(color)?.goal else continue
    @aim(color, Pose { ..goal, position: goal.position + offset * share })
  }
}

fn Tent.has_room_for(self, offset: Vector) -> Bool {
  @clamps.on_wire.all((_, clamp) => {
    wanted = clamp.goal.position + offset
    (within_reach(wanted, from: clamp.goal.position) - wanted).length() < 1e-9
  })
}

// The average height that the clamps are aimed at.
pub fn Tent.height(self) -> F64 {
  heights = @clamps.on_wire.values().map(clamp => clamp.goal.position.y)
  heights.sum(height => height / F64(heights.size))
}

// Raises or lowers all the clamps together, gently enough to keep the fold.
pub fn Tent.hoist(edit self, meters: F64) {
  claim hold_the_same_points(old @clamps, @clamps)

  var rise = max(meters, min(0.0, sheltered_height - @height()))
  for _, clamp in @clamps.on_wire {
    from = clamp.goal.position
    rise = within_reach(from + up * rise, from: from).y - from.y
  }

  for color in Color.all { @clamps.hoist(color, rise) }
}

pub fn Tent.pull(edit self, spot: Spot, goal: Vector) {
  @hand = Hand { spot, goal: within_reach(goal) }
}

pub fn Tent.let_go(edit self) { @hand = none }

pub fn Tent.is_loose(self) -> Bool { @clamps.are_too_few() }
pub fn Tent.is_wound_up(self) -> Bool { hold_of(@clamps, @wire.stored_energy()) == :wound_up }
pub fn Tent.tightness(self) -> F64 { tightness_at(@wire.stored_energy()) }

// Returns the clamps that slipped off. The clock is the bout's, before the first of these steps.
pub fn Tent.advance(
  edit self,
  steps: Int,
  weather: Weather = :calm,
  clock: Int = 0,
) -> List<Color> {
  claim is_clean_trip(old @wire.hoop, @wire.hoop, steps)
  claim slipped_only(result, old @clamps, @clamps)
  claim @clamps.on_wire.size <= old @clamps.on_wire.size

  // Each step gets the gust of its own moment, however the steps are shared out among frames.
  claim Tent.step.calls.size == max(0, steps)
  claim before Tent.step(_, given) { given == gust_at(weather, clock + Tent.step.calls.size) }

  var slipped = List<Color>()
  for done in 0..steps {
    invariant is_clean_trip(old @wire.hoop, @wire.hoop, done)
    invariant Tent.step.calls.size == done

    if @step(gust_at(weather, clock + done)) is some(color) { slipped.push(color) }
  }

  slipped
}

// Returns the clamp that slipped off, if one did.
fn Tent.step(edit self, gust: Gust?) -> Color? {
  claim is_clean_move(old @wire.hoop, @wire.hoop)
  claim slipped_only(if result is some(color) { [color] } else { [] }, old @clamps, @clamps)

  // Each clamp's push reaches the wire.
  claim Wire.step called
  claim before Wire.step(_, given) {
    every color: Color { clamps.is_pushed((old @clamps).spot_of(color), given) }
  }

  claim before wind.buffeting(given, blown) { given == gust and identical(blown, old @wire) }

  // The energy is slow to add up, so the whole step goes by what it was at the start.
  energy = @wire.stored_energy()
  is_free = @hand is none and @is_loose()
  is_stuck = is_free and is_strained(energy)
  @seconds_stuck = if is_stuck { @seconds_stuck + step_seconds } else { 0.0 }

  Buffeting { wear, shoves } = wind.buffeting(gust, @wire, @clamps, energy)
  var pushes = @clamps.step(@wire, energy, wear)
  if @hand is some(hand) { pushes.push(hand.push(@wire)) }
  if is_free { pushes += unfurling.pushes(@wire, @seconds_stuck) }
  pushes += shoves
  @wire.step(pushes)
  slipped = @clamps.drop_slipped()
  @bursts.watch(hold_of(@clamps, energy), gust)
  slipped
}
