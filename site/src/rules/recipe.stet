// The recipe for three coils, and how the player's fold measures up to it. Lengths are in meters,
// and angles are in degrees.
import ./clamp { Clamp, Pose }
import ./hoop { segment_count }
import ./tent { Tent }
import ./vector { Vector, up }

// The recipe is two opposite clamps, 66 cm apart, level and in line, with 360° of twist and no
// roll. It's met within these limits.
const least_gap = 0.62
const most_gap = 0.7
const least_twist = 350.0
const most_twist = 385.0
const most_roll = 4.0
const most_rise = 0.08
const most_sidestep = 0.1

// Once the gap is down to this, there's slack enough to start twisting.
const twisting_gap = 0.9

// Less twist than this counts as none.
const slight_twist = 5.0

// Any lower than this, the ground may snag the wire as it starts to buckle.
const coiling_height = 0.5

// By this much twist the wire has buckled, one way or the other.
const buckled_twist = 150.0

// Wire that buckles against the ground leaves a loop half a meter out beyond one of the clamps.
// Anything further out than this is taken for such a loop.
const snag_reach = 0.3

// A clamp turns toward its goal at its own pace. These are how far behind it has to be for the
// player to be asked to wait.
const unwinding_lag = 30.0
const winding_lag_radians = 0.1

// A clamp faces level if a meter in that direction rises or falls by less than this.
const most_tilt = 0.1

// The two clamps that make a fold. The gap and the twist are those that they're aimed at.
pub type Fold { tent: read Tent, first: read Clamp, second: read Clamp, gap: F64, twist: F64 }

pub fn Fold.new(tent: Tent, first: Clamp, second: Clamp) -> Fold {
  gap = (second.goal.position - first.goal.position).length()
  Fold { tent, first, second, gap, twist: total_twist(first.goal, second.goal) }
}

// The clamps face each other, so twists of the same sign add up.
fn total_twist(first: Pose, second: Pose) -> F64 { (first.twist + second.twist).abs().to_degrees() }

fn Fold.span(self) -> Vector { @second.goal.position - @first.goal.position }

pub fn Fold.has_extra_clamps(self) -> Bool { @tent.clamps.on_wire.size > 2 }
pub fn Fold.is_opposite(self) -> Bool { (@first.spot - @second.spot).abs() == segment_count / 2 }

pub fn Fold.is_too_taut_to_twist(self) -> Bool { @gap > twisting_gap }
pub fn Fold.is_too_far_apart(self) -> Bool { @gap > most_gap }
pub fn Fold.is_too_close(self) -> Bool { @gap < least_gap }

pub fn Fold.is_untwisted(self) -> Bool { @twist < slight_twist }
pub fn Fold.is_underwound(self) -> Bool { @twist < least_twist }
pub fn Fold.is_overwound(self) -> Bool { @twist > most_twist }

pub fn Fold.is_still_unwinding(self) -> Bool {
  total_twist(@first.pose, @second.pose) > @twist + unwinding_lag
}

pub fn Fold.is_still_winding(self) -> Bool {
  [@first, @second].any(clamp => (clamp.goal.twist - clamp.pose.twist).abs() > winding_lag_radians)
}

// Height isn't to blame unless the clamps are opposite. Nor once the wire has buckled the right
// way, so a tent that was lowered for a gust can be wound on.
pub fn Fold.is_too_low(self) -> Bool {
  @is_opposite() and @tent.height() < coiling_height and (@twist < buckled_twist or @is_snagged())
}

fn Fold.is_snagged(self) -> Bool {
  between = @second.pose.position - @first.pose.position
  @tent.wire.hoop.joints.any(joint => {
    along = (joint - @first.pose.position).dot(between.normalize_or_zero())
    along < -snag_reach or along > between.length() + snag_reach
  })
}

pub fn Fold.is_rolled(self) -> Bool {
  [@first, @second].any(clamp => clamp.goal.roll.abs().to_degrees() > most_roll)
}

pub fn Fold.is_sloping(self) -> Bool { @span().y.abs() > most_rise }

// Clamps that took hold of a tilted hoop face up and down, and no move sideways will mend that.
pub fn Fold.is_out_of_line(self) -> Bool {
  is_facing_level = [@first, @second].all(clamp => clamp.outward.y.abs() < most_tilt)
  is_facing_level and @span().dot(up.cross(@first.outward)).abs() > most_sidestep
}
