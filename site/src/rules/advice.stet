// What a patient friend would suggest next.
import ./bout { Bout }
import ./clamp { Clamp }
import ./clamps { Color }
import ./hoop { segment_count }
import ./shape { shape_of }
import ./vector { up }
import ./warning { is_risky_to_carry }
import ./weather { blowing, gust_at, second }

// Any lower than this, in meters, the ground may snag the wire as it starts to buckle.
const coiling_height = 0.5

pub type Advice =
  | stand_back
  | burst
  | burst_in_gust
  | first_clamp
  | second_clamp
  | two_clamps
  | bring_closer
  | too_low
  | wound_too_low
  | unwinding
  | keep_twisting
  | ease_apart
  | fine_tune
  | too_much_twist
  | winding
  | rolled
  | not_level
  | blown_open
  | blown_at_risk
  | extra_clamps
  | not_opposite
  | out_of_line
  | unsettled
  | keep_still
  | carry
  | slipping
  | too_wide
  | too_thick

pub table words_for(advice: Advice) -> Str {
  :stand_back     => "Stand back!"
  :burst          => "It burst, with no gust blowing. Clamp it again at the white ring."
  :burst_in_gust  => "It burst while a gust was blowing. Clamp it again at the white ring."
  :first_clamp    => "Tap the wire at the white ring to clamp it. Or pull it, and feel it spring."
  :second_clamp   => "Now clamp the far side, at the white ring."
  :two_clamps     => "Release the extra clamps, and fold it with two that are opposite. Add more afterward."
  :bring_closer   => "Drag one clamp slowly toward the other."
  :too_low        => "It's too low to coil. Raise the tent to 60 cm before you twist."
  :wound_too_low  => "It's too low to coil. Untwist it, raise the tent to 60 cm, and wind it again."
  :unwinding      => "Give it a moment to unwind."
  :keep_twisting  => "Twist a clamp, with the slider or the wheel. A full turn makes coils."
  :ease_apart     => "The coils need some room. Ease the clamps a little apart."
  :fine_tune      => "Nearly! Try clamps about 66 cm apart and level, with 360° of twist and no roll."
  :too_much_twist => "There's too much twist. Take some off, until the clamps' twists add up to 360°."
  :winding        => "Give it a moment to wind up."
  :rolled         => "A clamp is rolled, which skews the coils. Roll it back to 0°."
  :not_level      => "The clamps aren't level. Set them at the same height."
  :blown_open     => "The gust is blowing the coils out of shape. Let it pass."
  :blown_at_risk  => "The gust is blowing the coils out of shape. Keep still until the gust has passed."
  :extra_clamps   => "The extra clamps are holding it out of shape. Release them, and let it settle."
  :not_opposite   => "The clamps aren't opposite. Release one, and clamp the wire at the white ring."
  :out_of_line    => "The clamps are out of line. Move one sideways, until they face each other."
  :unsettled      => "This fold is off. If it won't settle, release all the clamps, let it open, and fold afresh."
  :keep_still     => "It fits, but keep still until the gust has passed."
  :carry          => "It fits! Take it by the middle, and ease it over to the bag. Slowly…"
  :slipping       => "It's slipping! Ease off."
  :too_wide       => "The bag won't take it. It's too wide."
  :too_thick      => "The bag won't take it. It's too thick."
}

pub fn advice_for(bout: Bout) -> Advice {
  // The player is never sent to the bag with a tent that it would refuse.
  claim if result == :carry { bout.bag.accepts(bout.extent) }

  // Nor into a gust that carrying can't stand. And only a gust keeps a tent that fits waiting.
  claim if result == :carry { not is_risky_to_carry(bout) }
  claim if result == :keep_still {
    bout.bag.accepts(bout.extent) and bout.gust() is not none and is_risky_to_carry(bout)
  }

  claim if result == :fine_tune {
    bout.extent.width - bout.bag.width <= 15 and bout.extent.thickness - bout.bag.thickness <= 15
  }

  // More clamps than two stop the wire from buckling, so the player isn't asked to wind it in them.
  claim if result == :keep_twisting { bout.tent.clamps.on_wire.size == 2 }

  // A tent that fits can be held as low, and in as many clamps, as the wind calls for.
  claim if result is :too_low | :wound_too_low | :two_clamps | :extra_clamps | :unsettled {
    not bout.bag.accepts(bout.extent)
  }

  if bout.is_leaping { return :stand_back }
  if bout.tent.last_burst == :in_gust { return :burst_in_gust }
  if bout.tent.last_burst == :in_still_air { return :burst }
  if is_slipping(bout) { return :slipping }
  if bout.is_at_bag() and bout.extent.width > bout.bag.width { return :too_wide }
  if bout.is_at_bag() and bout.extent.thickness > bout.bag.thickness { return :too_thick }

  // The first two colors make the fold, in whatever order the clamps have come and gone.
  match Color.all.filter_map(color => bout.tent.clamps.on_wire.get(color)) {
    [] => :first_clamp
    [_] => :second_clamp
    [a, b, ..] if not bout.bag.accepts(bout.extent) => folding_advice(bout, a, b)
    else => if is_risky_to_carry(bout) { :keep_still } else { :carry }
  }
}

// The wind's wear takes up to 1.5 s to mend after a gust, and easing off is no cure for it.
fn is_slipping(bout: Bout) -> Bool {
  is_windworn =
    [0, 3 * second / 2].any(ago => { blowing(gust_at(bout.weather, bout.clock - ago)) is not none })

  is_overloaded = bout.tent.clamps.on_wire.any((_, clamp) => clamp.load > 1.0)
  bout.tent.clamps.grip() < 0.9 and (is_overloaded or not is_windworn)
}

fn folding_advice(bout: Bout, a: Clamp, b: Clamp) -> Advice {
  // A gust flaps coils in and out of fitting, and the word to keep still mustn't come and go too.
  is_blowing = bout.blowing_gust() is not none
  is_narrow = bout.extent.width <= bout.bag.width
  if is_blowing and is_narrow and shape_of(bout.tent.wire, bout.extent) == :coils {
    return blown(bout)
  }

  between = b.goal.position - a.goal.position
  gap = between.length()

  // The clamps face each other, so twists of the same sign add up.
  twist = (a.goal.twist + b.goal.twist).abs().to_degrees()
  has_extras = bout.tent.clamps.on_wire.size > 2
  is_opposite = (a.spot - b.spot).abs() == segment_count / 2
  if has_extras and (twist < 350.0 or not is_opposite) { return :two_clamps }
  if gap > 0.9 { return :bring_closer }

  // Height isn't to blame unless the clamps are opposite. Nor once the wire has buckled the right
  // way, so a tent that was lowered for a gust can be wound on.
  is_grounded = is_opposite
    and bout.tent.height() < coiling_height
    and (twist < 150.0 or is_snagged(bout, a, b))
  if twist < 350.0 {
    if is_grounded {
      return if twist < 5.0 { :too_low } else { :wound_too_low }
    }

    // A tangle comes straight back unless the wire gets to unwind.
    is_unwinding = (a.pose.twist + b.pose.twist).abs().to_degrees() > twist + 30.0
    return if is_unwinding { :unwinding } else { :keep_twisting }
  }

  // The recipe is met from 62 to 70 cm, and from 350° to 385°.
  (is_too_far, is_overwound) = (gap > 0.7, twist > 385.0)
  if gap < 0.62 and not is_overwound { return :ease_apart }
  if (is_too_far or is_overwound) and is_near_miss(bout) { return :fine_tune }
  if is_overwound { return :too_much_twist }
  if [a, b].any(clamp => (clamp.goal.twist - clamp.pose.twist).abs() > 0.1) { return :winding }
  if is_grounded { return :wound_too_low }
  if [a, b].any(clamp => clamp.goal.roll.abs().to_degrees() > 4.0) { return :rolled }
  if between.y.abs() > 0.08 { return :not_level }
  if is_too_far { return :bring_closer }
  if is_blowing { return blown(bout) }
  if has_extras { return :extra_clamps }
  if not is_opposite { return :not_opposite }

  // Clamps that took hold of a tilted hoop face up and down, and no move sideways will mend that.
  is_square = [a, b].all(clamp => clamp.outward.y.abs() < 0.1)
  if is_square and between.dot(up.cross(a.outward)).abs() > 0.1 { return :out_of_line }

  // There's no telling what's off, but a fresh fold works whatever it is.
  :unsettled
}

fn blown(bout: Bout) -> Advice {
  if is_risky_to_carry(bout) { :blown_at_risk } else { :blown_open }
}

// Wire that buckles against the ground leaves a loop half a meter out beyond one of the clamps.
fn is_snagged(bout: Bout, a: Clamp, b: Clamp) -> Bool {
  between = b.pose.position - a.pose.position
  bout.tent.wire.hoop.joints.any(joint => {
    along = (joint - a.pose.position).dot(between.normalize_or_zero())
    along < -0.3 or along > between.length() + 0.3
  })
}

fn is_near_miss(bout: Bout) -> Bool {
  bout.extent.width <= bout.bag.width + 15 and bout.extent.thickness <= bout.bag.thickness + 15
}
