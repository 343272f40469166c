// What a patient friend would suggest next.
import ./bout { Bout }
import ./clamps { Color }
import ./recipe { Fold }
import ./shape { shape_of }
import ./warning { is_risky_to_carry }
import ./weather { blowing, gust_at, second }

// A tent is nearly small enough if neither reading is more than this many centimeters over.
const near_miss = 15

pub type Advice =
  // These come before anything about the fold.
  | stand_back
  | burst_in_gust
  | burst
  | slipping
  | too_wide
  | too_thick
  | first_clamp
  | second_clamp
  // The tent doesn't fit yet. These follow the stages of a fold.
  | extras_block_fold
  | bring_closer
  | too_low
  | wound_too_low
  | unwinding
  | keep_twisting
  | ease_apart
  | fine_tune
  | too_much_twist
  | winding
  | rolled
  | not_level
  | extras_skew_coils
  | not_opposite
  | out_of_line
  | unsettled
  // It doesn't fit, and a gust is to blame.
  | blown_let_it_pass
  | blown_keep_still
  // It fits.
  | keep_still
  | carry

pub table words_for(advice: Advice) -> Str {
  :stand_back        => "Stand back!"
  :burst_in_gust     => "It burst while a gust was blowing. Clamp it again at the white ring."
  :burst             => "It burst, with no gust blowing. Clamp it again at the white ring."
  :slipping          => "It's slipping! Ease off."
  :too_wide          => "The bag won't take it. It's too wide."
  :too_thick         => "The bag won't take it. It's too thick."
  :first_clamp       => "Tap the wire at the white ring to clamp it. Or pull it, and feel it spring."
  :second_clamp      => "Now clamp the far side, at the white ring."
  :extras_block_fold => "Release the extra clamps, and fold it with two that are opposite. Add more afterward."
  :bring_closer      => "Drag one clamp slowly toward the other."
  :too_low           => "It's too low to coil. Raise the tent to 60 cm before you twist."
  :wound_too_low     => "It's too low to coil. Untwist it, raise the tent to 60 cm, and wind it again."
  :unwinding         => "Give it a moment to unwind."
  :keep_twisting     => "Twist a clamp, with the slider or the wheel. A full turn makes coils."
  :ease_apart        => "The coils need some room. Ease the clamps a little apart."
  :fine_tune         => "Nearly! Try clamps about 66 cm apart and level, with 360° of twist and no roll."
  :too_much_twist    => "There's too much twist. Take some off, until the clamps' twists add up to 360°."
  :winding           => "Give it a moment to wind up."
  :rolled            => "A clamp is rolled, which skews the coils. Roll it back to 0°."
  :not_level         => "The clamps aren't level. Set them at the same height."
  :extras_skew_coils => "The extra clamps are holding it out of shape. Release them, and let it settle."
  :not_opposite      => "The clamps aren't opposite. Release one, and clamp the wire at the white ring."
  :out_of_line       => "The clamps are out of line. Move one sideways, until they face each other."
  :unsettled         => "This fold is off. If it won't settle, release all the clamps, let it open, and fold afresh."
  :blown_let_it_pass => "The gust is blowing the coils out of shape. Let it pass."
  :blown_keep_still  => "The gust is blowing the coils out of shape. Keep still until the gust has passed."
  :keep_still        => "It fits, but keep still until the gust has passed."
  :carry             => "It fits! Take it by the middle, and ease it over to the bag. Slowly…"
}

pub fn advice_for(bout: Bout) -> Advice {
  // The player is never sent to the bag with a tent that it would refuse.
  claim if result == :carry { bout.bag.accepts(bout.extent) }

  // Nor into a gust that carrying can't stand. And only a gust keeps a tent that fits waiting.
  claim if result == :carry { not is_risky_to_carry(bout) }
  claim if result == :keep_still {
    bout.bag.accepts(bout.extent) and bout.gust() is not none and is_risky_to_carry(bout)
  }

  claim if result == :fine_tune {
    bout.extent.width - bout.bag.width <= 15 and bout.extent.thickness - bout.bag.thickness <= 15
  }

  // More clamps than two stop the wire from buckling, so the player isn't asked to wind it in them.
  claim if result == :keep_twisting { bout.tent.clamps.on_wire.size == 2 }

  // A tent that fits can be held as low, and in as many clamps, as the wind calls for.
  claim if result is :too_low | :wound_too_low | :extras_block_fold | :extras_skew_coils
      | :unsettled {
    not bout.bag.accepts(bout.extent)
  }

  if bout.is_leaping { return :stand_back }
  if bout.tent.bursts.last == :in_gust { return :burst_in_gust }
  if bout.tent.bursts.last == :in_still_air { return :burst }
  if is_slipping(bout) { return :slipping }
  if bout.is_at_bag() and bout.extent.width > bout.bag.width { return :too_wide }
  if bout.is_at_bag() and bout.extent.thickness > bout.bag.thickness { return :too_thick }

  // The first two colors make the fold, in whatever order the clamps have come and gone.
  match Color.all.filter_map(color => bout.tent.clamps.on_wire.get(color)) {
    [] => :first_clamp
    [_] => :second_clamp
    [a, b, ..] if not bout.bag.accepts(bout.extent) => folding_advice(bout, Fold(bout.tent, a, b))
    else => if is_risky_to_carry(bout) { :keep_still } else { :carry }
  }
}

// The wind's wear takes up to 1.5 s to mend after a gust, and easing off is no cure for it.
fn is_slipping(bout: Bout) -> Bool {
  is_windworn =
    [0, 3 * second / 2].any(ago => blowing(gust_at(bout.weather, bout.clock - ago)) is not none)
  is_overloaded = bout.tent.clamps.on_wire.any((_, clamp) => clamp.load > 1.0)
  bout.tent.clamps.grip() < 0.9 and (is_overloaded or not is_windworn)
}

// The advice is about the first stage of the fold that isn't done. But a gust takes the blame if
// the fold has only to settle, since nothing can settle in it. It also takes the blame for coils
// that it flaps in and out of fitting, or the word to keep still would come and go too.
fn folding_advice(bout: Bout, fold: Fold) -> Advice {
  next_step = stage_advice(bout, fold)
  if bout.blowing_gust() is not none and (next_step is none or are_coils_only_too_thick(bout)) {
    return if is_risky_to_carry(bout) { :blown_keep_still } else { :blown_let_it_pass }
  }

  next_step else settling_advice(fold)
}

fn are_coils_only_too_thick(bout: Bout) -> Bool {
  bout.extent.width <= bout.bag.width and shape_of(bout.tent.wire, bout.extent) == :coils
}

// The stages are to clamp, squeeze, twist, tune and square up, and each needs those before it. This
// is none once they're all done, and the fold has only to settle.
fn stage_advice(bout: Bout, fold: Fold) -> Advice? {
  // Clamp. Extra clamps stop the wire from buckling, so they may only stay on an opposite pair
  // that's already wound.
  if fold.has_extra_clamps() and (fold.is_underwound() or not fold.is_opposite()) {
    return :extras_block_fold
  }

  // Squeeze. This is only to make slack, and the exact gap can wait until there are coils.
  if fold.is_too_taut_to_twist() { return :bring_closer }

  // Twist. A tent that's too low would tangle, so it's raised first.
  if fold.is_underwound() { return height_advice(fold) else twisting_advice(fold) }

  // Tune, and then square up. Only a fold that's tuned and fully wound is blamed on its height,
  // since the cure is to undo it. But no squaring up would free one that has snagged.
  tuning_advice(bout, fold) else height_advice(fold) else squaring_advice(fold)
}

fn height_advice(fold: Fold) -> Advice? {
  if not fold.is_too_low() { return none }
  if fold.is_untwisted() { :too_low } else { :wound_too_low }
}

// A tangle comes straight back unless the wire gets to unwind.
fn twisting_advice(fold: Fold) -> Advice {
  if fold.is_still_unwinding() { :unwinding } else { :keep_twisting }
}

// Too much twist outranks too small a gap. A near miss gets the whole recipe at once, since any
// small thing may be what's off. Nothing else can be judged until the wire has caught up.
fn tuning_advice(bout: Bout, fold: Fold) -> Advice? {
  if fold.is_overwound() {
    return if is_near_miss(bout) { :fine_tune } else { :too_much_twist }
  }

  if fold.is_too_close() { return :ease_apart }
  if fold.is_too_far_apart() and is_near_miss(bout) { return :fine_tune }
  if fold.is_still_winding() { :winding } else { none }
}

fn is_near_miss(bout: Bout) -> Bool {
  bout.extent.width <= bout.bag.width + near_miss
    and bout.extent.thickness <= bout.bag.thickness + near_miss
}

// A gap that's a little wide is closed last, since leveling the clamps shortens it too.
fn squaring_advice(fold: Fold) -> Advice? {
  if fold.is_rolled() { return :rolled }
  if fold.is_sloping() { return :not_level }
  if fold.is_too_far_apart() { :bring_closer } else { none }
}

// The sliders and the gap are right, so what's left is how the wire is held. Extra clamps are the
// least trouble to take off, and only opposite clamps can be in line. If it's none of these there's
// no telling what's off, but a fresh fold works whatever it is.
fn settling_advice(fold: Fold) -> Advice {
  if fold.has_extra_clamps() { return :extras_skew_coils }
  if not fold.is_opposite() { return :not_opposite }
  if fold.is_out_of_line() { :out_of_line } else { :unsettled }
}
