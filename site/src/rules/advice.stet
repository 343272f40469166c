// What a patient friend would suggest next.
import ./bout { Bout }
import ./clamp { Clamp }

pub type Advice =
  | stand_back
  | first_clamp
  | second_clamp
  | bring_closer
  | keep_twisting
  | ease_apart
  | fine_tune
  | carry
  | slipping
  | too_wide
  | too_thick

pub table words_for(advice: Advice) -> Str {
  :stand_back    => "Stand back!"
  :first_clamp   => "Tap the wire at the white ring to clamp it. Or pull it, and feel it spring."
  :second_clamp  => "Now clamp the far side, at the white ring."
  :bring_closer  => "Drag one clamp slowly toward the other."
  :keep_twisting => "Twist a clamp, with the slider or the wheel. A full turn makes coils."
  :ease_apart    => "The coils need some room. Ease the clamps a little apart."
  :fine_tune     => "Nearly! Try clamps about 66 cm apart and level, with 360° of twist and no roll."
  :carry         => "It fits! Take it by the middle, and ease it over to the bag. Slowly…"
  :slipping      => "It's slipping! Ease off."
  :too_wide      => "The bag won't take it. It's too wide."
  :too_thick     => "The bag won't take it. It's too thick."
}

pub fn advice_for(bout: Bout) -> Advice {
  // The player is never sent to the bag with a tent that it would refuse.
  claim if result == :carry { bout.bag.accepts(bout.extent) }

  if bout.is_leaping { return :stand_back }
  if bout.tent.clamps.grip() < 0.9 { return :slipping }
  if bout.is_at_bag() and bout.extent.width > bout.bag.width { return :too_wide }
  if bout.is_at_bag() and bout.extent.thickness > bout.bag.thickness { return :too_thick }
  match bout.tent.clamps.on_wire.values() {
    [] => :first_clamp
    [_] => :second_clamp
    [a, b, ..] => if bout.bag.accepts(bout.extent) { :carry } else { folding_advice(a, b) }
  }
}

fn folding_advice(a: Clamp, b: Clamp) -> Advice {
  gap = (a.goal.position - b.goal.position).length()

  // The clamps face each other, so twists of the same sign add up.
  twist = (a.goal.twist + b.goal.twist).abs().to_degrees()
  if gap > 0.9 { return :bring_closer }
  if twist < 350.0 { return :keep_twisting }
  if gap < 0.62 { :ease_apart } else { :fine_tune }
}
