import ./helpers { folded_tent }
import ./measure { measure }
import ./tent { Tent }

fn name_of(tent: Tent) -> Shape { shape_of(tent.wire, measure(tent.wire.hoop)) }

expect name_of(folded_tent(gap: 1.8, twist: 0.0)) == :ring
expect name_of(folded_tent(gap: 0.9, twist: 0.0)) == :bent
expect name_of(folded_tent(gap: 0.9, twist: 90.0)) == :saddle
expect name_of(folded_tent(gap: 1.3, twist: 0.0, roll: 270.0)) == :saddle
expect name_of(folded_tent(gap: 1.2, twist: 240.0)) == :eight
expect name_of(folded_tent(gap: 0.66, twist: 360.0)) == :coils
expect name_of(folded_tent(gap: 0.66, twist: -360.0)) == :coils
expect name_of(folded_tent(gap: 1.8, twist: 0.0, roll: 450.0)) == :tangle
