// How tightly the tent is wound, going by the joules that its wire has stored.
import ./clamps { Clamps }

// A tent that's let go with more than this in it bursts, and doesn't just flop.
const bursting_energy = 20.0

// Three coils hold this much.
const coiled_energy = 57.0

pub fn is_strained(energy: F64) -> Bool { energy > bursting_energy }

// It's 0 for a tent that's only just wound up, and 1 for three coils.
pub fn tightness_at(energy: F64) -> F64 {
  (energy - bursting_energy) / (coiled_energy - bursting_energy)
}

// What the clamps have hold of. A loose tent isn't wound up, however strained it still is.
pub type Hold = loose | slack | wound_up

pub fn hold_of(clamps: Clamps, energy: F64) -> Hold {
  if clamps.are_too_few() { :loose } else if is_strained(energy) { :wound_up } else { :slack }
}
