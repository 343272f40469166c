// What the coach says about a gust.
import ./bout { Bout }
import ./tent { Tent }
import ./weather { Gust }
import ./wind { Defense, Stance, stance_of }

// The tent is at risk if a gust would leave it with less grip than this.
const safe_grip = 0.2

// The coach reckons on a player carrying the tent at this many meters a second.
const carrying_speed = 1.0

// A defense that's lacking by less than this counts as in use.
const slight_lack = 0.1

// There's a defense only if the tent is at risk.
pub data Warning { is_blowing: Bool, defense: Defense? }

pub table words_of(defense: Defense) -> Str {
  :stand_still => "Stand still."
  :hold_low    => "Lower the whole tent to 25 cm."
  :four_clamps => "Hold it in four clamps."
}

pub fn Warning.words(self) -> Text {
  news = if @is_blowing { "A gust is blowing!" } else { "A gust is coming!" }
  if @defense is some(defense) { "{news} {words_of(defense)}" } else { news }
}

pub fn warning_for(bout: Bout) -> Warning? {
  claim (result is none) == (bout.gust() is none)
  claim if result?.defense == :four_clamps { bout.tent.clamps.on_wire.size != 4 }

  gust = try bout.gust()
  Warning { is_blowing: gust.is_blowing(), defense: defense_for(bout.tent, gust) }
}

fn defense_for(tent: Tent, gust: Gust) -> Defense? {
  claim if result == :four_clamps { tent.clamps.on_wire.size != 4 }

  stance = aimed_stance(tent)
  if not is_at_risk(tent, gust, stance) { return none }
  Defense.all.first_where(defense => stance.lack_of(defense) > slight_lack)
}

pub fn is_risky_to_carry(bout: Bout) -> Bool {
  gust = bout.gust() else return false
  is_at_risk(bout.tent, gust, Stance { ..aimed_stance(bout.tent), speed: carrying_speed })
}

// A tent that's on its way down is as good as lowered.
fn aimed_stance(tent: Tent) -> Stance { Stance { ..stance_of(tent.clamps), height: tent.height() } }

fn is_at_risk(tent: Tent, gust: Gust, stance: Stance) -> Bool {
  if not tent.is_wound_up() { return false }
  loss = wind.wear_rate(gust.weather, tent.tightness(), stance) * gust.force_to_come()
  tent.clamps.grip() - loss < safe_grip
}
