// The push that opens a loose tent, and brings it back to its pitch.
import ./hoop { open_radius, segment_count }
import ./vector { Vector, across, limited, up }
import ./wire { Push, Wire }

// A loose tent that's still strained after this many seconds is pushed open harder and harder.
const patience = 0.3

// Coils can rest on each other just so, and stay shut. So once they're let go, the bunched skin
// pushes apart points that are some way round from each other. And the pitch is a shallow dish,
// which a tent that has leapt away slides back into.
pub fn pushes(wire: Wire, seconds_stuck: F64) -> List<Push> {
  strength = (1.0 + 60.0 * (seconds_stuck - patience)).clamp(1.0, 30.0)
  reach = puff_reach(seconds_stuck.to_int_clamped() % 3)
  stray = across(wire.hoop.center(), up)
  homeward = limited(limited(stray, 0.1) - stray, 0.5) * 0.2
  List.filled_by(segment_count, spot => {
    here = wire.hoop.point(spot)
    ahead = wire.hoop.point((spot + reach) % segment_count)
    behind = wire.hoop.point((spot + segment_count - reach) % segment_count)
    Push { spot, force: (puff(here - ahead) + puff(here - behind)) * strength + homeward }
  })
}

// How many segments apart those points are. Any one steady push holds some tangle shut, so a stuck
// tent gets different ones in turn.
table puff_reach(second: Int) -> Int {
  0    => segment_count / 4
  1    => segment_count / 3
  else => segment_count / 2
}

fn puff(gap: Vector) -> Vector {
  gap.normalize_or_zero() * max(0.0, open_radius - gap.length())
}
