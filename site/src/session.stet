// The bout that's being fought.
import ./picture/skin { Skin }
import ./rules/bag { Bag }
import ./rules/bout { Bout, Move }
import ./rules/clamp { Pose }
import ./rules/clamps { Color }
import ./rules/hoop { Hoop }
import ./rules/vector { Vector, zero }
import ./rules/wire { step_seconds }

pub var bout = Bout(:hamper)
pub var skin = Skin(Hoop.open())
pub var seconds_packed = 0.0
var last_touched = Color.red

pub live colors_in_use = if @bout.is_packed {
  []
} else {
  Color.all.filter(color => @bout.tent.clamps.on_wire.has(color))
}

pub live clamp_count = @colors_in_use.size
pub live can_add_clamp = @clamp_count < Color.all.size and not @bout.is_packed

// The clamp that the wheel, the keys and the sliders work on.
pub live selected = if @colors_in_use.has(@last_touched) {
  some(@last_touched)
} else {
  @colors_in_use.last()
}

pub fn start(bag: Bag) { begin(Bout(bag)) }
pub fn unzip() { begin(@bout.unzipped()) }

fn begin(take fresh: Bout) {
  @bout = fresh
  @skin = Skin(@bout.tent.wire.hoop)
  @seconds_packed = 0.0
}

pub fn select(color: Color) { @last_touched = color }

pub fn play(move: Move) {
  @bout.play(move)
  if move is :clamp(spot) {
    for color, clamp in @bout.tent.clamps.on_wire {
      if clamp.spot == spot { select(color) }
    }
  }
}

pub fn add_clamp() { play(:clamp(@bout.tent.suggested_spot())) }

pub fn release_all() {
  for color in Color.all { play(:release(color)) }
}

pub fn nudge(color: Color, offset: Vector = zero, roll: F64 = 0.0, twist: F64 = 0.0) {
  goal = @bout.tent.clamps.on_wire.get(color)?.goal else return
  pose = Pose {
    position: goal.position + offset,
    roll: goal.roll + roll,
    twist: goal.twist + twist,
  }

  play(:aim(color, pose))
}

pub fn tick(seconds: F64) {
  _ = @bout.advance((seconds / step_seconds).round().to_int_clamped())
  if @bout.is_packed { @seconds_packed += seconds }
  @skin.follow(@bout.tent.wire.hoop, seconds)
}
