// The bout that's being fought.
import ./picture/skin { Skin }
import ./rules/bout { Bout }
import ./rules/hoop { Hoop }
import ./rules/wire { step_seconds }

pub var bout = Bout(:hamper)
pub var skin = Skin(Hoop.open())

pub fn tick(seconds: F64) {
  _ = @bout.advance((seconds / step_seconds).round().to_int_clamped())
  @skin.follow(@bout.tent.wire.hoop, seconds)
}
