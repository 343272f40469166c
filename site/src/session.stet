// The bout that's being fought.
import ./rules/bout { Bout }
import ./rules/wire { step_seconds }

pub var bout = Bout(:hamper)

pub fn tick(seconds: F64) {
  _ = @bout.advance((seconds / step_seconds).round().to_int_clamped())
}
