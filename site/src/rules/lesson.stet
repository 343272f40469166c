// The lesson that Show me gives, which folds and packs the tent. It makes only the moves that a
// player can.
import ./bag
import ./bout { Bout, Move }
import ./clamp { Pose }
import ./vector { across, up, vector }
import ./wind { sheltered_height }

// Each part ends with the clamps this many meters apart, and one twisted by this many degrees.
pub table Part | seconds: F64 | gap: F64 | twist: F64 | caption: Str {
  anchor       | 1.4          | 1.8      | 0.0        | "Clamp one side of the hoop…"
  lift         | 1.6          | 1.8      | 0.0        | "…and then the other."
  lower        | 2.0          | 1.8      | 0.0        | "Lower the whole tent to 25 cm, out of the wind."
  squeeze      | 1.8          | 1.2      | 0.0        | "Bring them closer, for some slack."
  saddle       | 2.8          | 1.2      | 135.0      | "Twist one. It buckles into a saddle…"
  eight        | 2.8          | 1.2      | 260.0      | "…then into a figure eight…"
  coil         | 3.6          | 0.66     | 360.0      | "…and at a full turn, into three coils."
  brace        | 2.0          | 0.66     | 360.0      | "Hold the coils in four clamps, against the gusts."
  carry        | 9.0          | 0.66     | 360.0      | "Now ease it over. No sudden moves."
}

// In meters a second.
const carrying_speed = 0.7

// The moving takes this share of each part, which leaves a moment to look.
const moving_share = 0.7

pub type Lesson { pub readonly part: Part = :anchor, elapsed: F64 = 0.0, is_waiting: Bool = false }

pub fn Lesson.new() -> Lesson { Lesson {} }

pub fn Lesson.caption(self) -> Str {
  if @is_waiting { "A gust! Stand still until it has blown over." } else { @part.caption }
}

// Lets some time pass, and returns the move to make now. The bout has to have begun with the
// lesson.
pub fn Lesson.next_move(edit self, bout: Bout, seconds: F64) -> Move? {
  @is_waiting = bout.blowing_gust() is not none and bout.tent.is_wound_up()
  if @is_waiting { return none }

  @elapsed += seconds
  if @elapsed > @part.seconds and @next_part(bout) is some(following) {
    @part = following
    @elapsed = 0.0
  }

  clamp_count = bout.tent.clamps.on_wire.size
  match @part {
    :anchor if clamp_count < 1 => :clamp(bout.tent.suggested_spot())
    :lift if clamp_count < 2 => :clamp(bout.tent.suggested_spot())
    :brace if clamp_count < 4 => :clamp(bout.tent.suggested_spot())
    :anchor | :lift | :brace => none
    :lower => :hoist(sheltered_height - bout.tent.height())
    :carry => {
      heading = across(bag.position - bout.tent.wire.hoop.center(), up).normalize_or_zero()
      :carry(heading * (carrying_speed * seconds))
    }
    else => :aim(:blue, @pose_facing(try bout.tent.clamps.on_wire.get(:red)?.goal))
  }
}

// The calm calls for no defenses.
fn Lesson.next_part(self, bout: Bout) -> Part? {
  Part.all[Int(@part) + 1..].first_where(
    part => bout.weather != :calm or part is not :lower | :brace
  )
}

fn Lesson.pose_facing(self, anchor: Pose) -> Pose {
  before = Part.all[Int(@part) - 1]
  done = min(1.0, @elapsed / (moving_share * @part.seconds))
  gap = before.gap + (@part.gap - before.gap) * done
  twist = before.twist + (@part.twist - before.twist) * done
  Pose { position: anchor.position + vector(gap, 0.0, 0.0), twist: twist.to_radians() }
}
