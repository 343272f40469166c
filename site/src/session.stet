// The bout that's being fought.
import ./fanfare
import ./picture/bag_art { drop_end }
import ./picture/skin { Skin }
import ./rules/bag { Bag, position }
import ./rules/bout { Bout, Move }
import ./rules/clamp { Pose }
import ./rules/clamps { Color }
import ./rules/hoop { Hoop }
import ./rules/lesson { Lesson }
import ./rules/shape { shape_of }
import ./rules/vector { Vector, up, zero }
import ./rules/weather { Weather }
import ./rules/wire { step_seconds }

// A tent that's no wider than this, in centimeters, is a bundle. It's shown close up, and can be
// carried by its wire.
const bundle_width = 140

pub var bout = Bout(:hamper)
pub var skin = Skin(Hoop.open())
pub var seconds_packed = 0.0
var last_touched = Color.red

// A frame is seldom a whole number of steps. The difference is made up in the next one.
var steps_owed = 0.0

// The lesson plays until it's over, or the player makes a move.
pub var lesson: Lesson? = none
pub var had_help = false

pub var is_help_open = false

pub live shape = shape_of(@bout.tent.wire, @bout.extent)

pub live blowing = @bout.blowing_gust()

pub live colors_in_use = if @bout.is_packed {
  []
} else {
  Color.all.filter(color => @bout.tent.clamps.on_wire.has(color))
}

pub live clamp_count = @colors_in_use.size

pub live is_bundle = @clamp_count > 0 and @bout.extent.width <= bundle_width

pub live can_add_clamp =
  @clamp_count < Color.all.size and not @bout.is_packed and not @bout.is_leaping

// The clamp that the wheel, the keys and the sliders work on. If it slips off, no other takes its
// place, since the player may be in the middle of working it.
pub live selected = if @colors_in_use.has(@last_touched) { some(@last_touched) } else { none }

pub fn start(bag: Bag) { begin(Bout(bag, weather: @bout.weather)) }
pub fn start_in(weather: Weather) { begin(Bout(@bout.bag, weather: weather)) }

// A swap isn't a move, so it doesn't take over from the lesson.
pub fn choose_bag(bag: Bag) {
  if @bout.is_packed { start(bag) } else { @bout.swap_bag(bag) }
}

pub fn show_me() {
  start(@bout.bag)
  @lesson = Lesson()
  @had_help = true
}

pub fn unzip() {
  begin(@bout.unzipped())
  fanfare.mark(:burst, @bout.tent.wire.hoop.center())
}

fn begin(take fresh: Bout) {
  @bout = fresh
  @skin = Skin(@bout.tent.wire.hoop)
  @seconds_packed = 0.0
  @lesson = none
  @had_help = false
}

pub fn show_help(is_open: Bool) { @is_help_open = is_open }

pub fn select(color: Color) { @last_touched = color }

pub fn select_next() {
  first = @colors_in_use.first() else return
  select(@colors_in_use.first_where(color => Int(color) > Int(@last_touched)) else first)
}

pub fn play(move: Move) {
  @lesson = none
  apply(move)
}

fn apply(move: Move) {
  @bout.play(move)
  if move == :release(@last_touched) and @colors_in_use.last() is some(other) { select(other) }
  if move is :clamp(spot) and @bout.tent.clamps.holds(spot) {
    fanfare.click()
    for color, clamp in @bout.tent.clamps.on_wire {
      if clamp.spot == spot { select(color) }
    }
  }
}

pub fn add_clamp() { play(:clamp(@bout.tent.suggested_spot())) }

pub fn release_all() {
  for color in Color.all { play(:release(color)) }
}

pub fn nudge(color: Color, offset: Vector = zero, roll: F64 = 0.0, twist: F64 = 0.0) {
  goal = @bout.tent.clamps.on_wire.get(color)?.goal else return
  pose = Pose {
    position: goal.position + offset,
    roll: goal.roll + roll,
    twist: goal.twist + twist,
  }

  play(:aim(color, pose))
}

pub fn tick(seconds: F64) {
  // The help would hide a gust's warning, so a windy bout waits for it to close.
  if @is_help_open and @bout.weather != :calm { return }

  if @bout.is_packed { zip_up(seconds) } else { wrestle(seconds) }
  @skin.follow(@bout.tent.wire.hoop, seconds, blowing: @blowing)
  fanfare.tick(seconds)
  if @blowing is some(gust) { fanfare.howl(gust.fury()) }
}

fn wrestle(seconds: F64) {
  if lesson_move(seconds) is some(move) { apply(move) }
  @steps_owed += seconds / step_seconds
  steps = @steps_owed.round()
  @steps_owed -= steps

  bursts_before = @bout.tent.bursts.count
  slipped = @bout.advance(steps.to_int_clamped())
  if @bout.tent.bursts.count > bursts_before {
    fanfare.mark(:burst, @bout.tent.wire.hoop.center())
  } else if not slipped.is_empty() {
    fanfare.mark(:slip, @bout.tent.wire.hoop.center())
  }
}

fn lesson_move(seconds: F64) -> Move? {
  if edit @lesson is some(lesson) { lesson.next_move(@bout, seconds) } else { none }
}

fn zip_up(seconds: F64) {
  if @seconds_packed < drop_end <= @seconds_packed + seconds {
    fanfare.mark(:packed, position + up * @bout.bag.height())
  }

  @seconds_packed += seconds
}
