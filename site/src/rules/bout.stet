// One fight to get a tent into a bag.
import ./bag { Bag }
import ./clamp { Pose }
import ./clamps { Color, hold_the_same_points, slipped_only }
import ./hoop { Spot, is_clean_move, is_clean_trip }
import ./mark { Way }
import ./measure { Extent, is_inside, measure }
import ./packing
import ./tent { Tent }
import ./vector { Vector, across, up, zero }
import ./weather { Gust, Weather, blowing, gust_at }
import ./wire { step_seconds }

// A tent with fewer joules than this in it has opened.
const opened_threshold = 2.0

// What a player can do to the tent or a clamp. Swapping the bag touches neither, and isn't a move.
pub type Move =
  | move_mark(Way)
  | clamp(Spot)
  | aim(Color, Pose)
  | release(Color)
  | carry(offset: Vector)
  | hoist(meters: F64)
  | pull(Spot, Vector)
  | let_go

pub type Bout {
  pub readonly tent: Tent,
  pub readonly bag: Bag,
  pub readonly weather: Weather,
  pub readonly extent: Extent,
  pub readonly is_packed: Bool = false,
  // An unzipped tent can't be caught until it has opened, or it could go straight back in.
  pub readonly is_leaping: Bool = false,
  // The clock counts steps, and starts with the first clamp.
  pub readonly clock: Int = 0,
  // Part of the bout was fought for another bag.
  pub readonly was_swapped: Bool = false,
}
  claim @extent == measure(@tent.wire.hoop)
  // A packed tent's measurements fit the bag, and no part of its wire sticks out.
  claim if @is_packed {
    @extent.width <= @bag.width and @extent.thickness <= @bag.thickness
  }
  claim if @is_packed {
    is_inside(@tent.wire.hoop, Extent { width: @bag.width, thickness: @bag.thickness })
  }
  claim if @is_packed { packing.nothing_sticks_out(@tent.wire.hoop, @bag) }
  claim if @is_leaping { not @is_packed and @tent.clamps.on_wire.size == 0 }

pub fn Bout.new(chosen: Bag, weather: Weather = :calm) -> Bout {
  claim result.bag == chosen and result.weather == weather and result.clock == 0
  claim not result.was_swapped

  tent = Tent()
  Bout { extent: measure(tent.wire.hoop), tent, bag: chosen, weather }
}

pub fn Bout.seconds(self) -> F64 { F64(@clock) * step_seconds }

fn Bout.has_begun(self) -> Bool { @clock > 0 or @tent.clamps.on_wire.size > 0 }

// The gust that's blowing, or that has been announced.
pub fn Bout.gust(self) -> Gust? {
  claim if @is_packed or @clock == 0 { result is none }
  claim if not @is_packed { result == gust_at(@weather, @clock) }

  if @is_packed { none } else { gust_at(@weather, @clock) }
}

pub fn Bout.blowing_gust(self) -> Gust? { blowing(@gust()) }

pub fn Bout.play(edit self, move: Move) {
  // No move touches the wire itself. It only answers to forces, as time passes.
  claim identical(@tent.wire, old @tent.wire)
  claim @bag == old @bag and @weather == old @weather and @clock == old @clock
  claim @was_swapped == old @was_swapped
  claim if move is :release(color) and not @is_packed {
    clamps.released_only(color, old @tent.clamps, @tent.clamps)
  }

  // No other move frees a point, though the second clamp makes the first take a fresh hold.
  claim if move is :clamp(spot) and not @is_packed and not @is_leaping {
    clamps.added_only(spot, old @tent.clamps, @tent.clamps)
  }

  claim if move is not :release(_) and move is not :clamp(_) {
    hold_the_same_points(old @tent.clamps, @tent.clamps)
  }

  claim if @is_packed or old @is_packed { identical(self, old self) }
  claim if @is_leaping or old @is_leaping { identical(self, old self) }

  if @is_packed or @is_leaping { return }
  match move {
    :move_mark(way) => @tent.move_mark(way)
    :clamp(spot) => _ = @tent.clamp(spot)
    :aim(color, goal) => @tent.aim(color, goal)
    :release(color) => @tent.release(color)
    :carry(offset) => @tent.carry(@stopping_at_bag(offset))
    :hoist(meters) => @tent.hoist(meters)
    :pull(spot, goal) => @tent.pull(spot, goal)
    :let_go => @tent.let_go()
  }
}

// The new bag is offered the tent as time passes, just as the old one was.
pub fn Bout.swap_bag(edit self, chosen: Bag) {
  claim if old @is_packed { identical(self, old self) } else { @bag == chosen }
  claim identical(self, Bout { ..old self, bag: @bag, was_swapped: @was_swapped })
  claim @gust() == old @gust()

  spec has_begun = old @clock > 0 or (old @tent.clamps).on_wire.size > 0
  claim @was_swapped == (old @was_swapped or (has_begun and @bag != old @bag))

  if @is_packed or chosen == @bag { return }
  @bag = chosen
  if @has_begun() { @was_swapped = true }
}

// Returns the clamps that slipped off.
pub fn Bout.advance(edit self, steps: Int) -> List<Color> {
  claim is_clean_trip(old @tent.wire.hoop, @tent.wire.hoop, steps)
  claim slipped_only(result, old @tent.clamps, @tent.clamps)
  claim @bag == old @bag and @weather == old @weather and @was_swapped == old @was_swapped

  spec has_begun = old @clock > 0 or (old @tent.clamps).on_wire.size > 0
  claim @clock == old @clock + if has_begun and not old @is_packed { steps } else { 0 }
  claim before Tent.advance(_, count, given, from) {
    count == steps and from == old @clock and given == if has_begun { old @weather } else { :calm }
  }

  claim if old @is_packed { identical(self, old self) }
  claim if not old @is_packed {
    @is_packed
      == (@is_at_bag() and @extent.width <= @bag.width and @extent.thickness <= @bag.thickness)
  }

  claim @is_leaping == (old @is_leaping and @tent.wire.stored_energy() >= 2.0)

  if @is_packed { return [] }
  is_running = @has_begun()
  slipped = @tent.advance(steps, weather: if is_running { @weather } else { :calm }, clock: @clock)
  if is_running { @clock += steps }
  @is_leaping = @is_leaping and @tent.wire.stored_energy() >= opened_threshold
  @extent = measure(@tent.wire.hoop)
  @is_packed = @is_at_bag() and @bag.accepts(@extent)
  proof packing.measuring_is_enough(@tent.wire.hoop, @bag)
  prove if @is_packed { packing.nothing_sticks_out(@tent.wire.hoop, @bag) }
  slipped
}

// A new bout, which begins with this tent leaping out of its bag.
pub fn Bout.unzipped(self) -> Bout {
  claim is_clean_move(@tent.wire.hoop, result.tent.wire.hoop)
  claim result.is_leaping
  claim result.bag == @bag and result.weather == @weather and result.clock == 0
  claim not result.was_swapped

  tent = @tent.thrown_from(bag.position + up * (@bag.height() + 0.3))
  Bout { extent: measure(tent.wire.hoop), tent, bag: @bag, weather: @weather, is_leaping: true }
}

// Only a tent in two clamps or more can be offered. A loose one would leap straight out.
pub fn Bout.is_at_bag(self) -> Bool {
  not @tent.is_loose()
    and across(@tent.wire.hoop.center() - bag.position, up).length() <= @rim_distance() + 0.1
}

// How far apart the tent's center and the bag's are, when their rims are about touching.
fn Bout.rim_distance(self) -> F64 { @bag.radius() + min(F64(@extent.width) / 200.0, 0.6) }

// The tent can be carried up to the bag, but not through it.
fn Bout.stopping_at_bag(self, offset: Vector) -> Vector {
  var still_to_go = zero
  for _, clamp in @tent.clamps.on_wire { still_to_go = clamp.goal.position - clamp.pose.position }
  from_bag = across(@tent.wire.hoop.center() + still_to_go - bag.position, up)
  away = from_bag.normalize_or_zero()
  room = max(0.0, from_bag.length() - @rim_distance())
  offset + away * max(0.0, -offset.dot(away) - room)
}
