// The check that keeps two moving pieces of wire from meeting, and the proof that it's enough.
//
// It looks for a flat wall that has one piece on each side of it, both before and after a step.
// Their ends travel in straight lines, so the wall can slide along between them all the way.
import ./segment { Segment, closest_shares }
import ./vector { Vector, between, is_within }

const wall_thickness = 0.01

// Rounding grows with the size of a number, so the proof needs a limit on the coordinates.
pub const world_limit = 100.0

pub type Share = F64 where 0.0 <= it <= 1.0

// A segment's move during one step.
pub data Sweep { before: Segment, after: Segment }

pub fn Sweep.at(self, time: Share) -> Segment {
  Segment {
    start: between(@before.start, @after.start, time),
    end: between(@before.end, @after.end, time),
  }
}

// At no moment of the step is any point of one within 2 mm of any point of the other.
pub spec fn never_meet(a: Sweep, b: Sweep) -> Bool {
  opaque

  every time: Share {
    every along_a: Share {
      every along_b: Share { are_apart(a.at(time).at(along_a), b.at(time).at(along_b)) }
    }
  }
}

// The same, and it would go on holding if both stopped where the step leaves them.
pub spec fn stay_apart(a: Sweep, b: Sweep) -> Bool {
  never_meet(a, b) and never_meet(a.stopped(), b.stopped())
}

spec fn Sweep.stopped(self) -> Sweep { Sweep { before: @after, after: @after } }

spec fn are_apart(a: Vector, b: Vector) -> Bool { not is_within(b - a, 0.002) }

// `b` starts where `a` ends. To pass through each other they'd have to fold flat, which would lay
// the far end of one on the other. At no moment of the step is either within 1 mm of that.
pub spec fn never_fold_flat(a: Sweep, b: Sweep) -> Bool {
  opaque

  every time: Share {
    is_off(a.at(time).start, b.at(time)) and is_off(b.at(time).end, a.at(time))
  }
}

spec fn is_off(point: Vector, piece: Segment) -> Bool {
  every along: Share { not is_within(piece.at(along) - point, 0.001) }
}

spec fn ends_are_within(piece: Segment, limit: F64) -> Bool {
  is_within(piece.start, limit) and is_within(piece.end, limit)
}

spec fn is_in_world(sweep: Sweep) -> Bool {
  ends_are_within(sweep.before, world_limit) and ends_are_within(sweep.after, world_limit)
}

pub fn has_wall_between(a: Sweep, b: Sweep) -> Bool {
  claim if result and is_in_world(a) and is_in_world(b) { stay_apart(a, b) }

  // The first guess is cheap, and serves unless the two are close.
  wall_fits(a, b, b.after.start - a.after.start) or wall_fits(a, b, shortest_way(a.after, b.after))
}

fn shortest_way(from: Segment, to: Segment) -> Vector {
  (along_from, along_to) = closest_shares(from, to)
  to.at(along_to) - from.at(along_from)
}

fn wall_fits(a: Sweep, b: Sweep, direction: Vector) -> Bool {
  claim if result and is_in_world(a) and is_in_world(b) { stay_apart(a, b) }

  facing = direction * (1.0 / direction.length())
  proof walled_sweeps_never_meet(a, b, facing)
  proof walled_sweeps_never_meet(a.stopped(), b.stopped(), facing)
  is_wall(a, b, facing)
}

fn is_wall(a: Sweep, b: Sweep, facing: Vector) -> Bool {
  is_within(facing, 1.01)
    and is_beyond(a.before, b.before, facing, wall_thickness)
    and is_beyond(a.after, b.after, facing, wall_thickness)
}

// Whether both ends of `b` are further in the given direction than both ends of `a`, by the gap.
fn is_beyond(a: Segment, b: Segment, facing: Vector, gap: F64) -> Bool {
  leads(b.start, a.start, facing, gap)
    and leads(b.start, a.end, facing, gap)
    and leads(b.end, a.start, facing, gap)
    and leads(b.end, a.end, facing, gap)
}

fn leads(ahead: Vector, behind: Vector, facing: Vector, gap: F64) -> Bool {
  facing.dot(ahead) >= facing.dot(behind) + gap
}

proof fn walled_sweeps_never_meet(a: Sweep, b: Sweep, facing: Vector) {
  claim if is_wall(a, b, facing) and is_in_world(a) and is_in_world(b) { never_meet(a, b) }

  if not (is_wall(a, b, facing) and is_in_world(a) and is_in_world(b)) { return }
  prove every time: Share {
    every along_a: Share {
      every along_b: Share { are_apart(a.at(time).at(along_a), b.at(time).at(along_b)) }
    }
  } by {
    wall_lasts(a, b, facing, time)
    wall_parts_points(a.at(time), b.at(time), facing, along_a, along_b)
  }
}

spec fn is_joined(a: Sweep, b: Sweep) -> Bool {
  identical(a.before.end, b.before.start) and identical(a.after.end, b.after.start)
}

// Four segments in a row. The far ends of the middle two also belong to the outer two.
pub proof fn outer_segments_stop_folding(first: Sweep, a: Sweep, b: Sweep, last: Sweep) {
  require is_in_world(first), is_in_world(a), is_in_world(b), is_in_world(last)
  require is_joined(first, a), is_joined(b, last)
  require never_meet(first, b) or never_meet(b, first), never_meet(last, a) or never_meet(a, last)
  claim never_fold_flat(a, b)

  prove every time: Share {
    is_off(a.at(time).start, b.at(time)) and is_off(b.at(time).end, a.at(time))
  } by {
    ends_stay_off(first, b, time)
    ends_stay_off(last, a, time)
  }
}

proof fn ends_stay_off(a: Sweep, b: Sweep, time: Share) {
  require is_in_world(a), is_in_world(b), never_meet(a, b) or never_meet(b, a)
  claim is_off(a.at(time).start, b.at(time)) and is_off(a.at(time).end, b.at(time))

  stays_near_world(a, time)
  stays_near_world(b, time)
  prove every along: Share {
    not is_within(b.at(time).at(along) - a.at(time).start, 0.001)
      and not is_within(b.at(time).at(along) - a.at(time).end, 0.001)
  } by {
    points_are_apart(a, b, time, 0.0, along)
    points_are_apart(a, b, time, 1.0, along)
    ends_are_points(a.at(time), b.at(time), along)
  }
}

proof fn points_are_apart(a: Sweep, b: Sweep, time: Share, along_a: Share, along_b: Share) {
  spec on_a = a.at(time).at(along_a)
  spec on_b = b.at(time).at(along_b)
  claim if never_meet(a, b) { are_apart(on_a, on_b) }
  claim if never_meet(b, a) { are_apart(on_b, on_a) }
}

proof fn stays_near_world(sweep: Sweep, time: Share) {
  require is_in_world(sweep)
  claim ends_are_within(sweep.at(time), 400.0)
}

// Rounding may leave `a.at(1.0)` a hair from `a.end`.
proof fn ends_are_points(a: Segment, b: Segment, along: Share) {
  require ends_are_within(a, 400.0), ends_are_within(b, 400.0)
  require are_apart(a.at(0.0), b.at(along)) or are_apart(b.at(along), a.at(0.0))
  require are_apart(a.at(1.0), b.at(along)) or are_apart(b.at(along), a.at(1.0))
  claim not is_within(b.at(along) - a.start, 0.001) and not is_within(b.at(along) - a.end, 0.001)

  prove is_within(b.at(along), 2000.0)

  nearly_as_far(a.at(0.0), a.start, b.at(along))
  nearly_as_far(a.at(1.0), a.end, b.at(along))
}

proof fn nearly_as_far(point: Vector, twin: Vector, other: Vector) {
  require is_within(point, 2000.0), is_within(twin, 2000.0), is_within(other, 2000.0)
  require is_within(twin - point, 1e-6), are_apart(point, other) or are_apart(other, point)
  claim not is_within(other - twin, 0.001)
}

// The wall is there at every moment of the step. Each lemma gives up a little of it to rounding.
proof fn wall_lasts(a: Sweep, b: Sweep, facing: Vector, time: Share) {
  require is_wall(a, b, facing), is_in_world(a), is_in_world(b)
  claim ends_are_within(a.at(time), 400.0) and ends_are_within(b.at(time), 400.0)
  claim is_beyond(a.at(time), b.at(time), facing, 0.008)

  lead_lasts(a.before.start, a.after.start, b.before.start, b.after.start, facing, time)
  lead_lasts(a.before.start, a.after.start, b.before.end, b.after.end, facing, time)
  lead_lasts(a.before.end, a.after.end, b.before.start, b.after.start, facing, time)
  lead_lasts(a.before.end, a.after.end, b.before.end, b.after.end, facing, time)
}

// A point that starts and finishes ahead of another is ahead all the way.
proof fn lead_lasts(a0: Vector, a1: Vector, b0: Vector, b1: Vector, facing: Vector, time: Share) {
  require is_within(a0, world_limit), is_within(a1, world_limit)
  require is_within(b0, world_limit), is_within(b1, world_limit), is_within(facing, 1.01)
  require leads(b0, a0, facing, wall_thickness), leads(b1, a1, facing, wall_thickness)
  claim leads(between(b0, b1, time), between(a0, a1, time), facing, 0.008)

  depth_is_linear(a0, a1, facing, time)
  depth_is_linear(b0, b1, facing, time)
  blend_keeps_lead(facing.dot(a0), facing.dot(a1), facing.dot(b0), facing.dot(b1), time)
}

// A wall between two segments' ends is between all of their points.
proof fn wall_parts_points(a: Segment, b: Segment, facing: Vector, along_a: Share, along_b: Share) {
  require ends_are_within(a, 400.0), ends_are_within(b, 400.0), is_within(facing, 1.01)
  require is_beyond(a, b, facing, 0.008)
  claim are_apart(a.at(along_a), b.at(along_b))

  depth_is_between(a.start, a.end, facing, along_a)
  depth_is_between(b.start, b.end, facing, along_b)
  lead_is_distance(a.at(along_a), b.at(along_b), facing)
}

proof fn lead_is_distance(a: Vector, b: Vector, facing: Vector) {
  require is_within(a, 2000.0), is_within(b, 2000.0), is_within(facing, 1.01)
  require leads(b, a, facing, 0.007)
  claim are_apart(a, b)

  // The lead survives rounding.
  prove facing.dot(b - a) >= 0.0069

  // Three coordinates of 2 mm each couldn't add up to such a lead.
  prove if is_within(b - a, 0.002) { facing.dot(b - a) <= 0.0061 }
}

pub spec fn blend(from: F64, to: F64, share: Share) -> F64 { from + (to - from) * share }

proof fn depth_is_linear(from: Vector, to: Vector, facing: Vector, share: Share) {
  require is_within(from, 400.0), is_within(to, 400.0), is_within(facing, 1.01)

  spec depth = facing.dot(between(from, to, share))
  claim (depth - blend(facing.dot(from), facing.dot(to), share)).abs() <= 1e-9
}

pub proof fn depth_is_between(from: Vector, to: Vector, facing: Vector, share: Share) {
  require is_within(from, 400.0), is_within(to, 400.0), is_within(facing, 1.01)

  spec depth = facing.dot(between(from, to, share))
  claim depth >= min(facing.dot(from), facing.dot(to)) - 1e-6
  claim depth <= max(facing.dot(from), facing.dot(to)) + 1e-6

  depth_is_linear(from, to, facing, share)
  blend_is_between(facing.dot(from), facing.dot(to), share)
}

pub proof fn blend_is_between(from: F64, to: F64, share: Share) {
  require from.abs() <= 1e4, to.abs() <= 1e4
  claim min(from, to) - 1e-9 <= blend(from, to, share) <= max(from, to) + 1e-9
}

proof fn blend_keeps_lead(a0: F64, a1: F64, b0: F64, b1: F64, share: Share) {
  require a0.abs() <= 1e4, a1.abs() <= 1e4, b0.abs() <= 1e4, b1.abs() <= 1e4
  require b0 >= a0 + wall_thickness, b1 >= a1 + wall_thickness
  claim blend(b0, b1, share) >= blend(a0, a1, share) + 0.009
}
