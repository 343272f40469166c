// The hoop's outline. The physics only proposes where it goes next, and this file decides.
import math { tau }

import ./segment { Segment }
import ./sweep {
  Sweep, has_wall_between, never_fold_flat, never_meet, outer_segments_stop_folding, world_limit,
}
import ./vector { Vector, is_within, vector }

pub const segment_count = 48
pub const open_radius = 0.9
pub const wire_radius = 0.015

// A place on the hoop. Segment i runs from joint i to the next joint, and the last one runs back
// to the first, so the loop has no ends that could come apart.
pub type Spot = Int where 0 <= it < segment_count

pub const spots: List<Spot> = List.filled_by(segment_count, spot => spot)

pub fn next(spot: Spot) -> Spot {
  if spot == segment_count - 1 { 0 } else { spot + 1 }
}

pub fn previous(spot: Spot) -> Spot {
  if spot == 0 { segment_count - 1 } else { spot - 1 }
}

claim every spot: Spot {
  next(spot) == (spot + 1) % segment_count and previous(next(spot)) == spot
}

pub fn share_a_joint(a: Spot, b: Spot) -> Bool { a == b or next(a) == b or next(b) == a }

// Other files can read the joints, but only `move_to` changes them.
pub type Hoop { pub readonly joints: List<Vector> }
  claim @joints.size == segment_count
  claim every joint in @joints { is_within(joint, world_limit) }
  // No hoop touches itself, however it came about.
  claim never_meets_itself(@joints, @joints)

// A circle that lies on the ground.
pub fn Hoop.open() -> Hoop {
  joints = List.filled_by(segment_count, i => {
    angle = tau * (F64(i) - 0.5) / F64(segment_count)
    vector(open_radius * angle.cos(), wire_radius, open_radius * angle.sin())
  })

  if not is_whole(joints) { panic("the open hoop is outside the world") }
  if not is_clear(joints, joints) { panic("the open hoop touches itself") }
  Hoop { joints }
}

pub fn Hoop.segment(self, spot: Spot) -> Segment { segment_of(@joints, spot) }

claim every hoop: Hoop {
  every spot: Spot {
    identical(hoop.segment(spot).end, hoop.segment(next(spot)).start)
  }
}

// The point that a clamp on this spot holds.
pub fn Hoop.point(self, spot: Spot) -> Vector { @segment(spot).middle() }

pub fn Hoop.center(self) -> Vector {
  var total = vector(0.0, 0.0, 0.0)
  for joint in @joints { total += joint }
  total / F64(segment_count)
}

// Moves each joint in a straight line to its new place, unless the wire might meet itself.
pub fn Hoop.move_to(edit self, take joints: List<Vector>) -> Bool {
  claim if result { identical(@joints, old joints) } else { identical(self, old self) }
  claim is_clean_move(old self, self)

  if not is_whole(joints) or not is_clear(@joints, joints) { return false }
  @joints = joints
  true
}

// The wire never meets itself as each joint travels straight from one hoop to the other.
pub spec fn is_clean_move(from: Hoop, to: Hoop) -> Bool {
  opaque

  never_meets_itself(from.joints, to.joints)
}

// A chain of no more than this many such moves leads from one hoop to the other.
pub spec fn is_clean_trip(from: Hoop, to: Hoop, moves: Int) -> Bool {
  identical(from, to)
    or (moves > 0 and any stop: Hoop {
      is_clean_trip(from, stop, moves - 1) and is_clean_move(stop, to)
    })
}

spec fn never_meets_itself(from: [Vector], to: [Vector]) -> Bool {
  require from.size == segment_count, to.size == segment_count

  every a in 0..segment_count {
    every b in 0..a {
      a - b == 1
        or a - b == segment_count - 1
        or never_meet(sweep_of(from, to, a), sweep_of(from, to, b))
    }
  }
}

// Segments that share a joint aren't checked against each other, and don't need to be.
pub proof fn neighbors_never_fold_flat(from: Hoop, to: Hoop, spot: Spot) {
  require is_clean_move(from, to)

  spec this = sweep_of(from.joints, to.joints, spot)
  spec following = sweep_of(from.joints, to.joints, next(spot))
  claim never_fold_flat(this, following)

  first = sweep_of(from.joints, to.joints, previous(spot))
  last = sweep_of(from.joints, to.joints, next(next(spot)))
  outer_segments_stop_folding(first, this, following, last)
}

fn is_whole(joints: [Vector]) -> Bool {
  joints.size == segment_count and joints.all(joint => is_within(joint, world_limit))
}

fn is_clear(from: [Vector], to: [Vector]) -> Bool {
  proved require is_whole(from), is_whole(to)
  claim if result { never_meets_itself(from, to) and never_meets_itself(to, to) }

  for a in 0..segment_count {
    sweep = sweep_of(from, to, a)
    for b in 0..a {
      if not share_a_joint(a, b) and not has_wall_between(sweep, sweep_of(from, to, b)) {
        return false
      }
    }
  }

  true
}

fn segment_of(joints: [Vector], spot: Spot) -> Segment {
  Segment { start: joints[spot], end: joints[next(spot)] }
}

// The check and the claims both go by this, so it says which joints it takes.
fn sweep_of(from: [Vector], to: [Vector], spot: Spot) -> Sweep {
  proved require from.size == segment_count, to.size == segment_count

  spec following = (spot + 1) % segment_count
  claim identical(result.before, Segment { start: from[spot], end: from[following] })
  claim identical(result.after, Segment { start: to[spot], end: to[following] })

  Sweep { before: segment_of(from, spot), after: segment_of(to, spot) }
}
