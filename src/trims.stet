// Trims each band back to make room for its junctions.
//
// Lines from a node to its corners divide the space around it into one wedge for each link. A band
// and its cut always stay inside their wedge. That's why the bands at a node can't overlap, and why
// their junction, which runs once around the node, can't cross itself.

import ./corners { Stops, is_on_side }
import ./network { Arm, Point }

// One end of a link.
pub data End { arm: Arm, stops: Stops, is_dead_end: Bool }

// The right side of an arm, heading away from its node. From `start` to `end` it borders the band.
// Before that, from `entry`, and after it, up to `exit`, it borders the two junctions.
pub data Flank { entry: Point, start: Point, end: Point, exit: Point }

pub fn Flank.points(self) -> [Point; 4] { [@entry, @start, @end, @exit] }

// Returns how much of a link the junction at this end takes up.
pub fn End.setback(self) -> F64 { max(0.0, max(@stops.left.distance, @stops.right.distance)) }

// Returns how much of a link its two junctions would take up together.
pub fn needed_length(near: End, far: End) -> F64 { near.setback() + far.setback() }

// Whether square cuts at both ends would leave nothing of the band, or turn it inside out.
pub fn is_too_short(near: End, far: End) -> Bool {
  near.arm.is_negligible(near.arm.length - needed_length(near, far))
}

// Returns the side that's on the right, going from `near` to `far`.
pub fn flank_of(near: End, far: End) -> Flank {
  claim if not is_too_short(near, far) {
    identical((result.entry, result.exit), (near.stops.right.point, far.stops.left.point))
      and is_on_side(result.start, near.arm)
      and is_on_side(result.end, far.arm)
  }

  if not is_too_short(near, far) {
    square_flank(near, far)
  } else if is_on_centerline(near, far) {
    short_centerline_flank(near, far)
  } else {
    short_flank(near, far)
  }
}

// Whether the right side has next to no width. If both have, the band needs one of them for its
// area.
fn is_on_centerline(near: End, far: End) -> Bool {
  near.arm.is_negligible(near.arm.right)
    and (near.arm.right, near.arm.node) < (near.arm.left, far.arm.node)
}

// Returns the point where the cut at `near` bends, if it does. The two sides of a short link are
// cut at different distances, and a straight cut between them could pass behind the node.
pub fn bend_of(near: End, far: End) -> Point? {
  is_one_sided = near.arm.is_negligible(min(near.arm.left, near.arm.right))
  if near.is_dead_end or is_one_sided or not is_too_short(near, far) { return none }
  near.arm.point(near.arm.length * near.share(), 0.0)
}

fn square_flank(near: End, far: End) -> Flank {
  Flank {
    entry: near.stops.right.point,
    start: near.arm.point(near.setback(), -near.arm.right),
    end: far.arm.point(far.setback(), far.arm.left),
    exit: far.stops.left.point,
  }
}

// Returns the share of a short link that goes to the junction at this end.
fn End.share(self) -> F64 {
  if @is_dead_end { 0.0 } else { 1.0 / 3.0 }
}

// Returns how much of the right side its two corners take up.
fn taken_length(near: End, far: End) -> F64 { near.stops.right.distance + far.stops.left.distance }

// A short link's band gets the middle of what's left of the side between its two corners.
fn short_flank(near: End, far: End) -> Flank {
  (entry, exit) = (near.stops.right.point, far.stops.left.point)
  taken = taken_length(near, far)
  if taken <= near.arm.length {
    return Flank {
      entry,
      start: entry.mix(exit, near.share()),
      end: exit.mix(entry, far.share()),
      exit,
    }
  }

  // The corners have passed each other, so the side shrinks to the point where its wedges cross.
  tip = near.arm.origin.mix(entry, near.arm.length / taken)
  Flank { entry: tip, start: tip, end: tip, exit: tip }
}

// A side with no width lies on the centerline. It ignores its corners if they leave no room, or if
// the other side has shrunk to a point, since the band's area then depends on this side's length.
fn short_centerline_flank(near: End, far: End) -> Flank {
  (entry, exit) = (near.stops.right, far.stops.left)
  (from, to) = (max(0.0, entry.distance), max(0.0, exit.distance))
  left_over = near.arm.length - from - to
  is_cramped = near.arm.is_negligible(left_over) or taken_length(far, near) > near.arm.length
  (near_cut, far_cut) = if is_cramped {
    (near.arm.length * near.share(), near.arm.length * far.share())
  } else {
    (from + left_over * near.share(), to + left_over * far.share())
  }

  // A dead end has no junction to hold a corner, which may be a hair off the centerline.
  (start, end) = (near.arm.point(near_cut, 0.0), far.arm.point(far_cut, 0.0))
  Flank {
    entry: if entry.distance <= near_cut and not near.is_dead_end { entry.point } else { start },
    start,
    end,
    exit: if exit.distance <= far_cut and not far.is_dead_end { exit.point } else { end },
  }
}
