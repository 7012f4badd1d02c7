// Trims each band back to make room for its junctions.
//
// Lines from a node to its corners divide the space around it into one wedge for each link. A band
// and its cut always stay inside their wedge. That's why the bands at a node can't overlap, and why
// their junction, which runs once around the node, can't cross itself.

import ./corners { Stops }
import ./network { Arm, Point }

// One end of a link.
pub data End { arm: Arm, stops: Stops }

// The right side of an arm, heading away from its node. From `start` to `end` it borders the band.
// Before that, from `entry`, and after it, up to `exit`, it borders the two junctions.
pub data Flank { entry: Point, start: Point, end: Point, exit: Point }

// Returns how much of a link the junction at this end takes up.
fn End.setback(self) -> F64 { max(0.0, max(@stops.left.distance, @stops.right.distance)) }

// Returns the side that's on the right, going from `near` to `far`.
pub fn flank_of(near: End, far: End) -> Flank {
  Flank {
    entry: near.stops.right.point,
    start: near.arm.point(near.setback(), -near.arm.right),
    end: far.arm.point(far.setback(), far.arm.left),
    exit: far.stops.left.point,
  }
}
