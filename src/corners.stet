// Joins the left side of each arm to the right side of its neighbor.

import ./fans { Fan, next_in, previous_in }
import ./network { Arm, Point, Side, are_equal_widths }

// Sides count as parallel if the sine of the angle between them is below this. Where they cross is
// then mostly a matter of rounding.
const parallel_sine = 1e-9

// To stay out of another link, a bevel grows by at most this many times the length of that link's
// side that it saves. Otherwise it would jump when a link just grazed it, as one does at a right
// angle.
const max_stretch = 10.0

// Where a side stops running straight toward its node. The distance is measured along the arm, and
// is negative if the side runs on past the node.
pub data Stop { distance: F64, point: Point }

// Where the two sides of one arm stop.
pub data Stops { left: Stop, right: Stop }

// Where the two sides that make a corner stop. A miter has them at one point, and a bevel at two.
pub data Corner { first: Stop, second: Stop }

// Returns the stops of each arm.
pub fn stops_of(arms: [Arm], fans: [Fan], miter_limit: F64) -> List<Stops> {
  proved require every fan in fans {
    every id in fan { id < arms.size }
  }

  claim never panics
  claim result.size == arms.size
    and every stops in result { stops.are_allowed(arms, fans, miter_limit) }

  // A dead end keeps these, and so is cut off square at its node.
  var stops = arms.map(arm => Stops { left: left_stop(arm, 0.0), right: right_stop(arm, 0.0) })
  prove every id, arm in arms {
    is_on_side(stops[id].left.point, arm) and is_on_side(stops[id].right.point, arm)
  }

  for fan in fans {
    invariant stops.size == arms.size
      and every both in stops { both.are_allowed(arms, fans, miter_limit) }

    if fan.size < 2 { continue }
    for at, id in fan {
      next = next_in(fan, at)
      (before, after) = (previous_in(fan, at), next_in(fan, (at + 1) % fan.size))
      corner = corner_between(arms[before], arms[id], arms[next], arms[after], miter_limit)
      prove is_allowed(corner.first.point, arms, fans, miter_limit)
      prove is_allowed(corner.second.point, arms, fans, miter_limit)
      stops[id].left = corner.first
      stops[next].right = corner.second
    }
  }

  stops
}

pub fn left_stop(arm: Arm, distance: F64) -> Stop {
  Stop { distance, point: arm.point(distance, arm.left) }
}

pub fn right_stop(arm: Arm, distance: F64) -> Stop {
  Stop { distance, point: arm.point(distance, -arm.right) }
}

// Returns the corner between `first` and `second`. Each arm is the next counterclockwise from the
// one before it, so at a node with fewer than four, some are given twice.
pub fn corner_between(
  before: Arm,
  first: Arm,
  second: Arm,
  after: Arm,
  miter_limit: F64,
) -> Corner {
  // No side runs past the node to a point that's beyond the limit.
  claim if result.first.distance < 0.0 or result.second.distance < 0.0 {
    result.first.distance.hypot(first.left) <= miter_limit * max(first.left, second.right)
  }

  claim is_no_spike(result.first.point, first, second, miter_limit)
  claim is_no_spike(result.second.point, first, second, miter_limit)

  // Nor is a corner beveled if it's within the limit.
  claim if miter(first, second) is some(corner)
      and corner.first.distance.hypot(first.left) <= miter_limit * max(first.left, second.right) {
    identical(result, corner)
  }

  corner = miter(first, second) else return bevel(before, first, second, after)

  // The inside of a fork is a notch and not a spike. A bevel there would make the bands overlap.
  is_notch = corner.first.distance >= 0.0 and corner.second.distance >= 0.0
  reach = corner.first.distance.hypot(first.left)
  if is_notch or reach <= miter_limit * max(first.left, second.right) {
    corner
  } else {
    bevel(before, first, second, after)
  }
}

// Returns the corner where the two sides cross, or none if they run side by side.
fn miter(first: Arm, second: Arm) -> Corner? {
  (along_first, along_second) = try crossing(first, second)
  stop = left_stop(first, along_first)
  Corner { first: stop, second: Stop { distance: along_second, point: stop.point } }
}

// Returns how far along each arm the two sides cross.
fn crossing(first: Arm, second: Arm) -> (F64, F64)? {
  (a, b) = (first.left, second.right)
  sine = first.direction.cross(second.direction)
  cosine = first.direction.dot(second.direction)
  if cosine >= 0.0 { return ((b + a * cosine) / sine, (a + b * cosine) / sine) }

  // On a straight line that formula tends to 0 / 0, so it's split into the part that's due to the
  // bend and the part that's due to the change of width.
  bend = sine / (1.0 - cosine)
  if are_equal_widths(a, b) { return (a * bend, b * bend) }
  if is_straight(first, sine) or is_straight(second, sine) { return none }
  shift = (b - a) / sine
  (a * bend + shift, b * bend - shift)
}

// Whether a bend is too slight to matter over an arm's length. If a change of width were mitered
// there, the corner would be so far off that it left the band no thickness.
fn is_straight(arm: Arm, sine: F64) -> Bool {
  sine.abs() < parallel_sine or arm.is_negligible(sine.abs() * arm.length)
}

// Ends the wider side square at the node, and runs straight from there to the narrower one.
fn bevel(before: Arm, first: Arm, second: Arm, after: Arm) -> Corner {
  sine = first.direction.cross(second.direction)
  cosine = first.direction.dot(second.direction)
  (along_first, along_second) = if first.left >= second.right {
    (0.0, taper_length(first.left, second.right, sine, cosine, exit_of(second, :right, after)))
  } else {
    (taper_length(second.right, first.left, sine, cosine, exit_of(first, :left, before)), 0.0)
  }

  Corner { first: left_stop(first, along_first), second: right_stop(second, along_second) }
}

// Returns how far along the narrower side a bevel lands. Where the end of the wider side stands out
// from it, the bevel slopes in at 45 degrees, so that a change of width has a junction with an
// area.
fn taper_length(wide: F64, narrow: F64, sine: F64, cosine: F64, exit: Exit) -> F64 {
  claim not (result < 0.0)

  overhang = -wide * cosine - narrow

  // If the wider side already slopes in more steeply than that, the bevel follows it.
  run = if sine > -cosine { overhang * -cosine / sine } else { overhang }
  length = max(0.0, wide * sine + run)

  // Landing before the exit would cut into the neighbor.
  longer = min(exit.along_arm, length + max_stretch * exit.along_neighbor)
  if overhang > 0.0 and longer > length { longer } else { length }
}

// Where a side of an arm comes out of a neighbor's band, as a slip road's comes out of the main
// road.
data Exit { along_arm: F64 = 0.0, along_neighbor: F64 = 0.0 }

// The neighbor is on the arm's other side. If the side is never in its band, one of the distances
// isn't positive.
fn exit_of(arm: Arm, side: Side, neighbor: Arm) -> Exit {
  (width, neighbor_width, sine) = match side {
    :left => (arm.left, neighbor.left, neighbor.direction.cross(arm.direction))
    :right => (arm.right, neighbor.right, arm.direction.cross(neighbor.direction))
  }

  if sine <= 0.0 { return Exit {} }
  cosine = arm.direction.dot(neighbor.direction)
  Exit {
    along_arm: min(arm.length, (neighbor_width - width * cosine) / sine),
    along_neighbor: (neighbor_width * cosine - width) / sine,
  }
}

// The point is no spike. It's on a side of some arm, or it's within the limit of the two
// neighboring sides that make it.
pub spec fn is_allowed(point: Point, arms: [Arm], fans: [Fan], limit: F64) -> Bool {
  opaque

  (any arm in arms { is_on_side(point, arm) }) or any fan in fans {
    any at, id in fan {
      id < arms.size
        and next_in(fan, at) < arms.size
        and is_within_limit(point, arms[id], arms[next_in(fan, at)], limit)
    }
  }
}

pub spec fn Stops.are_allowed(self, arms: [Arm], fans: [Fan], limit: F64) -> Bool {
  is_allowed(@left.point, arms, fans, limit) and is_allowed(@right.point, arms, fans, limit)
}

// The point is on one of the arm's two sides, and isn't behind its node.
pub spec fn is_on_side(point: Point, arm: Arm) -> Bool {
  any distance: F64 {
    not (distance < 0.0)
      and (identical(point, arm.point(distance, arm.left))
        or identical(point, arm.point(distance, -arm.right)))
  }
}

spec fn is_within_limit(point: Point, first: Arm, second: Arm, limit: F64) -> Bool {
  any distance: F64 {
    identical(point, first.point(distance, first.left))
      and distance.hypot(first.left) <= limit * max(first.left, second.right)
  }
}

pub spec fn is_no_spike(point: Point, first: Arm, second: Arm, limit: F64) -> Bool {
  is_on_side(point, first)
    or is_on_side(point, second)
    or is_within_limit(point, first, second, limit)
}
