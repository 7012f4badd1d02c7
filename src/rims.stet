// Keeps wide links whole where narrower ones join them.
//
// A node has to cover what its wider links would cover without the narrower ones. Each pair of
// links that would then be neighbors has a border of its own, and the node's is their skyline.

import math { tau }
import ./corners { Stop, corner_between }
import ./fans { bearing_of }
import ./network { Arm, Point, Side, are_equal_widths }
import ./ranks { Gap, gaps_among_wider }
import ./rings { distance_to }
import ./skyline { Skyline, Vertex }

// A side is followed for this many times the widest link's width. Links that aren't in the same
// direction have parted long before that.
const horizon = 1e20

// Rounding may move a point by this share of its distance from the node. That's more than an arm's
// tolerance if the point is far beyond the arm's end.
const far_precision = 1e-14

// The border between two neighboring arms, where wider links reach out past their own corner. It
// leaves the left side of `first`, and runs through its points to the right side of `second`.
pub data Rim {
  first: Size,
  second: Size,
  along_first: F64,  // How far along the arm it leaves the side, or 0 if that's behind the node.
  along_second: F64,
  points: List<Point>,  // These may repeat.
}

// Whether the sides of a link run on past its end, as they do to find the length that it needs.
pub type Extent = endless | cut_off

// The arms at a node, moved to the origin. They start with the widest, so that no gap runs past the
// start. There's an angle for each, and one more that's a whole turn on from the first.
data Star { arms: List<Arm>, angles: List<F64>, miter_limit: F64 }

// Returns a rim for each pair of neighbors whose own corner would leave something out. The extent
// changes only their points.
pub fn rims_of(fan: [Size], arms: [Arm], miter_limit: F64, extent: Extent) -> List<Rim> {
  if not has_two_wider(fan, arms) { return [] }
  widest = fan.find_max_by(id => arms[id].width()) else return []
  ids = fan[widest..] + fan[..widest]
  origin = arms[ids[0]].origin
  star = star_of(ids.map(id => Arm { ..arms[id], origin: Point.zero() }), miter_limit)

  own_gaps = List.filled_by(ids.size, at => gap_after(at, ids.size))
  gaps = own_gaps + gaps_among_wider(star.arms.map(arm => arm.width()))
  borders = gaps.map(gap => star.border(gap, :endless))
  endless = Skyline(borders)
  cut_off = Skyline(if extent == :cut_off { gaps.map(gap => star.border(gap, extent)) } else { [] })

  var rims = List<Rim>()
  for at, gap in own_gaps {
    (first, second, own) = (star.arms[gap.first], star.arms[gap.second], borders[at])
    (from, to) = (star.angles[at], star.angles[at + 1])
    found = between_sides(endless.between(from, to), first, second)
    tolerance = min(first.tolerance, second.tolerance)
    if found.is_empty() or is_same_border(own, found, tolerance) { continue }

    along_first = max(0.0, first.direction.dot(found[0]))
    along_second = max(0.0, second.direction.dot(found[found.size - 1]))
    offsets = match extent {
      :endless => found
      :cut_off => cut_off.between(
        from + turn_to(:left, along_first, first.left),
        to + turn_to(:right, along_second, second.right),
      )
    }

    rims.push(Rim {
      first: ids[gap.first],
      second: ids[gap.second],
      along_first,
      along_second,
      points: offsets.map(offset => origin + offset),
    })
  }

  rims
}

fn has_two_wider(fan: [Size], arms: [Arm]) -> Bool {
  narrowest = fan.min_by(id => arms[id].width()) else return false
  fan.count(id => not are_equal_widths(arms[narrowest].width(), arms[id].width())) >= 2
}

fn star_of(take arms: List<Arm>, miter_limit: F64) -> Star {
  start = bearing_of(arms[0].direction)
  bearings = arms.map(arm => bearing_of(arm.direction))
  angles = bearings.map(angle => if angle < start { angle + tau } else { angle })
  Star { arms, angles: angles + [start + tau], miter_limit }
}

fn gap_after(at: Size, count: Size) -> Gap {
  Gap {
    before: (at + count - 1) % count,
    first: at,
    second: (at + 1) % count,
    after: (at + 2) % count,
  }
}

// Returns the path in along one side of a gap, around its corner, and out along the other side.
fn Star.border(self, gap: Gap, extent: Extent) -> List<Vertex> {
  (first, second) = (@arms[gap.first], @arms[gap.second])
  (from, to) = (@angles[gap.first], @angles[if gap.second == 0 { @arms.size } else { gap.second }])
  corner = corner_between(@arms[gap.before], first, second, @arms[gap.after], @miter_limit)

  var path = @side(first, :left, from, corner.first, extent)
  turn = path.size
  path.append(@side(second, :right, to, corner.second, extent).reversed())

  // Rounding mustn't open a gap at a miter, or turn the path back.
  if corner.first.point == corner.second.point { path[turn].angle = path[turn - 1].angle }
  for at in 1..path.size {
    path[at].angle = path[at].angle.clamp(path[at - 1].angle, to)
  }

  path
}

// Returns the path in along a side to where it stops. `bearing` is the angle of the arm.
fn Star.side(self, arm: Arm, side: Side, bearing: F64, stop: Stop, extent: Extent) -> List<Vertex> {
  across = if side == :left { arm.left } else { -arm.right }

  angle = bearing + turn_to(side, stop.distance, across)
  var path = List<Vertex>()
  match extent {
    :endless =>
      path.push(Vertex { offset: arm.point(horizon * @arms[0].width(), across), angle: bearing })
    :cut_off => {
      path.push(Vertex { offset: arm.point(arm.length, 0.0), angle: bearing })
      if stop.distance > arm.length {
        return path + [Vertex { offset: stop.point * (arm.length / stop.distance), angle }]
      }

      path.push(Vertex {
        offset: arm.point(arm.length, across),
        angle: bearing + turn_to(side, arm.length, across),
      })
    }
  }

  // Each edge gets one end that's near the node, to be measured from.
  if stop.distance < 0.0 {
    path.push(Vertex {
      offset: arm.point(0.0, across),
      angle: bearing + turn_to(side, 0.0, across),
    })
  }

  path + [Vertex { offset: stop.point, angle }]
}

// Returns the angle from an arm to a point on one of its sides.
fn turn_to(side: Side, along: F64, across: F64) -> F64 {
  turn = across.abs().atan2(along + 0.0)  // Adding 0 turns -0 into 0.
  if side == :left { turn } else { -turn }
}

// Leaves out the start of a gap's border, for as long as it's on the first arm's side, and likewise
// its end.
fn between_sides(border: [Point], first: Arm, second: Arm) -> List<Point> {
  if border.is_empty() { return [] }
  start = max(0, run_along(border, first, first.left) - 1)
  end = border.size - max(1, run_along(border.reversed(), second, -second.right))
  if start <= end { return border[start..=end] }

  // These points are on both sides, so any of them will do as the corner.
  border[end..=start].sorted_by(point => point.max_abs_component()).first_items(1)
}

// Returns how many of the first points are on the line that's `across` to the left of an arm.
fn run_along(points: [Point], arm: Arm, across: F64) -> Size {
  points.find_where(point => {
    not is_rounding((arm.direction.cross(point) - across).abs(), point, arm.tolerance)
  }) else points.size
}

// Whether a border would stay as it is, if its corners were replaced by these.
fn is_same_border(border: [Vertex], corners: [Point], tolerance: F64) -> Bool {
  own = border.map(vertex => vertex.offset)
  changed = own.first_items(1) + corners + own.last_items(1)
  follows(corners, own, tolerance) and follows(own, changed, tolerance)
}

// Whether all the points are on a path.
fn follows(points: [Point], path: [Point], tolerance: F64) -> Bool {
  points.all(point => any at in 1..path.size {
    is_rounding(distance_to(path[at - 1], path[at], point), point, tolerance)
  })
}

fn is_rounding(distance: F64, point: Point, tolerance: F64) -> Bool {
  distance <= max(tolerance, far_precision * point.max_abs_component())
}
