// Keeps wide links whole where narrower ones join them.
//
// A node has to cover what its wider links would cover without the narrower ones. Each pair of
// links that would then be neighbors has a border of its own, and the node's is their skyline.

import math { tau }
import ./corners {
  Corner, Stop, Stops, corner_between, is_no_spike, is_on_side, left_stop, right_stop,
}
import ./fans { bearing_of }
import ./network { Arm, Point, Side, are_equal_widths }
import ./ranks { Gap, gap_after, gaps_among_wider }
import ./rings { are_from, distance_to }
import ./skyline { Skyline, Vertex, is_on_any }

// A side is followed for this many times the widest link's width. Links that aren't in the same
// direction have parted long before that.
const horizon = 1e20

// Rounding may move a point by this share of its distance from the node. That's more than an arm's
// tolerance if the point is far beyond the arm's end. It's coarser than a mesh's precision, since
// these points are found from angles, and a skyline leaves out slivers of up to 5e-15 radians.
const angle_precision = 1e-14

// The border between two neighboring arms, where wider links reach out past their own corner. It
// leaves the left side of `first`, and runs through its points to the right side of `second`.
pub data Rim {
  first: Size,
  second: Size,
  along_first: F64,  // How far along the arm it leaves the side, or 0 if that's behind the node.
  along_second: F64,
  points: List<Point>,  // These may repeat.
}

// Whether the sides of a link run on past its end, as they do to find the length that it needs.
pub type Extent = endless | cut_off

// A node whose wider links may need more than its own corners cover.
type Star {
  center: Point,
  ids: List<Size>,    // These start with the widest arm, so that no gap runs past the start.
  arms: List<Arm>,    // Their points are measured from the center.
  angles: List<F64>,  // There's one for each arm, and a last that's a whole turn on from the first.
  wider_gaps: List<Gap>,
  miter_limit: F64,
}
  claim @ids.size > 0 and @arms.size == @ids.size and @angles.size == @ids.size + 1
  claim every gap in @wider_gaps { gap.is_below(@ids.size) }

// Returns a rim for each pair of neighbors whose own corner would leave something out. The extent
// changes only their points.
pub fn rims_of(fan: [Size], arms: [Arm], miter_limit: F64, extent: Extent) -> List<Rim> {
  proved require every id in fan { id < arms.size }

  claim never panics
  claim every rim in result { rim.is_below(arms.size) and rim.is_ahead() }
  claim extent == :cut_off or every rim in result { rim.is_on_borders(fan, arms, miter_limit) }

  star = star_of(fan, arms, miter_limit) else return []
  borders = star.borders(:endless)
  endless = Skyline(borders)
  cut_off: Skyline? = if extent == :cut_off { Skyline(star.borders(extent)) } else { none }

  var rims = List<Rim>()
  for at, first in star.arms {
    next = (at + 1) % star.arms.size
    (second, from, to) = (star.arms[next], star.angles[at], star.angles[at + 1])
    found = between_sides(endless.between(from, to), first, second)
    tolerance = min(first.tolerance, second.tolerance)
    if found.is_empty() or is_same_border(borders[at], found, tolerance) { continue }

    along_first = max(0.0, first.direction.dot(found[0]))
    along_second = max(0.0, second.direction.dot(found[found.size - 1]))
    start = from + turn_to(:left, along_first, first.left)
    end = to + turn_to(:right, along_second, second.right)
    offsets = if cut_off is some(skyline) { skyline.between(start, end) } else { found }
    rims.push(Rim {
      first: star.ids[at],
      second: star.ids[next],
      along_first,
      along_second,
      points: offsets.map(offset => star.center + offset),
    })
  }

  rims
}

// Stops the sides beside each rim where it leaves them.
pub fn stop_at_rims(edit stops: [Stops], rims: [Rim], arms: [Arm]) {
  proved require stops.size == arms.size
  proved require every rim in rims { rim.is_below(arms.size) and rim.is_ahead() }

  claim every id, both in stops {
    (identical(both.left, (old stops)[id].left) or is_on_side(both.left.point, arms[id]))
      and (identical(both.right, (old stops)[id].right) or is_on_side(both.right.point, arms[id]))
  }

  for rim in rims {
    stops[rim.first].left = left_stop(arms[rim.first], rim.along_first)
    stops[rim.second].right = right_stop(arms[rim.second], rim.along_second)
  }
}

// Returns none unless two of the links are wider than the narrowest, and may be missing something.
fn star_of(fan: [Size], arms: [Arm], miter_limit: F64) -> Star? {
  proved require every id in fan { id < arms.size }

  claim never panics
  claim if result is some(star) {
    every id in star.ids { id < arms.size }
  }

  narrowest = arms[try fan.min_by(id => arms[id].width())].width()
  if fan.count(id => not are_equal_widths(narrowest, arms[id].width())) < 2 { return none }

  widest = try fan.find_max_by(id => arms[id].width())
  ids = fan[widest..] + fan[..widest]
  centered = ids.map(id => Arm { ..arms[id], origin: Point.zero() })
  wider_gaps = gaps_among_wider(centered.map(arm => arm.width()))
    .filter(gap => not is_plainly_covered(gap, centered, miter_limit))
  if wider_gaps.is_empty() { return none }

  bearings = centered.map(arm => bearing_of(arm.direction))
  angles = bearings.map(angle => if angle < bearings[0] { angle + tau } else { angle })
  Star {
    center: arms[ids[0]].origin,
    ids,
    arms: centered,
    angles: angles + [bearings[0] + tau],
    wider_gaps,
    miter_limit,
  }
}

// Whether a gap between wider links has the node's own corner, or a miter that's hidden in the one
// link between them. This is only for speed, since most junctions are a plain T or a crossing.
fn is_plainly_covered(gap: Gap, arms: [Arm], miter_limit: F64) -> Bool {
  proved require gap.is_below(arms.size)

  own = gap_after(gap.first, arms.size)
  (wider, right) = (corner_in(gap, arms, miter_limit), corner_in(own, arms, miter_limit))
  if own.second == gap.second { return wider == right }
  if own.after != gap.second { return false }

  between = arms[own.second]
  left = corner_in(gap_after(own.second, arms.size), arms, miter_limit)
  [wider, right, left].all(corner => corner.first.point == corner.second.point)
    and min(right.second.distance, left.first.distance) >= 0.0
    and right.first.distance >= max(0.0, wider.first.distance)
    and left.second.distance >= max(0.0, wider.second.distance)
    and -between.right <= between.direction.cross(wider.first.point) <= between.left
}

pub fn corner_in(gap: Gap, arms: [Arm], miter_limit: F64) -> Corner {
  proved require gap.is_below(arms.size)

  corner_between(arms[gap.before], arms[gap.first], arms[gap.second], arms[gap.after], miter_limit)
}

// Returns the border on the left of each arm, and then those that only wider links have.
fn Star.borders(self, extent: Extent) -> List<List<Vertex>> {
  claim never panics
  claim result.size >= @arms.size
  claim extent == :cut_off or every border in result {
    any first in @arms {
      any second in @arms { has_no_spike(border, first, second, @miter_limit) }
    }
  }

  gaps = List.filled_by(@arms.size, at => gap_after(at, @arms.size)) + @wider_gaps
  gaps.map(gap => @border(gap, extent))
}

// Returns the path in along one side of a gap, around its corner, and out along the other side.
fn Star.border(self, gap: Gap, extent: Extent) -> List<Vertex> {
  proved require gap.is_below(@arms.size)

  claim never panics
  claim extent == :cut_off
    or has_no_spike(result, @arms[gap.first], @arms[gap.second], @miter_limit)

  (first, second) = (@arms[gap.first], @arms[gap.second])
  (from, to) = (@angles[gap.first], @angles[if gap.second == 0 { @arms.size } else { gap.second }])
  corner = corner_in(gap, @arms, @miter_limit)

  var path = @side(first, :left, from, corner.first, extent)
  turn = path.size
  path.append(@side(second, :right, to, corner.second, extent).reversed())

  // Rounding mustn't open a gap at a miter, or turn the path back.
  if corner.first.point == corner.second.point { path[turn].angle = path[turn - 1].angle }
  for at in 1..path.size {
    path[at].angle = path[at].angle.clamp(path[at - 1].angle, to)
  }

  path
}

// Returns the path in along a side to where it stops. `bearing` is the angle of the arm.
fn Star.side(self, arm: Arm, side: Side, bearing: F64, stop: Stop, extent: Extent) -> List<Vertex> {
  claim result.size > 0
  claim extent == :cut_off or every vertex in result {
    identical(vertex.offset, stop.point) or is_on_side(vertex.offset, arm)
  }

  across = if side == :left { arm.left } else { -arm.right }
  angle = bearing + turn_to(side, stop.distance, across)
  var path = List<Vertex>()
  match extent {
    :endless => {
      distance = (horizon * @arms[0].width()).abs()
      path.push(Vertex { offset: arm.point(distance, across), angle: bearing })
    }
    :cut_off => {
      path.push(Vertex { offset: arm.point(arm.length, 0.0), angle: bearing })
      if stop.distance > arm.length {
        return path + [Vertex { offset: stop.point * (arm.length / stop.distance), angle }]
      }

      path.push(Vertex {
        offset: arm.point(arm.length, across),
        angle: bearing + turn_to(side, arm.length, across),
      })
    }
  }

  // Each edge gets one end that's near the node, to be measured from.
  if stop.distance < 0.0 {
    path.push(Vertex {
      offset: arm.point(0.0, across),
      angle: bearing + turn_to(side, 0.0, across),
    })
  }

  path + [Vertex { offset: stop.point, angle }]
}

// Returns the angle from an arm to a point on one of its sides.
fn turn_to(side: Side, along: F64, across: F64) -> F64 {
  turn = across.abs().atan2(along + 0.0)  // Adding 0 turns -0 into 0.
  if side == :left { turn } else { -turn }
}

// Leaves out the start of a gap's border, for as long as it's on the first arm's side, and likewise
// its end.
fn between_sides(border: [Point], first: Arm, second: Arm) -> List<Point> {
  claim never panics
  claim are_from(result, border)

  if border.is_empty() { return [] }
  start = max(0, run_along(border, first, first.left) - 1)
  end = border.size - max(1, run_along(border.reversed(), second, -second.right))
  if start <= end { return border[start..=end] }

  // These points are on both sides, so any of them will do as the corner.
  border[end..=start].sorted_by(point => point.max_abs_component()).first_items(1)
}

// Returns how many of the first points are on the line that's `across` to the left of an arm.
fn run_along(points: [Point], arm: Arm, across: F64) -> Size {
  points.find_where(point => {
    not is_rounding((arm.direction.cross(point) - across).abs(), point, arm.tolerance)
  }) else points.size
}

// Whether a border would stay as it is, if its corners were replaced by these.
fn is_same_border(border: [Vertex], corners: [Point], tolerance: F64) -> Bool {
  own = border.map(vertex => vertex.offset)
  changed = own.first_items(1) + corners + own.last_items(1)
  are_on_path(corners, own, tolerance) and are_on_path(own, changed, tolerance)
}

// Whether all the points are on a path.
fn are_on_path(points: [Point], path: [Point], tolerance: F64) -> Bool {
  points.all(point => any at in 1..path.size {
    is_rounding(distance_to(path[at - 1], path[at], point), point, tolerance)
  })
}

fn is_rounding(distance: F64, point: Point, tolerance: F64) -> Bool {
  distance <= max(tolerance, angle_precision * point.max_abs_component())
}

pub spec fn Rim.is_below(self, count: Int) -> Bool { @first < count and @second < count }

pub spec fn Rim.is_ahead(self) -> Bool { not (@along_first < 0.0 or @along_second < 0.0) }

pub spec fn Rim.is_on_borders(self, fan: [Size], arms: [Arm], limit: F64) -> Bool {
  every point in @points { is_on_border(point, fan, arms, limit) }
}

// The node has two wider links, and the point is the node itself or is on the border between two of
// its links. `Star.borders` claims that those have no spikes.
pub spec fn is_on_border(point: Point, fan: [Size], arms: [Arm], limit: F64) -> Bool {
  opaque

  (every id in fan { id < arms.size })
    and star_of(fan, arms, limit) is some(star)
    and any offset: Point {
      identical(point, star.center + offset) and is_on_any(offset, star.borders(:endless))
    }
}

spec fn has_no_spike(border: [Vertex], first: Arm, second: Arm, limit: F64) -> Bool {
  every vertex in border { is_no_spike(vertex.offset, first, second, limit) }
}
