// Works out what each link covers and what each node adds, which is what merged junctions are made
// of.

import ./corners { Corner }
import ./frame { Frame }
import ./network { Arm, Point, link_of }
import ./ranks { gap_after, gaps_among_wider }
import ./regions { Region, region_of }
import ./rims { corner_in, rims_of }
import ./rings { without_repeats }
import ./strips { cut_off, enters, part_in }
import ./trims { End }

pub type Part = link(Size) | node(Size)

// Footprints are worked out only around the nodes that need them. Until then they're empty. Their
// rings are all counterclockwise, and a node's may overlap.
pub type Footprints {
  miter_limit: F64,
  links: List<Region>,
  nodes: List<Region>,
  borders: List<List<Point>>,
}

pub fn Footprints.new(frame: Frame, miter_limit: F64) -> Footprints {
  claim result.fits(frame)

  Footprints {
    miter_limit,
    links: List.filled(frame.link_count(), Region()),
    nodes: List.filled(frame.fans.size, Region()),
    borders: List.filled(frame.fans.size, List<Point>()),
  }
}

pub fn Footprints.of(self, part: Part) -> read Region {
  proved require @has(part)

  match part {
    :link(link) => @links[link]
    :node(node) => @nodes[node]
  }
}

// Works out the footprints of a node and of its links.
pub fn Footprints.add_around(edit self, frame: Frame, node: Size) {
  proved require @fits(frame) and node < frame.fans.size

  claim never panics
  claim @fits(frame)

  @nodes[node] = miters_of(ends_at(frame, node).map(end => end.arm), @miter_limit)
  for id in frame.fans[node] {
    link = link_of(id)
    if not @links[link].is_empty() { continue }

    (from, to) = frame.ends_of(link)
    for end in [from.arm.node, to.arm.node] {
      if @borders[end].is_empty() { @borders[end] = border_of(ends_at(frame, end), @miter_limit) }
    }

    @links[link] = link_footprint(from.arm, to.arm, @borders[from.arm.node], @borders[to.arm.node])
  }
}

fn ends_at(frame: Frame, node: Size) -> List<End> {
  proved require node < frame.fans.size

  claim never panics

  fan = frame.fans[node]
  fan.map(id => frame.ends[id])
}

// Returns the ring around all that a node and its links would cover, if their sides ran on past the
// end of the longest. The ends are the node's, counterclockwise.
fn border_of(ends: [End], miter_limit: F64) -> List<Point> {
  claim never panics

  arms = ends.map(end => end.arm)
  var turns = List.filled(arms.size, List<Point>())
  for rim in rims_of(List.filled_by(arms.size, at => Size(at)), arms, miter_limit, :endless) {
    turns[rim.first] = rim.points
  }

  var reach = 0.0, border = List<Point>()
  for arm in arms { reach = max(reach, arm.length + arm.width()) }
  for at, end in ends {
    End { arm, stops, .. } = end
    (right, left, far) = (stops.right.distance, stops.left.distance, end.setback() + 2.0 * reach)

    // A side that runs on past the node gets a point there, so that a long miter loses no digits.
    border.extend([
      stops.right.point,
      arm.point(max(right, 0.0), -arm.right),
      arm.point(far, -arm.right),
    ])
    border.extend([arm.point(far, arm.left), arm.point(max(left, 0.0), arm.left), stops.left.point])
    border.extend(turns[at])
  }

  border
}

// Returns a link's rectangle, less what's outside the border of either of its nodes.
fn link_footprint(from: Arm, to: Arm, from_border: [Point], to_border: [Point]) -> Region {
  claim never panics

  rectangle = rectangle_of(from, to)
  rings: Region = match (enters(from_border, from), enters(to_border, to)) {
    (false, false) => return [rectangle]
    (true, false) => [part_in(from_border, from)]
    (false, true) => [part_in(to_border, to)]

    // Taking the rectangle away once leaves what's in both parts.
    (true, true) => [part_in(from_border, from), part_in(to_border, to), rectangle.reversed()]
  }

  region_of(rings, from.tolerance / 2.0)
}

// The nodes are points of it too, so that a miter's edges cancel its own before any are crossed.
fn rectangle_of(from: Arm, to: Arm) -> List<Point> {
  [
    from.point(0.0, from.left),
    from.origin,
    from.point(0.0, -from.right),
    to.point(0.0, to.left),
    to.origin,
    to.point(0.0, -to.right),
  ]
}

// Returns the miters and bevels of a node's own corners, and of those that its wider links have.
fn miters_of(arms: [Arm], miter_limit: F64) -> Region {
  claim never panics

  if arms.size < 2 { return [] }
  gaps = List.filled_by(arms.size, at => gap_after(at, arms.size))
    + gaps_among_wider(arms.map(arm => arm.width()))
  gaps.flat_map(
    gap => miter_of(arms[gap.first], arms[gap.second], corner_in(gap, arms, miter_limit))
  )
}

// Returns what a corner adds to its two links, as far as the end of either.
fn miter_of(first: Arm, second: Arm, corner: Corner) -> Region {
  claim never panics

  is_fork = corner.first.point == corner.second.point
    and min(corner.first.distance, corner.second.distance) >= 0.0
  if is_fork { return [] }

  // This runs clockwise around any part that's inside one of the links.
  ring = [
    first.origin,
    first.point(0.0, first.left),
    corner.first.point,
    corner.second.point,
    second.point(0.0, -second.right),
  ]

  // This is only for speed, since most corners are on the outside of a plain bend.
  distances = [corner.first.distance, corner.second.distance, -first.left, -second.right]
  if distances.all(it => not first.is_negligible(-it) and not second.is_negligible(-it)) {
    return [without_repeats(ring)]
  }

  kept = cut_off(cut_off(ring, first, first.length), second, second.length)
  region_of([kept], min(first.tolerance, second.tolerance) / 2.0)
}

pub spec fn Footprints.fits(self, frame: Frame) -> Bool {
  @links.size == frame.link_count()
    and @nodes.size == frame.fans.size
    and @borders.size == frame.fans.size
}

pub spec fn Footprints.has(self, part: Part) -> Bool {
  match part {
    :link(link) => link < @links.size
    :node(node) => node < @nodes.size
  }
}
