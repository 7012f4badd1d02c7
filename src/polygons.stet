// Builds the polygon of each link and each junction.

import ./fans { bearing_of }
import ./frame { Corners, Frame }
import ./network { Point, Problem, from_arm, link_of, opposite, to_arm }
import ./rings { are_from, has_corner, signed_area, without_repeats }

// The body of a link, counterclockwise. It's a rectangle, unless the link is too short.
pub data Band { label: Text, polygon: List<Point>, from: Corners, to: Corners }

pub spec fn Band.has_straight_ends(self) -> Bool {
  are_from(@polygon, [@from.left, @from.right, @to.right, @to.left])
}

// What fills the space between the bands at a node. Its links and its polygon run counterclockwise.
pub data Junction { node: Int, links: List<Int>, polygon: List<Point> }

pub fn band_of(frame: Frame, link: Size, label: Str) -> Band fails Problem {
  proved require link < frame.link_count()

  claim if fails problem { problem == :band_too_thin(link) }
  claim if succeeds { result.label == label and signed_area(result.polygon) > 0.0 }
  claim if succeeds { frame.is_short(link) or result.has_straight_ends() }
  claim if succeeds { has_flanks(result, frame, link) }
  claim if succeeds {
    result.from.are_in(result.polygon) and result.to.are_in(result.polygon)
  }

  polygon = band_ring(frame, link)
  if not (signed_area(polygon) > 0.0) { fail :band_too_thin(link) }

  (right, left) = frame.sides_of(link)
  Band {
    label,
    polygon,
    from: Corners { left: left.end, right: right.start },
    to: Corners { left: left.start, right: right.end },
  }
}

pub fn band_ring(frame: Frame, link: Size) -> List<Point> {
  proved require link < frame.link_count()

  without_repeats(frame.cut(from_arm(link)).reversed() + frame.cut(to_arm(link)).reversed())
}

// Returns none if there's no space to fill, as at a dead end or where a band runs straight on.
pub fn junction_at(frame: Frame, node: Size) -> Junction? fails Problem {
  proved require node < frame.fans.size

  claim if fails problem { problem == :junction_too_thin(node) }
  claim if succeeds and result is some(junction) { signed_area(junction.polygon) > 0.0 }
  claim if succeeds and result is some(junction) { has_cuts(junction, frame) }
  claim if succeeds and result is not none { frame.fans[node].size > 0 }
  claim if succeeds and result is some(junction) {
    junction.node == node
      and junction.links.size == frame.fans[node].size
      and every at, arm in frame.fans[node] { junction.links[at] == arm / 2 }
  }

  claim if succeeds and result is some(junction) { has_only_corners(junction.polygon, frame) }
  claim if succeeds and result is none { cuts_coincide(frame, node) }

  polygon = junction_ring(frame, node)
  if polygon.size < 3 { return none }
  if not (signed_area(polygon) > 0.0) { fail :junction_too_thin(node) }
  Junction { node, links: frame.fans[node].map(arm => Int(link_of(arm))), polygon }
}

pub fn junction_ring(frame: Frame, node: Size) -> List<Point> {
  proved require node < frame.fans.size

  claim every arm in frame.fans[node] { has_cut(result, frame, arm) }
  claim has_only_corners(result, frame)
  claim frame.fans[node].size > 0 or result.is_empty()

  without_repeats(corners_along(frame, frame.fans[node]))
}

// Returns a polygon that matches a junction around some points: within `margin` of them, and of the
// space between them. At a busy node, it's just the sector that they lie in.
pub fn junction_around(frame: Frame, node: Size, points: [Point], margin: F64) -> List<Point> {
  proved require node < frame.fans.size

  fan = frame.fans[node]
  if points.is_empty() or fan.size <= points.size { return junction_ring(frame, node) }

  origin = frame.ends[fan[0]].arm.origin
  toward = bearing_of(points[0] - origin)
  middle = fan.partition_point(arm => bearing_of(frame.ends[arm].arm.direction) < toward)

  var reach = 1
  while 2 * reach < fan.size {
    arms = List.filled_by(2 * reach, at => fan[(middle - reach + at).floor_mod(fan.size)])
    (right, left) = (frame.ends[arms[0]].arm, frame.ends[arms[arms.size - 1]].arm)
    is_wide_enough = points.all(point => {
      right.direction.cross(point - origin) > margin
        and left.direction.cross(point - origin) < -margin
    })

    if is_wide_enough {
      return without_repeats(corners_along(frame, arms) + [origin])
    }

    reach *= 2
  }

  junction_ring(frame, node)
}

// Returns a junction's corners from the right of the first of these arms to the left of the last.
fn corners_along(frame: Frame, arms: [Size]) -> List<Point> {
  proved require every arm in arms { arm < frame.ends.size }

  claim every arm in arms { has_cut(result, frame, arm) }
  claim has_only_corners(result, frame)
  claim arms.size > 0 or result.is_empty()

  var ring = List<Point>()
  for arm in arms {
    ring.push(frame.flanks[arm].entry)
    ring.append(frame.cut(arm))
    ring.push(frame.flanks[opposite(arm)].exit)
    ring.extend(frame.turns[opposite(arm)])
  }

  ring
}

// The band's corners are the ends of the link's two flanks.
pub spec fn has_flanks(band: Band, frame: Frame, link: Int) -> Bool {
  0 <= link
    and 2 * link + 1 < frame.flanks.size
    and identical(band.from.right, frame.flanks[2 * link].start)
    and identical(band.to.right, frame.flanks[2 * link].end)
    and identical(band.to.left, frame.flanks[2 * link + 1].start)
    and identical(band.from.left, frame.flanks[2 * link + 1].end)
}

// The junction has both ends of the cut of each arm at its node.
pub spec fn has_cuts(junction: Junction, frame: Frame) -> Bool {
  0 <= junction.node < frame.fans.size
    and every arm in frame.fans[junction.node] { has_cut(junction.polygon, frame, arm) }
}

pub spec fn cuts_coincide(frame: Frame, node: Size) -> Bool {
  node < frame.fans.size and every arm in frame.fans[node] {
    every other in frame.fans[node] { frame.corners_of(arm).spans(frame.corners_of(other)) }
  }
}

spec fn has_cut(ring: [Point], frame: Frame, arm: Size) -> Bool {
  arm < frame.flanks.size
    and opposite(arm) < frame.flanks.size
    and has_corner(ring, frame.flanks[arm].start)
    and has_corner(ring, frame.flanks[opposite(arm)].end)
}

// Only a short link adds points that aren't its flanks' or their turns.
pub spec fn has_only_corners(ring: [Point], frame: Frame) -> Bool {
  frame.has_short_link() or every point in ring { frame.has_corner(point) }
}
