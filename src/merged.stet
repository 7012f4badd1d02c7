// Builds the polygon of each merged junction.

import ./frame { Frame, Gate }
import ./merges { Merges }
import ./mesh { Mesh }
import ./network { Point, Problem, link_of, opposite }
import ./regions { Region, Step, borders_of, union_of }
import ./rings { signed_area, turns_between, without_repeats }
import ./strips { cut_off }

// A union may move a point a little at each of its steps, so it gets this share of the tolerance.
const union_share = 1.0 / 32.0

// What fills the space around the links that were swallowed in one place.
pub data MergedJunction {
  node: Int,  // Its lowest-numbered node, which names it.
  nodes: List<Int>,  // These are in rising order,
  swallowed: List<Int>,  // and so are these links.
  links: List<Int>,  // Those whose bands meet it, along its polygon and then along each hole.
  polygon: List<Point>,  // This runs counterclockwise,
  holes: List<List<Point>>,  // and these clockwise.
}

// The polygon or a hole of a merged junction, and the bands that meet it there.
pub data Border { ring: List<Point>, gates: List<Gate> }

// Returns the nodes of each merged junction, by its name.
pub fn members_of(merges: Merges) -> Map<Size, List<Size>> {
  var members = Map<Size, List<Size>>()
  for node, name in merges.names {
    if name is some(lowest) { members.get_or_insert(lowest, []).push(node) }
  }

  members
}

// Returns the junction of some nodes, and its borders.
pub fn merged_junction(
  frame: Frame,
  merges: Merges,
  name: Size,
  nodes: [Size],
) -> (MergedJunction, List<Border>) fails Problem {
  var swallowed = List<Size>(), arms = List<Size>(), tolerance = 0.0, finest = F64.infinity()
  for node in nodes {
    for id in frame.fans[node] {
      tolerance = max(tolerance, frame.ends[id].arm.hairline())
      finest = min(finest, frame.ends[id].arm.hairline())
      if not merges.is_swallowed[link_of(id)] {
        arms.push(id)
      } else if id % 2 == 0 {
        swallowed.push(link_of(id))
      }
    }
  }

  arms.sort()
  swallowed.sort()
  union = union_of(pieces_of(frame, merges, nodes), union_share * tolerance)

  // Closing gaps can flatten a thin junction, or a tiny band. It's then tried with less tolerance.
  while tolerance > union_share * finest {
    // The bands go in first, so that they keep their own corners.
    var mesh = Mesh(tolerance)
    add_bands(edit mesh, frame, merges, arms)
    for ring in union { mesh.add_ring(ring) }

    // The centerlines tell the junction from any scraps, and hold it together where it has no
    // width.
    for link in swallowed {
      mesh.add_tie(frame.ends[2 * link].arm.origin, frame.ends[2 * link + 1].arm.origin)
    }

    borders = outer_first(borders_of(mesh).map(steps => border_along(steps, tolerance)))
    gates = borders.flat_map(border => border.gates)
    met = gates.map(gate => gate.arm)
    if borders.is_empty()
        or met.sorted() != arms
        or not gates.all(gate => is_whole(gate, frame, merges, tolerance)) {
      tolerance /= 4.0
      continue
    }

    junction = MergedJunction {
      node: name,
      nodes: nodes.map(node => Int(node)),
      swallowed: swallowed.map(link => Int(link)),
      links: met.map(arm => Int(link_of(arm))),
      polygon: borders[0].ring,
      holes: borders[1..].map(hole => hole.ring),
    }

    return (junction, borders)
  }

  fail :junction_too_thin(name)
}

// Whether a gate spans its band's end, though its corners may have been merged with others.
fn is_whole(gate: Gate, frame: Frame, merges: Merges, tolerance: F64) -> Bool {
  (right, left) = corners_of(frame, merges, gate.arm)
  max((gate.right - right).length(), (gate.left - left).length()) <= 2.0 * tolerance
}

// Returns the outer border and then the holes, or nothing if the outer one has no area.
fn outer_first(take borders: List<Border>) -> List<Border> {
  outer = borders.max_by(border => signed_area(border.ring)) else return []
  if not (signed_area(outer.ring) > 0.0) { return [] }
  [outer] + borders.filter(border => signed_area(border.ring) < 0.0)
}

// Returns what some nodes add, what their swallowed links cover, and their other links' cut-off
// ends.
fn pieces_of(frame: Frame, merges: Merges, nodes: [Size]) -> Region {
  var pieces = Region()
  for node in nodes {
    pieces.extend(merges.footprints.of(:node(node)))
    for id in frame.fans[node] {
      cover = merges.footprints.of(:link(link_of(id)))
      if not merges.is_swallowed[link_of(id)] {
        for ring in cover {
          pieces.push(cut_off(ring, frame.ends[id].arm, merges.setbacks[id]))
        }
      } else if id % 2 == 0 {
        pieces.extend(cover)
      }
    }
  }

  pieces
}

// Takes each arm's band away, and ties its end to its node. The end is tagged with the arm. A band
// outweighs the junction, so that a centerline that strays into it isn't a border.
fn add_bands(edit mesh: Mesh, frame: Frame, merges: Merges, arms: [Size]) {
  for id in arms {
    (arm, far) = (frame.ends[id].arm, opposite(id))
    (right, left) = corners_of(frame, merges, id)
    mesh.add_tie(right, left, id)
    mesh.add_tie(right.mix(left, arm.right / arm.width()), arm.origin)

    // A band whose ends both meet this junction is only added once.
    if id < far or merges.names[arm.node] != merges.names[frame.ends[far].arm.node] {
      (far_right, far_left) = corners_of(frame, merges, far)
      mesh.add_ring([left, right, far_left, far_right], -2.0)
    }
  }
}

// Returns the right and left corners where an arm's band starts.
fn corners_of(frame: Frame, merges: Merges, id: Size) -> (Point, Point) {
  (end, setback) = (frame.ends[id], merges.setbacks[id])
  if setback == end.setback() {
    return (frame.flanks[id].start, frame.flanks[opposite(id)].end)
  }

  (end.arm.point(setback, -end.arm.right), end.arm.point(setback, end.arm.left))
}

// Keeps just the points of a border where it really turns, and the corners of its bands.
fn border_along(steps: [Step], tolerance: F64) -> Border {
  var openings = List<(Size, Size)>()
  for at, step in steps {
    if step.tag is some(arm) and steps[(at + steps.size - 1) % steps.size].tag != arm {
      openings.push((arm, at))
    }
  }

  (_, start) = openings.min_by(((arm, _)) => arm) else return bare_border(steps, tolerance)
  path = steps[start..] + steps[..=start]
  var ring = List<Point>(), gates = List<Gate>(), at = 0
  while at < steps.size and path[at].tag is some(arm) {
    right = path[at].point
    while at < steps.size and path[at].tag == arm { at += 1 }
    left = path[at].point

    var between = List<Point>()
    while at < steps.size and path[at].tag is none {
      between.push(path[at].point)
      at += 1
    }

    turns = turns_between(left, between, path[at].point, tolerance)
    ring.extend([right, left] + turns)
    gates.push(Gate { arm, right, left, turns, next: path[at].tag else arm })
  }

  Border { ring: without_repeats(ring), gates }
}

// The point that's farthest from another is sure to be a real corner, so it starts there.
fn bare_border(steps: [Step], tolerance: F64) -> Border {
  points = steps.map(step => step.point)
  start = points.find_max_by(point => (point - points[0]).length())
    else return Border { ring: [], gates: [] }
  corner = points[start]
  turns = turns_between(corner, points[start + 1..] + points[..start], corner, tolerance)
  Border { ring: [corner] + turns, gates: [] }
}
