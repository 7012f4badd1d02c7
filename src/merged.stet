// Builds the polygon of each merged junction.

import ./frame { Border, Frame, Gate }
import ./merges { Merges }
import ./mesh { Mesh }
import ./network { Point, Problem, link_of, opposite }
import ./regions { Region, Step, borders_of, union_of }
import ./rings { signed_area, turns_between, without_repeats }
import ./strips { cut_off }

// A union may move a point a little at each of its steps, so it gets this share of the tolerance.
const union_share = 1.0 / 32.0

// What fills the space around the links that were swallowed in one place.
pub data MergedJunction {
  node: Int,  // Its lowest-numbered node, which names it.
  nodes: List<Int>,  // These are in rising order,
  swallowed: List<Int>,  // and so are these links.
  links: List<Int>,  // Those whose bands meet it, along its polygon and then along each hole.
  polygon: List<Point>,  // This runs counterclockwise,
  holes: List<List<Point>>,  // and these clockwise.
}

// The nodes of one merged junction, the links that it swallows, and the arms whose bands meet it.
// They're all in rising order.
data Site { nodes: List<Size> = [], swallowed: List<Size> = [], arms: List<Size> = [] }

// Returns the merged junctions by their names, and all their borders.
pub fn junctions_of(frame: Frame, merges: Merges) -> (Map<Int, MergedJunction>, List<Border>)
    fails Problem {
  var junctions = Map<Int, MergedJunction>(), all_borders = List<Border>()
  for name, site in sites_of(frame, merges) {
    if site.nodes.is_empty() { continue }
    borders = borders_at(frame, merges, name, site) else fail :junction_too_thin(name)
    junctions[name] = MergedJunction {
      node: name,
      nodes: site.nodes.map(node => Int(node)),
      swallowed: site.swallowed.map(link => Int(link)),
      links: arms_along(borders).map(arm => Int(link_of(arm))),
      polygon: borders[0].ring,
      holes: borders[1..].map(hole => hole.ring),
    }

    all_borders.append(borders)
  }

  (junctions, all_borders)
}

// Returns a site for each node. It's empty unless the node names a merged junction.
fn sites_of(frame: Frame, merges: Merges) -> List<Site> {
  var sites = List.filled(merges.names.size, Site {})
  for node, name in merges.names {
    if name is some(lowest) { sites[lowest].nodes.push(node) }
  }

  for id, end in frame.ends {
    name = merges.names[end.arm.node] else continue
    if not merges.is_swallowed[link_of(id)] {
      sites[name].arms.push(id)
    } else if id % 2 == 0 {
      sites[name].swallowed.push(link_of(id))
    }
  }

  sites
}

// Returns a junction's outer border and then its holes, or none if rounding leaves it no area.
fn borders_at(frame: Frame, merges: Merges, name: Size, site: Site) -> List<Border>? {
  ids = site.arms + site.swallowed.map(link => Size(2 * link))
  hairlines = ids.map(id => frame.ends[id].arm.hairline())
  var tolerance = try hairlines.max()
  least = union_share * try hairlines.min()
  union = union_of(pieces_of(frame, merges, site), union_share * tolerance)

  // Closing gaps can flatten a thin junction, or a tiny band. It's then tried with less tolerance.
  while tolerance > least {
    traced = borders_of(mesh_of(frame, merges, site, union, tolerance))
    borders = outer_first(traced.map(steps => border_along(steps, name, tolerance)))
    is_sound = not borders.is_empty()
      and arms_along(borders).sorted() == site.arms
      and borders.all(border => border.gates.all(gate => is_whole(gate, frame, merges, tolerance)))
    if is_sound { return borders }
    tolerance /= 4.0
  }

  none
}

fn arms_along(borders: [Border]) -> List<Size> {
  borders.flat_map(border => border.gates.map(gate => gate.arm))
}

// Whether a gate spans its band's end, though its corners may have been merged with others.
fn is_whole(gate: Gate, frame: Frame, merges: Merges, tolerance: F64) -> Bool {
  (right, left) = corners_of(frame, merges, gate.arm)
  max((gate.right - right).length(), (gate.left - left).length()) <= 2.0 * tolerance
}

// Returns the outer border and then the holes, or nothing if the outer one has no area.
fn outer_first(take borders: List<Border>) -> List<Border> {
  outer = borders.max_by(border => signed_area(border.ring)) else return []
  if not (signed_area(outer.ring) > 0.0) { return [] }
  [outer] + borders.filter(border => signed_area(border.ring) < 0.0)
}

// Returns what a junction's nodes add, what its swallowed links cover, and its other links' cut-off
// ends.
fn pieces_of(frame: Frame, merges: Merges, site: Site) -> Region {
  var pieces = Region()
  for node in site.nodes {
    pieces.extend(merges.footprints.of(:node(node)))
    for id in frame.fans[node] {
      cover = merges.footprints.of(:link(link_of(id)))
      if not merges.is_swallowed[link_of(id)] {
        for ring in cover {
          pieces.push(cut_off(ring, frame.ends[id].arm, merges.setbacks[id]))
        }
      } else if id % 2 == 0 {
        pieces.extend(cover)
      }
    }
  }

  pieces
}

// Takes a junction's bands away from the union of its pieces. Each band's end is a tie that's
// tagged with its arm. The centerlines are ties too, to tell the junction from any scraps, and to
// hold it together where it has no width.
fn mesh_of(frame: Frame, merges: Merges, site: Site, union: Region, tolerance: F64) -> Mesh {
  // The bands go in first, so that they keep their own corners.
  var mesh = Mesh(tolerance)
  for id in site.arms {
    (arm, far) = (frame.ends[id].arm, opposite(id))
    (right, left) = corners_of(frame, merges, id)
    mesh.add_tie(right, left, id)
    mesh.add_tie(right.mix(left, arm.right / arm.width()), arm.origin)

    // A band is added once, even if both its ends meet the junction. It outweighs the union, so
    // that a centerline that strays into it isn't a border.
    if id < far or merges.names[arm.node] != merges.names[frame.ends[far].arm.node] {
      (far_right, far_left) = corners_of(frame, merges, far)
      mesh.add_ring([left, right, far_left, far_right], -2.0)
    }
  }

  for ring in union { mesh.add_ring(ring) }
  for link in site.swallowed {
    mesh.add_tie(frame.ends[2 * link].arm.origin, frame.ends[2 * link + 1].arm.origin)
  }

  mesh
}

// Returns the right and left corners where an arm's band starts.
fn corners_of(frame: Frame, merges: Merges, id: Size) -> (Point, Point) {
  (end, setback) = (frame.ends[id], merges.setbacks[id])
  if setback == end.setback() {
    return (frame.flanks[id].start, frame.flanks[opposite(id)].end)
  }

  (end.arm.point(setback, -end.arm.right), end.arm.point(setback, end.arm.left))
}

// Keeps just the points of a border where it really turns, and the corners of its bands.
fn border_along(steps: [Step], node: Size, tolerance: F64) -> Border {
  var openings = List<(Size, Size)>()
  for at, step in steps {
    if step.tag is some(arm) and steps[(at + steps.size - 1) % steps.size].tag != arm {
      openings.push((arm, at))
    }
  }

  (_, start) = openings.min_by(((arm, _)) => arm) else return Border {
    node,
    ring: corners_around(steps.map(step => step.point), tolerance),
    gates: [],
  }

  path = steps[start..] + steps[..=start]
  var ring = List<Point>(), gates = List<Gate>(), at = 0
  while at < steps.size and path[at].tag is some(arm) {
    right = path[at].point
    while at < steps.size and path[at].tag == arm { at += 1 }
    left = path[at].point

    var between = List<Point>()
    while at < steps.size and path[at].tag is none {
      between.push(path[at].point)
      at += 1
    }

    turns = turns_between(left, between, path[at].point, tolerance)
    ring.extend([right, left] + turns)
    gates.push(Gate { arm, right, left, turns })
  }

  Border { node, ring: without_repeats(ring), gates }
}

// The point that's farthest from another is sure to be a real corner, so it starts there.
fn corners_around(points: [Point], tolerance: F64) -> List<Point> {
  start = points.find_max_by(point => (point - points[0]).length()) else return []
  corner = points[start]
  [corner] + turns_between(corner, points[start + 1..] + points[..start], corner, tolerance)
}
