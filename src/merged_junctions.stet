// Builds the polygon of each merged junction that a plan calls for.

import ./frame { Border, Corners, Frame, Gate }
import ./merge_plan { MergePlan }
import ./mesh { Mesh }
import ./network { Point, Problem, is_from_arm, link_of, opposite }
import ./regions { Region, Step, borders_of, union_of }
import ./rings { has_corner, signed_area, turns_between, without_repeats }
import ./strips { cut_off, is_wider_than }

// A union may move a point a little at each of its steps, so it gets this share of the tolerance.
const union_share = 1.0 / 32.0

// This many centerlines can't cross often enough to be worth leaving any out of a mesh.
const few_links = 32

// A link that covers this many tolerances beside its centerline is in no danger of being flattened.
const solid_width = 1000.0

// What fills the space around the links that were swallowed in one place.
pub data MergedJunction {
  node: Int,  // Its lowest-numbered node, which names it.
  nodes: List<Int>,  // These are in rising order,
  swallowed: List<Int>,  // and so are these links.
  links: List<Int>,  // Those whose bands meet it, along its polygon and then along each hole.
  polygon: List<Point>,  // This runs counterclockwise,
  holes: List<List<Point>>,  // and these clockwise.
}

// The nodes of one merged junction, the links that it swallows, and the arms whose bands meet it.
// They're all in rising order.
data Site { nodes: List<Size> = [], swallowed: List<Size> = [], arms: List<Size> = [] }

pub data Built {
  junctions: Map<Int, MergedJunction>,  // These are keyed by their names.
  borders: List<Border>,                // Those of all the junctions.
}

pub fn build(frame: Frame, plan: MergePlan, min_hole_area: F64) -> Built fails Problem {
  proved require plan.fits(frame)

  claim never panics
  claim if fails problem {
    problem is :junction_too_thin(node) and 0 <= node < frame.fans.size
  }

  claim if succeeds {
    every name, junction in result.junctions {
      junction.node == name and is_sound(junction, frame, plan)
    }
  }

  // There's a junction for each site. It follows borders that don't depend on `min_hole_area`.
  claim if succeeds {
    sites = sites_of(frame, plan)
    (every name, _ in result.junctions {
      0 <= name < sites.size and not sites[name].nodes.is_empty()
    })
      and every name, site in sites {
        site.nodes.is_empty()
          or (result.junctions.get(name) is some(junction)
            and borders_at(frame, plan, name, site) is some(traced)
            and has_rings_of(junction, traced, min_hole_area))
      }
  }

  claim if succeeds {
    every it in plan.names {
      if it is some(name) { result.junctions.has(name) }
    }
  }

  claim if succeeds {
    every border in result.borders {
      result.junctions.get(border.node) is some(junction)
        and is_border_of(border, junction, frame, plan)
    }
  }

  claim if succeeds {
    every id, end in frame.ends {
      plan.names[end.arm.node] is none or plan.is_swallowed[id / 2] or has_gate(result.borders, id)
    }
  }

  var junctions = Map<Int, MergedJunction>(), all_borders = List<Border>()
  for name, site in sites_of(frame, plan) {
    invariant every it, junction in junctions {
      it < name and junction.node == it and is_sound(junction, frame, plan)
    }

    invariant every id, end in frame.ends {
      (plan.names[end.arm.node] else name) >= name
        or plan.is_swallowed[id / 2]
        or has_gate(all_borders, id)
    }

    if site.nodes.is_empty() { continue }
    (junction, borders) =
      junction_at(frame, plan, name, site, min_hole_area) else fail :junction_too_thin(name)
    junctions[name] = junction
    all_borders.append(borders)
  }

  Built { junctions, borders: all_borders }
}

// Returns a site for each node. It's empty unless the node names a merged junction.
fn sites_of(frame: Frame, plan: MergePlan) -> List<Site> {
  proved require plan.fits(frame)

  claim never panics
  claim result.size == frame.fans.size
  claim every name, site in result { site.is_named(name, frame, plan) }

  var sites = List.filled(plan.names.size, Site {})
  for node, name in plan.names {
    if name is some(lowest) { sites[lowest].nodes.push(node) }
  }

  for id, end in frame.ends {
    invariant sites.size == frame.fans.size and every it, site in sites {
      site.fits(frame)
        and site.has_nodes(it, sites.size, plan)
        and site.has_links(it, id, frame, plan)
    }

    name = plan.names[end.arm.node] else continue
    if not plan.is_swallowed[link_of(id)] {
      sites[name].arms.push(id)
    } else if is_from_arm(id) {
      sites[name].swallowed.push(link_of(id))
    }
  }

  sites
}

fn junction_at(
  frame: Frame,
  plan: MergePlan,
  name: Size,
  site: Site,
  min_hole_area: F64,
) -> (MergedJunction, List<Border>)? {
  proved require name < frame.fans.size and site.is_named(name, frame, plan)

  claim never panics
  claim if result is some((junction, borders)) {
    junction.node == name
      and is_sound(junction, frame, plan)
      and (every border in borders { is_border_of(border, junction, frame, plan) })
      and every arm in site.arms { has_gate(borders, arm) }
  }

  claim if result is some((junction, _)) {
    borders_at(frame, plan, name, site) is some(traced)
      and has_rings_of(junction, traced, min_hole_area)
  }

  borders = without_small_holes(try borders_at(frame, plan, name, site), min_hole_area)
  junction = MergedJunction {
    node: name,
    nodes: widened(site.nodes),
    swallowed: widened(site.swallowed),
    links: arms_along(borders).map(arm => Int(link_of(arm))),
    polygon: borders[0].ring,
    holes: borders[1..].map(hole => hole.ring),
  }

  prove every at, border in borders { at == 0 or identical(junction.holes[at - 1], border.ring) }
  (junction, borders)
}

// A hole that a band meets has that band inside it, so it stays, or the junction would overlap it.
fn without_small_holes(take borders: List<Border>, min_area: F64) -> List<Border> {
  proved require are_outer_first(borders)

  claim never panics
  claim are_outer_first(result) and identical(result[0], (old borders)[0])
  claim every kept in result {
    not is_to_fill(kept, min_area) and any border in old borders { identical(kept, border) }
  }

  claim every border in old borders {
    is_to_fill(border, min_area) or any kept in result { identical(kept, border) }
  }

  borders.retain(
    border => not (border.gates.is_empty() and 0.0 < -signed_area(border.ring) < min_area)
  )
  borders
}

fn widened(ids: [Size]) -> List<Int> {
  claim every id: Size { result.has(id) == ids.has(id) }

  ids.map(id => Int(id))
}

// Returns a junction's outer border and then its holes, or none if rounding leaves it no area.
fn borders_at(frame: Frame, plan: MergePlan, name: Size, site: Site) -> List<Border>? {
  proved require plan.fits(frame) and site.fits(frame)

  claim never panics
  claim if result is some(borders) {
    are_outer_first(borders)
      and (every arm in site.arms { has_gate(borders, arm) })
      and every border in borders {
        border.node == name
          and has_its_gates(border)
          and every gate in border.gates { site.arms.has(gate.arm) }
      }
  }

  var tolerance = 0.0, least = F64.infinity()
  for node in site.nodes {
    for id in frame.fans[node] {
      hairline = frame.ends[id].arm.hairline()
      (tolerance, least) = (max(tolerance, hairline), min(least, union_share * hairline))
    }
  }

  union = union_of(pieces_of(frame, plan, site), union_share * tolerance)

  // Closing gaps can flatten a thin junction, or a tiny band. It's then tried with less tolerance.
  while tolerance > least {
    traced = borders_of(mesh_of(frame, plan, site, union, tolerance))
    borders = outer_first(traced.map(steps => border_along(steps, name, tolerance)))
    is_usable = not borders.is_empty()
      and arms_along(borders).sorted() == site.arms
      and borders.all(border => border.gates.all(gate => is_whole(gate, frame, plan, tolerance)))
    if is_usable { return borders }
    tolerance /= 4.0
  }

  none
}

fn arms_along(borders: [Border]) -> List<Size> {
  claim every arm in result { has_gate(borders, arm) }
  claim every border in borders {
    every gate in border.gates { result.has(gate.arm) }
  }

  borders.flat_map(border => border.gates.map(gate => gate.arm))
}

// Whether a gate spans its band's end, though its corners may have been merged with others.
fn is_whole(gate: Gate, frame: Frame, plan: MergePlan, tolerance: F64) -> Bool {
  proved require plan.fits(frame) and gate.arm < frame.ends.size

  Corners { left, right } = planned_corners(frame, plan, gate.arm)
  max((gate.corners.right - right).length(), (gate.corners.left - left).length()) <= 2.0 * tolerance
}

// Returns the outer border and then the holes, or nothing if the outer one has no area.
fn outer_first(take borders: List<Border>) -> List<Border> {
  claim never panics
  claim result.is_empty() or are_outer_first(result)
  claim every kept in result {
    any border in old borders { identical(kept, border) }
  }

  outer = borders.max_by(border => signed_area(border.ring)) else return []
  if not (signed_area(outer.ring) > 0.0) { return [] }
  [outer] + borders.filter(border => signed_area(border.ring) < 0.0)
}

// Returns what a junction's nodes add, what its swallowed links cover, and its other links' cut-off
// ends.
fn pieces_of(frame: Frame, plan: MergePlan, site: Site) -> Region {
  proved require plan.fits(frame) and site.fits(frame)

  claim never panics

  var pieces = Region()
  for node in site.nodes {
    pieces.extend(plan.footprints.of(:node(node)))
    for id in frame.fans[node] {
      footprint = plan.footprints.of(:link(link_of(id)))
      if not plan.is_swallowed[link_of(id)] {
        for ring in footprint {
          pieces.push(cut_off(ring, frame.ends[id].arm, plan.setbacks[id]))
        }
      } else if is_from_arm(id) {
        pieces.extend(footprint)
      }
    }
  }

  pieces
}

// Takes a junction's bands away from the union of its pieces. Each band's end is a tie that's
// tagged with its arm. The centerlines are ties too, to tell the junction from any scraps, and to
// hold it together where it has no width.
fn mesh_of(frame: Frame, plan: MergePlan, site: Site, union: Region, tolerance: F64) -> Mesh {
  proved require plan.fits(frame) and site.fits(frame)

  claim never panics

  // The bands go in first, so that they keep their own corners.
  var mesh = Mesh(tolerance)
  for id in site.arms {
    (arm, far) = (frame.ends[id].arm, opposite(id))
    Corners { left, right } = planned_corners(frame, plan, id)
    mesh.add_tie(right, left, id)
    if needs_tie(frame, plan, site, link_of(id), tolerance) {
      mesh.add_tie(right.mix(left, arm.right / arm.width()), arm.origin)
    }

    // A band is added once, even if both its ends meet the junction. It outweighs the union, so
    // that a centerline that strays into it isn't a border.
    if id < far or plan.names[arm.node] != plan.names[frame.ends[far].arm.node] {
      far_corners = planned_corners(frame, plan, far)
      mesh.add_ring([left, right, far_corners.left, far_corners.right], -2.0)
    }
  }

  for ring in union { mesh.add_ring(ring) }

  // If there's no band, it takes at least one centerline to tell the junction from scraps.
  var has_tie = not site.arms.is_empty()
  for link in site.swallowed {
    (from, to) = frame.ends_of(link)
    if from.arm.has_length() and (not has_tie or needs_tie(frame, plan, site, link, tolerance)) {
      mesh.add_tie(from.arm.origin, to.arm.origin)
      has_tie = true
    }
  }

  mesh
}

// The centerlines of a tangle cross millions of times. So a large junction does without those that
// are sure to be held together by their own links' footprints.
fn needs_tie(frame: Frame, plan: MergePlan, site: Site, link: Size, tolerance: F64) -> Bool {
  proved require plan.fits(frame) and link < frame.link_count()

  (footprint, arm) = (plan.footprints.of(:link(link)), frame.arm_along(link))
  site.swallowed.size + site.arms.size <= few_links
    or not is_wider_than(footprint, arm, solid_width * tolerance)
}

// Returns the corners where an arm's band starts, once it's cut back.
fn planned_corners(frame: Frame, plan: MergePlan, id: Size) -> Corners {
  proved require plan.fits(frame) and id < frame.ends.size

  (end, setback) = (frame.ends[id], plan.setbacks[id])
  if setback == end.setback() {
    return Corners { left: frame.flanks[opposite(id)].end, right: frame.flanks[id].start }
  }

  Corners {
    left: end.arm.point(setback, end.arm.left),
    right: end.arm.point(setback, -end.arm.right),
  }
}

// Keeps just the points of a border where it really turns, and the corners of its bands.
fn border_along(steps: [Step], node: Size, tolerance: F64) -> Border {
  claim never panics
  claim result.node == node and has_its_gates(result)

  var openings = List<(Size, Size)>()
  for at, step in steps {
    if step.tag is some(arm) and steps[(at + steps.size - 1) % steps.size].tag != arm {
      openings.push((arm, at))
    }
  }

  (_, start) = openings.min_by(((arm, _)) => arm) else return Border {
    node,
    ring: corners_around(steps.map(step => step.point), tolerance),
    gates: [],
  }

  path = steps[start..] + steps[..=start]
  var ring = List<Point>(), gates = List<Gate>(), at = 0
  while at < steps.size and path[at].tag is some(arm) {
    right = path[at].point
    while at < steps.size and path[at].tag == arm { at += 1 }
    left = path[at].point

    var between = List<Point>()
    while at < steps.size and path[at].tag is none {
      between.push(path[at].point)
      at += 1
    }

    turns = turns_between(left, between, path[at].point, tolerance)
    ring.extend([right, left] + turns)
    gates.push(Gate { arm, corners: Corners { left, right }, turns })
  }

  Border { node, ring: without_repeats(ring), gates }
}

// The point that's farthest from another is sure to be a real corner, so it starts there.
fn corners_around(points: [Point], tolerance: F64) -> List<Point> {
  start = points.find_max_by(point => (point - points[0]).length()) else return []
  corner = points[start]
  [corner] + turns_between(corner, points[start + 1..] + points[..start], corner, tolerance)
}

pub spec fn MergedJunction.has_area(self) -> Bool {
  signed_area(@polygon) > 0.0 and every hole in @holes { signed_area(hole) < 0.0 }
}

spec fn MergedJunction.has_corner(self, point: Point) -> Bool {
  has_corner(@polygon, point) or any hole in @holes { has_corner(hole, point) }
}

pub spec fn MergedJunction.has_corners(self, corners: Corners) -> Bool {
  @has_corner(corners.left) and @has_corner(corners.right)
}

// The junction has an area. It lists the nodes that have its name, and the swallowed links that
// start at those.
pub spec fn is_sound(junction: MergedJunction, frame: Frame, plan: MergePlan) -> Bool {
  plan.fits(frame)
    and junction.has_area()
    and (every node, name in plan.names {
      junction.nodes.has(node) == is_name(name, junction.node)
    })
    and every link, is_swallowed in plan.is_swallowed {
      junction.swallowed.has(link)
        == (is_swallowed and is_name(plan.names[frame.ends[2 * link].arm.node], junction.node))
    }
}

// The junction has the outer border as its polygon, and just the holes that aren't to be filled.
spec fn has_rings_of(junction: MergedJunction, borders: [Border], min_area: F64) -> Bool {
  are_outer_first(borders)
    and identical(junction.polygon, borders[0].ring)
    and (every at, border in borders {
      at == 0 or is_to_fill(border, min_area) or junction.has_hole(border.ring)
    })
    and every hole in junction.holes {
      any at, border in borders {
        at > 0 and identical(hole, border.ring) and not is_to_fill(border, min_area)
      }
    }
}

// Each open junction has a filled one with the same polygon. That has all its holes that aren't
// under `min_area`, and no new ones.
pub spec fn keeps_large_holes(
  open: Map<Int, MergedJunction>,
  filled: Map<Int, MergedJunction>,
  min_area: F64,
) -> Bool {
  every name, before in open {
    filled.get(name) is some(after)
      and identical(after.polygon, before.polygon)
      and (every hole in before.holes { -signed_area(hole) < min_area or after.has_hole(hole) })
      and every hole in after.holes { before.has_hole(hole) }
  }
}

pub proof fn junctions_keep_large_holes(frame: Frame, plan: MergePlan, min_area: F64) {
  require plan.fits(frame)

  claim if build(frame, plan, 0.0) returns open and build(frame, plan, min_area) returns filled {
    keeps_large_holes(open.junctions, filled.junctions, min_area)
  }
}

spec fn MergedJunction.has_hole(self, ring: [Point]) -> Bool {
  any hole in @holes { identical(hole, ring) }
}

spec fn is_name(name: Size?, node: Int) -> Bool { name is some(it) and it == node }

// The border's gates are for arms at its junction, and have corners of that.
pub spec fn is_border_of(
  border: Border,
  junction: MergedJunction,
  frame: Frame,
  plan: MergePlan,
) -> Bool {
  plan.fits(frame)
    and border.node < frame.fans.size
    and border.ring.size > 0
    and border.is_below(frame.ends.size)
    and border.node == junction.node
    and every gate in border.gates {
      is_name(plan.names[frame.ends[gate.arm].arm.node], border.node)
        and junction.has_corners(gate.corners)
    }
}

pub spec fn has_gate(borders: [Border], arm: Int) -> Bool {
  any border in borders {
    any gate in border.gates { gate.arm == arm }
  }
}

spec fn are_outer_first(borders: [Border]) -> Bool {
  borders.size > 0 and every at, border in borders {
    if at == 0 { signed_area(border.ring) > 0.0 } else { signed_area(border.ring) < 0.0 }
  }
}

spec fn is_to_fill(border: Border, min_area: F64) -> Bool {
  border.gates.is_empty()
    and signed_area(border.ring) < 0.0
    and -signed_area(border.ring) < min_area
}

spec fn has_its_gates(border: Border) -> Bool {
  every gate in border.gates { gate.corners.are_in(border.ring) }
}

spec fn Site.fits(self, frame: Frame) -> Bool {
  (every node in @nodes { node < frame.fans.size })
    and (every link in @swallowed { link < frame.link_count() })
    and every arm in @arms { arm < frame.ends.size }
}

spec fn Site.is_named(self, name: Int, frame: Frame, plan: MergePlan) -> Bool {
  @fits(frame)
    and @has_nodes(name, frame.fans.size, plan)
    and @has_links(name, frame.ends.size, frame, plan)
}

// Of the first `count` nodes, the site has those with its name. It has no others.
spec fn Site.has_nodes(self, name: Int, count: Int, plan: MergePlan) -> Bool {
  every node, it in plan.names { @nodes.has(node) == (node < count and is_name(it, name)) }
}

// Likewise for the first `count` arms.
spec fn Site.has_links(self, name: Int, count: Int, frame: Frame, plan: MergePlan) -> Bool {
  plan.fits(frame) and every id, end in frame.ends {
    is_here = id < count and is_name(plan.names[end.arm.node], name)
    @arms.has(id) == (is_here and not plan.is_swallowed[id / 2])
      and (id % 2 == 1 or @swallowed.has(id / 2) == (is_here and plan.is_swallowed[id / 2]))
  }
}
