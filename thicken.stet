// Turns a network of centerlines into bands, junctions and outlines that meet cleanly.
//
// Left, right and counterclockwise all suppose that y points up. Nodes and links are named by their
// positions in the lists that you pass in.

pub module

part proofs/terms, proofs/thicken

import ./src/fans
import ./src/frame { Border, Frame, frame_of }
import ./src/merge_plan { MergePlan }
import ./src/merged_junctions
import ./src/network
import ./src/outlines
import ./src/polygons
import ./src/reports { is_reported, reports_short_links, short_links_of }
import ./src/rings
import ./src/strays { Shrunk, shrink_strays }

pub type Point = network.Point
pub type Link = network.Link
pub type Problem = network.Problem
pub type Band = polygons.Band
pub type Corners = frame.Corners
pub type Junction = polygons.Junction
pub type MergedJunction = merged_junctions.MergedJunction
pub type Outline = outlines.Outline
pub type Edge = outlines.Edge
pub type Source = outlines.Source
pub type Side = network.Side
pub type ShortLink = reports.ShortLink

pub data Layout {
  bands: List<Band>,          // There's one for each link, in the same order.
  junctions: List<Junction>,  // These are in the order of their nodes.
  outlines: List<Outline>,
  short_links: List<ShortLink>,
}

// What becomes of a link when short links are merged. A merged junction is named by its lowest
// node.
pub type Body = band(Band) | swallowed(label: Text, junction: Int)

pub fn Body.label(self) -> Str {
  match self {
    :band(band) => band.label
    :swallowed(label, _) => label
  }
}

pub data MergedLayout {
  bodies: List<Body>,  // There's one for each link, in the same order.
  junctions: List<Junction>,  // These are at the nodes that aren't merged, in their order.
  merged_junctions: Map<Int, MergedJunction>,  // These are keyed by their names, in rising order.
  outlines: List<Outline>,
  short_links: List<ShortLink>,
}

pub fn point(x: F64, y: F64) -> Point { Point { x, y } }

// Returns the area of a polygon, which is negative if it runs clockwise.
pub fn signed_area(polygon: [Point]) -> F64 { rings.signed_area(polygon) }

// Thickens a network. A corner is beveled if it would be farther from its node than `miter_limit`
// times the wider of the two sides that meet there.
pub fn lay_out(nodes: [Point], links: [Link], miter_limit: F64 = 4.0) -> Layout fails Problem {
  claim never panics

  // Nothing is drawn from numbers that have no meaning.
  claim if succeeds {
    miter_limit >= 1.0 and every node in nodes { node.is_finite() }
  }

  claim if succeeds {
    every link in links { network.is_well_formed(link, nodes.size) }
  }

  // A refusal names something that's really at fault.
  claim if fails :bad_miter_limit { not (miter_limit >= 1.0) }
  claim if fails problem { network.is_fair(problem, nodes, links) }

  // Every link gets one band.
  claim if succeeds {
    result.bands.size == links.size
      and every id, link in links { result.bands[id].label == link.label }
  }

  // A band's end corners are corners both of its own polygon and of its junctions'.
  claim if succeeds {
    every band in result.bands {
      band.from.are_in(band.polygon) and band.to.are_in(band.polygon)
    }
  }

  claim if succeeds {
    every junction in result.junctions { meets_its_bands(junction, links, result.bands) }
  }

  // Bands that meet with no junction share their corners.
  claim if succeeds {
    every node in 0..nodes.size { has_no_gap(node, links, result.bands, result.junctions) }
  }

  // A junction lists the links at its node, counterclockwise.
  claim if succeeds {
    every junction in result.junctions { lists_its_links(junction, nodes, links) }
  }

  // A link is reported exactly when its corners leave no length between them. Any other link's band
  // has just its four end corners.
  claim if succeeds and frame_of(nodes, links, miter_limit) returns frame {
    reports_short_links(result.short_links, frame)
      and identical(result.short_links, short_links_of(frame))
  }

  claim if succeeds {
    every id, band in result.bands {
      is_reported(id, result.short_links) or band.has_straight_ends()
    }
  }

  // No corner spikes past the limit. A short link's corners are moved, and are left to the tests.
  claim if succeeds and frame_of(nodes, links, miter_limit) returns frame {
    not result.short_links.is_empty()
      or every junction in result.junctions { frame.allows_all(junction.polygon, miter_limit) }
  }

  // No polygon is inside out.
  claim if succeeds {
    every band in result.bands { signed_area(band.polygon) > 0.0 }
  }

  claim if succeeds {
    every junction in result.junctions { signed_area(junction.polygon) > 0.0 }
  }

  claim if succeeds {
    every outline in result.outlines { outline.is_closed() }
  }

  // An edge that names a side of a link runs between that side's two corners.
  claim if succeeds {
    every outline in result.outlines {
      every edge in outline.edges { borders_its_band(edge, result.bands) }
    }
  }

  // Every side that has a length is in an outline, unless it faces a room or a space that's closed
  // up.
  claim if succeeds and frame_of(nodes, links, miter_limit) returns frame {
    frame.has_loops()
      and every arms in frame.loops { outlines.is_outlined(frame, arms, result.outlines) }
  }

  if not (miter_limit >= 1.0) { fail :bad_miter_limit }
  frame = frame_of(nodes, links, miter_limit)
  spec arms = frame.arms()

  var bands = List<Band>(), junctions = List<Junction>()
  for id, link in links {
    invariant bands.size == id
      and every done, band in bands { polygons.has_flanks(band, frame, done) }

    bands.push(polygons.band_of(frame, id, link.label))
  }

  for node in 0..nodes.size {
    invariant every junction in junctions { meets_its_bands(junction, links, bands) }
    invariant frame.has_short_link()
      or every junction in junctions { frame.allows_all(junction.polygon, miter_limit) }

    if polygons.junction_at(frame, node) is some(junction) {
      proof links_follow_arms(junction, frame.fans[node], arms, nodes, links)
      junctions.push(junction)
    } else {
      proof bands_follow_cuts(node, frame, links, bands)
    }
  }

  Layout {
    bands,
    junctions,
    outlines: outlines.outlines_of(frame),
    short_links: short_links_of(frame),
  }
}

// Thickens a network as `lay_out` does, but merges each place that has short links into one
// junction. A hole in such a junction is filled if its area is under `min_hole_area`, unless a band
// meets it.
pub fn lay_out_merged(
  nodes: [Point],
  links: [Link],
  miter_limit: F64 = 4.0,
  min_hole_area: F64 = 0.0,
) -> MergedLayout fails Problem {
  claim never panics

  // Nothing is drawn from numbers that have no meaning, and a refusal names what's at fault.
  claim if succeeds {
    miter_limit >= 1.0
      and (every node in nodes { node.is_finite() })
      and every link in links { network.is_well_formed(link, nodes.size) }
  }

  claim if fails :bad_miter_limit { not (miter_limit >= 1.0) }
  claim if fails problem { network.is_fair_when_merging(problem, nodes, links) }

  // Every link has its label, and either has one band or is swallowed by one junction.
  claim if succeeds {
    result.bodies.size == links.size and every id, body in result.bodies {
      body.label() == links[id].label and is_band_or_swallowed(id, body, result.merged_junctions)
    }
  }

  // Short links are reported just as `lay_out` reports them, unless one of those is tiny. Whatever
  // is reported is swallowed.
  claim if succeeds and frame_of(nodes, links, miter_limit) returns plain {
    reports_tiny_link(short_links_of(plain), nodes, links)
      or identical(result.short_links, short_links_of(plain))
  }

  claim if succeeds {
    every id, body in result.bodies {
      body is :swallowed(_, _) or not is_reported(id, result.short_links)
    }
  }

  // A band has just its four end corners, and they're corners of its junctions too.
  claim if succeeds {
    every body in result.bodies {
      if body is :band(band) { is_whole_band(band) }
    }
  }

  claim if succeeds {
    every junction in result.junctions { meets_its_bodies(junction, links, result.bodies) }
  }

  claim if succeeds {
    every name, junction in result.merged_junctions {
      junction.node == name and merged_meets_its_bodies(junction, links, result.bodies)
    }
  }

  // A hole that isn't under the size is as it would be with a size of 0, and so is its junction's
  // polygon. No hole is made.
  claim if succeeds
      and shrink_strays(nodes, links, miter_limit) returns shrunk
      and merge_plan.plan_of(shrunk, miter_limit) returns plan
      and merged_junctions.build(shrunk.frame, plan, 0.0) returns open {
    merged_junctions.keeps_large_holes(open.junctions, result.merged_junctions, min_hole_area)
  }

  // No junction is inside out.
  claim if succeeds {
    (every junction in result.junctions { signed_area(junction.polygon) > 0.0 })
      and every _, junction in result.merged_junctions { junction.has_area() }
  }

  claim if succeeds {
    every outline in result.outlines { outline.is_closed() }
  }

  if not (miter_limit >= 1.0) { fail :bad_miter_limit }
  shrunk = shrink_strays(nodes, links, miter_limit)
  short_links = shrunk.short_links()
  plan = merge_plan.plan_of(shrunk, miter_limit)
  built = merged_junctions.build(shrunk.frame, plan, min_hole_area)
  proof merged_junctions.junctions_keep_large_holes(shrunk.frame, plan, min_hole_area)
  spec unmerged = shrunk
  var frame = shrunk.frame
  frame.rewire(built.borders, plan.is_swallowed)

  var bodies = List<Body>(), junctions = List<Junction>()
  for id, link in links {
    invariant bodies.size == id
      and every done, body in bodies { is_body_of(body, done, links, frame, plan) }

    if plan.is_swallowed[id] and plan.names[link.from] is some(name) {
      bodies.push(:swallowed(link.label, name))
    } else {
      bodies.push(:band(polygons.band_of(frame, id, link.label)))
    }
  }

  for node, name in plan.names {
    if name is none and polygons.junction_at(frame, node) is some(junction) {
      proof unmerged_node_has_its_bands(node, unmerged, links, plan)
      proof bodies_follow_cuts(junction, frame, links, bodies)
      junctions.push(junction)
    }
  }

  prove every _, junction in built.junctions {
    merged_meets_its_bodies(junction, links, bodies)
  } by {
    arms_follow_gates(junction, built.junctions, built.borders, unmerged.frame, frame, plan)
    bodies_follow_gates(junction, unmerged.frame, frame, plan, links, bodies)
  }

  MergedLayout {
    bodies,
    junctions,
    merged_junctions: built.junctions,
    outlines: outlines.outlines_of(frame) + outlines.bare_outlines_of(built.borders),
    short_links,
  }
}
