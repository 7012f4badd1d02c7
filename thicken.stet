// Turns a network of centerlines into bands, junctions and outlines that meet cleanly.
//
// Left, right and counterclockwise all suppose that y points up. Nodes and links are named by their
// positions in the lists that you pass in.

pub module

import ./src/frame { Frame }
import ./src/network
import ./src/outlines
import ./src/polygons
import ./src/rings
import ./src/trims

pub type Point = network.Point
pub type Link = network.Link
pub type Problem = network.Problem
pub type Band = polygons.Band
pub type Corners = polygons.Corners
pub type Junction = polygons.Junction
pub type Outline = outlines.Outline
pub type Edge = outlines.Edge
pub type Source = outlines.Source
pub type Side = outlines.Side

// A link that would have to be longer than `needed` to fit between its junctions.
pub data ShortLink { link: Int, length: F64, needed: F64 }

pub data Layout {
  bands: List<Band>,          // There's one for each link, in the same order.
  junctions: List<Junction>,  // These are in the order of their nodes.
  outlines: List<Outline>,
  short_links: List<ShortLink>,
}

pub fn point(x: F64, y: F64) -> Point { Point { x, y } }

// Returns the area of a polygon, which is negative if it runs clockwise.
pub fn signed_area(polygon: [Point]) -> F64 { rings.signed_area(polygon) }

// Thickens a network. A corner is beveled if it would be farther from its node than `miter_limit`
// times the wider of the two sides that meet there.
pub fn lay_out(nodes: [Point], links: [Link], miter_limit: F64 = 4.0) -> Layout fails Problem {
  claim never panics

  // Nothing is drawn from numbers that have no meaning.
  claim if succeeds {
    miter_limit >= 1.0 and every node in nodes { node.is_finite() }
  }

  claim if succeeds {
    every link in links { network.is_well_formed(link, nodes.size) }
  }

  // Every link gets one band.
  claim if succeeds {
    result.bands.size == links.size
      and every id, link in links { result.bands[id].label == link.label }
  }

  // A band's end corners are corners both of its own polygon and of its junctions'.
  claim if succeeds {
    every band in result.bands {
      band.from.are_in(band.polygon) and band.to.are_in(band.polygon)
    }
  }

  claim if succeeds {
    every junction in result.junctions { meets_its_bands(junction, links, result.bands) }
  }

  // No polygon is inside out.
  claim if succeeds {
    every band in result.bands { signed_area(band.polygon) > 0.0 }
  }

  claim if succeeds {
    every junction in result.junctions { signed_area(junction.polygon) > 0.0 }
  }

  claim if succeeds {
    every outline in result.outlines { outline.is_closed() }
  }

  if not (miter_limit >= 1.0) { fail :bad_miter_limit }
  arms = network.arms_of(nodes, links)
  frame = Frame(nodes.size, arms, miter_limit)

  var bands = List<Band>(), junctions = List<Junction>()
  for id, link in links {
    invariant bands.size == id
      and every done, band in bands { polygons.has_flanks(band, frame, done) }

    bands.push(polygons.band_of(frame, id, link.label))
  }

  for node in 0..nodes.size {
    invariant every junction in junctions { meets_its_bands(junction, links, bands) }

    if polygons.junction_at(frame, node) is some(junction) { junctions.push(junction) }
  }

  Layout {
    bands,
    junctions,
    outlines: outlines.outlines_of(frame),
    short_links: short_links_of(frame),
  }
}

fn short_links_of(frame: Frame) -> List<ShortLink> {
  var short_links = List<ShortLink>()
  for link in 0..frame.ends.size / 2 {
    (from, to) = (frame.ends[2 * link], frame.ends[2 * link + 1])
    if trims.is_too_short(from, to) {
      short_links.push(ShortLink {
        link,
        length: from.arm.length,
        needed: trims.needed_length(from, to),
      })
    }
  }

  short_links
}

spec fn meets_its_bands(junction: Junction, links: [Link], bands: [Band]) -> Bool {
  bands.size == links.size and every id, link in links {
    (link.from != junction.node or bands[id].from.are_in(junction.polygon))
      and (link.to != junction.node or bands[id].to.are_in(junction.polygon))
  }
}
