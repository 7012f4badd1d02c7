// Defines the terms that thicken.stet's claims are written in.

part of thicken

spec fn reports_tiny_link(short_links: [ShortLink], nodes: [Point], links: [Link]) -> Bool {
  any short in short_links {
    links.get(short.link) is some(link) and network.is_tiny_link(link, nodes)
  }
}

spec fn borders_its_band(edge: Edge, bands: [Band]) -> Bool {
  :link(id, side) = edge.source else return true
  band = bands.get(id) else return false
  match side {
    :right => rings.are_same(edge.from, band.from.right) and rings.are_same(edge.to, band.to.right)
    :left => rings.are_same(edge.from, band.to.left) and rings.are_same(edge.to, band.from.left)
  }
}

// A swallowed link names a junction that lists it, and no other junction does.
spec fn is_band_or_swallowed(id: Int, body: Body, junctions: Map<Int, MergedJunction>) -> Bool {
  match body {
    :band(_) => every _, junction in junctions { not junction.swallowed.has(id) }
    :swallowed(_, name) => junctions.has(name)
      and every other, junction in junctions { junction.swallowed.has(id) == (other == name) }
  }
}

spec fn is_whole_band(band: Band) -> Bool {
  band.has_straight_ends()
    and band.from.are_in(band.polygon)
    and band.to.are_in(band.polygon)
    and signed_area(band.polygon) > 0.0
}

spec fn meets_its_bodies(junction: Junction, links: [Link], bodies: [Body]) -> Bool {
  bodies.size == links.size and every id, link in links {
    if bodies[id] is :band(band) {
      (link.from != junction.node or band.from.are_in(junction.polygon))
        and (link.to != junction.node or band.to.are_in(junction.polygon))
    }
  }
}

spec fn merged_meets_its_bodies(junction: MergedJunction, links: [Link], bodies: [Body]) -> Bool {
  bodies.size == links.size and every id, link in links {
    if bodies[id] is :band(band) {
      (not junction.nodes.has(link.from) or junction.has_corners(band.from))
        and (not junction.nodes.has(link.to) or junction.has_corners(band.to))
    }
  }
}

spec fn meets_its_bands(junction: Junction, links: [Link], bands: [Band]) -> Bool {
  bands.size == links.size and every id, link in links {
    (link.from != junction.node or bands[id].from.are_in(junction.polygon))
      and (link.to != junction.node or bands[id].to.are_in(junction.polygon))
  }
}

spec fn has_no_gap(node: Int, links: [Link], bands: [Band], junctions: [Junction]) -> Bool {
  (any junction in junctions { junction.node == node }) or ends_coincide(node, links, bands)
}

// Unless a band's end at the node is a single point, every other band there ends on its corners.
spec fn ends_coincide(node: Int, links: [Link], bands: [Band]) -> Bool {
  bands.size == links.size and every id, link in links {
    every other_id, other in links {
      not (network.touches(links, id, node) and network.touches(links, other_id, node))
        or end_at(node, link, bands[id]).spans(end_at(node, other, bands[other_id]))
    }
  }
}

spec fn end_at(node: Int, link: Link, band: Band) -> Corners {
  if link.from == node { band.from } else { band.to }
}

spec fn lists_its_links(junction: Junction, nodes: [Point], links: [Link]) -> Bool {
  (node, ids) = (junction.node, junction.links)
  (every id in ids { network.touches(links, id, node) })
    and (every id in 0..links.size { not network.touches(links, id, node) or ids.has(id) })
    and every at in 1..ids.size {
      not (bearing(node, links[ids[at - 1]], nodes) > bearing(node, links[ids[at]], nodes))
    }
}

// The angle at which a link leaves one of its nodes, counterclockwise from the x axis.
spec fn bearing(node: Int, link: Link, nodes: [Point]) -> F64 {
  forward = network.direction_of(link, nodes)
  direction = if link.from == node { forward } else { -forward }
  direction.y.atan2(direction.x)
}
