// Carries facts about arms over to the links that a caller gave.

part of thicken

// Each arm of a fan leaves its node in the same direction as its link.
proof fn links_follow_arms(
  junction: Junction,
  fan: [Size],
  arms: [network.Arm],
  nodes: [Point],
  links: [Link],
) {
  require network.are_arms_of(arms, nodes, links)
  require fans.is_fan_of(fan, junction.node, arms) and fans.is_counterclockwise(fan, arms)
  require every id, arm in arms { arm.node != junction.node or fan.has(id) }
  require junction.links.size == fan.size and every at, arm in fan { junction.links[at] == arm / 2 }

  claim lists_its_links(junction, nodes, links)

  prove every arm in fan {
    network.touches(links, arm / 2, junction.node)
      and identical(bearing(junction.node, links[arm / 2], nodes), fans.angle_of(arms[arm]))
  }
}

// Each band's end at a node is the cut of one of the arms there.
proof fn bands_follow_cuts(node: Size, frame: Frame, links: [Link], bands: [Band]) {
  require node < frame.fans.size and polygons.cuts_coincide(frame, node)
  require bands.size == links.size
    and every id, band in bands { polygons.has_flanks(band, frame, id) }
  require every id, link in links {
    (link.from != node or frame.fans[node].has(2 * id))
      and (link.to != node or frame.fans[node].has(2 * id + 1))
  }

  claim ends_coincide(node, links, bands)
}
