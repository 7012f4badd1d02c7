// Carries facts about arms over to the links that a caller gave.

part of thicken

// Each arm of a fan leaves its node in the same direction as its link.
proof fn links_follow_arms(
  junction: Junction,
  fan: [Size],
  arms: [network.Arm],
  nodes: [Point],
  links: [Link],
) {
  require network.are_arms_of(arms, nodes, links)
  require fans.is_fan_of(fan, junction.node, arms) and fans.is_counterclockwise(fan, arms)
  require every id, arm in arms { arm.node != junction.node or fan.has(id) }
  require junction.links.size == fan.size and every at, arm in fan { junction.links[at] == arm / 2 }

  claim lists_its_links(junction, nodes, links)

  prove every arm in fan {
    network.touches(links, arm / 2, junction.node)
      and identical(bearing(junction.node, links[arm / 2], nodes), fans.angle_of(arms[arm]))
  }
}

// Each band's end at a node is the cut of one of the arms there.
proof fn bands_follow_cuts(node: Size, frame: Frame, links: [Link], bands: [Band]) {
  require node < frame.fans.size and polygons.cuts_coincide(frame, node)
  require bands.size == links.size
    and every id, band in bands { polygons.has_flanks(band, frame, id) }
  require every id, link in links {
    (link.from != node or frame.fans[node].has(2 * id))
      and (link.to != node or frame.fans[node].has(2 * id + 1))
  }

  claim ends_coincide(node, links, bands)
}

// A node that has links is its own home. Those that aren't swallowed have a length, and so are in
// its fan.
proof fn unmerged_node_has_its_bands(node: Size, shrunk: Shrunk, links: [Link], plan: MergePlan) {
  spec frame = shrunk.frame

  require shrunk.has_links(links) and plan.fits(frame)
  require node < frame.fans.size and frame.fans[node].size > 0
  require every id, is_swallowed in plan.is_swallowed {
    is_swallowed or merge_plan.has_room(frame, id)
  }

  claim every id, link in links {
    plan.is_swallowed[id]
      or ((link.from != node or frame.fans[node].has(2 * id))
        and (link.to != node or frame.fans[node].has(2 * id + 1)))
  }

  prove frame.ends[frame.fans[node][0]].arm.node == node
}

// A junction that isn't merged has the cut of each arm at its node, which is the end of its band.
proof fn bodies_follow_cuts(junction: Junction, frame: Frame, links: [Link], bodies: [Body]) {
  require polygons.has_cuts(junction, frame) and bodies.size == links.size
  require every id, body in bodies {
    if body is :band(band) { polygons.has_flanks(band, frame, id) }
  }

  require every id, link in links {
    bodies[id] is :swallowed(_, _)
      or ((link.from != junction.node or frame.fans[junction.node].has(2 * id))
        and (link.to != junction.node or frame.fans[junction.node].has(2 * id + 1)))
  }

  claim meets_its_bodies(junction, links, bodies)
}

// Each arm that meets a merged junction ends at a gate, which is on one of that junction's borders.
proof fn arms_follow_gates(
  junction: MergedJunction,
  junctions: Map<Int, MergedJunction>,
  borders: [Border],
  unmerged: Frame,
  frame: Frame,
  plan: MergePlan,
) {
  require merged_junctions.is_sound(junction, unmerged, plan)
    and frame.ends.size == unmerged.ends.size
  require junctions.get(junction.node) is some(it) and identical(it, junction)
  require frame.ends_at_gates(borders, borders)
  require every border in borders {
    junctions.get(border.node) is some(it)
      and merged_junctions.is_border_of(border, it, unmerged, plan)
  }

  require every id, end in unmerged.ends {
    plan.names[end.arm.node] is none
      or plan.is_swallowed[id / 2]
      or merged_junctions.has_gate(borders, id)
  }

  claim has_its_arms(junction, unmerged, frame, plan)
}

proof fn bodies_follow_gates(
  junction: MergedJunction,
  unmerged: Frame,
  frame: Frame,
  plan: MergePlan,
  links: [Link],
  bodies: [Body],
) {
  require has_its_arms(junction, unmerged, frame, plan)
  require bodies.size == links.size and unmerged.ends.size == 2 * links.size
  require every id, body in bodies { is_body_of(body, id, links, frame, plan) }
  require every id, link in links {
    junction.nodes.has(unmerged.ends[2 * id].arm.node) == junction.nodes.has(link.from)
      and junction.nodes.has(unmerged.ends[2 * id + 1].arm.node) == junction.nodes.has(link.to)
  }

  claim merged_meets_its_bodies(junction, links, bodies)
}

spec fn has_its_arms(
  junction: MergedJunction,
  unmerged: Frame,
  frame: Frame,
  plan: MergePlan,
) -> Bool {
  plan.fits(unmerged) and frame.ends.size == unmerged.ends.size and every id, end in unmerged.ends {
    not junction.nodes.has(end.arm.node)
      or plan.is_swallowed[id / 2]
      or junction.has_corners(frame.corners_of(id))
  }
}

spec fn is_body_of(body: Body, id: Int, links: [Link], frame: Frame, plan: MergePlan) -> Bool {
  0 <= id < links.size
    and id < plan.is_swallowed.size
    and body.label() == links[id].label
    and match body {
      :band(band) =>
        not plan.is_swallowed[id] and is_whole_band(band) and polygons.has_flanks(band, frame, id)
      :swallowed(_, name) =>
        plan.is_swallowed[id] and plan.names.get(links[id].from) is some(some(it)) and it == name
    }
}
