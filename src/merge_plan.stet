// Plans a merge: which links are swallowed by merged junctions, and how far the others are cut
// back. src/merged_junctions.stet then builds their polygons, and `Frame.rewire` joins the bands to
// those.

import ./bounds { Bounds, bounds_of }
import ./footprints { Footprints, Part }
import ./frame { Frame }
import ./groups { Groups }
import ./network { Arm, from_arm, link_of, opposite, to_arm }
import ./polygons { junction_ring }
import ./rings { signed_area }
import ./strays { Shrunk }
import ./strips { Span, contact_with }
import ./trims { is_too_short }

pub data MergePlan {
  names: List<Size?>,  // For each node, the lowest one of its merged junction, if it's in one.
  is_swallowed: List<Bool>,  // For each link.
  setbacks: List<F64>,  // For each arm that has a band, how far along it that starts.
  footprints: Footprints,  // These are known for every merged node and its links.
}

// A junction that may still grow, with the bounds of each of its parts and of each band that meets
// it. Either may be listed twice, and a band may since have been swallowed.
data Cluster { parts: List<(Part, Bounds)> = [], bands: List<(Size, Bounds)> = [] }

// Where a part touches a link's band, as that is without merging.
data Contact { part: Part, span: Span }

// A band is compared with a part only when their clusters join, and judged again only if it has a
// new contact. So a round takes little time if little changes.
type Planner {
  is_swallowed: List<Bool>,
  setbacks: List<F64>,
  footprints: Footprints,
  groups: Groups,

  // Only a merged node has one. A junction's is kept by its lowest node, and the others' are empty.
  clusters: List<Cluster?>,
  contacts: List<List<Contact>>,  // For each link.
  touched: List<Size>,            // The links that have new contacts.
}

pub fn plan_of(shrunk: Shrunk, miter_limit: F64) -> MergePlan {
  proved require shrunk.is_at_homes()

  claim never panics
  claim result.fits(shrunk.frame)
  claim every node, home in shrunk.homes { result.names[node] == result.names[home] }

  // Every link that's too short is swallowed, and a swallowed link's node is in a merged junction.
  claim every link, is_swallowed in result.is_swallowed {
    if is_swallowed {
      result.names[shrunk.frame.ends[2 * link].arm.node] is not none
    } else {
      has_room(shrunk.frame, link)
    }
  }

  frame = shrunk.frame
  var planner = Planner(frame, miter_limit)
  var swallowed = short_links_in(frame)
  while not swallowed.is_empty() {
    invariant every link, is_swallowed in planner.is_swallowed {
      is_swallowed or swallowed.has(link) or has_room(frame, link)
    }

    for link in swallowed { planner.is_swallowed[link] = true }
    for link in swallowed { planner.join_ends(frame, link) }
    swallowed = planner.judge_touched(frame)
  }

  planner.give_junctions_area(frame)
  planner.finish(shrunk)
}

fn short_links_in(frame: Frame) -> List<Size> {
  claim never panics
  claim every link in result { link < frame.link_count() }
  claim every link in 0..frame.link_count() { result.has(link) or has_room(frame, link) }

  var links = List<Size>()
  for link in 0..frame.link_count() {
    (from, to) = frame.ends_of(link)
    if not from.arm.has_length() or is_too_short(from, to) { links.push(link) }
  }

  links
}

fn Planner.new(frame: Frame, miter_limit: F64) -> Planner {
  claim result.fits(frame)

  (node_count, link_count) = (frame.fans.size, frame.link_count())
  Planner {
    is_swallowed: List.filled(link_count, false),
    setbacks: frame.ends.map(end => end.setback()),
    footprints: Footprints(frame, miter_limit),
    groups: Groups(node_count),
    clusters: List.filled(node_count, none),
    contacts: List.filled(link_count, List<Contact>()),
    touched: [],
  }
}

// Makes one cluster of those at the two ends of a link.
fn Planner.join_ends(edit self, frame: Frame, link: Size) {
  proved require @fits(frame) and link < frame.link_count()

  claim never panics
  claim @fits(frame) and identical(@is_swallowed, old @is_swallowed)

  (from, to) = @names_at(frame, link)
  if from == to {
    // A stray link may be all that merges its node.
    @clusters[from] = @take_cluster(frame, from)
    return
  }

  var larger = @take_cluster(frame, from), smaller = @take_cluster(frame, to)
  if larger.parts.size < smaller.parts.size { swap(edit larger, edit smaller) }
  @find_contacts(frame, edit larger.bands, smaller.parts)
  @find_contacts(frame, edit smaller.bands, larger.parts)
  larger.parts.extend(smaller.parts)
  larger.bands.extend(smaller.bands)
  @groups.join(from, to)
  @clusters[min(from, to)] = larger
}

fn Planner.names_at(edit self, frame: Frame, link: Size) -> (Size, Size) {
  proved require @fits(frame) and link < frame.link_count()

  claim never panics
  claim @fits(frame) and identical(@is_swallowed, old @is_swallowed)
  claim result.0 < frame.fans.size and result.1 < frame.fans.size

  (from, to) = frame.nodes_of(link)
  (@groups.name_of(from), @groups.name_of(to))
}

// A node that hasn't been merged yet starts a cluster. That has no contacts, since all its links
// share the node.
fn Planner.take_cluster(edit self, frame: Frame, node: Size) -> Cluster {
  proved require @fits(frame) and node < frame.fans.size

  claim never panics
  claim @fits(frame) and identical(@is_swallowed, old @is_swallowed)
  claim result.fits(frame)

  if replace(edit @clusters[node], Cluster {}) is some(cluster) { return cluster }

  @footprints.add_around(frame, node)
  var cluster = Cluster {}
  @add_part(edit cluster, :node(node))
  for id in frame.fans[node] {
    link = link_of(id)
    @add_part(edit cluster, :link(link))
    if @is_swallowed[link] { continue }

    (right, left) = frame.sides_of(link)
    corners = [right.start, right.end, left.start, left.end]
    cluster.bands.push((link, bounds_of(corners, 2.0 * frame.ends[id].arm.hairline())))
  }

  cluster
}

fn Planner.add_part(self, edit cluster: Cluster, part: Part) {
  proved require @footprints.has(part)

  corners = @footprints.of(part).join([])
  if not corners.is_empty() { cluster.parts.push((part, bounds_of(corners))) }
}

fn Planner.find_contacts(
  edit self,
  frame: Frame,
  edit bands: List<(Size, Bounds)>,
  parts: [(Part, Bounds)],
) {
  proved require @fits(frame) and are_bands(bands, frame) and are_parts(parts, frame)

  claim never panics
  claim @fits(frame) and identical(@is_swallowed, old @is_swallowed)
  claim are_bands(bands, frame)

  bands.retain(((link, _)) => not @is_swallowed[link])
  for (link, area) in bands {
    for (part, bounds) in parts {
      if not bounds.meets(area) or shares_a_node(frame, part, link) { continue }

      arm = frame.arm_along(link)
      span = contact_with(@footprints.of(part), arm, band_span(frame, link), arm.hairline())
        else continue
      @contacts[link].push(Contact { part, span })
      @touched.push(link)
    }
  }
}

fn nodes_of(frame: Frame, part: Part) -> (Size, Size) {
  proved require is_part(part, frame)

  match part {
    :link(link) => frame.nodes_of(link)
    :node(node) => (node, node)
  }
}

fn shares_a_node(frame: Frame, part: Part, link: Size) -> Bool {
  proved require is_part(part, frame) and link < frame.link_count()

  ((a, b), (from, to)) = (nodes_of(frame, part), frame.nodes_of(link))
  a == from or a == to or b == from or b == to
}

// Returns where a link's band is without merging, measured from its `from` node.
fn band_span(frame: Frame, link: Size) -> Span {
  proved require link < frame.link_count()

  (from, to) = frame.ends_of(link)
  Span { start: from.setback(), end: from.arm.length - to.setback() }
}

// Cuts back each band that has new contacts, and returns the links that are left with no length.
fn Planner.judge_touched(edit self, frame: Frame) -> List<Size> {
  proved require @fits(frame)

  claim never panics
  claim @fits(frame) and identical(@is_swallowed, old @is_swallowed)
  claim every link in result { link < frame.link_count() }

  var links = replace(edit @touched, []), swallowed = List<Size>()
  links.sort()
  links.dedup()
  for link in links {
    (near, far) = @setbacks_of(frame, link)
    (@setbacks[from_arm(link)], @setbacks[to_arm(link)]) = (near, far)
    arm = frame.arm_along(link)
    if arm.is_negligible(arm.length - (near + far)) { swallowed.push(link) }
  }

  swallowed
}

// Returns how much a link loses at its `from` end, and how much at its `to` end.
fn Planner.setbacks_of(edit self, frame: Frame, link: Size) -> (F64, F64) {
  proved require @fits(frame) and link < frame.link_count()

  claim never panics
  claim @fits(frame) and identical(@is_swallowed, old @is_swallowed)

  (from_end, to_end) = frame.ends_of(link)
  (arm, band) = (from_end.arm, band_span(frame, link))
  (from, to) = @names_at(frame, link)
  var near = from_end.setback(), far = to_end.setback()
  for Contact { part, span } in @contacts[link] {
    (a, b) = nodes_of(frame, part)
    owners = [@groups.name_of(a), @groups.name_of(b)]

    // What belongs to both ends counts at the nearer, or at both if neither is nearer.
    lead = (span.start - band.start) - (band.end - span.end)
    if owners.has(from) and (arm.is_negligible(lead) or not owners.has(to)) {
      near = max(near, span.end)
    }

    if owners.has(to) and (arm.is_negligible(-lead) or not owners.has(from)) {
      far = max(far, arm.length - span.start)
    }
  }

  (near, far)
}

// A junction that swallows only stray links has no area at a dead end, or where a road runs
// straight on. It then takes a little of each band.
fn Planner.give_junctions_area(edit self, frame: Frame) {
  proved require @fits(frame)

  claim never panics
  claim @fits(frame) and identical(@is_swallowed, old @is_swallowed)

  var cuts = List<(Size, F64)>()
  for node, fan in frame.fans {
    invariant every it in cuts { it.0 < @setbacks.size }

    if @clusters[node] is none or fan.any(id => @is_swallowed[link_of(id)]) { continue }
    area = signed_area(junction_ring(frame, node))
    if not fan.any(id => frame.ends[id].arm.is_negligible(area / frame.ends[id].arm.width())) {
      continue
    }

    for id in fan {
      arm = frame.ends[id].arm
      cuts.push((id, cut_depth(arm, arm.length - (@setbacks[id] + @setbacks[opposite(id)]))))
    }
  }

  for (id, cut) in cuts { @setbacks[id] += cut }
}

// Returns how much of a band a flat junction takes. That's enough to survive rounding, unless the
// band can't spare it.
fn cut_depth(arm: Arm, band_length: F64) -> F64 {
  min(max(arm.width() / 100.0, arm.hairline()), band_length / 3.0)
}

// A node is in the junction that its home is in.
fn Planner.finish(take self, shrunk: Shrunk) -> MergePlan {
  proved require @fits(shrunk.frame) and shrunk.is_at_homes()

  claim never panics
  claim result.fits(shrunk.frame) and identical(result.is_swallowed, old @is_swallowed)
  claim every node, home in shrunk.homes { result.names[node] == result.names[home] }
  claim every id, end in shrunk.frame.ends {
    not result.is_swallowed[id / 2] or result.names[end.arm.node] is not none
  }

  var is_merged = List.filled(shrunk.homes.size, false)
  for id, end in shrunk.frame.ends {
    if @is_swallowed[link_of(id)] { is_merged[end.arm.node] = true }
  }

  lowest = @groups.names()
  MergePlan {
    names: shrunk.homes.map(home => if is_merged[home] { lowest[home] } else { none }),
    is_swallowed: take @is_swallowed,
    setbacks: take @setbacks,
    footprints: take @footprints,
  }
}

pub spec fn has_room(frame: Frame, link: Int) -> Bool {
  frame.ends.get(2 * link) is some(end) and end.arm.has_length() and not frame.is_short(link)
}

pub spec fn MergePlan.fits(self, frame: Frame) -> Bool {
  @names.size == frame.fans.size
    and @is_swallowed.size == frame.link_count()
    and @setbacks.size == frame.ends.size
    and @footprints.fits(frame)
    and every name in @names { (name else 0) < frame.fans.size }
}

spec fn Planner.fits(self, frame: Frame) -> Bool {
  @is_swallowed.size == frame.link_count()
    and @setbacks.size == frame.ends.size
    and @footprints.fits(frame)
    and @groups.parents.size == frame.fans.size
    and @clusters.size == frame.fans.size
    and @contacts.size == frame.link_count()
    and (every it in @clusters {
      if it is some(cluster) { cluster.fits(frame) }
    })
    and (every link in @touched { link < frame.link_count() })
    and every contacts in @contacts {
      every contact in contacts { is_part(contact.part, frame) }
    }
}

spec fn Cluster.fits(self, frame: Frame) -> Bool {
  are_parts(@parts, frame) and are_bands(@bands, frame)
}

spec fn are_parts(parts: [(Part, Bounds)], frame: Frame) -> Bool {
  every it in parts { is_part(it.0, frame) }
}

spec fn are_bands(bands: [(Size, Bounds)], frame: Frame) -> Bool {
  every it in bands { it.0 < frame.link_count() }
}

spec fn is_part(part: Part, frame: Frame) -> Bool {
  match part {
    :link(link) => link < frame.link_count()
    :node(node) => node < frame.fans.size
  }
}
