// Decides which links are swallowed by merged junctions, and how far the others are cut back.

import ./bounds { Bounds, bounds_of }
import ./footprints { Footprints, Part }
import ./frame { Frame }
import ./groups { Groups }
import ./network { link_of }
import ./strips { Span, contact_with }
import ./trims { is_too_short }

pub data Merges {
  names: List<Size?>,  // For each node, the lowest one of its merged junction, if it's in one.
  is_swallowed: List<Bool>,  // For each link.
  setbacks: List<F64>,  // For each arm that has a band, how far along it that starts.
  footprints: Footprints,  // These are known for every merged node and its links.
}

// A junction that may still grow, with the bounds of each of its parts and of each band that meets
// it. Either may be listed twice, and a band may since have been swallowed.
data Cluster { parts: List<(Part, Bounds)> = [], bands: List<(Size, Bounds)> = [] }

// Where a part touches a link's band, as that is without merging.
data Contact { part: Part, span: Span }

// A band is compared with a part only when their clusters join, and judged again only if it has a
// new contact. So a round takes little time if little changes.
type Merger {
  merges: Merges,
  groups: Groups,
  clusters: List<Cluster?>,       // Each is kept by its lowest node, and leaves the others' empty.
  contacts: List<List<Contact>>,  // For each link.
  touched: List<Size>,            // The links that have new contacts.
}

pub fn merges_of(frame: Frame, miter_limit: F64) -> Merges {
  var merger = Merger(frame, miter_limit)
  var swallowed = List
    .filled_by(frame.ends.size / 2, link => Size(link))
    .filter(link => is_too_short(frame.ends[2 * link], frame.ends[2 * link + 1]))
  while not swallowed.is_empty() {
    for link in swallowed { merger.merges.is_swallowed[link] = true }
    for link in swallowed { merger.join_ends(frame, link) }
    swallowed = merger.judge_touched(frame)
  }

  for node, cluster in merger.clusters {
    if cluster is not none { merger.merges.names[node] = merger.groups.name_of(node) }
  }

  take merger.merges
}

fn Merger.new(frame: Frame, miter_limit: F64) -> Merger {
  (node_count, link_count) = (frame.fans.size, frame.ends.size / 2)
  Merger {
    merges: Merges {
      names: List.filled(node_count, none),
      is_swallowed: List.filled(link_count, false),
      setbacks: frame.ends.map(end => end.setback()),
      footprints: Footprints(frame, miter_limit),
    },
    groups: Groups(node_count),
    clusters: List.filled(node_count, none),
    contacts: List.filled(link_count, List<Contact>()),
    touched: [],
  }
}

// Makes one cluster of those at the two ends of a link.
fn Merger.join_ends(edit self, frame: Frame, link: Size) {
  (from, to) = @names_at(frame, link)
  if from == to { return }

  var larger = @take_cluster(frame, from), smaller = @take_cluster(frame, to)
  if larger.parts.size < smaller.parts.size { swap(edit larger, edit smaller) }
  @find_contacts(frame, edit larger.bands, smaller.parts)
  @find_contacts(frame, edit smaller.bands, larger.parts)
  larger.parts.extend(smaller.parts)
  larger.bands.extend(smaller.bands)
  @groups.join(from, to)
  @clusters[min(from, to)] = larger
}

fn Merger.names_at(edit self, frame: Frame, link: Size) -> (Size, Size) {
  (
    @groups.name_of(frame.ends[2 * link].arm.node),
    @groups.name_of(frame.ends[2 * link + 1].arm.node),
  )
}

// A node that hasn't been merged yet starts a cluster. That has no contacts, since all its links
// share the node.
fn Merger.take_cluster(edit self, frame: Frame, node: Size) -> Cluster {
  if replace(edit @clusters[node], Cluster {}) is some(cluster) { return cluster }

  @merges.footprints.add_around(frame, node)
  var cluster = Cluster {}
  @add_part(edit cluster, :node(node))
  for id in frame.fans[node] {
    link = link_of(id)
    @add_part(edit cluster, :link(link))
    if @merges.is_swallowed[link] { continue }

    (right, left) = (frame.flanks[2 * link], frame.flanks[2 * link + 1])
    corners = [right.start, right.end, left.start, left.end]
    cluster.bands.push((link, bounds_of(corners, 2.0 * frame.ends[id].arm.hairline())))
  }

  cluster
}

fn Merger.add_part(self, edit cluster: Cluster, part: Part) {
  corners = @merges.footprints.of(part).join([])
  if not corners.is_empty() { cluster.parts.push((part, bounds_of(corners))) }
}

fn Merger.find_contacts(
  edit self,
  frame: Frame,
  edit bands: List<(Size, Bounds)>,
  parts: [(Part, Bounds)],
) {
  bands.retain(((link, _)) => not @merges.is_swallowed[link])
  for (link, area) in bands {
    for (part, bounds) in parts {
      if not bounds.meets(area) or shares_a_node(frame, part, link) { continue }

      arm = frame.ends[2 * link].arm
      span = contact_with(@merges.footprints.of(part), arm, band_span(frame, link), arm.hairline())
        else continue
      @contacts[link].push(Contact { part, span })
      @touched.push(link)
    }
  }
}

fn nodes_of(frame: Frame, part: Part) -> [Size; 2] {
  match part {
    :link(link) => [frame.ends[2 * link].arm.node, frame.ends[2 * link + 1].arm.node]
    :node(node) => [node, node]
  }
}

fn shares_a_node(frame: Frame, part: Part, link: Size) -> Bool {
  own = nodes_of(frame, :link(link))
  nodes_of(frame, part).any(node => own.has(node))
}

// Returns where a link's band is without merging, measured from its `from` node.
fn band_span(frame: Frame, link: Size) -> Span {
  (from, to) = (frame.ends[2 * link], frame.ends[2 * link + 1])
  Span { start: from.setback(), end: from.arm.length - to.setback() }
}

// Cuts back each band that has new contacts, and returns the links that are left with no length.
fn Merger.judge_touched(edit self, frame: Frame) -> List<Size> {
  var links = replace(edit @touched, []), swallowed = List<Size>()
  links.sort()
  links.dedup()
  for link in links {
    (near, far) = @setbacks_of(frame, link)
    (@merges.setbacks[2 * link], @merges.setbacks[2 * link + 1]) = (near, far)
    arm = frame.ends[2 * link].arm
    if arm.is_negligible(arm.length - (near + far)) { swallowed.push(link) }
  }

  swallowed
}

// Returns how much a link loses at its `from` end, and how much at its `to` end.
fn Merger.setbacks_of(edit self, frame: Frame, link: Size) -> (F64, F64) {
  (arm, band) = (frame.ends[2 * link].arm, band_span(frame, link))
  (from, to) = @names_at(frame, link)
  var near = frame.ends[2 * link].setback(), far = frame.ends[2 * link + 1].setback()
  for Contact { part, span } in @contacts[link] {
    [a, b] = nodes_of(frame, part)
    owners = [@groups.name_of(a), @groups.name_of(b)]

    // What belongs to both ends counts at the nearer, or at both if neither is nearer.
    lead = (span.start - band.start) - (band.end - span.end)
    if owners.has(from) and (arm.is_negligible(lead) or not owners.has(to)) {
      near = max(near, span.end)
    }

    if owners.has(to) and (arm.is_negligible(-lead) or not owners.has(from)) {
      far = max(far, arm.length - span.start)
    }
  }

  (near, far)
}
