// Finds the stray links of a network that's to be merged, and shrinks them.

import ./fans { clashes_in }
import ./frame { Frame, frame_of }
import ./groups { are_names }
import ./knots { Knots }
import ./network { Arm, Link, Network, Point, Problem, link_of }
import ./reports { ShortLink, short_links_of }
import ./trims { is_too_short, needed_length }

// A network whose stray links are shrunk. In its frame, every link ends at the homes of its nodes,
// so a stray one leads from its home back to that.
pub data Shrunk {
  frame: Frame,
  homes: List<Size>,  // For each node, the lowest one that stray links join it to, or else itself.
  strays: Map<Int, ShortLink>,  // How each stray link is reported.
}

pub fn shrink_strays(nodes: [Point], links: [Link], miter_limit: F64) -> Shrunk fails Problem {
  claim never panics
  claim if fails problem {
    problem is not :bad_miter_limit and network.is_fair_when_merging(problem, nodes, links)
  }

  claim if succeeds {
    (every node in nodes { node.is_finite() })
      and every link in links { network.is_well_formed(link, nodes.size) }
  }

  claim if succeeds { result.homes.size == nodes.size and result.has_links(links) }

  // A network that can be drawn is left just as it's given, unless a tiny link is too short.
  claim if succeeds and frame_of(nodes, links, miter_limit) returns plain {
    (any id, link in links { plain.is_short(id) and network.is_tiny_link(link, nodes) })
      or (identical(result.frame, plain) and result.strays.is_empty())
  }

  // A tiny link needs no length, since it may yet be shrunk.
  given = Network(nodes, links, arm => arm.has_length() or arm.is_tiny())
  proof network.tiny_arms_have_tiny_links(given.arms, nodes, links)
  if not given.arms.any(arm => arm.is_tiny()) {
    homes = List.filled_by(nodes.size, node => Size(node))
    return Shrunk { frame: Frame(given, miter_limit), homes, strays: Map() }
  }

  // Whether a link is too short for its junctions can only be told once the network can be drawn.
  // So the links that prevent that are shrunk first.
  undrawable = undrawable_strays(given)
  drawable = Shrunk(undrawable, miter_limit)
  short = short_strays(undrawable, drawable.frame)
  if short.is_empty() { return drawable }

  var shrunk = Shrunk(undrawable.adding(short), miter_limit)
  for link in short {
    (from, to) = drawable.frame.ends_of(link)
    needed = needed_length(from, to)
    if edit shrunk.strays.get(link) is some(stray)
        and given.arm_along(link).is_negligible(stray.length - needed) {
      stray.needed = needed
    }
  }

  shrunk
}

fn Shrunk.new(strays: Knots, miter_limit: F64) -> Shrunk fails Problem {
  claim never panics
  claim if succeeds { result.is_made_from(strays.given) }
  claim if fails problem { is_in_range(problem, strays.given) }
  claim if succeeds and strays.links.is_empty() and Frame(strays.given, miter_limit) returns plain {
    identical(result.frame, plain) and result.strays.is_empty()
  }

  remaining = strays.shrunk()
  if without_length(remaining, strays.links).first() is some(link) { fail :no_length(link) }

  Shrunk {
    frame: Frame(remaining, miter_limit),
    homes: strays.homes,
    strays: Map.of(strays.links.keys(), link => {
      arm = strays.given.arm_along(link)
      (Int(link), ShortLink { link, length: arm.length, needed: nominal_need(arm) })
    }),
  }
}

// Returns the length that a stray link is said to need, if it wasn't found to be too short.
fn nominal_need(arm: Arm) -> F64 { arm.width() / 100.0 }

// A stray link is too short in the frame, but has no length left there to report.
pub fn Shrunk.short_links(self) -> List<ShortLink> {
  claim never panics
  claim every short in result { @frame.is_short(short.link) }
  claim not @strays.is_empty() or identical(result, short_links_of(@frame))

  short_links_of(@frame).map(short => match @strays.get(short.link) {
    some(stray) => ShortLink { ..short, length: stray.length, needed: stray.needed }
    none => short
  })
}

// Returns the stray links that have no length or step straight back. Shrinking them can leave
// others like that, as where a line takes two steps out and two back.
fn undrawable_strays(given: Network) -> Knots {
  claim never panics
  claim identical(result.given, given)
  claim not is_drawable(given) or result.links.is_empty()

  var strays = Knots(given, Set())
  loop {
    invariant identical(strays.given, given) and (not is_drawable(given) or strays.links.is_empty())

    remaining = strays.shrunk()
    var found = without_length(remaining, strays.links)
    if found.is_empty() { found = steps_back(given, remaining) }
    found.retain(link => given.arm_along(link).is_tiny())
    more = shrinkable(strays, found)
    if more.is_empty() { return strays }
    strays = Knots(given, strays.links.union(Set.of(more)))
  }
}

// Returns the links to shrink for being too short, in a frame where `strays` are already shrunk.
fn short_strays(strays: Knots, frame: Frame) -> List<Size> {
  proved require frame.link_count() == strays.given.link_count()
  proved require frame.fans.size == strays.given.node_count

  claim never panics
  claim strays.given.has_links(result)
  claim result.is_empty() or has_short_tiny_link(frame, strays.given)

  var tiny = Set<Size>(), short = Set<Size>()
  for link in 0..frame.link_count() {
    invariant short.is_empty() or has_short_tiny_link(frame, strays.given)

    if not strays.given.arm_along(link).is_tiny() { continue }
    tiny.add(link)
    (from, to) = frame.ends_of(link)
    if is_too_short(from, to) { short.add(link) }
  }

  if short.is_empty() { return [] }

  // Where two adjoin, all their run of tiny links is shrunk or none of it is. Shrinking just some
  // of a finely sampled line would turn the links beside those, and change its shape.
  runs = Knots(strays.given, tiny)
  var adjoining = Set<Size>(), crowded_runs = Set<Size>()
  for node, fan in frame.fans {
    links = fan.map(link_of).filter(link => short.has(link))
    if links.size < 2 { continue }
    adjoining.extend(links)
    crowded_runs.add(runs.homes[node])
  }

  whole_runs = crowded_runs.intersection(runs.homes_where(run => run.is_small()))
  var found = List<Size>()
  for link in runs.links {
    if strays.links.has(link) { continue }
    is_alone = short.has(link) and not adjoining.has(link)
    if is_alone or whole_runs.has(runs.home_of(link)) { found.push(link) }
  }

  harmless(strays, shrinkable(strays, found))
}

// Leaves out each knot that, once it's shrunk, would have a link with no length or with the same
// direction as another. That happens to the two long sides of a triangle whose third is stray.
fn harmless(strays: Knots, take found: List<Size>) -> List<Size> {
  proved require strays.given.has_links(found)

  claim never panics
  claim strays.given.has_links(result)

  while not found.is_empty() {
    knots = strays.adding(found)
    remaining = knots.shrunk()
    var at_fault = without_length(remaining, knots.links), homes = Set<Size>()
    for (a, b) in clashes_in(remaining) { at_fault.extend([link_of(a), link_of(b)]) }
    for link in at_fault {
      (from, to) = remaining.arms_of(link)
      homes.extend([from.node, to.node])
    }

    kept = found.filter(link => not homes.has(knots.home_of(link)))
    if kept.size == found.size { break }
    found = kept
  }

  found
}

// Returns those of the links that were found whose knots can be shrunk, with the stray links that
// they adjoin.
fn shrinkable(strays: Knots, found: [Size]) -> List<Size> {
  proved require strays.given.has_links(found)

  claim never panics
  claim strays.given.has_links(result) and result.size <= found.size

  knots = strays.adding(found)
  homes = knots.homes_where(knot => knot.has_other_link and knot.is_small())
  found.filter(link => homes.has(knots.home_of(link)))
}

// Returns the links that have no length, apart from the stray ones.
fn without_length(remaining: Network, strays: Set<Size>) -> List<Size> {
  claim never panics
  claim remaining.has_links(result)
  claim result.is_empty() or any arm in remaining.arms { not arm.has_length() }

  var links = List<Size>()
  for link in 0..remaining.link_count() {
    if not remaining.arm_along(link).has_length() and not strays.has(link) { links.push(link) }
  }

  links
}

// Of two links that leave a node in the same direction, it's the shorter that steps back along the
// other, unless only the longer was given as tiny.
fn steps_back(given: Network, remaining: Network) -> List<Size> {
  proved require given.arms.size == remaining.arms.size

  claim never panics
  claim given.has_links(result)
  claim result.is_empty() or not clashes_in(remaining).is_empty()

  var links = List<Size>()
  for (a, b) in clashes_in(remaining) {
    for (id, other) in [(a, b), (b, a)] {
      if remaining.arms[id].length <= remaining.arms[other].length
          or not given.arms[other].is_tiny() {
        links.push(link_of(id))
      }
    }
  }

  links
}

// Every arm starts at a node that's its own home.
pub spec fn Shrunk.is_at_homes(self) -> Bool {
  @homes.size == @frame.fans.size
    and @frame.has_fans()
    and are_names(@homes)
    and every end in @frame.ends { @homes[end.arm.node] == end.arm.node }
}

// Each link ends at the homes of its nodes.
pub spec fn Shrunk.has_links(self, links: [Link]) -> Bool {
  @is_at_homes() and @frame.ends.size == 2 * links.size and every id, link in links {
    @homes.get(link.from) == @frame.ends[2 * id].arm.node
      and @homes.get(link.to) == @frame.ends[2 * id + 1].arm.node
  }
}

spec fn is_drawable(given: Network) -> Bool {
  (every arm in given.arms { arm.has_length() }) and clashes_in(given).is_empty()
}

spec fn has_short_tiny_link(frame: Frame, given: Network) -> Bool {
  any link in 0..given.link_count() { frame.is_short(link) and given.arms[2 * link].is_tiny() }
}

spec fn Shrunk.is_made_from(self, given: Network) -> Bool {
  @is_at_homes()
    and @homes.size == given.node_count
    and @frame.ends.size == given.arms.size
    and every id, arm in given.arms { @frame.ends[id].arm.node == @homes[arm.node] }
}

// The problem is one that shrinking can leave, and names links and nodes that exist.
spec fn is_in_range(problem: Problem, given: Network) -> Bool {
  match problem {
    :no_length(link) => 0 <= link < given.link_count()
    :same_direction(node, link, other) => 0 <= node < given.node_count
      and 0 <= link < given.link_count()
      and 0 <= other < given.link_count()
    else => false
  }
}
