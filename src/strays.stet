// Finds the stray links of a network that's to be merged, and shrinks each of them to a point.

import ./fans { clashes_in, is_clash }
import ./frame { Frame }
import ./groups { Groups, are_names }
import ./network { Arm, Point, Problem, arms_between, link_of, opposite }
import ./trims { is_too_short, needed_length }

// A stray link's length as it was given, and the length that it's reported to need.
pub data Stray { length: F64, needed: F64 }

pub data Tidy {
  frame: Frame,       // Every link ends at the homes of its nodes.
  homes: List<Size>,  // For each node, the lowest one that stray links join it to, or else itself.
  strays: Map<Int, Stray>,
}

// Links that are joined end to end, and the nodes that they join.
data Knot {
  places: List<Point> = [],  // There's one for each arm of those links.
  stray_length: F64 = 0.0,   // This is the widest link's.
  has_other_link: Bool = false,
}

// Each knot is keyed by its lowest node, which is the home of all its nodes.
data Knots { homes: List<Size>, by_home: Map<Size, Knot> }

// Whether a link is too short for its junctions can only be told once the network can be drawn. So
// the links that prevent that are shrunk first.
pub fn tidy_of(node_count: Size, given: [Arm], miter_limit: F64) -> Tidy fails Problem {
  proved require are_links(given, node_count)

  spec is_plain = every arm in given { not arm.may_be_stray() }

  claim never panics
  claim if succeeds { result.is_made_from(given, node_count) }
  claim if fails problem { is_in_range(problem, given, node_count) }

  // A network with no tiny link is laid out just as it's given.
  claim if is_plain and fails problem { is_clash(problem, given) }
  claim if is_plain and succeeds and Frame(node_count, given, miter_limit) returns plain {
    identical(result.frame, plain) and result.strays.is_empty()
  }

  if not given.any(arm => arm.may_be_stray()) {
    homes = List.filled_by(node_count, node => Size(node))
    return Tidy { frame: Frame(node_count, given, miter_limit), homes, strays: Map() }
  }

  undrawable = undrawable_strays(node_count, given)
  drawable = Tidy(node_count, given, undrawable, miter_limit)
  short = short_strays(node_count, given, undrawable, drawable.frame)
  if short.is_empty() { return drawable }

  var tidy = Tidy(node_count, given, undrawable.union(Set.of(short)), miter_limit)
  for link in short {
    needed = needed_length(drawable.frame.ends[2 * link], drawable.frame.ends[2 * link + 1])
    if edit tidy.strays.get(link) is some(stray)
        and given[2 * link].is_negligible(stray.length - needed) {
      stray.needed = needed
    }
  }

  tidy
}

fn Tidy.new(node_count: Size, given: [Arm], strays: Set<Size>, miter_limit: F64) -> Tidy
    fails Problem {
  proved require are_links(given, node_count)
  proved require every link in strays { 2 * link < given.size }

  claim never panics
  claim if succeeds { result.is_made_from(given, node_count) }
  claim if fails problem { is_in_range(problem, given, node_count) }

  knots = Knots(node_count, given, strays)
  arms = knots.shrink(given)
  if without_length(arms, strays).first() is some(link) { fail :no_length(link) }

  Tidy {
    frame: Frame(node_count, arms, miter_limit),
    homes: knots.homes,
    strays: Map.of(strays.keys(), link => {
      arm = given[2 * link]
      (Int(link), Stray { length: arm.length, needed: arm.stray_length() })
    }),
  }
}

// Returns the stray links that have no length or step straight back. Shrinking them can leave
// others like that, as where a line takes two steps out and two back.
fn undrawable_strays(node_count: Size, given: [Arm]) -> Set<Size> {
  proved require are_links(given, node_count)

  claim never panics
  claim every link in result { 2 * link < given.size }

  var strays = Set<Size>()
  loop {
    arms = Knots(node_count, given, strays).shrink(given)
    var found = without_length(arms, strays)
    if found.is_empty() { found = steps_back(node_count, given, arms) }
    found.retain(link => given[2 * link].may_be_stray())
    more = shrinkable(node_count, given, strays, found)
    if more.is_empty() { return strays }
    strays.extend(more)
  }
}

// Returns the links to shrink for being too short, in a frame where `strays` are already shrunk.
fn short_strays(node_count: Size, given: [Arm], strays: Set<Size>, frame: Frame) -> List<Size> {
  proved require are_links(given, node_count)
  proved require every link in strays { 2 * link < given.size }
  proved require frame.ends.size == given.size and frame.fans.size == node_count

  claim never panics
  claim every link in result { 2 * link < given.size }

  var tiny = Set<Size>()
  for link in 0..given.size / 2 {
    if given[2 * link].may_be_stray() { tiny.add(link) }
  }

  is_short = List.filled_by(given.size, id => {
    tiny.has(link_of(id)) and is_too_short(frame.ends[id], frame.ends[opposite(id)])
  })

  // Where two adjoin, all their run of tiny links is shrunk or none of it is. Shrinking just some
  // of a finely sampled line would turn the links beside those, and change its shape.
  runs = Knots(node_count, given, tiny)
  var adjoining = Set<Size>(), crowded_runs = Set<Size>()
  for node, fan in frame.fans {
    links = fan.filter(id => is_short[id]).map(link_of)
    if links.size < 2 { continue }
    adjoining.extend(links)
    crowded_runs.add(runs.homes[node])
  }

  whole_runs = crowded_runs.intersection(runs.homes_where(run => run.is_small()))
  found = tiny.keys().filter(link => {
    is_alone = is_short[2 * link] and not adjoining.has(link)
    not strays.has(link) and (is_alone or whole_runs.has(runs.homes[given[2 * link].node]))
  })

  harmless(node_count, given, strays, shrinkable(node_count, given, strays, found))
}

// Leaves out each knot that, once it's shrunk, would have a link with no length or with the same
// direction as another. That happens to the two long sides of a triangle whose third is stray.
fn harmless(
  node_count: Size,
  given: [Arm],
  strays: Set<Size>,
  take found: List<Size>,
) -> List<Size> {
  proved require are_links(given, node_count)
  proved require every link in strays { 2 * link < given.size }
  proved require every link in found { 2 * link < given.size }

  claim never panics
  claim every link in result { 2 * link < given.size }

  while not found.is_empty() {
    all = Set.of(found).union(strays)
    knots = Knots(node_count, given, all)
    arms = knots.shrink(given)
    at_fault = without_length(arms, all)
      + clashes_in(node_count, arms).flat_map(((a, b)) => [link_of(a), link_of(b)])
    homes = Set.of(at_fault.flat_map(link => [arms[2 * link].node, arms[2 * link + 1].node]))
    kept = found.filter(link => not homes.has(arms[2 * link].node))
    if kept.size == found.size { break }
    found = kept
  }

  found
}

// Returns the links that have no length, apart from the stray ones.
fn without_length(arms: [Arm], strays: Set<Size>) -> List<Size> {
  claim never panics
  claim every link in result { 2 * link + 1 < arms.size }

  var links = List<Size>()
  for link in 0..arms.size / 2 {
    if not arms[2 * link].has_length() and not strays.has(link) { links.push(link) }
  }

  links
}

// Of two links that leave a node in the same direction, it's the shorter that steps back along the
// other, unless only the longer may be stray.
fn steps_back(node_count: Size, given: [Arm], arms: [Arm]) -> List<Size> {
  proved require are_links(arms, node_count) and given.size == arms.size

  claim never panics
  claim every link in result { 2 * link < given.size }

  var links = List<Size>()
  for (a, b) in clashes_in(node_count, arms) {
    for (id, other) in [(a, b), (b, a)] {
      if arms[id].length <= arms[other].length or not given[other].may_be_stray() {
        links.push(link_of(id))
      }
    }
  }

  links
}

// Returns those of the links that were found whose knots can be shrunk, with the stray links that
// they adjoin.
fn shrinkable(node_count: Size, given: [Arm], strays: Set<Size>, found: [Size]) -> List<Size> {
  proved require are_links(given, node_count)
  proved require every link in strays { 2 * link < given.size }
  proved require every link in found { 2 * link < given.size }

  claim never panics
  claim every link in result { 2 * link < given.size }

  knots = Knots(node_count, given, Set.of(found).union(strays))
  homes = knots.homes_where(knot => knot.has_other_link and knot.is_small())
  found.filter(link => homes.has(knots.homes[given[2 * link].node]))
}

fn Knots.new(node_count: Size, given: [Arm], links: Set<Size>) -> Knots {
  proved require are_links(given, node_count)
  proved require every link in links { 2 * link < given.size }

  claim never panics
  claim result.homes.size == node_count and are_names(result.homes)

  var groups = Groups(node_count)
  for link in links { groups.join(given[2 * link].node, given[2 * link + 1].node) }
  homes = groups.names()

  var by_home = Map<Size, Knot>()
  for link in links {
    (from, to) = (given[2 * link], given[2 * link + 1])
    edit knot = by_home.get_or_insert(homes[from.node], Knot {})
    knot.places.extend([from.origin, to.origin])
    knot.stray_length = max(knot.stray_length, from.stray_length())
  }

  for id, arm in given {
    if edit by_home.get(homes[arm.node]) is some(knot) and not links.has(link_of(id)) {
      knot.has_other_link = true
    }
  }

  Knots { homes, by_home }
}

fn Knots.homes_where(self, is_wanted: fn(Knot) -> Bool) -> Set<Size> {
  Set.of(@by_home.filter_map((home, knot) => if is_wanted(knot) { home } else { none }))
}

// Returns the arms that the links have once each knot is shrunk to its middle.
fn Knots.shrink(self, given: [Arm]) -> List<Arm> {
  proved require are_links(given, @homes.size) and are_names(@homes)

  claim never panics
  claim result.size == given.size and are_links(result, @homes.size)
  claim every id, arm in result { arm.node == @homes[given[id].node] }

  middles = Map.of_pairs(@by_home.map((home, knot) => (home, knot.middle())))
  var arms = List<Arm>()
  arms.reserve(given.size)
  for link in 0..given.size / 2 {
    (from, to) = (given[2 * link], given[2 * link + 1])
    (start, end) = (@homes[from.node], @homes[to.node])
    arms.extend(
      arms_between(
        (start, middles.get(start) else from.origin),
        (end, middles.get(end) else to.origin),
        from.left,
        from.right,
      )
    )
  }

  arms
}

// Returns the mean of the different places. They're added up in order, so that even its rounding
// doesn't depend on the numbering.
fn Knot.middle(self) -> Point {
  var places = @places.sorted_by(place => (place.x, place.y)), total = Point.zero()
  places.dedup()
  first = places.first() else return total
  for place in places { total += place - first }
  first + total / F64(places.size)
}

// Whether shrinking it moves no node farther than shrinking one stray link could.
fn Knot.is_small(self) -> Bool {
  middle = @middle()
  @places.all(place => (place - middle).length() <= @stray_length / 2.0)
}

// The arms are in pairs, and start at nodes that exist.
pub spec fn are_links(arms: [Arm], node_count: Int) -> Bool {
  arms.size % 2 == 0
    and (every arm in arms { arm.node < node_count })
    and every id, arm in arms { arm.is_as_long_as(arms[opposite(id)]) }
}

pub spec fn Tidy.is_made_from(self, given: [Arm], node_count: Int) -> Bool {
  @frame.fans.size == node_count
    and @frame.ends.size == given.size
    and @frame.has_fans()
    and @homes.size == node_count
    and are_names(@homes)
    and every id, arm in given {
      arm.node < node_count and @frame.ends[id].arm.node == @homes[arm.node]
    }
}

// The problem is one that shrinking can leave, and names links and nodes that exist.
pub spec fn is_in_range(problem: Problem, given: [Arm], node_count: Int) -> Bool {
  match problem {
    :no_length(link) => 0 <= 2 * link < given.size
    :same_direction(node, link, other) =>
      0 <= node < node_count and 0 <= 2 * link < given.size and 0 <= 2 * other < given.size
    else => false
  }
}
