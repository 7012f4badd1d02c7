// Shrinks some of a network's links to points. Those that adjoin make a knot, and shrink together.

import ./groups { Groups, are_names }
import ./network { Network, Point, link_of }

pub data Knot {
  places: List<Point> = [],  // There's one for each arm of its links.
  leeway: F64 = 0.0,  // How far shrinking one tiny link, as wide as its widest, could move a node.
  has_other_link: Bool = false,
}

// Some links of a network, and the knots that they make.
pub type Knots {
  pub readonly given: read Network,
  pub readonly links: Set<Size>,
  pub readonly homes: List<Size>,  // For each node, the lowest one of its knot, or else itself.
  by_home: Map<Size, Knot>,
}
  claim every link in @links { link < @given.link_count() }
  claim @homes.size == @given.node_count and are_names(@homes)
  claim not @links.is_empty() or every node, home in @homes { home == node }

pub fn Knots.new(given: Network, take links: Set<Size>) -> Knots {
  proved require every link in links { link < given.link_count() }

  claim never panics
  claim identical(result.given, given) and identical(result.links, old links)

  var groups = Groups(given.node_count)
  for link in links {
    (from, to) = given.arms_of(link)
    groups.join(from.node, to.node)
  }

  homes = groups.names()
  var by_home = Map<Size, Knot>()
  for link in links {
    (from, to) = given.arms_of(link)
    edit knot = by_home.get_or_insert(homes[from.node], Knot {})
    knot.places.extend([from.origin, to.origin])
    knot.leeway = max(knot.leeway, from.tiny_length() / 2.0)
  }

  for id, arm in given.arms {
    if edit by_home.get(homes[arm.node]) is some(knot) and not links.has(link_of(id)) {
      knot.has_other_link = true
    }
  }

  Knots { given, links, homes, by_home }
}

// Returns the knots that these links and some more would make.
pub fn Knots.adding(self, more: [Size]) -> Knots {
  proved require @given.has_links(more)

  claim never panics
  claim identical(result.given, @given)

  Knots(@given, @links.union(Set.of(more)))
}

// Returns the home of a link's `from` node, which names its knot if it's in one.
pub fn Knots.home_of(self, link: Size) -> Size {
  proved require link < @given.link_count()

  @homes[@given.arm_along(link).node]
}

pub fn Knots.homes_where(self, is_wanted: fn(Knot) -> Bool) -> Set<Size> {
  Set.of(@by_home.filter_map((home, knot) => if is_wanted(knot) { home } else { none }))
}

// Returns the network that's left once each knot is shrunk to its middle.
pub fn Knots.shrunk(self) -> Network {
  claim never panics
  claim result.node_count == @given.node_count and result.arms.size == @given.arms.size
  claim every id, arm in result.arms { arm.node == @homes[@given.arms[id].node] }
  claim not @links.is_empty() or identical(result, @given)

  if @links.is_empty() { return @given }
  @given.moved(@homes, Map.of_pairs(@by_home.map((home, knot) => (home, knot.middle()))))
}

// Returns the mean of the different places. They're added up in order, so that even its rounding
// doesn't depend on the numbering.
fn Knot.middle(self) -> Point {
  var places = @places.sorted_by(place => (place.x, place.y)), total = Point.zero()
  places.dedup()
  first = places.first() else return total
  for place in places { total += place - first }
  first + total / F64(places.size)
}

// Whether shrinking it moves no node farther than shrinking one tiny link could.
pub fn Knot.is_small(self) -> Bool {
  middle = @middle()
  @places.all(place => (place - middle).length() <= @leeway)
}
