// The network that a caller gives, and the checks that it has to pass.

import vectors { Vec2 }

// Left, right and counterclockwise all suppose that y points up.
pub type Point = Vec2<F64>

pub type Side = left | right

// A straight centerline between two nodes, which are given by their positions in the list of nodes.
// Each width is measured from the centerline, looking from `from` to `to`. One of them may be 0.
pub data Link { from: Int, to: Int, left: F64, right: F64, label: Text = "" }

// Why a network can't be drawn. Each number is a position in the list of nodes or of links.
pub type Problem =
  | bad_miter_limit
  | bad_position(node: Int)
  | unknown_node(link: Int, node: Int)
  | bad_width(link: Int)
  | no_width(link: Int)
  | no_length(link: Int)
  | same_direction(node: Int, link: Int, other_link: Int)
  | band_too_thin(link: Int)
  | junction_too_thin(node: Int)

pub Problem is Shown {
  fn text(self) -> Text {
    match self {
      :bad_miter_limit => "the miter limit has to be at least 1"
      :bad_position(node) => "node {node} needs coordinates from -1e100 to 1e100"
      :unknown_node(link, node) => "link {link} names node {node}, which doesn't exist"
      :bad_width(link) => "link {link} needs widths from 0 to 1e100"
      :no_width(link) => "link {link} has no width on either side"
      :no_length(link) => "link {link} starts and ends at the same place"
      :same_direction(node, link, other_link) =>
        "links {link} and {other_link} leave node {node} in the same direction"
      :band_too_thin(link) => "rounding leaves the band of link {link} with no area"
      :junction_too_thin(node) => "rounding leaves the junction at node {node} with no area"
    }
  }
}

// Areas multiply two lengths, and would overflow with numbers much larger than this.
const largest_number = 1e100

// Points count as the same if they differ by less than this share of the numbers that they were
// worked out from. It's a few hundred times an F64's rounding error.
const precision = 1e-13

// Widths count as equal if they differ by less than this share, as 0.1 + 0.2 and 0.3 do.
const width_precision = 1e-14

pub fn are_equal_widths(a: F64, b: F64) -> Bool { (a - b).abs() <= width_precision * a }

// A link as it's seen from one of its nodes, looking along it.
pub data Arm {
  node: Size,
  origin: Point,
  direction: Point,  // Its length is 1, if the link has any.
  length: F64,
  left: F64,
  right: F64,
  tolerance: F64,  // Points of this link that are no farther apart than this count as the same.
}

// Returns the point that's `distance` along the arm, and `offset` to the left of its centerline.
pub fn Arm.point(self, distance: F64, offset: F64) -> Point {
  @origin + (@direction * distance + @direction.perpendicular() * offset)
}

// Returns a point's distance along the arm as x, and its offset to the left as y.
pub fn Arm.measure(self, point: Point) -> Point {
  Point { x: @direction.dot(point - @origin), y: @direction.cross(point - @origin) }
}

pub fn Arm.width(self) -> F64 { @left + @right }

// Whether a length is so near the tolerance that a polygon of that size could lose its shape.
pub fn Arm.is_negligible(self, length: F64) -> Bool { length <= 10.0 * @tolerance }

pub fn Arm.has_length(self) -> Bool { not @is_negligible(@length) }

// A link is tiny if it's shorter than this. Only a tiny link can be stray.
pub fn Arm.tiny_length(self) -> F64 { @width() / 100.0 }

pub fn Arm.is_tiny(self) -> Bool { @length < @tiny_length() }

// The widest gap that only rounding could have left, since each of its sides may have been moved.
pub fn Arm.hairline(self) -> F64 { 2.0 * @tolerance }

// Link n has arm 2n at its `from` node, and arm 2n + 1 at its `to` node.
pub fn from_arm(link: Size) -> Int { 2 * link }

pub fn to_arm(link: Size) -> Int { 2 * link + 1 }

pub fn is_from_arm(arm: Size) -> Bool { arm % 2 == 0 }

pub fn link_of(arm: Size) -> Size { arm / 2 }

pub fn opposite(arm: Size) -> Int {
  if arm % 2 == 0 { arm + 1 } else { arm - 1 }
}

// A network that has passed its checks, as the two arms of each link.
pub type Network { pub readonly node_count: Size, pub readonly arms: List<Arm> }
  claim @arms.size % 2 == 0 and every arm in @arms { arm.node < @node_count }
  claim every id, arm in @arms { arm.is_as_long_as(@arms[opposite(id)]) }

// A link that isn't long enough is refused for having no length.
pub fn Network.new(nodes: [Point], links: [Link], is_long_enough: pure fn(Arm) -> Bool) -> Network
    fails Problem {
  claim if succeeds {
    every link in links { is_well_formed(link, nodes.size) }
  }

  claim if succeeds {
    every node in nodes { node.is_finite() }
  }

  claim if succeeds {
    result.node_count == nodes.size and are_arms_of(result.arms, nodes, links)
  }

  claim if succeeds { identical(result.arms, all_arms(nodes, links)) }
  claim if succeeds {
    every id in 0..links.size { is_long_enough(result.arms[2 * id]) }
  }

  claim if fails problem {
    problem is not :bad_miter_limit and is_fair(problem, nodes, links)
  }

  if nodes.find_where(node => not is_in_range(node)) is some(node) { fail :bad_position(node) }

  var arms = List<Arm>()
  for id, link in links { arms.extend(checked_arms(nodes, id, link, is_long_enough)) }
  Network { node_count: nodes.size, arms }
}

pub fn Network.link_count(self) -> Size { @arms.size / 2 }

// Returns a link as it's seen from its `from` node.
pub fn Network.arm_along(self, link: Size) -> read Arm {
  proved require link < @link_count()

  @arms[from_arm(link)]
}

pub fn Network.arms_of(self, link: Size) -> (Arm, Arm) {
  proved require link < @link_count()

  (@arms[from_arm(link)], @arms[to_arm(link)])
}

// Returns the network in which each link ends at the homes of its nodes. A home moves to its place,
// if it's given one.
pub fn Network.moved(self, homes: [Size], places: Map<Size, Point>) -> Network {
  proved require homes.size == @node_count and every home in homes { home < @node_count }

  claim never panics
  claim result.node_count == @node_count and result.arms.size == @arms.size
  claim every id, arm in result.arms { arm.node == homes[@arms[id].node] }

  var arms = List<Arm>()
  arms.reserve(@arms.size)
  for link in 0..@link_count() {
    (from, to) = @arms_of(link)
    (start, end) = (homes[from.node], homes[to.node])
    arms.extend(
      arms_between(
        (start, places.get(start) else from.origin),
        (end, places.get(end) else to.origin),
        from.left,
        from.right,
      )
    )
  }

  Network { node_count: @node_count, arms }
}

pub spec fn Network.has_links(self, links: [Size]) -> Bool {
  every link in links { link < @link_count() }
}

pub spec fn all_arms(nodes: [Point], links: [Link]) -> [Arm] {
  links.flat_map(link => {
    (from, to) = (end_at(link.from, nodes), end_at(link.to, nodes))
    [forward, backward] = arms_between(from, to, link.left, link.right)
    [forward, backward]
  })
}

// A link's two arms are as long and as wide as it is.
pub proof fn tiny_arms_have_tiny_links(arms: [Arm], nodes: [Point], links: [Link]) {
  require are_arms_of(arms, nodes, links)

  claim every id, arm in arms { arm.is_tiny() == is_tiny_link(links[id / 2], nodes) }

  prove every id, arm in arms { arm.is_tiny() == is_tiny_link(links[id / 2], nodes) } by {
    link = links[id / 2]
    prove identical(link.left + link.right, link.right + link.left)
    prove arms[2 * (id / 2)].is_tiny() == is_tiny_link(link, nodes)

    // The other arm has the same widths, but on opposite sides.
    prove arms[2 * (id / 2) + 1].is_tiny() == is_tiny_link(link, nodes)
  }
}

spec fn end_at(node: Int, nodes: [Point]) -> (Size, Point) {
  (Size.of(node) else 0, nodes.get(node) else Point.zero())
}

// The link is shorter than a hundredth of its total width.
pub spec fn is_tiny_link(link: Link, nodes: [Point]) -> Bool {
  nodes.get(link.from) is some(from)
    and nodes.get(link.to) is some(to)
    and (to.x - from.x).hypot(to.y - from.y) < (link.left + link.right) / 100.0
}

pub spec fn has_tiny_link(nodes: [Point], links: [Link]) -> Bool {
  any link in links { is_tiny_link(link, nodes) }
}

pub spec fn are_arms_of(arms: [Arm], nodes: [Point], links: [Link]) -> Bool {
  arms.size == 2 * links.size and every id, link in links {
    (forward, backward) = (arms[2 * id], arms[2 * id + 1])
    link.from != link.to
      and forward.node == link.from
      and backward.node == link.to
      and nodes.get(link.from) is some(from)
      and nodes.get(link.to) is some(to)
      and identical((forward.origin, forward.left, forward.right), (from, link.left, link.right))
      and identical((backward.origin, backward.left, backward.right), (to, link.right, link.left))
      and identical(forward.length, (to.x - from.x).hypot(to.y - from.y))
      and backward.is_as_long_as(forward)
      and identical(forward.direction, direction_of(link, nodes))
      and identical(backward.direction, -direction_of(link, nodes))
  }
}

pub spec fn Arm.is_as_long_as(self, other: Arm) -> Bool {
  identical((@length, @tolerance), (other.length, other.tolerance))
}

pub spec fn direction_of(link: Link, nodes: [Point]) -> Point {
  span = (nodes.get(link.to) else Point.zero()) - (nodes.get(link.from) else Point.zero())
  span / span.x.hypot(span.y)
}

pub spec fn is_well_formed(link: Link, node_count: Int) -> Bool {
  0 <= link.from < node_count
    and 0 <= link.to < node_count
    and link.left.is_finite()
    and link.right.is_finite()
    and link.left >= 0.0
    and link.right >= 0.0
}

// A bad number or an unknown node is where the problem says. Any other problem names links and
// nodes that exist, and belong together.
pub spec fn is_fair(problem: Problem, nodes: [Point], links: [Link]) -> Bool {
  match problem {
    :bad_miter_limit => true
    :bad_position(node) =>
      nodes.get(node) is some(point) and not (point.x.abs() <= 1e100 and point.y.abs() <= 1e100)
    :unknown_node(id, node) => touches(links, id, node) and not (0 <= node < nodes.size)
    :bad_width(id) =>
      links.get(id) is some(link) and not (0.0 <= link.left <= 1e100 and 0.0 <= link.right <= 1e100)
    :no_width(id) | :no_length(id) | :band_too_thin(id) => 0 <= id < links.size
    :same_direction(node, id, other) => touches(links, id, node) and touches(links, other, node)
    :junction_too_thin(node) => 0 <= node < nodes.size
  }
}

// Two links may also clash at a node that they only count as ending at.
pub spec fn is_fair_when_merging(problem: Problem, nodes: [Point], links: [Link]) -> Bool {
  is_fair(problem, nodes, links)
    or (has_tiny_link(nodes, links)
      and problem is :same_direction(node, id, other)
      and 0 <= node < nodes.size
      and 0 <= id < links.size
      and 0 <= other < links.size)
}

pub spec fn touches(links: [Link], id: Int, node: Int) -> Bool {
  links.get(id) is some(link) and (link.from == node or link.to == node)
}

fn is_in_range(node: Point) -> Bool {
  node.x.abs() <= largest_number and node.y.abs() <= largest_number
}

fn is_width(width: F64) -> Bool { 0.0 <= width <= largest_number }

fn checked_arms(
  nodes: [Point],
  id: Int,
  link: Link,
  is_long_enough: pure fn(Arm) -> Bool,
) -> [Arm; 2] fails Problem {
  from = nodes.get(link.from) else fail :unknown_node(id, link.from)
  to = nodes.get(link.to) else fail :unknown_node(id, link.to)
  if not (is_width(link.left) and is_width(link.right)) { fail :bad_width(id) }

  [arm, back] = arms_between((link.from, from), (link.to, to), link.left, link.right)
  if link.from == link.to or not is_long_enough(arm) { fail :no_length(id) }
  if arm.is_negligible(arm.width()) { fail :no_width(id) }
  [arm, back]
}

// Returns the two arms of a link, given the number and the place of each of its nodes.
fn arms_between(start: (Size, Point), end: (Size, Point), left: F64, right: F64) -> [Arm; 2] {
  (from, to) = (start.1, end.1)
  length = (to.x - from.x).hypot(to.y - from.y)
  direction = (to - from) / length
  tolerance = precision * max(left + right, max(from.max_abs_component(), to.max_abs_component()))
  forward = Arm { node: start.0, origin: from, direction, length, left, right, tolerance }
  [
    forward,
    Arm { ..forward, node: end.0, origin: to, direction: -direction, left: right, right: left },
  ]
}
