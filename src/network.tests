import vectors { vec2 }

const two_nodes: List<Point> = [vec2(1.0, 1.0), vec2(1.0, 6.0)]

fn link(from: Int, to: Int, left: F64 = 1.0, right: F64 = 2.0) -> Link {
  Link { from, to, left, right }
}

pub fn network_of(nodes: [Point], links: [Link]) -> Network {
  Network(nodes, links, arm => arm.has_length())
}

test "a link's left side is on the right of the arm at its far end" {
  arms = network_of(two_nodes, [link(0, 1)]).arms
  expect arms.map(arm => arm.node) == [0, 1]
  expect arms[0].point(2.0, arms[0].left) == vec2(0.0, 3.0)
  expect arms[1].point(3.0, -arms[1].right) == vec2(0.0, 3.0)
}

expect link_of(6) == 3 and link_of(7) == 3 and opposite(6) == 7 and opposite(7) == 6
expect from_arm(3) == 6 and to_arm(3) == 7 and is_from_arm(6) and not is_from_arm(7)

test "a coordinate has to be a number in range" {
  bad = each(F64.nan(), F64.infinity(), -1e101)
  node = each(vec2(bad, 0.0), vec2(0.0, bad))
  expect network_of(two_nodes + [node], []) fails :bad_position(2)
}

test "a link's nodes have to exist" {
  node = each(-1, 2, Int.max_value())
  expect network_of(two_nodes, [each(link(0, node), link(node, 0))]) fails :unknown_node(0, _)
}

test "a width has to be a number in range" {
  bad = each(F64.nan(), F64.infinity(), -0.5, 1e101)
  expect network_of(two_nodes, [link(0, 1), link(0, 1, left: bad)]) fails :bad_width(1)
  expect network_of(two_nodes, [link(0, 1, right: bad)]) fails :bad_width(0)
}

test "one side may have no width, but not both" {
  expect network_of(two_nodes, [link(0, 1, left: 0.0)]).link_count() == 1
  expect network_of(two_nodes, [link(0, 1, 0.0, each(0.0, 1e-20))]) fails :no_width(0)
}

test "a link's ends have to differ by more than rounding" {
  expect network_of(two_nodes, [link(1, 1)]) fails :no_length(0)
  expect network_of(
    [vec2(0.3, 0.0), vec2(0.30000000000000004, 0.0)],
    [link(0, 1)],
  ) fails :no_length(0)
}
