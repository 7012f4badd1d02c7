import vectors { vec2 }
import ./network { Link, Point, network_of }

// Joins the origin to each tip, and returns the links in their order around it.
fn order_of(tips: [Point]) -> List<Size> {
  nodes: List<Point> = [vec2(0.0, 0.0)] + tips
  links = List.filled_by(tips.size, tip => Link { from: 0, to: tip + 1, left: 1.0, right: 1.0 })
  fans_of(network_of(nodes, links))[0].map(link_of)
}

test "links are sorted counterclockwise" {
  tips = [vec2(0.0, 1.0), vec2(0.0, -1.0), vec2(-1.0, 0.0), vec2(1.0, 0.0)]
  expect order_of(tips) == [1, 3, 0, 2]
}

test "a node may have one link, or none" {
  expect order_of([vec2(1.0, 0.0)]) == [0]
  expect order_of([]).is_empty()
}

test "links that lie on each other are refused, even if rounding separates them" {
  expect order_of([vec2(0.1, 0.3), vec2(1.0, 0.0), vec2(0.3, 0.9)]) fails :same_direction(0, 0, 2)
}

test "links that lie on each other are found where the order wraps around" {
  tips = [vec2(-1.0, 1e-20), vec2(1.0, 0.0), vec2(-2.0, -1e-20)]
  expect order_of(tips) fails :same_direction(0, 0, 2)
}

test "a very sharp fork is accepted" {
  expect order_of([vec2(1.0, 1e-9), vec2(1.0, 0.0)]) == [1, 0]
}
