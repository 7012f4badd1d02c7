import vectors { vec2 }

fn thin_frame(nodes: [Point], pairs: [(Int, Int)]) -> Frame {
  frame_of(nodes, pairs.map(((from, to)) => Link { from, to, left: 0.1, right: 0.1 }), 4.0)
}

test "a triangle has a loop outside it and a loop inside it" {
  frame = thin_frame([vec2(0.0, 0.0), vec2(9.0, 0.0), vec2(0.0, 9.0)], [(0, 1), (1, 2), (2, 0)])
  expect frame.loops == [[0, 2, 4], [1, 5, 3]]
}

test "links in a slanted straight line get exactly the same cut" {
  nodes = [vec2(0.1, 0.3), vec2(0.2, 0.6), vec2(0.9, 2.7)]
  frame = thin_frame(nodes, [(1, 0), (1, 2)])
  expect frame.ends[0].arm.direction != -frame.ends[2].arm.direction
  expect frame.cut(0) == frame.cut(2).reversed()
}
