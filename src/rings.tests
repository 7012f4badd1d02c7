import vectors { vec2 }

fn on_line(xs: [F64]) -> List<Point> { xs.map(x => vec2(x, 0.0)) }

test "an area has the sign of its ring's direction, even far from the origin" {
  far = each(0.0, 1e15)
  triangle = [vec2(far, far), vec2(far + 3.0, far), vec2(far, far + 1.0)]
  expect signed_area(triangle) == 1.5 and signed_area(triangle.reversed()) == -1.5
}

test "a long spike keeps its area, wherever the ring starts" {
  (spike, at) = ([vec2(3e9, 3e9), vec2(0.0, 0.25), vec2(0.25, 0.5 - 0.25e-9)], each(0..3))
  expect signed_area(spike[at..] + spike[..at]).is_near(0.34375, 1e-6)
}

expect signed_area([]) == 0.0

expect without_repeats(on_line([1.0, 2.0, 2.0, 1.0, 3.0, 1.0, 1.0]))
  == on_line([1.0, 2.0, 1.0, 3.0])

expect without_repeats(on_line([1.0, 1.0])) == on_line([1.0])

test "near neighbors are welded, even where the ring closes" {
  var ring = on_line([1.0, 2.0, 2.01, 1.99, 3.0, 1.01, 1.02])
  weld(edit ring, _ => 0.1)
  expect ring == on_line([1.0, 2.0, 2.0, 2.0, 3.0, 1.0, 1.0])
}

test "a long run of small steps isn't welded into one point" {
  var ring = on_line([0.0, 0.06, 0.12, 0.18, 0.24])
  weld(edit ring, _ => 0.1)
  expect ring == on_line([0.0, 0.0, 0.12, 0.12, 0.24])
}

test "a point is between two others only if it's on the line and inside their ends" {
  (from, to) = (vec2(0.0, 0.0), vec2(4.0, 0.0))
  expect is_between(from, vec2(1.0, 0.05), to, 0.1)
  expect not is_between(from, each(vec2(1.0, 0.2), vec2(5.0, 0.0), from, to), to, 0.1)
}
