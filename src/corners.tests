import vectors { vec2 }

fn arm(direction: Point, width: F64) -> Arm {
  Arm {
    node: 0,
    origin: vec2(0.0, 0.0),
    direction: direction / direction.length(),
    length: 100.0,
    left: width,
    right: width,
    tolerance: 1e-11,
  }
}

// Returns the corner between an arm that points east and one that points in `direction`.
fn corner(east_width: F64, direction: Point, width: F64, limit: F64 = 4.0) -> Corner {
  (first, second) = (arm(vec2(1.0, 0.0), east_width), arm(direction, width))
  corner_between(second, first, second, first, limit)
}

fn Corner.runs(self, from: Point, to: Point) -> Bool {
  (@first.point - from).length() < 1e-9 and (@second.point - to).length() < 1e-9
}

fn Corner.is_miter_at(self, point: Point) -> Bool {
  @first.point == @second.point and @runs(point, point)
}

test "sides of different widths meet on the inside and the outside of a right angle" {
  inside = corner(1.0, vec2(0.0, 1.0), 3.0)
  expect inside.is_miter_at(vec2(3.0, 1.0))
  expect inside.first.distance == 3.0 and inside.second.distance == 1.0
  expect corner(1.0, vec2(0.0, -1.0), 3.0).is_miter_at(vec2(-3.0, 1.0))
}

test "sides of different widths meet at a blunt angle" {
  expect corner(2.0, vec2(-3.0, 4.0), 1.0).is_miter_at(vec2(-0.25, 2.0))
}

test "a corner is beveled once it's past the limit" {
  // The miter is at (-4, 3), which is 5 from the node, or 1.25 times the wider side.
  expect corner(3.0, vec2(0.0, -1.0), 4.0, limit: 1.25).is_miter_at(vec2(-4.0, 3.0))
  expect corner(3.0, vec2(0.0, -1.0), 4.0, limit: 1.24).runs(vec2(0.0, 3.0), vec2(-4.0, 0.0))
}

test "the inside of a sharp fork is never beveled" {
  expect corner(1.0, vec2(99.0, 20.0), 1.0, limit: 1.0).is_miter_at(vec2(10.0, 1.0))
}

test "a straight line has no corner, even if rounding bends it or changes its width" {
  direction = vec2(-1.0, each(0.0, 1e-16, -1e-16))
  expect corner(0.3, direction, each(0.3, 0.30000000000000004)).is_miter_at(vec2(0.0, 0.3))
}

test "a change of width on a straight line tapers into the narrower link, whatever the limit" {
  direction = vec2(-1.0, each(0.0, 1e-12, -1e-12))
  limit = each(1.0, 4.0, F64.infinity())
  expect corner(3.0, direction, 1.0, limit).runs(vec2(0.0, 3.0), vec2(-2.0, 1.0))
  expect corner(1.0, direction, 3.0, limit).runs(vec2(2.0, 1.0), vec2(0.0, 3.0))
}

test "a bevel doesn't bulge out beyond the miter that it replaces" {
  expect corner(2.0, vec2(-3.0, 4.0), 1.0, limit: 1.0).runs(vec2(0.0, 2.0), vec2(-0.25, 2.0))
}

test "two sides with no width meet at the node" {
  direction = each(vec2(1.0, 1.0), vec2(-1.0, 0.0), vec2(1.0, -0.01))
  expect corner(0.0, direction, 0.0, each(1.0, F64.infinity())).is_miter_at(vec2(0.0, 0.0))
}
