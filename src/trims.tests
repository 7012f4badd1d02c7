import vectors { vec2 }
import ./corners { Stop }
import ./network { Link, network_of }

// How far from its node each end's side stops, on the left and the right of a link that runs east.
data Reaches { left: (F64, F64) = (0.0, 0.0), right: (F64, F64) = (0.0, 0.0) }

// Returns the ends of a link that runs east from the origin, with a left width of 1.
fn ends(length: F64, reaches: Reaches, right: F64 = 2.0) -> (End, End) {
  link = Link { from: 0, to: 1, left: 1.0, right }
  arms = network_of([vec2(0.0, 0.0), vec2(length, 0.0)], [link]).arms
  (end(arms[0], reaches.left.0, reaches.right.0), end(arms[1], reaches.right.1, reaches.left.1))
}

fn end(arm: Arm, to_left: F64, to_right: F64) -> End {
  left = Stop { distance: to_left, point: arm.point(to_left, arm.left) }
  right = Stop { distance: to_right, point: arm.point(to_right, -arm.right) }
  End { arm, stops: Stops { left, right }, is_dead_end: false }
}

// Whether the flank's four points are at these x coordinates, and all at this y.
fn Flank.is_at(self, xs: [F64; 4], y: F64) -> Bool {
  points = @points()
  every at in 0..4 { (points[at] - vec2(xs[at], y)).length() < 1e-12 }
}

test "a band is cut square at the farther of its two corners" {
  (near, far) = ends(10.0, Reaches { left: (3.0, 1.0), right: (1.0, 2.0) })
  expect flank_of(near, far).is_at([1.0, 3.0, 8.0, 8.0], -2.0)
  expect flank_of(far, near).is_at([9.0, 8.0, 3.0, 3.0], 1.0)
}

test "a band never runs past its node" {
  (near, far) = ends(10.0, Reaches { left: (-1.0, 0.0), right: (-2.0, 0.0) })
  expect flank_of(near, far).is_at([-2.0, 0.0, 10.0, 10.0], -2.0)
}

test "a link is too short unless some of it is left between its cuts" {
  (length, is_short) = each((4.0, true), (5.0, true), (5.000001, false))
  (near, far) = ends(length, Reaches { left: (3.0, 1.0), right: (1.0, 2.0) })
  expect needed_length(near, far) == 5.0
  expect is_too_short(near, far) == is_short and is_too_short(far, near) == is_short
  expect (bend_of(near, far) is not none) == is_short
}

test "a short link keeps the middle third of each side that has room" {
  (near, far) = ends(3.0, Reaches { left: (4.0, -4.0), right: (-4.0, 4.0) })
  expect flank_of(near, far).is_at([-4.0, -3.0, -2.0, -1.0], -2.0)
  expect flank_of(far, near).is_at([7.0, 6.0, 5.0, 4.0], 1.0)
  expect bend_of(near, far) == vec2(1.0, 0.0) and bend_of(far, near) == vec2(2.0, 0.0)
}

test "a side whose corners have passed each other shrinks to a point" {
  (near, far) = ends(4.0, Reaches { right: (6.0, 2.0) })
  expect flank_of(near, far).is_at([3.0, 3.0, 3.0, 3.0], -1.0)
}

test "a short link still reaches its dead end" {
  (near, far) = ends(3.0, Reaches { left: (4.0, 0.0) })
  dead_end = End { ..far, is_dead_end: true }
  expect flank_of(near, dead_end).is_at([0.0, 1.0, 3.0, 3.0], -2.0)
  expect bend_of(dead_end, near) is none
}

test "a side with no width never shrinks to a point" {
  (near, far) = ends(3.0, Reaches { right: (5.0, 0.0) }, right: 0.0)
  expect flank_of(near, far).is_at([1.0, 1.0, 2.0, 3.0], 0.0)
  expect bend_of(near, far) is none
}

test "a side with no width keeps its length when the other side shrinks to a point" {
  (near, far) = ends(3.0, Reaches { left: (0.0, 7e8), right: (2.999999995, 0.0) }, right: 0.0)
  expect flank_of(near, far).is_at([1.0, 1.0, 2.0, 3.0], 0.0)
}
