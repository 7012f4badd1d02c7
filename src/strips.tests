import ./rings { signed_area, without_repeats }
import /tests/geometry { box, is_ring, points }

// Its rectangle is from (0, -1) to (10, 2).
const arm = Arm {
  node: 0,
  origin: Point { x: 0.0, y: 0.0 },
  direction: Point { x: 1.0, y: 0.0 },
  length: 10.0,
  left: 2.0,
  right: 1.0,
  tolerance: 0.01,
}

// The band is from x = 2 to x = 8.
fn contact(region: Region) -> (F64, F64)? {
  contact_with(region, arm, Span { start: 2.0, end: 8.0 }, 0.01).map(span => (span.start, span.end))
}

test "a ring is cut off square" {
  taper = points([(0, 3), (0, 1), (2, 1)])
  expect is_ring(cut_off(taper, arm, 1.0), [(0, 3), (0, 1), (1, 1), (1, 2)])
  expect cut_off(taper, arm, 2.0) == taper and cut_off(taper, arm, -1.0).is_empty()
}

test "a ring is cut down to a link's rectangle" {
  whole = part_in(box(-1e30, -1e30, 1e30, 1e30), arm)
  expect is_ring(without_repeats(whole), [(0, -1), (10, -1), (10, 2), (0, 2)])
  expect signed_area(part_in(box(8, 1, 20, 20), arm)) == 2.0
}

test "a ring enters a rectangle only if it's deeper than rounding" {
  expect not enters(each(box(0, -1, 10, 2), box(-5, -5, 20, 20), box(3, 1.995, 4, 5)), arm)
  expect enters(each(box(3, 1.98, 4, 5), box(3, -5, 4, 5), box(-5, -5, 0.02, 5)), arm)
}

test "a contact spans all that overlaps a band or lies along its side" {
  expect contact([each(box(3, 1, 5, 9), box(3, -9, 5, 9), box(3, 0, 5, 1))]) == (3.0, 5.0)
  expect contact([box(3, each(2.0, 1.995, 2.005), 5, 9)]) == (3.0, 5.0)
  expect contact([box(-9, -9, 5, each(9.0, -1.0))]) == (2.0, 5.0)
  expect contact([box(5, -9, 20, 9)]) == (5.0, 8.0)
  expect contact([box(-9, -9, 20, 9)]) == (2.0, 8.0)
  expect contact([box(3, 1, 4, 9), box(6, -9, 7, 0)]) == (3.0, 7.0)
}

test "a point, the band's end and a gap are no contact" {
  nudge = each(0.0, 0.005, -0.005)
  expect contact([points([(5, 2.0 + nudge), (50, 3), (4, 3)])]) is none
  expect contact([box(-9, each(-9.0, 0.0, 2.0), 2.0 + nudge, 9)]) is none
  expect contact([box(8.0 + nudge, -9, 20, 9)]) is none
  expect contact([box(3, 2.02, 5, 9)]) is none
  expect contact([]) is none
}
