import vectors { vec2 }
import /tests/geometry { box }

// Returns a rectangle that lies under the x axis.
fn tile(left: F64, right: F64, top: F64 = 0.0) -> List<Point> { box(left, -1.0, right, top) }

fn hide_axis(tiles: [List<Point>]) -> Bool {
  Mask(tiles).hides(vec2(0.0, 0.0), vec2(10.0, 0.0), 0.01)
}

test "an edge is hidden by polygons that overlap, touch or all but touch" {
  expect hide_axis([tile(each(-5.0, 0.0), each(4.991, 5.0, 20.0)), tile(5.0, 10.0)])
  expect hide_axis([each(tile(0.009, 10.0), tile(0.0, 9.991), tile(0.0, 10.0, top: -0.009))])
}

test "a gap anywhere along an edge leaves it showing" {
  expect not hide_axis([])
  expect not hide_axis([each(tile(0.02, 10.0), tile(0.0, 9.98), tile(0.0, 10.0, top: -0.011))])
  expect not hide_axis([tile(0.0, 4.98), tile(1.0, 2.0), tile(5.0, 10.0)])
}

test "a hairline crack that the edge grazes doesn't leave it showing" {
  (rise, crack) = (0.005, each(0.0005, 0.003))
  under = [vec2(0.0, -1.0), vec2(10.0, -1.0), vec2(10.0, -0.01 + rise), vec2(0.0, -0.01 - rise)]
  over = [under[3] + vec2(0.0, crack), under[2] + vec2(0.0, crack), vec2(10.0, 1.0), vec2(0.0, 1.0)]
  expect hide_axis([under, over]) == (crack < 0.001)
}

test "a polygon doesn't hide its own edge" {
  expect not Mask([tile(0.0, 10.0)]).hides(vec2(10.0, 0.0), vec2(0.0, 0.0), 0.01)
}

test "every polygon is found, however many there are" {
  count = each(1..20)
  step = 10.0 / F64(count)
  tiles = List.filled_by(count, at => tile(step * F64(at), step * F64(at + 1)))
  expect hide_axis(tiles)
  expect every at in 0..count { not hide_axis(tiles[..at] + tiles[at + 1..]) }
}

test "an edge is partly hidden only by what lies along it" {
  (from, to) = (vec2(0.0, 0.0), vec2(10.0, 0.0))
  expect Mask([tile(each(-5.0, 4.0, 9.9), 11.0)]).hides_some(from, to, 0.01)
  expect not Mask([tile(-5.0, -0.01), tile(10.01, 15.0)]).hides_some(from, to, 0.01)
}
