import ./merge_plan { plan_of }
import ./strays { shrink_strays }
import /tests/geometry { is_ring }
import /tests/networks { Network }

fn only_junction(network: Network) -> (MergedJunction, List<Border>) {
  shrunk = shrink_strays(network.nodes, network.links, 4.0)
  Built { junctions, borders } = build(shrunk.frame, plan_of(shrunk, 4.0), 0.0)
  [junction] = junctions.values() else panic("there isn't just one merged junction")
  (junction, borders)
}

test "a junction has only its real corners and its bands'" {
  (junction, borders) = only_junction(Network {}.add(1.0, [(10, 0), (0, 0), (0, 2), (6, 2)]))
  expect is_ring(junction.polygon, [(6, -1), (6, 1), (6, 3), (-1, 3), (-1, -1)])
  [gate] = borders[0].gates else panic("there isn't just one gate")
  expect gate.arm == 1 and [gate.corners.right, gate.corners.left] + gate.turns == junction.polygon
}

test "a band can meet a hole" {
  ring = Network {}.add(1.0, [
    (3, 0),
    (3, 3),
    (0, 3),
    (-3, 3),
    (-3, 0),
    (-3, -3),
    (0, -3),
    (3, -3),
    (3, 0),
  ])
  network = ring
    .add(2.5, [(0, 3), (0, 20)])
    .add(2.5, [(0, -3), (0, -20)])
    .add(2.5, [(-3, 0), (-20, 0)])
    .add(2.5, [(3, 0), (20, 0)])
    .add(0.5, [(3, 0), (0, 0)])
  (junction, _) = only_junction(network)
  expect junction.links == [8, 10, 9, 11, 12] and junction.holes.size == 1
  expect is_ring(junction.holes[0], [(2, 0.5), (2, -0.5), (2, -2), (-2, -2), (-2, 2), (2, 2)])
}

test "a scrap beyond the far end of a band is dropped" {
  network = Network {}.add(8.0, [(-1, 0), (0, 0), (30, 0)]).add(3.0, [(0, 0), (3, 4)])
  (junction, _) = only_junction(network)
  expect junction.polygon.size == 4 and signed_area(junction.polygon).is_near(16.0 * 9.75, 1e-9)
}
