import ./strays { shrink_strays }
import /tests/networks { Network }

fn plan_for(network: Network) -> MergePlan {
  plan_of(shrink_strays(network.nodes, network.links, 4.0), 4.0)
}

fn MergePlan.swallowed(self) -> List<Int> {
  List.filled_by(@is_swallowed.size, link => Int(link)).filter(link => @is_swallowed[link])
}

test "short links that share a node share their junction, which is named by its lowest node" {
  plan = plan_for(Network {}.add(1.0, [(9, 0), (0, 0), (0, 1), (-1, 1), (-1, 9), (9, 9)]))
  expect plan.swallowed() == [1, 2]
  expect plan.names == [none, 1, 1, 1, none, none]
}

test "a band is cut back past a link that lies along it, which is swallowed in turn" {
  plan = plan_for(Network {}.add(1.0, [(10, 0), (0, 0), (0, 2), (6, 2)]))
  expect plan.swallowed() == [1, 2] and plan.setbacks[..2] == [0.0, 6.0]
}

test "links are swallowed round after round, for as long as they overlap" {
  network =
    Network {}.add(1.0, [(20, 0), (8, 0), (4, 0), (0, 0), (0, 1), (3, 1), (6, 1), (9, 1), (9, 20)])
  plan = plan_for(network)
  expect plan.swallowed() == [1, 2, 3, 4, 5, 6]
  expect plan.setbacks[1] == 2.0 and plan.setbacks[14] == 1.0
}

test "a link of another junction may cross a band, as a bridge does" {
  network = Network {}.add(1.0, [(10, 0), (0, 0), (0, 0.5)]).add(1.0, [(5, 9), (5, 0), (5.5, 0)])
  plan = plan_for(network)
  expect plan.swallowed() == [1, 3] and plan.setbacks[..2] == [0.0, 1.0]
}

test "a stray link merges its nodes, and cuts bands back only if they'd leave it no area" {
  (end, setbacks) =
    each(((0.0, 9.0), [1.0, 1.0]), ((9.0, 0.0), [0.02, 0.02]), ((0.03, 0.0), [0.02, 0.01]))
  var network = Network {}.add(1.0, [(-9, 0), (0, 0), end])
  _ = network.extend(1, network.nodes[1], 1.0)
  plan = plan_for(network)
  expect plan.swallowed() == [2] and plan.names == [none, 1, none, 1]
  expect plan.setbacks[1..3] == setbacks
}

// The band of link 0 runs from x = 1 to x = 19. Short links zigzag below it from one of its ends to
// the other, and a long one leaves them at `x` and crosses it.
fn loop_crossed_at(x: F64) -> Network {
  down: List<(F64, F64)> = [(0, 0), (0, -1), (-1, -1), (-1, -2), (0, -3), (-1, -4), (0, -5)]
  across = List.filled_by(19, at => (F64(at + 1), -4.0 - F64(at % 2)))
  up = down.reversed().map(((back, y)) => (20.0 - back, y))
  Network {}.add(1.0, [(0, 0), (20, 0)]).add(1.0, down + across + up).add(0.5, [(x, -5), (x, 9)])
}

test "what belongs to both ends of a link counts at the nearer one" {
  expect plan_for(loop_crossed_at(8.0)).setbacks[..2] == [8.5, 1.0]
  expect plan_for(loop_crossed_at(14.0)).setbacks[..2] == [1.0, 6.5]
  expect plan_for(loop_crossed_at(10.0)).is_swallowed[0]
}
