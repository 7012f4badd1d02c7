import ./network { arms_between, arms_of }
import /tests/networks { Network }

fn merges_in(network: Network) -> Merges {
  frame = Frame(network.nodes.size, arms_of(network.nodes, network.links), 4.0)
  merges_of(frame, List.filled_by(network.nodes.size, node => Size(node)), 4.0)
}

fn Merges.swallowed(self) -> List<Int> {
  List.filled_by(@is_swallowed.size, link => Int(link)).filter(link => @is_swallowed[link])
}

test "short links that share a node share their junction, which is named by its lowest node" {
  merges = merges_in(Network {}.add(1.0, [(9, 0), (0, 0), (0, 1), (-1, 1), (-1, 9), (9, 9)]))
  expect merges.swallowed() == [1, 2]
  expect merges.names == [none, 1, 1, 1, none, none]
}

test "a band is cut back past a link that lies along it, which is swallowed in turn" {
  merges = merges_in(Network {}.add(1.0, [(10, 0), (0, 0), (0, 2), (6, 2)]))
  expect merges.swallowed() == [1, 2] and merges.setbacks[..2] == [0.0, 6.0]
}

test "links are swallowed round after round, for as long as they overlap" {
  network =
    Network {}.add(1.0, [(20, 0), (8, 0), (4, 0), (0, 0), (0, 1), (3, 1), (6, 1), (9, 1), (9, 20)])
  merges = merges_in(network)
  expect merges.swallowed() == [1, 2, 3, 4, 5, 6]
  expect merges.setbacks[1] == 2.0 and merges.setbacks[14] == 1.0
}

test "a link of another junction may cross a band, as a bridge does" {
  network = Network {}.add(1.0, [(10, 0), (0, 0), (0, 0.5)]).add(1.0, [(5, 9), (5, 0), (5.5, 0)])
  merges = merges_in(network)
  expect merges.swallowed() == [1, 3] and merges.setbacks[..2] == [0.0, 1.0]
}

test "a stray link merges its nodes, and cuts bands back only if they'd leave it no area" {
  (end, setbacks) =
    each(((0.0, 9.0), [1.0, 1.0]), ((9.0, 0.0), [0.02, 0.02]), ((0.03, 0.0), [0.02, 0.01]))
  network = Network {}.add(1.0, [(-9, 0), (0, 0), end])
  home = (Size(1), network.nodes[1])
  frame = Frame(4, arms_of(network.nodes, network.links) + arms_between(home, home, 1.0, 1.0), 4.0)
  merges = merges_of(frame, [0, 1, 2, 1], 4.0)
  expect merges.swallowed() == [2] and merges.names == [none, 1, none, 1]
  expect merges.setbacks[1..3] == setbacks
}

// The band of link 0 runs from x = 1 to x = 19. Short links zigzag below it from one of its ends to
// the other, and a long one leaves them at `x` and crosses it.
fn loop_crossed_at(x: F64) -> Network {
  down: List<(F64, F64)> = [(0, 0), (0, -1), (-1, -1), (-1, -2), (0, -3), (-1, -4), (0, -5)]
  across = List.filled_by(19, at => (F64(at + 1), -4.0 - F64(at % 2)))
  up = down.reversed().map(((back, y)) => (20.0 - back, y))
  Network {}.add(1.0, [(0, 0), (20, 0)]).add(1.0, down + across + up).add(0.5, [(x, -5), (x, 9)])
}

test "what belongs to both ends of a link counts at the nearer one" {
  expect merges_in(loop_crossed_at(8.0)).setbacks[..2] == [8.5, 1.0]
  expect merges_in(loop_crossed_at(14.0)).setbacks[..2] == [1.0, 6.5]
  expect merges_in(loop_crossed_at(10.0)).is_swallowed[0]
}
