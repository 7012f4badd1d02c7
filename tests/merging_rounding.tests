// Networks whose merged shapes rounding could spoil.

import thicken { Link }
import ./geometry { points }
import ./merged_rules { Merged }
import ./merging { only_merged }
import ./networks { Network, link }

fn expect_rules(pairs: [(F64, F64)], links: [Link], limit: F64 = 4.0) {
  Merged(Network { nodes: points(pairs), links, limit }).expect_rules()
}

test "a miter that's billions of widths long doesn't blur the links beside it" {
  nodes: List<(F64, F64)> = [
    (5.000000001489624, 5.000000000534865),
    (15.000000000693948, 15.000000001676831),
    (10.000000003176384, 10.000000000354541),
    (0, 5),
  ]

  wide = 1.5523295606949477
  expect_rules(
    nodes,
    [link(2, 3, 1.0, 0.5), link(0, 1, 0.0, wide), link(1, 2, wide, 1.0)],
    F64.infinity(),
  )
}

test "a centerline that strays into a band by a rounding error doesn't split the band's end" {
  nodes: List<(F64, F64)> = [
    (500000.0000024958, 4999999.9999951385),
    (499998.05192884005, 5000000.45276655),
    (499999.02596533694, 5000000.226379903),
    (499997.53065844986, 5000002.627231525),
    (499999.8630085552, 5000008.24506894),
    (499996.2408430745, 4999992.660464325),
    (499991.2336623963, 5000002.037465019),
  ]

  links = [
    link(0, 1, 1.0, 0.0),
    link(1, 2, 1.0, 0.0),
    link(2, 3, 1.0, 0.0),
    link(1, 4, 0.5, 0.5),
    link(1, 5, 0.5, 0.5),
    link(2, 6, 0.0, 4.0),
    link(0, 2, 0.0, 4.0),
  ]
  expect_rules(nodes, links)
}

test "a thin band survives at a junction whose other links are rounded more coarsely" {
  links = [link(0, 1), link(1, 2, 1e-11, 1e-11), link(1, 3)]
  expect_rules([(1e3, 0), (0, 0), (0, 5), (0, -0.5)], links)
}

test "a link with next to no width holds a junction together, however large that is" {
  // The stub at (0, 0) makes the thin link too short, and the long road coarsens the rounding.
  count = each(3, 40)
  zigzag = List.filled_by(count, at => (F64(at) / 4.0, F64(at % 2) / 4.0))
  network = Network {}
    .add(1e-11, [(0, 0), (6, 0)])
    .add(1.0, [(1e3, 0), (6, 0)])
    .add(1.0, [(0, 0), (1, 0.1)])
    .add(1.0, zigzag.map(((x, y)) => (-x, y)))
  layout = network.merge()
  expect only_merged(layout).swallowed.size == count + 1
  expect only_merged(layout).polygon.any(corner => corner.x < 0.0)
}

test "a band that's barely longer than rounding keeps its corners" {
  nodes: List<(F64, F64)> = [
    (8.220272453632298e-12, 6.17781841862538e-12),
    (-0.3590114310748768, 0.9333331625739599),
    (-0.7180228621601314, 1.8666663251589326),
    (-1.651356024723297, 1.5076548940770602),
    (0.5743217315000082, 1.292344593675533),
    (-8.32838929338681, 2.1535857952970465),
    (1.5792640638159354, 7.036044699754829),
    (-0.5027125617568738, 4.092344081379233),
    (8.399998463133748, 3.2311028797431374),
  ]

  thin = [(0, 1), (1, 2), (2, 3)].map(((from, to)) => link(from, to, 0.25, 0.25))
  expect_rules(
    nodes,
    thin
      + [link(1, 4), link(4, 5), link(2, 6, 0.0, 2.0), link(3, 7, 2.0, 2.0), link(7, 8, 2.0, 2.0)],
  )
}
