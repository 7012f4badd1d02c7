// Compares layouts whose small holes are filled with a plain model, which takes those holes out of
// the layout that keeps them all.

import random
import thicken { MergedLayout, Point, point, signed_area }
import ./geometry { edges_of, is_rotation }
import ./merged_rules { Merged }
import ./random_networks { any_origin, crowded_network, holey_network }

fn Merged.holes(self) -> List<List<Point>> {
  @layout.merged_junctions.values().flat_map(junction => junction.holes)
}

// Whether a band's end is an edge of the hole.
fn Merged.is_met(self, hole: [Point]) -> Bool {
  edges = edges_of(hole)
  @layout.bodies.any(
    body => body is :band(band)
      and (edges.has((band.from.right, band.from.left)) or edges.has((band.to.left, band.to.right)))
  )
}

fn Merged.filled(self, size: F64) -> MergedLayout {
  small = @holes().filter(hole => signed_area(hole).abs() < size and not @is_met(hole))
  var layout = @layout
  for _, edit junction in layout.merged_junctions {
    junction.holes.retain(hole => not small.has(hole))
  }

  layout.outlines.retain(outline => not small.any(hole => is_rotation(outline.polygon(), hole)))
  layout
}

test "min_hole_area takes out the holes under it and their outlines, and nothing else" (seed: u64) {
  var rng = random.new(seed)
  origin = any_origin(edit rng)
  for network in [holey_network(edit rng, origin), crowded_network(edit rng, 0.9, origin)] {
    open = Merged(network)
    area = signed_area(rng.choice(open.holes()) else []).abs()
    for size in [area, area * (1.0 + F64.epsilon()), F64.infinity()] {
      expect Merged(network, size).layout == open.filled(size)
    }
  }
}

test "a network keeps the rules when its holes are filled" (seed: u64) {
  var rng = random.new(seed)
  Merged(holey_network(edit rng, any_origin(edit rng)), F64.infinity()).expect_rules()
}

test "the random networks have plenty of holes, with and without bands in them" {
  var rng = random.new(1), met = 0, bare = 0
  for _ in 0..100 {
    open = Merged(holey_network(edit rng, point(0, 0)))
    met += open.holes().count(hole => open.is_met(hole))
    bare += open.holes().count(hole => not open.is_met(hole))
  }

  expect met >= 10 and bare >= 50
}
