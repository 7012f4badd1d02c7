// Finds the parts of a long list of shapes, or of a large polygon, that are near a small area.

import ./network { Point }
import ./rings { edges_of }

pub type Bounds { low: Point, high: Point }

pub fn bounds_of(points: [Point], margin: F64 = 0.0) -> Bounds {
  far = Point { x: F64.infinity(), y: F64.infinity() }
  var low = far, high = -far
  for point in points { (low, high) = (low.min(point), high.max(point)) }
  Bounds { low: low.map(it => it - margin), high: high.map(it => it + margin) }
}

fn Bounds.union(self, other: Bounds) -> Bounds {
  Bounds { low: @low.min(other.low), high: @high.max(other.high) }
}

pub fn Bounds.meets(self, other: Bounds) -> Bool {
  @low.x <= other.high.x
    and other.low.x <= @high.x
    and @low.y <= other.high.y
    and other.low.y <= @high.y
}

// A binary tree over a list of items. Its root is at 1, the children of n are at 2n and 2n + 1, and
// the second half of `bounds` has the items' own. Searches are quick if neighbors in the list are
// near each other.
pub type Tree { pub readonly count: Size, bounds: List<Bounds> } where bounds.size == 2 * count

pub fn Tree.new(items: [Bounds]) -> Tree {
  claim result.count == items.size

  count = items.size
  var bounds = List.filled(2 * count, bounds_of([]))
  for at, item in items { bounds[count + at] = item }
  for at in reverse 1..count { bounds[at] = bounds[2 * at].union(bounds[2 * at + 1]) }
  Tree { count, bounds }
}

// Returns the positions of the items that meet `area`.
pub fn Tree.items_in(self, area: Bounds) -> List<Size> {
  claim every at in result { at < @count }

  @runs(area).filter(at => @bounds[@count + at].meets(area))
}

// Splits the items into runs, and returns where each starts. A run is either a single item, or fits
// in a box that misses `area`.
fn Tree.runs(self, area: Bounds) -> List<Size> {
  claim never panics
  claim every at in result { at < @count }

  var starts = List<Size>(), at = 0
  while at < @count {
    starts.push(at)
    var node = @count + at, length = 1
    while node % 2 == 0 and not @bounds[node / 2].meets(area) {
      node /= 2
      length = min(2 * length, @count)
    }

    at += length
  }

  starts
}

// A polygon, and the bounds of its edges.
pub type Shape { corners: List<Point>, edges: Tree } where edges.count == corners.size

pub fn Shape.new(take corners: List<Point>) -> Shape {
  edges = Tree(edges_of(corners).map(((from, to)) => bounds_of([from, to])))
  Shape { corners, edges }
}

// Returns a polygon that's the same inside `area`, and has few corners outside it. It cuts across
// each run of edges that misses the area, which it can't enter, since it stays in that run's box.
pub fn Shape.near(self, area: Bounds) -> List<Point> { @edges.runs(area).map(at => @corners[at]) }
