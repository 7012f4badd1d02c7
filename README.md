# thicken
A Stet package that turns a network of centerlines into polygons that meet cleanly, for walls, roads and channels. You give it nodes and straight links, each with a left width, a right width and a label. It returns a band for each link, a polygon for each junction, and the outlines around them.

Add it to your project with `stet add PATH/TO/THIS/FOLDER geometry/thicken`.

```stet
import geometry/thicken { Link, point }

fn main() {
  // A partition meets a wall in a T. Nodes and links are named by their positions in these lists.
  nodes = [point(0, 0), point(4, 0), point(9, 0), point(4, 3)]
  links = [
    Link { from: 0, to: 1, left: 0.25, right: 0.5, label: "wall" },
    Link { from: 1, to: 2, left: 0.25, right: 0.5, label: "wall" },
    Link { from: 1, to: 3, left: 0.125, right: 0.125, label: "partition" },
  ]

  layout = thicken.lay_out(nodes, links)
  for short in layout.short_links {
    Console.print("link {short.link} has to be longer than {short.needed}")
  }

  for band in layout.bands { Console.print("{band.label}: {thicken.signed_area(band.polygon)}") }
  for junction in layout.junctions {
    Console.print("node {junction.node}: {junction.polygon.map(corner => (corner.x, corner.y))}")
  }
}
```
```text
wall: 2.90625
wall: 3.65625
partition: 0.6875
node 1: [(3.875, 0.25), (3.875, -0.5), (4.125, -0.5), (4.125, 0.25)]
```

demo/main.stet draws a floor plan, a street map and some awkward corners: `stet run demo/main.stet > demo.svg`.

## What you get
`lay_out(nodes, links, miter_limit: 4.0)` returns a `Layout`. Points are std's `Vec2<F64>`. Left, right and counterclockwise suppose that y points up, and a polygon doesn't repeat its first point.

| Field | What it holds |
|-|-|
| `bands` | For each link, in order: its `label`, a counterclockwise `polygon`, and the `left` and `right` corners at its `from` and `to` ends. |
| `junctions` | For each node that has space to fill: the `node`, and its `links` and `polygon`, both counterclockwise. A dead end has none, and nor does a node where two bands run straight on at the same widths. |
| `outlines` | Closed loops of `edges`, counterclockwise around the network and clockwise around the open space of each room or block. Each edge has `from`, `to` and a `source`, which is `:link(link, side)` or `:node(node)`. `polygon()` gives just the points. |
| `short_links` | Each `link` that's too short for its junctions, with its `length` and the length that's `needed`. |

- **Bands** are rectangles, cut square where their junctions begin. One width may be 0, for a wall that's drawn along its face.
- **A corner is beveled** if it would be farther from its node than `miter_limit` times the wider of its two sides. That's SVG's limit, and it's 4 by default. A change of width on a straight line tapers at 45 degrees. A bevel onto a slip road runs on to where that comes out of the main road, so that the main road keeps its width.
- **A link that's too short** is reported, and the call succeeds. It keeps a small band of three to six corners, which still meets both junctions exactly.
- **Wide links stay whole where narrower ones join them.** Links are compared by their total width. If two or more would remain without the narrowest at a node, the node covers all that they would, with their own miters and bevels, and likewise for those that remain. So a wall's face runs straight between two partitions, and a bend keeps its corner. Only what's missing is added.
- **A notch can still stay** in these places. Only the first is reported.
  - At a node where a link is too short, such as beyond the end of a stub that ends inside a wall, or at the end of a wide link that's too short itself.
  - In a link that's the only widest one at its node, where the next widest cut into it. That's why a thick wall that ends on a thinner one doesn't poke through it.
  - In a side that's wider than its neighbors' sides, though its link's total width isn't greater than theirs. That takes links whose left and right widths differ.
  - Where two links' own miter or bevel cuts into one of them, as it does on the outside of a bend where the width changes.
  - Past the end of a link that would be too short without the narrower ones. What its miter would add there is left out.
- **Only links that share a node are fitted together.** Others may overlap, as a bridge does, and their outlines then cross. That includes the links at opposite ends of a short one.
- **A room that its walls fill has no outline.** But outlines aren't clipped. If some of a room is open, or one of its walls sticks out through another, its outline is kept whole. It then runs clockwise around the open space and counterclockwise around the overlap, so its signed area may be positive. Fill outlines by the nonzero rule, and not by even-odd.

`lay_out` fails with a `Problem` that names the node or link at fault: a number that's out of range, an unknown node, a link with no length or no width, two links that leave a node in the same direction, or a polygon so thin that rounding leaves it no area.

A grid of two million links took about 3 seconds and 2 GB. A node with 64,000 links, all of different widths, took under a second. A filled room is slower if thousands of its walls overlap in one place, and its time then grows with their square. A solid round column of 2,000 links took a second.

## How far you can trust it
**Proved,** of every call to `lay_out`:
- It never panics, unless memory runs out.
- It refuses an infinite or NaN coordinate or width, a negative width, an unknown node and a limit below 1.
- A refusal for a bad limit, position or width, or for an unknown node, is true of what it names. Any other refusal names nodes and links that exist.

**Proved,** of every layout that's returned:
- There's one band for each link, with that link's label.
- A band's end corners are exactly corners of its own polygon, and of the junction at that node if there is one.
- Bands that meet with no junction end on the same two corners, unless one of them ends in a single point.
- A junction lists all the links at its node and no others, counterclockwise.
- A link is reported exactly when the corners that were found at its two ends leave next to no length between them. How little that is, is only tested. Any other link's band has only its four end corners.
- If no link is too short, every corner of a junction is either on the line of some link's side, not behind that link's node, or within the limit of the two sides that make it. Or else it belongs to a node where two links are wider than the narrowest. It's then that node itself, or lies on an edge of the border between two of the links there, whose own corners keep that rule.
- Every outline is closed, with each edge ending exactly where the next starts.
- An edge that names a side of a link runs between that side's two corners. Every side that has a length and faces the outside of a network is in an outline. Telling the outside from a room, or from a space that has closed up, is only tested.

The proofs follow points from where they're worked out to where they're returned. They don't show that the arithmetic puts a point in the right place, or say how far rounding moves it. The limit is measured along a link and across it, before a corner is turned into coordinates. They rely on the claims of Stet's standard library, such as that a sort sorts, and don't show that a call ends.

**Checked on every call:** every band and junction has a positive area, so none is inside out.

**Only tested,** on examples and on random networks:
- A network that can be drawn is accepted. A refusal for no length, no width, the same direction or a thin polygon is deserved.
- Bands have their own widths. Corners, bevels, trims and the lengths that short links need agree with a plain model, wherever rounding doesn't decide them.
- The limit is 4 by default, a corner within it isn't beveled, and no corner spikes. The proof above leaves out layouts with short links, and allows a corner at any distance along a side's line, or on an edge that runs to one.
- Narrower links take nothing from two or more wider ones, nothing else is added, and no band is cut back too far.
- A single side road doesn't narrow a straight road, unless a link is too short.
- No polygon crosses itself, and the bands and the junction at a node don't overlap.
- The outlines are the border of the polygons, and an edge that names a node names the right one.
- The outlines run the right way, every open room has one, and only filled rooms are left out.

test/large.stet runs networks of up to half a million links through the built code.
