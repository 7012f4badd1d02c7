# thicken
Floor plans and street maps are drawn as thin lines, but shown as solid bands. This Stet package turns such a network of centerlines into polygons that meet cleanly, for walls, roads and channels. You give it nodes and straight links, each with a left width, a right width and a label. It returns a band for each link, a polygon for each junction, and the outlines around them.

It has two functions for that job:
- **Choose `lay_out`** if your links are long compared with their widths, as in most floor plans, or if every link has to keep a polygon of its own. It reports any link that's too short to fit between its junctions, so that you can mend the drawing.
- **Choose `lay_out_merged`** for map data, or any network that has vertices close to its crossings, repeated or slightly out of place. It merges each such place into one junction, where `lay_out` would leave a notch or refuse the network.

## Laying out a network
Add the package to your project with `stet add PATH/TO/THIS/FOLDER geometry/thicken`. Then save this program as src/main.stet, and run it with `stet run src/main.stet`. It prints the area of each band, and the corners of the junction.

```stet
import geometry/thicken { Link, point }

fn main() {
  // A partition meets a wall in a T. Nodes and links are named by their positions in these lists.
  nodes = [point(0, 0), point(4, 0), point(9, 0), point(4, 3)]
  links = [
    Link { from: 0, to: 1, left: 0.25, right: 0.5, label: "wall" },
    Link { from: 1, to: 2, left: 0.25, right: 0.5, label: "wall" },
    Link { from: 1, to: 3, left: 0.125, right: 0.125, label: "partition" },
  ]

  layout = thicken.lay_out(nodes, links)
  for short in layout.short_links {
    Console.print("link {short.link} has to be longer than {short.needed}")
  }

  for band in layout.bands { Console.print("{band.label}: {thicken.signed_area(band.polygon)}") }
  for junction in layout.junctions {
    Console.print("node {junction.node}: {junction.polygon.map(corner => (corner.x, corner.y))}")
  }
}
```
```text
wall: 2.90625
wall: 3.65625
partition: 0.6875
node 1: [(3.875, 0.25), (3.875, -0.5), (4.125, -0.5), (4.125, 0.25)]
```

`lay_out(nodes, links, miter_limit: 4.0)` returns a `Layout`, which has four fields:
- `bands` has a band for each link, in order. A band has its `label`, a counterclockwise `polygon`, and the `left` and `right` corners at its `from` and `to` ends.
- `junctions` has a junction for each node that has space to fill. A junction has its `node`, and its `links` and `polygon`, which are both counterclockwise. A dead end has none, and nor does a node where two bands run straight on at the same widths.
- `outlines` has closed loops of `edges`, which run counterclockwise around the network and clockwise around the open space of each room or block. Each edge has `from`, `to` and a `source`, which is `:link(link, side)` or `:node(node)`. An outline's `polygon()` gives just its points.
- `short_links` lists each `link` that's too short for its junctions, with its `length` and the length that's `needed`.

Points are std's `Vec2<F64>`. Left, right and counterclockwise suppose that y points up, and a polygon doesn't repeat its first point.

If a network can't be drawn, the call fails with a `Problem` that names the node or link at fault. The cause may be a number that's out of range, an unknown node, a link with no length or no width, two links that leave a node in the same direction, or a polygon so thin that rounding leaves it no area.

To see a picture, run `stet run demo/main.stet > demo.svg` in this folder. It draws a floor plan, a street map, some awkward corners and some merged junctions.

## Merging short links
`lay_out_merged` takes the same arguments, and then an optional [`min_hole_area`](#filling-small-holes). A link that's too short is swallowed by a junction, and has no band.

```stet
import geometry/thicken { Link, point }

fn main() {
  // A street has a vertex inside the avenue that it joins.
  nodes = [point(-30, 0), point(0, 0), point(30, 0), point(0, 4), point(0, 30)]
  links = [
    Link { from: 0, to: 1, left: 8, right: 8, label: "avenue" },
    Link { from: 1, to: 2, left: 8, right: 8, label: "avenue" },
    Link { from: 1, to: 3, left: 3, right: 3, label: "street" },
    Link { from: 3, to: 4, left: 3, right: 3, label: "street" },
  ]

  layout = thicken.lay_out_merged(nodes, links)
  for body in layout.bodies {
    match body {
      :band(band) => Console.print("{band.label}: {thicken.signed_area(band.polygon)}")
      :swallowed(label, junction) => Console.print("{label}: in junction {junction}")
    }
  }

  for name, junction in layout.merged_junctions {
    corners = junction.polygon.map(corner => (corner.x, corner.y))
    Console.print("junction {name} has nodes {junction.nodes}: {corners}")
  }
}
```
```text
avenue: 432
avenue: 432
street: in junction 1
street: 132
junction 1 has nodes [1, 3]: [(-3, 8), (-3, -8), (3, -8), (3, 8)]
```

A network with no short or [stray](#stray-vertices) link gets the same shapes as from `lay_out`. The call returns a `MergedLayout`, which has five fields:
- `bodies` says what became of each link, in order. A body is `:band(band)`, or `:swallowed(label, junction)` with the name of the junction that swallowed it. `label()` gives the label of either.
- `merged_junctions` is a map from each merged junction's name, which is its lowest-numbered `node`. A merged junction has its `nodes` and its `swallowed` links in rising order, a counterclockwise `polygon` and clockwise `holes`. Its `links` are those whose bands meet it, in order along the polygon and then along each hole.
- `junctions` has the junctions of all the other nodes, just as `lay_out` gives them once any stray links are shrunk.
- `outlines` follow the new border, holes included. A merged junction's edges have `:node(name)` as their source.
- `short_links` is the report that `lay_out` gives once any stray links are shrunk, and lists those links too. A link may be swallowed without being reported.

## Three things to know first
**Links are joined only at a node that they share.** If a wall ends on the middle of another, split that one in two at the point where they meet, and give all three links the same node, as the first example does. Otherwise the walls just overlap and their outlines cross, with or without merging, and nothing is reported.

**An island with a band along its edge is a room, and `min_hole_area` leaves it.** That only fills holes in a merged junction. So if even one link of a mini-roundabout keeps its band, the island keeps its outline, however small it is. A room's outline runs clockwise and has a negative area, so you can drop the small ones yourself. This leaves out those under 1, and changes no band or junction:

```stet
outlines = layout.outlines.filter(it => not (-1.0 < thicken.signed_area(it.polygon()) < 0.0))
```

**With an infinite `miter_limit`, a slight bend at a change of width has a huge miter.** The two sides are nearly parallel, so they meet far away. The links are then reported as too short, and their bands aren't small. For example, a wall runs through (0, 0), (8.66, 5) and (17.321, 10), and its width on each side changes from 0.1 to 0.2. Its area is about 6 with the default limit, but 303 with an infinite one, and both links are said to need a length of 2,000. Keep the limit finite, or use `lay_out_merged`, which swallows both links and gives an area of 6.

## What's proved, and what's only tested
**This is proved** of every call to `lay_out` or `lay_out_merged`:
- It never panics, unless memory runs out.
- It refuses an infinite or NaN coordinate or width, a negative width, an unknown node and a limit below 1.
- A refusal for a bad limit, position or width, or for an unknown node, is true of what it names. Any other refusal names nodes and links that exist.

**This is proved** of every layout that `lay_out` returns:
- There's one band for each link, with that link's label.
- A band's end corners are exactly corners of its own polygon, and of the junction at that node if there is one.
- Bands that meet with no junction end on the same two corners, unless one of them ends in a single point.
- A junction lists all the links at its node and no others, counterclockwise.
- A link is reported exactly when the corners at its two ends leave next to no length between them. The size of that margin is only tested.
- A link that isn't reported has a band with only its four end corners.
- If no link in the network is too short, each corner of a junction is within the limit, or straight ahead along some link's side, or on an edge that keeps wider links whole. The last two kinds may be any distance away, so the rule that no corner spikes is only tested.
- Every outline is closed, with each edge ending exactly where the next starts.
- An edge that names a side of a link runs between that side's two corners.
- Every side that has a length and faces the outside of a network is in an outline. Telling the outside from a room, or from a space that has closed up, is only tested.

**This is proved** of every layout that `lay_out_merged` returns:
- Every link keeps its label, and either has one band or is swallowed. A swallowed link names its junction, which is the only one that lists it. No junction lists a link with a band as swallowed.
- Every link that's reported is swallowed. If `lay_out` accepts the network and reports no tiny link, which is one that's shorter than a hundredth of its total width, the two reports are the same. For other networks, the report is only tested.
- A band has only its four end corners. They're exactly corners of any unmerged junction at that node.
- Every outline is closed.
- A `min_hole_area` never fills or changes a hole of that size or larger. Nor does it make a hole, remove a merged junction or change its `polygon`. That small holes are filled is only tested.

The proofs follow points from where they're worked out to where they're returned. They don't show that the arithmetic puts a point in the right place or gets an area right, or say how far rounding moves a point, even one that's within the limit. They rely on the claims of Stet's standard library, such as that a sort sorts, and don't show that a call ends.

**Some rules are checked on every call.** Every band and junction has a positive area, so none is inside out, and every hole runs clockwise. Each band at one of a merged junction's nodes has its end on that junction's border, with exactly the same corners. If a band or a junction fails these checks, the network is refused as too thin.

**This is only tested,** on examples and on random networks:
- A network that can be drawn is accepted. A refusal for no length, no width, the same direction or a thin polygon is deserved.
- Bands have their own widths. Corners, bevels, trims and the lengths that short links need agree with a plain model, wherever rounding doesn't decide them.
- The limit is 4 by default, a corner within it isn't beveled, and no corner spikes.
- Narrower links take nothing from two or more wider ones, nothing else is added, and no band is cut back too far.
- A single side road doesn't narrow a straight road that has the same widths before and after it, unless a link is too short. Where the road widens at that node, the side road can cut into the wider part.
- No polygon crosses itself, and the bands and the junction at a node don't overlap.
- The outlines are the border of the polygons, and an edge that names a node names the right one.
- The outlines run the right way, every open room has one, and only filled rooms are left out.

**This is only tested** of merging:
- What's swallowed, how far bands are cut back, and what a junction covers or leaves open agree with a plain model of the rules above.
- A merged junction has the right nodes, name and order of links, and it and its bands don't overlap.
- Where no link is stray, other junctions are as `lay_out` gives them, and so are networks with no short link. Nothing that `lay_out` accepts is refused.
- Splitting a node in two, with a stray link between the halves, changes no shape, except to give its junction an area. That link is reported and swallowed. Finely sampled curves and corners keep their shapes.
- The outlines are the border of the polygons, run the right way and name the right sources.
- The shapes don't change when a network is renumbered, has links turned around or is moved to map coordinates.
- A `min_hole_area` takes out the holes under it that no band meets, and their outlines. The other holes keep their order and their outlines, and nothing else changes.

`stet prove` runs the proofs, and `stet test --scripts` runs the tests.

## The fine print

### Bands, corners and outlines
- **Bands** are rectangles, cut square where their junctions begin. One width may be 0, for a wall that's drawn along its face.
- **A corner is beveled** if it would be farther from its node than `miter_limit` times the wider of its two sides. That's SVG's limit, and it's 4 by default. It has to be at least 1, and may be infinite. A change of width on a straight line tapers at 45 degrees. A bevel onto a slip road runs on to where that comes out of the main road, so that the main road keeps its width.
- **A link that's too short** is reported, and the call succeeds. It keeps a band of three to six corners, which still meets both junctions exactly.
- **Wide links stay whole where narrower ones join them.** Links are compared by their total width. If two or more would remain without the narrowest at a node, the node covers all that they would, with their own miters and bevels, and likewise for those that remain. So a wall's face runs straight between two partitions, and a bend keeps its corner. Only what's missing is added.
- **A notch can still stay** in these places. Only the first is reported.
  - One can stay at a node where a link is too short, such as beyond the end of a stub that ends inside a wall, or at the end of a wide link that's too short itself.
  - One can stay in a link that's the only widest one at its node, where the next widest cut into it. That's why a thick wall that ends on a thinner one doesn't poke through it.
  - One can stay in a side that's wider than its neighbors' sides, though its link's total width isn't greater than theirs. That takes links whose left and right widths differ.
  - One can stay where two links' own miter or bevel cuts into one of them, as it does on the outside of a bend where the width changes.
  - One can stay past the end of a link that would be too short without the narrower ones. What its miter would add there is left out.
- **Only links that share a node are fitted together.** Others may overlap, as a bridge does, and their outlines then cross. That includes the links at opposite ends of a short one.
- **A room that its walls fill has no outline.** But outlines aren't clipped. If some of a room is open, or one of its walls sticks out through another, its outline is kept whole. It then runs clockwise around the open space and counterclockwise around the overlap, so its signed area may be positive. Fill outlines by the nonzero rule, and not by even-odd.

### What merges
- A link that's too short is swallowed. Its two nodes, even a dead end, belong to one merged junction, and swallowed links that share a node share their junction.
- Every other link keeps its band. At a merged junction that's cut back farther, still square, just past anything of the junction's that overlaps it or lies along its side. That means what the junction's other nodes add, and all that its links cover, apart from links that share a node with this one. What belongs to the junctions at both ends counts at the nearer end.
- If that leaves no length, the link is swallowed too. All links are judged at once, again and again until no more are swallowed.

### What a merged junction covers
- Each node's corners are found with the sides running on past their links' ends.
- A link covers its rectangle, from node to node, less what those corners cut off it.
- A node adds its miters and bevels, cut off square where they'd pass the end of either of their two links.
- A merged junction is all that its nodes, its swallowed links and its other links' cut-off ends cover, less its bands. A scrap that's left unconnected is dropped. Open space that it encloses is a hole, and a gap no wider than rounding is closed.

### Flaws that can remain after merging
- Links that share no junction may still overlap, and their outlines then cross. A merged junction may likewise overlap the next junction, or a link beyond it. A short link isn't always there to start a merge: two roads that part at a shallow angle can overlap though all their links are long enough.
- A notch stays wherever no link's rectangle or miter covers it, as where a corner cuts into the only widest link at a node, or between links of one width beside a stub. A small gap between links stays as a hole or a slit, unless it's within rounding. `min_hole_area` fills such holes, but not slits.
- A dropped scrap leaves a piece missing, as when a swallowed link reaches past the far end of a band beside it.
- A junction can grow large. Roads that overlap for a long way are swallowed for all of it, and a long band is cut back past the farthest thing that touches it.
- A polygon may touch itself or a hole at a point. Where sides have no width, it may have a spur with no area.
- Where something just grazes a band, a tiny move can change what's cut back or swallowed.

### Stray vertices
Map data often has a vertex that's repeated, or is a centimetre out of place. Merging shrinks the link that this makes to a point, so that the road is whole.

- **A link is tiny** if it's shorter than a hundredth of its total width.
- **A tiny link is stray** if it's too short for its junctions, has no length, or steps straight back along another.
- **Its two nodes count as one,** halfway between them. The other links are laid out, judged and reported as if they ended there, so junctions at their far ends may move to suit.
- **It's reported and swallowed,** and its nodes belong to one merged junction. It's reported with the length that it was given. If it wasn't found to be too short, it's said to need a hundredth of its total width.
- **That junction always has an area.** At a dead end, or where the road runs straight on, each band is cut back by up to a hundredth of its total width.
- A link from a node to itself is still refused, and so is one with no length that joins no other.

**The limit.** Stray links that adjoin are shrunk together, to the mean of their nodes' different places, but only if **no node moves by more than a two-hundredth of the widest one's total width.** That's as far as one stray link can move a node: 4 cm, on a road that's 8 m wide. Where links that are too short adjoin, this applies to the whole run of tiny links that they're in, stray or not. So a finely sampled curve keeps its shape, unless all of it is within that distance of one point, and it then becomes a corner.

Links also aren't shrunk if they join no other link. One that's only too short isn't shrunk if that would leave another with no length, or two in the same direction, as in a triangle with one stray side.

What isn't shrunk is treated like any other link. If it's too short, it's merged, and may leave a notch or a barb, as a vertex that's out of place in a finely sampled curve does. If it has no length or steps straight back, the network is refused. A repeated vertex in such a curve is still shrunk, and so is a single step back.

### Filling small holes
A mini-roundabout can leave a tiny hole in its junction, whose outline shows as a speck of curb. Give the smallest hole that's worth keeping as an area, in the square of your coordinates' unit:

```stet
layout = thicken.lay_out_merged(nodes, links, min_hole_area: 1.0)
```

- A hole whose area is under `min_hole_area` is filled. It becomes part of its junction, isn't listed in `holes`, and has no outline.
- A hole of exactly that size, or larger, stays as it is. Each hole is judged alone, and those that stay keep their order.
- **A hole that a band meets stays, however small,** as where a path leads into a roundabout's island. That band lies in the hole, so the filled junction would overlap it.
- The size is 0 by default. One that's 0, negative or NaN fills nothing, and it may be infinite. No size is refused.
- Only the holes of merged junctions are filled. Other rooms and blocks stay open, however small.
- The bands, the swallowed links and the report of short links don't depend on the size.

## How long it takes
With `lay_out`, a grid of two million links took about 3 seconds and 2 GB. A node with 64,000 links, all of different widths, took under a second. A filled room is slower if thousands of its walls overlap in one place, and its time then grows with their square. A solid round column of 2,000 links took a second.

With `lay_out_merged`, a city of 100,000 merged crossings, with 600,000 links of which 400,000 were swallowed, took about 14 seconds and 1 GB. One junction of 8,000 links took 0.3 seconds, and one where 4,000 links meet at a single node took 2 to 4. The time for one junction can grow with the square of its links: 80,000 took 1 to 20 seconds. A GPS trace that stands still for 6,000 points took 0.2 seconds, and a net of 1,200 thin links, with 200,000 holes, took 7. The time hardly depends on which way a network is turned.

test/large.stet runs networks of up to half a million links through the built code, and test/large_merged.stet merges the city, junctions with thousands of links or holes, and tangles. It also times long junctions in every direction.
