# Reviews

## 2027-01-08, at 071c7e5
**I found no bug.**

### What I tried
I called both functions from a program of my own, and checked their answers with separate code.
- About 800,000 random crossings, roundabouts, floor plans, tight curves and changes of width, plain and merged. They were turned, moved to map coordinates or degrees, and rounded to between 2 and 14 places or to F32. Different runs looked for refusals, gaps, overlaps, spikes, polygons that cross themselves, outlines that aren't the border, and shapes that change with the numbering. One was refused for a thin band, and 47 changed area with the numbering. Those that I looked into had an infinite limit and links that double back to within 1e-10, so I put them down to rounding.
- 100,000 single junctions of mixed and one-sided widths, for overlaps, spikes and rule 8 of NOTES.md, and 60,000 straight roads with a side road.
- 10,000 mini-roundabouts with and without a `min_hole_area` of 1, and 30,000 other networks with an infinite one. The right holes went, and no band or report changed.
- Empty networks, repeated links, -0, and scales of 2^-200 and 2^250. README.md's two programs run from another project, and print what it shows.
- Times of noisy traces and rivers of up to 80,000 links, which took under a second, and of densely sampled crossings, staircases and round columns.

### For the owner to decide
README.md or NOTES.md allows each of these, but a user could be hurt. The worst is first. A line of points is a chain of links, and a width is that of each side.

1. **Most of my mini-roundabouts kept their speck of curb.** If even one link of the ring keeps its band, the island is a room and not a hole, so `min_hole_area` leaves it, as the ticket asks. Of my 10,000, 4,218 had an outline of under 1 square metre, and 3,059 still had it with a size of 1. For example, a ring of width 2.75 runs (3, 0), (3, 3), (-3, 3), (-3, -3), (3, -3) and back, and a road of width 2.5 from (3, 0) to (20, 0). Two of the ring's links are swallowed, and an outline of area 0.25 stays with a size of 1. Should the size apply to such islands too?
2. **A slip road takes lanes from a road that widens at the same node, and nothing is reported.** From (0, 0), a road of width 8 runs to (100, 0), and one of width 3 to (-100, 0). The point (2, 7) is covered. Add a slip road of width 3 to (80, 30), and it isn't: the wide road loses a wedge 5 deep and about 13 long. This is the notch in "the only widest link", which the ticket on wide links allows. README.md also said that a single side road doesn't narrow a straight road, and I've corrected that.
3. **With an infinite limit, a straight wall can grow spikes kilometres long.** A wall runs (0, 0), (8.66, 5), (17.321, 10), which is straight to the millimetre. Its first link has width 0.1, and its second 0.2. `lay_out` reports both links as needing 2,000, and returns a junction 4,000 long and bands over 1,000 long, of area 303 in all. The area is 6 with the default limit, or when merging. Should such a slight bend taper whatever the limit?
4. **Roads that share no junction overlap without any report.** A road of width 6 runs (-50, 0), (0, 0), (200, 0), and one of width 3 runs (0, 0), (30, 15), (60, 7), (150, 20). The outline crosses itself even when merging. It did in 16 of 3,000 random crossings.
5. **A hole that a band meets is never filled.** This is the open question in NOTES.md. It happens as described, with a path of width 0.25 from (3, 0) to (1, 0) in the last ticket's first case. None of the 40,000 networks above kept a hole for this reason, so it matters much less than item 1.
6. **Two rare shapes are slow.** A solid round column of 16,000 links takes 47 s in `lay_out`, and under a second when merging. A merged zigzag of 20,000 links takes 17 s if it runs at exactly 117 degrees, and 0.2 s at 0 or 27.

## 2027-01-08, a second review, at fa1ae00
**I found one bug, which is about time.** I found no shape that the rules forbid.

### The bug
**Merging takes minutes for a few thousand links that keep crossing one another in one place,** as a GPS trace does while its receiver stands still.

- **Input:** Node i is at ((i² mod 997) / 100, (i³ mod 1009) / 100), for i from 0 to n. Link i runs from node i to node i + 1, with a width of 2 on each side. Call `lay_out_merged` with its defaults.
- **The right answer** comes in seconds. It's one junction with a few hundred corners and no hole, and `lay_out` takes under a second on the same network. README.md gives 0.3 s for one junction of 8,000 links, and says that the time can grow with the square of the links.
- **What it did:** In a built program, the time grew with their cube. It took 1.8 s for 1,499 links, 14 s for 2,999 and 112 s for 5,999. For 8,000 it took 285 s and 2.3 GB.
- **A trace that drifts does it too.** Each coordinate was 0.9 of the one before plus Gaussian noise, for a standard deviation of 3, and the width was 2. With 14,400 points, which is four hours at one a second, it took 30 s. With 28,800 it took 254 s, where `lay_out` took 0.8 s. A slower drift, with 0.99 in place of 0.9, took 9 s for 28,800.

### What I tried
I called both functions from a program of my own, and checked their answers with separate code.
- About 195,000 networks on a small grid of whole numbers, so full of exact ties, with mixed and one-sided widths and limits from 1 to 10. Then 103,000 whose links could cross or lie on one another, many of which were rightly refused, and 46,000 with extra vertices from 0.1 mm to 3 cm from a node.
- In all of them, I checked that filling the outlines by the nonzero rule gives just what the polygons cover, and that no junction overlaps its bands. I also renumbered them, and mirrored, turned or moved most. In about 200,000, I looked for spikes and uncovered centerlines too, and filled every hole. None was refused as too thin.
- Merged areas changed only when a network with those extra vertices was moved to map coordinates. In a run that measured this, 26 of 46,000 changed by over 0.001: one by 0.9, and the rest by under 0.03. Without merging, about 50 networks changed in area or in their count of outlines, and those that changed in area all had a short link. I didn't trace either to its cause.
- Times of 14 kinds of large network, numbered in order and at random, such as tight grids, pixel skeletons, combs, ladders and dual carriageways. Apart from the bug, 16,000 links took under 2 s. A tight grid of 80,000 took 18 s, which is about what README.md says.
- The demo prints well-formed SVG, and `stet release` passes.

### For the owner to decide
These are allowed, like the six above.

7. **A vertex that's a centimetre out of place can crack a road almost to its centerline, even when merging.** A road of width 4 runs (-50, 0), (0, 0), (-0.01, 0.001), (40, 30). The outside of the bend has a notch whose tip is 0.32 from (0, 0), and (0.5, -1.5) isn't covered. Without the third point, the bend is whole. I drew 10,000 bends of 5 to 45 degrees, each with an extra vertex 0.01 away in a random direction. In 2,243, the notch went over halfway to the centerline. The short link is reported, but a caller who merges expects that to have been dealt with. README.md allows a notch "wherever no link's rectangle or miter covers it". Should merging keep such a bend whole?
8. **One repeated vertex refuses the whole network, even when merging.** With (0, 0) as that road's third point, the call fails because link 1 has no length. With (-0.01, 0), it fails because two links leave a node in the same direction. Both refusals name the link, but map data often has such points, and the user has to remove them one call at a time. Should merging swallow these links too?
