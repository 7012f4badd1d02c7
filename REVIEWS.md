# Reviews

## 2027-01-08, at 071c7e5
**I found no bug.**

### What I tried
I called both functions from a program of my own, and checked their answers with separate code.
- About 800,000 random crossings, roundabouts, floor plans, tight curves and changes of width, plain and merged. They were turned, moved to map coordinates or degrees, and rounded to between 2 and 14 places or to F32. Different runs looked for refusals, gaps, overlaps, spikes, polygons that cross themselves, outlines that aren't the border, and shapes that change with the numbering. One was refused for a thin band, and 47 changed area with the numbering. Those that I looked into had an infinite limit and links that double back to within 1e-10, so I put them down to rounding.
- 100,000 single junctions of mixed and one-sided widths, for overlaps, spikes and rule 8 of NOTES.md, and 60,000 straight roads with a side road.
- 10,000 mini-roundabouts with and without a `min_hole_area` of 1, and 30,000 other networks with an infinite one. The right holes went, and no band or report changed.
- Empty networks, repeated links, -0, and scales of 2^-200 and 2^250. README.md's two programs run from another project, and print what it shows.
- Times of noisy traces and rivers of up to 80,000 links, which took under a second, and of densely sampled crossings, staircases and round columns.

### For the owner to decide
README.md or NOTES.md allows each of these, but a user could be hurt. The worst is first. A line of points is a chain of links, and a width is that of each side.

1. **Most of my mini-roundabouts kept their speck of curb.** If even one link of the ring keeps its band, the island is a room and not a hole, so `min_hole_area` leaves it, as the ticket asks. Of my 10,000, 4,218 had an outline of under 1 square metre, and 3,059 still had it with a size of 1. For example, a ring of width 2.75 runs (3, 0), (3, 3), (-3, 3), (-3, -3), (3, -3) and back, and a road of width 2.5 from (3, 0) to (20, 0). Two of the ring's links are swallowed, and an outline of area 0.25 stays with a size of 1. Should the size apply to such islands too?
2. **A slip road takes lanes from a road that widens at the same node, and nothing is reported.** From (0, 0), a road of width 8 runs to (100, 0), and one of width 3 to (-100, 0). The point (2, 7) is covered. Add a slip road of width 3 to (80, 30), and it isn't: the wide road loses a wedge 5 deep and about 13 long. This is the notch in "the only widest link", which the ticket on wide links allows. README.md also said that a single side road doesn't narrow a straight road, and I've corrected that.
3. **With an infinite limit, a straight wall can grow spikes kilometres long.** A wall runs (0, 0), (8.66, 5), (17.321, 10), which is straight to the millimetre. Its first link has width 0.1, and its second 0.2. `lay_out` reports both links as needing 2,000, and returns a junction 4,000 long and bands over 1,000 long, of area 303 in all. The area is 6 with the default limit, or when merging. Should such a slight bend taper whatever the limit?
4. **Roads that share no junction overlap without any report.** A road of width 6 runs (-50, 0), (0, 0), (200, 0), and one of width 3 runs (0, 0), (30, 15), (60, 7), (150, 20). The outline crosses itself even when merging. It did in 16 of 3,000 random crossings.
5. **A hole that a band meets is never filled.** This is the open question in NOTES.md. It happens as described, with a path of width 0.25 from (3, 0) to (1, 0) in the last ticket's first case. None of the 40,000 networks above kept a hole for this reason, so it matters much less than item 1.
6. **Two rare shapes are slow.** A solid round column of 16,000 links takes 47 s in `lay_out`, and under a second when merging. A merged zigzag of 20,000 links takes 17 s if it runs at exactly 117 degrees, and 0.2 s at 0 or 27.
