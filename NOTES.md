# Notes

## Open questions
None.

## Rules that must always hold
1. Every link gets one band, with its label, and with its own widths unless it's reported as too short. When merging, every link either has one band or is swallowed by one junction.
2. There are no cracks: a band's end corners are exactly those of its junction, or of the next band where a line runs straight on. A junction lists the links at its node, counterclockwise, and a merged one lists those whose bands meet it, in order along its borders.
3. No polygon is inside out, and the bands and the junction at a node never overlap.
4. A link is reported exactly when it's too short for its junctions, whether or not they're merged, or is shrunk as stray. When merging, the others are judged as if they ended where stray links are shrunk to.
5. No corner spikes past the limit, and none that's within it is beveled.
6. The outlines are closed, they are exactly the border of the polygons, and every edge names the link or node that it borders. They run counterclockwise around a network, and clockwise around the open space in a room. They leave out only what's hidden inside the walls of a filled room.
7. A network that can't be drawn is refused with the node or link at fault, and never crashes the caller.
8. Narrower links never take anything from two or more wider links at their node, unless a link there is reported as too short. A node covers what it would without its narrowest links, and so on for those that remain, as long as two do.
9. That adds only what's missing. A band starts where the later of its two sides leaves the border, and no farther back, except at a merged junction.
10. A merged junction and its bands cover exactly what README.md's rules for merging give, and never overlap one another.
11. Merging changes no other junction, except at the far end of a link that a stray one has moved, and nothing in a network with no short or stray link. It refuses nothing that `lay_out` accepts, except a polygon that rounding leaves no area.
12. Merged shapes don't depend on how nodes and links are numbered, or which way a link runs, beyond rounding.
13. A hole that's at least the caller's smallest size is never filled or changed. The bands, the swallowed links and the report of short links don't depend on that size.
14. When merging, a stray link's two nodes count as one, within README.md's limits. It's swallowed by a junction that has an area, and a finely sampled curve keeps its shape.
15. The time to merge grows no faster than about the square of the links, however they cross, and hardly depends on which way a network is turned.

## Other rules that a user would notice
- A link that's too short is reported, and the call succeeds. It keeps a small band between its junctions, unless the caller asks for them to be merged.
- Two wider links can have a miter that lies beyond the end of one of them. If a narrower link covers that side nearer to the node, the band fits, and so it isn't reported. The sliver that the miter would add past the link's end is left out.
- Two links that leave a node in the same direction are refused, since they have no order around it, unless one is stray and they're being merged.
- Total widths are equal if they differ by under 1e-14 of the narrower.
- The length that a link needs supposes that the other links at its nodes run on past their ends. But an unmerged junction that has a short link follows wider links only as far as their ends.
- A dead end is cut off square at its node, and that edge of the outline names the node. So does every edge of a junction, even one that continues a band's side.
- A node with no links draws nothing, but its coordinates are still checked.
- The inside of a fork is never beveled, however far from the node it is, since the bands would overlap.
- A change of width tapers, whatever the limit, if the line bends by under 1e-9 radians, or by a distance that counts as none over either link's length.
- A bevel that runs on to stay out of the next link grows by at most 10 times the length of that link's side that it saves, and never past the end of its own link.
- A side of a short link whose two corners have passed each other shrinks to a point.
- Where sides have no width, a junction may touch itself at its node, or have a spur with no area.
- A space that its bands close up to a point or a single line has no outline.
- Two one-sided links that fold back to back are refused, as a junction that's too thin, if rounding puts their square ends on one line.
- A very narrow link that lies almost along a wide one, even with others between them, may be refused, as a band that's too thin, if what's left of it is thinner than rounding.
- Coordinates and widths may be up to 1e100, so that areas can't overflow. The miter limit may be infinite.
- A notch isn't filled if it's no deeper than the distance at which points are merged.
- Neighboring points are merged if they differ by under 1e-13 of their link's largest coordinate or its width. A length or a total width under 1e-12 of that counts as none.
- What belongs to the merged junctions at both ends of a band is taken whole, be it a link's cover or all that a node adds. It's measured from the ends of the band as that is without merging, and counts at the nearer. If it's as near to one as to the other, it counts at both, and the link is swallowed.
- A scrap that touches its merged junction at just a point is connected to it, and is kept.
- A merged junction's hole is filled if its area is under the caller's smallest size and no band meets it. The area is what `signed_area` gives for the hole, without its sign and with no allowance for rounding.
- A hole that a band meets, as a path into a roundabout's island does, is kept whole, whatever the size. Filling it would overlap the band.
- Links that share no junction with a hole don't stop it from being filled, even if they lie in it. They keep their own shapes and outlines.
- Something that touches a band at just a point, or only along its end, doesn't cut it back.
- A merged junction lists a link twice if both ends of its band meet it. Each border's links start from its lowest-numbered one.
- If the rules leave nothing behind part of a band's end, the merged junction has a spur with no area there, so that it still has the band's corners.
- When merging, a gap or an overlap is only rounding if it's under twice the distance at which points are merged. A merged junction goes by its most coarsely rounded link, but closes less if that would flatten it or a band's end.
- Links that have no length or step straight back are shrunk first, again and again until none is left. The rest are then judged once, so a link that's too short only after that is swallowed like any other.
- Of two links in the same direction, the shorter is the one that steps back, unless only the longer is under a hundredth of its width. If they're equally long, both do.
- A stray link's own widths add nothing to its junction.
- A refusal names nodes that count as one by the lowest of them.
- A stray link's junction takes from its bands only if it would have next to no area. It takes a hundredth of each link's total width, or what rounding needs if that's more, but at most a third of the band.
- A merged junction is refused as too thin, by its name, if rounding leaves it no area or leaves one of its bands no end.
