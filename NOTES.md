# Notes

## Rules that must always hold
1. Every link gets one band, with its label, and with its own widths unless it's reported as too short. When merging, every link either has one band or is swallowed by one junction.
2. There are no cracks: a band's end corners are exactly those of its junction, or of the next band where a line runs straight on. A junction lists the links at its node, counterclockwise, and a merged one lists those whose bands meet it, in order along its borders.
3. No polygon is inside out, and a junction and its bands never overlap one another. If the junction is merged, they cover exactly what README.md's rules for merging give.
4. A link is reported exactly when it's too short for its junctions, whether or not they're merged, or is shrunk as stray. When merging, the others are judged as if they ended where stray links are shrunk to.
5. No corner spikes past the limit, and none that's within it is beveled.
6. The outlines are closed, they are exactly the border of the polygons, and every edge names the link or node that it borders. They run counterclockwise around a network, and clockwise around the open space in a room. They leave out only what's hidden inside the walls of a filled room.
7. A network that can't be drawn is refused with the node or link at fault, and never crashes the caller. Merging refuses nothing that `lay_out` accepts, except a polygon that rounding leaves no area.
8. Unless a link there is reported as too short, a node covers what it would without its narrowest links, and so on for those that remain, as long as two do. Only what's missing is added: a band starts where the later of its two sides leaves the border, and no farther back, except at a merged junction.
9. Outside its merged junctions and the bands that they cut back, a merged layout has `lay_out`'s shapes for the network whose stray links are shrunk.
10. Merged shapes don't depend on how nodes and links are numbered, or which way a link runs, beyond rounding.
11. `min_hole_area` changes only the holes that are under it, and their outlines.
12. When merging, a stray link's two nodes count as one, within README.md's limits. It's swallowed by a junction that has an area, and a finely sampled curve keeps its shape.
13. The time to merge grows no faster than about the square of the links, however they cross, and hardly depends on which way a network is turned.

## Other rules that a user would notice

### Nodes and corners
- Coordinates and widths may be up to 1e100, so that areas can't overflow.
- A node with no links draws nothing, but its coordinates are still checked.
- A dead end is cut off square at its node, and that edge of the outline names the node. So does every edge of a junction, even one that continues a band's side.
- The inside of a fork is never beveled, however far from the node it is, since the bands would overlap.
- A change of width tapers, whatever the limit, if the line bends by under 1e-9 radians, or by a distance that counts as none over either link's length.
- A bevel that runs on to stay out of the next link grows by at most 10 times the length of that link's side that it saves, and never past the end of its own link.
- Where sides have no width, an unmerged junction may touch itself at its node, or have a spur with no area.
- A space that its bands close up to a point or a single line has no outline.

### Short links
- The length that a link needs supposes that the other links at its nodes run on past their ends. But an unmerged junction that has a short link follows wider links only as far as their ends.
- A side of a short link whose two corners have passed each other shrinks to a point.

### Merging
- What belongs to the merged junctions at both ends of a band is taken whole, be it all that a link covers or all that a node adds. It's measured from the ends of the band as that is without merging. If it's as near to one as to the other, it counts at both, and the link is swallowed.
- Something that touches a band at just a point, or only along its end, doesn't cut it back.
- A scrap that touches its merged junction at just a point is connected to it, and is kept.
- A merged junction lists a link twice if both ends of its band meet it. Each border's links start from its lowest-numbered one.
- If the rules leave nothing behind part of a band's end, the merged junction has a spur with no area there, so that it still has the band's corners.
- A hole's area is what `signed_area` gives for it, without its sign and with no allowance for rounding.
- Links that share no junction with a hole don't stop it from being filled, even if they lie in it. They keep their own shapes and outlines.

### Stray links
- Links that have no length or step straight back are shrunk first, again and again until none is left. The rest are then judged once, so a link that's too short only after that is swallowed like any other.
- Of two links in the same direction, the shorter is the one that steps back, unless only the longer is tiny. If they're equally long, both do.
- A stray link's own widths add nothing to its junction. That takes from its bands only if it would have next to no area. It then takes a hundredth of each link's total width, or what rounding needs if that's more, but at most a third of the band.
- A refusal names nodes that count as one by the lowest of them.

### Rounding
- Total widths are equal if they differ by under 1e-14 of the narrower.
- Neighboring points count as one if they differ by under 1e-13 of their link's largest coordinate or its width, and a notch that's no deeper isn't filled. A length or a total width under 1e-12 of that counts as none.
- When merging, a gap or an overlap is only rounding if it's under twice the distance at which points count as one. A merged junction goes by its most coarsely rounded link, but closes less if that would flatten it or a band's end.
- Two one-sided links that fold back to back are refused, as a junction that's too thin, if rounding puts their square ends on one line.
- A very narrow link that lies almost along a wide one, even with others between them, may be refused, as a band that's too thin, if what's left of it is thinner than rounding.
- A merged junction is refused as too thin, by its name, if rounding leaves it no area or leaves one of its bands no end.
