# Notes

## Open questions
- **Should a wide link keep its full width through every junction?** The spec says to intersect neighboring sides, and that can cut a notch in a wide link. The alternative is to make each junction cover all of its links' untrimmed bands, so that some corners would no longer be where neighboring sides cross. The notches are:
  - Between two narrow links that leave on the same side. Two partitions 0.2 thick, in a V against a wall that's 2 thick, cut 0.78 into it. Nothing is reported.
  - On the outside of a bend or a fork, if a narrow link leaves there. A 3 m road at 13 degrees, where a 12 m road turns by 25, takes about 4.5 m off it. Nothing is reported.
  - Around a narrow link that ends inside the wide one, such as a stub or the first piece of a curved slip road. The notch can reach almost to the centerline, and the link is reported as too short.
- **What should a link that's too short look like?** The spec only says that it's reported and never inside out. Here the call succeeds, and the link keeps a small band between its junctions. The two junctions aren't merged.
- **Should links that lie on top of each other be refused?** Two that leave a node in the same direction have no order around it, so the call fails and names them. Links that cross without sharing a node aren't looked for, and just overlap, as a bridge does.
- **Should an outline be clipped where the walls of a room overlap?** Here it's kept whole or left out whole, so that each of its edges is an edge of a polygon. It's left out if the room's own walls fill it, and none of them sticks out through another. One that's kept may cross itself, and have a positive area.
- **What is "the limit"?** It's taken to be SVG's miter limit: the distance from the node to the corner, divided by the wider of the two sides that meet there. It's 4 by default.

## Rules that must always hold
1. Every link gets one band, with its label, and with its own widths unless it's reported as too short.
2. There are no cracks: a band's end corners are exactly those of its junction, or of the next band where a line runs straight on. A junction lists the links at its node, counterclockwise.
3. No polygon is inside out, and the bands and the junction at a node never overlap.
4. A link is reported exactly when it's too short for its junctions.
5. No corner spikes past the limit, and none that's within it is beveled.
6. The outlines are closed, they are exactly the border of the polygons, and every edge names the link or node that it borders. They run counterclockwise around a network, and clockwise around the open space in a room. They leave out only what's hidden inside the walls of a filled room.
7. A network that can't be drawn is refused with the node or link at fault, and never crashes the caller.

## Other rules that a user would notice
- A dead end is cut off square at its node, and that edge of the outline names the node. So does every edge of a junction, even one that continues a band's side.
- A node with no links draws nothing, but its coordinates are still checked.
- The inside of a fork is never beveled, however far from the node it is, since the bands would overlap.
- A change of width tapers, whatever the limit, if the line bends by under 1e-9 radians, or by a distance that counts as none over either link's length.
- A bevel that runs on to stay out of the next link grows by at most 10 times the length of that link's side that it saves, and never past the end of its own link.
- A side of a short link whose two corners have passed each other shrinks to a point.
- Where sides have no width, a junction may touch itself at its node, or have a spur with no area.
- A space that its bands close up to a point or a single line has no outline.
- Two one-sided links that fold back to back are refused, as a junction that's too thin, if rounding puts their square ends on one line.
- A very narrow link that lies almost along a wide one may be refused, as a band that's too thin, if what's left of it is thinner than rounding.
- Coordinates and widths may be up to 1e100, so that areas can't overflow. The miter limit may be infinite.
- Neighboring points are merged if they differ by under 1e-13 of their link's largest coordinate or its width. A length or a total width under 1e-12 of that counts as none.
