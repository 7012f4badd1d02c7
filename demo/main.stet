// Prints an SVG picture of a floor plan, a street map, some awkward corners and some merged
// junctions.

import markup
import math { tau }
import thicken { Junction, Link, Outline, Point, point }

// A network, and where it goes on the page.
data Scene { title: Text, nodes: List<Point>, links: List<Link>, origin: Point, scale: F64 }

// Returns a link from each node of a path to the next.
fn chain(path: [Int], left: F64, right: F64, label: Str) -> List<Link> {
  List.filled_by(path.size - 1, at => Link { from: path[at], to: path[at + 1], left, right, label })
}

fn points(pairs: [(F64, F64)]) -> List<Point> { pairs.map(((x, y)) => point(x, y)) }

fn floor_plan() -> Scene {
  outer = points([(0, 0), (5, 0), (9, 0), (11, 2), (11, 5), (9, 7), (5, 7), (0, 7), (0, 4)])
  inner = points([(5, 4), (2.5, 4), (2.5, 1.5), (8, 4)])

  // The outer wall is drawn along its inner face, so all of its width is on the right.
  links = chain([0, 1, 2, 3, 4, 5, 6, 7, 8, 0], 0.0, 0.5, "brick")
    + chain([1, 9, 6], 0.2, 0.2, "brick")
    + chain([8, 10, 9, 12], 0.1, 0.1, "partition")
    + chain([10, 11], 0.1, 0.1, "partition")
  Scene { title: "Walls", nodes: outer + inner, links, origin: point(50, 330), scale: 36.0 }
}

fn street_map() -> Scene {
  avenue = points([(0, 30), (35, 32), (75, 40), (100, 40), (125, 40)])
  streets = points([(30, 0), (42, 72), (70, 0), (110, 72), (5, 65), (105, 8)])
  links = chain([0, 1, 2, 3], 6.0, 6.0, "avenue")
    + chain([3, 4], 3.0, 3.0, "street")
    + chain([5, 1, 6, 8, 2, 7, 5], 3.0, 3.0, "street")
    + chain([1, 9], 1.5, 1.5, "path")
    + chain([2, 10], 1.5, 1.5, "path")
  Scene { title: "Streets", nodes: avenue + streets, links, origin: point(520, 335), scale: 3.6 }
}

fn awkward_corners() -> Scene {
  mitered = points([(0, 0), (4, 8), (8, 0)])
  beveled = points([(13, 0), (15, 10), (17, 0)])
  jog = points([(22, 0), (22, 5), (23, 5), (23, 10)])
  staggered = points([(27, 5), (32, 5), (33.5, 5), (39, 5), (32, 10), (33.5, 0)])
  links = chain([0, 1, 2], 1.0, 1.0, "channel")
    + chain([3, 4, 5], 1.0, 1.0, "channel")
    + chain([6, 7, 8, 9], 1.0, 1.0, "channel")
    + chain([10, 11, 12, 13], 1.5, 1.5, "channel")
    + chain([11, 14], 1.0, 1.0, "channel")
    + chain([12, 15], 1.0, 1.0, "channel")
  Scene {
    title: "A miter, a bevel, and two links that are too short (in red)",
    nodes: mitered + beveled + jog + staggered,
    links,
    origin: point(55, 690),
    scale: 23.0,
  }
}

// The jog and the staggered crossing are the same as among the awkward corners.
fn crowded_junctions() -> Scene {
  awkward = awkward_corners()
  ring = List.filled_by(8, at => {
    angle = tau * F64(at) / 8.0
    point(8, 5) + point(angle.cos(), angle.sin()) * 2.6
  })

  // The nodes from 16 on are the ring's, and those from 24 on are its roads' ends.
  nodes = awkward.nodes + ring + points([(17, 5), (8, 10), (0, 5), (8, 0)])
  around = List.filled_by(9, at => 16 + at % 8)
  roads = List.filled_by(4, at => chain([16 + 2 * at, 24 + at], 2.0, 2.0, "street")).join([])
  Scene {
    title: "Short links merged (in orange): a roundabout, and the two from above",
    nodes,
    links: awkward.links[4..] + chain(around, 1.0, 1.0, "street") + roads,
    origin: point(55, 1020),
    scale: 23.0,
  }
}

table color_of(label: Str) -> Str {
  "brick"   => "#c98f72"
  "avenue"  => "#8d96a3"
  "street"  => "#bcc3cc"
  "channel" => "#93c5e8"
  else      => "#e3dccb"
}

// The package has y pointing up, and SVG has it pointing down.
fn Scene.on_page(self, polygon: [Point]) -> Text {
  placed = polygon.map(corner => @origin + point(corner.x, -corner.y) * @scale)
  placed.map(corner => "{corner.x.to_fixed(2)},{corner.y.to_fixed(2)}").join(" ")
}

fn Scene.draw(self) -> Html {
  layout = thicken.lay_out(@nodes, @links)
  short_links = Set.of(layout.short_links.map(short => short.link))

  var shapes = List<Html>()
  for link, band in layout.bands {
    color = if short_links.has(link) { "#e5484d" } else { color_of(band.label) }
    shapes.push("<polygon points='{@on_page(band.polygon)}' fill='{color}'/>\n")
  }

  @with_junctions(shapes, layout.junctions, layout.outlines)
}

fn Scene.draw_merged(self) -> Html {
  layout = thicken.lay_out_merged(@nodes, @links)

  var shapes = List<Html>()
  for body in layout.bodies {
    if body is :band(band) {
      shapes.push("<polygon points='{@on_page(band.polygon)}' fill='{color_of(band.label)}'/>\n")
    }
  }

  // The holes run clockwise, so the nonzero rule leaves them open.
  for _, junction in layout.merged_junctions {
    holes = junction.holes.map(hole => " M {@on_page(hole)} Z").join("")
    shapes.push("<path d='M {@on_page(junction.polygon)} Z{holes}' fill='#f0a04b'/>\n")
  }

  @with_junctions(shapes, layout.junctions, layout.outlines)
}

// Adds the plain junctions, the outlines and the title to the shapes.
fn Scene.with_junctions(
  self,
  take shapes: List<Html>,
  junctions: [Junction],
  outlines: [Outline],
) -> Html {
  for junction in junctions {
    shapes.push("<polygon points='{@on_page(junction.polygon)}' fill='#f5cf65'/>\n")
  }

  for outline in outlines {
    shapes.push("<polygon points='{@on_page(outline.polygon())}' fill='none' stroke='#222'/>\n")
  }

  "<text x='{@origin.x - 20.0}' y='{@origin.y - 290.0}'>{@title}</text>\n{shapes}"
}

fn main() {
  scenes = [floor_plan(), street_map(), awkward_corners()].map(scene => scene.draw())
  picture: Html = """
    <svg xmlns='http://www.w3.org/2000/svg' width='1000' height='1060' font-family='sans-serif'>
    <rect width='1000' height='1060' fill='white'/>
    {scenes}{crowded_junctions().draw_merged()}</svg>
    """
  Console.print(picture.text())
}
