// Turns a closed run of edges into the lines to stitch and to cut.
import ./borders { Border, Perimeter }
import ./cloth { Cloth }
import ./flaws
import ./geometry { Point }
import ./polygons { Segment }
import ./refusal { refusal }

// A point of a line. Corners and the points of darts have labels, and those along a curve don't.
pub data Vertex { place: Point, label: Text = "" }

pub data Shape {
  // They run the way that its corners were picked.
  borders: List<Border>,
  // Which way its corners follow one another round its outline, curves and all.
  is_clockwise: Bool,
  // It goes down and back up the legs of each dart.
  stitching: List<Vertex>,
  cutting: List<Point>,
  folds: List<Segment>,
  grain: Segment?,
  // The darts that won't reach the seam when they're pressed. They go edge by edge, and along each
  // edge from the end that it was drawn from.
  short_darts: List<Text>,
}

// A piece with several flaws is refused for the first, so the tailor is given them in this order.
pub fn shape(take borders: List<Border>, grain: Segment? = none) -> Shape {
  perimeter = Perimeter(borders)
  flaws.check_outline(perimeter)
  flaws.check_allowances_and_tips(perimeter)
  flaws.check_darts_apart(perimeter)
  flaws.check_mouths(perimeter)

  // Cloth can only be laid round a perimeter that has passed those.
  cloth = Cloth.round(perimeter) else fail refusal("its cutting line can't be traced")
  flaws.check_folds(perimeter)
  flaws.check_slits(perimeter, cloth)
  flaws.check_openings(perimeter, cloth)
  if grain is some(line) { flaws.check_grain(perimeter, line) }

  darts = borders.flat_map(border => border.edge.darts)
  stitching = borders.flat_map(stitching_of)
  Shape {
    borders,
    is_clockwise: perimeter.was_picked_clockwise,
    stitching,
    cutting: cloth.cutting,
    folds: perimeter.folds(),
    grain,
    short_darts: darts.filter(dart => cloth.leaves_short(dart)).map(dart => dart.name),
  }
}

// The far corner is left for the next border.
fn stitching_of(border: Border) -> List<Vertex> {
  var line = List<Vertex>(), label = copy border.corner
  for part in border.edge.parts() {
    places = border.edge.points_of(part)
    line.push(Vertex { place: places[0], label })
    line += places[1..places.size - 1].map(place => Vertex { place })
    dart = part.next_dart else continue
    line.push(Vertex { place: places[places.size - 1], label: dart.name })
    line.push(Vertex { place: dart.tip, label: "{dart.name} tip" })
    label = dart.name
  }

  line
}
