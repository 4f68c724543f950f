// Places notches on the edges of a seam, and marks them on pieces.
import ./edges { Part, PlacedEdge }
import ./geometry { Point, left_of }
import ./matching { Length, OffSide, Station }
import ./pieces { Shape }
import ./polygons { Segment }
import ./refusal { Refusal, refusal }

const nanometres_per_cm = 10_000_000.0

// How far a mark runs into its piece where there's no allowance, if there's room.
const inward_depth = 0.5

// Two points that are closer than this may be plotted as one.
const shortest_mark = 0.02

// Where a notch is on one side. Its distance is from the seam's start, with darts closed, and its
// heading is the way that the edge was drawn there.
pub data Spot { edge: Text, distance: F64, place: Point, heading: Point }

pub data PlacedNotch { first: Spot, second: Spot }

// One mark of a notch on one piece. Its line starts at the stitching.
pub data Mark { notch: Text, line: Segment }

pub fn place(first: [PlacedEdge], second: [PlacedEdge], distance: F64, ease: F64?) -> PlacedNotch {
  (first_parts, second_parts) = (parts_along(first), parts_along(second))
  pair = matching.pair(
    first_parts.map(((_, part)) => length_of(part)),
    second_parts.map(((_, part)) => length_of(part)),
    to_nanometres(distance) else fail falls_off(:first),
    if ease is some(amount) { to_nanometres(amount) else fail falls_off(:second) } else { none },
  ) catch OffSide(side) {
    fail falls_off(side)
  }

  PlacedNotch {
    first: spot_at(pair.first, first, first_parts),
    second: spot_at(pair.second, second, second_parts),
  }
}

fn falls_off(side: OffSide) -> Refusal { refusal("it falls off its seam's {side.name} side") }

// It's none for an amount that's far longer than any seam.
fn to_nanometres(centimetres: F64) -> Int? {
  (centimetres * nanometres_per_cm).round().to_int(-(1 << 60), 1 << 60)
}

// Every part of a side, in order, with its edge's position in the side.
fn parts_along(side: [PlacedEdge]) -> List<(Size, Part)> {
  var parts = List<(Size, Part)>()
  for at, edge in side { parts += edge.parts().map(part => (at, part)) }
  parts
}

fn length_of(part: Part) -> Length {
  to_nanometres((part.to - part.from).abs()) else panic("lengths are of things on the paper")
}

fn spot_at(station: Station, side: [PlacedEdge], parts: [(Size, Part)]) -> Spot {
  (at, part) = parts[station.part]
  (edge, within) = (side[at], F64(station.within) / nanometres_per_cm)
  along = if edge.is_reversed { part.from - within } else { part.from + within }
  Spot {
    edge: edge.name,
    distance: F64(station.distance) / nanometres_per_cm,
    place: geometry.point_along(edge.path, along),
    heading: geometry.heading_along(edge.path, along),
  }
}

// Returns where a mark ends. Its spot is on the piece's edge at the position `side`.
pub fn mark_end(spot: Spot, shape: Shape, side: Size) -> Point {
  margin = shape.margins[side]
  outward = left_of(if margin.is_on_left { spot.heading } else { -spot.heading })
  across = Segment { start: spot.place, end: spot.place + outward * margin.width }
  stopped_end(across, shape) else inward_end(spot.place, -outward, shape)
}

// A mark that would leave the piece at once halves the nearest corner instead.
fn inward_end(start: Point, inward: Point, shape: Shape) -> Point {
  depth = depth_within(shape, start, inward)
  if depth >= shortest_mark { return start + inward * depth }

  corner = shape.corners.min_by(each => geometry.distance(each.place, start))
    else panic("a piece has corners")
  start + corner.inward * depth_within(shape, start, corner.inward)
}

// How far a mark can run that way before it leaves the outline.
fn depth_within(shape: Shape, start: Point, heading: Point) -> F64 {
  line = Segment { start, end: start + heading * inward_depth }

  // It may drift a little from an edge that it runs along, and still has to stop where that ends.
  line.first_goes(:outside, shape.outline, graze: 2.0 * geometry.curve_tolerance) else inward_depth
}

// Returns where the line ends or is stopped, by a fold or by stitching. It's none if that leaves
// too little of it to plot.
fn stopped_end(across: Segment, shape: Shape) -> Point? {
  var line = across
  for fold in shape.folds {
    (room, over) = (max(-fold.left_by(line.start), 0.0), fold.left_by(line.end))
    if over > shortest_mark {
      line.end = line.start.mix(line.end, room / (room + over))
    } else if over > 0.0 {
      // A mark that runs along the fold may lean over it by a little, where its edge is a curve.
      line.end -= left_of(fold.heading()) * over
    }
  }

  if geometry.distance(line.start, line.end) < shortest_mark { return none }
  reach = line.first_goes(:inside, shape.stitching.map(vertex => vertex.place)) else return line.end
  if reach < shortest_mark { none } else { line.start + line.heading() * reach }
}
