// Works out how a notch's mark runs on a piece, from its place on the stitching.
import ./borders { outline_of }
import ./geometry { Point, distance, left_of }
import ./notches { Spot }
import ./pieces { Shape }
import ./polygons { Segment }

// How far a mark runs into its piece where there's no allowance, if there's room.
const inward_depth = 0.5

// Two points that are closer than this may be plotted as one.
const shortest_mark = 0.02

// One mark of a notch on one piece. Its line starts at the stitching.
pub data Mark { notch: Text, line: Segment }

// Returns where a mark ends. Its spot is on the piece's border at the position `side`.
pub fn mark_end(spot: Spot, shape: Shape, side: Size) -> Point {
  border = shape.borders[side]
  is_drawn_clockwise = border.edge.is_reversed != shape.is_clockwise
  outward = left_of(if is_drawn_clockwise { spot.heading } else { -spot.heading })
  across = Segment { start: spot.place, end: spot.place + outward * border.width() }
  stopped_end(across, shape) else inward_end(spot.place, -outward, shape)
}

// A mark that would leave the piece at once halves the nearest corner instead.
fn inward_end(start: Point, inward: Point, shape: Shape) -> Point {
  outline = outline_of(shape.borders)
  depth = depth_within(outline, start, inward)
  if depth >= shortest_mark { return start + inward * depth }

  nearest = shape.borders.find_min_by(border => distance(border.edge.span().start, start))
    else panic("a piece has corners")
  way = way_into_corner(shape, nearest)
  start + way * depth_within(outline, start, way)
}

// The way into the piece that halves the corner where its outline comes onto the border at `at`.
fn way_into_corner(shape: Shape, at: Size) -> Point {
  back = shape.borders[(at - 1).floor_mod(shape.borders.size)].edge.points().reversed()
  onward = shape.borders[at].edge.points()
  (place, hand) = (onward[0], if shape.is_clockwise { 1.0 } else { -1.0 })
  leaving = (onward[1] - place).normalize_or_zero()
  drawn = halving((back[1] - place).normalize_or_zero(), leaving) * hand
  exact = halving(geometry.heading_along(back, 0.0), geometry.heading_along(onward, 0.0)) * hand

  // At a fine point, the true curves' way in may miss the corner that their chords make.
  if exact.dot(drawn) > leaving.dot(drawn) { exact } else { drawn }
}

// The way that halves the angle on the right of a path, which goes back and onward from a corner.
fn halving(back: Point, onward: Point) -> Point { left_of(back - onward).normalize_or_zero() }

// How far a mark can run that way before it leaves the outline.
fn depth_within(outline: [Point], start: Point, heading: Point) -> F64 {
  line = Segment { start, end: start + heading * inward_depth }

  // It may drift a little from an edge that it runs along, and still has to stop where that ends.
  line.first_goes(:outside, outline, graze: 2.0 * geometry.curve_tolerance) else inward_depth
}

// Returns where the line ends or is stopped, by a fold or by stitching. It's none if that leaves
// too little of it to plot.
fn stopped_end(across: Segment, shape: Shape) -> Point? {
  var line = across
  for fold in shape.folds {
    (room, over) = (max(-fold.left_by(line.start), 0.0), fold.left_by(line.end))
    if over > shortest_mark {
      line.end = line.start.mix(line.end, room / (room + over))
    } else if over > 0.0 {
      // A mark that runs along the fold may lean over it by a little, where its edge is a curve.
      line.end -= left_of(fold.heading()) * over
    }
  }

  if distance(line.start, line.end) < shortest_mark { return none }
  reach = line.first_goes(:inside, shape.stitching.map(vertex => vertex.place)) else return line.end
  if reach < shortest_mark { none } else { line.start + line.heading() * reach }
}
