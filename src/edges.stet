// An edge in one size, as a piece's outline or one side of a seam follows it.
import ./darts { PlacedDart }
import ./geometry { Point, point_along }
import ./polygons { Segment }

// Its path, its darts and all distances along it go the way that it was drawn. It's reversed if
// it's followed from the other end, and its methods all go the way that it's followed.
pub data PlacedEdge { name: Text, path: List<Point>, darts: List<PlacedDart>, is_reversed: Bool }

// Stitching that no dart breaks, between two distances along its edge. It ends at the mouth of a
// dart, unless it's the last.
pub data Part { from: F64, to: F64, next_dart: PlacedDart? = none }

// Splits the edge at its darts.
pub fn PlacedEdge.parts(self) -> List<Part> {
  (start, end) = @in_order(0.0, geometry.length(@path))
  var parts = List<Part>(), from = start
  for dart in @followed(@darts) {
    (near, far) = @in_order(dart.start, dart.end)
    parts.push(Part { from, to: near, next_dart: dart })
    from = far
  }

  parts.push(Part { from, to: end })
  parts
}

// The straight line from its start to its end.
pub fn PlacedEdge.span(self) -> Segment {
  drawn = Segment { start: @path[0], end: @path[@path.size - 1] }
  if @is_reversed { drawn.flipped() } else { drawn }
}

pub fn PlacedEdge.points(self) -> List<Point> { @followed(@path) }

pub fn PlacedEdge.points_of(self, part: Part) -> List<Point> {
  (start, end) = @in_order(part.from, part.to)
  @followed(geometry.section(@path, start, end))
}

// The points before a dart's mouth, and those after it. They run over the mouths of any others.
pub fn PlacedEdge.either_side_of(self, dart: PlacedDart) -> (List<Point>, List<Point>) {
  (start, end) = @in_order(0.0, geometry.length(@path))
  (near, far) = @in_order(dart.start, dart.end)
  (@points_of(Part { from: start, to: near }), @points_of(Part { from: far, to: end }))
}

pub fn PlacedEdge.mouth_of(self, dart: PlacedDart) -> Segment {
  (near, far) = @in_order(dart.start, dart.end)
  Segment { start: point_along(@path, near), end: point_along(@path, far) }
}

fn PlacedEdge.in_order(self, first: F64, second: F64) -> (F64, F64) {
  if @is_reversed { (second, first) } else { (first, second) }
}

fn PlacedEdge.followed<T: Copy>(self, take items: List<T>) -> List<T> {
  if @is_reversed { items.reverse() }
  items
}
