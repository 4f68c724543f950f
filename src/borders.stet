// The edges of a piece, and the way round them.
import ./cutting { Stretch }
import ./darts { PlacedDart }
import ./edges { PlacedEdge }
import ./geometry { Point }
import ./polygons { Segment }

// One edge of a piece, in one size.
pub data Border {
  edge: PlacedEdge,
  // Whichever of its two corners comes first, in the order that they were picked.
  corner: Text,
  // An edge that lies on the fold of the cloth has none.
  allowance: F64?,
}

// How much cloth lies beyond it.
pub fn Border.width(self) -> F64 { @allowance else 0.0 }

// Gives each straight part of a line this border's allowance.
pub fn Border.stretches(self, line: [Point]) -> List<Stretch> {
  polygons.open_segments(line).map(each => Stretch { line: each, allowance: @width() })
}

// Unlike the stitching, it runs over the mouths of darts.
pub fn outline_of(borders: [Border]) -> List<Point> {
  borders.flat_map(border => border.edge.points())
}

// A tailor may pick a piece's corners either way round. Here each border is turned to run
// clockwise, so the piece is always on its right. They stay in the order that they were picked in,
// since that's the order that flaws, folds and short darts are given in.
pub type Perimeter {
  pub readonly borders: List<Border>,
  // It runs the way that the corners were picked, so it suits only checks that take either way.
  pub readonly outline: List<Point>,
  pub readonly was_picked_clockwise: Bool,
}

pub fn Perimeter.new(picked: [Border]) -> Perimeter {
  outline = outline_of(picked)
  was_picked_clockwise = polygons.signed_area(outline) > 0.0
  var borders = copy picked
  if not was_picked_clockwise {
    for edit border in borders { border.edge.is_reversed = not border.edge.is_reversed }
  }

  Perimeter { borders, outline, was_picked_clockwise }
}

// Takes items that are in the borders' order, and returns them as they're met going clockwise.
pub fn Perimeter.clockwise<T: Copy>(self, take items: List<T>) -> List<T> {
  if not @was_picked_clockwise { items.reverse() }
  items
}

// Returns the long way round, clockwise, from one end of a dart's mouth to the other. Its border is
// at `at`.
pub fn Perimeter.round_from(self, at: Size, dart: PlacedDart) -> List<Stretch> {
  own = @borders[at]
  (before, after) = own.edge.either_side_of(dart)
  others = List.filled_by(@borders.size - 1, passed => (at + 1 + passed) % @borders.size)
  var around = own.stretches(after)
  for other in @clockwise(others) {
    around += @borders[other].stretches(@borders[other].edge.points())
  }

  around + own.stretches(before)
}

// Each is a straight line between the ends of its edge.
pub fn Perimeter.folds(self) -> List<Segment> {
  @borders.filter_map(border => if border.allowance is none { border.edge.span() } else { none })
}
