// Places darts on an edge.
import ./cutting { Stretch }
import ./geometry { Point, distance, hair, point, point_along }
import ./polygons { open_segments }
import ./refusal { refusal }

// A dart's legs run from its tip to the two ends of its mouth, which are this far along its edge.
pub data PlacedDart { name: Text, tip: Point, start: F64, end: F64 }

// The mouth goes where the legs are equally long, so that the edge is unbroken once they're sewn
// together. `others` are the darts that the edge already has.
pub fn place(
  name: Str,
  edge: [Point],
  tip: Point,
  intake: F64,
  others: [PlacedDart],
) -> PlacedDart {
  if intake < 0.0 { fail refusal("its intake is negative") }

  nearest = geometry.nearest_along(edge, tip)
  if distance(point_along(edge, nearest), tip) < hair { fail refusal("its tip is on its edge") }

  // The mouth spans the nearest point. As it slides across that, the longer leg changes sides.
  var low = max(nearest - intake, 0.0), high = min(nearest, geometry.length(edge) - intake)
  if low > high
      or leg_difference(edge, tip, low, intake) > hair
      or leg_difference(edge, tip, high, intake) < -hair {
    fail refusal("it runs off the end of its edge")
  }

  for _ in 0..50 {
    middle = (low + high) / 2.0
    if leg_difference(edge, tip, middle, intake) < 0.0 { low = middle } else { high = middle }
  }

  dart = PlacedDart { name, tip, start: low, end: low + intake }
  if others.first_where(other => other.start < dart.end and dart.start < other.end) is some(other) {
    fail refusal("it overlaps {other.name}")
  }

  dart
}

fn leg_difference(edge: [Point], tip: Point, start: F64, intake: F64) -> F64 {
  distance(point_along(edge, start + intake), tip) - distance(point_along(edge, start), tip)
}

pub fn PlacedDart.intake(self) -> F64 { @end - @start }

// Returns one end of the mouth, the tip, and the other end.
pub fn PlacedDart.legs(self, edge: [Point]) -> List<Point> {
  [point_along(edge, @start), @tip, point_along(edge, @end)]
}

// Whether two darts cross, or touch anywhere but tip to tip. Each is given by its `legs`.
pub fn collide(first: [Point], second: [Point]) -> Bool {
  if starts_on(first, second) or starts_on(second, first) { return true }

  // Straight legs that end in one place could only meet again by one starting on the other.
  if distance(first[1], second[1]) < hair { return false }
  open_segments(first).any(leg => open_segments(second).any(other => leg.touches(other)))
}

fn starts_on(legs: [Point], other: [Point]) -> Bool {
  open_segments(other).any(leg => min(leg.distance_to(legs[0]), leg.distance_to(legs[2])) < hair)
}

// The cloth over a dart's mouth. If it falls short, the pressed dart won't reach the seam.
pub data Cap { peak: Point, falls_short: Bool }

// Returns the cloth that has to be left over the mouth, so that the closed dart is caught in the
// seam when it's pressed to either side. Its peak is never higher than the mouth is wide.
//
// `around` runs clockwise round the piece, from one end of the mouth to the other. The peak's sides
// will get `allowance`, as the rest of its edge does.
pub fn PlacedDart.cap(self, around: [Stretch], allowance: F64) -> Cap {
  (first, second) = (around[0].line.start, around[around.size - 1].line.end)
  middle = first.mix(second, 0.5)
  rim = around.flat_map(stretch => stretch.outer_edge())
  (ahead, behind) =
    (Half { tip: @tip, corner: first, middle }, Half { tip: @tip, corner: second, middle })
  pitch = max(ahead.pitch_under(rim, allowance), behind.pitch_under(rim.reversed(), allowance))

  // A very blunt dart would need a cap that leans out past its mouth. No pitch gives that, and
  // under a wide allowance, the rim may not ask for any.
  overhangs = ahead.under(around[0].line.end).x < 0.0
    or behind.under(around[around.size - 1].line.start).x < 0.0

  steepest = F64.atan(2.0)
  height = min(pitch, steepest).tan() * distance(first, middle)
  Cap {
    peak: middle + (middle - @tip).normalize_or_zero() * height,
    falls_short: pitch > steepest or overhangs,
  }
}

// Half of a dart, between the leg to `corner` and the fold through the middle of its mouth.
data Half { tip: Point, corner: Point, middle: Point }

// Pressed toward its corner, it lies under the cloth beyond. Returns the part of the dart that's
// then under this place, as how far it is from the corner: across the mouth, and out from it.
fn Half.under(self, place: Point) -> Point {
  (leg, over) = ((@corner - @tip).normalize_or_zero(), place - @corner)
  mirrored = leg * (2.0 * over.dot(leg)) - over
  point(
    mirrored.dot((@middle - @corner).normalize_or_zero()),
    mirrored.dot((@middle - @tip).normalize_or_zero()),
  )
}

// Returns the angle that the cap has to rise at, for its allowance to reach the rim of the cloth
// that it's pressed under. The rim leads away from the corner, and counts as far as the dart's
// fold.
fn Half.pitch_under(self, rim: [Point], allowance: F64) -> F64 {
  fold = distance(@corner, @middle)
  var pitch = 0.0, last = point(0.0, 0.0)
  for place in rim {
    next = @under(place)
    if next.x > fold {
      on_fold = last.mix(next, (fold - last.x) / (next.x - last.x))
      return max(pitch, pitch_to(on_fold, allowance))
    }

    (pitch, last) = (max(pitch, pitch_to(next, allowance)), next)
  }

  pitch
}

// The angle of the lowest line from the origin that passes within the allowance of a place.
fn pitch_to(place: Point, allowance: F64) -> F64 {
  if place.length() <= allowance + hair { return 0.0 }
  place.y.atan2(place.x) - (allowance / place.length()).asin()
}
