// Places darts on an edge.
import ./geometry { Point, distance, hair, point_along }
import ./polygons { open_segments }
import ./refusal { refusal }

// A dart's legs run from its tip to the two ends of its mouth, which are this far along its edge.
pub data PlacedDart { name: Text, tip: Point, start: F64, end: F64 }

// The mouth goes where the legs are equally long, so that the edge is unbroken once they're sewn
// together. `others` are the darts that the edge already has.
pub fn place(
  name: Str,
  edge: [Point],
  tip: Point,
  intake: F64,
  others: [PlacedDart],
) -> PlacedDart {
  if intake < 0.0 { fail refusal("its intake is negative") }

  nearest = geometry.nearest_along(edge, tip)
  if distance(point_along(edge, nearest), tip) < hair { fail refusal("its tip is on its edge") }

  // The mouth spans the nearest point. As it slides across that, the longer leg changes sides.
  var low = max(nearest - intake, 0.0), high = min(nearest, geometry.length(edge) - intake)
  if low > high
      or leg_difference(edge, tip, low, intake) > hair
      or leg_difference(edge, tip, high, intake) < -hair {
    fail refusal("it runs off the end of its edge")
  }

  for _ in 0..50 {
    middle = (low + high) / 2.0
    if leg_difference(edge, tip, middle, intake) < 0.0 { low = middle } else { high = middle }
  }

  dart = PlacedDart { name, tip, start: low, end: low + intake }
  if others.first_where(other => other.start < dart.end and dart.start < other.end) is some(other) {
    fail refusal("it overlaps {other.name}")
  }

  dart
}

fn leg_difference(edge: [Point], tip: Point, start: F64, intake: F64) -> F64 {
  distance(point_along(edge, start + intake), tip) - distance(point_along(edge, start), tip)
}

pub fn PlacedDart.intake(self) -> F64 { @end - @start }

// Returns one end of the mouth, the tip, and the other end.
pub fn PlacedDart.legs(self, edge: [Point]) -> List<Point> {
  [point_along(edge, @start), @tip, point_along(edge, @end)]
}

// Whether two darts cross, or touch anywhere but tip to tip. Each is given by its `legs`.
pub fn collide(first: [Point], second: [Point]) -> Bool {
  if starts_on(first, second) or starts_on(second, first) { return true }

  // Straight legs that end in one place could only meet again by one starting on the other.
  if distance(first[1], second[1]) < hair { return false }
  open_segments(first).any(leg => open_segments(second).any(other => leg.touches(other)))
}

fn starts_on(legs: [Point], other: [Point]) -> Bool {
  open_segments(other).any(leg => min(leg.distance_to(legs[0]), leg.distance_to(legs[2])) < hair)
}

// Returns the peak of the cloth that has to be left over the mouth, so that the closed dart is
// caught in the seam when it's pressed to either side. It's never higher than the mouth is wide.
pub fn PlacedDart.cap(self, edge: [Point]) -> Point {
  (first, second) = (point_along(edge, @start), point_along(edge, @end))
  middle = first.mix(second, 0.5)
  outward = (middle - @tip).normalize_or_zero()
  var slope = 0.0
  for (along, step) in [(@start, @intake() / 16.0), (@end, -@intake() / 16.0)] {
    // Pressed toward this end, the fold lies under the edge beyond it. Opened out, it follows that
    // edge's mirror image in the leg.
    corner = point_along(edge, along)
    beyond = corner - point_along(edge, along + step)
    leg = (@tip - corner).normalize_or_zero()
    mirrored = leg * (2.0 * beyond.dot(leg)) - beyond
    (rise, run) = (mirrored.dot(outward), mirrored.dot((middle - corner).normalize_or_zero()))
    slope = max(slope, if run > 0.0 { min(rise / run, 2.0) } else { 2.0 })
  }

  middle + outward * (slope * distance(first, middle))
}
