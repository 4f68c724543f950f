// Points and polylines on the paper, in centimetres. x runs across to the right, and y runs down.
import vectors { Vec2, vec2 }

pub type Point = Vec2<F64>

// Points that are closer than this count as one place. It's far finer than any pencil.
pub const hair = 0.0001

// The paper reaches 100 m each way. That keeps rounding far below `hair`, and curves short.
pub const paper_reach = 10_000.0

// How far a curve's polyline may stray from the true curve.
pub const curve_tolerance = 0.002

pub fn point(x: F64, y: F64) -> Point { vec2(x, y) }

pub fn distance(a: Point, b: Point) -> F64 { (b - a).length() }

// Returns a vector of length 1, or none if the points are in one place.
pub fn direction(from: Point, to: Point) -> Point? {
  gap = distance(from, to)
  if gap < hair { none } else { (to - from) / gap }
}

// The left of someone who walks this way across the paper.
pub fn left_of(heading: Point) -> Point { point(heading.y, -heading.x) }

// Returns where two endless lines cross, or none if they're parallel. Headings have a length of 1.
pub fn crossing(a: Point, a_heading: Point, b: Point, b_heading: Point) -> Point? {
  sine = a_heading.cross(b_heading)
  if sine.abs() < 1e-9 { return none }
  a + a_heading * ((b - a).cross(b_heading) / sine)
}

// Returns where a compass meets an endless line, or none if it doesn't reach. Of the two places, it
// takes the one that's farther along the line's heading.
pub fn swing(centre: Point, radius: F64, on_line: Point, heading: Point) -> Point? {
  foot = on_line + heading * (centre - on_line).dot(heading)
  gap = distance(centre, foot)
  if radius < gap - hair { return none }
  foot + heading * max(radius * radius - gap * gap, 0.0).sqrt()
}

// Returns a polyline that follows a Bézier curve. It runs from the first control point to the last,
// and the others pull it toward them.
pub fn bezier(controls: [Point]) -> List<Point> {
  require controls.size >= 2

  var bend = 0.0
  for i in 2..controls.size {
    bend = max(bend, (controls[i] - controls[i - 1] * 2.0 + controls[i - 2]).length())
  }

  // A chord that spans h of the parameter strays by at most h² / 8 times the second derivative.
  degree = F64(controls.size - 1)
  needed = (degree * (degree - 1.0) * bend / (8.0 * curve_tolerance)).sqrt().ceil()
  chords = max(needed.to_int() else panic("points are on the paper"), 1)

  var path: List<Point> = [controls[0]]
  for i in 1..chords { path.push(bezier_at(controls, F64(i) / F64(chords))) }
  path.push(controls[controls.size - 1])
  path
}

fn bezier_at(controls: [Point], fraction: F64) -> Point {
  var level = copy controls
  for size in reverse 1..controls.size {
    for i in 0..size { level[i] = level[i].mix(level[i + 1], fraction) }
  }

  level[0]
}

pub fn length(path: [Point]) -> F64 {
  var total = 0.0
  for i in 1..path.size { total += distance(path[i - 1], path[i]) }
  total
}

// Returns the point that's this far along the path. Past the end, that's the end.
pub fn point_along(path: [Point], along: F64) -> Point {
  var left = along
  for i in 1..path.size {
    step = distance(path[i - 1], path[i])
    if left < step { return path[i - 1].mix(path[i], left / step) }
    left -= step
  }

  path[path.size - 1]
}

// Returns the way that a path from `bezier` runs this far along, as a vector of length 1. It's the
// way of the true curve, which a chord only has at its middle.
pub fn heading_along(path: [Point], along: F64) -> Point {
  var left = along, at = 1
  while at < path.size - 1 and left >= distance(path[at - 1], path[at]) {
    left -= distance(path[at - 1], path[at])
    at += 1
  }

  chord = path[at] - path[at - 1]
  tangent = tangent_at(path, at, left / chord.length())

  // A curve has no tangent at an end that has a guide in the same place.
  (if tangent.dot(chord) > chord.length_squared() / 10.0 {
    tangent
  } else {
    chord
  }).normalize_or_zero()
}

// The true curve's derivative, this share of the way along the chord that ends at `at`. The path's
// points are evenly spaced in the parameter of a curve that's at most cubic, so they give it
// exactly.
pub fn tangent_at(path: [Point], at: Size, share: F64) -> Point {
  chord = path[at] - path[at - 1]
  if path.size == 2 { return chord }

  twist = if path.size == 3 { point(0.0, 0.0) } else { bend_at(path, 2) - bend_at(path, 1) }
  (middle, offset) = (min(at, path.size - 2), share - 0.5)
  bend = bend_at(path, middle) + twist * (F64(at - middle) - 0.5)
  chord + bend * offset + twist * (offset * offset / 2.0 - 1.0 / 24.0)
}

fn bend_at(path: [Point], at: Size) -> Point { path[at + 1] - path[at] * 2.0 + path[at - 1] }

// Returns the part of the path between two distances along it.
pub fn section(path: [Point], start: F64, end: F64) -> List<Point> {
  var part: List<Point> = [point_along(path, start)], along = 0.0
  for i in 1..path.size {
    along += distance(path[i - 1], path[i])
    if start + hair < along < end - hair { part.push(path[i]) }
  }

  part.push(point_along(path, end))
  part
}

pub fn nearest_on_segment(start: Point, end: Point, target: Point) -> Point {
  span = end - start
  if span.length_squared() == 0.0 { return start }
  start + span * ((target - start).dot(span) / span.length_squared()).clamp(0.0, 1.0)
}

pub fn distance_to_segment(start: Point, end: Point, target: Point) -> F64 {
  distance(nearest_on_segment(start, end, target), target)
}

// Returns how far along the path it comes nearest to the target.
pub fn nearest_along(path: [Point], target: Point) -> F64 {
  var along = 0.0, best_along = 0.0, best_gap = F64.infinity()
  for i in 1..path.size {
    nearest = nearest_on_segment(path[i - 1], path[i], target)
    gap = distance(nearest, target)
    if gap < best_gap {
      (best_gap, best_along) = (gap, along + distance(path[i - 1], nearest))
    }

    along += distance(path[i - 1], path[i])
  }

  best_along
}

// The top left and bottom right corners of a box.
pub data Bounds { low: Point, high: Point }

pub fn bounds(points: [Point]) -> Bounds? {
  first = try points.first()
  var low = first, high = first
  for place in points { (low, high) = (low.min(place), high.max(place)) }
  Bounds { low, high }
}

// To a tenth of a millimetre. Adding 0 turns -0 into 0.
pub fn centimetres(length: F64) -> Text { (length.round_to(2) + 0.0).to_fixed(2) }
