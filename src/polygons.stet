// Closed outlines. A ring is a list of points in which the last is joined to the first.
import math { pi }
import ./geometry { Point, curve_tolerance, distance, distance_to_segment, hair, left_of, point }

// Far below `hair`, and far above the rounding of any point on the paper.
const rounding = 1e-8

pub data Segment { start: Point, end: Point }

pub fn segments(ring: [Point]) -> List<Segment> { open_segments(copy ring + ring.first_items(1)) }

// The segments of a path that isn't closed, without any that have no length.
pub fn open_segments(path: [Point]) -> List<Segment> {
  var found = List<Segment>()
  for i in 1..path.size {
    (start, end) = (path[i - 1], path[i])
    if distance(start, end) > rounding { found.push(Segment { start, end }) }
  }

  found
}

pub fn Segment.heading(self) -> Point { (@end - @start) / distance(@start, @end) }

pub fn Segment.flipped(self) -> Segment { Segment { start: @end, end: @start } }

// The two barbs that make it an arrow. They reach this far back from its end, or else halfway.
pub fn Segment.barbs(self, size: F64) -> List<Segment> {
  back = @heading() * min(size, distance(@start, @end) / 2.0)
  [0.5, -0.5].map(spread => Segment { start: @end, end: @end - back + left_of(back) * spread })
}

pub fn Segment.distance_to(self, target: Point) -> F64 { distance_to_segment(@start, @end, target) }

// It's positive if the ring runs clockwise on the paper, which puts the outside on its left.
pub fn signed_area(ring: [Point]) -> F64 {
  var doubled = 0.0
  for i, place in ring { doubled += place.cross(ring[(i + 1) % ring.size]) }
  doubled / 2.0
}

pub fn encloses(ring: [Point], target: Point) -> Bool {
  var is_inside = false
  for i, a in ring {
    b = ring[(i + 1) % ring.size]
    if (a.y > target.y) == (b.y > target.y) { continue }
    if target.x < a.x + (b.x - a.x) * (target.y - a.y) / (b.y - a.y) { is_inside = not is_inside }
  }

  is_inside
}

// How much of the segment is inside `outer` and outside `inner`. Both have to run clockwise, and
// `inner` may overlap itself.
pub fn Segment.length_between(self, outer: [Point], inner: [Point]) -> F64 {
  changes = @crossings(outer) + @crossings(inner).map(((along, way)) => (along, -way))
  length = distance(@start, @end)
  var total = 0.0, depth = 0, last = 0.0
  for (along, way) in changes.sorted_by(change => change.0) {
    here = along.clamp(0.0, length)
    if depth > 0 { total += here - last }
    (depth, last) = (depth + way, here)
  }

  total
}

pub type Region = inside | outside

// Returns how far along it first goes into that region of the ring. Running along the ring, as
// closely as a curve is drawn, counts as neither. It may part from the ring at any corner that it
// passes within `graze` of.
pub fn Segment.first_goes(
  self,
  region: Region,
  ring: [Point],
  graze: F64 = curve_tolerance,
) -> F64? {
  (length, heading) = (distance(@start, @end), @heading())
  grazed = ring.filter(place => heading.cross(place - @start).abs() <= graze)
  meetings = @crossings(ring).map(each => each.0) + grazed.map(place => @along(place))
  var from = 0.0
  for to in meetings.filter(along => 0.0 < along < length).sorted_by(along => along) + [length] {
    middle = @start.mix(@end, (from + to) / 2.0 / length)
    if encloses(ring, middle) == (region == :inside)
        and segments(ring).all(side => side.distance_to(middle) > curve_tolerance) {
      return from
    }

    from = to
  }

  none
}

// Returns each distance along its endless line at which the ring crosses that, with 1 if the ring
// goes from its right to its left, and otherwise -1. The ring may run either way. If it's
// clockwise, the line goes into it at each 1.
fn Segment.crossings(self, ring: [Point]) -> List<(F64, Int)> {
  heading = @heading()
  var found = List<(F64, Int)>(), last = ring[ring.size - 1] - @start
  for place in ring {
    next = place - @start
    (from, to) = (heading.cross(last), heading.cross(next))
    if (from > 0.0) != (to > 0.0) {
      found.push((last.mix(next, from / (from - to)).dot(heading), if from > 0.0 { 1 } else { -1 }))
    }

    last = next
  }

  found
}

// Touching itself or doubling back counts too.
pub fn crosses_itself(ring: [Point]) -> Bool {
  sides = segments(ring)
  for i, a in sides {
    next = sides[(i + 1) % sides.size]
    if turn(a.heading(), next.heading()) == pi { return true }

    for j in i + 2..sides.size {
      if (i > 0 or j < sides.size - 1) and a.touches(sides[j]) { return true }
    }
  }

  false
}

// Whether the two lines that would close a path, by way of `via`, touch it anywhere but at its
// ends. The path needs two or more sides.
pub fn detour_touches(sides: [Segment], via: Point) -> Bool {
  last = sides.size - 1
  (out, back) =
    (Segment { start: sides[last].end, end: via }, Segment { start: via, end: sides[0].start })
  sides[..last].any(side => side.touches(out)) or sides[1..].any(side => side.touches(back))
}

pub fn Segment.touches(self, other: Segment) -> Bool {
  if @straddles(other) and other.straddles(self) { return true }
  gap = min(@distance_to(other.start), @distance_to(other.end))
  min(gap, min(other.distance_to(@start), other.distance_to(@end))) < rounding
}

// Whether its ends are clearly on opposite sides of the other's line.
fn Segment.straddles(self, other: Segment) -> Bool {
  heading = other.heading()
  (a, b) = (heading.cross(@start - other.start), heading.cross(@end - other.start))
  min(a, b) < -rounding and max(a, b) > rounding
}

// The angle from one heading to the next, which is negative for a left turn. Going back is pi.
fn turn(from: Point, to: Point) -> F64 {
  angle = from.cross(to).atan2(from.dot(to))
  if angle.abs() > pi - rounding { pi } else { angle }
}

// Returns the silhouette of a clockwise ring that overlaps itself, by walking round it and taking
// the leftmost way at each junction. It's none if rounding leads the walk astray.
pub fn silhouette(ring: [Point]) -> List<Point>? {
  sides = segments(ring)
  start = (try sides.min_by(side => (side.start.x, side.start.y))).start
  var boundary: List<Point> = [start], here = start, heading = point(0.0, -1.0)

  // A walk that's longer than this has passed some junction twice.
  for moves in 0..sides.size * sides.size {
    way = try leftmost_way(sides, here, heading)
    runs_straight_on = turn(heading, way.heading()).abs() < rounding
    if runs_straight_on and boundary.size > 1 { boundary.truncate(boundary.size - 1) }
    heading = way.heading()
    next = next_junction(sides, here, way)
    if moves > 0 and distance_to_segment(here, next, start) <= 2.0 * rounding { return boundary }

    boundary.push(next)
    here = next
  }

  none
}

fn leftmost_way(sides: [Segment], here: Point, heading: Point) -> Segment? {
  ways = sides.filter(side => {
    side.is_near_box(here)
      and side.distance_to(here) <= 2.0 * rounding
      and distance(here, side.end) > 3.0 * rounding
  })

  ways.min_by(side => turn(heading, side.heading()))
}

// A quick way to rule out most sides.
fn Segment.is_near_box(self, place: Point) -> Bool {
  (low, high) = (@start.min(@end), @start.max(@end))
  low.x - hair <= place.x <= high.x + hair and low.y - hair <= place.y <= high.y + hair
}

// Returns where another side first branches off to the left, or else the end of the way.
fn next_junction(sides: [Segment], here: Point, way: Segment) -> Point {
  heading = way.heading()
  var nearest = way.end
  for side in sides {
    if heading.cross(side.end - side.start) >= 0.0 { continue }
    (from, to) = (heading.cross(side.start - way.start), heading.cross(side.end - way.start))
    if from < -hair or to > hair { continue }
    meeting = geometry.crossing(way.start, heading, side.start, side.heading()) else continue
    is_sooner = (meeting - here).dot(heading) > rounding and (nearest - meeting).dot(heading) > 0.0
    if is_sooner and side.distance_to(meeting) <= rounding { nearest = meeting }
  }

  nearest
}

// How far the place lies to the left of the segment's line.
pub fn Segment.left_by(self, place: Point) -> F64 { (place - @start).dot(left_of(@heading())) }

// How far the place lies along the segment's line, from its start.
pub fn Segment.along(self, place: Point) -> F64 { (place - @start).dot(@heading()) }

// Whether the place is on the segment's endless line.
pub fn Segment.is_in_line_with(self, place: Point) -> Bool { @left_by(place).abs() <= hair }

// Whether all of the path is on the segment's endless line, as closely as a curve is drawn.
pub fn Segment.runs_along(self, path: [Point]) -> Bool {
  path.all(place => @left_by(place).abs() <= curve_tolerance + rounding)
}

// The mirror image of the place, in the segment's line.
pub fn Segment.reflect(self, place: Point) -> Point {
  place - left_of(@heading()) * (2.0 * @left_by(place))
}

// Cuts off all that lies to the left of the segment's line.
pub fn trimmed(ring: [Point], line: Segment) -> List<Point> {
  var kept = List<Point>()
  for i, a in ring {
    b = ring[(i + 1) % ring.size]
    (over_a, over_b) = (line.left_by(a), line.left_by(b))
    if over_a <= hair { kept.push(a) }
    if (over_a > hair) != (over_b > hair) and min(over_a, over_b) < -hair {
      kept.push(a.mix(b, over_a / (over_a - over_b)))
    }
  }

  kept
}
