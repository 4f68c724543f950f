// Finds where a piece's edges face each other across a gap.
import ./cutting { Stretch }
import ./geometry { Point, hair, left_of }
import ./polygons { Segment }

// Two edges by their positions, with the earlier one first. For two parts of one curve, they're the
// same. It's narrow if it has no room for both allowances.
data Gap { edges: (Size, Size), is_narrow: Bool }

// A line that leaves an edge outward, square to it, and the allowance that the edge has.
data Sightline { start: Point, heading: Point, allowance: F64 }

// Returns the positions of the edges on each side of a gap that's too narrow, if there is one.
//
// Both lists have the edges in order round the piece, with their stretches running clockwise. In
// `capped`, they go over the peaks of their darts.
pub fn first_narrow(drafted: [List<Stretch>], capped: [List<Stretch>]) -> (Size, Size)? {
  first_narrow_among(drafted, capped, (first, second) => {
    second - first != 1 and second - first != drafted.size - 1
  })
}

// The same for a gap across a fold, once the piece is opened out there. It's between the first edge
// and the mirror image of the second.
pub fn first_narrow_across(
  fold: Segment,
  drafted: [List<Stretch>],
  capped: [List<Stretch>],
) -> (Size, Size)? {
  count = drafted.size
  slit = try first_narrow_among(opened(drafted, fold), opened(capped, fold), (first, second) => {
    first < count <= second and not meet_on(fold, drafted[first], drafted[second - count])
  })

  (slit.0, slit.1 - count)
}

// Returns the edges and then their mirror images. One that lies along the fold faces only its own
// image, so it's left empty.
fn opened(edges: [List<Stretch>], fold: Segment) -> List<List<Stretch>> {
  var half = copy edges
  for edit edge in half {
    if edge.all(
      each => fold.is_in_line_with(each.line.start) and fold.is_in_line_with(each.line.end)
    ) {
      edge.clear()
    }
  }

  images = half.map(edge => edge.reversed().map(each => {
    line = Segment { start: fold.reflect(each.line.end), end: fold.reflect(each.line.start) }
    Stretch { line, allowance: each.allowance }
  }))

  half + images
}

// Whether both edges end at one place on the fold, so that each shares it with the other's image.
fn meet_on(fold: Segment, first: [Stretch], second: [Stretch]) -> Bool {
  ends(first).any(end => {
    fold.is_in_line_with(end) and ends(second).any(other => geometry.distance(end, other) < hair)
  })
}

fn ends(edge: [Stretch]) -> [Point; 2] { [edge[0].line.start, edge[edge.size - 1].line.end] }

// Two edges that share a corner share their cloth, so there's no gap between those. `can_face` is
// given the positions of two edges, with the earlier one first, and says whether they count.
fn first_narrow_among(
  drafted: [List<Stretch>],
  capped: [List<Stretch>],
  can_face: fn(Size, Size) -> Bool,
) -> (Size, Size)? {
  facing = gaps(drafted).filter(gap => can_face(gap.edges.0, gap.edges.1))
  if facing.first_where(gap => gap.is_narrow) is some(slit) { return slit.edges }

  // A dart isn't a slit, but its peak takes up room in a gap that's there without it.
  pairs = facing.map(gap => gap.edges).filter(((first, second)) => first != second)
  if pairs.is_empty() { return none }
  gaps(capped).first_where(gap => gap.is_narrow and pairs.has(gap.edges))?.edges
}

fn gaps(edges: [List<Stretch>]) -> List<Gap> {
  corners = edges.flat_map(edge => edge.map(stretch => stretch.line.start))
  var found = List<Gap>()
  for at, edge in edges {
    for sightline in sightlines(edge, corners) {
      (other, spare) = sightline.first_met(edges) else continue
      found.push_unique(Gap { edges: (min(at, other), max(at, other)), is_narrow: spare < -hair })
    }
  }

  found
}

// Between straight stretches, a gap is narrowest where one of them ends, so it's only measured in
// line with the corners. It's measured a hair to each side, since a line that just grazes a corner
// faces nothing there.
fn sightlines(edge: [Stretch], corners: [Point]) -> List<Sightline> {
  var found = List<Sightline>()
  for i, stretch in edge {
    Stretch { line, allowance, .. } = stretch
    (heading, length) = (line.heading(), geometry.distance(line.start, line.end))
    previous = edge[max(i - 1, 0)].line.heading()
    for corner in corners {
      offset = corner - line.start
      along = offset.dot(heading)
      if offset.dot(left_of(heading)) < -hair { continue }

      // Where a curve's stretches fan out, it's the bend between them that faces the corner.
      is_off_bend = along < 0.0 < offset.dot(previous)
      for aside in [-hair, hair] {
        if is_off_bend and geometry.direction(line.start, corner) is some(toward) {
          found.push(Sightline { start: line.start + heading * aside, heading: toward, allowance })
        } else if 0.0 < along + aside < length {
          start = line.start + heading * (along + aside)
          found.push(Sightline { start, heading: left_of(heading), allowance })
        }
      }
    }
  }

  found
}

// Returns the first edge that it meets, and how much of the way there is left by both allowances.
fn Sightline.first_met(self, edges: [List<Stretch>]) -> (Size, F64)? {
  var met: (Size, F64)? = none, nearest = F64.infinity()
  for at, edge in edges {
    for stretch in edge {
      distance = @distance_to(stretch.line) else continue
      if distance < nearest {
        (met, nearest) = ((at, distance - @allowance - stretch.allowance), distance)
      }
    }
  }

  met
}

// It's none unless the sightline meets the line from outside the piece.
fn Sightline.distance_to(self, line: Segment) -> F64? {
  (from, to) = (@heading.cross(line.start - @start), @heading.cross(line.end - @start))
  if not (to <= 0.0 < from) { return none }
  distance = (line.start.mix(line.end, from / (from - to)) - @start).dot(@heading)
  if distance > 0.0 { distance } else { none }
}
