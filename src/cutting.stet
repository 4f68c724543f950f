// Works out the cutting line, which runs outside the stitching line by each edge's allowance.
import ./geometry { Point, left_of }
import ./polygons { Segment }

// A sharp corner is squared off this many allowances past the stitching.
const mitre_limit = 2.0

// Stretches that turn by less than this many radians run straight on.
const straight_on = 1e-5

// An opening that's 1 mm across has a rim at least this long. Anything less is a speck.
const shortest_rim = 0.2

// Bare paper is looked for this far off the cloth, so that allowances which just meet leave none.
const clearance = 0.001

// A straight part of the stitching line.
pub data Stretch { line: Segment, allowance: F64 }

// One edge's stretches. Where a curve ends in a tight turn, its allowance fans out past that end,
// as far round as the given direction.
pub data CutEdge { stretches: List<Stretch>, start_fan: Point? = none, end_fan: Point? = none }

// The ends of the far side of its allowance, if it runs clockwise.
pub fn Stretch.outer_edge(self) -> List<Point> {
  shift = left_of(@line.heading()) * @allowance
  [@line.start + shift, @line.end + shift]
}

// Returns a ring that goes round the piece and its allowances, and overlaps itself where they do.
// The stretches have to run clockwise, each starting where the last one ended.
//
// Each gets a strip of cloth as wide as its allowance, and each outer corner gets a wedge. The
// cutting line is the silhouette of them all, which takes care of strips that overlap, in a hollow
// or at an inner corner. A tight turn at the very end of a curve has no strips, so it needs a fan.
pub fn cover_of(edges: [CutEdge]) -> List<Point> {
  var ring = List<Point>()
  for at, edge in edges {
    for i in 1..edge.stretches.size {
      (before, after) = (edge.stretches[i - 1], edge.stretches[i])
      ring += corner(after.line.start, before.strip(), after.strip())
    }

    ring += join(edge, edges[(at + 1) % edges.size])
  }

  ring
}

// Returns the way from one edge's last strip to the next one's first. Each fan is a loop of its own
// from their corner, so it only adds to the cloth that's there without it.
fn join(before: CutEdge, after: CutEdge) -> List<Point> {
  (arriving, leaving) =
    (before.stretches[before.stretches.size - 1].strip(), after.stretches[0].strip())
  place = after.stretches[0].line.start
  var way = List<Point>()
  if before.end_fan is some(outward) {
    last = arriving.facing(outward)
    way += corner(place, arriving, last) + [last.rim(place), place, arriving.rim(place)]
  }

  way += corner(place, arriving, leaving)
  if after.start_fan is some(outward) {
    first = leaving.facing(outward)
    way += [leaving.rim(place), place, first.rim(place)][..] + corner(place, first, leaving)
  }

  way
}

// Whether the cutting line has bare paper inside it, which neither the piece nor an allowance
// covers.
pub fn closes_off_opening(cover: [Point], cut: [Point]) -> Bool {
  var rim = 0.0
  for side in polygons.segments(cover) {
    shift = left_of(side.heading()) * clearance
    rim += Segment { start: side.start + shift, end: side.end + shift }.length_between(cut, cover)
  }

  rim >= shortest_rim
}

// Whether the cutting line leaves a fold and comes back to it, which shuts in bare paper once the
// piece is opened out there. A hole between two of the `folds` is the piece's own, and doesn't
// count.
pub fn closes_off_opening_at(fold: Segment, folds: [Segment], cut: [Point]) -> Bool {
  fold_ends = folds
    .filter(each => fold.is_in_line_with(each.start) and fold.is_in_line_with(each.end))
    .map(each => (fold.along(each.start), fold.along(each.end)))
  first = cut.find_where(place => fold.is_in_line_with(place)) else panic("cloth reaches its fold")
  var rim = 0.0, since = 0.0, left_at = fold.along(cut[first])
  for side in polygons.segments(copy cut[first..] + cut[..first]) {
    since += geometry.distance(side.start, side.end)
    if not fold.is_in_line_with(side.end) { continue }

    // Only the way round the outside of the piece comes back behind where it left.
    back_at = fold.along(side.end)
    is_bay = back_at > left_at and not fold.is_in_line_with(side.start)
    is_hole = fold_ends.any(ends => ends.0 < left_at) and fold_ends.any(ends => ends.1 > back_at)
    if is_bay and not is_hole { rim += 2.0 * since }
    (since, left_at) = (0.0, back_at)
  }

  rim >= shortest_rim
}

// An allowance, and the way that it runs.
data Strip { heading: Point, allowance: F64 }

fn Stretch.strip(self) -> Strip { Strip { heading: @line.heading(), allowance: @allowance } }

fn Strip.rim(self, place: Point) -> Point { place + left_of(@heading) * @allowance }

fn Strip.facing(self, outward: Point) -> Strip { Strip { ..self, heading: -left_of(outward) } }

// Returns the way from the end of one strip to the start of the next.
fn corner(place: Point, before: Strip, after: Strip) -> List<Point> {
  (arriving, leaving) = (before.heading, after.heading)
  (end, start) = (before.rim(place), after.rim(place))
  (sine, cosine) = (arriving.cross(leaving), arriving.dot(leaving))
  if sine.abs() < straight_on and cosine > 0.0 {
    return if before.allowance == after.allowance { [end] } else { [end, start] }
  }

  if sine <= 0.0 { return [end, place, start] }

  // How far each strip has to be extended to meet the other. If one would have to be shortened,
  // the corner is a step between two allowances.
  onward = (after.allowance - before.allowance * cosine) / sine
  backward = (before.allowance - after.allowance * cosine) / sine
  if onward < 0.0 or backward < 0.0 { return [end, start] }

  limit = mitre_limit * max(before.allowance, after.allowance)
  if max(onward, backward) <= limit { return [end + arriving * onward] }
  [end + arriving * min(onward, limit), start - leaving * min(backward, limit)]
}
