// A curve is drawn in chords, and its allowance in strips that are square to those. But the true
// curve may turn a long way within its first chords, and its allowance then fans out behind its
// start. This finds how far round such a fan goes.
import ./geometry { Point, left_of, point, tangent_at }

// A fan that's no deeper than this is left out. With the thinning and rounding of an export, what
// the allowance then lacks is still under 0.3 mm.
const thinnest_fan = 0.01

// The search starts this many chords from the end. A chord strays so little from its curve that it
// can only hide a wide turn where the curve is barely moving, as it is just by an end with a close
// guide. Farther in, the strips follow the turn themselves.
const farthest_chords = 4

// Each place that's tried is this share of the last one's way from the end. A turn takes up less of
// the curve the nearer its guide is to the end, so even steps would miss a tight one. These come
// about 6° apart round a right angle, however tight it is.
const closing_in = 0.8

// The search stops this many chords from the end. A turn that's over by then has its guide within a
// hair of the end.
const nearest_chords = 1e-6

// A tangent that's shorter than this has no direction.
const rounding = 1e-9

// Returns the direction from the curve's start to the far side of its fan, if it has one. The
// allowance is on its left.
pub fn at_start(curve: [Point], allowance: F64) -> Point? { fan_behind(curve, allowance) }

pub fn at_end(curve: [Point], allowance: F64) -> Point? { fan_behind(curve.reversed(), -allowance) }

// Follows a line that's this far to the left of the true curve, in toward its start.
fn fan_behind(path: [Point], left: F64) -> Point? {
  if path.size == 2 { return none }

  // This leaves out a first chord that's under a hair long, as a piece's edge does.
  drawn = geometry.section(path, 0.0, geometry.length(path))
  forward = (drawn[1] - drawn[0]).normalize_or_zero()

  // With a guide on its start, a curve sets off from rest, and any tangent there is just rounding.
  first = tangent_at(path, 1, 0.0)
  drift = if first.length() < rounding { first } else { point(0.0, 0.0) }

  var behind = List<Point>(), chords = F64(min(path.size - 1, farthest_chords))
  while chords > nearest_chords {
    chords *= closing_in
    whole = chords.floor().to_int() else panic("it's just a few chords")
    share = chords - F64(whole)
    tangent = tangent_at(path, whole + 1, share) - drift
    if tangent.length() < rounding * chords { continue }

    // A place that's nearer to some other part of the curve is beside that, and not in the fan.
    beside = path[whole].mix(path[whole + 1], share) + left_of(tangent) * (left / tangent.length())
    if (path[0] - beside).dot(forward) > thinnest_fan
        and geometry.nearest_along(drawn, beside) == 0.0 {
      behind.push((beside - path[0]).normalize_or_zero())
    }
  }

  behind.min_by(way => way.dot(left_of(forward)) * left)
}
