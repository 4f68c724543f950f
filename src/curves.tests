// Allowances and marks at the ends of curves that turn tightly there.
import math { tau }
import random
import ./desks { Desk, point_keys }
import ./draft { Draft }
import ./formula { parse }
import ./geometry { Point, point }
import ./helpers { at, in_one_size, notches_near_ends }
import ./pattern { Pattern }
import ./polygons
import ./rulers { gap_to, on_circle, outside_by }
import ./steps { Allowance, Course, Edge, Piece, Side, Step }
import ./tables { exported_cut }

test "a wide allowance runs right to the end of a tight curve" {
  var desk = Desk(Draft.blank())
  depth = each(39.0, 39.5)
  _ = desk.press(point_keys("0,0 20,0 20,{depth} 10,40 0,40 20,40"))
  _ = desk.press("ABCDEpFront\t\t1\t3\t3\rCFDc")
  cut = exported_cut(desk.state.pattern.value) else panic("Front is exported")
  expect [21.0, 22.0, 23.0].all(across => gap_to(cut, point(across, depth)) < 0.01)
}

// A side of a piece, by the points that it starts at, is pulled toward and ends at.
data Guided { controls: List<Point>, allowance: F64? }

// A point on the Bézier curve that these points control.
fn blend(controls: [Point], t: F64) -> Point {
  if controls is [only] { return only }
  blend(controls[..controls.size - 1], t) * (1.0 - t) + blend(controls[1..], t) * t
}

// It's square to the true curve, on its left.
fn Guided.normal(self, t: F64) -> Point {
  steps = List.filled_by(@controls.size - 1, i => @controls[i + 1] - @controls[i])
  heading = blend(steps, t)
  point(heading.y, -heading.x).normalize_or_zero()
}

// A guide for the end at `from`. It's on that end, or from 0.01 mm to 10 cm off it, at any angle up
// to 100° from the way to the other end.
fn random_guide(edit rng: random.Rng, from: Point, to: Point) -> Point {
  if rng.chance(0.1) { return from }
  angle = (to - from).y.atan2((to - from).x) + 3.5 * (rng.float() - 0.5)
  from + on_circle(angle) * F64.pow(10.0, 1.0 - 4.0 * rng.float().powi(2))
}

// The sides run clockwise. The last may be a fold.
fn random_sides(edit rng: random.Rng) -> List<Guided> {
  (count, first) = (rng.between(3, 5), if rng.chance(0.5) { 0.0 } else { rng.float() * tau })
  corners = List.filled_by(count, i => {
    on_circle(first + tau * F64(i) / F64(count)) * F64(rng.between(4, 25))
  })

  List.filled_by(count, i => {
    (start, end) = (corners[i], corners[(i + 1) % count])
    if i == count - 1 and rng.chance(0.3) {
      return Guided { controls: [start, end], allowance: none }
    }

    var guides = List<Point>()
    for _ in 0..rng.below(3) {
      (near, far) = if rng.chance(0.5) { (start, end) } else { (end, start) }
      guides.push(random_guide(edit rng, near, far))
    }

    guides.sort_by(guide => (guide - start).dot(end - start) > (end - start).length_squared() / 2.0)
    Guided { controls: [start][..] + guides + [end], allowance: F64(rng.below(11)) / 2.0 }
  })
}

// The piece is closed either way round, and each edge is drawn from either end. Side 0 is E0.
fn steps_for(sides: [Guided], edit rng: random.Rng) -> List<Step> {
  var list = List<Step>(), made = List<Side>()
  for i, side in sides {
    for n, place in side.controls[..side.controls.size - 1] {
      list.push(at("{"ABC"[n..n + 1]}{i}", place.x.to_fixed(14), place.y.to_fixed(14)))
    }
  }

  is_backward = rng.chance(0.5)
  for i, side in sides {
    var names = List.filled_by(side.controls.size - 1, n => "{"ABC"[n..n + 1]}{i}")
    names.push("A{(i + 1) % sides.size}")
    last = names.size - 1
    allowance: Allowance = if side.allowance is some(cm) { :width(parse("{cm}")) } else { :fold }
    made.push(Side { corner: names[if is_backward { last } else { 0 }], edge: "E{i}", allowance })

    if rng.chance(0.5) { names.reverse() }
    course: Course = if last == 1 { :straight } else { :guided(names[1..last]) }
    list.push(Step {
      name: "E{i}",
      action: :edge(Edge { from: names[0], to: names[last], course }),
    })
  }

  if is_backward { made.reverse() }
  list + [Step { name: "Piece", action: :piece(Piece { sides: made }) }]
}

// Fractions of a curve, which crowd toward both of its ends.
fn fractions() -> List<F64> {
  List.filled_by(30, i => 0.5 * F64.pow(0.6, F64(i))).flat_map(t => [t, 1.0 - t])
}

// Whether the place is beside the curve and on its piece's side. A hook can face that way, and
// there's no room for an allowance there.
fn Guided.is_behind(self, place: Point) -> Bool {
  path = List.filled_by(101, i => blend(@controls, F64(i) / 100.0))
  gap = gap_to(path, place)
  gap < min((place - path[0]).length(), (place - path[100]).length())
    and polygons.open_segments(path)
      .any(line => line.distance_to(place) == gap and line.left_by(place) < 0.0)
}

fn expect_whole_to_the_ends(edit rng: random.Rng) {
  sides = random_sides(edit rng)
  source = Pattern(in_one_size(steps_for(sides, edit rng)))
  cut = exported_cut(source) else {
    expect not source.drawings[0].faults["Piece"].reason.contains("can't be traced")
    return
  }

  shape = source.drawings[0].pieces["Piece"]
  for side in sides {
    for t in fractions() {
      rim = blend(side.controls, t) + side.normal(t) * (side.allowance else 0.0)
      if outside_by(cut, rim) < 0.03 { continue }
      expect shape.folds.any(fold => fold.left_by(rim) > 0.0) or side.is_behind(rim)
    }
  }
}

test "every allowance is whole to the ends of its edge, however that turns there" (seed: u64) {
  var rng = random.new(seed)
  for _ in 0..3 { expect_whole_to_the_ends(edit rng) }
}

// The first bends back within its last chord, the second has a guide on its end, and the rest hook.
test "so are those that a long search found" {
  var rng = random.new(
    each(2219, 10262, 3973, 35446, 52391, 52521, 78006, 82681, 87180, 89979, 98149, 106859)
  )
  expect_whole_to_the_ends(edit rng)
}

// Checks that a random piece's marks are on the cloth, and returns how long they are.
fn check_random_marks(seed: u64) -> List<F64> {
  var rng = random.new(seed)
  list = steps_for(random_sides(edit rng), edit rng)
  source = Pattern(in_one_size(list + notches_near_ends(list, edit rng)))
  cut = exported_cut(source) else return []
  lines = source.drawings[0].ticks_on(list[list.size - 1]).map(tick => tick.line)
  for line in lines {
    for share in [0.0, 0.25, 0.5, 0.75, 1.0] {
      expect outside_by(cut, line.start.mix(line.end, share)) < 0.03
    }
  }

  lines.map(line => (line.end - line.start).length())
}

test "every mark near the end of an edge is on the cloth" (seed: u64) {
  _ = check_random_marks(seed)
}

test "a mark still has a length at a point that's so fine that the true curves cross" {
  lengths = check_random_marks(2)
  expect not lengths.is_empty() and lengths.all(length => length >= 0.02)
}
