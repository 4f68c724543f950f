// Random pieces whose curves may turn tightly at their ends, and the true curves to measure them
// by.
import math { tau }
import random
import ./formula { parse }
import ./geometry { Point, point }
import ./helpers { at }
import ./rulers { on_circle }
import ./steps { Allowance, Course, Edge, Piece, Side, Step }

// A side of a piece, by the points that it starts at, is pulled toward and ends at.
pub data Guided { controls: List<Point>, allowance: F64? }

// A point on the Bézier curve that these points control.
pub fn blend(controls: [Point], t: F64) -> Point {
  if controls is [only] { return only }
  blend(controls[..controls.size - 1], t) * (1.0 - t) + blend(controls[1..], t) * t
}

// It's square to the true curve, on its left.
pub fn Guided.normal(self, t: F64) -> Point {
  steps = List.filled_by(@controls.size - 1, i => @controls[i + 1] - @controls[i])
  heading = blend(steps, t)
  point(heading.y, -heading.x).normalize_or_zero()
}

// A guide for the end at `from`. It's on that end, or from 0.01 mm to 10 cm off it, at any angle up
// to 100° from the way to the other end.
fn random_guide(edit rng: random.Rng, from: Point, to: Point) -> Point {
  if rng.chance(0.1) { return from }
  angle = (to - from).y.atan2((to - from).x) + 3.5 * (rng.float() - 0.5)
  from + on_circle(angle) * F64.pow(10.0, 1.0 - 4.0 * rng.float().powi(2))
}

// The sides run clockwise. The last may be a fold.
pub fn random_sides(edit rng: random.Rng) -> List<Guided> {
  (count, first) = (rng.between(3, 5), if rng.chance(0.5) { 0.0 } else { rng.float() * tau })
  corners = List.filled_by(count, i => {
    on_circle(first + tau * F64(i) / F64(count)) * F64(rng.between(4, 25))
  })

  List.filled_by(count, i => {
    (start, end) = (corners[i], corners[(i + 1) % count])
    if i == count - 1 and rng.chance(0.3) {
      return Guided { controls: [start, end], allowance: none }
    }

    var guides = List<Point>()
    for _ in 0..rng.below(3) {
      (near, far) = if rng.chance(0.5) { (start, end) } else { (end, start) }
      guides.push(random_guide(edit rng, near, far))
    }

    guides.sort_by(guide => (guide - start).dot(end - start) > (end - start).length_squared() / 2.0)
    Guided { controls: [start][..] + guides + [end], allowance: F64(rng.below(11)) / 2.0 }
  })
}

// The piece is closed either way round, and each edge is drawn from either end. Side 0 is E0.
pub fn steps_for(sides: [Guided], edit rng: random.Rng) -> List<Step> {
  var list = List<Step>(), made = List<Side>()
  for i, side in sides {
    for n, place in side.controls[..side.controls.size - 1] {
      list.push(at("{"ABC"[n..n + 1]}{i}", place.x.to_fixed(14), place.y.to_fixed(14)))
    }
  }

  is_backward = rng.chance(0.5)
  for i, side in sides {
    var names = List.filled_by(side.controls.size - 1, n => "{"ABC"[n..n + 1]}{i}")
    names.push("A{(i + 1) % sides.size}")
    last = names.size - 1
    allowance: Allowance = if side.allowance is some(cm) { :width(parse("{cm}")) } else { :fold }
    made.push(Side { corner: names[if is_backward { last } else { 0 }], edge: "E{i}", allowance })

    if rng.chance(0.5) { names.reverse() }
    course: Course = if last == 1 { :straight } else { :guided(names[1..last]) }
    list.push(Step {
      name: "E{i}",
      action: :edge(Edge { from: names[0], to: names[last], course }),
    })
  }

  if is_backward { made.reverse() }
  list + [Step { name: "Piece", action: :piece(Piece { sides: made }) }]
}
