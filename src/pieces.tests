import math { tau }
import random
import ./geometry { Bounds, point }
import ./refusal { Refusal }
import ./rulers { on_circle, outside_by, ring_of, turned }

// Each edge has an allowance of 1, and every second one is drawn backward.
fn borders_of(corners: [(Int, Int)]) -> List<Border> {
  ring = ring_of(corners)
  List.filled_by(ring.size, i => {
    path: List<Point> = [ring[i], ring[(i + 1) % ring.size]]
    is_reversed = i % 2 == 0
    Border {
      edge: "edge {i}",
      corner: "P{i}",
      is_reversed,
      path: if is_reversed { path.reversed() } else { path },
      darts: [],
      allowance: 1.0,
    }
  })
}

fn panel() -> List<Border> { borders_of([(0, 0), (20, 0), (20, 30), (0, 30)]) }

fn Border.add_dart(edit self, x: F64, y: F64) {
  @darts.push(darts.place("dart", @path, point(x, y), 4.0, @darts))
}

fn cloth(borders: [Border]) -> Bounds? { geometry.bounds(shape(borders).cutting) }

test "the allowance is outside, whichever way the outline runs" {
  corners = [(0, 0), (20, 0), (20, 30), (0, 30)]
  borders = borders_of(if each(true, false) { corners.reversed() } else { copy corners })
  expect cloth(borders) == Bounds { low: point(-1.0, -1.0), high: point(21.0, 31.0) }
}

test "the stitching goes round a dart, and the cloth is capped over it" {
  var borders = panel()
  borders[0].add_dart(5.0, 10.0)
  marks = shape(borders).stitching
  expect marks.map(mark => mark.label) == ["P0", "dart", "dart tip", "dart", "P1", "P2", "P3"]
  expect marks[1].place.x.is_near(3.0, hair) and marks[3].place.x.is_near(7.0, hair)

  // Each leg leans by atan(0.2), so the folded dart meets the edge at twice that.
  lean = 2.0 * F64.atan(0.2)
  peak = shape(borders).cutting.min_by(place => place.y) else panic("it has points")
  expect peak.x.is_near(5.0, hair) and peak.y.is_near(-2.0 * lean.tan() - 1.0 / lean.cos(), hair)
}

test "a dart that's pressed past a corner reaches the wider allowance there" {
  var borders = borders_of([(0, 0), (12, 7), (29, 0)])
  borders[0].darts = [darts.place("dart", borders[0].path, point(13.25, 1.75), 2.5, [])]
  borders[1].allowance = 3.5
  expect polygons.encloses(shape(borders).cutting, point(9.98, 7.82))
}

test "no cloth lies past a fold, even where an edge meets it at a slant" {
  corners = [(0, 0), (20, -9), (20, 39), (0, 30)]
  var borders = borders_of(if each(true, false) { corners.reversed() } else { copy corners })
  borders[3].allowance = none
  expect cloth(borders)?.low.x == 0.0 and shape(borders).folds.size == 1
}

test "a fold has to be straight, with the piece on one side" {
  var darted = panel(), ell = borders_of([(0, 0), (4, 0), (4, 4), (9, 4), (9, 9), (0, 9)])
  darted[0].add_dart(5.0, 10.0)
  darted[0].allowance = none
  ell[1].allowance = none
  expect shape(darted) fails Refusal { .. }
  expect shape(ell) fails Refusal { message: "it reaches past its fold, edge 1" }
}

test "a piece that couldn't be cut is impossible" {
  var outward = panel(), crossed = panel(), negative = panel()
  outward[0].add_dart(5.0, each(-10.0, 31.0))
  crossed[0].add_dart(5.0, 20.0)
  crossed[3].add_dart(10.0, 10.0)
  negative[1].allowance = -0.5
  expect shape(outward) fails Refusal { message: "dart points outside it" }
  expect shape(crossed) fails Refusal { message: "a dart crosses its outline or another dart" }
  expect shape(negative) fails Refusal { message: "the allowance on edge 1 is negative" }
  expect shape(borders_of([(0, 0), (9, 0), (0, 9), (9, 9)])) fails Refusal {
    message: "its outline crosses itself",
  }
}

const dart_crosses = "a dart crosses its outline or another dart"

test "darts can't touch at their mouths, along an edge or at a corner" {
  var side_by_side = panel(), cornered = panel()
  side_by_side[0].add_dart(9.0, 10.0)
  side_by_side[0].add_dart(5.0, 10.0)
  cornered[0].add_dart(2.0, 1.0)
  cornered[3].add_dart(1.0, 2.0)
  expect shape(each(side_by_side, cornered)) fails Refusal { message: dart_crosses }
}

// Two arms, with a slot between them that's open at the top.
const slotted = [(0, 0), (8, 0), (8, 12), (12, 12), (12, 0), (20, 0), (20, 20), (0, 20)]

test "a dart can't leave its piece and come back through another dart's mouth" {
  var borders = borders_of(slotted)
  borders[3].add_dart(18.0, 6.0)
  borders[1].add_dart(each(15.0, 18.0), 6.0)
  expect shape(borders) fails Refusal { message: dart_crosses }
}

// This model has only whole numbers, so it's exact, and it shares no geometry with the program.
data GridDart { ends: [Point; 2], tip: Point }

fn lies_on(place: Point, a: Point, b: Point) -> Bool {
  (a - place).cross(b - place) == 0.0 and (a - place).dot(b - place) <= 0.0
}

fn lines_meet(a: Point, b: Point, c: Point, d: Point) -> Bool {
  if lies_on(a, c, d) or lies_on(b, c, d) or lies_on(c, a, b) or lies_on(d, a, b) { return true }
  (b - a).cross(c - a) * (b - a).cross(d - a) < 0.0
    and (d - c).cross(a - c) * (d - c).cross(b - c) < 0.0
}

// A leg meets the outline only where it starts, and another dart only tip to tip.
fn can_be_sewn(sides: [List<Point>], placed: [GridDart]) -> Bool {
  every i, dart in placed {
    every end in dart.ends {
      sides.all(
        side => lies_on(end, side[0], side[1]) or not lines_meet(end, dart.tip, side[0], side[1])
      )
        and every other in placed[..i] {
          every other_end in other.ends {
            if other.tip == dart.tip {
              not lies_on(end, other_end, other.tip) and not lies_on(other_end, end, dart.tip)
            } else {
              not lines_meet(end, dart.tip, other_end, other.tip)
            }
          }
        }
    }
  }
}

// With only three tips to choose from, darts often share one. None is outside the piece.
fn check_random_darts(edit rng: random.Rng) {
  upright = borders_of(if rng.chance(0.5) { slotted.reversed() } else { copy slotted })
  angle = if rng.chance(0.5) { 0.0 } else { rng.float() * tau }
  tips = List.filled_by(3, _ => {
    x = rng.between(1, 9) * 2
    point(F64(x), F64(rng.between(if 8 < x < 12 { 6 } else { 1 }, 9) * 2))
  })

  var borders =
    upright.map(each => Border { ..each, path: each.path.map(place => turned(place, angle)) })
  var placed = List<GridDart>()
  for _ in 0..rng.between(2, 6) {
    (at, tip, half) = (rng.below(borders.size), tips[rng.below(3)], F64(rng.between(1, 3)))
    edit border = borders[at]
    dart = darts.place("dart", border.path, turned(tip, angle), 2.0 * half, border.darts) catch _ {
      continue
    }

    border.darts = (border.darts + [dart]).sorted_by(each => each.start)

    (start, end) = (upright[at].path[0], upright[at].path[1])
    (foot, along) = if start.y == end.y {
      (point(tip.x, start.y), point(half, 0.0))
    } else {
      (point(start.x, tip.y), point(0.0, half))
    }

    placed.push(GridDart { ends: [foot - along, foot + along], tip })
  }

  if can_be_sewn(upright.map(border => border.path), placed) {
    drawn = shape(borders) catch e {
      // The peak of a dart in one of the slot's walls can block the slot.
      expect placed.any(
        dart => dart.ends.all(end => (end.x == 8.0 or end.x == 12.0) and end.y <= 12.0)
      )
      expect e.message.ends_with("too close for their allowances")
        or e.message == "its allowances close off an opening"
      return
    }

    expect drawn.stitching.count(mark => mark.label == "dart tip") == placed.size
  } else {
    expect shape(borders) fails Refusal { .. }
  }
}

test "a piece can be drawn just when its darts meet nothing but each other's tips" (seed: u64) {
  var rng = random.new(seed)
  for _ in 0..50 { check_random_darts(edit rng) }
}

test "darts with their tips in one place are each drawn as they would be alone" (seed: u64) {
  var rng = random.new(seed)
  count = rng.between(3, 8)
  corners = List.filled_by(count, i => on_circle(tau * F64(i) / F64(count)) * 30.0)
  var plain = borders_of(
    corners.map(place => (place.x.to_int_clamped(-30, 30), place.y.to_int_clamped(-30, 30)))
  )
  for edit border in plain {
    guide = border.path[0].mix(border.path[1], 0.5) * (0.98 + 0.04 * rng.float())
    border.path = geometry.bezier([border.path[0], guide, border.path[1]])
  }

  // Points that are worked out in different ways may land up to a hair apart.
  (centre, scatter) =
    (point(rng.float(), rng.float()) * 2.0, [0.0, 1e-12, 0.49 * hair][rng.below(3)])
  var darted = copy plain
  for edit border in darted {
    tip = centre + on_circle(rng.float() * tau) * scatter
    border.darts = [darts.place(border.edge, border.path, tip, 0.1 + 4.0 * rng.float(), [])]
  }

  together = shape(darted)
  for i, border in darted {
    alone = shape(copy plain[..i] + [border] + plain[i + 1..])
    legs = alone.stitching.filter(mark => mark.label.starts_with(border.edge))
    expect together.stitching.filter(mark => mark.label.starts_with(border.edge)) == legs

    cap = alone.cutting.filter(place => distance(place, legs[0].place) < 6.0)
    expect not cap.is_empty() and cap.all(place => outside_by(together.cutting, place).abs() < hair)
  }
}

// A panel whose top edge passes `bow` above its middle, with a dart whose tip is `depth` below
// that.
fn domed(bow: F64, depth: F64, intake: F64) -> List<Border> {
  var borders = panel()
  edit top = borders[0]
  top.path = geometry.bezier([top.path[0], point(10.0, -2.0 * bow), top.path[1]])
  top.darts = [darts.place("dart", top.path, point(10.0, depth - bow), intake, [])]
  borders
}

test "a dart can't have its tip between its mouth and the curve over that" {
  expect shape(domed(4.0, 0.2, 6.0)) fails Refusal { message: "dart's tip isn't behind its mouth" }
}

test "no dart, however short or wide, brings the cutting line inside the stitching" (seed: u64) {
  var rng = random.new(seed)
  for _ in 0..10 {
    (bow, intake) = (8.0 * rng.float() - 4.0, 0.1 + 8.0 * rng.float())
    depth = 0.01 + 8.0 * rng.float().powi(4)
    var borders = domed(bow, depth, intake)
    if rng.chance(0.5) {
      borders = borders.map(each => {
        Border {
          ..each,
          path: each.path.map(mirrored),
          darts: each.darts.map(dart => PlacedDart { ..dart, tip: mirrored(dart.tip) }),
        }
      })
    }

    drawn = shape(borders) catch _ {
      // No curve here rises 1 cm over a mouth.
      expect depth < 1.0
      continue
    }

    expect drawn.stitching.all(mark => polygons.encloses(drawn.cutting, mark.place))
  }
}

fn mirrored(place: Point) -> Point { point(-place.x, place.y) }

test "a very blunt dart falls short, even under an allowance that gives it no peak" {
  var borders = borders_of([(0, 0), (4, 0), (5, 1), (0, 1)])
  borders[0].darts = [darts.place("dart", borders[0].path, point(2.0, 0.05), 2.0, [])]
  borders[0].allowance = 4.0
  expect shape(borders).short_darts == ["dart"]
}
