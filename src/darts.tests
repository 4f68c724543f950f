// Where a dart goes on its edge, and what it may touch. pressing.tests has the cloth over it.
import math { tau }
import random
import server/scenarios { read_file }
import ./borders { Border }
import ./desks { every_size }
import ./geometry { Point, point }
import ./panels { add_dart, borders_of, panel }
import ./pieces { shape }
import ./polygons
import ./refusal { Refusal }
import ./rulers { on_circle, outside_by, turned, written }
import ./terminals { check, no_problem, on_machine, press, start, table_in }

const waist = [point(0.0, 0.0), point(20.0, 0.0)]

test "on a straight edge, the mouth is centred above the tip" {
  dart = place("dart", waist, point(8.0, 10.0), 3.0, [])
  expect dart.start.is_near(6.5, hair) and dart.end.is_near(9.5, hair)
}

test "on a curve, the legs are equally long" (across: u8, bow: i8, width: u8) {
  edge = geometry.bezier([waist[0], point(6.0, F64(bow) / 64.0), waist[1]])
  intake = F64(width) / 64.0
  dart = place("dart", edge, point(7.0 + F64(across) / 50.0, 10.0), intake, [])
  legs = dart.legs(edge)
  expect distance(legs[0], legs[1]).is_near(distance(legs[2], legs[1]), hair)
  expect dart.intake().is_near(intake, hair)
}

test "a dart has to fit on its edge" {
  (across, intake) = each((1.0, 3.0), (19.0, 3.0), (-5.0, 1.0), (10.0, 21.0))
  expect place("dart", waist, point(across, 10.0), intake, []) fails Refusal {
    message: "it runs off the end of its edge",
  }
}

test "a dart needs a length, and can't add cloth" {
  expect place("dart", waist, point(8.0, 0.0), 3.0, []) fails Refusal { .. }
  expect place("dart", waist, point(8.0, 10.0), -0.1, []) fails Refusal { .. }
}

test "darts can't overlap" {
  others = [place("dart 1", waist, point(8.0, 10.0), 3.0, [])]
  _ = place("dart 2", waist, point(11.1, 10.0), 3.0, others)
  expect place("dart 2", waist, point(10.9, 10.0), 3.0, others) fails Refusal {
    message: "it overlaps dart 1",
  }
}

// A bodice front, with a shoulder dart to the bust point, G.
const bodice_keys =
  "n\t7.5\rAn7\t-7.5\rBn16\t5.5\rAn25\t14\rAn23\t35\rAn\t35\rAn9.5\t18\r" + "ABCDEFpFront\rBCGd4\r"

test "a bodice is exported with two darts to its bust point, and then with three" with scenarios {
  on_machine(() => {
    program = start("top.json")
    press(program, bodice_keys + "EFGd3\r", "takes up 3.00")
    check(program, no_problem)
    press(program, "e", "Exported Front")
    two = table_in("patterns/top-8.csv")
    expect [1, 2].all(n => written(two.labelled("dart {n} tip")) == "9.5,18")
    expect written(two.labelled("dart 2")) == "11,35 8,35"

    press(program, "DEGd3\r", "dart 3 in DE")
    check(program, no_problem)
    press(program, "e", "Exported Front")
    three = table_in("patterns/top-8.csv")
    expect [1, 2, 3].all(n => written(three.labelled("dart {n} tip")) == "9.5,18")
  })
}

test "tips at two points that are in one place are as good as one point" with scenarios {
  on_machine(() => {
    press(start("one.json"), bodice_keys + "EFGd3\re", "Exported Front")
    press(start("two.json"), bodice_keys + "Fn9.5\t-17\rEFHd3\re", "Exported Front")
    expect read_file("patterns/two-8.csv") == read_file("patterns/one-8.csv")
  })
}

test "a piece isn't exported if a dart crosses another, or touches its leg" with scenarios {
  tip = each("6\t10", "10.5\t7")
  on_machine(() => {
    program = start("top.json")
    panel = "n\rAn20\rBn\t20\rAn\t20\rABCDpPanel\rAn10\t14\rABEd2\r"
    press(program, "{panel}An{tip}\rBCFd2\re", "Panel can't be exported.")
    expect read_file("patterns/top-8.csv") is none
    for size in every_size {
      check(program, "Panel is impossible in size {size}: a dart crosses")
    }
  })
}

test "the stitching goes round a dart, and the cloth is capped over it" {
  var borders = panel()
  add_dart(edit borders[0], 5.0, 10.0)
  vertices = shape(borders).stitching
  expect vertices.map(vertex => vertex.label)
    == ["P0", "dart", "dart tip", "dart", "P1", "P2", "P3"]
  expect vertices[1].place.x.is_near(3.0, hair) and vertices[3].place.x.is_near(7.0, hair)

  // Each leg leans by atan(0.2), so the folded dart meets the edge at twice that.
  lean = 2.0 * F64.atan(0.2)
  peak = shape(borders).cutting.min_by(place => place.y) else panic("it has points")
  expect peak.x.is_near(5.0, hair) and peak.y.is_near(-2.0 * lean.tan() - 1.0 / lean.cos(), hair)
}

const dart_crosses = "a dart crosses its outline or another dart"

test "darts can't touch at their mouths, along an edge or at a corner" {
  var side_by_side = panel(), cornered = panel()
  add_dart(edit side_by_side[0], 9.0, 10.0)
  add_dart(edit side_by_side[0], 5.0, 10.0)
  add_dart(edit cornered[0], 2.0, 1.0)
  add_dart(edit cornered[3], 1.0, 2.0)
  expect shape(each(side_by_side, cornered)) fails Refusal { message: dart_crosses }
}

// Two arms, with a slot between them that's open at the top.
const slotted = [(0, 0), (8, 0), (8, 12), (12, 12), (12, 0), (20, 0), (20, 20), (0, 20)]

test "a dart can't leave its piece and come back through another dart's mouth" {
  var borders = borders_of(slotted)
  add_dart(edit borders[3], 18.0, 6.0)
  add_dart(edit borders[1], each(15.0, 18.0), 6.0)
  expect shape(borders) fails Refusal { message: dart_crosses }
}

// This model has only whole numbers, so it's exact, and it shares no geometry with the program.
data GridDart { ends: [Point; 2], tip: Point }

fn lies_on(place: Point, a: Point, b: Point) -> Bool {
  (a - place).cross(b - place) == 0.0 and (a - place).dot(b - place) <= 0.0
}

fn lines_meet(a: Point, b: Point, c: Point, d: Point) -> Bool {
  if lies_on(a, c, d) or lies_on(b, c, d) or lies_on(c, a, b) or lies_on(d, a, b) { return true }
  (b - a).cross(c - a) * (b - a).cross(d - a) < 0.0
    and (d - c).cross(a - c) * (d - c).cross(b - c) < 0.0
}

// A leg meets the outline only where it starts, and another dart only tip to tip.
fn can_be_sewn(sides: [List<Point>], placed: [GridDart]) -> Bool {
  every i, dart in placed {
    every end in dart.ends {
      sides.all(
        side => lies_on(end, side[0], side[1]) or not lines_meet(end, dart.tip, side[0], side[1])
      )
        and every other in placed[..i] {
          every other_end in other.ends {
            if other.tip == dart.tip {
              not lies_on(end, other_end, other.tip) and not lies_on(other_end, end, dart.tip)
            } else {
              not lines_meet(end, dart.tip, other_end, other.tip)
            }
          }
        }
    }
  }
}

// With only three tips to choose from, darts often share one. None is outside the piece.
fn check_random_darts(edit rng: random.Rng) {
  upright = borders_of(if rng.chance(0.5) { slotted.reversed() } else { copy slotted })
  angle = if rng.chance(0.5) { 0.0 } else { rng.float() * tau }
  tips = List.filled_by(3, _ => {
    x = rng.between(1, 9) * 2
    point(F64(x), F64(rng.between(if 8 < x < 12 { 6 } else { 1 }, 9) * 2))
  })

  var borders = copy upright
  for edit border in borders {
    border.edge.path = border.edge.path.map(place => turned(place, angle))
  }

  var placed = List<GridDart>()
  for _ in 0..rng.between(2, 6) {
    (at, tip, half) = (rng.below(borders.size), tips[rng.below(3)], F64(rng.between(1, 3)))
    edit border = borders[at]
    dart = place(
      "dart",
      border.edge.path,
      turned(tip, angle),
      2.0 * half,
      border.edge.darts,
    ) catch _ {
      continue
    }

    border.edge.darts = (border.edge.darts + [dart]).sorted_by(each => each.start)

    (start, end) = (upright[at].edge.path[0], upright[at].edge.path[1])
    (foot, along) = if start.y == end.y {
      (point(tip.x, start.y), point(half, 0.0))
    } else {
      (point(start.x, tip.y), point(0.0, half))
    }

    placed.push(GridDart { ends: [foot - along, foot + along], tip })
  }

  if can_be_sewn(upright.map(border => border.edge.path), placed) {
    drawn = shape(borders) catch e {
      // The peak of a dart in one of the slot's walls can block the slot.
      expect placed.any(
        dart => dart.ends.all(end => (end.x == 8.0 or end.x == 12.0) and end.y <= 12.0)
      )
      expect e.message.ends_with("too close for their allowances")
        or e.message == "its allowances close off an opening"
      return
    }

    expect drawn.stitching.count(vertex => vertex.label == "dart tip") == placed.size
  } else {
    expect shape(borders) fails Refusal { .. }
  }
}

test "a piece can be drawn just when its darts meet nothing but each other's tips" (seed: u64) {
  var rng = random.new(seed)
  for _ in 0..50 { check_random_darts(edit rng) }
}

test "darts with their tips in one place are each drawn as they would be alone" (seed: u64) {
  var rng = random.new(seed)
  count = rng.between(3, 8)
  corners = List.filled_by(count, i => on_circle(tau * F64(i) / F64(count)) * 30.0)
  var plain = borders_of(
    corners.map(place => (place.x.to_int_clamped(-30, 30), place.y.to_int_clamped(-30, 30)))
  )
  for edit border in plain {
    guide = border.edge.path[0].mix(border.edge.path[1], 0.5) * (0.98 + 0.04 * rng.float())
    border.edge.path = geometry.bezier([border.edge.path[0], guide, border.edge.path[1]])
  }

  // Points that are worked out in different ways may land up to a hair apart.
  (centre, scatter) =
    (point(rng.float(), rng.float()) * 2.0, [0.0, 1e-12, 0.49 * hair][rng.below(3)])
  var darted = copy plain
  for edit border in darted {
    tip = centre + on_circle(rng.float() * tau) * scatter
    border.edge.darts = [
      place(border.edge.name, border.edge.path, tip, 0.1 + 4.0 * rng.float(), []),
    ]
  }

  together = shape(darted)
  for i, border in darted {
    alone = shape(copy plain[..i] + [border] + plain[i + 1..])
    legs = alone.stitching.filter(vertex => vertex.label.starts_with(border.edge.name))
    expect together.stitching.filter(vertex => vertex.label.starts_with(border.edge.name)) == legs

    cap = alone.cutting.filter(place => distance(place, legs[0].place) < 6.0)
    expect not cap.is_empty() and cap.all(place => outside_by(together.cutting, place).abs() < hair)
  }
}

// A panel whose top edge passes `bow` above its middle, with a dart whose tip is `depth` below
// that.
fn domed(bow: F64, depth: F64, intake: F64) -> List<Border> {
  var borders = panel()
  edit top = borders[0].edge
  top.path = geometry.bezier([top.path[0], point(10.0, -2.0 * bow), top.path[1]])
  top.darts = [place("dart", top.path, point(10.0, depth - bow), intake, [])]
  borders
}

test "a dart can't have its tip between its mouth and the curve over that" {
  expect shape(domed(4.0, 0.2, 6.0)) fails Refusal { message: "dart's tip isn't behind its mouth" }
}

test "no dart, however short or wide, brings the cutting line inside the stitching" (seed: u64) {
  var rng = random.new(seed)
  for _ in 0..10 {
    (bow, intake) = (8.0 * rng.float() - 4.0, 0.1 + 8.0 * rng.float())
    depth = 0.01 + 8.0 * rng.float().powi(4)
    var borders = domed(bow, depth, intake)
    if rng.chance(0.5) {
      for edit border in borders {
        border.edge.path = border.edge.path.map(mirrored)
        for edit dart in border.edge.darts { dart.tip = mirrored(dart.tip) }
      }
    }

    drawn = shape(borders) catch _ {
      // No curve here rises 1 cm over a mouth.
      expect depth < 1.0
      continue
    }

    expect drawn.stitching.all(vertex => polygons.encloses(drawn.cutting, vertex.place))
  }
}

fn mirrored(place: Point) -> Point { point(-place.x, place.y) }
