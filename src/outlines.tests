// Random pieces with curves, darts and folds, and the lines that they're meant to have. The lines
// come from the numbers that were drawn, and use none of the program's geometry.
import math { pi, tau }
import random
import ./drawing
import ./formula { parse }
import ./geometry { Point, point }
import ./helpers { at, dart, draft_of }
import ./rulers { on_circle, turned }
import ./steps { Edge, Piece, Side, Step }
import ./wording

pub data MeantDart { name: Text, tip: Point, intake: F64 }

// It runs from its corner to `end`, and passes `bow` to the left of its middle.
pub data MeantSide {
  corner: Text,
  start: Point,
  end: Point,
  bow: F64,
  // A fold has none.
  allowance: F64?,
  darts: List<MeantDart>,
}

pub data Outline { name: Text, sides: List<MeantSide> }

fn between(edit rng: random.Rng, low: F64, high: F64) -> F64 { low + (high - low) * rng.float() }

// With no fold, the corners go all the way round a centre, and with one, half of the way. With two,
// they fan out from it, as a circular skirt's do.
fn random_corners(edit rng: random.Rng, folds: Int) -> List<Point> {
  count = rng.between(3, 7)
  sweep = [tau * F64(count - 1) / F64(count), pi, pi / 2.0][folds]
  first = if rng.chance(0.5) { 0.0 } else { rng.float() * tau }
  var corners = List.filled_by(count, i => {
    on_circle(first + sweep * F64(i) / F64(count - 1)) * F64(rng.between(6, 40))
  })

  if folds == 2 { corners.push(point(0.0, 0.0)) }
  corners
}

// Its points are named by the letter, as in A0 and A1. It may well be impossible.
pub fn random_outline(edit rng: random.Rng, letter: Str) -> Outline {
  (folds, mirror) = (rng.below(3), if rng.chance(0.5) { 1.0 } else { -1.0 })
  corners = random_corners(edit rng, folds)
  bust = (corners[0] + corners[corners.size / 2] + corners[corners.size - 1]) / 4.0
  var sides = List<MeantSide>()
  for i, start in corners {
    end = corners[(i + 1) % corners.size]
    var side = MeantSide { corner: "{letter}{i}", start, end, bow: 0.0, allowance: none, darts: [] }
    if i < corners.size - folds {
      side.allowance = F64(rng.below(9)) / 2.0
      if rng.chance(0.5) {
        side.bow = side.chord().length() * between(edit rng, -0.15, 0.15)
      }

      for n in 0..[0, 0, 1, 2][rng.below(4)] {
        inward = -side.left() * (side.bow.abs() + between(edit rng, 2.0, 9.0))
        tip = if rng.chance(0.2) { bust } else { start.mix(end, rng.float()) + inward }
        intake = between(edit rng, 0.2, 4.0)
        side.darts.push(MeantDart { name: "dart {letter}{i}{n}", tip, intake })
      }
    }

    sides.push(side)
  }

  shift = point(F64(rng.between(-200, 200)), F64(rng.between(-200, 200)))
  Outline { name: "Piece {letter}", sides }.moved(mirror, 1.0, shift)
}

// Mirrors it if `mirror` is -1, and then scales and shifts it. Allowances and intakes stay the
// same.
pub fn Outline.moved(self, mirror: F64, scale: F64, shift: Point) -> Outline {
  var sides = copy @sides
  for edit side in sides {
    side.start = point(side.start.x * mirror, side.start.y) * scale + shift
    side.end = point(side.end.x * mirror, side.end.y) * scale + shift
    side.bow *= mirror * scale
    for edit each in side.darts {
      each.tip = point(each.tip.x * mirror, each.tip.y) * scale + shift
    }
  }

  Outline { name: @name, sides }
}

// The steps draw it as it is for a waist of 64, and in proportion for any other.
pub fn Outline.to_steps(self, edit rng: random.Rng) -> List<Step> {
  var list = @sides.map(side => graded_point(side.corner, side.start)), sides = List<Side>()
  for i, side in @sides {
    (near, far) = (side.corner, @sides[(i + 1) % @sides.size].corner)
    (from, to, bow) = if rng.chance(0.5) { (near, far, side.bow) } else { (far, near, -side.bow) }
    course: steps.Course = if bow == 0.0 { :straight } else { :bowed(parse(graded(bow))) }
    edge = "{from}{to}"
    list.push(Step { name: edge, action: :edge(Edge { from, to, course }) })
    for n, each in side.darts {
      list.push(graded_point("{near[..1]}{i + 1}{n}", each.tip))
      list.push(dart(each.name, edge, "{near[..1]}{i + 1}{n}", each.intake.to_fixed(12)))
    }

    allowance: steps.Allowance = if side.allowance is some(cm) {
      :width(parse("{cm}"))
    } else {
      :fold
    }

    sides.push(Side { corner: near, edge, allowance })
  }

  list + [Step { name: @name, action: :piece(Piece { sides }) }]
}

fn graded(amount: F64) -> Text { "{amount.to_fixed(12)} * waist / 64" }

fn graded_point(name: Str, place: Point) -> Step { at(name, graded(place.x), graded(place.y)) }

pub fn MeantSide.chord(self) -> Point { @end - @start }

pub fn MeantSide.left(self) -> Point { point(@chord().y, -@chord().x) / @chord().length() }

// The point of the parabola that's over this fraction of its chord.
pub fn MeantSide.place(self, fraction: F64) -> Point {
  @start + @chord() * fraction + @left() * (4.0 * @bow * fraction * (1.0 - fraction))
}

pub fn MeantSide.fraction_of(self, place: Point) -> F64 {
  (place - @start).dot(@chord()) / @chord().length_squared()
}

// The direction that's square to the curve there, on its left.
pub fn MeantSide.normal(self, fraction: F64) -> Point {
  heading = @chord() + @left() * (4.0 * @bow * (1.0 - 2.0 * fraction))
  point(heading.y, -heading.x) / heading.length()
}

pub fn MeantSide.length_between(self, from: F64, to: F64) -> F64 {
  var total = 0.0
  for i in 0..64 {
    (a, b) = (from + (to - from) * F64(i) / 64.0, from + (to - from) * F64(i + 1) / 64.0)
    total += (@place(b) - @place(a)).length()
  }

  total
}

// This is 1 if the outside is on the left of its sides, and otherwise -1.
pub fn Outline.outward(self) -> F64 {
  var area = 0.0
  for side in @sides {
    area += side.start.cross(side.end) / 2.0 + side.bow * side.chord().length() * 2.0 / 3.0
  }

  if area > 0.0 { 1.0 } else { -1.0 }
}

// Turns it by any angle, and perhaps mirrors it.
pub fn placed_anyhow(take sides: List<MeantSide>, edit rng: random.Rng) -> Outline {
  angle = if rng.chance(0.5) { 0.0 } else { rng.float() * tau }
  for edit side in sides {
    (side.start, side.end) = (turned(side.start, angle), turned(side.end, angle))
    for edit dart in side.darts { dart.tip = turned(dart.tip, angle) }
  }

  mirror = if rng.chance(0.5) { 1.0 } else { -1.0 }
  Outline { name: "Back", sides }.moved(mirror, 1.0, on_circle(angle) * 9.0)
}

pub fn sides_through(corners: [Point]) -> List<MeantSide> {
  List.filled_by(corners.size, i => MeantSide {
    corner: "A{i}",
    start: corners[i],
    end: corners[(i + 1) % corners.size],
    bow: 0.0,
    allowance: 1.5,
    darts: [],
  })
}

pub fn dart_to(x: F64, y: F64) -> List<MeantDart> {
  [MeantDart { name: "dart", tip: point(x, y), intake: 2.0 }]
}

// The whole panel, as it would be drafted with no fold.
pub fn opened_out(half: [MeantSide]) -> List<MeantSide> {
  var sides = copy half[..half.size - 1]
  images = Outline { name: "", sides }.moved(-1.0, 1.0, point(0.0, 0.0)).sides
  for image in reverse images {
    sides.push(MeantSide {
      ..image,
      corner: "B{image.corner[1..]}",
      start: image.end,
      end: image.start,
      bow: -image.bow,
      darts: image.darts.map(dart => MeantDart { ..dart, name: "other {dart.name}" }),
    })
  }

  sides
}

// Returns why the piece is impossible, or none if it's drawn.
pub fn reason_against(outline: Outline, edit rng: random.Rng) -> Text? {
  source = draft_of(outline.to_steps(edit rng))
  drawn = drawing.draw(source, source.chart.sizes[0])
  wording.reason((try drawn.faults.get(outline.name)).reason)
}

// The positions of the sides that a reason names. Each may have been drawn from either end.
pub fn named_sides(outline: Outline, reason: Str) -> List<Int> {
  count = outline.sides.size
  List.filled_by(count, i => i).filter(i => {
    (near, far) = (outline.sides[i].corner, outline.sides[(i + 1) % count].corner)
    reason.words().any(word => word == near + far or word == far + near)
  })
}

pub const closed_off = "its allowances close off an opening"
