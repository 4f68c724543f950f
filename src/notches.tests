// Random notches on random pieces, measured with a tape along their true curves.
import random
import ./drawing { Drawing }
import ./formula { parse }
import ./helpers { draft_of, notch, notches_near_ends }
import ./outlines { MeantSide, Outline, random_outline }
import ./rulers { outside_by }
import ./steps { Direction, Seam, Step }

// One side of the outline, as it was picked for a seam.
data Picked { side: MeantSide, edge: Text, start: Text }

fn Picked.is_forward(self) -> Bool { @start == @side.corner }

// Returns every side, in any order and each from either end.
fn picked_anyhow(outline: Outline, list: [Step], edit rng: random.Rng) -> List<Picked> {
  (sides, edges) = (outline.sides, list.filter(step => step.kind() == :edge))
  var picked = List.filled_by(sides.size, i => {
    Picked {
      side: sides[i],
      edge: edges[i].name,
      start: sides[(i + rng.below(2)) % sides.size].corner,
    }
  })

  rng.shuffle(edit picked)
  picked
}

fn seam_of(first: [Picked], second: [Picked]) -> Step {
  direction = Direction {
    first: first.map(each => each.start),
    second: second.map(each => each.start),
  }

  (one, other) = (first.map(each => each.edge), second.map(each => each.edge))
  Step {
    name: "Seam",
    action: :seam(Seam { first: one, second: other, ease: parse("0"), direction }),
  }
}

fn closed_length(sewn: [Picked]) -> F64 {
  var total = 0.0
  for each in sewn {
    total += each.side.length_between(0.0, 1.0)
    for dart in each.side.darts { total -= dart.intake }
  }

  total
}

// How much stitching comes before the spot, which has to be on its curve and in no dart's mouth.
fn taped(sewn: [Picked], spot: Spot, drawn: Drawing) -> F64 {
  at = sewn.find_where(each => each.edge == spot.edge) else panic("it's on its own side")
  (side, is_forward) = (sewn[at].side, sewn[at].is_forward())
  fraction = side.fraction_of(spot.place)
  expect (side.place(fraction) - spot.place).length() < 0.003

  var total =
    closed_length(sewn[..at]) + side.length_between(if is_forward { 0.0 } else { 1.0 }, fraction)
  for dart in drawn.darts_on(spot.edge) {
    [one, _, other] = dart.legs(drawn.edges[spot.edge]).map(end => side.fraction_of(end) < fraction)
      else panic("a dart has two legs")
    expect one == other
    if one == is_forward { total -= dart.intake() }
  }

  total
}

// How far the place is from the nearest fold or stitching.
fn clearance(shape: Shape, place: Point) -> F64 {
  var nearest = outside_by(shape.stitching.map(mark => mark.place), place).abs()
  for fold in shape.folds { nearest = min(nearest, -fold.left_by(place)) }
  nearest
}

// Points that lie close together on its true curves.
fn Outline.ring(self) -> List<Point> {
  @sides.flat_map(side => List.filled_by(200, i => side.place(F64(i) / 200.0)))
}

// The way into the piece that halves the corner that's nearest to the place.
fn Outline.halving(self, place: Point) -> Point {
  at = @sides.find_min_by(side => (side.start - place).length()) else panic("it has sides")
  normals = @sides[(at - 1).floor_mod(@sides.size)].normal(1.0) + @sides[at].normal(0.0)
  (corner, way) = (@sides[at].start, normals.normalize_or_zero())
  if outside_by(@ring(), corner + way) < outside_by(@ring(), corner - way) { way } else { -way }
}

// It stays on the piece, and is 0.5 long unless it gets to the outline first. It's square to its
// edge, unless that would leave the piece at once.
fn expect_inward_mark(line: Segment, inward: Point, outline: Outline) {
  ring = outline.ring()
  (span, length) = (line.end - line.start, (line.end - line.start).length())
  expect [0.5, 1.0].all(share => outside_by(ring, line.start + span * share) < 0.01)
  expect length.is_near(0.5, 0.001) or (length < 0.5 and outside_by(ring, line.end) > -0.003)
  if length < 0.0199 or (span - inward * length).length() > 0.001 {
    expect outside_by(ring, line.start + inward * 0.02) > -0.003

    // In a sliver, it may halve the corner of the chords that the curves are drawn with.
    way = outline.halving(line.start)
    slack = if outside_by(ring, line.start + way * 0.5) > -0.03 { 0.03 } else { 0.001 }
    expect (span - way * length).length() < slack
  }
}

fn expect_mark(line: Segment, side: MeantSide, outline: Outline, shape: Shape) {
  outward = side.normal(side.fraction_of(line.start)) * outline.outward()
  (reach, width) = ((line.end - line.start).dot(outward), side.allowance else 0.0)
  stitching = shape.stitching.map(mark => mark.place)
  if reach <= 0.0 or width == 0.0 {
    expect_inward_mark(line, -outward, outline)
    blocked = line.start + outward * 0.02
    expect width == 0.0
      or clearance(shape, blocked) < 0.0199
      or polygons.encloses(stitching, blocked)
  } else {
    is_stopped = clearance(shape, line.end).abs() <= 0.002
    expect (line.end - line.start).cross(outward).abs() < if is_stopped { 0.021 } else { 0.001 }
    expect reach.is_near(width, 0.001) or (is_stopped and reach < width)
    expect shape.folds.all(fold => fold.left_by(line.end) < 0.001)

    // It may run along other stitching.
    late = line.start.mix(line.end, 0.9)
    expect not polygons.encloses(stitching, late) or clearance(shape, late) < 0.004
  }
}

fn check_random_notch(edit rng: random.Rng) {
  outline = random_outline(edit rng, "A")
  list = outline.to_steps(edit rng)
  picked = picked_anyhow(outline, list, edit rng)
  split = rng.between(1, picked.size - 1)
  (first, second) = (picked[..split], picked[split..])
  (first_length, second_length) = (closed_length(first), closed_length(second))

  (distance, is_from_end) = (0.01 + 1.1 * first_length * rng.float(), rng.chance(0.5))
  ease: F64? = if rng.chance(0.5) { 6.0 * rng.float() - 3.0 } else { none }
  typed = (if is_from_end { -distance } else { distance }).to_fixed(9)
  marking = [seam_of(first, second), notch("mark", "Seam", typed, ease.map(cm => cm.to_fixed(9)))]
  source = draft_of(list + marking)
  drawn = drawing.draw(source, source.chart.sizes[0])
  if not drawn.seams.has("Seam") {
    expect drawn.faults["mark"] == drawn.faults["Seam"]
    return
  }

  mate = if ease is some(cm) { distance - cm } else { distance / first_length * second_length }
  spare = min(first_length - distance, min(mate, second_length - mate))
  placed = drawn.notches.get("mark") else {
    expect spare < 0.03
    return
  }

  (one, other) = (taped(first, placed.first, drawn), taped(second, placed.second, drawn))
  expect distance.is_near(if is_from_end { first_length - one } else { one }, 0.03)
  expect mate.is_near(if is_from_end { second_length - other } else { other }, 0.03)

  unmarked = drawing.draw(draft_of(list), source.chart.sizes[0])
  expect drawn.pieces == unmarked.pieces
  shape = drawn.pieces.get(outline.name) else return
  ticks = drawn.ticks_on(list[list.size - 1])
  expect ticks.map(tick => tick.line.start) == [placed.first.place, placed.second.place]
  for i, spot in [placed.first, placed.second] {
    own = picked.first_where(each => each.edge == spot.edge) else panic("it's on the piece")
    expect_mark(ticks[i].line, own.side, outline, shape)
  }
}

test "any notch meets its mate when the seam is sewn, and is marked square to it" (seed: u64) {
  var rng = random.new(seed)
  for _ in 0..5 { check_random_notch(edit rng) }
}

test "a mark at or near any corner is on its piece" (seed: u64) { check_marks_near_corners(seed) }

test "so is one in a sliver whose true curves cross at its tip" { check_marks_near_corners(11293) }

fn check_marks_near_corners(seed: u64) {
  var rng = random.new(seed), outline = random_outline(edit rng, "A")
  for edit side in outline.sides {
    // A curve that's within 0.02 mm of straight is drawn as a line.
    if side.bow.abs() <= 0.002 { side.bow = 0.0 }
    if side.allowance is not none and rng.chance(0.5) { side.allowance = 0.0 }
  }

  list = outline.to_steps(edit rng)
  source = draft_of(list + notches_near_ends(list, edit rng))
  drawn = drawing.draw(source, source.chart.sizes[0])
  shape = drawn.pieces.get(outline.name) else return
  edges = list[list.size - 1].edges()
  for tick in drawn.ticks_on(list[list.size - 1]) {
    at = edges.find(drawn.notches[tick.notch].first.edge) else panic("it's on the piece")
    expect_mark(tick.line, outline.sides[at], outline, shape)
    expect outside_by(shape.cutting, tick.line.end) < 0.015
  }
}
