// Where notches go, and how their marks run. Examples come first, and then random notches on random
// pieces, which are measured with a tape along their true curves.
import random
import ./curves { random_sides, steps_for }
import ./desks { Desk, end, erase, exported, left, on, point_keys, rows, shows, svg, two_panels }
import ./draft { Draft }
import ./drawing { Drawing }
import ./formula { parse }
import ./geometry { point }
import ./helpers { draft_of, in_one_size, notch, notches_near_ends, older_skirt }
import ./outlines { MeantSide, Outline, random_outline }
import ./pattern { Pattern }
import ./pieces { Shape }
import ./polygons { Segment }
import ./rulers { is_near, outside_by, written }
import ./sample
import ./steps { Direction, Seam, Step }
import ./tables { exported_cut }

fn band_keys() -> Text { point_keys("0,-15 36,-15 36,-10 0,-10") + "IJKLpBand\r" }

test "a selected notch tells its two edges and distances" {
  var desk = two_panels()
  expect shows(
    desk.press("bwaist / 4\r"),
    "notch 1 on Seam 1 at waist / 4 → BC at 16.00 meets HE at 16.00",
  )
  expect shows(desk.press(left + left), "BC at 23.00 meets HE at 23.00")
  expect shows(desk.press("\r\t0.5\r"), "easing in 0.5 → BC at 23.00 meets HE at 22.50")
}

test "a notch needs a seam, and keeps it and its direction" {
  var desk = two_panels()
  _ = desk.press("b10\r")
  before = copy desk.state.pattern.draft
  expect shows(on(edit desk, "Front", "b"), "For b, select a seam")
  expect shows(on(edit desk, "Seam 1", "k"), "Seam 1 is used by notch 1.")
  expect shows(desk.press("\r\t\t\t\t{erase}\t{erase}\r"), "Seam 1 needs a direction")
  expect desk.state.pattern.draft == before
}

test "a notch that falls off either side is named, however far off it is" {
  var desk = two_panels()
  vast = "9".repeat(30)
  (typed, side) =
    each(("41", "first"), ("-{vast}", "first"), ("2\t3", "second"), ("2\t{vast}", "second"))
  _ = desk.press("b{typed}\r")
  expect desk.problems()[0]
    == "notch 1 is impossible in size 8: it falls off its seam's {side} side."
}

fn expect_notch_at_28(desk: Desk) {
  drawn = desk.state.pattern.drawings[0]
  PlacedNotch { first, second } = drawn.notches["notch 1"]
  expect first.edge == "JN" and is_near(first.place - drawn.points["J"], point(-6.07, -0.09), 0.02)
  expect second.edge == "RS" and is_near(second.place - drawn.points["R"], point(27.12, 0.0), 0.02)
  expect desk.problems().is_empty()
}

test "a notch on the sample's waist is measured past both darts" {
  var desk = Desk(sample.skirt())
  _ = on(edit desk, "Waist", "b28\r")
  expect_notch_at_28(desk)
}

test "an older seam takes no notch until it's given a direction" {
  var desk = Desk(older_skirt())
  expect shows(
    desk.press(end + "b"),
    "Waist needs a direction to have a notch. Select it, press Enter",
  )
  expect desk.state.form is none and desk.state.pattern.draft == older_skirt()
  _ = desk.press("\r\t\t\t\tA N\tR\rb28\r")
  expect_notch_at_28(desk)
}

test "a notch that's impossible in one size holds back its seam's pieces in all of them" {
  var desk = two_panels()
  _ = desk.press("bwaist / 2\r" + band_keys())
  expect desk.problems()
    == ["notch 1 is impossible in size 20: it falls off its seam's first side."]
  for size in 0..5 { expect exported(desk, size) == "Band" }
  expect shows(desk.press("\t\t"), "Back can't be exported until notch 1 is fixed.")

  _ = desk.press("\t\t")
  _ = on(edit desk, "notch 1", "\r{erase}10\r")
  expect exported(desk, 0) == "Front Back Band"
  _ = desk.press("FGa-1\r")
  expect exported(desk, 0) == "Front Band"
}

test "a piece that a notch holds back is still checked" {
  var desk = two_panels()
  _ = desk.press("b41\rFGa-1\r")
  expect desk.problems().has("Back is impossible in size 8: the allowance on FG is negative.")
}

// Each mark on the drawing, as in "20,16 21.5,16".
fn marks(desk: Desk, piece: Str, size: Size = 0) -> List<Text> {
  source = desk.state.pattern
  step = source.draft.steps.first_where(each => each.name == piece) else panic("it has that piece")
  source.drawings[size].marks_on(step).map(mark => written([mark.line.start, mark.line.end]))
}

test "a notch is marked across the allowance of both pieces, and exported" {
  var desk = two_panels()
  _ = desk.press("bwaist / 4\r")
  expect marks(desk, "Front") == ["20,16 21.5,16"] and marks(desk, "Back") == ["30,16 28.5,16"]
  expect marks(desk, "Front", 3) + marks(desk, "Back", 3) == ["20,23 21.5,23", "30,23 28.5,23"]
  expect rows(desk, "notch") == [
    "Front,notch,1,21.50,17.50,notch 1",
    "Front,notch,2,23.00,17.50,notch 1",
    "Back,notch,1,1.50,17.50,notch 1",
    "Back,notch,2,0.00,17.50,notch 1",
  ]
  expect svg(desk).contains(`<line class="notch" x1="21.50" y1="17.50" x2="23.00" y2="17.50"`)

  _ = desk.press("\r{erase}-10\r")
  expect marks(desk, "Front") + marks(desk, "Back") == ["20,30 21.5,30", "30,30 28.5,30"]
}

test "a side is measured from the end that was picked first" {
  var desk = two_panels("HE")
  _ = desk.press("bwaist / 4\r")
  expect marks(desk, "Back") == ["30,24 28.5,24"]
}

test "a mark runs inward where there's no allowance" {
  var desk = two_panels()
  _ = desk.press("bwaist / 4\rBCa{each("0", "fold")}\r")
  expect marks(desk, "Front") == ["20,16 19.5,16"]
}

test "a piece keeps its notch when the piece with the mate is held back" {
  var desk = two_panels()
  _ = desk.press("b10\rFGa-1\r")
  expect rows(desk, "notch")
    == ["Front,notch,1,21.50,11.50,notch 1", "Front,notch,2,23.00,11.50,notch 1"]
}

// Back is 4 shorter than Front.
fn eased_panels(seam_ease: Str) -> Desk {
  var desk = two_panels()
  for corner in ["G", "H"] { _ = on(edit desk, corner, "\r\t{erase}36\r") }
  _ = on(edit desk, "Seam 1", "\r\t{seam_ease}\r")
  desk
}

test "a seam's ease is shared out evenly, unless the notch says how much comes before it" {
  var desk = eased_panels("4")
  (typed, front, back) =
    each(("10", 10, 9), ("10\t0", 10, 10), ("10\t3", 10, 7), ("-10\t0", 30, 26))
  _ = desk.press("b{typed}\r")
  expect marks(desk, "Front") == ["20,{front} 21.5,{front}"]
  expect marks(desk, "Back") == ["30,{back} 28.5,{back}"]
  expect shows(desk.press("\r{erase}38\t{erase}0\r"), "notch 1 is impossible in size 8")
}

test "a seam that doesn't match is still notched and exported" {
  var desk = eased_panels("0")
  expect shows(desk.press("b10\r"), "Seam 1 doesn't match in size 8")
  expect marks(desk, "Back") == ["30,9 28.5,9"] and exported(desk, 0) == "Front Back"
}

test "marks go past a dart that's added later, and on to the next piece" {
  var desk = two_panels()
  (picks, across) = each(("ABEF", 39), ("ABFE", 41))
  _ = desk.press(band_keys() + "{picks}sLKs\r")
  for distance in [8, 10, 16, 25] { _ = on(edit desk, "Seam 2", "b{distance}\r") }
  _ = desk.press(point_keys("10,12") + "ABMd4\r")
  expect marks(desk, "Front") == ["8,0 8,-1.5", "14,0 14,-1.5", "20,0 20,-1.5"]
  expect marks(desk, "Back") == ["{across},0 {across},-1.5"]
  expect marks(desk, "Band") == [8, 10, 16, 25].map(x => "{x},-10 {x},-8.5")
}

test "a mark is on every piece that has its edge, with that piece's allowance" {
  var desk = two_panels()
  _ = desk.press("b10\rBEHCpGusset\t\t2\t\t3\r")
  expect marks(desk, "Gusset") == ["20,10 17,10", "30,10 32,10"]
  expect marks(desk, "Front") == ["20,10 21.5,10"]
}

// AB rises 12 in 5 from the bottom of a V, which is beside a fold or a second edge.
test "a mark stops at a fold or other stitching, and runs inward if it's stopped at once" {
  var desk = Desk(Draft.blank())
  _ = desk.press(point_keys("0,12 5,0 20,0 20,40 0,40 -9,40 -9,0 0,0"))
  _ = desk.press(each("ABCDEpBack\rEAafold\r", "ABCDFGHpBack\r") + "ABsCDs\r")
  for distance in ["0", "1.3", "6.5"] { _ = on(edit desk, "Seam 1", "b{distance}\t0\r") }
  on_the_v = marks(desk, "Back").filter(mark => not mark.starts_with("20,"))
  expect on_the_v == ["0,12 0.46,12.19", "0.5,10.8 0,10.59", "2.5,6 1.12,5.42"]
}

test "a mark runs along a fold that its edge meets squarely, even if that's a curve" {
  var desk = Desk(Draft.blank())
  _ = desk.press(point_keys("0,6 6,0 20,0 20,40 0,40 3,6 6,4") + "ABCDEpBack\rEAafold\r")
  _ = desk.press(each("AFBc", "AFGBc") + each("ABsCDs\rb0\r", "BAsCDs\rbAB\r"))
  expect marks(desk, "Back")[0] == "0,6 0,4.5"
}

test "a mark that runs inward stays on its piece, at or near a sharp corner" {
  var desk = Desk(Draft.blank())
  _ = desk.press(
    point_keys("0,0 10,20 0,40") + "ABCpFront\t0\t1\t{each("fold", "0", "1")}\rABsABs\r"
  )
  (distance, mark) = each(
    ("0", "0,0 0.11,0.49"),
    ("0.03", "0.01,0.03 0.13,0.51"),
    ("0.05", "0.02,0.04 0,0.06"),
    ("0.4", "0.18,0.36 0,0.45"),
    ("5", "2.24,4.47 1.79,4.7"),
  )
  _ = desk.press("b{distance}\r")
  expect marks(desk, "Front") == [mark, mark]
}

test "an inward mark may run along the outline, from a square corner" {
  var desk = two_panels()
  _ = desk.press("b0\rBCa0\r")
  expect marks(desk, "Front") == ["20,0 19.5,0"]
}

test "an inward mark stops at the end of a short edge that it runs almost along" {
  var desk = Desk(Draft.blank())
  _ = desk.press(point_keys("0,0 0.4,0.003 0.4,40 0,40") + "ABCDpStay\t0\t0\t0\t0\rADsBCs\rb0\r")
  expect marks(desk, "Stay")[0] == "0,0 0.4,0"
}

// One side of the outline, as it was picked for a seam.
data Picked { side: MeantSide, edge: Text, start: Text }

fn Picked.is_forward(self) -> Bool { @start == @side.corner }

// Returns every side, in any order and each from either end.
fn picked_anyhow(outline: Outline, list: [Step], edit rng: random.Rng) -> List<Picked> {
  (sides, edges) = (outline.sides, list.filter(step => step.kind() == :edge))
  var picked = List.filled_by(sides.size, i => {
    Picked {
      side: sides[i],
      edge: edges[i].name,
      start: sides[(i + rng.below(2)) % sides.size].corner,
    }
  })

  rng.shuffle(edit picked)
  picked
}

fn seam_of(first: [Picked], second: [Picked]) -> Step {
  direction = Direction {
    first: first.map(each => each.start),
    second: second.map(each => each.start),
  }

  (one, other) = (first.map(each => each.edge), second.map(each => each.edge))
  Step {
    name: "Seam",
    action: :seam(Seam { first: one, second: other, ease: parse("0"), direction }),
  }
}

fn closed_length(sewn: [Picked]) -> F64 {
  var total = 0.0
  for each in sewn {
    total += each.side.length_between(0.0, 1.0)
    for dart in each.side.darts { total -= dart.intake }
  }

  total
}

// How much stitching comes before the spot, which has to be on its curve and in no dart's mouth.
fn taped(sewn: [Picked], spot: Spot, drawn: Drawing) -> F64 {
  at = sewn.find_where(each => each.edge == spot.edge) else panic("it's on its own side")
  (side, is_forward) = (sewn[at].side, sewn[at].is_forward())
  fraction = side.fraction_of(spot.place)
  expect (side.place(fraction) - spot.place).length() < 0.003

  var total =
    closed_length(sewn[..at]) + side.length_between(if is_forward { 0.0 } else { 1.0 }, fraction)
  for dart in drawn.darts_on(spot.edge) {
    [one, _, other] = dart.legs(drawn.edges[spot.edge])
        .map(place => side.fraction_of(place) < fraction)
      else panic("a dart has two legs")
    expect one == other
    if one == is_forward { total -= dart.intake() }
  }

  total
}

// How far the place is from the nearest fold or stitching.
fn clearance(shape: Shape, place: Point) -> F64 {
  var nearest = outside_by(shape.stitching.map(vertex => vertex.place), place).abs()
  for fold in shape.folds { nearest = min(nearest, -fold.left_by(place)) }
  nearest
}

// Points that lie close together on its true curves.
fn Outline.ring(self) -> List<Point> {
  @sides.flat_map(side => List.filled_by(200, i => side.place(F64(i) / 200.0)))
}

// The way into the piece that halves the corner that's nearest to the place.
fn Outline.halving(self, place: Point) -> Point {
  at = @sides.find_min_by(side => (side.start - place).length()) else panic("it has sides")
  normals = @sides[(at - 1).floor_mod(@sides.size)].normal(1.0) + @sides[at].normal(0.0)
  (corner, way) = (@sides[at].start, normals.normalize_or_zero())
  if outside_by(@ring(), corner + way) < outside_by(@ring(), corner - way) { way } else { -way }
}

// It stays on the piece, and is 0.5 long unless it gets to the outline first. It's square to its
// edge, unless that would leave the piece at once.
fn expect_inward_mark(line: Segment, inward: Point, outline: Outline) {
  ring = outline.ring()
  (span, length) = (line.end - line.start, (line.end - line.start).length())
  expect [0.5, 1.0].all(share => outside_by(ring, line.start + span * share) < 0.01)
  expect length.is_near(0.5, 0.001) or (length < 0.5 and outside_by(ring, line.end) > -0.003)
  if length < 0.0199 or (span - inward * length).length() > 0.001 {
    expect outside_by(ring, line.start + inward * 0.02) > -0.003

    // In a sliver, it may halve the corner of the chords that the curves are drawn with.
    way = outline.halving(line.start)
    slack = if outside_by(ring, line.start + way * 0.5) > -0.03 { 0.03 } else { 0.001 }
    expect (span - way * length).length() < slack
  }
}

fn expect_mark(line: Segment, side: MeantSide, outline: Outline, shape: Shape) {
  outward = side.normal(side.fraction_of(line.start)) * outline.outward()
  (reach, width) = ((line.end - line.start).dot(outward), side.allowance else 0.0)
  stitching = shape.stitching.map(vertex => vertex.place)
  if reach <= 0.0 or width == 0.0 {
    expect_inward_mark(line, -outward, outline)
    blocked = line.start + outward * 0.02
    expect width == 0.0
      or clearance(shape, blocked) < 0.0199
      or polygons.encloses(stitching, blocked)
  } else {
    is_stopped = clearance(shape, line.end).abs() <= 0.002
    expect (line.end - line.start).cross(outward).abs() < if is_stopped { 0.021 } else { 0.001 }
    expect reach.is_near(width, 0.001) or (is_stopped and reach < width)
    expect shape.folds.all(fold => fold.left_by(line.end) < 0.001)

    // It may run along other stitching.
    late = line.start.mix(line.end, 0.9)
    expect not polygons.encloses(stitching, late) or clearance(shape, late) < 0.004
  }
}

fn check_random_notch(edit rng: random.Rng) {
  outline = random_outline(edit rng, "A")
  list = outline.to_steps(edit rng)
  picked = picked_anyhow(outline, list, edit rng)
  split = rng.between(1, picked.size - 1)
  (first, second) = (picked[..split], picked[split..])
  (first_length, second_length) = (closed_length(first), closed_length(second))

  (distance, is_from_end) = (0.01 + 1.1 * first_length * rng.float(), rng.chance(0.5))
  ease: F64? = if rng.chance(0.5) { 6.0 * rng.float() - 3.0 } else { none }
  typed = (if is_from_end { -distance } else { distance }).to_fixed(9)
  marking = [seam_of(first, second), notch("mark", "Seam", typed, ease.map(cm => cm.to_fixed(9)))]
  source = draft_of(list + marking)
  drawn = drawing.draw(source, source.chart.sizes[0])
  if not drawn.seams.has("Seam") {
    expect drawn.faults["mark"] == drawn.faults["Seam"]
    return
  }

  mate = if ease is some(cm) { distance - cm } else { distance / first_length * second_length }
  spare = min(first_length - distance, min(mate, second_length - mate))
  placed = drawn.notches.get("mark") else {
    expect spare < 0.03
    return
  }

  (one, other) = (taped(first, placed.first, drawn), taped(second, placed.second, drawn))
  expect distance.is_near(if is_from_end { first_length - one } else { one }, 0.03)
  expect mate.is_near(if is_from_end { second_length - other } else { other }, 0.03)

  unmarked = drawing.draw(draft_of(list), source.chart.sizes[0])
  expect drawn.pieces == unmarked.pieces
  shape = drawn.pieces.get(outline.name) else return
  on_piece = drawn.marks_on(list[list.size - 1])
  expect on_piece.map(mark => mark.line.start) == [placed.first.place, placed.second.place]
  for i, spot in [placed.first, placed.second] {
    own = picked.first_where(each => each.edge == spot.edge) else panic("it's on the piece")
    expect_mark(on_piece[i].line, own.side, outline, shape)
  }
}

test "any notch meets its mate when the seam is sewn, and is marked square to it" (seed: u64) {
  var rng = random.new(seed)
  for _ in 0..5 { check_random_notch(edit rng) }
}

test "a mark at or near any corner is on its piece" (seed: u64) { check_marks_near_corners(seed) }

test "a mark is on its piece in a sliver whose true curves cross at its tip" {
  check_marks_near_corners(11293)
}

fn check_marks_near_corners(seed: u64) {
  var rng = random.new(seed), outline = random_outline(edit rng, "A")
  for edit side in outline.sides {
    // A curve that's within 0.02 mm of straight is drawn as a line.
    if side.bow.abs() <= 0.002 { side.bow = 0.0 }
    if side.allowance is not none and rng.chance(0.5) { side.allowance = 0.0 }
  }

  list = outline.to_steps(edit rng)
  source = draft_of(list + notches_near_ends(list, edit rng))
  drawn = drawing.draw(source, source.chart.sizes[0])
  shape = drawn.pieces.get(outline.name) else return
  edges = list[list.size - 1].edges()
  for mark in drawn.marks_on(list[list.size - 1]) {
    at = edges.find(drawn.notches[mark.notch].first.edge) else panic("it's on the piece")
    expect_mark(mark.line, outline.sides[at], outline, shape)
    expect outside_by(shape.cutting, mark.line.end) < 0.015
  }
}

// Checks that a random piece's marks are on the cloth, and returns how long they are.
fn check_random_marks(seed: u64) -> List<F64> {
  var rng = random.new(seed)
  list = steps_for(random_sides(edit rng), edit rng)
  source = Pattern(in_one_size(list + notches_near_ends(list, edit rng)))
  cut = exported_cut(source) else return []
  lines = source.drawings[0].marks_on(list[list.size - 1]).map(mark => mark.line)
  for line in lines {
    for share in [0.0, 0.25, 0.5, 0.75, 1.0] {
      expect outside_by(cut, line.start.mix(line.end, share)) < 0.03
    }
  }

  lines.map(line => (line.end - line.start).length())
}

test "every mark near the end of an edge is on the cloth" (seed: u64) {
  _ = check_random_marks(seed)
}

test "a mark still has a length at a point that's so fine that the true curves cross" {
  lengths = check_random_marks(2)
  expect not lengths.is_empty() and lengths.all(length => length >= 0.02)
}
