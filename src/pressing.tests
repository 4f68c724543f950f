// A pressed dart is caught in the seam, or else it's listed. Examples come first, and then random
// darts, which are checked against a plain model that follows the true curves.
import random
import server/scenarios
import ./darts
import ./desks { Desk, every_size, piece_keys, point_keys }
import ./draft { Draft }
import ./geometry { distance }
import ./helpers { at, dart, draft_of, in_one_size, line, piece }
import ./outlines {
  MeantDart, MeantSide, Outline, opened_out, placed_anyhow, random_outline, sides_through,
}
import ./panels { borders_of }
import ./pattern { Pattern }
import ./pieces { Shape, shape }
import ./rulers { outside_by, turned, written }
import ./tables { exported_cut }
import ./terminals {
  check, no_problem, on_machine, press, problems_by_size, start, table_in, words_on,
}
import ./wording

// The tips take the letters after the corners'.
fn front(corners: Str, tips: Str, keys: Str) -> Desk {
  var desk = Desk(Draft.blank())
  _ = desk.press(piece_keys("Front", corners) + point_keys(tips) + keys)
  desk
}

// It's without the first point, which ends it too.
fn cut_of(desk: Desk) -> Text {
  written((exported_cut(desk.state.pattern.value) else panic("Front is exported"))[1..])
}

fn expect_listed(desk: Desk, names: [Str]) {
  expect desk.problems() == every_size.flat_map(size => {
    names.map(name => "{name} in Front won't reach the seam in size {size} when it's pressed.")
  })
}

test "a dart whose peak is cut off by the fold in a V-neck is listed" {
  desk = front("3,0 20,0 20,40 0,40 0,15", "9,14", "DEafold\rEAFd4\r")
  expect cut_of(desk) == "1.77,-1.5 21.5,-1.5 21.5,41.5 0,41.5 0,7.35"
  expect_listed(desk, ["dart 1"])
}

test "a dart on an edge that lies along a fold is listed" {
  desk = front("0,0 15,0 15,40 0,40 0,10", "8,5", "DEafold\rEAa0\rEAFd3\r")
  expect cut_of(desk) == "0,-1.5 16.5,-1.5 16.5,41.5 0,41.5 0,3.5"
  expect_listed(desk, ["dart 1"])
}

test "a dart whose peak is cut off by the other side of a slit is listed" {
  desk = front("0.5,0 20,0 20,40 -20,40 -20,0 -0.5,0 0,15", "9,10", "GAHd4\r")
  expect cut_of(desk) == "21.5,-1.5 21.5,41.5 -21.5,41.5 -21.5,-1.5"
  expect_listed(desk, ["dart 1"])
}

test "two darts that need the same cloth in a slit are listed, though either alone has enough" {
  corners = "1.5,0 20,0 20,40 -20,40 -20,0 -1.5,0 0,15"
  expect_listed(front(corners, "9,8", "GAHd4.5\r"), [])
  expect_listed(front(corners, "9,8 -9,8", "GAHd4.5\rFGId4.5\r"), ["dart 2", "dart 1"])
}

test "a dart that has room in a V-neck isn't listed" {
  expect_listed(front("8,0 20,0 20,40 0,40 0,15", "14,10", "DEafold\rEAFd2\r"), [])
}

fn crowded(tips: Str, keys: Str, allowance: Str = "0.5") -> Desk {
  front("0,0 30,0 30,40 0,40", tips, "ABa{allowance}\r{keys}")
}

test "two darts that are pressed past each other are listed" {
  desk = crowded("12,10 16.5,10", "ABEd4\rABFd4\r")

  // The table is measured from the peaks, so the hem is 42.875 down, and that's rounded up.
  expect cut_of(desk)
    == "9.9,-0.5 12,-1.38 14.1,-0.5 14.4,-0.5 16.5,-1.38 18.6,-0.5 "
      + "31.5,-0.5 31.5,41.51 -1.5,41.51 -1.5,-0.5"
  expect_listed(desk, ["dart 1", "dart 2"])
}

test "short darts on one edge are listed from the end that it was drawn from" {
  (join, names) = each(("BAl", ["dart 2", "dart 1"]), ("ABl", ["dart 1", "dart 2"]))
  var desk = Desk(Draft.blank())
  _ = desk.press(point_keys("0,0 30,0 30,40 0,40 12,10 16.5,10") + join)
  _ = desk.press(each("ABCDpFront\t0.5\r", "BADCpFront\t0.5\r") + "ABEd4\rABFd4\r")
  expect_listed(desk, names)
}

test "a dart that's pressed past its own mirror image is listed" {
  expect_listed(crowded("2.25,10", "DAafold\rABEd4\r"), ["dart 1"])
}

test "two darts with room between them aren't listed" {
  expect_listed(crowded("12,10 19,10", "ABEd4\rABFd4\r"), [])
}

test "darts that reach the stitching with part of their allowance aren't listed" {
  expect_listed(crowded("12,10 16.5,10", "ABEd4\rABFd4\r", allowance: "1"), [])
}

test "a bust dart in an armhole is caught in the seam when it's pressed down" with scenarios {
  on_machine(() => {
    corners = "n\t7.5\rAn7\t-7.5\rAn19\t-3\rAn25\t14\rAn23\t35\rAn\t35\r"
    armhole = "An9.5\t18\rAn14\t14\rCHDc"
    press(start("top.json"), corners + armhole + "ABCDEFpFront\t\t\t1\rCDGd4\re", "Exported Front")

    // The seam is sewn through this place on the dart's fold. It's from the armhole's true curve,
    // mirrored in the lower leg.
    expect outside_by(table_in("patterns/top-8.csv").line("cut"), point(21.22, 9.63)) < -0.97
  })
}

fn short_warning(size: Str) -> Text {
  "dart 1 in Panel won't reach the seam in size {size} when it's pressed."
}

test "a dart whose peak is held down is named with its size, and is still exported" with scenarios {
  on_machine(() => {
    program = start("c.json")
    program.type_text(piece_keys("Panel", "0,0 40,0 40,30 0,30") + "n20\twaist/16\rABEd6\r")
    expect problems_by_size(program) == ["8", "12", "Ada"].map(size => short_warning(size))

    press(program, "e", "Exported Panel")
    expect words_on(program).contains(".svg. {short_warning("8")} A-Z")
    expect written(table_in("patterns/c-8.csv").line("cut")).contains(" 20,-9.35 ")
    press(program, "\x1b[C\x1b[Ce", "Exported Panel to patterns/c-16.csv")
    expect not words_on(program).contains("reach")

    press(program, "\r\x153\r", "takes up 3.00")
    check(program, no_problem)
  })
}

test "a dart that's pressed past a corner reaches the wider allowance there" {
  var borders = borders_of([(0, 0), (12, 7), (29, 0)])
  borders[0].edge.darts = [darts.place("dart", borders[0].edge.path, point(13.25, 1.75), 2.5, [])]
  borders[1].allowance = 3.5
  expect polygons.encloses(shape(borders).cutting, point(9.98, 7.82))
}

test "a very blunt dart falls short, even under an allowance that gives it no peak" {
  var borders = borders_of([(0, 0), (4, 0), (5, 1), (0, 1)])
  borders[0].edge.darts = [darts.place("dart", borders[0].edge.path, point(2.0, 0.05), 2.0, [])]
  borders[0].allowance = 4.0
  expect shape(borders).short_darts == ["dart"]
}

test "a short dart is named in each piece that has it, but not where that's impossible" {
  // Both pieces are turned over in size 8, and Facing is held up in size 12.
  corners = [
    at("A", "0", "0"),
    at("B", "40", "0"),
    at("C", "20", "30 * max(-1, min(1, waist - 65))"),
    at("D", "30", "20 * max(-1, min(1, waist - 65)) + 0 * (1 / (waist - 72))"),
    at("E", "20", "3 * max(-1, min(1, waist - 65))"),
  ]
  edges = "AB BC CA BD DA".words().map(line)
  made = [dart("tuck", "AB", "E", "6"), piece("Panel", "AB BC CA"), piece("Facing", "AB BD DA")]
  listed = Pattern(draft_of(corners[..] + edges + made)).short_darts()
  expect listed.all(each => each.dart == "tuck")
  expect listed.filter(each => each.piece == "Panel").map(each => each.size)
    == ["12", "16", "20", "Ada"]
  expect listed.filter(each => each.piece == "Facing").map(each => each.size) == ["16", "20", "Ada"]
}

fn is_on_cloth(shape: Shape, place: Point, slack: F64) -> Bool {
  outside_by(shape.cutting, place) <= slack or shape.folds.any(fold => fold.left_by(place) > 0.0)
}

fn mirror_image(place: Point, on_line: Point, heading: Point) -> Point {
  over = place - on_line
  on_line + heading * (2.0 * over.dot(heading)) - over
}

// A curve is drawn in straight parts, which shifts the end of a wide allowance by up to this much
// along its edge.
const end_shift = 0.1

fn is_short_of_fold(place: Point, middle: Point, inward: Point) -> Bool {
  (place - middle).dot(inward) < -end_shift
}

// A place on a piece's true outline, the way across its allowance, and how closely that's drawn.
data Sample { place: Point, across: Point, slack: F64 }

// Starts at `from` on the side at `at`, and goes forward or backward round every other side.
fn walk_round(outline: Outline, at: Size, from: Point, is_forward: Bool) -> List<Sample> {
  var samples = List<Sample>()
  (count, outward) = (outline.sides.size, outline.outward())
  (near, far) = if is_forward { (0.0, 1.0) } else { (1.0, 0.0) }
  for passed in 0..count {
    side = outline.sides[(if is_forward { at + passed } else { at - passed }).floor_mod(count)]
    first = if passed == 0 { side.fraction_of(from) } else { near }
    slack = if passed > 0 and side.bow != 0.0 { end_shift } else { 0.01 }
    for i in 0..=100 {
      fraction = first + (far - first) * F64(i) / 100.0
      across = side.normal(fraction) * (outward * (side.allowance else 0.0))
      samples.push(Sample { place: side.place(fraction), across, slack })
    }
  }

  samples
}

// Its ends, in the outline's order, or the other way round if `way` is -1.
fn mouth(shape: Shape, dart: MeantDart, way: F64 = 1.0) -> (Point, Point) {
  [first, second] = shape.stitching
      .filter(vertex => vertex.label == dart.name)
      .map(vertex => vertex.place)
    else panic("a mouth has two ends")
  if way > 0.0 { (first, second) } else { (second, first) }
}

fn angle_between(from: Point, to: Point) -> F64 { from.cross(to).atan2(from.dot(to)) }

// Moves the cloth that's beyond a dart as the dart is closed, or beyond a fold as it's opened out.
type Move = turn(about: Point, angle: F64) | mirror(on_line: Point, heading: Point)

fn moved(place: Point, moves: [Move]) -> Point {
  var now = place
  for move in reverse moves {
    now = match move {
      :turn(about, angle) => about + turned(now - about, angle)
      :mirror(on_line, heading) => mirror_image(now, on_line, heading)
    }
  }

  now
}

// Follows the true stitching from one end of a dart's mouth, 0.2 mm at a time, until `goes_on` says
// to stop. The other darts are closed, and the piece is opened out at its folds.
fn follow_seam(
  outline: Outline,
  shape: Shape,
  first_side: Size,
  from: Point,
  is_forward: Bool,
  goes_on: fn(Point) -> Bool,
) {
  var at = first_side, fraction = outline.sides[at].fraction_of(from), moves = List<Move>()
  var way = if is_forward { 1.0 } else { -1.0 }, corners_passed = 0

  // Very blunt darts can bend the whole seam over one of them, so it might never stop.
  while corners_passed < 2 * outline.sides.size {
    side = outline.sides[at]
    next = (fraction + way * 0.02 / side.chord().length()).clamp(0.0, 1.0)
    met = side.darts.first_where(dart => {
      near = side.fraction_of(mouth(shape, dart, way).0)
      (near - fraction) * way >= 0.0 and (next - near) * way >= 0.0
    })

    if met is some(dart) {
      (near, far) = mouth(shape, dart, way)
      if not goes_on(moved(near, moves)) { return }
      moves.push(:turn(dart.tip, angle_between(far - dart.tip, near - dart.tip)))
      fraction = side.fraction_of(far)
      continue
    }

    if not goes_on(moved(side.place(next), moves)) { return }
    fraction = next
    if 0.0 < next < 1.0 { continue }

    corners_passed += 1
    onward = (if way > 0.0 { at + 1 } else { at - 1 }).floor_mod(outline.sides.size)
    beyond = outline.sides[onward]
    if beyond.allowance is none {
      moves.push(:mirror(beyond.start, beyond.chord().normalize_or_zero()))
      way = -way
    } else {
      (at, fraction) = (onward, 1.0 - next)
    }
  }
}

// Returns where both layers of a dart need cloth, to reach the stitching when it's pressed either
// way. A place on the seam is over the dart if it's no farther round the tip than the dart's fold.
fn needed_cloth(outline: Outline, shape: Shape, at: Size, dart: MeantDart) -> List<Point> {
  (first, second) = mouth(shape, dart)
  var needed = List<Point>()
  for (end, other, is_forward) in [(first, second, false), (second, first, true)] {
    (leg, other_leg) = (end - dart.tip, other - dart.tip)
    half = angle_between(other_leg, leg) / 2.0
    var last = (0.0, 1.0)
    follow_seam(outline, shape, at, end, is_forward, place => {
      (round, out) = (angle_between(leg, place - dart.tip) / half, distance(dart.tip, place))
      (share, stop) = (round.clamp(0.0, 1.0), out / leg.length())
      reach = if share == round {
        stop
      } else {
        last.1 + (stop - last.1) * (share - last.0) / (round - last.0)
      }

      needed.push(dart.tip + turned(leg, -half * share) * reach)
      needed.push(dart.tip + turned(other_leg, half * share) * reach)
      last = (round, stop)
      share == round
    })
  }

  needed
}

// How far the worst of these places is outside the cutting line, or inside the stitching.
fn shortfall(shape: Shape, needed: [Point]) -> F64 {
  stitching = shape.stitching.map(vertex => vertex.place)
  var worst = 0.0
  for place in needed {
    worst = max(worst, max(outside_by(shape.cutting, place), -outside_by(stitching, place)))
  }

  worst
}

// Whether the dart and the highest peak that it could have take in one of these places.
fn may_take(shape: Shape, dart: MeantDart, needed: [Point]) -> Bool {
  (first, second) = mouth(shape, dart)
  middle = first.mix(second, 0.5)
  peak = middle + (middle - dart.tip).normalize_or_zero() * distance(first, second)
  needed.any(place => polygons.encloses([first, dart.tip, second, peak], place))
}

// Pressed toward one end of its mouth, a dart lies under the outline beyond it as far as its fold.
// If it can't reach the stitching there, the tailor has to be told. Otherwise they're only told of
// one that may need another's cloth, or whose peak is as high as its mouth is wide, or whose legs
// are more than a right angle apart. Any but those last two has a peak for the whole allowance.
fn expect_caught(outline: Outline, shape: Shape, at: Size, dart: MeantDart, problems: [Text]) {
  (first, second) = mouth(shape, dart)
  middle = first.mix(second, 0.5)
  out = (middle - dart.tip).normalize_or_zero()
  mitre = F64.sqrt(5.0) * (outline.sides[at].allowance else 0.0)
  warning = "{dart.name} in {outline.name} won't reach the seam in size 8"
  needed = needed_cloth(outline, shape, at, dart)
  if problems.any(problem => problem.starts_with(warning)) {
    is_very_blunt = distance(middle, dart.tip) < distance(middle, first)
    if is_very_blunt or is_on_cloth(shape, middle + out * (distance(first, second) + mitre), 0.01) {
      return
    }

    others = outline.sides.flat_map(side => side.darts).filter(other => other.name != dart.name)
    expect shortfall(shape, needed) > 0.0005 or others.any(other => may_take(shape, other, needed))
  } else {
    expect shortfall(shape, needed) < 0.01
  }

  for (end, is_forward) in [(first, false), (second, true)] {
    (leg, inward) = ((end - dart.tip).normalize_or_zero(), (middle - end).normalize_or_zero())
    for sample in walk_round(outline, at, end, is_forward) {
      Sample { place, across, slack } = sample
      for share in [0.0, 0.5, 1.0] {
        over = place + across * share
        under = mirror_image(over, end, leg)
        is_in_dart = is_short_of_fold(under, middle, inward)
          and leg.cross(under - end) * leg.cross(inward) >= 0.0
        if is_in_dart and is_on_cloth(shape, over, 0.003) {
          expect is_on_cloth(shape, under, slack)
        }
      }

      if not is_short_of_fold(mirror_image(place + across, end, leg), middle, inward) { break }
    }
  }
}

fn expect_darts_caught(outline: Outline, edit rng: random.Rng) {
  source = Pattern(in_one_size(outline.to_steps(edit rng)))
  shape = source.drawings[0].pieces.get(outline.name) else return
  for at, side in outline.sides {
    for dart in side.darts {
      expect_caught(outline, shape, at, dart, wording.problems(source))
    }
  }
}

test "a pressed dart is caught in the seam or named, round any curve or corner" (seed: u64) {
  var rng = random.new(seed)
  for _ in 0..10 { expect_darts_caught(random_outline(edit rng, "A"), edit rng) }
}

test "a short, wide dart is caught in the seam or named" (seed: u64) {
  expect_wide_darts_caught(seed)
}

test "a dart that lies under the whole of the seam is caught in it or named" {
  expect_wide_darts_caught(9201)
}

fn expect_wide_darts_caught(seed: u64) {
  var rng = random.new(seed)
  for _ in 0..10 {
    var outline = random_outline(edit rng, "A")
    for edit side in outline.sides {
      side.darts = side.darts.map(dart => {
        foot = side.place(side.fraction_of(dart.tip))
        tip = foot.mix(dart.tip, 0.005 + rng.float().powi(2))
        MeantDart { ..dart, tip, intake: 2.0 * dart.intake }
      })
    }

    expect_darts_caught(outline, edit rng)
  }
}

// Half a front, whose first side is half of a V-neck and whose last is a fold.
fn random_neckline(edit rng: random.Rng) -> List<MeantSide> {
  neck = point(0.1 + 8.0 * rng.float().powi(2), 0.0)
  var sides =
    sides_through([point(0.0, 18.0), neck, point(20.0, 0.0), point(20.0, 40.0), point(0.0, 40.0)])
  if rng.chance(0.3) { sides[0].bow = neck.x * (0.4 * rng.float() - 0.2) }
  sides[0].allowance = F64(rng.below(4)) / 2.0
  sides[4].allowance = none

  tip = sides[0].place(0.15 + 0.7 * rng.float()) - sides[0].left() * (5.0 + 7.0 * rng.float())
  sides[0].darts = [MeantDart { name: "dart", tip, intake: 0.5 + 4.0 * rng.float() }]
  sides
}

test "a dart in a narrow V is caught or named, against a fold, an edge or a dart" (seed: u64) {
  var rng = random.new(seed)
  for _ in 0..5 {
    var sides = random_neckline(edit rng)
    if rng.chance(0.5) {
      sides = opened_out(sides)
      if rng.chance(0.5) { sides[0].darts.clear() }
    }

    expect_darts_caught(placed_anyhow(sides, edit rng), edit rng)
  }
}

// Up to three darts crowd the top of a panel, near a corner or a fold.
test "a dart that's pressed past others, or past its mirror image, is caught or named" (seed: u64) {
  var rng = random.new(seed)
  for _ in 0..5 {
    slope = if rng.chance(0.5) { 0.0 } else { 12.0 * rng.float() - 6.0 }
    var sides =
      sides_through([point(0.0, 0.0), point(20.0, slope), point(20.0, 40.0), point(0.0, 40.0)])
    if rng.chance(0.7) { sides[3].allowance = none }
    edit top = sides[0]
    top.allowance = F64(rng.below(5)) / 4.0
    if rng.chance(0.3) { top.bow = rng.float() - 0.5 }

    var along = 0.0
    for n in 0..rng.between(1, 3) {
      (gap, intake) = (0.05 + 2.0 * rng.float().powi(2), 0.5 + 4.0 * rng.float())
      foot = top.place((along + gap + intake / 2.0) / top.chord().length())
      tip = foot - top.normal(top.fraction_of(foot)) * (5.0 + 7.0 * rng.float())
      top.darts.push(MeantDart { name: "dart {n}", tip, intake })
      along += gap + intake
    }

    expect_darts_caught(placed_anyhow(sides, edit rng), edit rng)
  }
}
