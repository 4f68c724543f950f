import random
import ./geometry { point }
import ./helpers { in_one_size }
import ./outlines {
  MeantDart, MeantSide, Outline, opened_out, placed_anyhow, random_outline, sides_through,
}
import ./pattern { Pattern }
import ./pieces { Shape }
import ./polygons
import ./refusal { Refusal }
import ./rulers { outside_by, turned }

const waist = [point(0.0, 0.0), point(20.0, 0.0)]

test "on a straight edge, the mouth is centred above the tip" {
  dart = place("dart", waist, point(8.0, 10.0), 3.0, [])
  expect dart.start.is_near(6.5, hair) and dart.end.is_near(9.5, hair)
}

test "on a curve, the legs are equally long" (across: u8, bow: i8, width: u8) {
  edge = geometry.bezier([waist[0], point(6.0, F64(bow) / 64.0), waist[1]])
  intake = F64(width) / 64.0
  dart = place("dart", edge, point(7.0 + F64(across) / 50.0, 10.0), intake, [])
  legs = dart.legs(edge)
  expect distance(legs[0], legs[1]).is_near(distance(legs[2], legs[1]), hair)
  expect dart.intake().is_near(intake, hair)
}

test "a dart has to fit on its edge" {
  (across, intake) = each((1.0, 3.0), (19.0, 3.0), (-5.0, 1.0), (10.0, 21.0))
  expect place("dart", waist, point(across, 10.0), intake, []) fails Refusal {
    message: "it runs off the end of its edge",
  }
}

test "a dart needs a length, and can't add cloth" {
  expect place("dart", waist, point(8.0, 0.0), 3.0, []) fails Refusal { .. }
  expect place("dart", waist, point(8.0, 10.0), -0.1, []) fails Refusal { .. }
}

test "darts can't overlap" {
  others = [place("dart 1", waist, point(8.0, 10.0), 3.0, [])]
  _ = place("dart 2", waist, point(11.1, 10.0), 3.0, others)
  expect place("dart 2", waist, point(10.9, 10.0), 3.0, others) fails Refusal {
    message: "it overlaps dart 1",
  }
}

fn is_on_cloth(shape: Shape, place: Point, slack: F64) -> Bool {
  outside_by(shape.cutting, place) <= slack or shape.folds.any(fold => fold.left_by(place) > 0.0)
}

fn mirror_image(place: Point, on_line: Point, heading: Point) -> Point {
  over = place - on_line
  on_line + heading * (2.0 * over.dot(heading)) - over
}

// A curve is drawn in straight parts, which shifts the end of a wide allowance by up to this much
// along its edge.
const end_shift = 0.1

fn is_short_of_fold(place: Point, middle: Point, inward: Point) -> Bool {
  (place - middle).dot(inward) < -end_shift
}

// A place on a piece's true outline, the way across its allowance, and how closely that's drawn.
data Sample { place: Point, across: Point, slack: F64 }

// Starts at `from` on the side at `at`, and goes forward or backward round every other side.
fn walk_round(outline: Outline, at: Size, from: Point, is_forward: Bool) -> List<Sample> {
  var samples = List<Sample>()
  (count, outward) = (outline.sides.size, outline.outward())
  (near, far) = if is_forward { (0.0, 1.0) } else { (1.0, 0.0) }
  for passed in 0..count {
    side = outline.sides[(if is_forward { at + passed } else { at - passed }).floor_mod(count)]
    first = if passed == 0 { side.fraction_of(from) } else { near }
    slack = if passed > 0 and side.bow != 0.0 { end_shift } else { 0.01 }
    for i in 0..=100 {
      fraction = first + (far - first) * F64(i) / 100.0
      across = side.normal(fraction) * (outward * (side.allowance else 0.0))
      samples.push(Sample { place: side.place(fraction), across, slack })
    }
  }

  samples
}

// Its ends, in the outline's order, or the other way round if `way` is -1.
fn mouth(shape: Shape, dart: MeantDart, way: F64 = 1.0) -> (Point, Point) {
  [first, second] = shape.stitching.filter(mark => mark.label == dart.name).map(mark => mark.place)
    else panic("a mouth has two ends")
  if way > 0.0 { (first, second) } else { (second, first) }
}

fn angle_between(from: Point, to: Point) -> F64 { from.cross(to).atan2(from.dot(to)) }

// Moves the cloth that's beyond a dart as the dart is closed, or beyond a fold as it's opened out.
type Move = turn(about: Point, angle: F64) | mirror(on_line: Point, heading: Point)

fn moved(place: Point, moves: [Move]) -> Point {
  var now = place
  for move in reverse moves {
    now = match move {
      :turn(about, angle) => about + turned(now - about, angle)
      :mirror(on_line, heading) => mirror_image(now, on_line, heading)
    }
  }

  now
}

// Follows the true stitching from one end of a dart's mouth, 0.2 mm at a time, until `goes_on` says
// to stop. The other darts are closed, and the piece is opened out at its folds.
fn follow_seam(
  outline: Outline,
  shape: Shape,
  first_side: Size,
  from: Point,
  is_forward: Bool,
  goes_on: fn(Point) -> Bool,
) {
  var at = first_side, fraction = outline.sides[at].fraction_of(from), moves = List<Move>()
  var way = if is_forward { 1.0 } else { -1.0 }, corners_passed = 0

  // Very blunt darts can bend the whole seam over one of them, so it might never stop.
  while corners_passed < 2 * outline.sides.size {
    side = outline.sides[at]
    next = (fraction + way * 0.02 / side.chord().length()).clamp(0.0, 1.0)
    met = side.darts.first_where(dart => {
      near = side.fraction_of(mouth(shape, dart, way).0)
      (near - fraction) * way >= 0.0 and (next - near) * way >= 0.0
    })

    if met is some(dart) {
      (near, far) = mouth(shape, dart, way)
      if not goes_on(moved(near, moves)) { return }
      moves.push(:turn(dart.tip, angle_between(far - dart.tip, near - dart.tip)))
      fraction = side.fraction_of(far)
      continue
    }

    if not goes_on(moved(side.place(next), moves)) { return }
    fraction = next
    if 0.0 < next < 1.0 { continue }

    corners_passed += 1
    onward = (if way > 0.0 { at + 1 } else { at - 1 }).floor_mod(outline.sides.size)
    beyond = outline.sides[onward]
    if beyond.allowance is none {
      moves.push(:mirror(beyond.start, beyond.chord().normalize_or_zero()))
      way = -way
    } else {
      (at, fraction) = (onward, 1.0 - next)
    }
  }
}

// Returns where both layers of a dart need cloth, to reach the stitching when it's pressed either
// way. A place on the seam is over the dart if it's no farther round the tip than the dart's fold.
fn needed_cloth(outline: Outline, shape: Shape, at: Size, dart: MeantDart) -> List<Point> {
  (first, second) = mouth(shape, dart)
  var needed = List<Point>()
  for (end, other, is_forward) in [(first, second, false), (second, first, true)] {
    (leg, other_leg) = (end - dart.tip, other - dart.tip)
    half = angle_between(other_leg, leg) / 2.0
    var last = (0.0, 1.0)
    follow_seam(outline, shape, at, end, is_forward, place => {
      (round, out) = (angle_between(leg, place - dart.tip) / half, distance(dart.tip, place))
      (share, stop) = (round.clamp(0.0, 1.0), out / leg.length())
      reach = if share == round {
        stop
      } else {
        last.1 + (stop - last.1) * (share - last.0) / (round - last.0)
      }

      needed.push(dart.tip + turned(leg, -half * share) * reach)
      needed.push(dart.tip + turned(other_leg, half * share) * reach)
      last = (round, stop)
      share == round
    })
  }

  needed
}

// How far the worst of these places is outside the cutting line, or inside the stitching.
fn shortfall(shape: Shape, needed: [Point]) -> F64 {
  stitching = shape.stitching.map(mark => mark.place)
  var worst = 0.0
  for place in needed {
    worst = max(worst, max(outside_by(shape.cutting, place), -outside_by(stitching, place)))
  }

  worst
}

// Whether the dart and the highest peak that it could have take in one of these places.
fn may_take(shape: Shape, dart: MeantDart, needed: [Point]) -> Bool {
  (first, second) = mouth(shape, dart)
  middle = first.mix(second, 0.5)
  peak = middle + (middle - dart.tip).normalize_or_zero() * distance(first, second)
  needed.any(place => polygons.encloses([first, dart.tip, second, peak], place))
}

// Pressed toward one end of its mouth, a dart lies under the outline beyond it as far as its fold.
// If it can't reach the stitching there, the tailor has to be told. Otherwise they're only told of
// one that may need another's cloth, or whose peak is as high as its mouth is wide, or whose legs
// are more than a right angle apart. Any but those last two has a peak for the whole allowance.
fn expect_caught(outline: Outline, shape: Shape, at: Size, dart: MeantDart, problems: [Text]) {
  (first, second) = mouth(shape, dart)
  middle = first.mix(second, 0.5)
  out = (middle - dart.tip).normalize_or_zero()
  mitre = F64.sqrt(5.0) * (outline.sides[at].allowance else 0.0)
  warning = "{dart.name} in {outline.name} won't reach the seam in size 8"
  needed = needed_cloth(outline, shape, at, dart)
  if problems.any(problem => problem.starts_with(warning)) {
    is_very_blunt = distance(middle, dart.tip) < distance(middle, first)
    if is_very_blunt or is_on_cloth(shape, middle + out * (distance(first, second) + mitre), 0.01) {
      return
    }

    others = outline.sides.flat_map(side => side.darts).filter(other => other.name != dart.name)
    expect shortfall(shape, needed) > 0.0005 or others.any(other => may_take(shape, other, needed))
  } else {
    expect shortfall(shape, needed) < 0.01
  }

  for (end, is_forward) in [(first, false), (second, true)] {
    (leg, inward) = ((end - dart.tip).normalize_or_zero(), (middle - end).normalize_or_zero())
    for sample in walk_round(outline, at, end, is_forward) {
      Sample { place, across, slack } = sample
      for share in [0.0, 0.5, 1.0] {
        over = place + across * share
        under = mirror_image(over, end, leg)
        is_in_dart = is_short_of_fold(under, middle, inward)
          and leg.cross(under - end) * leg.cross(inward) >= 0.0
        if is_in_dart and is_on_cloth(shape, over, 0.003) {
          expect is_on_cloth(shape, under, slack)
        }
      }

      if not is_short_of_fold(mirror_image(place + across, end, leg), middle, inward) { break }
    }
  }
}

fn expect_darts_caught(outline: Outline, edit rng: random.Rng) {
  source = Pattern(in_one_size(outline.to_steps(edit rng)))
  shape = source.drawings[0].pieces.get(outline.name) else return
  for at, side in outline.sides {
    for dart in side.darts { expect_caught(outline, shape, at, dart, source.problems()) }
  }
}

test "a pressed dart is caught in the seam or named, round any curve or corner" (seed: u64) {
  var rng = random.new(seed)
  for _ in 0..10 { expect_darts_caught(random_outline(edit rng, "A"), edit rng) }
}

test "so is one that's short and wide" (seed: u64) { expect_wide_darts_caught(seed) }

test "so is one that lies under the whole of the seam" { expect_wide_darts_caught(9201) }

fn expect_wide_darts_caught(seed: u64) {
  var rng = random.new(seed)
  for _ in 0..10 {
    var outline = random_outline(edit rng, "A")
    for edit side in outline.sides {
      side.darts = side.darts.map(dart => {
        foot = side.place(side.fraction_of(dart.tip))
        tip = foot.mix(dart.tip, 0.005 + rng.float().powi(2))
        MeantDart { ..dart, tip, intake: 2.0 * dart.intake }
      })
    }

    expect_darts_caught(outline, edit rng)
  }
}

// Half a front, whose first side is half of a V-neck and whose last is a fold.
fn random_neckline(edit rng: random.Rng) -> List<MeantSide> {
  neck = point(0.1 + 8.0 * rng.float().powi(2), 0.0)
  var sides =
    sides_through([point(0.0, 18.0), neck, point(20.0, 0.0), point(20.0, 40.0), point(0.0, 40.0)])
  if rng.chance(0.3) { sides[0].bow = neck.x * (0.4 * rng.float() - 0.2) }
  sides[0].allowance = F64(rng.below(4)) / 2.0
  sides[4].allowance = none

  tip = sides[0].place(0.15 + 0.7 * rng.float()) - sides[0].left() * (5.0 + 7.0 * rng.float())
  sides[0].darts = [MeantDart { name: "dart", tip, intake: 0.5 + 4.0 * rng.float() }]
  sides
}

test "so is one in a narrow V, against a fold, a plain edge or another dart" (seed: u64) {
  var rng = random.new(seed)
  for _ in 0..5 {
    var sides = random_neckline(edit rng)
    if rng.chance(0.5) {
      sides = opened_out(sides)
      if rng.chance(0.5) { sides[0].darts.clear() }
    }

    expect_darts_caught(placed_anyhow(sides, edit rng), edit rng)
  }
}

// Up to three darts crowd the top of a panel, near a corner or a fold.
test "so is one that's pressed past other darts, or past its own mirror image" (seed: u64) {
  var rng = random.new(seed)
  for _ in 0..5 {
    slope = if rng.chance(0.5) { 0.0 } else { 12.0 * rng.float() - 6.0 }
    var sides =
      sides_through([point(0.0, 0.0), point(20.0, slope), point(20.0, 40.0), point(0.0, 40.0)])
    if rng.chance(0.7) { sides[3].allowance = none }
    edit top = sides[0]
    top.allowance = F64(rng.below(5)) / 4.0
    if rng.chance(0.3) { top.bow = rng.float() - 0.5 }

    var along = 0.0
    for n in 0..rng.between(1, 3) {
      (gap, intake) = (0.05 + 2.0 * rng.float().powi(2), 0.5 + 4.0 * rng.float())
      foot = top.place((along + gap + intake / 2.0) / top.chord().length())
      tip = foot - top.normal(top.fraction_of(foot)) * (5.0 + 7.0 * rng.float())
      top.darts.push(MeantDart { name: "dart {n}", tip, intake })
      along += gap + intake
    }

    expect_darts_caught(placed_anyhow(sides, edit rng), edit rng)
  }
}
