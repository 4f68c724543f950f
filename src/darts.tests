import random
import ./chart { Chart }
import ./draft { Draft }
import ./geometry { point }
import ./outlines { MeantDart, Outline, random_outline }
import ./pattern { Pattern }
import ./pieces { Shape }
import ./polygons
import ./refusal { Refusal }

const waist = [point(0.0, 0.0), point(20.0, 0.0)]

test "on a straight edge, the mouth is centred above the tip" {
  dart = place("dart", waist, point(8.0, 10.0), 3.0, [])
  expect dart.start.is_near(6.5, hair) and dart.end.is_near(9.5, hair)
}

test "on a curve, the legs are equally long" (across: u8, bow: i8, width: u8) {
  edge = geometry.bezier([waist[0], point(6.0, F64(bow) / 64.0), waist[1]])
  intake = F64(width) / 64.0
  dart = place("dart", edge, point(7.0 + F64(across) / 50.0, 10.0), intake, [])
  legs = dart.legs(edge)
  expect distance(legs[0], legs[1]).is_near(distance(legs[2], legs[1]), hair)
  expect dart.intake().is_near(intake, hair)
}

test "a dart has to fit on its edge" {
  (across, intake) = each((1.0, 3.0), (19.0, 3.0), (-5.0, 1.0), (10.0, 21.0))
  expect place("dart", waist, point(across, 10.0), intake, []) fails Refusal {
    message: "it runs off the end of its edge",
  }
}

test "a dart needs a length, and can't add cloth" {
  expect place("dart", waist, point(8.0, 0.0), 3.0, []) fails Refusal { .. }
  expect place("dart", waist, point(8.0, 10.0), -0.1, []) fails Refusal { .. }
}

test "darts can't overlap" {
  others = [place("dart 1", waist, point(8.0, 10.0), 3.0, [])]
  _ = place("dart 2", waist, point(11.1, 10.0), 3.0, others)
  expect place("dart 2", waist, point(10.9, 10.0), 3.0, others) fails Refusal {
    message: "it overlaps dart 1",
  }
}

fn is_on_cloth(shape: Shape, place: Point, slack: F64) -> Bool {
  polygons.encloses(shape.cutting, place)
    or polygons.segments(shape.cutting).any(cut => cut.distance_to(place) <= slack)
    or shape.folds.any(fold => fold.left_by(place) > 0.0)
}

fn mirror_image(place: Point, on_line: Point, heading: Point) -> Point {
  over = place - on_line
  on_line + heading * (2.0 * over.dot(heading)) - over
}

// A curve is drawn in straight parts, which shifts the end of a wide allowance by up to this much
// along its edge.
const end_shift = 0.1

fn is_short_of_fold(place: Point, middle: Point, inward: Point) -> Bool {
  (place - middle).dot(inward) < -end_shift
}

// A place on a piece's true outline, the way across its allowance, and how closely that's drawn.
data Sample { place: Point, across: Point, slack: F64 }

// Starts at `from` on the side at `at`, and goes forward or backward round every other side.
fn walk_round(outline: Outline, at: Size, from: Point, is_forward: Bool) -> List<Sample> {
  var samples = List<Sample>()
  (count, outward) = (outline.sides.size, outline.outward())
  (near, far) = if is_forward { (0.0, 1.0) } else { (1.0, 0.0) }
  for passed in 0..count {
    side = outline.sides[(if is_forward { at + passed } else { at - passed }).floor_mod(count)]
    first = if passed == 0 { side.fraction_of(from) } else { near }
    slack = if passed > 0 and side.bow != 0.0 { end_shift } else { 0.01 }
    for i in 0..=100 {
      fraction = first + (far - first) * F64(i) / 100.0
      across = side.normal(fraction) * (outward * (side.allowance else 0.0))
      samples.push(Sample { place: side.place(fraction), across, slack })
    }
  }

  samples
}

// Pressed toward one end of its mouth, a dart lies under the outline beyond it as far as its fold,
// and has to reach as far out. Only a dart that the tailor is told of may fall short, and its peak
// has to be as high as its mouth is wide, unless its legs are more than a right angle apart.
fn expect_caught(outline: Outline, shape: Shape, at: Size, dart: MeantDart, problems: [Text]) {
  [first, second] = shape.stitching.filter(mark => mark.label == dart.name).map(mark => mark.place)
    else panic("a mouth has two ends")
  middle = first.mix(second, 0.5)
  out = (middle - dart.tip).normalize_or_zero()
  mitre = F64.sqrt(5.0) * (outline.sides[at].allowance else 0.0)
  warning = "{dart.name} in {outline.name} won't reach the seam in size 8"
  if problems.any(problem => problem.starts_with(warning)) {
    is_very_blunt = distance(middle, dart.tip) < distance(middle, first)
    expect is_very_blunt
      or is_on_cloth(shape, middle + out * (distance(first, second) + mitre), 0.01)
    return
  }

  for (end, is_forward) in [(first, false), (second, true)] {
    (leg, inward) = ((end - dart.tip).normalize_or_zero(), (middle - end).normalize_or_zero())
    for sample in walk_round(outline, at, end, is_forward) {
      Sample { place, across, slack } = sample
      for share in [0.0, 0.5, 1.0] {
        over = place + across * share
        under = mirror_image(over, end, leg)
        is_in_dart = is_short_of_fold(under, middle, inward)
          and leg.cross(under - end) * leg.cross(inward) >= 0.0
        if is_in_dart and is_on_cloth(shape, over, 0.003) {
          expect is_on_cloth(shape, under, slack)
        }
      }

      if not is_short_of_fold(mirror_image(place + across, end, leg), middle, inward) { break }
    }
  }
}

fn expect_darts_caught(outline: Outline, edit rng: random.Rng) {
  one_size = Chart { ..Chart.standard(), sizes: Chart.standard().sizes[..1] }
  source = Pattern(Draft.of(one_size, outline.to_steps(edit rng)))
  shape = source.drawings[0].pieces.get(outline.name) else return
  for at, side in outline.sides {
    for dart in side.darts { expect_caught(outline, shape, at, dart, source.problems()) }
  }
}

test "a pressed dart is caught in the seam or named, round any curve or corner" (seed: u64) {
  var rng = random.new(seed)
  for _ in 0..10 { expect_darts_caught(random_outline(edit rng, "A"), edit rng) }
}

test "so is one that's short and wide" (seed: u64) {
  var rng = random.new(seed)
  for _ in 0..10 {
    var outline = random_outline(edit rng, "A")
    for edit side in outline.sides {
      side.darts = side.darts.map(dart => {
        foot = side.place(side.fraction_of(dart.tip))
        tip = foot.mix(dart.tip, 0.005 + rng.float().powi(2))
        MeantDart { ..dart, tip, intake: 2.0 * dart.intake }
      })
    }

    expect_darts_caught(outline, edit rng)
  }
}
