// The cutting line leaves every allowance whole.
import math { tau }
import random
import ./curves { Guided, blend, random_sides, steps_for }
import ./desks { Desk, point_keys }
import ./draft { Draft }
import ./geometry { point }
import ./helpers { in_one_size }
import ./pattern { Pattern }
import ./rulers { gap_to, on_circle, outside_by, ring_of, written }
import ./tables { exported_cut }
import ./wording

fn stretches_of(ring: [Point], allowances: [F64]) -> List<Stretch> {
  lines = polygons.segments(ring)
  List.filled_by(lines.size, i => Stretch {
    line: lines[i],
    allowance: allowances[i % allowances.size],
  })
}

fn cutting_line(outline: [Stretch]) -> List<Point> {
  polygons.silhouette(cover_of([CutEdge { stretches: outline }]))
    else panic("there's a cutting line")
}

fn cut(corners: [(Int, Int)], allowances: [F64]) -> Text {
  written(cutting_line(stretches_of(ring_of(corners), allowances)))
}

test "each edge gets its own allowance" {
  expect cut([(0, 0), (9, 0), (9, 9), (0, 9)], [1.0, 1.5, 4.0, 0.0]) == "0,-1 10.5,-1 10.5,13 0,13"
}

test "allowances meet in an inner corner" {
  ell = [(0, 0), (4, 0), (4, 4), (9, 4), (9, 9), (0, 9)]
  expect cut(ell, [1.0]) == "-1,-1 5,-1 5,3 10,3 10,10 -1,10"
}

test "the cutting line steps where the allowance changes along a straight edge" {
  strip = [(0, 0), (4, 0), (9, 0), (9, 9), (0, 9)]
  expect cut(strip, [1.0, 2.0, 1.0, 1.0, 1.0]) == "-1,-1 4,-1 4,-2 10,-2 10,10 -1,10"
}

test "a sharp corner is squared off" {
  expect cut([(0, 0), (40, 0), (0, 9)], [1.0]).starts_with("-1,-1 42,-1 42.17,0.54 ")
}

test "the cutting line passes over a slit that its allowances fill" {
  slit = [(0, 0), (4, 0), (4, 6), (5, 6), (5, 0), (9, 0), (9, 9), (0, 9)]
  expect cut(slit, [1.0]) == "-1,-1 10,-1 10,10 -1,10"
}

// This goes by the rule and not by the method: all of each allowance is on the cloth, and no cloth
// is far from the stitching.
fn expect_enough_cloth(ring: [Point], allowances: [F64]) {
  outline = stretches_of(ring, allowances)
  line = cutting_line(outline)
  for stretch in outline {
    for (along, out) in [(0.01, 1.0), (0.5, 1.0), (0.99, 1.0), (0.3, 0.5), (0.7, 0.0)] {
      reach = left_of(stretch.line.heading()) * (stretch.allowance * out)
      needed = stretch.line.start.mix(stretch.line.end, along) + reach
      expect outside_by(line, needed) < 1e-6
    }
  }

  farthest = 2.3 * (allowances.max_by(each => each) else 0.0) + 0.0001
  expect line.all(place => outline.any(stretch => stretch.line.distance_to(place) <= farthest))
}

test "a spiky piece never gets too little cloth" (spokes: [(u8, u8); 12], count: u8) {
  used = spokes[..3 + count % 10]
  ring = List.filled_by(used.size, i => {
    on_circle(tau * F64(i) / F64(used.size)) * (1.0 + F64(used[i].0) / 8.0)
  })

  expect_enough_cloth(ring, used.map(spoke => F64(spoke.1 % 9) / 2.0))
}

test "a piece on a grid, where lines coincide, never gets too little cloth" (
  columns: [(u8, u8); 6],
) {
  var ring: List<Point> = [point(6.0, 9.0), point(0.0, 9.0)]
  for x, column in columns {
    y = F64(column.0 % 5)
    ring += [point(F64(x), y), point(F64(x + 1), y)]
  }

  expect_enough_cloth(ring, columns.map(column => F64(column.1 % 5) / 2.0))
}

test "a piece with a tight curve never gets too little cloth" (
  first: (i8, i8),
  second: (i8, i8),
  allowance: u8,
) {
  guides = [first, second].map(((x, y)) => point(5.0 + F64(x) / 16.0, F64(y) / 8.0))
  curve = geometry.bezier([point(0.0, 0.0), guides[0], guides[1], point(10.0, 0.0)])
  ring = curve + [point(20.0, 30.0), point(-10.0, 30.0)]
  if polygons.crosses_itself(ring) { return }
  expect_enough_cloth(ring, [F64(allowance) / 50.0])
}

test "a curve may end in a hook that's finer than a hair" {
  curve =
    geometry.bezier([point(0.0, 0.0), point(5.0, 0.0), point(10.0625, 0.125), point(10.0, 0.0)])
  expect_enough_cloth(curve + [point(20.0, 30.0), point(-10.0, 30.0)], [each(0.0, 1.5)])
}

test "a wide allowance runs right to the end of a tight curve" {
  var desk = Desk(Draft.blank())
  depth = each(39.0, 39.5)
  _ = desk.press(point_keys("0,0 20,0 20,{depth} 10,40 0,40 20,40"))
  _ = desk.press("ABCDEpFront\t\t1\t3\t3\rCFDc")
  cut = exported_cut(desk.state.pattern.value) else panic("Front is exported")
  expect [21.0, 22.0, 23.0].all(across => gap_to(cut, point(across, depth)) < 0.01)
}

// Fractions of a curve, which crowd toward both of its ends.
fn fractions() -> List<F64> {
  List.filled_by(30, i => 0.5 * F64.pow(0.6, F64(i))).flat_map(t => [t, 1.0 - t])
}

// Whether the place is beside the curve and on its piece's side. A hook can face that way, and
// there's no room for an allowance there.
fn is_behind(side: Guided, place: Point) -> Bool {
  path = List.filled_by(101, i => blend(side.controls, F64(i) / 100.0))
  gap = gap_to(path, place)
  gap < min((place - path[0]).length(), (place - path[100]).length())
    and polygons.open_segments(path)
      .any(line => line.distance_to(place) == gap and line.left_by(place) < 0.0)
}

fn expect_whole_to_the_ends(edit rng: random.Rng) {
  sides = random_sides(edit rng)
  source = Pattern(in_one_size(steps_for(sides, edit rng)))
  cut = exported_cut(source) else {
    expect not wording.reason(source.drawings[0].faults["Piece"].reason).contains("can't be traced")
    return
  }

  shape = source.drawings[0].pieces["Piece"]
  for side in sides {
    for t in fractions() {
      rim = blend(side.controls, t) + side.normal(t) * (side.allowance else 0.0)
      if outside_by(cut, rim) < 0.03 { continue }
      expect shape.folds.any(fold => fold.left_by(rim) > 0.0) or is_behind(side, rim)
    }
  }
}

test "every allowance is whole to the ends of its edge, however that turns there" (seed: u64) {
  var rng = random.new(seed)
  for _ in 0..3 { expect_whole_to_the_ends(edit rng) }
}

// The first bends back within its last chord, the second has a guide on its end, and the rest hook.
test "allowances are whole at the hooks and tight turns that a long search found" {
  var rng = random.new(
    each(2219, 10262, 3973, 35446, 52391, 52521, 78006, 82681, 87180, 89979, 98149, 106859)
  )
  expect_whole_to_the_ends(edit rng)
}
