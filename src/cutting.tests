import math { tau }
import ./geometry { point }
import ./rulers { on_circle, outside_by, ring_of, written }

fn outline_of(ring: [Point], allowances: [F64]) -> List<Stretch> {
  lines = polygons.segments(ring)
  List.filled_by(lines.size, i => Stretch {
    line: lines[i],
    allowance: allowances[i % allowances.size],
  })
}

fn cut(corners: [(Int, Int)], allowances: [F64]) -> Text {
  written(
    cutting_line(outline_of(ring_of(corners), allowances)) else panic("there's a cutting line")
  )
}

test "each edge gets its own allowance" {
  expect cut([(0, 0), (9, 0), (9, 9), (0, 9)], [1.0, 1.5, 4.0, 0.0]) == "0,-1 10.5,-1 10.5,13 0,13"
}

test "allowances meet in an inner corner" {
  ell = [(0, 0), (4, 0), (4, 4), (9, 4), (9, 9), (0, 9)]
  expect cut(ell, [1.0]) == "-1,-1 5,-1 5,3 10,3 10,10 -1,10"
}

test "the line steps where the allowance changes along a straight edge" {
  strip = [(0, 0), (4, 0), (9, 0), (9, 9), (0, 9)]
  expect cut(strip, [1.0, 2.0, 1.0, 1.0, 1.0]) == "-1,-1 4,-1 4,-2 10,-2 10,10 -1,10"
}

test "a sharp corner is squared off" {
  expect cut([(0, 0), (40, 0), (0, 9)], [1.0]).starts_with("-1,-1 42,-1 42.17,0.54 ")
}

test "the line passes over a slit that its allowances fill" {
  slit = [(0, 0), (4, 0), (4, 6), (5, 6), (5, 0), (9, 0), (9, 9), (0, 9)]
  expect cut(slit, [1.0]) == "-1,-1 10,-1 10,10 -1,10"
}

// This goes by the rule and not by the method: all of each allowance is on the cloth, and no cloth
// is far from the stitching.
fn expect_enough_cloth(ring: [Point], allowances: [F64]) {
  outline = outline_of(ring, allowances)
  line = cutting_line(outline) else panic("there's a cutting line")
  for stretch in outline {
    for (along, out) in [(0.01, 1.0), (0.5, 1.0), (0.99, 1.0), (0.3, 0.5), (0.7, 0.0)] {
      reach = left_of(stretch.line.heading()) * (stretch.allowance * out)
      needed = stretch.line.start.mix(stretch.line.end, along) + reach
      expect outside_by(line, needed) < 1e-6
    }
  }

  farthest = 2.3 * (allowances.max_by(each => each) else 0.0) + 0.0001
  expect line.all(place => outline.any(stretch => stretch.line.distance_to(place) <= farthest))
}

test "a spiky piece never gets too little cloth" (spokes: [(u8, u8); 12], count: u8) {
  used = spokes[..3 + count % 10]
  ring = List.filled_by(used.size, i => {
    on_circle(tau * F64(i) / F64(used.size)) * (1.0 + F64(used[i].0) / 8.0)
  })

  expect_enough_cloth(ring, used.map(spoke => F64(spoke.1 % 9) / 2.0))
}

test "nor does a piece on a grid, where lines coincide" (columns: [(u8, u8); 6]) {
  var ring: List<Point> = [point(6.0, 9.0), point(0.0, 9.0)]
  for x, column in columns {
    y = F64(column.0 % 5)
    ring += [point(F64(x), y), point(F64(x + 1), y)]
  }

  expect_enough_cloth(ring, columns.map(column => F64(column.1 % 5) / 2.0))
}

test "nor does a piece with a tight curve" (first: (i8, i8), second: (i8, i8), allowance: u8) {
  guides = [first, second].map(((x, y)) => point(5.0 + F64(x) / 16.0, F64(y) / 8.0))
  curve = geometry.bezier([point(0.0, 0.0), guides[0], guides[1], point(10.0, 0.0)])
  ring = curve + [point(20.0, 30.0), point(-10.0, 30.0)]
  if polygons.crosses_itself(ring) { return }
  expect_enough_cloth(ring, [F64(allowance) / 50.0])
}

test "a curve may end in a hook that's finer than a hair" {
  curve =
    geometry.bezier([point(0.0, 0.0), point(5.0, 0.0), point(10.0625, 0.125), point(10.0, 0.0)])
  expect_enough_cloth(curve + [point(20.0, 30.0), point(-10.0, 30.0)], [each(0.0, 1.5)])
}
