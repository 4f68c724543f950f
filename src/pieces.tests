import ./geometry { Bounds, point }
import ./refusal { Refusal }

// Each edge has an allowance of 1, and every second one is drawn backward.
fn borders_of(corners: [(Int, Int)]) -> List<Border> {
  ring = corners.map(((x, y)) => point(F64(x), F64(y)))
  List.filled_by(ring.size, i => {
    path: List<Point> = [ring[i], ring[(i + 1) % ring.size]]
    is_reversed = i % 2 == 0
    Border {
      edge: "edge {i}",
      corner: "P{i}",
      is_reversed,
      path: if is_reversed { path.reversed() } else { path },
      darts: [],
      allowance: 1.0,
    }
  })
}

fn panel() -> List<Border> { borders_of([(0, 0), (20, 0), (20, 30), (0, 30)]) }

fn Border.add_dart(edit self, x: F64, y: F64) {
  @darts.push(darts.place("dart", @path, point(x, y), 4.0, @darts))
}

fn cloth(borders: [Border]) -> Bounds? { geometry.bounds(shape(borders).cutting) }

test "the allowance is outside, whichever way the outline runs" {
  corners = [(0, 0), (20, 0), (20, 30), (0, 30)]
  borders = borders_of(if each(true, false) { corners.reversed() } else { copy corners })
  expect cloth(borders) == Bounds { low: point(-1.0, -1.0), high: point(21.0, 31.0) }
}

test "the stitching goes round a dart, and the cloth is capped over it" {
  var borders = panel()
  borders[0].add_dart(5.0, 10.0)
  marks = shape(borders).stitching
  expect marks.map(mark => mark.label) == ["P0", "dart", "dart tip", "dart", "P1", "P2", "P3"]
  expect marks[1].place.x.is_near(3.0, hair) and marks[3].place.x.is_near(7.0, hair)

  // Each leg leans by atan(0.2), so the folded dart meets the edge at twice that.
  lean = 2.0 * F64.atan(0.2)
  peak = shape(borders).cutting.min_by(place => place.y) else panic("it has points")
  expect peak.x.is_near(5.0, hair) and peak.y.is_near(-2.0 * lean.tan() - 1.0 / lean.cos(), hair)
}

test "no cloth lies past a fold, even where an edge meets it at a slant" {
  corners = [(0, 0), (20, -9), (20, 39), (0, 30)]
  var borders = borders_of(if each(true, false) { corners.reversed() } else { copy corners })
  borders[3].allowance = none
  expect cloth(borders)?.low.x == 0.0 and shape(borders).folds.size == 1
}

test "a fold has to be straight, with the piece on one side" {
  var darted = panel(), ell = borders_of([(0, 0), (4, 0), (4, 4), (9, 4), (9, 9), (0, 9)])
  darted[0].add_dart(5.0, 10.0)
  darted[0].allowance = none
  ell[1].allowance = none
  expect shape(darted) fails Refusal { .. }
  expect shape(ell) fails Refusal { message: "it reaches past its fold, edge 1" }
}

test "a piece that couldn't be cut is impossible" {
  var outward = panel(), crossed = panel(), negative = panel()
  outward[0].add_dart(5.0, each(-10.0, 31.0))
  crossed[0].add_dart(5.0, 20.0)
  crossed[3].add_dart(10.0, 10.0)
  negative[1].allowance = -0.5
  expect shape(outward) fails Refusal { message: "dart points outside it" }
  expect shape(crossed) fails Refusal { message: "a dart crosses its outline or another dart" }
  expect shape(negative) fails Refusal { message: "the allowance on edge 1 is negative" }
  expect shape(borders_of([(0, 0), (9, 0), (0, 9), (9, 9)])) fails Refusal {
    message: "its outline crosses itself",
  }
}

const dart_crosses = "a dart crosses its outline or another dart"

test "darts can't touch at their mouths, along an edge or at a corner" {
  var side_by_side = panel(), cornered = panel()
  side_by_side[0].add_dart(9.0, 10.0)
  side_by_side[0].add_dart(5.0, 10.0)
  cornered[0].add_dart(2.0, 10.0)
  cornered[3].add_dart(10.0, 28.0)
  expect shape(each(side_by_side, cornered)) fails Refusal { message: dart_crosses }
}

// Two arms, with a slot between them that's open at the top.
const slotted = [(0, 0), (8, 0), (8, 12), (12, 12), (12, 0), (20, 0), (20, 20), (0, 20)]

test "a dart can't leave its piece and come back through another dart's mouth" {
  var borders = borders_of(slotted)
  borders[3].add_dart(18.0, 6.0)
  borders[1].add_dart(each(15.0, 18.0), 6.0)
  expect shape(borders) fails Refusal { message: dart_crosses }
}
