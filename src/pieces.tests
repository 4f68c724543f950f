import ./geometry { Bounds, point }
import ./panels { add_dart, borders_of, panel }
import ./refusal { Refusal }

fn cloth(borders: [Border]) -> Bounds? { geometry.bounds(shape(borders).cutting) }

test "the allowance is outside, whichever way the outline runs" {
  corners = [(0, 0), (20, 0), (20, 30), (0, 30)]
  borders = borders_of(if each(true, false) { corners.reversed() } else { copy corners })
  expect cloth(borders) == Bounds { low: point(-1.0, -1.0), high: point(21.0, 31.0) }
}

test "no cloth lies past a fold, even where an edge meets it at a slant" {
  corners = [(0, 0), (20, -9), (20, 39), (0, 30)]
  var borders = borders_of(if each(true, false) { corners.reversed() } else { copy corners })
  borders[3].allowance = none
  expect cloth(borders)?.low.x == 0.0 and shape(borders).folds.size == 1
}

test "a fold has to be straight, with the piece on one side" {
  var darted = panel(), ell = borders_of([(0, 0), (4, 0), (4, 4), (9, 4), (9, 9), (0, 9)])
  add_dart(edit darted[0], 5.0, 10.0)
  darted[0].allowance = none
  ell[1].allowance = none
  expect shape(darted) fails Refusal { .. }
  expect shape(ell) fails Refusal { message: "it reaches past its fold, edge 1" }
}

test "a piece that couldn't be cut is impossible" {
  var outward = panel(), crossed = panel(), negative = panel()
  add_dart(edit outward[0], 5.0, each(-10.0, 31.0))
  add_dart(edit crossed[0], 5.0, 20.0)
  add_dart(edit crossed[3], 10.0, 10.0)
  negative[1].allowance = -0.5
  expect shape(outward) fails Refusal { message: "dart points outside it" }
  expect shape(crossed) fails Refusal { message: "a dart crosses its outline or another dart" }
  expect shape(negative) fails Refusal { message: "the allowance on edge 1 is negative" }
  expect shape(borders_of([(0, 0), (9, 0), (0, 9), (9, 9)])) fails Refusal {
    message: "its outline crosses itself",
  }
}
