// Why a piece is impossible. Darts, folds and slits have tests of their own.
import ./desks { Desk, erase, every_size, exported, outcomes, piece_keys }
import ./draft { Draft }
import ./geometry { Bounds, point }
import ./panels { add_dart, borders_of, panel }
import ./refusal { Refusal }

test "the allowance is outside, whichever way the outline runs" {
  corners = [(0, 0), (20, 0), (20, 30), (0, 30)]
  borders = borders_of(if each(true, false) { corners.reversed() } else { copy corners })
  expect geometry.bounds(shape(borders).cutting)
    == Bounds { low: point(-1.0, -1.0), high: point(21.0, 31.0) }
}

test "a piece that couldn't be cut is impossible" {
  var outward = panel(), crossed = panel(), negative = panel()
  add_dart(edit outward[0], 5.0, each(-10.0, 31.0))
  add_dart(edit crossed[0], 5.0, 20.0)
  add_dart(edit crossed[3], 10.0, 10.0)
  negative[1].allowance = -0.5
  expect shape(outward) fails Refusal { message: "dart points outside it" }
  expect shape(crossed) fails Refusal { message: "a dart crosses its outline or another dart" }
  expect shape(negative) fails Refusal { message: "the allowance on edge 1 is negative" }
  expect shape(borders_of([(0, 0), (9, 0), (0, 9), (9, 9)])) fails Refusal {
    message: "its outline crosses itself",
  }
}

test "a piece with several flaws is given one reason at a time, always in the same order" {
  var desk = Desk(Draft.blank())
  _ = desk.press(
    piece_keys("Back", "0,0 14,0 14,10 16,10 16,0 30,0 30,40 0,40") + "AFgABafold\rFGa-1\r"
  )
  mendings = [
    ("the allowance on FG is negative", "FGa{erase}1.5\r"),
    ("EF lies along a fold, so give it an allowance of 0 or fold", "ABa{erase}1.5\r"),
    ("BC and DE are too close for their allowances", "BCa1\rDEa1\r"),
    ("its grain line leaves its outline", "g"),
  ]
  for (reason, keys) in mendings {
    expect outcomes(desk, "Back") == every_size.map(_ => "impossible: {reason}")
    _ = desk.press(keys)
  }

  expect desk.problems().is_empty() and exported(desk, 0) == "Back"
}
