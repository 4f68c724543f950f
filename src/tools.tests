// Picking points, and what each tool makes of them.
import ./desks { Desk, on, shows, two_panels }
import ./sample

// A B C D, clockwise, a quarter of the waist wide and 30 long.
const panel_keys = "n\rAnwaist / 4\rBn\t30\rAn\t30\r"

test "two pieces are drafted, darted, closed and sewn with single keys" {
  var desk = Desk(Draft.blank())
  _ = desk.press(panel_keys + "An8\t10\rABc-1\rABEd3\rABCDpFront\t\t\t4\tfold\r")
  _ = desk.press("Bn10\rFn13\rFn\t5\rFGHFp\rFGa2\r")
  expect shows(desk.press("ABs"), "Sew AB to:")
  screen = desk.press("GFsTop\t0.17\r")
  expect desk.steps()[5..] == [
    "AB curve, bowed -1",
    "dart 1 in AB to E, intake 3",
    "BC line",
    "CD line",
    "DA line",
    "Front piece: AB 1.5, BC 1.5, CD 4, DA fold",
    "F from B, across 10",
    "G from F, across 13",
    "H from F, down 5",
    "FG line",
    "GH line",
    "HF line",
    "Piece 1 piece: FG 2, GH 1.5, HF 1.5",
    "Top sew AB to FG, easing in 0.17",
  ]
  expect shows(screen, "Top ok +1.98 +3.96 +6.95 +1.36")
}

test "points can be measured along a line, swung onto one, or found where two cross" {
  var desk = Desk(Draft.blank())
  expect shows(desk.press(panel_keys + "ACBDx"), "→ 8.00 across, 15.00 down")
  expect shows(desk.press("ADt10\t2\r"), "→ 2.00 across, 10.00 down")
  expect shows(desk.press("ABCr20\r"), "→ 16.00 across, 12.00 down")
}

test "a curve reshapes the edge that a piece already has" {
  var desk = Desk(Draft.blank())
  _ = desk.press(panel_keys + "ABCDp\rBn4\t9\rCn2\t-9\rCFEBc")
  expect desk.steps().has("BC curve, pulled toward E and F")
  expect desk.state.pattern.finished("Piece 1", 0).stitching.size > 10
}

test "a digit picks a point past Z" {
  var desk = Desk(sample.skirt())
  expect shows(desk.press("Un\r".repeat(6) + "AA1Z9"), "Picked: A A1 Z9?")
  expect shows(desk.press("B"), "Picked: A A1 B") and shows(desk.press("\x7fl"), "AA1 line")
}

test "a tool says what's wrong with its picks, and cancelling adds nothing" {
  (keys, message) = each(
    ("Al", "For l, pick the points to join, in order."),
    ("AZl", "There's no point Z."),
    ("ACl", "Those points are joined already."),
    ("AAl", "A is picked twice running."),
    ("ADId", "No line or curve joins A and D."),
    ("AFBs", "No edge of a piece joins B"),
    ("ABDBp", "needs three or more corners"),
    ("ABDp\x1b", "A-Z pick"),
  )
  var desk = Desk(sample.skirt())
  expect shows(desk.press(keys), message) and desk.state.pattern.draft == sample.skirt()
}

test "an allowance of fold isn't shown as the amount of a value with that name" {
  var desk = Desk(Draft.blank())
  screen = desk.press("vfold\t4\r" + panel_keys + "ABCDp\t\t\tfold")
  expect shows(screen, "Allowance on CD fold = a fold")
  expect shows(desk.press("\r"), "CD fold")
}

test "an allowance changes on the selected piece, or else on the first that has the edge" {
  var desk = two_panels()
  _ = desk.press("BEHCpGusset\rBCa2\r")
  expect desk.steps().has("Gusset piece: BE 1.5, HE 1.5, HC 1.5, BC 2")
  expect desk.steps().has("Front piece: AB 1.5, BC 1.5, CD 1.5, DA 1.5")

  _ = on(edit desk, "A", "BCa3\r")
  expect desk.steps().has("Gusset piece: BE 1.5, HE 1.5, HC 1.5, BC 2")
  expect desk.steps().has("Front piece: AB 1.5, BC 3, CD 1.5, DA 1.5")
}

test "Space picks the ends of the selected line, in order" {
  var desk = two_panels()
  expect shows(on(edit desk, "BC", " "), "Picked: B C")
}
