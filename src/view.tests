import ./desks { Desk, down, end, erase, left, right, shows }
import ./draft { Draft }
import ./helpers { at, older_skirt, skirt_with }
import ./sample
import ./wording

test "the drawing is beside its steps and its seams" {
  var desk = Desk(sample.skirt())
  screen = desk.press("")
  expect shows(screen, "D from B, across hip / 4 + ease")
  expect shows(screen, "8 12 16 20 Ada") and shows(screen, "Waist ok ok ok ok ok")
}

test "switching size redraws the selected step" {
  var desk = Desk(sample.skirt())
  expect shows(desk.press(down.repeat(6)), "→ 23.00 across, 20.00 down")
  expect shows(desk.press(right), "→ 25.00 across, 20.60 down")
  expect shows(desk.press(left + left), "→ 26.75 across, 22.50 down")
}

test "the table has each mismatch's amount" {
  var desk = Desk(skirt_with(at("S", "37.5", "0", from: "R")), 120)
  screen = desk.press("")
  expect shows(screen, "Waist -4.43 -0.44 +3.56 +9.55 -1.69")
  expect shows(screen, "Waist doesn't match in size 8: its first side is 4.43 cm too short.")
}

test "a step that's impossible in another size is named" {
  var desk = Desk(skirt_with(at("Q", "-0.5", "sqrt(110 - hip)", from: "O")))
  screen = desk.press("")
  expect shows(screen, "Q is impossible in size 20") and shows(screen, "Waist ok ok ok ✗ ok")
}

test "the chart has a column for each size, and keeps the current one in view" {
  var wide = Desk(sample.skirt()), narrow = Desk(sample.skirt(), 40)
  expect shows(wide.press("\t"), "hip_depth 20 20.6 21.2 22 22.5")
  expect not shows(narrow.press("\t"), "Ada") and shows(narrow.press(left), "Ada")
}

test "a step is changed in a form, which shows what a formula comes to" {
  var desk = Desk(sample.skirt())
  expect shows(desk.press(down.repeat(6) + "\r{erase}hip / 4 + 3"), "= 25.00")
  expect shows(desk.press("\r"), "D from B, across hip / 4 + 3 → 25.00 across")
  expect shows(desk.press("u"), "→ 23.00 across") and desk.state.pattern.draft == sample.skirt()
  expect shows(desk.press("y"), "→ 25.00 across")
}

test "a form that's refused stays open, and changes nothing" {
  var desk = Desk(sample.skirt())
  expect shows(desk.press(down.repeat(6) + "\r + bust\r"), "D needs bust")
  expect not shows(desk.press("\x1b"), "bust") and desk.state.pattern.draft == sample.skirt()
}

test "a step is removed only if nothing uses it" {
  var desk = Desk(sample.skirt())
  expect shows(desk.press(down + "k"), "flare is used by E.")
  expect shows(desk.press(end + "k"), "Removed waist notch.")
  expect shows(desk.press("kkk"), "Removed Waist.")
  expect not shows(desk.press(right), "Waist")
}

fn Desk.steps(self) -> List<Text> {
  @state.pattern.draft.steps.map(step => "{step.name} {wording.instruction(step)}")
}

// A B C D, clockwise, a quarter of the waist wide and 30 long.
const panel_keys = "n\rAnwaist / 4\rBn\t30\rAn\t30\r"

test "two pieces are drafted, darted, closed and sewn with single keys" {
  var desk = Desk(Draft.blank())
  _ = desk.press(panel_keys + "An8\t10\rABc-1\rABEd3\rABCDpFront\t\t\t4\tfold\r")
  _ = desk.press("Bn10\rFn13\rFn\t5\rFGHFp\rFGa2\r")
  expect shows(desk.press("ABs"), "Sew AB to:")
  screen = desk.press("GFsTop\t0.17\r")
  expect desk.steps()[5..] == [
    "AB curve, bowed -1",
    "dart 1 in AB to E, intake 3",
    "BC line",
    "CD line",
    "DA line",
    "Front piece: AB 1.5, BC 1.5, CD 4, DA fold",
    "F from B, across 10",
    "G from F, across 13",
    "H from F, down 5",
    "FG line",
    "GH line",
    "HF line",
    "Piece 1 piece: FG 2, GH 1.5, HF 1.5",
    "Top sew AB to FG, easing in 0.17",
  ]
  expect shows(screen, "Top ok +1.98 +3.96 +6.95 +1.36")
}

test "points can be measured along a line, swung onto one, or found where two cross" {
  var desk = Desk(Draft.blank())
  expect shows(desk.press(panel_keys + "ACBDx"), "→ 8.00 across, 15.00 down")
  expect shows(desk.press("ADt10\t2\r"), "→ 2.00 across, 10.00 down")
  expect shows(desk.press("ABCr20\r"), "→ 16.00 across, 12.00 down")
}

test "a curve reshapes the edge that a piece already has" {
  var desk = Desk(Draft.blank())
  _ = desk.press(panel_keys + "ABCDp\rBn4\t9\rCn2\t-9\rCFEBc")
  expect desk.steps().has("BC curve, pulled toward E and F")
  expect desk.state.pattern.finished("Piece 1", 0).stitching.size > 10
}

test "a seam's side can jump between pieces" {
  var desk = Desk(sample.skirt())
  expect shows(desk.press("AFNJsRSs\t1\r"), "Seam 1 ok ok ok ok ok")
  expect desk.steps().last() == "Seam 1 sew AF + JN to RS, easing in 1"
}

test "a seam's form shows which way its edges were picked, and can change that" {
  var desk = Desk(sample.skirt())
  screen = desk.press("AFNJsSRs")
  expect shows(screen, "First's edges start at A N") and shows(screen, "Second's edges start at S")
  expect shows(desk.press("\r\r\t\t\t\t\t{erase}R\r\r"), "Second's edges start at R")
  expect shows(desk.press("\x1bu\r"), "Second's edges start at S")
}

test "a direction needs an end of every edge" {
  var desk = Desk(older_skirt())
  (typed, side) =
    each(("A\tR", "first"), ("N A\tR", "first"), ("A N", "second"), ("A N\tR S", "second"))
  screen = desk.press("{end}\r\t\t\t\t{typed}\r")
  expect shows(screen, "Waist's {side} side needs a start for each edge")
  expect desk.state.pattern.draft == older_skirt()
}

test "an older seam can be changed without being given a direction" {
  var desk = Desk(older_skirt())
  expect shows(desk.press("{end}\r\t{erase}2\r"), "Waist sew AF + JN to RS, easing in 2")
  expect not desk.state.pattern.draft.to_json().contains("direction")
}

test "a digit picks a point past Z" {
  var desk = Desk(sample.skirt())
  expect shows(desk.press("Un\r".repeat(6) + "AA1Z9"), "Picked: A A1 Z9?")
  expect shows(desk.press("B"), "Picked: A A1 B") and shows(desk.press("\x7fl"), "AA1 line")
}

test "a tool says what's wrong with its picks, and cancelling adds nothing" {
  (keys, message) = each(
    ("Al", "For l, pick the points to join, in order."),
    ("AZl", "There's no point Z."),
    ("ACl", "Those points are joined already."),
    ("AAl", "A is picked twice running."),
    ("ADId", "No line or curve joins A and D."),
    ("AFBs", "No edge of a piece joins B"),
    ("ABDBp", "needs three or more corners"),
    ("ABDp\x1b", "A-Z pick"),
  )
  var desk = Desk(sample.skirt())
  expect shows(desk.press(keys), message) and desk.state.pattern.draft == sample.skirt()
}

test "changing a measurement redraws the points that depend on it" {
  var desk = Desk(sample.skirt())
  expect shows(desk.press(down.repeat(6) + "m\t{erase}90.5\r"), "→ 23.63 across")
  expect shows(desk.press("m{erase}{each("-1", "6 4", "64.125", "1e9")}\r"), "waist: this needs a")
}

test "a client and a measurement are added, and one that's left blank isn't guessed" {
  var desk = Desk(sample.skirt())
  expect shows(desk.press("\tcZoë\t{erase}66\r"), "waist 64 72 80 92 69.5 66")
  expect shows(desk.press("nknee\t50\t51\t52\t53\t54\r"), "knee 50 51 52 53 54 ?")
  screen = desk.press("\x1bAn\tknee\r")
  expect shows(screen, "Size Zoë")
    and shows(screen, "V is impossible in size Zoë: knee has no value.")
}

test "the last size, and a measurement that's in use, can't be removed" {
  var desk = Desk(sample.skirt())
  expect shows(desk.press("\tk"), "waist is used by dart, F, S.")
  expect shows(desk.press(left + "xxxxx"), "A draft needs at least one size.")
  expect shows(desk.press("uuuu"), "waist 64 72 80 92 69.5")
}

test "the checks list every problem, and each seam's lengths" {
  var desk = Desk(skirt_with(at("Q", "-0.5", "sqrt(110 - hip)", from: "O")))
  screen = desk.press("\t\t")
  expect shows(screen, "Q is impossible in size 20: it takes the square root")
  expect shows(screen, "Back can't be exported until Q is fixed.")
  last_rows = desk.press(end)
  expect shows(last_rows, "12 38.06 to 37.00 with ease 1.00: agrees, +0.06")
  expect shows(last_rows, "20 waiting for Q, which is impossible")
}

test "the keys are listed, and Tab goes round the pages" {
  var desk = Desk(sample.skirt())
  expect shows(desk.press("?"), "d dart: pick the ends of an edge")
  expect shows(desk.press("\t"), "Size 8") and shows(desk.press("\x1b[Z\x1b[Z"), "No step is")
}

test "the help explains notches, grain lines and counts" {
  var desk = Desk(sample.skirt())
  top = desk.press("?")
  expect shows(top, "b notch: select a seam") and shows(top, "g grain: select a piece")
  bottom = desk.press(end)
  expect shows(bottom, "the ease before it") and shows(bottom, "how many to cut")
}

test "the help explains sewn lengths" {
  var desk = Desk(sample.skirt())
  expect shows(desk.press("?" + end), "sewn(AB) is its length with its darts closed")
}

test "no keys can crash it, leave a draft that can't be reopened, or get past undo" (
  choices: List<u8>,
) {
  set_time_limit(120s)
  keys =
    "A,F,D,I,J,1, ,\x7f,\x1b,\r,\r,\t,{erase},{down},{end},{left},v,n,t,r,x,l,c,d,p,a,s,b,g,k,u,y"
  typing = "m,+,?,0,-9,hip,/,fold"
  jobs =
    "AFId\r,ABDc,ABDp\r,AFsJNs\r,ABDr30\r,ABCDx,\tcBo\r\x1b,\tx\x1b,AFa99\r,AFsJNs\rb3\r,AFa\rBDg"
  sewn = "sewn(AF),Ansewn(AF)\r,JNQdsewn(AF)/9\r"
  moves = "{keys},{typing},{jobs},{sewn}".split(',').map(move => copy move)
  var desk = Desk(sample.skirt(), 20 + choices.size % 100)
  for choice in choices.first_items(25) { _ = desk.press(moves[choice % moves.size]) }

  reached = desk.state.pattern.draft
  expect Draft.from_json(reached.to_json()) == reached
  while not desk.state.undo_stack.is_empty() { desk.state.undo() }
  expect desk.state.pattern.draft == sample.skirt()
}

test "an allowance of fold isn't shown as the amount of a value with that name" {
  var desk = Desk(Draft.blank())
  screen = desk.press("vfold\t4\r" + panel_keys + "ABCDp\t\t\tfold")
  expect shows(screen, "Allowance on CD fold = a fold")
  expect shows(desk.press("\r"), "CD fold")
}

test "a client with a long name leaves room to type a new measurement" {
  var desk = Desk(sample.skirt())
  _ = desk.press("\tcMrs Annabel Featherstonehaugh-Cholmondeley (June wedding)\r")
  expect shows(desk.press("nknee\t50.5"), "Size 8 50.5")
}

test "a form shows what's typed, however long its labels are" {
  word = "x".repeat(each(1, 20, 40, 48, 60, 200))
  (setup, opening) = each(("\tc{word}\r", "n"), ("\tn{word}\r", "c"), ("\tn{word}\r", "m"))
  var desk = Desk(sample.skirt())
  _ = desk.press(setup + opening)
  for _ in 0..(desk.state.form?.fields.size else panic("a form is open")) {
    expect shows(desk.press("{erase}9876.54"), "9876.54")
    _ = desk.press("{erase}\t")
  }
}
