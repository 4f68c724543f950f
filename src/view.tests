// The pages, their forms and their keys.
import ./desks { Desk, down, end, erase, left, right, shows, two_panels }
import ./draft { Draft }
import ./helpers { at, skirt_with }
import ./sample

test "the drawing is beside its steps and its seams" {
  var desk = Desk(sample.skirt())
  screen = desk.press("")
  expect shows(screen, "D from B, across hip / 4 + ease")
  expect shows(screen, "8 12 16 20 Ada") and shows(screen, "Waist ok ok ok ok ok")
}

test "switching size redraws the selected step" {
  var desk = Desk(sample.skirt())
  expect shows(desk.press(down.repeat(6)), "→ 23.00 across, 20.00 down")
  expect shows(desk.press(right), "→ 25.00 across, 20.60 down")
  expect shows(desk.press(left + left), "→ 26.75 across, 22.50 down")
}

test "the table has each mismatch's amount" {
  var desk = Desk(skirt_with(at("S", "37.5", "0", from: "R")), 120)
  screen = desk.press("")
  expect shows(screen, "Waist -4.43 -0.44 +3.56 +9.55 -1.69")
  expect shows(screen, "Waist doesn't match in size 8: its first side is 4.43 cm too short.")
}

test "if there are too many seams for the table, those that are out come first" {
  var desk = two_panels()
  screen = desk.press("BCsEHs\r".repeat(5) + "ABsEHs\r")
  seam_rows =
    screen.cut_text("Seams, cm out (4 of 7)").1?.lines()[2..6] else panic("it has that title")
  expect seam_rows.map(row => row.cut_text("Seam ").1?.words().list().join(" ") else "")
    == ["7 -20.00 -20.00 -20.00 -20.00 │", "1 ok ok ok ok │", "2 ok ok ok ok │", "3 ok ok ok ok │"]
}

test "the chart has a column for each size, and keeps the current one in view" {
  var wide = Desk(sample.skirt()), narrow = Desk(sample.skirt(), 40)
  expect shows(wide.press("\t"), "hip_depth 20 20.6 21.2 22 22.5")
  expect not shows(narrow.press("\t"), "Ada") and shows(narrow.press(left), "Ada")
}

test "a step is changed in a form, which shows what a formula comes to" {
  var desk = Desk(sample.skirt())
  expect shows(desk.press(down.repeat(6) + "\r{erase}hip / 4 + 3"), "= 25.00")
  expect shows(desk.press("\r"), "D from B, across hip / 4 + 3 → 25.00 across")
  expect shows(desk.press("u"), "→ 23.00 across") and desk.state.pattern.draft == sample.skirt()
  expect shows(desk.press("y"), "→ 25.00 across")
}

test "a form that's refused stays open, and changes nothing" {
  var desk = Desk(sample.skirt())
  expect shows(desk.press(down.repeat(6) + "\r + bust\r"), "D needs bust")
  expect not shows(desk.press("\x1b"), "bust") and desk.state.pattern.draft == sample.skirt()
}

test "a step is removed only if nothing uses it" {
  var desk = Desk(sample.skirt())
  expect shows(desk.press(down + "k"), "flare is used by E.")
  expect shows(desk.press(end + "k"), "Removed waist notch.")
  expect shows(desk.press("kkk"), "Removed Waist.")
  expect not shows(desk.press(right), "Waist")
}

test "changing a measurement redraws the points that depend on it" {
  var desk = Desk(sample.skirt())
  expect shows(desk.press(down.repeat(6) + "m\t{erase}90.5\r"), "→ 23.63 across")
  expect shows(desk.press("m{erase}{each("-1", "6 4", "64.125", "1e9")}\r"), "waist: this needs a")
}

test "a client and a measurement are added, and one that's left blank isn't guessed" {
  var desk = Desk(sample.skirt())
  expect shows(desk.press("\tcZoë\t{erase}66\r"), "waist 64 72 80 92 69.5 66")
  expect shows(desk.press("nknee\t50\t51\t52\t53\t54\r"), "knee 50 51 52 53 54 ?")
  screen = desk.press("\x1bAn\tknee\r")
  expect shows(screen, "Size Zoë")
    and shows(screen, "V is impossible in size Zoë: knee has no value.")
}

test "the last size, and a measurement that's in use, can't be removed" {
  var desk = Desk(sample.skirt())
  expect shows(desk.press("\tk"), "waist is used by dart, F, S.")
  expect shows(desk.press(left + "xxxxx"), "A draft needs at least one size.")
  expect shows(desk.press("uuuu"), "waist 64 72 80 92 69.5")
}

test "the keys are listed, and Tab goes round the pages" {
  var desk = Desk(sample.skirt())
  expect shows(desk.press("?"), "d dart: pick the ends of an edge")
  expect shows(desk.press("\t"), "Size 8") and shows(desk.press("\x1b[Z\x1b[Z"), "No step is")
}

test "the help explains notches, grain lines and counts" {
  var desk = Desk(sample.skirt())
  top = desk.press("?")
  expect shows(top, "b notch: select a seam") and shows(top, "g grain: select a piece")
  bottom = desk.press(end)
  expect shows(bottom, "the ease before it") and shows(bottom, "how many to cut")
}

test "the help explains sewn lengths" {
  var desk = Desk(sample.skirt())
  expect shows(desk.press("?" + end), "sewn(AB) is its length with its darts closed")
}

test "no keys can crash it, leave a draft that can't be reopened, or get past undo" (
  choices: List<u8>,
) {
  set_time_limit(120s)
  keys =
    "A,F,D,I,J,1, ,\x7f,\x1b,\r,\r,\t,{erase},{down},{end},{left},v,n,t,r,x,l,c,d,p,a,s,b,g,k,u,y"
  typing = "m,+,?,0,-9,hip,/,fold"
  jobs =
    "AFId\r,ABDc,ABDp\r,AFsJNs\r,ABDr30\r,ABCDx,\tcBo\r\x1b,\tx\x1b,AFa99\r,AFsJNs\rb3\r,AFa\rBDg"
  sewn = "sewn(AF),Ansewn(AF)\r,JNQdsewn(AF)/9\r"
  moves = "{keys},{typing},{jobs},{sewn}".split(',').map(move => copy move)
  var desk = Desk(sample.skirt(), 20 + choices.size % 100)
  for choice in choices.first_items(25) { _ = desk.press(moves[choice % moves.size]) }

  reached = desk.state.pattern.draft
  expect Draft.from_json(reached.to_json()) == reached
  while not desk.state.undo_stack.is_empty() { desk.state.undo() }
  expect desk.state.pattern.draft == sample.skirt()
}

test "a client with a long name leaves room to type a new measurement" {
  var desk = Desk(sample.skirt())
  _ = desk.press("\tcMrs Annabel Featherstonehaugh-Cholmondeley (June wedding)\r")
  expect shows(desk.press("nknee\t50.5"), "Size 8 50.5")
}

test "a form shows what's typed, however long its labels are" {
  word = "x".repeat(each(1, 20, 40, 48, 60, 200))
  (setup, opening) = each(("\tc{word}\r", "n"), ("\tn{word}\r", "c"), ("\tn{word}\r", "m"))
  var desk = Desk(sample.skirt())
  _ = desk.press(setup + opening)
  for _ in 0..(desk.state.form?.fields.size else panic("a form is open")) {
    expect shows(desk.press("{erase}9876.54"), "9876.54")
    _ = desk.press("{erase}\t")
  }
}
