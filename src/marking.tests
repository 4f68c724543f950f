// Notches, grain lines and counts, from the keys to what's shown and exported.
import ./desks { Desk, down, end, erase, exported, left, on, point_keys, shows }
import ./draft { Draft }
import ./export
import ./geometry { Point, point }
import ./helpers { older_skirt }
import ./notches { PlacedNotch }
import ./rulers { is_near, written }
import ./sample

// Front and Back, with Seam 1 between them, which is selected.
fn two_panels(second_side: Str = "EH") -> Desk {
  var desk = Desk(Draft.blank())
  _ = desk.press(point_keys("0,0 20,0 20,40 0,40 30,0 50,0 50,40 30,40"))
  _ = desk.press("ABCDpFront\rEFGHpBack\rBCs{second_side}s\r")
  desk
}

fn band_keys() -> Text { point_keys("0,-15 36,-15 36,-10 0,-10") + "IJKLpBand\r" }

test "a selected notch tells its two edges and distances" {
  var desk = two_panels()
  expect shows(
    desk.press("bwaist / 4\r"),
    "notch 1 on Seam 1 at waist / 4 → BC at 16.00 meets HE at 16.00",
  )
  expect shows(desk.press(left + left), "BC at 23.00 meets HE at 23.00")
  expect shows(desk.press("\r\t0.5\r"), "easing in 0.5 → BC at 23.00 meets HE at 22.50")
}

test "a notch needs a seam, and keeps it and its direction" {
  var desk = two_panels()
  _ = desk.press("b10\r")
  before = copy desk.state.pattern.draft
  expect shows(on(edit desk, "Front", "b"), "For b, select a seam")
  expect shows(on(edit desk, "Seam 1", "k"), "Seam 1 is used by notch 1.")
  expect shows(desk.press("\r\t\t\t\t{erase}\t{erase}\r"), "Seam 1 needs a direction")
  expect desk.state.pattern.draft == before
}

test "a notch that falls off either side is named, however far off it is" {
  var desk = two_panels()
  vast = "9".repeat(30)
  (typed, side) =
    each(("41", "first"), ("-{vast}", "first"), ("2\t3", "second"), ("2\t{vast}", "second"))
  _ = desk.press("b{typed}\r")
  expect desk.state.pattern.problems()[0]
    == "notch 1 is impossible in size 8: it falls off its seam's {side} side."
}

fn expect_notch_at_28(desk: Desk) {
  drawn = desk.state.pattern.drawings[0]
  PlacedNotch { first, second } = drawn.notches["notch 1"]
  expect first.edge == "JN" and is_near(first.place - drawn.points["J"], point(-6.07, -0.09), 0.02)
  expect second.edge == "RS" and is_near(second.place - drawn.points["R"], point(27.12, 0.0), 0.02)
  expect desk.state.pattern.problems().is_empty()
}

test "a notch on the sample's waist is measured past both darts" {
  var desk = Desk(sample.skirt())
  _ = on(edit desk, "Waist", "b28\r")
  expect_notch_at_28(desk)
}

test "an older seam takes no notch until it's given a direction" {
  var desk = Desk(older_skirt())
  expect shows(
    desk.press(end + "b"),
    "Waist needs a direction to have a notch. Select it, press Enter",
  )
  expect desk.state.form is none and desk.state.pattern.draft == older_skirt()
  _ = desk.press("\r\t\t\t\tA N\tR\rb28\r")
  expect_notch_at_28(desk)
}

test "a notch that's impossible in one size holds back its seam's pieces in all of them" {
  var desk = two_panels()
  _ = desk.press("bwaist / 2\r" + band_keys())
  expect desk.state.pattern.problems()
    == ["notch 1 is impossible in size 20: it falls off its seam's first side."]
  for size in 0..5 { expect exported(desk, size) == "Band" }
  expect shows(desk.press("\t\t"), "Back can't be exported until notch 1 is fixed.")

  _ = desk.press("\t\t")
  _ = on(edit desk, "notch 1", "\r{erase}10\r")
  expect exported(desk, 0) == "Front Back Band"
  _ = desk.press("FGa-1\r")
  expect exported(desk, 0) == "Front Band"
}

test "a piece that a notch holds back is still checked" {
  var desk = two_panels()
  _ = desk.press("b41\rFGa-1\r")
  expect desk.state.pattern.problems()
    .has("Back is impossible in size 8: the allowance on FG is negative.")
}

// Each mark on the drawing, as in "20,16 21.5,16".
fn marks(desk: Desk, piece: Str, size: Size = 0) -> List<Text> {
  source = desk.state.pattern
  step = source.draft.steps.first_where(each => each.name == piece) else panic("it has that piece")
  source.drawings[size].ticks_on(step).map(tick => written([tick.line.start, tick.line.end]))
}

fn rows(desk: Desk, line: Str) -> List<Text> {
  text = export.sheet(desk.state.pattern.value, 0).to_csv()
  text.lines().filter(row => row.contains(",{line},")).map(row => copy row)
}

fn svg(desk: Desk) -> Text { export.sheet(desk.state.pattern.value, 0).to_svg() }

test "a notch is marked across the allowance of both pieces, and exported" {
  var desk = two_panels()
  _ = desk.press("bwaist / 4\r")
  expect marks(desk, "Front") == ["20,16 21.5,16"] and marks(desk, "Back") == ["30,16 28.5,16"]
  expect marks(desk, "Front", 3) + marks(desk, "Back", 3) == ["20,23 21.5,23", "30,23 28.5,23"]
  expect rows(desk, "notch") == [
    "Front,notch,1,21.50,17.50,notch 1",
    "Front,notch,2,23.00,17.50,notch 1",
    "Back,notch,1,1.50,17.50,notch 1",
    "Back,notch,2,0.00,17.50,notch 1",
  ]
  expect svg(desk).contains(`<line class="notch" x1="21.50" y1="17.50" x2="23.00" y2="17.50"`)

  _ = desk.press("\r{erase}-10\r")
  expect marks(desk, "Front") + marks(desk, "Back") == ["20,30 21.5,30", "30,30 28.5,30"]
}

test "a side is measured from the end that was picked first" {
  var desk = two_panels("HE")
  _ = desk.press("bwaist / 4\r")
  expect marks(desk, "Back") == ["30,24 28.5,24"]
}

test "a mark runs inward where there's no allowance" {
  var desk = two_panels()
  _ = desk.press("bwaist / 4\rBCa{each("0", "fold")}\r")
  expect marks(desk, "Front") == ["20,16 19.5,16"]
}

test "a piece keeps its notch when the piece with the mate is held back" {
  var desk = two_panels()
  _ = desk.press("b10\rFGa-1\r")
  expect rows(desk, "notch")
    == ["Front,notch,1,21.50,11.50,notch 1", "Front,notch,2,23.00,11.50,notch 1"]
}

// Back is 4 shorter than Front.
fn eased_panels(seam_ease: Str) -> Desk {
  var desk = two_panels()
  for corner in ["G", "H"] { _ = on(edit desk, corner, "\r\t{erase}36\r") }
  _ = on(edit desk, "Seam 1", "\r\t{seam_ease}\r")
  desk
}

test "a seam's ease is shared out evenly, unless the notch says how much comes before it" {
  var desk = eased_panels("4")
  (typed, front, back) =
    each(("10", 10, 9), ("10\t0", 10, 10), ("10\t3", 10, 7), ("-10\t0", 30, 26))
  _ = desk.press("b{typed}\r")
  expect marks(desk, "Front") == ["20,{front} 21.5,{front}"]
  expect marks(desk, "Back") == ["30,{back} 28.5,{back}"]
  expect shows(desk.press("\r{erase}38\t{erase}0\r"), "notch 1 is impossible in size 8")
}

test "a seam that doesn't match is still notched and exported" {
  var desk = eased_panels("0")
  expect shows(desk.press("b10\r"), "Seam 1 doesn't match in size 8")
  expect marks(desk, "Back") == ["30,9 28.5,9"] and exported(desk, 0) == "Front Back"
}

test "marks go past a dart that's added later, and on to the next piece" {
  var desk = two_panels()
  (picks, across) = each(("ABEF", 39), ("ABFE", 41))
  _ = desk.press(band_keys() + "{picks}sLKs\r")
  for distance in [8, 10, 16, 25] { _ = on(edit desk, "Seam 2", "b{distance}\r") }
  _ = desk.press(point_keys("10,12") + "ABMd4\r")
  expect marks(desk, "Front") == ["8,0 8,-1.5", "14,0 14,-1.5", "20,0 20,-1.5"]
  expect marks(desk, "Back") == ["{across},0 {across},-1.5"]
  expect marks(desk, "Band") == [8, 10, 16, 25].map(x => "{x},-10 {x},-8.5")
}

test "a mark is on every piece that has its edge, with that piece's allowance" {
  var desk = two_panels()
  _ = desk.press("b10\rBEHCpGusset\t\t2\t\t3\r")
  expect marks(desk, "Gusset") == ["20,10 17,10", "30,10 32,10"]
  expect marks(desk, "Front") == ["20,10 21.5,10"]
}

// AB rises 12 in 5 from the bottom of a V, which is beside a fold or a second edge.
test "a mark stops at a fold or other stitching, and runs inward if it's stopped at once" {
  var desk = Desk(Draft.blank())
  _ = desk.press(point_keys("0,12 5,0 20,0 20,40 0,40 -9,40 -9,0 0,0"))
  _ = desk.press(each("ABCDEpBack\rEAafold\r", "ABCDFGHpBack\r") + "ABsCDs\r")
  for distance in ["0", "1.3", "6.5"] { _ = on(edit desk, "Seam 1", "b{distance}\t0\r") }
  on_the_v = marks(desk, "Back").filter(mark => not mark.starts_with("20,"))
  expect on_the_v == ["0,12 0.46,12.19", "0.5,10.8 0,10.59", "2.5,6 1.12,5.42"]
}

test "a mark runs along a fold that its edge meets squarely, even if that's a curve" {
  var desk = Desk(Draft.blank())
  _ = desk.press(point_keys("0,6 6,0 20,0 20,40 0,40 3,6 6,4") + "ABCDEpBack\rEAafold\r")
  _ = desk.press(each("AFBc", "AFGBc") + each("ABsCDs\rb0\r", "BAsCDs\rbAB\r"))
  expect marks(desk, "Back")[0] == "0,6 0,4.5"
}

test "a mark that runs inward stays on its piece, at or near a sharp corner" {
  var desk = Desk(Draft.blank())
  _ = desk.press(
    point_keys("0,0 10,20 0,40") + "ABCpFront\t0\t1\t{each("fold", "0", "1")}\rABsABs\r"
  )
  (distance, mark) = each(
    ("0", "0,0 0.11,0.49"),
    ("0.03", "0.01,0.03 0.13,0.51"),
    ("0.05", "0.02,0.04 0,0.06"),
    ("0.4", "0.18,0.36 0,0.45"),
    ("5", "2.24,4.47 1.79,4.7"),
  )
  _ = desk.press("b{distance}\r")
  expect marks(desk, "Front") == [mark, mark]
}

test "it may run along the outline, from a square corner" {
  var desk = two_panels()
  _ = desk.press("b0\rBCa0\r")
  expect marks(desk, "Front") == ["20,0 19.5,0"]
}

test "it stops at the end of a short edge that it runs almost along" {
  var desk = Desk(Draft.blank())
  _ = desk.press(point_keys("0,0 0.4,0.003 0.4,40 0,40") + "ABCDpStay\t0\t0\t0\t0\rADsBCs\rb0\r")
  expect marks(desk, "Stay")[0] == "0,0 0.4,0"
}

// Front has a grain line from I to J, and is selected.
fn grained_panels() -> Desk {
  var desk = two_panels()
  _ = desk.press(point_keys("10,15 10,35"))
  _ = on(edit desk, "Front", "IJg")
  desk
}

test "a grain line is exported, replaced and removed" {
  var desk = grained_panels()
  expect rows(desk, "grain") == ["Front,grain,1,11.50,16.50,", "Front,grain,2,11.50,36.50,"]
  expect svg(desk).contains(`class="grain" x1="11.50" y1="16.50" x2="11.50" y2="36.50"`)
  expect svg(desk).contains(`class="grain" x1="11.50" y1="36.50" x2="12.00" y2="35.50"`)
  expect shows(desk.press("ADg\r\r"), "grain A→D")
  expect rows(desk, "grain") == ["Front,grain,1,1.50,1.50,", "Front,grain,2,1.50,41.50,"]
  _ = desk.press("g")
  expect rows(desk, "grain").is_empty() and not svg(desk).contains("grain")
}

test "a grain line needs a piece and two points, and keeps them" {
  var desk = grained_panels()
  before = copy desk.state.pattern.draft
  (step, keys, message) = each(
    ("Seam 1", "ADg", "For g, select a piece"),
    ("Front", "Ag", "For g, select a piece"),
    ("Front", "ABCg", "For g, select a piece"),
    ("Back", "g", "Back has no grain line to remove."),
    ("J", "k", "J is used by Front."),
  )
  expect shows(on(edit desk, step, keys), message) and desk.state.pattern.draft == before
}

test "a piece is impossible where its grain line has no length or leaves it" {
  var desk = grained_panels()
  (depth, reason) = each(("waist / 2", "leaves its outline"), ("61 - waist / 2", "has no length"))
  _ = on(edit desk, "J", "\r\t{erase}{depth}\r")
  expect desk.state.pattern.problems()
    == ["Front is impossible in size 20: its grain line {reason}."]
  expect exported(desk, 0) == "Back"
}

test "a grain line may cross a dart or end on a curve, but not cut across a hollow" {
  var desk = grained_panels()
  (keys, picks, pieces) = each(
    (point_keys("5,25") + "BCKd3\r", "IJ", "Front Back"),
    (point_keys("5,25") + "BCKd3\r", "BC", "Front Back"),
    (point_keys("23,20") + "BCc3\r", "IK", "Front Back"),
    (point_keys("23.01,20") + "BCc3\r", "IK", "Back"),
    ("BCc-0.1\r", "BC", "Back"),
  )
  _ = desk.press(keys)
  _ = on(edit desk, "Front", "{picks}g")
  expect exported(desk, 0) == pieces
}

// Changes the selected piece's count.
fn count_keys(count: Str) -> Text { "\r\t\t\t\t\t{erase}{count}\r" }

test "a count ends its piece's title, and labels its first cut row" {
  var desk = grained_panels()
  _ = desk.press(count_keys("2"))
  expect svg(desk).contains(">Front, size 8, cut 2<") and svg(desk).contains(">Back, size 8<")
  expect rows(desk, "cut").filter(row => not row.ends_with(",")) == ["Front,cut,1,0.00,0.00,cut 2"]

  _ = desk.press("DAafold\r")
  expect svg(desk).contains(">Front, size 8, cut 2 on fold<")
  expect rows(desk, "cut")[0] == "Front,cut,1,0.00,0.00,cut 2 on fold"

  _ = desk.press(count_keys(""))
  expect svg(desk).contains(">Front, size 8<")
}

test "a count is a whole number from 1 to 99, in a form or a file" {
  var desk = grained_panels()
  _ = desk.press(count_keys("99"))
  (before, count) = (copy desk.state.pattern.draft, each("0", "1.5", "100", "-1"))
  expect shows(desk.press(count_keys(count)), "How many to cut: this needs a whole number")
  expect desk.state.pattern.draft == before
  expect Draft.from_json(before.to_json().replace(`"count": 99`, "\"count\": {count}")) fails _
}

test "each mark is saved, undone and redone" {
  var desk = two_panels()
  before = copy desk.state.pattern.draft
  (step, keys) = each(
    ("Seam 1", "b10\r"),
    ("Seam 1", "b10\t0\r"),
    ("Front", "ADg"),
    ("Front", "\r\t\t\t\t\t1\r"),
  )
  expect shows(on(edit desk, step, keys), "(not saved)")
  after = copy desk.state.pattern.draft
  expect after != before and Draft.from_json(after.to_json()) == after
  _ = desk.press("u")
  expect desk.state.pattern.draft == before
  _ = desk.press("y")
  expect desk.state.pattern.draft == after
}
