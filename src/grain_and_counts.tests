// Grain lines and counts, from the keys to what's shown and exported.
import ./desks { Desk, erase, exported, on, point_keys, rows, shows, svg, two_panels }
import ./draft { Draft }

// Front has a grain line from I to J, and is selected.
fn grained_panels() -> Desk {
  var desk = two_panels()
  _ = desk.press(point_keys("10,15 10,35"))
  _ = on(edit desk, "Front", "IJg")
  desk
}

test "a grain line is exported, replaced and removed" {
  var desk = grained_panels()
  expect rows(desk, "grain") == ["Front,grain,1,11.50,16.50,", "Front,grain,2,11.50,36.50,"]
  expect svg(desk).contains(`class="grain" x1="11.50" y1="16.50" x2="11.50" y2="36.50"`)
  expect svg(desk).contains(`class="grain" x1="11.50" y1="36.50" x2="12.00" y2="35.50"`)
  expect shows(desk.press("ADg\r\r"), "grain A→D")
  expect rows(desk, "grain") == ["Front,grain,1,1.50,1.50,", "Front,grain,2,1.50,41.50,"]
  _ = desk.press("g")
  expect rows(desk, "grain").is_empty() and not svg(desk).contains("grain")
}

test "a grain line needs a piece and two points, and keeps them" {
  var desk = grained_panels()
  before = copy desk.state.pattern.draft
  (step, keys, message) = each(
    ("Seam 1", "ADg", "For g, select a piece"),
    ("Front", "Ag", "For g, select a piece"),
    ("Front", "ABCg", "For g, select a piece"),
    ("Back", "g", "Back has no grain line to remove."),
    ("J", "k", "J is used by Front."),
  )
  expect shows(on(edit desk, step, keys), message) and desk.state.pattern.draft == before
}

test "a piece is impossible where its grain line has no length or leaves it" {
  var desk = grained_panels()
  (depth, reason) = each(("waist / 2", "leaves its outline"), ("61 - waist / 2", "has no length"))
  _ = on(edit desk, "J", "\r\t{erase}{depth}\r")
  expect desk.problems() == ["Front is impossible in size 20: its grain line {reason}."]
  expect exported(desk, 0) == "Back"
}

test "a grain line may cross a dart or end on a curve, but not cut across a hollow" {
  var desk = grained_panels()
  (keys, picks, pieces) = each(
    (point_keys("5,25") + "BCKd3\r", "IJ", "Front Back"),
    (point_keys("5,25") + "BCKd3\r", "BC", "Front Back"),
    (point_keys("23,20") + "BCc3\r", "IK", "Front Back"),
    (point_keys("23.01,20") + "BCc3\r", "IK", "Back"),
    ("BCc-0.1\r", "BC", "Back"),
  )
  _ = desk.press(keys)
  _ = on(edit desk, "Front", "{picks}g")
  expect exported(desk, 0) == pieces
}

// Changes the selected piece's count.
fn count_keys(count: Str) -> Text { "\r\t\t\t\t\t{erase}{count}\r" }

test "a count ends its piece's title, and labels its first cut row" {
  var desk = grained_panels()
  _ = desk.press(count_keys("2"))
  expect svg(desk).contains(">Front, size 8, cut 2<") and svg(desk).contains(">Back, size 8<")
  expect rows(desk, "cut").filter(row => not row.ends_with(",")) == ["Front,cut,1,0.00,0.00,cut 2"]

  _ = desk.press("DAafold\r")
  expect svg(desk).contains(">Front, size 8, cut 2 on fold<")
  expect rows(desk, "cut")[0] == "Front,cut,1,0.00,0.00,cut 2 on fold"

  _ = desk.press(count_keys(""))
  expect svg(desk).contains(">Front, size 8<")
}

test "a count is a whole number from 1 to 99, in a form or a file" {
  var desk = grained_panels()
  _ = desk.press(count_keys("99"))
  (before, count) = (copy desk.state.pattern.draft, each("0", "1.5", "100", "-1"))
  expect shows(desk.press(count_keys(count)), "How many to cut: this needs a whole number")
  expect desk.state.pattern.draft == before
  expect Draft.from_json(before.to_json().replace(`"count": 99`, "\"count\": {count}")) fails _
}
