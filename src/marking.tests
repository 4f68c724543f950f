// Notches, grain lines and counts, from the keys to what's shown and exported.
import ./desks { Desk, down, end, erase, left, shows }
import ./draft { Draft }
import ./export
import ./geometry { Point, point }
import ./helpers { older_skirt }
import ./notches { PlacedNotch }
import ./sample

// Selects a step, and then types the keys.
fn on(edit desk: Desk, step: Str, keys: Str) -> Text {
  at = desk.state.pattern.draft.position_of(step) else panic("it has that step")
  desk.press("\x1b[H" + down.repeat(at) + keys)
}

// The places are written as in "0,0 9,0".
fn point_keys(places: Str) -> Text {
  places.words().map(place => "n{place.replace(",", "\t")}\r").join("")
}

// Front and Back, with Seam 1 between them, which is selected.
fn two_panels(second_side: Str = "EH") -> Desk {
  var desk = Desk(Draft.blank())
  _ = desk.press(point_keys("0,0 20,0 20,40 0,40 30,0 50,0 50,40 30,40"))
  _ = desk.press("ABCDpFront\rEFGHpBack\rBCs{second_side}s\r")
  desk
}

fn band_keys() -> Text { point_keys("0,-15 36,-15 36,-10 0,-10") + "IJKLpBand\r" }

test "a selected notch tells its two edges and distances" {
  var desk = two_panels()
  expect shows(
    desk.press("bwaist / 4\r"),
    "notch 1 on Seam 1 at waist / 4 → BC at 16.00 meets HE at 16.00",
  )
  expect shows(desk.press(left + left), "BC at 23.00 meets HE at 23.00")
  expect shows(desk.press("\r\t0.5\r"), "easing in 0.5 → BC at 23.00 meets HE at 22.50")
}

test "a notch needs a seam, and keeps it and its direction" {
  var desk = two_panels()
  _ = desk.press("b10\r")
  before = copy desk.state.pattern.draft
  expect shows(on(edit desk, "Front", "b"), "For b, select a seam")
  expect shows(on(edit desk, "Seam 1", "k"), "Seam 1 is used by notch 1.")
  expect shows(desk.press("\r\t\t\t\t{erase}\t{erase}\r"), "Seam 1 needs a direction")
  expect desk.state.pattern.draft == before
}

test "a notch that falls off either side is named, however far off it is" {
  var desk = two_panels()
  vast = "9".repeat(30)
  (typed, side) =
    each(("41", "first"), ("-{vast}", "first"), ("2\t3", "second"), ("2\t{vast}", "second"))
  _ = desk.press("b{typed}\r")
  expect desk.state.pattern.problems()[0]
    == "notch 1 is impossible in size 8: it falls off its seam's {side} side."
}

fn is_near(a: Point, b: Point) -> Bool { (a - b).length() < 0.02 }

fn expect_notch_at_28(desk: Desk) {
  drawn = desk.state.pattern.drawings[0]
  PlacedNotch { first, second } = drawn.notches["notch 1"]
  expect first.edge == "JN" and is_near(first.place - drawn.points["J"], point(-6.07, -0.09))
  expect second.edge == "RS" and is_near(second.place - drawn.points["R"], point(27.12, 0.0))
  expect desk.state.pattern.problems().is_empty()
}

test "a notch on the sample's waist is measured past both darts" {
  var desk = Desk(sample.skirt())
  _ = on(edit desk, "Waist", "b28\r")
  expect_notch_at_28(desk)
}

test "an older seam takes no notch until it's given a direction" {
  var desk = Desk(older_skirt())
  expect shows(
    desk.press(end + "b"),
    "Waist needs a direction to have a notch. Select it, press Enter",
  )
  expect desk.state.form is none and desk.state.pattern.draft == older_skirt()
  _ = desk.press("\r\t\t\t\tA N\tR\rb28\r")
  expect_notch_at_28(desk)
}

fn exported(desk: Desk, size: Size) -> Text {
  export.sheet(desk.state.pattern.value, size).plots.map(plot => plot.name).join(" ")
}

test "a notch that's impossible in one size holds back its seam's pieces in all of them" {
  var desk = two_panels()
  _ = desk.press("bwaist / 2\r" + band_keys())
  expect desk.state.pattern.problems()
    == ["notch 1 is impossible in size 20: it falls off its seam's first side."]
  for size in 0..5 { expect exported(desk, size) == "Band" }
  expect shows(desk.press("\t\t"), "Back can't be exported until notch 1 is fixed.")

  _ = desk.press("\t\t")
  _ = on(edit desk, "notch 1", "\r{erase}10\r")
  expect exported(desk, 0) == "Front Back Band"
  _ = desk.press("FGa-1\r")
  expect exported(desk, 0) == "Front Band"
}

test "a piece that a notch holds back is still checked" {
  var desk = two_panels()
  _ = desk.press("b41\rFGa-1\r")
  expect desk.state.pattern.problems()
    .has("Back is impossible in size 8: the allowance on FG is negative.")
}
