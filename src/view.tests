// A Session runs the view with no terminal.
import ./draft { Draft }
import ./helpers { at, skirt_with }
import ./sample

const down = "\x1b[B"
const right = "\x1b[C"
const left = "\x1b[D"
const end = "\x1b[F"
const erase = "\x15"

type Desk { state: App, session: ui.Session }

fn Desk.new(source: Draft, columns: Int = 80) -> Desk {
  Desk { state: App(source), session: ui.Session.new((columns, 24)) }
}

// Returns the text on the screen afterward.
fn Desk.press(edit self, keys: Str) -> Text {
  @session.send_keys(keys, uses_alt: false)
  @session.render((edit provider) => with ui.View = edit provider { show(edit @state) }).text()
}

// Whether some row has these words, however they're spaced.
fn shows(screen: Str, words: Str) -> Bool {
  screen.lines().any(row => row.words().list().join(" ").contains(words))
}

test "the drawing is beside its steps and its seams" {
  var desk = Desk(sample.skirt())
  screen = desk.press("")
  expect shows(screen, "D from B, across hip / 4 + ease")
  expect shows(screen, "8 12 16 20 Ada") and shows(screen, "Waist ok ok ok ok ok")
}

test "switching size redraws the selected step" {
  var desk = Desk(sample.skirt())
  expect shows(desk.press(down.repeat(6)), "→ 23.00 across, 20.00 down")
  expect shows(desk.press(right), "→ 25.00 across, 20.60 down")
  expect shows(desk.press(left + left), "→ 26.75 across, 22.50 down")
}

test "the table has each mismatch's amount" {
  var desk = Desk(skirt_with(at("S", "37.5", "0", from: "R")), 120)
  screen = desk.press("")
  expect shows(screen, "Waist -4.43 -0.44 +3.56 +9.55 -1.69")
  expect shows(screen, "Waist doesn't match in size 8: its first side is 4.43 cm too short.")
}

test "a step that's impossible in another size is named" {
  var desk = Desk(skirt_with(at("Q", "-0.5", "sqrt(110 - hip)", from: "O")))
  screen = desk.press("")
  expect shows(screen, "Q is impossible in size 20") and shows(screen, "Waist ok ok ok ✗ ok")
}

test "the chart has a column for each size, and keeps the current one in view" {
  var wide = Desk(sample.skirt()), narrow = Desk(sample.skirt(), 40)
  expect shows(wide.press("\t"), "hip_depth 20 20.6 21.2 22 22.5")
  expect not shows(narrow.press("\t"), "Ada") and shows(narrow.press(left), "Ada")
}

test "a step is changed in a form, which shows what a formula comes to" {
  var desk = Desk(sample.skirt())
  expect shows(desk.press(down.repeat(6) + "\r{erase}hip / 4 + 3"), "= 25.00")
  expect shows(desk.press("\r"), "D from B, across hip / 4 + 3 → 25.00 across")
  expect shows(desk.press("u"), "→ 23.00 across") and desk.state.pattern.draft == sample.skirt()
  expect shows(desk.press("y"), "→ 25.00 across")
}

test "a form that's refused stays open, and changes nothing" {
  var desk = Desk(sample.skirt())
  expect shows(desk.press(down.repeat(6) + "\r + bust\r"), "D needs bust")
  expect not shows(desk.press("\x1b"), "bust") and desk.state.pattern.draft == sample.skirt()
}

test "a step is removed only if nothing uses it" {
  var desk = Desk(sample.skirt())
  expect shows(desk.press(down + "k"), "flare is used by E.")
  expect shows(desk.press(end + "k"), "Removed Waist.")
  expect not shows(desk.press(right), "Waist")
}
