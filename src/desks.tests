// A Desk runs the view with no terminal.
import extra/term_ui as ui
import ./app { App }
import ./draft { Draft }
import ./export
import ./view
import ./wording

pub const down = "\x1b[B"
pub const right = "\x1b[C"
pub const left = "\x1b[D"
pub const end = "\x1b[F"
pub const erase = "\x15"

pub const every_size: List<Text> = ["8", "12", "16", "20", "Ada"]

pub data Desk { state: App, session: ui.Session }

pub fn Desk.new(source: Draft, columns: Int = 80) -> Desk {
  Desk { state: App(source), session: ui.Session.new((columns, 24)) }
}

// Returns the text on the screen afterward.
pub fn Desk.press(edit self, keys: Str) -> Text {
  @session.send_keys(keys, uses_alt: false)
  @session.render((edit provider) => with ui.View = edit provider { view.show(edit @state) }).text()
}

// Whether some row has these words, however they're spaced.
pub fn shows(screen: Str, words: Str) -> Bool {
  screen.lines().any(row => row.words().list().join(" ").contains(words))
}

// What's in each row of a panel that's as wide as the screen, without its scroll bar.
pub fn panel_rows(screen: Str) -> List<Text> {
  screen.lines()
    .filter(row => row.starts_with("│"))
    .map(
      row => copy row.trim_prefix("│")
        .trim_suffix("│")
        .trim()
        .trim_suffix("┃")
        .trim_suffix("│")
        .trim()
    )
}

// Selects a step, and then types the keys.
pub fn on(edit desk: Desk, step: Str, keys: Str) -> Text {
  at = desk.state.pattern.draft.position_of(step) else panic("it has that step")
  desk.press("\x1b[H" + down.repeat(at) + keys)
}

// The places are written as in "0,0 9,0".
pub fn point_keys(places: Str) -> Text {
  places.words().map(place => "n{place.replace(",", "\t")}\r").join("")
}

// Closes a piece on new points, in a draft that has none yet.
pub fn piece_keys(name: Str, corners: Str) -> Text {
  point_keys(corners) + "ABCDEFGHIJKL"[..corners.words().count()] + "p{name}\r"
}

pub fn Desk.problems(self) -> List<Text> { wording.problems(@state.pattern.value) }

pub fn exported(desk: Desk, size: Size) -> Text {
  export.sheet(desk.state.pattern.value, size).plots.map(plot => plot.name).join(" ")
}

// What a step is said to come to, in each size.
pub fn outcomes(desk: Desk, name: Str) -> List<Text> {
  source = desk.state.pattern
  step = source.draft.steps.first_where(each => each.name == name) else panic("it has that step")
  source.drawings.map(drawn => wording.outcome(step, drawn))
}

pub const square_keys = "n\rAn20\rBn\t20\rAn\t20\rABCDpSquare\r"

// Each step, as the list shows it.
pub fn Desk.steps(self) -> List<Text> {
  @state.pattern.draft.steps.map(step => "{step.name} {wording.instruction(step)}")
}

// Front and Back, with Seam 1 between them, which is selected.
pub fn two_panels(second_side: Str = "EH") -> Desk {
  var desk = Desk(Draft.blank())
  _ = desk.press(point_keys("0,0 20,0 20,40 0,40 30,0 50,0 50,40 30,40"))
  _ = desk.press("ABCDpFront\rEFGHpBack\rBCs{second_side}s\r")
  desk
}

// The rows of one kind of line in the first size's table.
pub fn rows(desk: Desk, line: Str) -> List<Text> {
  text = export.sheet(desk.state.pattern.value, 0).to_csv()
  text.lines().filter(row => row.contains(",{line},")).map(row => copy row)
}

pub fn svg(desk: Desk) -> Text { export.sheet(desk.state.pattern.value, 0).to_svg() }
