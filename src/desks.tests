// A Desk runs the view with no terminal.
import extra/term_ui as ui
import ./app { App }
import ./draft { Draft }
import ./view

pub const down = "\x1b[B"
pub const right = "\x1b[C"
pub const left = "\x1b[D"
pub const end = "\x1b[F"
pub const erase = "\x15"

pub data Desk { state: App, session: ui.Session }

pub fn Desk.new(source: Draft, columns: Int = 80) -> Desk {
  Desk { state: App(source), session: ui.Session.new((columns, 24)) }
}

// Returns the text on the screen afterward.
pub fn Desk.press(edit self, keys: Str) -> Text {
  @session.send_keys(keys, uses_alt: false)
  @session.render((edit provider) => with ui.View = edit provider { view.show(edit @state) }).text()
}

// Whether some row has these words, however they're spaced.
pub fn shows(screen: Str, words: Str) -> Bool {
  screen.lines().any(row => row.words().list().join(" ").contains(words))
}
