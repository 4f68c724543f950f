// What the screen shows, and what each key does.
import extra/term_ui as ui
import extra/tui { Run, Style }
import ./app { App, Page, SaveOptions }
import ./chart_page
import ./drawing_page
import ./form_dialog
import ./help_page
import ./report_page
import ./tools { Hand, Tool }
import ./wording

// These fill the status line while it has nothing to report.
const spare_hints: List<(Text, Text)> = [
  ("n", "new point"),
  ("v", "value"),
  ("m", "measure"),
  ("k", "remove"),
  ("u", "undo"),
  ("+ -", "zoom"),
  ("q", "quit"),
]

// This runs again after every key, so the state only changes inside a handler.
pub fn show(edit state: App) {
  // A notice lasts until the next key.
  ui.intercept_keys(_ => {
    state.notice = none
    false
  })

  header(state)
  match state.page {
    :drawing => drawing_page.show(edit state)
    :chart => chart_page.show(edit state)
    :report => report_page.show(state.pattern.value)
    :help => help_page.show()
  }

  status_line(state)
  if state.page == :drawing { drawing_keys(edit state) }
  common_keys(edit state)
  key_line(hints(state))
  form_dialog.show(edit state)
  question_dialog(edit state)
}

fn question_dialog(edit state: App) {
  question = copy state.question else return
  (title, options) = match question {
    :save_before_quitting => ("Save before quitting?", SaveOptions { then_quits: true })
    :overwrite(tried) => (
      "Something else has changed the file. Overwrite it?",
      SaveOptions { ..tried, overwrites: true },
    )
  }

  ui.dialog("question", title, width: :fixed(58), () => {
    ui.label("y yes   n no   Esc go back")
    if ui.is_pressed(:char('y')) { (state.question, state.request) = (none, :save(options)) }
    if ui.is_pressed(:escape) { state.question = none }
    if ui.is_pressed(:char('n')) {
      state.question = none
      if question == :save_before_quitting { ui.quit() }
    }
  })
}

fn header(state: App) {
  var runs = List<Run>()
  for page in Page.all {
    is_open = page == state.page
    runs.push(Run { text: " {page.title} ", style: Style { reverse: is_open, dim: not is_open } })
  }

  runs.push(Run { text: "  {state.title}", style: Style { bold: true } })
  if state.has_unsaved_changes() {
    runs.push(Run { text: " (not saved)", style: Style { color: :yellow } })
  }

  ui.styled_text(runs, wraps: false)
}

fn status_line(state: App) {
  if state.notice is some(notice) {
    color: tui.Color = if notice.is_problem { :red } else { :green }
    return ui.text(notice.text, style: Style { color, bold: true })
  }

  if state.page == :drawing and state.hand != Hand {} { return hand_line(state) }

  problems = wording.problems(state.pattern.value)
  first = problems.first() else {
    return if state.page == :drawing { key_line(spare_hints) } else { ui.label("") }
  }

  more = if problems.size > 1 { " (+{problems.size - 1} more under Checks)" } else { "" }
  ui.text("{first}{more}", style: Style { color: :red })
}

fn hand_line(state: App) {
  held = state.hand.held_edges
  prompt = if held.is_empty() { "Picked:" } else { "Sew {held.join(" + ")} to:" }
  var runs: List<Run> = [Run { text: prompt }]
  for name in state.hand.picks {
    is_known = state.pattern.draft.has_point(name)
    text = if is_known { " {name}" } else { " {name}?" }
    runs.push(Run {
      text,
      style: Style { color: if is_known { :magenta } else { :red }, bold: true },
    })
  }

  ui.styled_text(runs)
}

// The keys that are most use just now, each with what it does.
fn hints(state: App) -> List<(Text, Text)> {
  if state.page == :chart {
    return [
      ("Enter", "edit"),
      ("c", "add size"),
      ("x", "remove size"),
      ("n", "add row"),
      ("k", "remove row"),
      ("Tab", "page"),
    ]
  }

  if state.page != :drawing {
    return [("↑↓", "scroll"), ("Tab", "page"), ("Esc", "drawing")]
  }

  if not state.hand.held_edges.is_empty() {
    return [("A-Z", "pick along the other side"), ("s", "seam"), ("Esc", "cancel")]
  }

  if state.hand.picks.is_empty() {
    return [
      ("A-Z", "pick"),
      ("↑↓", "step"),
      ("Enter", "edit"),
      ("←→", "size"),
      ("Tab", "page"),
      ("w", "save"),
      ("e", "export"),
      ("?", "keys"),
    ]
  }

  usable = Tool.all.filter(tool => tool.takes(state.hand.picks.size))
  usable.map(tool => ("{tool.key}", copy tool.title)) + [("Esc", "clear")]
}

fn key_line(keys: [(Text, Text)]) {
  var runs = List<Run>()
  for (key, action) in keys {
    runs.push(Run { text: key, style: Style { bold: true } })
    runs.push(Run { text: " {action}  ", style: Style { dim: true } })
  }

  ui.styled_text(runs, wraps: false)
}

fn drawing_keys(edit state: App) {
  for letter in "ABCDEFGHIJKLMNOPQRSTUVWXYZ".chars {
    if ui.is_pressed(:char(letter)) { state.pick(letter) }
  }

  for digit in "0123456789".chars {
    if ui.is_pressed(:char(digit)) { state.extend_pick(digit) }
  }

  for tool in Tool.all {
    if ui.is_pressed(:char(tool.key)) { state.use_tool(tool) }
  }

  if ui.is_pressed(:char(' ')) { state.pick_selected() }
  if ui.is_pressed(:backspace) { state.unpick() }
  if ui.is_pressed(:escape) { state.hand = Hand {} }
  if ui.is_pressed(:enter) { state.change_selected() }
  if ui.is_pressed(:delete) or ui.is_pressed(:char('k')) { state.remove_selected() }
  if ui.is_pressed(:char('+')) or ui.is_pressed(:char('=')) { state.zoom_by(1) }
  if ui.is_pressed(:char('-')) { state.zoom_by(-1) }
}

fn common_keys(edit state: App) {
  if ui.is_pressed(:left) { state.switch_size(-1) }
  if ui.is_pressed(:right) { state.switch_size(1) }
  if ui.is_pressed(:tab) { state.turn_page(1) }
  if ui.is_pressed(:tab, mods: :shift) { state.turn_page(-1) }
  if ui.is_pressed(:char('?')) { state.page = :help }
  if state.page != :drawing and ui.is_pressed(:escape) { state.page = :drawing }
  if ui.is_pressed(:char('m')) { state.measure(0) }
  if ui.is_pressed(:char('u')) { state.undo() }
  if ui.is_pressed(:char('y')) { state.redo() }
  if ui.is_pressed(:char('w')) { state.request = :save(SaveOptions {}) }
  if ui.is_pressed(:char('e')) { state.request = :export }
  if ui.is_pressed(:char('q')) {
    if state.has_unsaved_changes() { state.question = :save_before_quitting } else { ui.quit() }
  }
}
